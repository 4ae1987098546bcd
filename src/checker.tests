import exec { FakeExec, FakeStreams, Script, ScriptStep, Scripts }
import system { FakeDisk }
import unix { FakeProcess }

with Exec, Scripts = FakeExec.new(),
  Net = FakeStreams.new(),
  Process = FakeProcess.new(),
  Fs, Disk, FileInfo, FileControl = FakeDisk.new()

fn try_script(script: Script) -> Outcome {
  Exec.register("/bin/sh", script)
  run(Check { name: "build", command: "make", seconds: 10s, memory_mib: 64 }, ".", "/course", [0])
}

test "the exit code decides a check that keeps to its limits" {
  expect try_script(Script { steps: [:sleep(9s)] }) == Outcome { verdict: :passed, output: "" }
  expect try_script(Script { code: 2, steps: [:stdout("a\n"), :stderr("b\n")] })
    == Outcome { verdict: :failed(2), output: "a\nb\n" }
  expect Exec.calls[0] == ["/bin/sh", "-c", "--", "make"]
}

test "a check is killed at its time limit, and its output so far is kept" {
  began = Clock.monotonic()
  expect try_script(Script { steps: [:stdout("thinking"), :sleep(1h)], ignores_signals: true })
    == Outcome { verdict: :out_of_time, output: "thinking" }
  expect 10s <= Clock.monotonic() - began < 11s and Exec.signals.has(:kill)
}

test "only the end of a long output is kept" {
  output = try_script(Script { steps: [:stdout("x".repeat(200_000)), :stdout("end")] }).output
  expect output.size == 2000 and output.ends_with("xend")
}

test "a check that prints very often is read by `tail`, on the check's own processors" {
  Exec.register("tail", Script { steps: [:read_to_end, :stdout("end")] })
  steps = List.filled_by(2400, i => if i % 2 == 0 { ScriptStep.stdout("x") } else { :sleep(1ms) })
  expect try_script(Script { steps }).output.ends_with("xend")
  expect Exec.calls[1..] == [["tail", "-c", "2000"]] and Exec.start_settings[1].cpus == [0]
}

test "a check that can't start, or is canceled, has no verdict" {
  expect try_script(Script { runnable: false }) fails _
  expect tasks.limit_waits(1s, () => try_script(Script { steps: [:sleep(5s)] })) fails _
}

test "a check that went over its memory limit doesn't pass, though it ended between samples" {
  expect try_script(Script { resource_usage: (0, 0, 64 << 20) }).verdict is :passed
  expect try_script(Script { resource_usage: (0, 0, 65 << 20) }).verdict is :out_of_memory
}

test "a check that stays over its memory limit is killed within three samples" {
  kib = each(64 << 10, (64 << 10) + 1)
  for _ in 0..3 { Exec.pid.answer_next(71) }
  Fs.files["/proc/71/status"] = copy "Name:\tsh\nPPid:\t{Process.pid()}\n".bytes
  Fs.files["/proc/71/task/71/status"] = copy "Name:\tsh\nVmRSS:\t{kib} kB\n".bytes

  verdict = try_script(Script { steps: [:sleep(200ms)], ignores_signals: true }).verdict
  is_over = kib > 64 << 10
  expect verdict == if is_over { Verdict.out_of_memory } else { Verdict.passed }
  expect Exec.signals.has(:kill) == is_over
}

test "a slow sample puts off the next, but not the time limit" {
  for nanos in [0, 2_000_000_000] { Process.read_clock.answer_next(nanos) }
  began = Clock.monotonic()
  expect try_script(Script { steps: [:sleep(1h)] }).verdict is :out_of_time
  expect Process.read_clock.calls.size == 2 and Clock.monotonic() - began < 11s
}

test "a memory limit that's meant as no limit doesn't stop a check" {
  Exec.register("/bin/sh", Script { steps: [:sleep(1s)] })
  check = Check { name: "build", command: "make", seconds: 10s, memory_mib: 999_999_999_999 }
  expect run(check, ".", "/course", [0]).verdict is :passed
}

test "a check that keeps to its limits passes, whatever limits the staff may set" (check: Check) {
  Exec.register("/bin/sh", Script { steps: [:sleep(min(check.seconds / 2, 200ms))] })
  if check.seconds < 1s { return }  // The fakes' own calls take time.
  expect run(Check { ..check, command: "make" }, ".", "/course", [0]).verdict is :passed
}
