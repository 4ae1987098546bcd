// Runs one check as a tree of processes, under its limits. Only a watcher calls this.
import error
import exec
import io
import json { Json }
import tasks
import unix { Process }
import ./assignment { Check }
import ./memory
import ./output { Output }
import ./run { Verdict }

// A loop that prints to a file would otherwise fill the disk that the receipts are saved on.
const max_file_bytes = 1 << 30

const sample_interval = 50ms

// A sample takes time from the other checks' processors, and a check with thousands of threads
// makes it slow. So the next one waits for at least this many times as long as the last one took.
const rest_per_sample_time = 9

pub data Outcome { verdict: Verdict, output: Text }
pub Outcome is Json

// It runs in `folder` and on `cpus`, and `tests` is the folder of the staff's files. A failure
// means that the check couldn't be tried or was canceled, which says nothing about the student's
// work.
pub fn run(check: Check, folder: Path, tests: Str, cpus: [Int]) -> Outcome {
  // A check that was seen to break a limit gets that verdict, however it exited.
  claim if succeeds {
    any watch(_, watched, _, _) returned broken {
      watched == check and (broken is none or broken == result.verdict)
    }
  }

  child = start(check, folder, tests, cpus)
  var printed = Output.of(child)
  breach = watch(child, check, cpus, edit printed) catch e {
    _ = exec.stop(child, :kill, 0s)  // A drop wouldn't wait, and its folder is about to go.
    fail e
  }

  // This kills the whole tree if it's still running.
  ending = if Exec.has_ended(child) {
    exec.wait_for_end(child)
  } else {
    exec.stop(child, :kill, 0s)
  }

  tasks.limit_waits(1s, () => printed.read())
  if tasks.is_canceled() { fail error.other("it was canceled") }

  verdict: Verdict = breach else match ending {
    :exited(0) => :passed
    :exited(code) => :failed(code)
    :killed(signal) => :killed(signal)
    :gone | :timed_out => fail error.other("its end wasn't seen")
  }

  Outcome { verdict, output: printed.text() }
}

fn start(check: Check, folder: Path, tests: Str, cpus: [Int]) -> exec.Child {
  :ok(niceness) = Process.priority() else fail error.other("the daemon's priority is unknown")
  :ok(program) = Process.program_path() else fail error.other("the daemon's own path is unknown")
  home = io.real_path(folder)
  options = exec.Start {
    output: :pipe,
    error: :same_as_output,
    folder: folder.any_links(),
    // A tree takes in even the processes that leave their group, and they all end with the check.
    group: :tree(0s),
    // Busy checks mustn't keep the daemon from stamping receipts.
    priority: i8(min(niceness + 10, 19)),
    cpus: copy cpus,
    limits: [
      exec.ResourceLimit { resource: :file_size, soft: max_file_bytes, hard: max_file_bytes },
    ],
    inherits: false,
    settings: [
      exec.unset("*"),
      exec.any_env("HOME", home),
      exec.any_env("TESTS", tests),
      exec.any_env("GRADEQ", program),
    ],
  }

  match exec.start(exec.any_program("/bin/sh", ["-c", "--", check.command]), options) {
    :started(child) => child
    :not_runnable => fail error.other("the shell can't be run with this command")
    :failed(cause) => fail error.other("the shell didn't start: {cause}")
  }
}

// Waits until the check ends or breaks a limit, and returns the verdict for a broken limit.
fn watch(child: exec.Child, check: Check, cpus: [Int], edit printed: Output) -> Verdict? {
  began = Clock.monotonic()
  limit = check.memory_mib << 20
  var was_over = false, interval = sample_interval
  while not tasks.is_canceled() {
    left = check.seconds - (Clock.monotonic() - began)
    tasks.limit_waits(min(left, interval), () => {
      printed.read()
      _ = Exec.wait_without_reaping(child)
    })

    if Exec.has_ended(child) {
      // The kernel's record of the largest process catches a spike between two samples. It's only
      // known if it's above this process's own few MiB.
      has_spiked = Exec.resource_usage(child) is :ok(_, _, some(peak)) and peak > limit
      return if has_spiked { :out_of_memory } else { none }
    }

    if Clock.monotonic() - began >= check.seconds { return :out_of_time }

    printed.hand_over_if_busy(cpus)

    before = thread_time()
    is_over = memory.is_over(Exec.pid(child), limit)
    rest = (thread_time() - before) * rest_per_sample_time

    // One sample isn't enough, since a process counts twice while it's starting another.
    if is_over and was_over { return :out_of_memory }
    was_over = is_over
    interval = if is_over { sample_interval } else { max(sample_interval, rest) }
  }

  none
}

fn thread_time() -> Duration { 1us * (Process.read_clock(:thread) / 1000) }
