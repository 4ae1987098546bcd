// The order that checks run in, and that the snapshots which count get them all.
import exec { Script }
import server/scenarios { main_host, run_command, wait }
import ../main {
  accept_injected_crash, count_passed, kept_answers, pass_deadline, places, script, started, status,
  submit, with_daemon,
}

with scenarios

// ## The lines

test "quick checks go first, and a waiting submission is replaced" {
  with_daemon(() => {
    for name in ["ann", "bo", "bo", "bo"] { _ = submit(name, "work") }
    wait(5m)
    expect started() == "build build small small large large"
  })
}

test "resubmitting keeps a student's place in both lines" {
  with_daemon(() => {
    for name in ["ann", "bo", "cy"] { _ = submit(name, "first") }
    before = places("bo")
    expect before
      == "Quick checks: number 1 in line\nLong tests: number 2 in line, after your quick checks"
    _ = submit("bo", "second")
    expect places("bo") == before and places("cy").starts_with("Quick checks: number 2 in line")

    wait(20s)  // Ann's first long test is running.
    _ = submit("bo", "third")
    expect places("bo").ends_with("Long tests: number 1 in line, after your quick checks")
    wait(65s)
    expect places("bo") == "Long tests: running now"
  })
}

test "checks that run at once share no processor, and all run even if there are too few" {
  workers = each(1..=6)
  names = ["ann", "bo", "cy"]
  with_daemon(workers, () => {
    for name in names { _ = submit(name, "work") }
    wait(1s)

    // The machine has four.
    allowed = Exec.start_settings
      .filter(start => start.folder is not none)
      .map(start => start.cpus else [0, 1, 2, 3])
    expect allowed.size == min(workers, 3) and allowed.all(cpus => not cpus.is_empty())
    expect workers > 4 or [0, 1, 2, 3].all(cpu => allowed.count(cpus => cpus.has(cpu)) <= 1)

    wait(10m)
    expect names.all(name => count_passed(name) == 3)
  })
}

// ## Outdated snapshots

test "a test that's running on an outdated snapshot is stopped" {
  with_daemon(() => {
    _ = submit("ann", "first")
    wait(10s)
    _ = submit("ann", "second")
    wait(1s)
    expect started() == "build small build" and Exec.signals.has(:kill)
    wait(5m)
    expect started() == "build small build small large"
    expect main_host().edit_disk(disk => not disk.files.any((path, _) => path.contains("scratch")))
  })
}

test "a practice check is stopped when a later snapshot arrives, though its own is kept" {
  with_daemon(() => {
    pass_deadline()
    for answer in ["first", "second"] {
      _ = submit("ann", answer)
      wait(1s)
    }

    expect started() == "build build" and Exec.signals.has(:kill)
    wait(5m)
    expect started() == "build build" and kept_answers() == ["first", "second"]
  })
}

// ## The marks get finished

test "the on-time snapshots get their long tests while late ones keep coming" {
  with_daemon(() => {
    for name in ["ann", "bo"] { _ = submit(name, "on time") }
    main_host().move_clock(2h)
    for _ in 0..50 {
      for name in ["ann", "cy"] { _ = submit(name, "late") }
      wait(7s)
    }

    for name in ["ann", "bo"] {
      expect status(name).contains("small: passed\n  large: passed")
    }

    wait(15s)
    expect count_passed("ann") == 4 and count_passed("cy") == 1
    expect places("cy") == "All checks are done."
  })
}

test "whatever fails while it's being graded, the last snapshot gets every result" {
  set_time_limit(120s)
  with_daemon(workers: 2, () => {
    for name in ["build", "small", "large"] { script(name, Script { steps: [:sleep(200ms)] }) }
    _ = submit("ann", "first")
    simulate(() => {
      _ = run_command("submit ann --student ann")
      wait(1s)
    })

    accept_injected_crash()
    wait(3m)  // A check that hangs has two minutes.

    // If a fault killed the quick check or ran it out of time, the rest wait for the deadline.
    if not status("ann").contains("build: passed") {
      expect places("ann") == "Long tests: number 1 in line, once your quick checks pass"
      pass_deadline()
      wait(5s)
    }

    expect not status("ann").contains("no result yet") and places("ann") == "All checks are done."
  })
}
