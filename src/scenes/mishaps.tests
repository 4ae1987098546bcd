// Checks that the machine can't run, which get no result and are tried again.
import exec { Script }
import io
import server/scenarios { checkpoint, main_host, wait, write_file }
import ../main {
  assignment_file, count_passed, extend, far, marks_row, one_long_test, places, pass_deadline,
  script, started, status, submit, with_daemon,
}

with scenarios

// ## A snapshot that no longer matches its receipt

test "a snapshot that has been tampered with isn't graded until it's restored" {
  with_daemon(() => {
    _ = submit("ann", "work")
    _ = submit("bo", "work")
    write_file("queue/snapshots/2/answer", "spoiled")
    since = checkpoint()
    wait(5m)
    expect started() == "build small large" and since.was_logged("it has changed since")

    write_file("queue/snapshots/2/answer", "work")
    wait(5m)
    expect started() == "build small large build small large"
  })
}

test "a stray file in one snapshot holds up no other, and it's graded once that's removed" {
  names = ["ann", "bo", "cy", "s4", "s5", "s6", "s7"]
  more = [4, 5, 6, 7].map(n => ", \{\"name\": \"s{n}\", \"user\": 100{n}}").join("")
  with_daemon(assignment: assignment_file.replace("1003}", "1003}{more}"), () => {
    _ = submit("ann", "work")
    main_host().kill()
    write_file("queue/snapshots/1/notes.txt", "stray")
    for name in ["build", "small", "large"] { script(name, Script {}) }
    since = checkpoint()
    main_host().start()
    for name in names[1..] { _ = submit(name, "work") }
    wait(5s)
    expect names[1..].all(name => marks_row(name).starts_with("{name},done,"))

    wait(5m)
    expect marks_row("ann").starts_with("ann,pending,1,") and marks_row("ann").ends_with(",,,,,0")
    expect since.log_lines().count(line => line.contains("it has changed since")) == 1

    main_host().run_function(() => io.remove("queue/snapshots/1/notes.txt"))
    wait(15s)
    expect marks_row("ann").starts_with("ann,done,1,")
  })
}

test "a snapshot that can't be graded is shown as waiting, and a restart tries it at once" {
  (killed_after, shown) = each(
    (1s, "Quick checks: number 1 in line\nLong tests: number 1 in line, after your quick checks"),
    (10s, "Long tests: number 1 in line"),
  )

  with_daemon(workers: 2, one_long_test, () => {
    _ = submit("ann", "work")
    wait(killed_after)
    main_host().kill()
    write_file("queue/snapshots/1/notes.txt", "stray")
    for name in ["build", "large"] { script(name, Script {}) }
    main_host().start()
    wait(1s)
    expect places("ann") == shown

    main_host().run_function(() => io.remove("queue/snapshots/1/notes.txt"))
    main_host().send_sigterm()
    main_host().start()
    wait(5s)
    expect marks_row("ann").starts_with("ann,done,1,")
  })
}

type Mishap = stray_file | altered_file | missing_folder

// Which of Ann's checks is next, and how many she can pass without it.
table Stage   | passes: Int {
  quick_check | 0
  long_test   | 1
  practice    | 3
}

fn Mishap.strike(self, number: Int) {
  match self {
    :stray_file => write_file("queue/snapshots/{number}/notes.txt", "stray")
    :altered_file => write_file("queue/snapshots/{number}/answer", "spoiled")
    :missing_folder => main_host().run_function(() => io.remove_tree("queue/snapshots/{number}"))
  }
}

test "whichever of Ann's checks can't be run, no worker waits for it while there's other work" {
  (workers, mishap, stage) = (each(1, 2), each(Mishap.all), each(Stage.all))
  with_daemon(workers, () => {
    _ = submit("ann", "work")
    if stage is not :quick_check { wait(10s) }
    if stage is :practice {
      pass_deadline()
      for name in ["bo", "cy"] { _ = extend("{name} {far}") }
      _ = submit("ann", "late")
    }

    main_host().kill()
    mishap.strike(if stage is :practice { 2 } else { 1 })
    for name in ["build", "small", "large"] { script(name, Script { steps: [:sleep(1s)] }) }
    main_host().start()

    // Their six checks take a second each, and so may the two that are left of Ann's first work.
    for name in ["bo", "cy"] { _ = submit(name, "work") }
    wait(9s)
    expect count_passed("bo") == 3 and count_passed("cy") == 3
    expect count_passed("ann") == stage.passes and status("ann").contains("no result yet")

    // Nor does her next submission wait for the one that it replaces.
    _ = submit("ann", "again")
    wait(1500ms)
    expect status("ann").count("build: passed") == if stage is :practice { 2 } else { 1 }
  })
}

// ## The daemon's copy of the program, and the sandbox

test "a daemon that can't copy itself takes submissions, and grades them once it can" {
  with_daemon(() => {
    main_host().send_sigterm()
    Exec.register("cp", Script { code: 1, steps: [:stderr("no space left")] })
    since = checkpoint()
    main_host().start()
    expect submit("ann", "work").exit_code == 0
    wait(5m)
    expect started() == "" and marks_row("ann").starts_with("ann,pending,1,")
    expect since.log_lines().count(line => line.contains("no space left")) == 1

    Exec.register("cp", Script {})
    wait(3m)
    expect count_passed("ann") == 3
  })
}

test "a check whose sandbox couldn't start gets no result, however it exited, and is run again" {
  with_daemon(() => {
    script("build", Script { code: each(0, 126), steps: [:sleep(5s)] })
    _ = submit("ann", "work")
    wait(1s)
    names = main_host().run_function(() => io.list_names("queue/scratch"))
    write_file("queue/gradeq-copy/refusals/{names[0]}", "no Landlock")
    script("build", Script {})
    since = checkpoint()
    wait(9s)
    expect status("ann").contains("build: no result yet") and since.was_logged("no Landlock")
    wait(3m)
    expect started() == "build build small large" and count_passed("ann") == 3
  })
}
