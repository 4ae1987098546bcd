// These tests run the real daemon and the real client on a simulated machine.
import exec { Script }
import sockets { Credentials, Descendants, Sockets }
import tasks
import time
import server/scenarios {
  CommandResult, HostProcess, checkpoint, count_writes_containing, current_failure, main_host,
  run_command, set_disk_fault, start_command, wait, wait_for, write_file,
}

with scenarios

// ## The daemon and its machine

// A scene begins just after 09:00 on this day.
pub const assignment_file = `
  {
    "name": "hw1",
    "deadline": "2027-03-01T10:00:00Z",
    "quick": [{"name": "build", "command": "build", "seconds": 10, "memory_mib": 64}],
    "long": [
      {"name": "small", "command": "small", "seconds": 120, "memory_mib": 64},
      {"name": "large", "command": "large", "seconds": 120, "memory_mib": 64}
    ],
    "students": [
      {"name": "ann", "user": 1001},
      {"name": "bo", "user": 1002},
      {"name": "cy", "user": 1003}
    ]
  }
  `

// That file's deadline.
const deadline = time.parse("2027-03-01T10:00:00Z") else panic("that's a time")

// Unless a test says otherwise, the quick check passes in 5 s, and each long test in a minute.
pub fn with_daemon(workers: Int = 1, assignment: Str = assignment_file, scene: fn()) {
  scenarios.run(
    main,
    autostart: false,
    settings: ["GRADEQ_SOCKET=socket"],
    files: [("hw1.json", assignment), ("/proc/thread-self/children", "")],
    other_programs: _ => run_copy(),
    () => {
      script("build", Script { steps: [:sleep(5s)] })
      for name in ["small", "large"] { script(name, Script { steps: [:sleep(1m)] }) }

      // These are only run when the disk has failed to remove a copy, and they fail too.
      for program in ["chmod", "rm"] { Exec.register(program, Script { code: 1 }) }
      Exec.register("cp", Script {})
      main_host().start_service("serve hw1.json --data queue --workers {workers}")
      scene()
    },
  )
}

// The daemon's copy of itself, which it starts through the shell: once with `--help` to try it, and
// then with `watch -- FOLDER` for each check.
fn run_copy() -> u8 {
  [.., command, _separator, folder] = Env.args() else return 0
  if command == "watch" {
    watcher.watch("{folder}") catch _ { return 1 }
  }

  0
}

// Says what the check with this command does from now on.
pub fn script(command: Str, plays: Script) { Exec.register("/bin/sh", plays, [command]) }

// Stops the daemon, and runs another on the same data until it exits or the time is up.
pub fn serve_instead(assignment: Str, flags: Str = "", then: fn()) -> HostProcess {
  main_host().send_sigterm()
  write_file("new.json", assignment)
  daemon = start_command("serve new.json --data queue {flags}")
  wait(1s)
  then()
  daemon.signal(:term)
  _ = daemon.wait_for_exit(10s)
  daemon
}

// A scene begins just under an hour before the deadline.
pub fn pass_deadline() { main_host().move_clock(1h) }

// Sets the machine's clock to this long after the assignment's deadline.
pub fn set_clock(offset: Duration) {
  main_host().move_clock(deadline + offset - Moment.from_ms(checkpoint().at))
}

// To kill a watcher alone, the simulation crashes the daemon's call that's under way, and then
// doesn't count the daemon's end as its own doing.
pub fn accept_injected_crash() {
  if current_failure() is some(:process_crash(process)) and process.words().has("watch") {
    expect main_host().take_service_exit_codes().all(code => code == 137)
  }
}

// ## What people do

pub fn submit(name: Str, answer: Str) -> CommandResult {
  write_file("{name}/answer", answer)
  run_command("submit {name} --student {name}")
}

// Ann's submission arrives, and then isn't saved until the disk's fault is changed.
fn start_stalled_submission(number: Int = 1) -> HostProcess {
  already_kept = kept_answers().size
  for i in 0..20 { write_file("slow/{i}", "work") }
  main_host().set_disk_fault(:slow(100ms))
  submission = start_command("submit slow --student ann")
  wait_for(1m, () => kept_answers().size > already_kept)
  main_host().set_disk_fault(:stalled("queue/snapshots/.partial-tree-of-{number}"))
  wait(1s)
  submission
}

// A time for an extension that no test reaches.
pub const far = "2100-01-01T00:00:00-05:00"

// Returns the second line of the reply, which says what counts for marks.
pub fn extend(arguments: Str) -> Text { run_command("extend {arguments}").stdout.lines()[1] }

// Says whose the next connection is. Otherwise it's the daemon's own user's, and so the staff's.
pub fn be(user: Int) {
  Sockets.peer_credentials.answer_next(:known(Credentials { process: 77, user, group: user }))
}

pub fn run_as(user: Int, arguments: Str) -> CommandResult {
  be(user)
  run_command(arguments)
}

// ## What they're told

// The time on a receipt, as it's printed.
pub fn received_time(receipt: Str) -> Text { receipt.lines()[1].trim_prefix("  received ") }

pub fn status(name: Str) -> Text { run_command("status --student {name}").stdout }

// The last paragraph of a student's status.
pub fn places(name: Str) -> Text { (status(name).split_text("\n\n").last() else "").trim() }

pub fn count_passed(name: Str) -> Int { status(name).count(": passed") }

pub fn marks_row(name: Str) -> Text {
  run_command("marks").stdout.lines().first_where(row => row.starts_with("{name},")) else ""
}

// ## What the daemon did

// The commands of the checks that have been started, in order.
pub fn started() -> Text {
  Exec.calls
    .filter_map(words => if words is ["/bin/sh", "-c", "--", command] {
      copy command
    } else {
      none
    })
    .join(" ")
}

// The answers in the snapshots that the daemon is keeping.
pub fn kept_answers() -> List<Text> {
  main_host()
    .edit_disk(disk => {
      disk.files.filter_map((path, contents) => {
        if path.starts_with("queue/snapshots/") { contents.utf8_lossy() } else { none }
      })
    })
    .sorted()
}

// Whether some file on the machine's disk, inside the daemon's data folder, has just this text.
pub fn is_in_data_folder(text: Str) -> Bool {
  main_host().edit_disk(disk => {
    disk.files.any((path, contents) => path.starts_with("queue/") and contents == text.bytes)
  })
}

// ## Tests

// ## Extensions

test "an extension is one student's, survives a crash, and takes nothing back when it's removed" {
  with_daemon(() => {
    pass_deadline()
    since = checkpoint()
    expect run_command("extend ann {far}") == CommandResult {
      stdout: "ann is due 2100-01-01T05:00:00.000Z\nNothing counts for marks yet.\n",
    }

    expect since.was_logged("extension for ann")
    main_host().power_loss()
    main_host().start()

    expect submit("ann", "work").stdout.starts_with("Receipt 1: on time")
    expect submit("bo", "work").stdout.starts_with("Receipt 2: LATE")
    expect status("ann").starts_with("ann, hw1, due 2100-01-01T05:00:00.000Z (extended)\n")
    expect status("bo").starts_with("bo, hw1, due 2027-03-01T10:00:00.000Z\n")
    wait(5m)
    expect marks_row("ann").ends_with("passed,passed,passed,2100-01-01T05:00:00.000Z,0")
    expect marks_row("bo") == "bo,missing,,,,,,,,1"

    expect run_command("extend ann none").stdout
      == "ann is due 2027-03-01T10:00:00.000Z\nReceipt 1 counts for marks.\n"
    expect submit("ann", "more").stdout.starts_with("Receipt 3: LATE")
    expect status("ann").contains("Counts for marks. Receipt 1: on time")
    expect marks_row("ann").starts_with("ann,done,1,")
    expect marks_row("ann").ends_with("passed,passed,passed,,1")
  })
}

test "an extension to a receipt's own time makes it count, and runs only its remaining checks" {
  with_daemon(() => {
    pass_deadline()
    receipts = ["1", "2", "3"].map(answer => {
      receipt = submit("ann", answer).stdout
      wait(10s)
      receipt
    })

    first = time.parse(received_time(receipts[0])) else panic("a receipt has a time")
    expect extend("ann {first - 1us}") == "Nothing counts for marks yet."
    for _ in 0..2 {
      expect extend("ann {received_time(receipts[1])}") == "Receipt 2 counts for marks."
      wait(5m)
      expect started() == "build build build small large" and kept_answers() == ["2", "3"]
      expect status("ann").contains("Counts for marks. {receipts[1].replace("LATE", "on time")}")
      expect status("ann").contains("Practice only. {receipts[2]}")
    }
  })
}

test "an extension to a receipt that was crowded out makes the one before it count" {
  with_daemon(() => {
    pass_deadline()
    receipts = [1, 2, 3, 4, 5, 6, 7].map(number => {
      wait(1s)
      submit("ann", "{number}").stdout
    })

    expect marks_row("ann") == "ann,missing,,,,,,,,5"
    expect extend("ann {received_time(receipts[5])}") == "Receipt 4 counts for marks."
    wait(5m)
    expect kept_answers() == ["4", "7"] and count_passed("ann") == 4
    expect marks_row("ann").ends_with("passed,passed,passed,{received_time(receipts[5])},1")
  })
}

test "an extension needs --replace to displace the snapshot that counts" {
  with_daemon(() => {
    _ = submit("ann", "on time")
    wait(5m)
    pass_deadline()
    _ = submit("ann", "late")
    wait(10s)
    before = status("ann")
    expect run_command("extend ann {far}") == CommandResult {
      exit_code: 1,
      stderr: "gradeq: receipt 2 would replace receipt 1, which counts for ann. "
        + "To do that, pass --replace\n",
    }

    expect status("ann") == before and kept_answers() == ["late", "on time"]

    expect extend("ann {far} --replace") == "Receipt 2 counts for marks."
    expect status("ann").contains("small: no result yet") and kept_answers() == ["late"]
    wait(5m)
    expect started() == "build small large build small large" and count_passed("ann") == 3
  })
}

test "an extension that's refused says why, and changes nothing" {
  (user, arguments, reason) = each(
    (1001, "ann {far}", "only the staff"),
    (1001, "nobody friday", "only the staff"),
    (0, "nobody {far}", "no such student"),
    (0, "ann friday", "with its offset"),
    (0, "ann 2100-01-01T00:00:00", "with its offset"),
    (0, "ann 2027-03-01T09:59:59.999999Z", "before the assignment's deadline"),
  )

  with_daemon(() => {
    pass_deadline()
    _ = submit("ann", "late")
    wait(10s)
    before = (status("ann"), run_command("marks"))
    if user != 0 { be(user) }
    reply = run_command("extend {arguments}")
    expect reply.exit_code == 1 and reply.stdout == "" and reply.stderr.contains(reason)
    expect (status("ann"), run_command("marks")) == before
  })
}

test "an extension alone doesn't keep someone who has left the roster in the marks" {
  with_daemon(() => {
    pass_deadline()
    _ = extend("ann {far}")
    _ = submit("bo", "late")
    _ = serve_instead(assignment_file.replace(`"ann"`, `"al"`).replace(`"bo"`, `"bea"`), () => {
      expect marks_row("ann") == "" and marks_row("bo") == "bo,missing,,,,,,,,1"
    })
  })
}

test "an extension survives a regrade, and a later deadline for everyone outranks it" {
  with_daemon(() => {
    main_host().move_clock(2h)
    for answer in ["first", "second"] {
      _ = submit("ann", answer)
      wait(1m)
    }

    expect extend("ann 2027-03-01T10:00:00Z") == "Nothing counts for marks yet."
    script("build", Script { code: 1 })
    moved = assignment_file.replace("T10:00:00", "T11:00:30")
    _ = serve_instead(moved, "--regrade", () => {
      expect status("ann").starts_with("ann, hw1, due 2027-03-01T11:00:30.000Z\n")
      expect marks_row("ann") == "ann,missing,,,,,,,2027-03-01T10:00:00.000Z,2"
      expect extend("ann none") == "Nothing counts for marks yet."

      // The regrade has dropped this snapshot's result too.
      expect extend("ann 2027-03-01T11:00:30Z") == "Receipt 1 counts for marks."
      wait(5m)
      expect marks_row("ann").contains("failed with exit code 1,passed,passed")
    })
  })
}

test "an extension keeps a place or joins the back, and interrupts nobody else" {
  four_students = assignment_file.replace(`1003}`, `1003}, {"name": "di", "user": 1004}`)
  with_daemon(() => {
    _ = serve_instead(four_students, "--workers 2", () => {
      for i, name in ["cy", "bo", "di", "ann", "bo"] {
        if i == 3 { pass_deadline() }
        _ = submit(name, "work")
        wait(6s)
      }

      before = status("di")
      expect extend("ann {far}") == "Receipt 4 counts for marks."
      expect extend("bo {far} --replace") == "Receipt 5 counts for marks."
      for i, name in ["bo", "di", "ann"] {
        expect places(name) == "Long tests: number {i + 1} in line"
      }

      expect status("di") == before
      wait(10m)
      expect started().count("small") == 4 and started().count("build") == 5
    })
  })
}

test "a check that's running on a snapshot goes on when it's made to count" {
  with_daemon(() => {
    pass_deadline()
    _ = submit("ann", "late")
    wait(1s)
    _ = extend("ann {far}")
    wait(5m)
    expect started() == "build small large" and count_passed("ann") == 3
  })
}

test "a submission that's still being saved during an extension counts" {
  with_daemon(() => {
    pass_deadline()
    submission = start_stalled_submission()
    extension = start_command("extend ann {far}")
    expect extend("bo {far}") == "Nothing counts for marks yet."
    main_host().set_disk_fault(:ok)
    expect submission.wait_for_exit(1m) == 0 and submission.stdout().starts_with("Receipt 1: LATE")
    expect extension.wait_for_exit(1m) == 0 and extension.stdout().contains("Receipt 1 counts")
    wait(5m)
    expect marks_row("ann").ends_with("passed,passed,passed,2100-01-01T05:00:00.000Z,0")
  })
}

test "an on-time submission that's still being saved isn't displaced without --replace" {
  with_daemon(() => {
    submission = start_stalled_submission()
    pass_deadline()
    expect submit("ann", "late").stdout.starts_with("Receipt 2: LATE")
    extension = start_command("extend ann {far}")
    wait(1s)
    main_host().set_disk_fault(:ok)

    expect submission.wait_for_exit(1m) == 0 and extension.wait_for_exit(1m) == 1
    expect status("ann").contains("Counts for marks. Receipt 1: on time")
  })
}

test "in whatever order submissions and extensions are saved, the last to arrive counts" {
  with_daemon(workers: 2, () => {
    for name in ["build", "small", "large"] { script(name, Script { steps: [:sleep(20ms)] }) }
    pass_deadline()
    for i in 0..2 { write_file("try{i}/answer", "{i}") }
    commands: List<Text> = [
      "submit try0 --student ann",
      "submit try1 --student ann",
      "extend ann {far}",
      "extend bo {far}",
    ]
    replies = simulate(only: [], () => tasks.map(commands, command => run_command(command)))
    expect replies.all(reply => reply.exit_code == 0)

    wait(5s)
    expect kept_answers() == [if replies[0].stdout.starts_with("Receipt 2") { "0" } else { "1" }]
    expect marks_row("ann").starts_with("ann,done,2,") and marks_row("ann").ends_with(",0")
  })
}

test "whatever fails, an extension is saved whole or not at all, and a confirmed one is kept" {
  set_time_limit(120s)
  with_daemon(() => {
    for name in ["build", "small", "large"] { script(name, Script {}) }
    _ = submit("ann", "on time")
    pass_deadline()
    _ = submit("ann", "late")
    wait(1s)
    reply = simulate(() => run_command("extend ann {far} --replace"))
    main_host().power_loss()
    main_host().start()

    is_extended = status("ann").contains("(extended)")
    expect is_extended or reply.exit_code != 0
    expect not (is_extended and reply.stderr.contains("nothing was changed"))
    expect kept_answers().join(", ") == if is_extended { "late" } else { "late, on time" }
    wait(5s)
    expect marks_row("ann").starts_with(if is_extended { "ann,done,2," } else { "ann,done,1," })
  })
}

// ## Skipping long tests

// It has the example course's checks.
const example_course = `
  {
    "name": "hw1",
    "deadline": "2027-03-01T10:00:00Z",
    "quick": [
      {"name": "builds", "command": "builds", "seconds": 20, "memory_mib": 512},
      {"name": "sample", "command": "sample", "seconds": 20, "memory_mib": 512}
    ],
    "long": [{"name": "large", "command": "large", "seconds": 120, "memory_mib": 512}],
    "students": [
      {"name": "ann", "user": 1001},
      {"name": "bo", "user": 1002},
      {"name": "cy", "user": 1003},
      {"name": "di", "user": 1004}
    ]
  }
  `

type Quality = correct | broken

// Submits to the example course, and leaves time for the quick checks.
fn hand_in(name: Str, quality: Quality) -> Text {
  for check in ["builds", "sample"] {
    script(check, Script { code: if quality is :broken { 1 } else { 0 } })
  }

  receipt = submit(name, quality.name).stdout
  wait(2s)
  receipt
}

test "broken work shows its long test as skipped, through a crash, until it's fixed" {
  with_daemon(workers: each(1, 2), example_course, () => {
    receipt = hand_in("ann", :broken)
    wait(5m)
    (shown, row) = (status("ann"), marks_row("ann"))
    expect shown == """
      ann, hw1, due 2027-03-01T10:00:00.000Z

      Counts for marks. {receipt.trim()}
        builds: failed with exit code 1
        sample: failed with exit code 1
        large: skipped

      Long tests: number 1 in line, once your quick checks pass

      """
    expect row.starts_with("ann,skipped,1,")
    expect row.ends_with(",failed with exit code 1,failed with exit code 1,,,0")

    main_host().kill()
    main_host().start()
    wait(5m)
    expect status("ann") == shown and marks_row("ann") == row and started() == "builds sample"

    _ = hand_in("ann", :correct)
    wait(1m)
    expect marks_row("ann").starts_with("ann,done,2,")
    expect marks_row("ann").ends_with(",passed,passed,passed,,0")
  })
}

test "a quick check that breaks a limit skips the long test, once all the quick results are in" {
  (build_time, sample_mib, cells) =
    each((1h, 1, "out of time,passed"), (19s, 513, "passed,out of memory"))

  with_daemon(assignment: example_course, () => {
    script("builds", Script { steps: [:sleep(build_time)] })
    script("sample", Script { steps: [:sleep(10s)], resource_usage: (0, 0, sample_mib << 20) })
    _ = submit("ann", "work")
    wait(25s)
    expect status("ann").contains("sample: no result yet\n  large: no result yet")
    expect places("ann").ends_with("after your quick checks")
    expect marks_row("ann").starts_with("ann,pending,1,")

    wait(5m)
    expect started() == "builds sample" and status("ann").contains("large: skipped")
    expect marks_row("ann").starts_with("ann,skipped,1,")
      and marks_row("ann").ends_with("{cells},,,0")
  })
}

test "after a regrade, the new quick results decide" {
  with_daemon(assignment: example_course, () => {
    script("builds", Script {})
    script("sample", Script { code: 1 })
    _ = submit("ann", "correct")
    wait(2m)
    expect marks_row("ann").starts_with("ann,skipped,1,")

    script("sample", Script {})
    _ = serve_instead(example_course, "--regrade", () => wait(2m))
    main_host().start()
    expect marks_row("ann").starts_with("ann,done,1,") and count_passed("ann") == 3

    script("builds", Script { code: 1 })
    _ = serve_instead(example_course, "--regrade", () => {
      wait(2m)
      expect marks_row("ann").starts_with("ann,skipped,1,") and count_passed("ann") == 1
    })
  })
}

test "an extension starts the skipping again, and a long test that's running keeps its result" {
  with_daemon(() => {
    script("build", Script { code: 1 })
    _ = submit("ann", "broken")
    pass_deadline()
    wait(10s)
    _ = extend("ann {far}")
    expect marks_row("ann").starts_with("ann,pending,1,")
      and places("ann") == "Long tests: running now"
    wait(5m)
    expect started() == "build small" and status("ann").contains("small: passed\n  large: skipped")
    expect marks_row("ann").starts_with("ann,skipped,1,")

    _ = extend("ann none")
    wait(2m)
    _ = extend("ann {far}")
    expect marks_row("ann").starts_with("ann,done,1,") and places("ann") == "All checks are done."
  })
}

test "others pass broken work in the long line, and its fix is tested from the same place" {
  with_daemon(workers: 2, example_course, () => {
    for name in ["cy", "ann", "bo", "di"] {
      _ = hand_in(name, if name == "ann" { :broken } else { :correct })
    }

    expect places("cy") == "Long tests: running now"
    for i, name in ["ann", "bo", "di"] {
      expect places(name).starts_with("Long tests: number {i + 1} in line")
    }

    wait(1m)
    expect places("bo") == "Long tests: running now"
    _ = hand_in("ann", :correct)
    wait(1m)
    expect places("ann") == "Long tests: running now"
    expect places("di") == "Long tests: number 1 in line"
  })
}

test "a failed long test doesn't stop the next" {
  two_long = example_course.replace(
    `"long": [`,
    `"long": [{"name": "small", "command": "small", "seconds": 120, "memory_mib": 512}, `,
  )

  with_daemon(assignment: two_long, () => {
    script("small", Script { code: 1 })
    _ = hand_in("ann", :correct)
    wait(2m)
    expect marks_row("ann").starts_with("ann,done,1,")
    expect marks_row("ann").ends_with(",passed,passed,failed with exit code 1,passed,,0")
  })
}

test "broken practice doesn't hold up the long tests of the snapshot that counts" {
  with_daemon(workers: 2, example_course, () => {
    for name in ["bo", "ann"] { _ = hand_in(name, :correct) }
    expect places("bo") == "Long tests: running now"
    pass_deadline()
    expect hand_in("ann", :broken).starts_with("Receipt 3: LATE")
    expect status("ann").count("failed with exit code 1") == 2
    wait(2m)
    expect marks_row("ann").starts_with("ann,done,2,")
    expect marks_row("ann").ends_with(",passed,passed,passed,,1")
  })
}

test "broken work that was never fixed gets its long tests after the deadline, unprompted" {
  with_daemon(workers: each(1, 3), example_course, () => {
    set_clock(-1m)
    _ = hand_in("ann", :broken)
    wait(55s)
    expect started() == "builds sample" and marks_row("ann").starts_with("ann,skipped,1,")

    // The deadline may also pass while the daemon is down.
    is_down = each(true, false)
    if is_down { main_host().kill() }
    wait(4s)
    if is_down { main_host().start() }
    wait(1s)
    expect started() == "builds sample large" and marks_row("ann").starts_with("ann,pending,1,")
    expect status("ann").ends_with("large: no result yet\n\nLong tests: running now\n")
    wait(1m)
    expect marks_row("ann").starts_with("ann,done,1,")
    expect marks_row("ann").ends_with("exit code 1,passed,,0")
  })
}

test "each student's long tests are skipped until their own deadline, as the staff change it" {
  with_daemon(workers: 2, example_course, () => {
    script("large", Script {})
    names = ["ann", "bo", "cy", "di"]
    for name in names { _ = hand_in(name, :broken) }
    for name in ["bo", "cy", "di"] { _ = extend("{name} {far}") }
    pass_deadline()
    wait(2s)
    expect names.map(name => count_passed(name)) == [1, 0, 0, 0]

    _ = extend("bo 2027-03-01T10:01:00Z")
    wait(10s)
    expect names.map(name => count_passed(name)) == [1, 0, 0, 0]
    wait(1m)
    expect names.map(name => count_passed(name)) == [1, 1, 0, 0]

    _ = extend("cy {each("none", "2027-03-01T10:00:30Z")}")
    wait(2s)
    expect names.map(name => count_passed(name)) == [1, 1, 1, 0]
  })
}

test "a fix that's still being saved at the deadline doesn't lose its place to the broken work" {
  with_daemon(workers: 2, example_course, () => {
    _ = hand_in("ann", :broken)
    _ = hand_in("bo", :broken)
    submission = start_stalled_submission(3)
    pass_deadline()
    wait(3s)
    expect started() == "builds sample builds sample"

    for check in ["builds", "sample"] { script(check, Script {}) }
    main_host().set_disk_fault(:ok)
    expect submission.wait_for_exit(1m) == 0
      and submission.stdout().starts_with("Receipt 3: on time")
    wait(3m)
    expect marks_row("ann").starts_with("ann,done,3,") and marks_row("bo").starts_with("bo,done,2,")
    expect started().count("large") == 2
  })
}
