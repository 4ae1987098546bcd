// These tests run the real daemon and the real client on a simulated machine.
import exec { Script }
import sockets { Credentials, Descendants, Sockets }
import tasks
import time
import server/scenarios {
  CommandResult, HostProcess, checkpoint, count_writes_containing, current_failure, main_host,
  run_command, set_disk_fault, start_command, wait, wait_for, write_file,
}

with scenarios

// ## The daemon and its machine

// A scene begins just after 09:00 on this day.
pub const assignment_file = `
  {
    "name": "hw1",
    "deadline": "2027-03-01T10:00:00Z",
    "quick": [{"name": "build", "command": "build", "seconds": 10, "memory_mib": 64}],
    "long": [
      {"name": "small", "command": "small", "seconds": 120, "memory_mib": 64},
      {"name": "large", "command": "large", "seconds": 120, "memory_mib": 64}
    ],
    "students": [
      {"name": "ann", "user": 1001},
      {"name": "bo", "user": 1002},
      {"name": "cy", "user": 1003}
    ]
  }
  `

// That file's deadline.
const deadline = time.parse("2027-03-01T10:00:00Z") else panic("that's a time")

// Unless a test says otherwise, the quick check passes in 5 s, and each long test in a minute.
pub fn with_daemon(workers: Int = 1, assignment: Str = assignment_file, scene: fn()) {
  scenarios.run(
    main,
    autostart: false,
    settings: ["GRADEQ_SOCKET=socket"],
    files: [("hw1.json", assignment), ("/proc/thread-self/children", "")],
    other_programs: _ => run_copy(),
    () => {
      script("build", Script { steps: [:sleep(5s)] })
      for name in ["small", "large"] { script(name, Script { steps: [:sleep(1m)] }) }

      // These are only run when the disk has failed to remove a copy, and they fail too.
      for program in ["chmod", "rm"] { Exec.register(program, Script { code: 1 }) }
      Exec.register("cp", Script {})
      main_host().start_service("serve hw1.json --data queue --workers {workers}")
      scene()
    },
  )
}

// The daemon's copy of itself, which it starts through the shell: once with `--help` to try it, and
// then with `watch -- FOLDER` for each check.
fn run_copy() -> u8 {
  [.., command, _separator, folder] = Env.args() else return 0
  if command == "watch" {
    watcher.watch("{folder}") catch _ { return 1 }
  }

  0
}

// Says what the check with this command does from now on.
pub fn script(command: Str, plays: Script) { Exec.register("/bin/sh", plays, [command]) }

// Stops the daemon, and runs another on the same data until it exits or the time is up.
pub fn serve_instead(assignment: Str, flags: Str = "", then: fn()) -> HostProcess {
  main_host().send_sigterm()
  write_file("new.json", assignment)
  daemon = start_command("serve new.json --data queue {flags}")
  wait(1s)
  then()
  daemon.signal(:term)
  _ = daemon.wait_for_exit(10s)
  daemon
}

// A scene begins just under an hour before the deadline.
pub fn pass_deadline() { main_host().move_clock(1h) }

// Sets the machine's clock to this long after the assignment's deadline.
pub fn set_clock(offset: Duration) {
  main_host().move_clock(deadline + offset - Moment.from_ms(checkpoint().at))
}

// To kill a watcher alone, the simulation crashes the daemon's call that's under way, and then
// doesn't count the daemon's end as its own doing.
pub fn accept_injected_crash() {
  if current_failure() is some(:process_crash(process)) and process.words().has("watch") {
    expect main_host().take_service_exit_codes().all(code => code == 137)
  }
}

// ## What people do

pub fn submit(name: Str, answer: Str) -> CommandResult {
  write_file("{name}/answer", answer)
  run_command("submit {name} --student {name}")
}

// Ann's submission arrives, and then isn't saved until the disk's fault is changed.
pub fn start_stalled_submission(number: Int = 1) -> HostProcess {
  already_kept = kept_answers().size
  for i in 0..20 { write_file("slow/{i}", "work") }
  main_host().set_disk_fault(:slow(100ms))
  submission = start_command("submit slow --student ann")
  wait_for(1m, () => kept_answers().size > already_kept)
  main_host().set_disk_fault(:stalled("queue/snapshots/.partial-tree-of-{number}"))
  wait(1s)
  submission
}

// A time for an extension that no test reaches.
pub const far = "2100-01-01T00:00:00-05:00"

// Returns the second line of the reply, which says what counts for marks.
pub fn extend(arguments: Str) -> Text { run_command("extend {arguments}").stdout.lines()[1] }

// Says whose the next connection is. Otherwise it's the daemon's own user's, and so the staff's.
pub fn be(user: Int) {
  Sockets.peer_credentials.answer_next(:known(Credentials { process: 77, user, group: user }))
}

pub fn run_as(user: Int, arguments: Str) -> CommandResult {
  be(user)
  run_command(arguments)
}

// ## What they're told

// The time on a receipt, as it's printed.
pub fn received_time(receipt: Str) -> Text { receipt.lines()[1].trim_prefix("  received ") }

pub fn status(name: Str) -> Text { run_command("status --student {name}").stdout }

// The last paragraph of a student's status.
pub fn places(name: Str) -> Text { (status(name).split_text("\n\n").last() else "").trim() }

pub fn count_passed(name: Str) -> Int { status(name).count(": passed") }

pub fn marks_row(name: Str) -> Text {
  run_command("marks").stdout.lines().first_where(row => row.starts_with("{name},")) else ""
}

// ## What the daemon did

// The commands of the checks that have been started, in order.
pub fn started() -> Text {
  Exec.calls
    .filter_map(words => if words is ["/bin/sh", "-c", "--", command] {
      copy command
    } else {
      none
    })
    .join(" ")
}

// The answers in the snapshots that the daemon is keeping.
pub fn kept_answers() -> List<Text> {
  main_host()
    .edit_disk(disk => {
      disk.files.filter_map((path, contents) => {
        if path.starts_with("queue/snapshots/") { contents.utf8_lossy() } else { none }
      })
    })
    .sorted()
}

// Whether some file on the machine's disk, inside the daemon's data folder, has just this text.
pub fn is_in_data_folder(text: Str) -> Bool {
  main_host().edit_disk(disk => {
    disk.files.any((path, contents) => path.starts_with("queue/") and contents == text.bytes)
  })
}

// ## Tests

// ## Skipping long tests

// It has the example course's checks.
const example_course = `
  {
    "name": "hw1",
    "deadline": "2027-03-01T10:00:00Z",
    "quick": [
      {"name": "builds", "command": "builds", "seconds": 20, "memory_mib": 512},
      {"name": "sample", "command": "sample", "seconds": 20, "memory_mib": 512}
    ],
    "long": [{"name": "large", "command": "large", "seconds": 120, "memory_mib": 512}],
    "students": [
      {"name": "ann", "user": 1001},
      {"name": "bo", "user": 1002},
      {"name": "cy", "user": 1003},
      {"name": "di", "user": 1004}
    ]
  }
  `

type Quality = correct | broken

// Submits to the example course, and leaves time for the quick checks.
fn hand_in(name: Str, quality: Quality) -> Text {
  for check in ["builds", "sample"] {
    script(check, Script { code: if quality is :broken { 1 } else { 0 } })
  }

  receipt = submit(name, quality.name).stdout
  wait(2s)
  receipt
}

test "broken work shows its long test as skipped, through a crash, until it's fixed" {
  with_daemon(workers: each(1, 2), example_course, () => {
    receipt = hand_in("ann", :broken)
    wait(5m)
    (shown, row) = (status("ann"), marks_row("ann"))
    expect shown == """
      ann, hw1, due 2027-03-01T10:00:00.000Z

      Counts for marks. {receipt.trim()}
        builds: failed with exit code 1
        sample: failed with exit code 1
        large: skipped

      Long tests: number 1 in line, once your quick checks pass

      """
    expect row.starts_with("ann,skipped,1,")
    expect row.ends_with(",failed with exit code 1,failed with exit code 1,,,0")

    main_host().kill()
    main_host().start()
    wait(5m)
    expect status("ann") == shown and marks_row("ann") == row and started() == "builds sample"

    _ = hand_in("ann", :correct)
    wait(1m)
    expect marks_row("ann").starts_with("ann,done,2,")
    expect marks_row("ann").ends_with(",passed,passed,passed,,0")
  })
}

test "a quick check that breaks a limit skips the long test, once all the quick results are in" {
  (build_time, sample_mib, cells) =
    each((1h, 1, "out of time,passed"), (19s, 513, "passed,out of memory"))

  with_daemon(assignment: example_course, () => {
    script("builds", Script { steps: [:sleep(build_time)] })
    script("sample", Script { steps: [:sleep(10s)], resource_usage: (0, 0, sample_mib << 20) })
    _ = submit("ann", "work")
    wait(25s)
    expect status("ann").contains("sample: no result yet\n  large: no result yet")
    expect places("ann").ends_with("after your quick checks")
    expect marks_row("ann").starts_with("ann,pending,1,")

    wait(5m)
    expect started() == "builds sample" and status("ann").contains("large: skipped")
    expect marks_row("ann").starts_with("ann,skipped,1,")
      and marks_row("ann").ends_with("{cells},,,0")
  })
}

test "after a regrade, the new quick results decide" {
  with_daemon(assignment: example_course, () => {
    script("builds", Script {})
    script("sample", Script { code: 1 })
    _ = submit("ann", "correct")
    wait(2m)
    expect marks_row("ann").starts_with("ann,skipped,1,")

    script("sample", Script {})
    _ = serve_instead(example_course, "--regrade", () => wait(2m))
    main_host().start()
    expect marks_row("ann").starts_with("ann,done,1,") and count_passed("ann") == 3

    script("builds", Script { code: 1 })
    _ = serve_instead(example_course, "--regrade", () => {
      wait(2m)
      expect marks_row("ann").starts_with("ann,skipped,1,") and count_passed("ann") == 1
    })
  })
}

test "an extension starts the skipping again, and a long test that's running keeps its result" {
  with_daemon(() => {
    script("build", Script { code: 1 })
    _ = submit("ann", "broken")
    pass_deadline()
    wait(10s)
    _ = extend("ann {far}")
    expect marks_row("ann").starts_with("ann,pending,1,")
      and places("ann") == "Long tests: running now"
    wait(5m)
    expect started() == "build small" and status("ann").contains("small: passed\n  large: skipped")
    expect marks_row("ann").starts_with("ann,skipped,1,")

    _ = extend("ann none")
    wait(2m)
    _ = extend("ann {far}")
    expect marks_row("ann").starts_with("ann,done,1,") and places("ann") == "All checks are done."
  })
}

test "others pass broken work in the long line, and its fix is tested from the same place" {
  with_daemon(workers: 2, example_course, () => {
    for name in ["cy", "ann", "bo", "di"] {
      _ = hand_in(name, if name == "ann" { :broken } else { :correct })
    }

    expect places("cy") == "Long tests: running now"
    for i, name in ["ann", "bo", "di"] {
      expect places(name).starts_with("Long tests: number {i + 1} in line")
    }

    wait(1m)
    expect places("bo") == "Long tests: running now"
    _ = hand_in("ann", :correct)
    wait(1m)
    expect places("ann") == "Long tests: running now"
    expect places("di") == "Long tests: number 1 in line"
  })
}

test "a failed long test doesn't stop the next" {
  two_long = example_course.replace(
    `"long": [`,
    `"long": [{"name": "small", "command": "small", "seconds": 120, "memory_mib": 512}, `,
  )

  with_daemon(assignment: two_long, () => {
    script("small", Script { code: 1 })
    _ = hand_in("ann", :correct)
    wait(2m)
    expect marks_row("ann").starts_with("ann,done,1,")
    expect marks_row("ann").ends_with(",passed,passed,failed with exit code 1,passed,,0")
  })
}

test "broken practice doesn't hold up the long tests of the snapshot that counts" {
  with_daemon(workers: 2, example_course, () => {
    for name in ["bo", "ann"] { _ = hand_in(name, :correct) }
    expect places("bo") == "Long tests: running now"
    pass_deadline()
    expect hand_in("ann", :broken).starts_with("Receipt 3: LATE")
    expect status("ann").count("failed with exit code 1") == 2
    wait(2m)
    expect marks_row("ann").starts_with("ann,done,2,")
    expect marks_row("ann").ends_with(",passed,passed,passed,,1")
  })
}

test "broken work that was never fixed gets its long tests after the deadline, unprompted" {
  with_daemon(workers: each(1, 3), example_course, () => {
    set_clock(-1m)
    _ = hand_in("ann", :broken)
    wait(55s)
    expect started() == "builds sample" and marks_row("ann").starts_with("ann,skipped,1,")

    // The deadline may also pass while the daemon is down.
    is_down = each(true, false)
    if is_down { main_host().kill() }
    wait(4s)
    if is_down { main_host().start() }
    wait(1s)
    expect started() == "builds sample large" and marks_row("ann").starts_with("ann,pending,1,")
    expect status("ann").ends_with("large: no result yet\n\nLong tests: running now\n")
    wait(1m)
    expect marks_row("ann").starts_with("ann,done,1,")
    expect marks_row("ann").ends_with("exit code 1,passed,,0")
  })
}

test "each student's long tests are skipped until their own deadline, as the staff change it" {
  with_daemon(workers: 2, example_course, () => {
    script("large", Script {})
    names = ["ann", "bo", "cy", "di"]
    for name in names { _ = hand_in(name, :broken) }
    for name in ["bo", "cy", "di"] { _ = extend("{name} {far}") }
    pass_deadline()
    wait(2s)
    expect names.map(name => count_passed(name)) == [1, 0, 0, 0]

    _ = extend("bo 2027-03-01T10:01:00Z")
    wait(10s)
    expect names.map(name => count_passed(name)) == [1, 0, 0, 0]
    wait(1m)
    expect names.map(name => count_passed(name)) == [1, 1, 0, 0]

    _ = extend("cy {each("none", "2027-03-01T10:00:30Z")}")
    wait(2s)
    expect names.map(name => count_passed(name)) == [1, 1, 1, 0]
  })
}

test "a fix that's still being saved at the deadline doesn't lose its place to the broken work" {
  with_daemon(workers: 2, example_course, () => {
    _ = hand_in("ann", :broken)
    _ = hand_in("bo", :broken)
    submission = start_stalled_submission(3)
    pass_deadline()
    wait(3s)
    expect started() == "builds sample builds sample"

    for check in ["builds", "sample"] { script(check, Script {}) }
    main_host().set_disk_fault(:ok)
    expect submission.wait_for_exit(1m) == 0
      and submission.stdout().starts_with("Receipt 3: on time")
    wait(3m)
    expect marks_row("ann").starts_with("ann,done,3,") and marks_row("bo").starts_with("bo,done,2,")
    expect started().count("large") == 2
  })
}
