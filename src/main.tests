// The helpers for the tests in scenes/, which run the real daemon and the real client on a
// simulated machine. Each file there has one subject. These are here because only this file can see
// `main`.
import exec { Script }
import sockets { Credentials, Sockets }
import time
import server/scenarios {
  CommandResult, HostProcess, checkpoint, current_failure, main_host, run_command, start_command,
  wait, wait_for, write_file,
}

with scenarios

// ## The daemon and its machine

// A scene begins just after 09:00 on this day.
pub const assignment_file = `
  {
    "name": "hw1",
    "deadline": "2027-03-01T10:00:00Z",
    "quick": [{"name": "build", "command": "build", "seconds": 10, "memory_mib": 64}],
    "long": [
      {"name": "small", "command": "small", "seconds": 120, "memory_mib": 64},
      {"name": "large", "command": "large", "seconds": 120, "memory_mib": 64}
    ],
    "students": [
      {"name": "ann", "user": 1001},
      {"name": "bo", "user": 1002},
      {"name": "cy", "user": 1003}
    ]
  }
  `

// The same, with just one long test.
pub const one_long_test = assignment_file.replace(
  `{"name": "small", "command": "small", "seconds": 120, "memory_mib": 64},`,
  "",
)

// Those files' deadline.
const deadline = time.parse("2027-03-01T10:00:00Z") else panic("that's a time")

// Unless a test says otherwise, the quick check passes in 5 s, and each long test in a minute.
pub fn with_daemon(workers: Int = 1, assignment: Str = assignment_file, scene: fn()) {
  scenarios.run(
    main,
    autostart: false,
    settings: ["GRADEQ_SOCKET=socket"],
    files: [("hw1.json", assignment), ("/proc/thread-self/children", "")],
    other_programs: _ => run_copy(),
    () => {
      script("build", Script { steps: [:sleep(5s)] })
      for name in ["small", "large"] { script(name, Script { steps: [:sleep(1m)] }) }

      // These are only run when the disk has failed to remove a copy, and they fail too.
      for program in ["chmod", "rm"] { Exec.register(program, Script { code: 1 }) }
      Exec.register("cp", Script {})
      main_host().start_service("serve hw1.json --data queue --workers {workers}")
      scene()
    },
  )
}

// The daemon's copy of itself, which it starts through the shell: once with `--help` to try it, and
// then with `watch -- FOLDER` for each check.
fn run_copy() -> u8 {
  [.., command, _separator, folder] = Env.args() else return 0
  if command == "watch" {
    watcher.watch("{folder}") catch _ { return 1 }
  }

  0
}

// Says what the check with this command does from now on.
pub fn script(command: Str, plays: Script) { Exec.register("/bin/sh", plays, [command]) }

// Stops the daemon, and runs another on the same data until it exits or the time is up.
pub fn serve_instead(assignment: Str, flags: Str = "", then: fn()) -> HostProcess {
  main_host().send_sigterm()
  write_file("new.json", assignment)
  daemon = start_command("serve new.json --data queue {flags}")
  wait(1s)
  then()
  daemon.signal(:term)
  _ = daemon.wait_for_exit(10s)
  daemon
}

// A scene begins just under an hour before the deadline.
pub fn pass_deadline() { main_host().move_clock(1h) }

// Sets the machine's clock to this long after the assignment's deadline.
pub fn set_clock(offset: Duration) {
  main_host().move_clock(deadline + offset - Moment.from_ms(checkpoint().at))
}

// To kill a watcher alone, the simulation crashes the daemon's call that's under way, and then
// doesn't count the daemon's end as its own doing.
pub fn accept_injected_crash() {
  if current_failure() is some(:process_crash(process)) and process.words().has("watch") {
    expect main_host().take_service_exit_codes().all(code => code == 137)
  }
}

// ## What people do

pub fn submit(name: Str, answer: Str) -> CommandResult {
  write_file("{name}/answer", answer)
  run_command("submit {name} --student {name}")
}

// Ann's submission arrives, and then isn't saved until the disk's fault is changed.
pub fn start_stalled_submission(number: Int = 1) -> HostProcess {
  already_kept = kept_answers().size
  for i in 0..20 { write_file("slow/{i}", "work") }
  main_host().set_disk_fault(:slow(100ms))
  submission = start_command("submit slow --student ann")
  wait_for(1m, () => kept_answers().size > already_kept)
  main_host().set_disk_fault(:stalled("queue/snapshots/.partial-tree-of-{number}"))
  wait(1s)
  submission
}

// A time for an extension that no test reaches.
pub const far = "2100-01-01T00:00:00-05:00"

// Returns the second line of the reply, which says what counts for marks.
pub fn extend(arguments: Str) -> Text { run_command("extend {arguments}").stdout.lines()[1] }

// Says whose the next connection is. Otherwise it's the daemon's own user's, and so the staff's.
pub fn be(user: Int) {
  Sockets.peer_credentials.answer_next(:known(Credentials { process: 77, user, group: user }))
}

pub fn run_as(user: Int, arguments: Str) -> CommandResult {
  be(user)
  run_command(arguments)
}

// ## What they're told

// The time on a receipt, as it's printed.
pub fn received_time(receipt: Str) -> Text { receipt.lines()[1].trim_prefix("  received ") }

pub fn status(name: Str) -> Text { run_command("status --student {name}").stdout }

// The last paragraph of a student's status.
pub fn places(name: Str) -> Text { (status(name).split_text("\n\n").last() else "").trim() }

pub fn count_passed(name: Str) -> Int { status(name).count(": passed") }

pub fn marks_row(name: Str) -> Text {
  run_command("marks").stdout.lines().first_where(row => row.starts_with("{name},")) else ""
}

// ## What the daemon did

// The commands of the checks that have been started, in order.
pub fn started() -> Text {
  commands = Exec.calls.filter_map(words => {
    ["/bin/sh", "-c", "--", command] = words else return none
    copy command
  })

  commands.join(" ")
}

// The answers in the snapshots that the daemon is keeping.
pub fn kept_answers() -> List<Text> {
  main_host()
    .edit_disk(disk => {
      disk.files.filter_map((path, contents) => {
        if path.starts_with("queue/snapshots/") { contents.utf8_lossy() } else { none }
      })
    })
    .sorted()
}

// Whether some file on the machine's disk, inside the daemon's data folder, has just this text.
pub fn is_in_data_folder(text: Str) -> Bool {
  main_host().edit_disk(disk => {
    disk.files.any((path, contents) => path.starts_with("queue/") and contents == text.bytes)
  })
}
