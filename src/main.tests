// These tests run the real daemon and the real client on a simulated machine.
import sockets { Credentials, Descendants, Sockets }
import server/scenarios { CommandResult, checkpoint, main_host, run_command }

// A scene begins just after 09:00 on this day.
const assignment_file = `
  {
    "name": "hw1",
    "deadline": "2027-03-01T10:00:00Z",
    "students": [{"name": "ann", "user": 1001}, {"name": "bo", "user": 1002}]
  }
  `

fn with_daemon(scene: fn()) {
  scenarios.run(
    main,
    autostart: false,
    settings: ["GRADEQ_SOCKET=socket"],
    files: [("hw1.json", assignment_file)],
    () => {
      main_host().start_service("serve hw1.json --data queue")
      scene()
    },
  )
}

test "status knows who is enrolled" with scenarios {
  with_daemon(() => {
    expect run_command("status --student ann").stdout == "ann has made 0 submissions.\n"
    expect run_command("status --student eve")
      == CommandResult { exit_code: 1, stderr: "gradeq: there's no such student\n" }
  })
}

test "a client says so when the daemon has stopped" with scenarios {
  with_daemon(() => {
    since = checkpoint()
    main_host().send_sigterm()
    expect since.exit_codes() == [0]
    expect run_command("status --student ann").stderr.starts_with("gradeq: can't reach the daemon")
  })
}

// The scene's own user is the daemon's, so its commands are the staff's unless they go through
// here.
fn run_as(user: Int, arguments: Str) -> CommandResult {
  Sockets.peer_credentials.answer_next(:known(Credentials { process: 77, user, group: user }))
  run_command(arguments)
}

test "a student sees their own work only, and a stranger sees nothing" with scenarios {
  with_daemon(() => {
    expect run_as(1001, "status").stdout.starts_with("ann ")
    expect run_as(1001, "status --student bo").stderr == "gradeq: only the staff may do that\n"
    expect run_as(1234, "status --student bo").stderr == "gradeq: you aren't enrolled for hw1\n"
  })
}

test "a process that the daemon started isn't taken for the staff" with scenarios {
  with_daemon(() => {
    Descendants.caller.answer_next(each(:marked, :unknown))
    expect run_command("status --student bo").stderr == "gradeq: you aren't enrolled for hw1\n"
  })
}
