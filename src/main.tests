// These tests run the real daemon and the real client on a simulated machine.
import server/scenarios { CommandResult, checkpoint, main_host, run_command }

// A scene begins just after 09:00 on this day.
const assignment_file = `
  {
    "name": "hw1",
    "deadline": "2027-03-01T10:00:00Z",
    "students": [{"name": "ann", "user": 1001}, {"name": "bo", "user": 1002}]
  }
  `

fn with_daemon(scene: fn()) {
  scenarios.run(
    main,
    autostart: false,
    settings: ["GRADEQ_SOCKET=socket"],
    files: [("hw1.json", assignment_file)],
    () => {
      main_host().start_service("serve hw1.json --data queue")
      scene()
    },
  )
}

test "status knows who is enrolled" with scenarios {
  with_daemon(() => {
    expect run_command("status ann").stdout == "ann has made 0 submissions.\n"
    expect run_command("status eve")
      == CommandResult { exit_code: 1, stderr: "gradeq: there's no such student\n" }
  })
}

test "a client says so when the daemon has stopped" with scenarios {
  with_daemon(() => {
    since = checkpoint()
    main_host().send_sigterm()
    expect since.exit_codes() == [0]
    expect run_command("status ann").stderr.starts_with("gradeq: can't reach the daemon")
  })
}
