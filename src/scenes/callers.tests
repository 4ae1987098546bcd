// Who may ask for what, what stays private, and how many connections a caller can hold.
import exec { Script }
import net
import sockets { Descendants }
import server/scenarios { CommandResult, checkpoint, main_host, run_command, wait, write_file }
import ../main {
  assignment_file, be, kept_answers, run_as, script, serve_instead, status, submit, with_daemon,
}

with scenarios

// ## Who is calling

test "status knows who is enrolled" {
  with_daemon(() => {
    expect status("ann")
      == "ann, hw1, due 2027-03-01T10:00:00.000Z\n\nNothing has been submitted on time.\n"
    expect run_command("status --student eve")
      == CommandResult { exit_code: 1, stderr: "gradeq: there's no such student\n" }
  })
}

test "a student sees their own work only, and a stranger sees nothing" {
  with_daemon(() => {
    expect run_as(1001, "status").stdout.starts_with("ann,")
    expect run_as(1001, "status --student bo").stderr == "gradeq: only the staff may do that\n"
    expect run_as(1234, "status --student bo").stderr == "gradeq: you aren't enrolled for hw1\n"
  })
}

test "a process that the daemon started isn't taken for the staff" {
  with_daemon(() => {
    Descendants.caller.answer_next(each(:marked, :unknown))
    expect run_command("status --student bo").stderr == "gradeq: you aren't enrolled for hw1\n"
  })
}

test "a student submits in their own name only" {
  with_daemon(() => {
    write_file("work/answer", "mine")
    expect run_as(1001, "submit work --student bo").exit_code == 1 and kept_answers().is_empty()
    expect run_as(1001, "submit work").exit_code == 0
    expect status("ann").contains("Receipt 1") and not status("bo").contains("Receipt")
  })
}

test "whatever Bo handed in, and however it did, Ann is told the same" {
  (answer, code) = each(("right", 0), ("a wrong answer", 3))
  with_daemon(workers: 2, () => {
    _ = submit("cy", "right")
    wait(10s)  // Bo will wait behind this long test, whether or not his are skipped.
    script("build", Script { code, steps: [:stdout(answer), :sleep(5s)] })
    _ = submit("bo", answer)
    wait(10s)

    write_file("work/answer", "right")
    receipt = run_as(1001, "submit work").stdout
    expect receipt.lines().filter(line => not line.contains("received")) == [
      "Receipt 3: on time",
      "  1 file, 5 bytes",
      "  digest 699a7002819d6db634149ad18e8ffcbf0c7cd08407a576ad9347eec78c4a2273",
    ]
    wait(1s)
    expect run_as(1001, "status").stdout == """
      ann, hw1, due 2027-03-01T10:00:00.000Z

      Counts for marks. {receipt.trim()}
        build: no result yet
        small: no result yet
        large: no result yet

      Quick checks: running now
      Long tests: number 2 in line, after your quick checks

      """

    // A refusal doesn't even say who is enrolled, or who has submitted.
    refusal = CommandResult { exit_code: 1, stderr: "gradeq: only the staff may do that\n" }
    expect run_as(1001, "marks") == refusal
    for name in ["bo", "cy", "eve"] {
      expect run_as(1001, "status --student {name}") == refusal
      expect run_as(1001, "submit work --student {name}") == refusal
    }
  })
}

// ## Connections

test "a client says so when the daemon has stopped" {
  with_daemon(() => {
    since = checkpoint()
    main_host().send_sigterm()
    expect since.exit_codes() == [0]
    expect run_command("status --student ann").stderr.starts_with("gradeq: can't reach the daemon")
  })
}

test "one student's idle connections don't shut out anyone else" {
  with_daemon(() => {
    var idle = List<net.Conn>()
    for _ in 0..4 {
      be(1001)
      idle.push(main_host().run_function(() => net.connect_at("socket")))
      wait(10ms)
    }

    expect run_as(1001, "status").stderr == "gradeq: you have too many requests open\n"
    expect run_as(1002, "status").exit_code == 0
    idle.clear()
    wait(10ms)
    expect run_as(1001, "status").exit_code == 0
  })
}

type Ending = silence | nonsense | long_line | status | marks | too_large | cut_short

fn Ending.request(self) -> Text {
  match self {
    :silence => ""
    :nonsense => "hello\n"
    :long_line => "x".repeat(5000)
    :status => "\{\"status\":null}\n"
    :marks => "\"marks\"\n"
    :too_large => "\{\"submit\":[null,1000000000]}\n"
    :cut_short => "\{\"submit\":[null,1000]}\n"
  }
}

test "whatever they send or leave unread, a student holds four connections and a stranger none" {
  (user, allowed) = each((1001, 4), (1234, 0))
  ending = each(Ending.all)

  // Ann's status is too long for a socket to hold.
  checks = List.filled_by(20, i => {
    "\{\"name\": \"q{i}\", \"command\": \"noisy\", \"seconds\": 10, \"memory_mib\": 64}, "
  })

  with_daemon(() => {
    script("noisy", Script { steps: [:stdout("\n".repeat(2000))] })
    _ = serve_instead(assignment_file.replace(`"quick": [`, `"quick": [` + checks.join("")), () => {
      _ = submit("ann", "work")
      wait(1s)

      var connections = List<net.Conn>()
      for _ in 0..6 {
        be(user)
        connection = main_host().run_function(() => net.connect_at("socket"))
        _ = Net.write(connection, ending.request())
        connections.push(connection)
        wait(10ms)
      }

      var still_open = 0
      for _ in 0..3 {
        still_open = connections.count(connection => Net.write(connection, "x") is :sent)
        wait(100ms)
      }

      expect still_open <= allowed
    })
  })
}
