// The staff's `extend`.
import exec { Script }
import tasks
import time
import server/scenarios {
  CommandResult, checkpoint, main_host, run_command, start_command, wait, write_file,
}
import ../main {
  assignment_file, be, count_passed, extend, far, kept_answers, marks_row, pass_deadline, places,
  received_time, script, serve_instead, start_stalled_submission, started, status, submit,
  with_daemon,
}

with scenarios

// ## Giving one

test "an extension is one student's, survives a crash, and takes nothing back when it's removed" {
  with_daemon(() => {
    pass_deadline()
    since = checkpoint()
    expect run_command("extend ann {far}") == CommandResult {
      stdout: "ann is due 2100-01-01T05:00:00.000Z\nNothing counts for marks yet.\n",
    }

    expect since.was_logged("extension for ann")
    main_host().power_loss()
    main_host().start()

    expect submit("ann", "work").stdout.starts_with("Receipt 1: on time")
    expect submit("bo", "work").stdout.starts_with("Receipt 2: LATE")
    expect status("ann").starts_with("ann, hw1, due 2100-01-01T05:00:00.000Z (extended)\n")
    expect status("bo").starts_with("bo, hw1, due 2027-03-01T10:00:00.000Z\n")
    wait(5m)
    expect marks_row("ann").ends_with("passed,passed,passed,2100-01-01T05:00:00.000Z,0")
    expect marks_row("bo") == "bo,missing,,,,,,,,1"

    expect run_command("extend ann none").stdout
      == "ann is due 2027-03-01T10:00:00.000Z\nReceipt 1 counts for marks.\n"
    expect submit("ann", "more").stdout.starts_with("Receipt 3: LATE")
    expect status("ann").contains("Counts for marks. Receipt 1: on time")
    expect marks_row("ann").starts_with("ann,done,1,")
    expect marks_row("ann").ends_with("passed,passed,passed,,1")
  })
}

test "an extension that's refused says why, and changes nothing" {
  (user, arguments, reason) = each(
    (1001, "ann {far}", "only the staff"),
    (1001, "nobody friday", "only the staff"),
    (0, "nobody {far}", "no such student"),
    (0, "ann friday", "with its offset"),
    (0, "ann 2100-01-01T00:00:00", "with its offset"),
    (0, "ann 2027-03-01T09:59:59.999999Z", "before the assignment's deadline"),
  )

  with_daemon(() => {
    pass_deadline()
    _ = submit("ann", "late")
    wait(10s)
    before = (status("ann"), run_command("marks"))
    if user != 0 { be(user) }
    reply = run_command("extend {arguments}")
    expect reply.exit_code == 1 and reply.stdout == "" and reply.stderr.contains(reason)
    expect (status("ann"), run_command("marks")) == before
  })
}

test "an extension alone doesn't keep someone who has left the roster in the marks" {
  with_daemon(() => {
    pass_deadline()
    _ = extend("ann {far}")
    _ = submit("bo", "late")
    _ = serve_instead(assignment_file.replace(`"ann"`, `"al"`).replace(`"bo"`, `"bea"`), () => {
      expect marks_row("ann") == "" and marks_row("bo") == "bo,missing,,,,,,,,1"
    })
  })
}

test "an extension survives a regrade, and a later deadline for everyone outranks it" {
  with_daemon(() => {
    main_host().move_clock(2h)
    for answer in ["first", "second"] {
      _ = submit("ann", answer)
      wait(1m)
    }

    expect extend("ann 2027-03-01T10:00:00Z") == "Nothing counts for marks yet."
    script("build", Script { code: 1 })
    moved = assignment_file.replace("T10:00:00", "T11:00:30")
    _ = serve_instead(moved, "--regrade", () => {
      expect status("ann").starts_with("ann, hw1, due 2027-03-01T11:00:30.000Z\n")
      expect marks_row("ann") == "ann,missing,,,,,,,2027-03-01T10:00:00.000Z,2"
      expect extend("ann none") == "Nothing counts for marks yet."

      // The regrade has dropped this snapshot's result too.
      expect extend("ann 2027-03-01T11:00:30Z") == "Receipt 1 counts for marks."
      wait(5m)
      expect marks_row("ann").contains("failed with exit code 1,passed,passed")
    })
  })
}

// ## Which snapshot then counts

test "an extension to a receipt's own time makes it count, and runs only its remaining checks" {
  with_daemon(() => {
    pass_deadline()
    receipts = ["1", "2", "3"].map(answer => {
      receipt = submit("ann", answer).stdout
      wait(10s)
      receipt
    })

    first = time.parse(received_time(receipts[0])) else panic("a receipt has a time")
    expect extend("ann {first - 1us}") == "Nothing counts for marks yet."
    for _ in 0..2 {
      expect extend("ann {received_time(receipts[1])}") == "Receipt 2 counts for marks."
      wait(5m)
      expect started() == "build build build small large" and kept_answers() == ["2", "3"]
      expect status("ann").contains("Counts for marks. {receipts[1].replace("LATE", "on time")}")
      expect status("ann").contains("Practice only. {receipts[2]}")
    }
  })
}

test "an extension to a receipt that was crowded out makes the one before it count" {
  with_daemon(() => {
    pass_deadline()
    receipts = [1, 2, 3, 4, 5, 6, 7].map(number => {
      wait(1s)
      submit("ann", "{number}").stdout
    })

    expect marks_row("ann") == "ann,missing,,,,,,,,5"
    expect extend("ann {received_time(receipts[5])}") == "Receipt 4 counts for marks."
    wait(5m)
    expect kept_answers() == ["4", "7"] and count_passed("ann") == 4
    expect marks_row("ann").ends_with("passed,passed,passed,{received_time(receipts[5])},1")
  })
}

test "an extension needs --replace to displace the snapshot that counts" {
  with_daemon(() => {
    _ = submit("ann", "on time")
    wait(5m)
    pass_deadline()
    _ = submit("ann", "late")
    wait(10s)
    before = status("ann")
    expect run_command("extend ann {far}") == CommandResult {
      exit_code: 1,
      stderr: "gradeq: receipt 2 would replace receipt 1, which counts for ann. "
        + "To do that, pass --replace\n",
    }

    expect status("ann") == before and kept_answers() == ["late", "on time"]

    expect extend("ann {far} --replace") == "Receipt 2 counts for marks."
    expect status("ann").contains("small: no result yet") and kept_answers() == ["late"]
    wait(5m)
    expect started() == "build small large build small large" and count_passed("ann") == 3
  })
}

// ## Places and running checks

test "an extension keeps a place or joins the back, and interrupts nobody else" {
  four_students = assignment_file.replace(`1003}`, `1003}, {"name": "di", "user": 1004}`)
  with_daemon(() => {
    _ = serve_instead(four_students, "--workers 2", () => {
      for i, name in ["cy", "bo", "di", "ann", "bo"] {
        if i == 3 { pass_deadline() }
        _ = submit(name, "work")
        wait(6s)
      }

      before = status("di")
      expect extend("ann {far}") == "Receipt 4 counts for marks."
      expect extend("bo {far} --replace") == "Receipt 5 counts for marks."
      for i, name in ["bo", "di", "ann"] {
        expect places(name) == "Long tests: number {i + 1} in line"
      }

      expect status("di") == before
      wait(10m)
      expect started().count("small") == 4 and started().count("build") == 5
    })
  })
}

test "a check that's running on a snapshot goes on when it's made to count" {
  with_daemon(() => {
    pass_deadline()
    _ = submit("ann", "late")
    wait(1s)
    _ = extend("ann {far}")
    wait(5m)
    expect started() == "build small large" and count_passed("ann") == 3
  })
}

// ## Races and failures

test "a submission that's still being saved during an extension counts" {
  with_daemon(() => {
    pass_deadline()
    submission = start_stalled_submission()
    extension = start_command("extend ann {far}")
    expect extend("bo {far}") == "Nothing counts for marks yet."
    main_host().set_disk_fault(:ok)
    expect submission.wait_for_exit(1m) == 0 and submission.stdout().starts_with("Receipt 1: LATE")
    expect extension.wait_for_exit(1m) == 0 and extension.stdout().contains("Receipt 1 counts")
    wait(5m)
    expect marks_row("ann").ends_with("passed,passed,passed,2100-01-01T05:00:00.000Z,0")
  })
}

test "an on-time submission that's still being saved isn't displaced without --replace" {
  with_daemon(() => {
    submission = start_stalled_submission()
    pass_deadline()
    expect submit("ann", "late").stdout.starts_with("Receipt 2: LATE")
    extension = start_command("extend ann {far}")
    wait(1s)
    main_host().set_disk_fault(:ok)

    expect submission.wait_for_exit(1m) == 0 and extension.wait_for_exit(1m) == 1
    expect status("ann").contains("Counts for marks. Receipt 1: on time")
  })
}

test "in whatever order submissions and extensions are saved, the last to arrive counts" {
  with_daemon(workers: 2, () => {
    for name in ["build", "small", "large"] { script(name, Script { steps: [:sleep(20ms)] }) }
    pass_deadline()
    for i in 0..2 { write_file("try{i}/answer", "{i}") }
    commands: List<Text> = [
      "submit try0 --student ann",
      "submit try1 --student ann",
      "extend ann {far}",
      "extend bo {far}",
    ]
    replies = simulate(only: [], () => tasks.map(commands, command => run_command(command)))
    expect replies.all(reply => reply.exit_code == 0)

    wait(5s)
    expect kept_answers() == [if replies[0].stdout.starts_with("Receipt 2") { "0" } else { "1" }]
    expect marks_row("ann").starts_with("ann,done,2,") and marks_row("ann").ends_with(",0")
  })
}

test "whatever fails, an extension is saved whole or not at all, and a confirmed one is kept" {
  set_time_limit(120s)
  with_daemon(() => {
    for name in ["build", "small", "large"] { script(name, Script {}) }
    _ = submit("ann", "on time")
    pass_deadline()
    _ = submit("ann", "late")
    wait(1s)
    reply = simulate(() => run_command("extend ann {far} --replace"))
    main_host().power_loss()
    main_host().start()

    is_extended = status("ann").contains("(extended)")
    expect is_extended or reply.exit_code != 0
    expect not (is_extended and reply.stderr.contains("nothing was changed"))
    expect kept_answers().join(", ") == if is_extended { "late" } else { "late, on time" }
    wait(5s)
    expect marks_row("ann").starts_with(if is_extended { "ann,done,2," } else { "ann,done,1," })
  })
}
