// Handing in work: what the receipt says, whether it's on time, and which snapshots are kept.
import exec { Script }
import file_details
import tasks
import server/scenarios {
  CommandResult, main_host, run_command, set_disk_fault, start_command, wait, write_file,
}
import ../main {
  accept_injected_crash, assignment_file, count_passed, kept_answers, one_long_test, pass_deadline,
  received_time, script, serve_instead, set_clock, status, submit, with_daemon,
}

with scenarios

// ## Which snapshots are kept

test "a snapshot isn't changed by later edits, and a newer one replaces it" {
  with_daemon(() => {
    receipt = submit("ann", "first").stdout
    expect receipt.starts_with("Receipt 1: on time\n  received 2027-03-01T09:00:")
    expect receipt.contains("1 file, 5 bytes") and status("ann").contains(receipt)
    write_file("ann/answer", "unfinished")
    expect kept_answers() == ["first"]

    expect submit("ann", "second").stdout.starts_with("Receipt 2: on time")
    expect kept_answers() == ["second"]
  })
}

test "a late submission is kept beside the on-time one" {
  with_daemon(() => {
    _ = submit("ann", "on time")
    pass_deadline()
    expect submit("ann", "late").stdout.starts_with("Receipt 2: LATE")
    expect status("ann").contains("Counts for marks. Receipt 1: on time")
    expect status("ann").contains("Practice only. Receipt 2: LATE")
    expect kept_answers() == ["late", "on time"]
  })
}

test "of seven late submissions, the four earliest and the latest are kept" {
  with_daemon(() => {
    pass_deadline()
    receipts = [1, 2, 3, 4, 5, 6, 7].map(number => submit("ann", "{number}").stdout)
    main_host().kill()
    main_host().start()
    wait(1m)
    expect kept_answers() == ["1", "2", "3", "4", "7"]
    expect status("ann").ends_with("""
      Practice only. {receipts[6].trim()}
        build: passed
      Also kept: receipt 1, received {received_time(receipts[0])}
      Also kept: receipt 2, received {received_time(receipts[1])}
      Also kept: receipt 3, received {received_time(receipts[2])}
      Also kept: receipt 4, received {received_time(receipts[3])}

      All checks are done.

      """)
  })
}

test "of one student's submissions at the same time, the last to arrive counts" {
  with_daemon(() => {
    for i in 0..3 { write_file("try{i}/answer", "{i}") }
    receipts = simulate(
      only: [],
      () => tasks.map_index(3, i => run_command("submit try{i} --student ann").stdout),
    )
    last = receipts.find_where(text => text.starts_with("Receipt 3")) else panic("no third receipt")
    expect status("ann").contains(receipts[last]) and kept_answers() == ["{last}"]
  })
}

test "students who all resubmit at once, while checks run, each keep their own last snapshot" {
  names = ["ann", "bo", "cy"]
  with_daemon(workers: 3, () => {
    for name in ["build", "small", "large"] { script(name, Script { steps: [:sleep(20ms)] }) }
    for name in names {
      for version in ["draft", "final"] {
        write_file("{name}-{version}/answer", "{name} {version}")
      }
    }

    receipts = simulate(only: [], () => tasks.map(names, name => {
      expect run_command("submit {name}-draft --student {name}").exit_code == 0
      run_command("submit {name}-final --student {name}").stdout
    }))

    wait(5s)
    expect kept_answers() == ["ann final", "bo final", "cy final"]
    for i, name in names {
      expect status(name).contains("Counts for marks. {receipts[i]}") and count_passed(name) == 3
    }
  })
}

test "whatever fails, a submission that has a receipt is kept" {
  set_time_limit(120s)
  with_daemon(() => {
    _ = submit("ann", "old")
    write_file("ann/answer", "new")
    reply = simulate(() => run_command("submit ann --student ann"))
    accept_injected_crash()
    main_host().power_loss()
    main_host().start()

    is_new = status("ann").contains("Receipt 2")
    expect is_new or (reply.exit_code != 0 and status("ann").contains("Receipt 1"))
    expect kept_answers() == [if is_new { "new" } else { "old" }]
  })
}

// ## On time or late

test "a slow disk doesn't make a submission late" {
  with_daemon(() => {
    set_clock(-1s)
    main_host().set_disk_fault(:slow(2s))
    expect submit("ann", "just in time").stdout.starts_with("Receipt 1: on time")
    expect submit("ann", "too late").stdout.starts_with("Receipt 2: LATE")
  })
}

// A large file is as slow to remove as a disk that has hung.
test "whichever of Bo's files the disk is stuck on, Ann's submission is stamped at once" {
  steps_before = each(0..4)
  folder = if steps_before == 0 {
    "queue/scratch"
  } else {
    each("queue/scratch", "queue/snapshots/1")
  }

  with_daemon(workers: 2, () => {
    // His work is kept, copied for a check, cleared away after it, and replaced.
    for step in 0..=steps_before {
      if step == steps_before { set_disk_fault(:stalled(folder), optional: true) }
      write_file("bo/answer", "{step}")
      if step is 0 | 3 { _ = start_command("submit bo --student bo") }
      wait(3s)
    }

    set_clock(-400ms)
    write_file("ann/answer", "work")
    submission = start_command("submit ann --student ann")
    wait(1s)
    main_host().set_disk_fault(:ok)
    expect submission.wait_for_exit(1m) == 0 and submission.stdout().contains(": on time")
  })
}

test "after the deadline moves, a receipt stays as it was and a new submission is on time" {
  with_daemon(() => {
    pass_deadline()
    _ = submit("ann", "late")
    _ = serve_instead(assignment_file.replace("T10:00", "T12:00"), () => {
      expect status("ann").contains("Nothing has been submitted on time")
      expect submit("ann", "again").stdout.starts_with("Receipt 2: on time")
      expect kept_answers() == ["again"]
    })
  })
}

// ## What's left out or refused

test "a symbolic link is left out, with a warning" {
  with_daemon(workers: 2, one_long_test, () => {
    write_file("work/a", "x")
    main_host().run_function(() => file_details.make_symlink("a", "work/l"))
    reply = run_command("submit work --student ann")
    expect reply.exit_code == 0 and reply.stdout.contains("1 file, 1 byte\n")
    expect reply.stderr == "gradeq: left out l, which isn't a plain file or a folder\n"
  })
}

test "a folder with no files doesn't replace a submission" {
  with_daemon(() => {
    _ = submit("ann", "work")
    write_file("empty/.git/HEAD", "")
    expect run_command("submit empty --student ann")
      == CommandResult { exit_code: 1, stderr: "gradeq: nothing was submitted: it has no files\n" }
    expect kept_answers() == ["work"] and status("ann").contains("Receipt 1")
  })
}

test "a refused path is named, with the rule that it breaks" {
  (path, shown, rule) = each(
    ("src/a\nb", `src/a\nb`, "control character"),
    ("d/".repeat(128) + "f", "d/d/d", "128"),
    ("{"e".repeat(200)}/".repeat(6) + "f", "eeee", "1024"),
  )

  with_daemon(() => {
    write_file("deep/{"d/".repeat(127)}f", "work")
    expect run_command("submit deep --student ann").exit_code == 0
    wait(5m)
    before = status("ann")

    write_file("work/{path}", "work")
    reply = run_command("submit work --student ann")
    expect reply.exit_code == 1 and reply.stderr.lines().size == 1 and status("ann") == before
    expect reply.stderr.contains(shown) and reply.stderr.contains(rule)
    expect not reply.stderr.contains("TreeOptions")
  })
}
