// What `status` and `marks` show.
import csv
import exec { Script }
import server/scenarios { CommandResult, run_command, wait }
import ../main { pass_deadline, run_as, script, status, submit, with_daemon }

with scenarios

test "status shows the results so far, with output that's safe to print" {
  with_daemon(() => {
    script("small", Script { code: 2, steps: [:sleep(1m), :stdout("oops\n\u{1b}[2Jagain\n")] })
    receipt = submit("ann", "work").stdout
    wait(90s)
    expect status("ann") == """
      ann, hw1, due 2027-03-01T10:00:00.000Z

      Counts for marks. {receipt.trim()}
        build: passed
        small: failed with exit code 2
          | oops
          | \u{fffd}[2Jagain
        large: no result yet

      Long tests: running now

      """
  })
}

test "a late snapshot's results are shown under its own receipt, and stay out of the marks" {
  with_daemon(() => {
    counted = submit("ann", "on time").stdout
    wait(3m)
    pass_deadline()
    script("build", Script { code: 1, steps: [:stdout("broken")] })
    practice = submit("ann", "late").stdout
    wait(10s)
    expect status("ann") == """
      ann, hw1, due 2027-03-01T10:00:00.000Z

      Counts for marks. {counted.trim()}
        build: passed
        small: passed
        large: passed

      Practice only. {practice.trim()}
        build: failed with exit code 1
          | broken

      All checks are done.

      """
    expect run_command("marks").stdout.lines()[1].ends_with(",passed,passed,passed,,1")
  })
}

test "the marks are those of each last on-time snapshot, and are for the staff" {
  with_daemon(() => {
    _ = submit("ann", "first")
    wait(5m)
    script("small", Script { steps: [:sleep(1h)] })
    for name in ["ann", "bo"] { _ = submit(name, "second") }
    pass_deadline()
    for name in ["ann", "cy"] { _ = submit(name, "late") }
    wait(330s)

    rows = csv.rows(run_command("marks").stdout, ',')
    expect rows[0].join(",")
      == "student,state,receipt,received,digest,build,small,large,extension,late"
    expect rows[1..].map(row => (row[..3] + row[5..]).join(",")) == [
      "ann,done,2,passed,out of time,passed,,1",
      "bo,pending,3,passed,out of time,,,0",
      "cy,missing,,,,,,1",
    ]
    expect status("ann").contains("received {rows[1][3]}") and status("ann").contains(rows[1][4])
    expect run_as(1001, "marks")
      == CommandResult { exit_code: 1, stderr: "gradeq: only the staff may do that\n" }
  })
}
