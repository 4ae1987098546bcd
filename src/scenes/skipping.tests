// Skipping the long tests of work that failed a quick check, while its student can still fix it.
import exec { Script }
import server/scenarios { main_host, wait }
import ../main {
  count_passed, extend, far, marks_row, pass_deadline, places, script, serve_instead, set_clock,
  start_stalled_submission, started, status, submit, with_daemon,
}

with scenarios

// It has the example course's checks.
const example_course = `
  {
    "name": "hw1",
    "deadline": "2027-03-01T10:00:00Z",
    "quick": [
      {"name": "builds", "command": "builds", "seconds": 20, "memory_mib": 512},
      {"name": "sample", "command": "sample", "seconds": 20, "memory_mib": 512}
    ],
    "long": [{"name": "large", "command": "large", "seconds": 120, "memory_mib": 512}],
    "students": [
      {"name": "ann", "user": 1001},
      {"name": "bo", "user": 1002},
      {"name": "cy", "user": 1003},
      {"name": "di", "user": 1004}
    ]
  }
  `

type Quality = correct | broken

// Submits to the example course, and leaves time for the quick checks.
fn hand_in(name: Str, quality: Quality) -> Text {
  for check in ["builds", "sample"] {
    script(check, Script { code: if quality is :broken { 1 } else { 0 } })
  }

  receipt = submit(name, quality.name).stdout
  wait(2s)
  receipt
}

// ## What's skipped

test "broken work shows its long test as skipped, through a crash, until it's fixed" {
  with_daemon(workers: each(1, 2), example_course, () => {
    receipt = hand_in("ann", :broken)
    wait(5m)
    (shown, row) = (status("ann"), marks_row("ann"))
    expect shown == """
      ann, hw1, due 2027-03-01T10:00:00.000Z

      Counts for marks. {receipt.trim()}
        builds: failed with exit code 1
        sample: failed with exit code 1
        large: skipped

      Long tests: number 1 in line, once your quick checks pass

      """
    expect row.starts_with("ann,skipped,1,")
    expect row.ends_with(",failed with exit code 1,failed with exit code 1,,,0")

    main_host().kill()
    main_host().start()
    wait(5m)
    expect status("ann") == shown and marks_row("ann") == row and started() == "builds sample"

    _ = hand_in("ann", :correct)
    wait(1m)
    expect marks_row("ann").starts_with("ann,done,2,")
    expect marks_row("ann").ends_with(",passed,passed,passed,,0")
  })
}

test "a quick check that breaks a limit skips the long test, once all the quick results are in" {
  (build_time, sample_mib, cells) =
    each((1h, 1, "out of time,passed"), (19s, 513, "passed,out of memory"))

  with_daemon(assignment: example_course, () => {
    script("builds", Script { steps: [:sleep(build_time)] })
    script("sample", Script { steps: [:sleep(10s)], resource_usage: (0, 0, sample_mib << 20) })
    _ = submit("ann", "work")
    wait(25s)
    expect status("ann").contains("sample: no result yet\n  large: no result yet")
    expect places("ann").ends_with("after your quick checks")
    expect marks_row("ann").starts_with("ann,pending,1,")

    wait(5m)
    expect started() == "builds sample" and status("ann").contains("large: skipped")
    expect marks_row("ann").starts_with("ann,skipped,1,")
      and marks_row("ann").ends_with("{cells},,,0")
  })
}

test "after a regrade, the new quick results decide" {
  with_daemon(assignment: example_course, () => {
    script("builds", Script {})
    script("sample", Script { code: 1 })
    _ = submit("ann", "correct")
    wait(2m)
    expect marks_row("ann").starts_with("ann,skipped,1,")

    script("sample", Script {})
    _ = serve_instead(example_course, "--regrade", () => wait(2m))
    main_host().start()
    expect marks_row("ann").starts_with("ann,done,1,") and count_passed("ann") == 3

    script("builds", Script { code: 1 })
    _ = serve_instead(example_course, "--regrade", () => {
      wait(2m)
      expect marks_row("ann").starts_with("ann,skipped,1,") and count_passed("ann") == 1
    })
  })
}

test "a failed long test doesn't stop the next" {
  two_long = example_course.replace(
    `"long": [`,
    `"long": [{"name": "small", "command": "small", "seconds": 120, "memory_mib": 512}, `,
  )

  with_daemon(assignment: two_long, () => {
    script("small", Script { code: 1 })
    _ = hand_in("ann", :correct)
    wait(2m)
    expect marks_row("ann").starts_with("ann,done,1,")
    expect marks_row("ann").ends_with(",passed,passed,failed with exit code 1,passed,,0")
  })
}

test "broken practice doesn't hold up the long tests of the snapshot that counts" {
  with_daemon(workers: 2, example_course, () => {
    for name in ["bo", "ann"] { _ = hand_in(name, :correct) }
    expect places("bo") == "Long tests: running now"
    pass_deadline()
    expect hand_in("ann", :broken).starts_with("Receipt 3: LATE")
    expect status("ann").count("failed with exit code 1") == 2
    wait(2m)
    expect marks_row("ann").starts_with("ann,done,2,")
    expect marks_row("ann").ends_with(",passed,passed,passed,,1")
  })
}

test "others pass broken work in the long line, and its fix is tested from the same place" {
  with_daemon(workers: 2, example_course, () => {
    for name in ["cy", "ann", "bo", "di"] {
      _ = hand_in(name, if name == "ann" { :broken } else { :correct })
    }

    expect places("cy") == "Long tests: running now"
    for i, name in ["ann", "bo", "di"] {
      expect places(name).starts_with("Long tests: number {i + 1} in line")
    }

    wait(1m)
    expect places("bo") == "Long tests: running now"
    _ = hand_in("ann", :correct)
    wait(1m)
    expect places("ann") == "Long tests: running now"
    expect places("di") == "Long tests: number 1 in line"
  })
}

// ## When the skipping ends

test "broken work that was never fixed gets its long tests after the deadline, unprompted" {
  with_daemon(workers: each(1, 3), example_course, () => {
    set_clock(-1m)
    _ = hand_in("ann", :broken)
    wait(55s)
    expect started() == "builds sample" and marks_row("ann").starts_with("ann,skipped,1,")

    // The deadline may also pass while the daemon is down.
    is_down = each(true, false)
    if is_down { main_host().kill() }
    wait(4s)
    if is_down { main_host().start() }
    wait(1s)
    expect started() == "builds sample large" and marks_row("ann").starts_with("ann,pending,1,")
    expect status("ann").ends_with("large: no result yet\n\nLong tests: running now\n")
    wait(1m)
    expect marks_row("ann").starts_with("ann,done,1,")
    expect marks_row("ann").ends_with("exit code 1,passed,,0")
  })
}

test "each student's long tests are skipped until their own deadline, as the staff change it" {
  with_daemon(workers: 2, example_course, () => {
    script("large", Script {})
    names = ["ann", "bo", "cy", "di"]
    for name in names { _ = hand_in(name, :broken) }
    for name in ["bo", "cy", "di"] { _ = extend("{name} {far}") }
    pass_deadline()
    wait(2s)
    expect names.map(name => count_passed(name)) == [1, 0, 0, 0]

    _ = extend("bo 2027-03-01T10:01:00Z")
    wait(10s)
    expect names.map(name => count_passed(name)) == [1, 0, 0, 0]
    wait(1m)
    expect names.map(name => count_passed(name)) == [1, 1, 0, 0]

    _ = extend("cy {each("none", "2027-03-01T10:00:30Z")}")
    wait(2s)
    expect names.map(name => count_passed(name)) == [1, 1, 1, 0]
  })
}

test "an extension starts the skipping again, and a long test that's running keeps its result" {
  with_daemon(() => {
    script("build", Script { code: 1 })
    _ = submit("ann", "broken")
    pass_deadline()
    wait(10s)
    _ = extend("ann {far}")
    expect marks_row("ann").starts_with("ann,pending,1,")
      and places("ann") == "Long tests: running now"
    wait(5m)
    expect started() == "build small" and status("ann").contains("small: passed\n  large: skipped")
    expect marks_row("ann").starts_with("ann,skipped,1,")

    _ = extend("ann none")
    wait(2m)
    _ = extend("ann {far}")
    expect marks_row("ann").starts_with("ann,done,1,") and places("ann") == "All checks are done."
  })
}

test "a fix that's still being saved at the deadline doesn't lose its place to the broken work" {
  with_daemon(workers: 2, example_course, () => {
    _ = hand_in("ann", :broken)
    _ = hand_in("bo", :broken)
    submission = start_stalled_submission(3)
    pass_deadline()
    wait(3s)
    expect started() == "builds sample builds sample"

    for check in ["builds", "sample"] { script(check, Script {}) }
    main_host().set_disk_fault(:ok)
    expect submission.wait_for_exit(1m) == 0
      and submission.stdout().starts_with("Receipt 3: on time")
    wait(3m)
    expect marks_row("ann").starts_with("ann,done,3,") and marks_row("bo").starts_with("bo,done,2,")
    expect started().count("large") == 2
  })
}
