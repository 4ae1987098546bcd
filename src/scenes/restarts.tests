// Starting the daemon on data that's already there.
import exec { Script }
import io
import server/rules
import server/saved_state
import server/scenarios {
  CommandResult, count_writes_containing, main_host, run_command, set_disk_fault, start_command,
  wait, write_file,
}
import ../fixtures { before_deadline, on_time, passed }
import ../main {
  assignment_file, count_passed, is_in_data_folder, kept_answers, marks_row, one_long_test,
  pass_deadline, script, serve_instead, started, status, submit, with_daemon,
}
import ../run { Plan, Result }
import ../state { State, database }

with scenarios

// ## Picking up where it left off

test "a restart runs the interrupted test again, and no other" {
  with_daemon(() => {
    _ = submit("ann", "work")
    wait(90s)
    if each(true, false) { main_host().send_sigterm() } else { main_host().power_loss() }
    main_host().start()
    wait(2m)
    expect started() == "build small large large" and count_passed("ann") == 3
  })
}

test "a restart keeps each snapshot that has a receipt, and gives no receipt's number again" {
  with_daemon(() => {
    for name in ["ann", "bo"] { _ = submit(name, "{name} on time") }
    pass_deadline()
    _ = submit("ann", "ann late")
    main_host().power_loss()
    write_file("queue/snapshots/4/answer", "saved, but with no receipt")
    main_host().start()

    expect submit("cy", "cy late").stdout.starts_with("Receipt 4: LATE")
    expect kept_answers() == ["ann late", "ann on time", "bo on time", "cy late"]
    expect is_in_data_folder("saved, but with no receipt")
    wait(5m)
    expect ["ann", "bo", "cy"].map(name => count_passed(name)) == [4, 3, 1]
  })
}

test "a second daemon on the same data exits, and disturbs no check" {
  with_daemon(workers: 2, one_long_test, () => {
    _ = submit("ann", "work")
    wait(1s)
    expect run_command("--socket other serve hw1.json --data queue").exit_code == 3
    wait(2m)
    expect started() == "build large" and marks_row("ann").ends_with(",passed,passed,,0")
  })
}

test "a student who has left the roster is still graded, but the staff can't name them" {
  with_daemon(workers: 2, one_long_test, () => {
    _ = submit("bo", "work")
    wait(1s)
    main_host().kill()
    write_file("hw1.json", one_long_test.replace(`"bo"`, `"bea"`))
    main_host().start()
    wait(2m)
    expect marks_row("bo").starts_with("bo,done,1,")
    for command in ["status --student bo", "extend bo none"] {
      expect run_command(command)
        == CommandResult { exit_code: 1, stderr: "gradeq: there's no such student\n" }
    }
  })
}

// ## Another assignment, or other checks

test "the daemon won't start on another assignment's data, or on snapshots without a store" {
  with_daemon(() => {
    _ = submit("ann", "work")
    other = serve_instead(assignment_file.replace("hw1", "hw2"), "--regrade", () => {})
    expect other.exit_code() == 2 and other.stderr().contains("belongs to hw1")

    main_host().run_function(() => io.remove_tree("queue/store"))
    expect serve_instead(assignment_file, () => {}).exit_code() == 2
    expect kept_answers() == ["work"]
  })
}

test "changed checks are refused unless everyone is graded again" {
  with_daemon(() => {
    _ = submit("ann", "work")
    wait(3m)
    changed = assignment_file.replace(`"small"`, `"tiny"`)
    refused = serve_instead(changed, () => {})
    expect refused.exit_code() == 2 and refused.stderr().contains("pass --regrade")

    script("tiny", Script { code: 1 })
    _ = serve_instead(changed, "--regrade", () => {
      wait(3m)
      expect started() == "build small large build tiny large"
      expect status("ann").contains("tiny: failed") and status("ann").contains("Receipt 1")
    })
  })
}

test "a regrade in the middle of a turn starts every snapshot again, late ones too" {
  with_daemon(() => {
    for name in ["ann", "bo"] { _ = submit(name, "on time") }
    pass_deadline()
    _ = submit("ann", "late")
    wait(each(2s, 90s))

    for name in ["build", "small", "large"] { script(name, Script { code: 1 }) }
    _ = serve_instead(assignment_file, "--regrade", () => {
      wait(10s)
      expect ["ann", "bo"].map(name => status(name).count(": failed")) == [4, 3]
    })
  })
}

// ## What it finds in the data folder

test "starting on an older copy of the store destroys no work that was handed in since" {
  with_daemon(() => {
    _ = submit("ann", "ann draft")
    main_host().send_sigterm()
    backup = main_host().edit_disk(disk => {
      disk.files.entry_list().filter(file => file.key.starts_with("queue/store/"))
    })

    main_host().start()
    for name in ["ann", "bo"] { expect submit(name, "{name} final").exit_code == 0 }
    main_host().send_sigterm()

    main_host().run_function(() => io.remove_tree("queue/store"))
    for file in backup { write_file(file.key, file.value) }
    main_host().start()
    expect status("ann").contains("Receipt 1") and not status("bo").contains("Receipt")
    expect is_in_data_folder("ann final") and is_in_data_folder("bo final")
  })
}

test "a folder named scratch that was already in the data folder keeps its files" {
  with_daemon(() => {
    main_host().send_sigterm()
    write_file("queue/scratch/thesis.tex", "years of work")
    main_host().start()
    wait(1s)
    expect is_in_data_folder("years of work")
  })
}

type Area = snapshots | scratch | unclaimed | other
type Shape = file | folder
type FileName = number(u8) | word(u8)

test "whatever files a start finds in the data folder, it destroys none that it didn't make" (
  found: [(Area, FileName, Shape); 3],
) {
  var texts = Map<Text, Text>()
  for i, (area, name, shape) in found {
    entry = match name {
      :number(n) => "{3 * Int(n) + i + 2}"
      :word(n) => "notes{n}-{i}"
    }

    texts["queue/{area.name}/{entry}{if shape is :folder { "/answer" } else { "" }}"] = "text {i}"
  }

  with_daemon(() => {
    _ = submit("ann", "work")
    for _ in 0..2 {
      main_host().send_sigterm()
      for path, text in texts { write_file(path, text) }
      main_host().start()
      expect status("ann").contains("Receipt 1") and kept_answers().has("work")
      for _, text in texts { expect is_in_data_folder(text) }
    }
  })
}

test "a start clears away a snapshot that was half saved, and a check's copy" {
  with_daemon(() => {
    _ = submit("ann", "work")
    wait(5m)
    main_host().kill()
    write_file("queue/snapshots/.partial-tree-of-2/answer", "half")
    write_file("queue/scratch/0123456789abcdef/answer", "a copy")
    main_host().start()
    wait(1s)
    expect kept_answers() == ["work"] and not is_in_data_folder("a copy")
    expect submit("bo", "work").stdout.starts_with("Receipt 2")
  })
}

test "a start takes submissions while the last daemon's copies are still being removed" {
  with_daemon(() => {
    main_host().kill()
    write_file("queue/scratch/0123456789abcdef/large", "a copy")
    set_disk_fault(:stalled("queue/scratch/0123456789abcdef"))
    main_host().start()
    write_file("ann/answer", "work")
    submission = start_command("submit ann --student ann")
    expect submission.wait_for_exit(1s) == 0
    set_disk_fault(:ok)
  })
}

// ## A large store

// Stops the daemon, and saves each student's work with a quick result that has this much output.
// A real class needs thousands of checks to get there, as in slow/big_night.py.
fn save_large_results(names: [Text], output_bytes: Size, make_edit: pure fn(edit State)) {
  main_host().send_sigterm()
  main_host().run_function(() => {
    with saved_state.Store = database.open_in("queue/store") {
      for i, name in names {
        database.change(rules.no_caller(), (state, _) => {
          _ = state.submit(name, on_time(i + 1), Plan { quick: 1, total: 3 })
          state.record(name, Result { ..passed(i + 1, 0), output: "x".repeat(output_bytes) })
          make_edit(edit state)
        })
      }
    }
  })
}

test "the daemon starts again once the class's output has passed 64 MiB" {
  with_daemon(() => {
    save_large_results(["ann", "bo", "cy"], 22 << 20, _ => {})
    main_host().start()
    expect marks_row("cy").starts_with("cy,pending,3,")
      and marks_row("cy").ends_with(",passed,,,,0")
  })
}

test "however much is saved, and whoever was being graded, a start keeps it all" {
  set_time_limit(120s)
  (interrupted, flags, cell) = each((1, "", "passed"), (3, "", "passed"), (3, "--regrade", ""))
  names: List<Text> = ["ann", "bo", "cy"]
  with_daemon(() => {
    save_large_results(names, 22 << 20, state => {
      for worker in 0..interrupted { _ = state.start_turn(worker, 4, before_deadline, []) }
    })

    _ = serve_instead(assignment_file, flags, () => {
      for i, name in names {
        expect marks_row(name).starts_with("{name},pending,{i + 1},")
        expect marks_row(name).ends_with(",{cell},,,,0")
      }
    })
  })
}

test "a start doesn't save again the results of a student whose turn it didn't interrupt" {
  with_daemon(() => {
    for name in ["ann", "bo", "cy"] {
      script("build", Script { steps: [:stdout("the output of {name}")] })
      _ = submit(name, "work")
      wait(if name == "ann" { 5m } else { 1s })
    }

    // Ann is done, Bo's long test is running, and Cy is waiting.
    main_host().kill()

    // The store rewrites its own files when it's first opened after a kill.
    main_host().run_function(() => { _ = database.open_in("queue/store") })
    writes = count_writes_containing("the output of ann")
    main_host().start()
    wait(1s)
    expect writes > 0 and count_writes_containing("the output of ann") == writes
  })
}
