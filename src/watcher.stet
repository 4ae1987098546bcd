// Gives each check a process of its own, `gradeq watch`, to hold it to its limits. The daemon can't
// do that itself. It may be busy with others' work just as a limit passes, and Linux counts the
// most memory that a process has ever held toward the peak of each program that it starts.
import error
import exec
import io
import json { Json }
import system
import tasks
import ./assignment { Check }
import ./checker { Outcome }
import ./fault_notes { FaultNotes }
import ./program_copy { ProgramCopy }

// A watcher that hasn't answered this long after its check's limit is stuck, and is killed.
const max_overrun = 30s

// The watcher reads a Job from its input, and writes an Outcome as the last thing that it does.
data Job { check: Check, tests: Text, cpus: List<Int> }
Job is Json

// Does what `checker.run` does, in a watcher.
pub fn run(program: ProgramCopy, check: Check, folder: Path, tests: Str, cpus: [Int]) -> Outcome {
  // However the check ended, it has no verdict if one of its sandboxes couldn't start.
  claim if succeeds { FaultNotes.check(check_folder: folder) returned _ }

  // A tree's own process comes between the two, so the watcher doesn't get the daemon's peak.
  options = exec.Start { group: :tree(0s), input_permit: exec.any_input(), inherits: false }
  ended = exec.run(
    program.command(["watch", "--", "{folder}"]),
    options,
    timeout: check.seconds + max_overrun,
    input: json.encode(Job { check, tests, cpus }),
    stop: exec.StopOptions { signal: :kill, grace: 0s },
  ) catch e {
    // What it had killed may still have been ending, which doesn't spoil its answer.
    if tasks.is_canceled() or e.result.unchecked_output.is_empty() { fail error.other("{e}") }
    e.result
  }

  program.fault_notes().check(folder)
  json.try_decode<Outcome>(ended.unchecked_output.utf8_lossy()) else {
    said = system.unquoted_line(ended.error.utf8_lossy().trim())
    fail error.other("its watcher ended with code {ended.code()}: {said}")
  }
}

// The watcher's side of `run`.
pub fn watch(folder: Path) {
  job = json.try_decode<Job>(io.read_stdin().utf8_lossy())
    else fail error.other("that isn't a check")
  io.write_stdout(json.encode(checker.run(job.check, folder, job.tests, job.cpus)))
}
