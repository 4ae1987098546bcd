// The daemon's own copy of gradeq, which its checks run. Nothing that's done to the installed
// program can then fail a check.
import error
import exec { any_argument }
import system
import tasks
import unix { Process }
import ./fault_notes { FaultNotes }
import ./scratch

const time_between_tries = 5s

pub type ProgramCopy { folder: Path, first_try_failed: Bool = false }

// No check can run without the copy, but submissions can be taken and the marks can be had. So a
// failure here is only logged, and `wait_until_made` goes on trying.
pub fn ProgramCopy.make(data: Path) -> ProgramCopy {
  program = ProgramCopy { folder: "{data}/gradeq-copy" }
  program.write() catch e {
    Log.line("couldn't copy the program into the data folder, so checks wait until it can be: {e}")
    return ProgramCopy { ..program, first_try_failed: true }
  }

  program
}

// Also returns if the task is canceled.
pub fn ProgramCopy.wait_until_made(self) {
  if not @first_try_failed { return }
  while tasks.sleep(time_between_tries) is :woke {
    @write() catch _ { continue }
    return
  }
}

// The shell starts the copy, since `may run` can't name a program under a relative --data.
pub fn ProgramCopy.command(self, arguments: [Text]) -> exec.Command {
  words: List<Text> = ["-c", "--", `exec "$@"`, "gradeq", @path()]
  exec.any_program("/bin/sh", words + arguments)
}

pub fn ProgramCopy.fault_notes(self) -> FaultNotes { FaultNotes.beside_program(@folder) }

fn ProgramCopy.path(self) -> Text { "{@folder}/gradeq" }

// Replaces any earlier copy. It fails unless the new one runs, as it won't if it was made halfway
// through an install.
pub fn ProgramCopy.write(self) {
  :ok(own) = Process.program_path() else fail error.other("the daemon's own path is unknown")
  scratch.remove(@folder)
  @fault_notes().make_folders()
  for suffix in ["", ".foreign"] {
    (from, to) = ("{own}{suffix}", "{@path()}{suffix}")
    check(exec.run("cp -RLT -- {any_argument(from)} {any_argument(to)}"))
  }

  check(exec.run(@command(["--help"])))
}

fn check(ended: exec.RunResult) {
  if ended.code() != 0 {
    fail error.other("{system.unquoted_line(ended.error.utf8_lossy().trim())}")
  }
}
