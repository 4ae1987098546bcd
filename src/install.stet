// The daemon's own copy of gradeq, which its checks run. Nothing that's done to the installed
// program can then fail a check. Beside the copy, `confine` leaves a note if it has to refuse a
// step. No confined step can write there, so a student can't imitate that.
import cores
import error
import exec { any_argument }
import io
import system
import unix { Process }
import ./kernel { Kernel }
import ./scratch

pub type Install { folder: Path }

pub fn Install.new(data: Path) -> Install { Install { folder: "{data}/gradeq-copy" } }

fn Install.program(self) -> Text { "{@folder}/gradeq" }

// The shell starts the copy, since `may run` can't name a program under a relative --data.
pub fn Install.command(self, arguments: [Text]) -> exec.Command {
  words: List<Text> = ["-c", "--", `exec "$@"`, "gradeq", @program()]
  exec.any_program("/bin/sh", words + arguments)
}

// Replaces any earlier copy. It fails unless the new one runs, as it won't if it was made halfway
// through an install.
pub fn Install.make_copy(self) {
  :ok(own) = Process.program_path() else fail error.other("the daemon's own path is unknown")
  scratch.remove(@folder)
  io.make_private_folders("{@folder}/refusals")
  for suffix in ["", ".foreign"] {
    (from, to) = ("{own}{suffix}", "{@program()}{suffix}")
    check(exec.run("cp -RLT -- {any_argument(from)} {any_argument(to)}"))
  }

  check(exec.run(@command(["--help"])))
}

fn check(ended: exec.RunResult) {
  if ended.code() != 0 {
    fail error.other("{system.unquoted_line(ended.error.utf8_lossy().trim())}")
  }
}

// A note is named after the folder of its check, which is the check's $HOME.
fn note_name(folder: Str) -> Str { folder.cut_last('/').1 else folder }

// For `confine`. Outside a check there's no folder for the note, so nothing is written.
pub fn note_refusal(reason: Str) {
  :ok(own) = Process.program_path() else return
  home = Env.get("HOME") else return
  Kernel.write_note("{own.cut_last('/').0}/refusals/{note_name(home)}", reason)
}

// Fails if a sandbox couldn't start during the check that ran in this folder.
pub fn Install.check_for_refusal(self, folder: Path) {
  note: Path = "{@folder}/refusals/{note_name("{folder}")}"
  reason = cores.without_blocking(() => {
    text = io.read(note) catch io.Error { reason: :missing, .. } { return none }
    io.remove(note, durable: false)
    text.utf8_lossy()
  }) else return

  // A full disk may have had room for the note, but not for its words.
  fail error.other("its sandbox couldn't start: {system.unquoted_line(reason)}")
}
