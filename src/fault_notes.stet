// How `confine` tells the daemon that a sandbox couldn't start, and that the machine was at fault.
// It leaves a note beside the daemon's copy of the program, which is the one that a check runs. No
// confined step can write there, so a student can't imitate that.
import cores
import error
import io
import system
import unix { Process }
import ./kernel { Kernel }

// A note is named after the folder of its check, which is the check's $HOME.
fn note_name(check_folder: Str) -> Str { check_folder.cut_last('/').1 else check_folder }

// ## `confine`'s side

// Outside a check there's no folder for the note, so nothing is written.
pub fn leave(reason: Str) {
  :ok(own) = Process.program_path() else return
  home = Env.get("HOME") else return
  Kernel.write_note("{own.cut_last('/').0}/refusals/{note_name(home)}", reason)
}

// ## The daemon's side

pub type FaultNotes { folder: Path }

pub fn FaultNotes.beside_program(program_folder: Path) -> FaultNotes {
  FaultNotes { folder: "{program_folder}/refusals" }
}

// Makes the notes' folder, and the program's if that's missing.
pub fn FaultNotes.make_folders(self) { io.make_private_folders(@folder) }

// Fails if the check that ran in this folder has left a note.
pub fn FaultNotes.check(self, check_folder: Path) {
  note: Path = "{@folder}/{note_name("{check_folder}")}"
  reason = cores.without_blocking(() => {
    text = io.read(note) catch io.Error { reason: :missing, .. } { return none }
    io.remove(note, durable: false)
    text.utf8_lossy()
  }) else return

  // A full disk may have had room for the note, but not for its words.
  fail error.other("its sandbox couldn't start: {system.unquoted_line(reason)}")
}
