// The folder where each check gets its own copy of a snapshot. One call on a large file can take
// seconds, so other threads make them all, or they'd delay the time on someone's receipt.
import codec
import cores
import exec
import file_details
import file_trees
import io
import system
import tasks

const name_bytes = 8

// std's removal can take minutes for the thousands of levels that a build can nest in seconds.
const max_removal_time = 2s

pub type Scratch { folder: Path, leftovers: List<Text> }

// Finds the copies that the last daemon left behind. Anything else there belongs to the staff.
pub fn Scratch.open(folder: Path) -> Scratch {
  io.make_folders(folder, durable: false)
  leftovers = io.list_names(folder).filter(name => codec.from_hex(name)?.size == name_bytes)
  Scratch { folder, leftovers }
}

pub fn Scratch.remove_leftovers(self) {
  for name in @leftovers { remove("{@folder}/{name}") }
}

// A new name each time means that a copy which can't be removed is in nobody's way.
pub fn Scratch.new_path(self) -> Path {
  cores.without_blocking(() => io.make_folders(@folder, durable: false))
  "{@folder}/{codec.hex(Random.bytes(name_bytes))}"
}

pub fn remove(folder: Path) {
  tasks.limit_waits(max_removal_time, () => cores.without_blocking(() => {
    io.remove_tree(folder, durable: false) catch io.Error { reason: :denied, .. } {
      unlock_folders(folder)
      io.remove_tree(folder, durable: false)
    }
  })) catch e {
    if not tasks.is_canceled() and not remove_with_rm(folder) { Log.line("couldn't clean up: {e}") }
  }
}

// Neither program follows a link inside the folder. Returns whether it's gone.
fn remove_with_rm(folder: Path) -> Bool {
  {
    _ = exec.run("chmod -Rf u+rwx -- {exec.any_argument(folder)}")
    exec.run("rm -rf -- {exec.any_argument(folder)}").status is :exited(0)
  } catch _ {
    false
  }
}

// A check may have taken away its own right to enter or change a folder.
fn unlock_folders(folder: Path) {
  file_details.chmod(folder, 0o700)
  top = io.Folder.open_to_edit(folder)
  file_trees.walk_in(top, entry => {
    if entry.event is :found(:folder) {
      file_details.set_metadata(top, system.decode_file_name(entry.relative_path), mode: 0o700)
    }

    if tasks.yield_now() { :enter } else { :stop }
  })
}
