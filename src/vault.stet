// The snapshots on disk. Each is a plain folder that's named by its number, so the staff can look
// inside.
import cores
import error
import io
import ./run { Number }
import ./snapshot { Snapshot }

pub type Vault { folder: Path }

// Sets aside whatever isn't in `kept`, in a new folder in `unclaimed`. It's usually what a crash
// left, but if the store was restored from a backup, it's the only copy of work that has a receipt.
pub fn Vault.open(folder: Path, kept: [Number], unclaimed: Path) -> Vault {
  claim before set_aside(_, name, _) {
    every number in kept { name != "{number}" }
  }

  claim never uses files except [io.make_folders, io.list_names, set_aside]

  io.make_folders(folder)
  names = Set.of(kept.map(number => "{number}"))
  now: Text = "{Clock.now()}"
  for name in io.list_names(folder) {
    if not names.has(name) { set_aside(folder, name, "{unclaimed}/{now}") }
  }

  Vault { folder }
}

fn set_aside(folder: Path, name: Str, aside: Path) {
  claim never uses files except [io.make_folders, io.rename_new]

  io.make_folders(aside)
  io.rename_new("{folder}/{name}", "{aside}/{name}")
  Log.line("the store has no receipt for snapshot {name}, so it was moved to {aside}")
}

pub fn has_snapshots(folder: Path) -> Bool {
  io.exists(folder) and not io.list_names(folder).is_empty()
}

fn Vault.path(self, number: Number) -> Path { "{@folder}/{number}" }

// Returns once the snapshot would survive a power cut. Other threads make the calls on files, so
// that a large snapshot doesn't delay the time on someone else's receipt.
pub fn Vault.save(self, number: Number, contents: Snapshot) {
  claim before Snapshot.write(_, _, durable) { durable }
  claim if succeeds { Snapshot.write returned _ }

  path = @path(number)
  cores.without_blocking(() => contents.write(path, durable: true))
}

// Returns the snapshot and its digest.
pub fn Vault.load(self, number: Number) -> (Snapshot, Text) {
  path = @path(number)
  contents = cores.without_blocking(() => snapshot.read(path, _ => {}))
  digest = cores.compute(() => contents.digest()) else fail error.other("it was interrupted")
  (contents, digest)
}

pub fn Vault.discard(self, number: Number) {
  path = @path(number)
  cores.without_blocking(() => io.remove_tree(path, durable: false)) catch e {
    Log.line("snapshot {number} will be set aside at the next start: {e}")
  }
}
