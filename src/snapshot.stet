// A folder's contents at one moment, in memory. The client reads one and sends it, and the daemon
// writes it out: once to keep, and again for each check.
import bytes { Bytes }
import codec
import file_details
import file_trees
import io
import sha256
import system

pub const max_bytes = 16 << 20
pub const max_names = 2000
const max_path_bytes = 1024
const max_levels = 128
const max_name_bytes = 255  // This one is Linux's.

// Room for the largest snapshot with the longest names.
pub const max_encoded_bytes = max_bytes + max_names * (max_path_bytes + 64)

// Tools such as make go by `modified` to tell which files are out of date. An older client omits
// it.
pub data File {
  path: Text,
  is_executable: Bool = false,
  modified: Moment? = none,
  contents: List<u8>,
}

// An item takes far more room in memory than it does encoded. With these limits, a longer list is
// refused before it's decoded.
type Folders = List<Text> where it.size <= max_names
type Files = List<File> where it.size <= max_names

pub data Snapshot { folders: Folders = [], files: Files = [] }
pub Snapshot is Bytes

pub data TooLarge {}

TooLarge is Shown {
  fn text(self) -> LogLine {
    "a submission can have at most {max_bytes >> 20} MiB, in {max_names} files and folders"
  }
}

type PathRule = length | depth | name_length | characters

pub data BadPath { path: Text, rule: PathRule }

BadPath is Shown {
  fn text(self) -> LogLine {
    start = @path.first_bytes(max_path_bytes)
    shown = escaped(if start == @path { @path } else { "{start}..." })
    match @rule {
      :length => "a path can have at most {max_path_bytes} bytes, and this has more: {shown}"
      :depth => "a path can have at most {max_levels} levels, and this has more: {shown}"
      :name_length => "a name can have at most {max_name_bytes} bytes, and this has more: {shown}"
      :characters => "a name can't have a control character, and this has one: {shown}"
    }
  }
}

// `unquoted_line` escapes the other control characters, by their numbers.
fn escaped(path: Str) -> LogLine {
  system.unquoted_line(path.replace("\n", `\n`).replace("\r", `\r`).replace("\t", `\t`))
}

// Saving a tree has these same rules, but its refusals don't say which path broke one.
fn check_path(path: Str) {
  if system.raw_name_bytes(path).size > max_path_bytes { fail BadPath { path, rule: :length } }
  if path.count("/") >= max_levels { fail BadPath { path, rule: :depth } }
  for name in path.split('/') {
    if has_control_character(name) { fail BadPath { path, rule: :characters } }
    if system.raw_name_bytes(name).size > max_name_bytes {
      fail BadPath { path, rule: :name_length }
    }
  }
}

// A Mac keeps a folder's icon in a file whose name ends with a carriage return.
fn has_control_character(name: Str) -> Bool {
  name is not "Icon\r" | "._Icon\r" and name.chars.any(char => Int(char) is 0..=0x1f | 0x7f..=0x9f)
}

pub fn Snapshot.size(self) -> Int { @files.sum(file => file.contents.size) }

// Anything named .git is left out. So is whatever isn't a file or a folder, such as a link, and
// `on_left_out` is given its path.
pub fn read(folder: Path, byte_limit: Size = max_bytes, on_left_out: fn(Str)) -> Snapshot {
  var snapshot = Snapshot {}, room: Int = byte_limit
  file_trees.walk_in(io.Folder.open_to_read(folder), entry => {
    path = system.decode_file_name(entry.relative_path)
    if path.is_empty() { return :enter }
    if path == ".git" or path.ends_with("/.git") { return :skip }
    if entry.event is :found(:folder) | :found(:file) { check_path(path) }
    is_full = snapshot.folders.size + snapshot.files.size >= max_names
    match entry.event {
      :found(:folder) | :found(:file) if is_full => fail TooLarge {}
      :found(:folder) => snapshot.folders.push(path)
      :found(:file) => {
        file = read_file(entry, path, room)
        room -= file.contents.size
        snapshot.files.push(file)
      }
      :found(_) => on_left_out(path)
      :failed(reason) => fail file_trees.error_at(entry, reason)
      :leaving(..) => {}
    }

    :enter
  })

  snapshot
}

fn read_file(entry: file_trees.WalkEntry, path: Str, room: Int) -> File {
  file = file_trees.open_entry(entry) else fail file_trees.error_at(entry, :changed)
  metadata = file_trees.metadata_of(entry) else fail file_trees.error_at(entry, :changed)
  contents = file.read_all(room) catch io.Error { reason: :too_large, .. } { fail TooLarge {} }
  is_executable = (metadata.mode & 0o100) != 0
  File { path, is_executable, modified: metadata.modified.moment(), contents }
}

// Creates the folder with all its files or not at all. Any client can make up a Snapshot, so this
// also refuses one that's over the limits, or whose paths clash or lead out of the folder.
pub fn Snapshot.write(self, folder: Path, durable: Bool) {
  for path in @folders { check_path(path) }
  for file in @files { check_path(file.path) }

  options = system.TreeOptions {
    max_total_bytes: max_bytes,
    max_entries: max_names,
    max_name_bytes: max_path_bytes,
    max_depth: max_levels,
    allow_executable: true,
    durable,
  }

  file_trees.save_tree_with(folder, options, tree => {
    for path in @folders { tree.add_folder(path) }
    for file in @files {
      mode = if file.is_executable { 0o700 } else { 0o600 }
      tree.add_file(file.path, mode, add => add(file.contents))
    }
  })

  top = io.Folder.open_to_edit(folder)
  for file in @files {
    modified = file.modified else continue
    file_details.set_metadata(top, file.path, modified: system.FileTime.of(modified))
  }

  if durable { io.sync_tree(folder) }
}

// The SHA-256 of what sha256sum prints for the files in order of their paths, so that a student can
// work it out from their own copy.
pub fn Snapshot.digest(self) -> Text {
  listing = @files
    .map(file => (copy file.path, codec.hex(sha256.sha256(file.contents))))
    .sorted()
    .map(((path, hash)) => "{hash}  {path}\n")
  codec.hex(sha256.sha256(listing.join("")))
}
