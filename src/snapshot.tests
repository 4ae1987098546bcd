import file_details
import system { FakeDisk }
import unix

with Fs, Disk, FileInfo, FileControl = FakeDisk.new(), unix.Process = unix.FakeProcess.new()

fn file(path: Str, text: Str) -> File {
  File { path, modified: Moment.epoch(), contents: copy text.bytes }
}

fn read_all(folder: Path) -> Snapshot { read(folder, path => panic("{path} was left out")) }

test "a snapshot reads back as it was written" {
  script = File { ..file("src/run", "#!/bin/sh"), is_executable: true }
  Snapshot { folders: ["empty", "src"], files: [file("a", "1"), script] }.write("out", true)

  again = read_all("out")
  expect again.folders.sorted() == ["empty", "src"]
  expect again.files.sorted_by(each => each.path[..]) == [file("a", "1"), script]
}

test "links and git's data are left out" {
  for path in ["hw/a", "hw/.git/HEAD", "hw/lib/.git", "secret"] { Fs.files[path] = [] }
  file_details.make_symlink("../secret", "hw/link")

  var left_out = List<Text>()
  snapshot = read("hw", path => left_out.push(path))
  modified = (io.stat("hw/a") else panic("it exists")).modified.moment()
  expect snapshot == Snapshot { folders: ["lib"], files: [File { ..file("a", ""), modified }] }
  expect left_out == ["link"]
}

test "a made-up snapshot can't write outside its folder, or write a path twice" {
  path = each("../escape", "/escape", "a/../../escape", "a", "a/b", "", "new\nline")
  expect Snapshot { files: [file("a", "1"), file(path, "2")] }.write("out", true) fails _
  expect Fs.files.is_empty()
}

test "a folder over the limit isn't read" {
  Fs.files["hw/a"] = List.filled(100, u8(0))
  expect read("hw", byte_limit: 100, _ => {}).size() == 100
  Fs.files["hw/b"] = [0]
  expect read("hw", byte_limit: 100, _ => {}) fails TooLarge {}
}

test "the digest is that of sha256sum's listing, whatever the files' order" {
  expected = "48139a6be73548c99b6a1f64ee150afb3a81ddabab5d333a51d5a0ac762880c0"
  expect Snapshot { files: [file("a", "1"), file("b/c", "2")] }.digest() == expected
  expect Snapshot { files: [file("b/c", "2"), file("a", "1")] }.digest() == expected
}

test "the folders that a path implies count toward the limit on names" {
  files = List.filled_by(21, i => file("{i}/{"d/".repeat(99)}file", ""))
  expect Snapshot { files }.write("out", false) fails _
}

data Original { contents: List<u8>, is_executable: Bool, micros: u32 }

fn Original.time(self) -> system.FileTime {
  system.FileTime.from_nanos(1_800_000_000_000_000_000 + 1000 * Int(@micros))
}

test "a check's copy of each file has the bytes, time and executable bit of the student's" (
  originals: [Original; 3],
) {
  names = ["sum", "sum.c", "sum.o"]
  for i, original in originals {
    path: Path = "hw/src/{names[i]}"
    io.make_folders("hw/src")
    io.save(path, original.contents)
    file_details.chmod(path, if original.is_executable { 0o755 } else { 0o644 })
    file_details.set_times(path, original.time(), original.time())
  }

  sent = bytes.try_decode<Snapshot>(bytes.encode(read_all("hw"))) else panic("it didn't decode")
  sent.write("kept", durable: true)
  Disk.restart(each(0..3))
  read_all("kept").write("copy", durable: false)

  for i, original in originals {
    now = file_details.metadata("copy/src/{names[i]}", false) else panic("it wasn't copied")
    expect io.read("copy/src/{names[i]}") == original.contents
    expect ((now.mode & 0o100) != 0) == original.is_executable
    expect now.modified == original.time()
  }
}

test "a folder may have 2,000 names of either kind, and no more" {
  suffix = each("", "/.git")
  for i in 0..2000 { Fs.files["hw/{i}{suffix}"] = [] }
  snapshot = read_all("hw")
  expect snapshot.folders.size + snapshot.files.size == 2000
  Fs.files["hw/more{suffix}"] = []
  expect read_all("hw") fails TooLarge {}
}

type Piece = letter | long_name | folder | many_folders | icon | apple_double | char(u8) | byte(u8)

fn path_of(pieces: [Piece]) -> Text {
  text = pieces.map(piece => match piece {
    :letter => "a"
    :long_name => "/{"e".repeat(253)}/"
    :folder => "/"
    :many_folders => "d/".repeat(63)
    :icon => "Icon\r"
    :apple_double => "._"
    :char(code) => "{Char(max(code, 1))}"
    :byte(value) => system.decode_file_name([value | 0x80])
  })

  // These are the names that a folder can't hold.
  names = "top/{text.join("")}".split('/').filter(name => name is not "" | "." | "..")
  system.decode_file_name(system.raw_name_bytes(names.join("/")))
}

// Whether the library that saves a snapshot takes this path, which is what decides.
fn can_be_saved(path: Str) -> Bool {
  options = system.TreeOptions { max_total_bytes: 1, max_name_bytes: 1024, durable: false }
  file_trees.save_tree_with("plain", options, tree => tree.add_folder(path)) catch _ {
    return false
  }

  true
}

test "whatever path is refused, the reason names it and a rule that it breaks" (
  pieces: List<Piece>,
  is_folder: Bool,
) {
  path = path_of(pieces)
  is_allowed = can_be_saved(path)
  one = if is_folder { Snapshot { folders: [path] } } else { Snapshot { files: [file(path, "")] } }
  one.write("out", false) catch e {
    reason = "{e}"
    expect not is_allowed and not reason.chars.any(char => char.is_unsafe_to_print())
    expect reason.contains("{escaped(path.first_bytes(100))}")
    expect (reason.contains("1024 bytes") and system.raw_name_bytes(path).size > 1024)
      or (reason.contains("128 levels") and path.count("/") >= 128)
      or (reason.contains("255 bytes") and path.split('/').any(name => name.size > 255))
      or (reason.contains("control character") and path.chars.any(it => it.is_unsafe_to_print()))
    return
  }

  expect is_allowed
}

test "a Mac's icon files are let through, and nothing that only looks like them" {
  path = each("Icon\r", "._Icon\r", "a/Icon\r/b", "icon\r", "a._Icon\r", "._._Icon\r", "Icon\r\r")
  is_refused = {
    check_path(path)
    false
  } catch _ {
    true
  }

  expect is_refused != can_be_saved(path)
}

expect "{escaped("a\n\r\t\u{1b}é")}" == `a\n\r\t\x1bé`

test "a name may have 255 bytes, and no more" {
  Snapshot { files: [file("a".repeat(255), "")] }.write("out", false)
  expect Snapshot { files: [file("a".repeat(256), "")] }.write("more", false) fails BadPath {
    rule: :name_length,
    ..,
  }
}
