import exec { FakeExec, FakeStreams, Script, Scripts }
import file_details
import system { FakeDisk }
import unix

with Exec, Scripts = FakeExec.new(),
  Net = FakeStreams.new(),
  Fs, Disk, FileInfo, FileControl = FakeDisk.new(),
  unix.Process = unix.FakeProcess.new()

test "a copy is removed though its check left a read-only folder in it" {
  Fs.files["copy/cache/module"] = []
  file_details.chmod("copy/cache", 0o555)
  remove("copy")
  expect not io.exists("copy")
}

test "a copy that the daemon fails to remove is left to `rm`" {
  Fs.files["scratch/copy/file"] = []
  for program in ["chmod", "rm"] { Exec.register(program, Script {}) }
  file_details.chmod("scratch", 0o555)
  remove("scratch/copy")
  expect Exec.calls
    == [["chmod", "-Rf", "u+rwx", "--", "scratch/copy"], ["rm", "-rf", "--", "scratch/copy"]]
}

type Mode = Int where 0 <= it <= 0o777

test "whatever modes a check leaves, its copy is removed, and nothing that it linked to changes" (
  modes: [Mode; 4],
) {
  for path in ["copy/a/b/file", "outside/file"] { Fs.files[path] = [] }
  file_details.make_symlink("../../outside", "copy/a/link")
  file_details.chmod("outside", 0o555)
  paths: List<Path> = ["copy/a/b/file", "copy/a/b", "copy/a", "copy"]
  for i, path in paths { file_details.chmod(path, modes[i]) }

  remove("copy")
  expect not io.exists("copy") and io.exists("outside/file")
  expect file_details.metadata("outside", false)?.mode == 0o555
}
