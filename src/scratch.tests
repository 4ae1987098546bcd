import file_details
import system { FakeDisk }
import unix

with Fs, Disk, FileInfo, FileControl = FakeDisk.new(), unix.Process = unix.FakeProcess.new()

test "a copy is removed though its check left a read-only folder in it" {
  Fs.files["copy/cache/module"] = []
  file_details.chmod("copy/cache", 0o555)
  remove("copy")
  expect not io.exists("copy")
}
