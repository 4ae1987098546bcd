import file_details
import system { FakeDisk }
import unix { FakeProcess }

with Fs, Disk, FileInfo, FileControl = FakeDisk.new(), Process = FakeProcess.new()

fn add_thread(pid: Int, thread: Int, status: Str, children: Str) {
  Fs.files["/proc/{pid}/task/{thread}/status"] = copy "Name:\tx\n{status}\n".bytes
  Fs.files["/proc/{pid}/task/{thread}/children"] = copy children.bytes
}

test "a check's orphans and its threads' children count, and its tracker doesn't" {
  Fs.files["/proc/71/status"] = copy "Name:\tsh\nPPid:\t70\n".bytes
  add_thread(70, 70, "VmRSS:\t 1000 kB", "71 72 ")
  add_thread(71, 71, "VmRSS:\t 1 kB", "")
  add_thread(71, 73, "VmRSS:\t 1 kB", "74 99 ")  // 99 has exited.
  add_thread(72, 72, "VmRSS:\t 2 kB", "")
  add_thread(74, 74, "State:\tZ", "")
  add_thread(74, 75, "VmRSS:\t 4 kB", "")
  expect not is_over(71, 7 * 1024) and is_over(71, 7 * 1024 - 1)
}

test "a check that has ended isn't over" { expect not is_over(71, 0) }

test "a process that exits while it's being read counts for nothing" {
  Fs.files["/proc/71/status"] = copy "Name:\tsh\nPPid:\t70\n".bytes
  add_thread(70, 70, "VmRSS:\t 1000 kB", "71 ")
  add_thread(71, 71, "VmRSS:\t 1 kB", "")
  if each(true, false) {
    Fs.read.answer_next(:failed(:other))
  } else {
    Fs.list.answer_next(:failed(:other))
  }

  expect not is_over(71, 0)
}

test "all the memory that the kernel lists for a process counts, and mere addresses don't" (
  resident: u16,
  tables: u16,
  swapped: u16,
  addresses: u32,
) {
  Fs.files["/proc/71/status"] = copy "Name:\tsh\nPPid:\t{Process.pid()}\n".bytes
  sizes =
    "VmSize:\t{addresses} kB\nVmRSS:\t{resident} kB\nVmPTE:\t{tables} kB\nVmSwap:\t{swapped} kB"
  add_thread(71, 71, sizes, "")

  held = (Int(resident) + tables + swapped) * 1024
  expect not is_over(71, held) and (held == 0 or is_over(71, held - 1))
}

test "figures that add up to more than an Int are over the limit" {
  Fs.files["/proc/71/status"] = copy "Name:\tsh\nPPid:\t{Process.pid()}\n".bytes
  add_thread(71, 71, "VmRSS:2\nVmSwap:9223372036854775807", "")
  expect is_over(71, 1 << 50)
}

// The check is one process, with one more seccomp filter than the daemon if it's confined.
fn add_check(is_confined: Bool) {
  Fs.files["/proc/71/status"] = copy "Name:\tsh\nPPid:\t70\n".bytes
  Fs.files["/proc/70/status"] = copy "Name:\tstet-exec\nSeccomp_filters:\t1\n".bytes
  Fs.files["/proc/sys/net/core/wmem_default"] = copy "212992\n".bytes
  add_thread(70, 70, "VmRSS:\t 1000 kB", "71 ")
  add_thread(71, 71, "VmRSS:\t 0 kB\nSeccomp_filters:\t{if is_confined { 2 } else { 1 }}", "")
  io.make_folders("/proc/71/task/71/fd")
}

type Descriptor = pipe(u8) | socket(u8) | file

test "a confined process is over a limit that its pipes and sockets could fill, and by little more" (
  descriptors: List<Descriptor>,
) {
  add_check(is_confined: true)
  var capacities = Map<Descriptor, Int>()
  for i, descriptor in descriptors {
    (target, capacity) = match descriptor {
      :pipe(inode) => (system.any_path("pipe:[{inode}]"), 65536)
      :socket(inode) => (system.any_path("socket:[{inode}]"), 2 * 212992)
      :file => (system.any_path("answer"), 0)
    }

    file_details.make_symlink(target, "/proc/71/task/71/fd/{i}")
    capacities[descriptor] = capacity
  }

  // Several descriptors for one pipe or socket hold no more than one does.
  held = capacities.values().sum()
  expect held == 0 or is_over(71, held - 1)
  expect not is_over(71, held + (descriptors.size + 2) * (16 << 10))
}
