import system { FakeDisk }
import unix { FakeProcess }

with Fs, Disk, FileInfo, FileControl = FakeDisk.new(), Process = FakeProcess.new()

fn add_thread(pid: Int, thread: Int, status: Str, children: Str) {
  Fs.files["/proc/{pid}/task/{thread}/status"] = copy "Name:\tx\n{status}\n".bytes
  Fs.files["/proc/{pid}/task/{thread}/children"] = copy children.bytes
}

test "a check's orphans and its threads' children count, and its tracker doesn't" {
  Fs.files["/proc/71/status"] = copy "Name:\tsh\nPPid:\t70\n".bytes
  add_thread(70, 70, "VmRSS:\t 1000 kB", "71 72 ")
  add_thread(71, 71, "VmRSS:\t 1 kB", "")
  add_thread(71, 73, "VmRSS:\t 1 kB", "74 99 ")  // 99 has exited.
  add_thread(72, 72, "VmRSS:\t 2 kB", "")
  add_thread(74, 74, "State:\tZ", "")
  add_thread(74, 75, "VmRSS:\t 4 kB", "")
  expect not is_over(71, 7 * 1024) and is_over(71, 7 * 1024 - 1)
}

test "a check that has ended isn't over" { expect not is_over(71, 0) }

test "a process that exits while it's being read counts for nothing" {
  Fs.files["/proc/71/status"] = copy "Name:\tsh\nPPid:\t70\n".bytes
  add_thread(70, 70, "VmRSS:\t 1000 kB", "71 ")
  add_thread(71, 71, "VmRSS:\t 1 kB", "")
  if each(true, false) {
    Fs.read.answer_next(:failed(:other))
  } else {
    Fs.list.answer_next(:failed(:other))
  }

  expect not is_over(71, 0)
}

test "all the memory that the kernel lists for a process counts, and mere addresses don't" (
  resident: u16,
  tables: u16,
  swapped: u16,
  addresses: u32,
) {
  Fs.files["/proc/71/status"] = copy "Name:\tsh\nPPid:\t{Process.pid()}\n".bytes
  sizes =
    "VmSize:\t{addresses} kB\nVmRSS:\t{resident} kB\nVmPTE:\t{tables} kB\nVmSwap:\t{swapped} kB"
  add_thread(71, 71, sizes, "")

  held = (Int(resident) + tables + swapped) * 1024
  expect not is_over(71, held) and (held == 0 or is_over(71, held - 1))
}

test "figures that add up to more than an Int are over the limit" {
  Fs.files["/proc/71/status"] = copy "Name:\tsh\nPPid:\t{Process.pid()}\n".bytes
  add_thread(71, 71, "VmRSS:2\nVmSwap:9223372036854775807", "")
  expect is_over(71, 1 << 50)
}

// The check is one process, with one more seccomp filter than its watcher if it's confined.
fn add_check(is_confined: Bool) {
  Fs.files["/proc/71/status"] = copy "Name:\tsh\nPPid:\t70\n".bytes
  Fs.files["/proc/70/status"] = copy "Name:\tstet-exec\nSeccomp_filters:\t1\n".bytes
  Fs.files["/proc/sys/net/core/wmem_default"] = copy "212992\n".bytes
  add_thread(70, 70, "VmRSS:\t 1000 kB", "71 ")
  add_thread(71, 71, "VmRSS:\t 0 kB\nSeccomp_filters:\t{if is_confined { 2 } else { 1 }}", "")
}

test "a confined process is over a limit that its pipes and sockets could fill, and by little more" (
  descriptors: List<Descriptor>,
) {
  add_check(is_confined: true)
  for _ in 0..2 { Kernel.descriptors.answer_next(descriptors + descriptors) }

  // Several descriptors for one pipe or socket hold no more than one does.
  held = Set.of(descriptors).keys().sum(descriptor => match descriptor {
    :pipe(_) => 65536
    :socket(_) => 2 * 212992
    :other => 0
  })

  expect is_over(71, held + 1024)
  expect not is_over(71, held + (descriptors.size + 2) * (16 << 10))
}

test "a confined process that hides its descriptors is over any limit" {
  add_check(is_confined: true)
  Kernel.descriptors.answer_next(none)
  expect is_over(71, 1 << 40)
}

// The process ends just as the watcher looks at its descriptors.
type Exiting {}

Exiting is Kernel {
  forward hold_to_share, run_build, write_note

  fn descriptors(self, _thread: Int, _most: Int) -> List<Descriptor>? {
    add_thread(71, 71, "State:\tZ\nSeccomp_filters:\t2", "")
    none
  }
}

test "one that has just ended isn't" {
  add_check(is_confined: true)
  with Kernel = Exiting {} { expect not is_over(71, 1 << 20) }
}

test "each thread counts, but only in a confined process" {
  is_confined = each(true, false)
  add_check(is_confined)
  for thread in 72..171 { add_thread(71, thread, "", "") }
  expect is_over(71, 100 * (24 << 10)) == is_confined
}
