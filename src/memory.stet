// Measures a check's memory in /proc. The kernel's own limits don't fit: an rlimit is for each
// process and counts addresses that were only reserved, and a cgroup needs privileges.
import error
import io
import unix { Process }

// Without this file, a check's other processes would go unseen.
pub fn check_is_measurable() {
  if not io.exists("/proc/thread-self/children") {
    fail error.other("memory limits need /proc, and a kernel with CONFIG_PROC_CHILDREN")
  }
}

// Whether the check that began as `pid` holds more than `limit` bytes, in all its processes.
pub fn is_over(pid: Int, limit: Int) -> Bool {
  // The check's parent is the process that tracks its tree, which adopts any orphans.
  tracker = field(read("/proc/{pid}/status"), "PPid") else return false
  var waiting: List<Int> = if tracker == Process.pid() { [pid] } else { children(tracker) }
  var room_kib: Int = limit / 1024
  while waiting.pop() is some(process) {
    for kib in held_kib(process) {
      room_kib -= kib
      if room_kib < 0 { return true }
    }

    waiting.extend(children(process))
  }

  false
}

// A process's resident memory, its page tables and what's been swapped out.
// Threads share their memory, but one that has exited reports none, even if it's the first.
fn held_kib(pid: Int) -> List<Int> {
  for thread in threads(pid) {
    status = read("/proc/{pid}/task/{thread}/status")
    figures = ["VmRSS", "VmPTE", "VmSwap"].filter_map(name => field(status, name))
    if not figures.is_empty() { return figures }
  }

  []
}

fn children(pid: Int) -> List<Int> {
  threads(pid).flat_map(thread => {
    read("/proc/{pid}/task/{thread}/children").words().filter_map(word => word.to_int())
  })
}

// A process can exit at any moment, and then it has no threads, and its files are empty. If it
// exits during the call, the error is ESRCH, which arrives as `:other`.
fn threads(pid: Int) -> List<Text> {
  io.list_names("/proc/{pid}/task") catch io.Error { reason: :missing | :other, .. } { [] }
}

fn read(path: Path) -> Text {
  io.read(path).utf8_lossy() catch io.Error { reason: :missing | :other, .. } { "" }
}

// Reads the number in a line such as "VmRSS:   1234 kB".
fn field(status: Str, name: Str) -> Int? {
  (_, rest) = status.cut_text("\n{name}:")
  (try (try rest).words().first()).parse_digits(10)
}
