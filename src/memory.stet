// Measures a check's memory in /proc, for its watcher. The kernel's own limits don't fit: an rlimit
// is for each process and counts addresses that were only reserved, and a cgroup needs privileges.
import error
import io
import unix { Process }
import ./kernel { Descriptor, Kernel }

// What the kernel may hold for each of these, which /proc doesn't list.
const thread_kib = 32
const descriptor_kib = 8
const pipe_kib = 64

// Without this file, a check's other processes would go unseen.
pub fn check_is_measurable() {
  if not io.exists("/proc/thread-self/children") {
    fail error.other("memory limits need /proc, and a kernel with CONFIG_PROC_CHILDREN")
  }
}

// Whether the check that began as `pid` holds more than `limit` bytes, in all its processes.
pub fn is_over(pid: Int, limit: Int) -> Bool {
  // The check's parent is the process that tracks its tree, which adopts any orphans.
  tracker = field(read("/proc/{pid}/status"), "PPid") else return false
  var waiting: List<Int> = if tracker == Process.pid() { [pid] } else { children(tracker) }
  var room = Room { kib: limit / 1024, unconfined_filters: filters(read("/proc/{tracker}/status")) }
  while waiting.pop() is some(process) {
    room.count_process(process) catch Over { .. } { return true }
    waiting.extend(children(process))
  }

  false
}

// What's left of a check's limit. Processes may share a pipe or a socket, and it's `counted` once.
type Room { kib: Int, unconfined_filters: Int, counted: Set<Descriptor> = Set() }

data Over {}

fn Room.count(edit self, kib: Int) {
  if kib > @kib { fail Over {} }
  @kib -= kib
}

fn Room.count_process(edit self, pid: Int) {
  all = threads(pid)
  (thread, status) = live_thread(pid, all)

  // Its resident memory, its page tables and what's been swapped out.
  for name in ["VmRSS", "VmPTE", "VmSwap"] {
    if field(status, name) is some(kib) { @count(kib) }
  }

  // What follows errs on the high side, so it isn't held against the staff's own steps.
  if filters(status) <= @unconfined_filters { return }
  @count(all.size * thread_kib)
  if thread is some(id) { @count_descriptors(pid, id) }
}

// /proc doesn't say how full a pipe or a socket is, so each counts for all that it could hold. A
// confined step can't enlarge one, or keep one in a message or in one thread (kernel/rules.h).
fn Room.count_descriptors(edit self, pid: Int, thread: Int) {
  // A process that runs a file which it can't read is closed to the watcher, and could be holding
  // any amount. But so is one that has just ended.
  descriptors = Kernel.descriptors(thread, @kib / descriptor_kib + 1) else {
    if is_alive(read("/proc/{pid}/task/{thread}/status")) { fail Over {} }
    return
  }

  @count(descriptors.size * descriptor_kib)
  var sockets: Int = 0
  for descriptor in descriptors {
    if @counted.has(descriptor) { continue }
    @counted.add(descriptor)
    match descriptor {
      :pipe(_) => @count(pipe_kib)
      :socket(_) => sockets += 1
      :other => {}
    }
  }

  if sockets > 0 { @count(sockets * socket_kib()) }
}

// Threads share their memory, but one that has exited reports none, even if it's the first. Returns
// the id and the status of one that hasn't, or else just the status of one that has.
fn live_thread(pid: Int, all: [Text]) -> (Int?, Text) {
  var status = ""
  for thread in all {
    status = read("/proc/{pid}/task/{thread}/status")
    if is_alive(status) { return (thread.to_int(), status) }
  }

  (none, status)
}

// A socket takes one more message whenever its buffer isn't full, which may be as large again.
fn socket_kib() -> Int {
  match io.read_text("/proc/sys/net/core/wmem_default").trim().to_int() {
    some(bytes) if 0 <= bytes < 1 << 31 => 2 * bytes / 1024
    else => fail error.other("the size of a socket's buffer is unknown")
  }
}

fn is_alive(status: Str) -> Bool { field(status, "VmRSS") is not none }

// `confine` adds to a process's seccomp filters, and nothing can take one away.
fn filters(status: Str) -> Int { field(status, "Seccomp_filters") else 0 }

fn children(pid: Int) -> List<Int> {
  threads(pid).flat_map(thread => {
    read("/proc/{pid}/task/{thread}/children").words().filter_map(word => word.to_int())
  })
}

// A process can exit at any moment, and then it has no threads, and its files are empty. If it
// exits during the call, the error is ESRCH, which arrives as `:other`.
fn threads(pid: Int) -> List<Text> {
  io.list_names("/proc/{pid}/task") catch io.Error { reason: :missing | :other, .. } { [] }
}

fn read(path: Path) -> Text {
  io.read(path).utf8_lossy() catch io.Error { reason: :missing | :other, .. } { "" }
}

// Reads the number in a line such as "VmRSS:   1234 kB".
fn field(status: Str, name: Str) -> Int? {
  (_, rest) = status.cut_text("\n{name}:")
  (try (try rest).words().first()).parse_digits(10)
}
