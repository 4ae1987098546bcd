// Reads what a check prints. Only the end is kept, which is where a failure usually shows.
import error
import exec
import net
import tasks

const max_bytes = 2000

// Each write wakes the watcher, which then takes time from whichever check's processor it runs on.
// So after this many reads, `tail` takes over, on the processors of the check that's printing.
const max_direct_reads = 1000

pub type Output { pipe: net.ConnId, tail: List<u8> = [], reads: Int = 0, relay: exec.Child? = none }

pub fn Output.of(child: exec.Child) -> Output {
  Output { pipe: Exec.stream(child, :output) else panic("the output is a pipe") }
}

// Reads until the output ends, or the caller's time does.
pub fn Output.read(edit self) {
  while Net.read(@pipe, edit @tail, 64 << 10) is :ok(_) {
    @reads += 1
    if @tail.size > max_bytes { @tail.remove_range(0, @tail.size - max_bytes) }
    if not tasks.yield_now() { return }
  }
}

pub fn Output.hand_over_if_busy(edit self, cpus: [Int]) {
  if @reads <= max_direct_reads or @relay is not none { return }

  options = exec.Start {
    input: :conn(@pipe),
    input_permit: exec.any_input(),
    output: :pipe,
    cpus: copy cpus,
    inherits: false,
  }

  :started(relay) = exec.start("tail -c {max_bytes}", options)
    else fail error.other("`tail` didn't start, to read its output")
  @pipe = Exec.stream(relay, :output) else panic("the output is a pipe")
  @relay = relay
}

pub fn Output.text(self) -> Text { @tail.utf8_lossy() }
