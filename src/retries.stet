// The snapshots whose last check the machine couldn't run. Each is postponed for a while, so that
// its student waits for the next try, and no worker does. A restart tries them all at once.
import ./run { Number }

const postponement = 10s

// The log hears of a snapshot that keeps failing only this often.
const log_interval = 10m

pub shared port Retries = Failures { add, forget, postponed, time_to_next }

pub type Failures { by_snapshot: Map<Number, Failure> = Map() }

data Failure { retry: MonotonicTime, next_log: MonotonicTime }

pub fn Failures.new() -> Failures { Failures {} }

// Returns whether to log this one.
pub fn Failures.add(edit self, snapshot: Number) -> Bool {
  now = Clock.monotonic()
  @by_snapshot.retain((_, failure) => now < max(failure.retry, failure.next_log))
  quiet_until = @by_snapshot.get(snapshot)?.next_log else now
  is_news = quiet_until <= now
  @by_snapshot[snapshot] = Failure {
    retry: now + postponement,
    next_log: if is_news { now + log_interval } else { quiet_until },
  }

  is_news
}

pub fn Failures.forget(edit self, snapshot: Number) { @by_snapshot.swap_remove(snapshot) }

pub fn Failures.postponed(self) -> List<Number> {
  now = Clock.monotonic()
  @by_snapshot.filter_map((number, failure) => if now < failure.retry { number } else { none })
}

// How long until the first of these is due to be tried again.
pub fn Failures.time_to_next(self, snapshots: [Number]) -> Duration {
  now = Clock.monotonic()
  snapshots.map(number => (@by_snapshot.get(number)?.retry else now) - now).min() else forever
}
