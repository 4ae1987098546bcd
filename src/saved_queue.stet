// How the workers wait for the saved state and change it. They have no client to tell of a failure,
// so these keep trying until the daemon stops.
import tasks
import server/listener
import server/rules
import ./state { State, database }

// How long to wait after the store has failed, as on a full disk.
const store_retry_delay = 10s

pub data Stopping {}

pub fn is_stopping() -> Bool { tasks.is_canceled() or listener.is_stopping() }

fn check_not_stopping() {
  if is_stopping() { fail Stopping {} }
}

// Also returns if the task is canceled.
pub fn wait_until(test: pure fn(State) -> Bool uses nothing) {
  while not test(database.state()) and not tasks.is_canceled() {
    news = database.watch(state => test(state)) catch e {
      if tasks.sleep(store_retry_delay) is :woke { Log.line("couldn't watch the queue: {e}") }
      continue
    }

    _ = news.key.wait_until(forever, () => news.is_due())
  }
}

// Tries until the change is saved. One that failed may have been saved all the same, so it has to
// be safe to repeat.
pub fn save<T: Copy + Owned>(change: pure fn(edit State) -> T uses nothing) -> T {
  loop {
    check_not_stopping()
    return database.change(rules.no_caller(), (state, _) => change(edit state)) catch e {
      check_not_stopping()
      Log.line("couldn't save the queue: {e}")
      _ = tasks.sleep(store_retry_delay)
      continue
    }
  }
}
