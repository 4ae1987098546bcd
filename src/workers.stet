// The workers, each of which takes the next turn, runs its checks and saves their results.
import cores
import error
import tasks
import unix { Process }
import ./assignment { Check }
import ./checker { Outcome }
import ./intake
import ./processors
import ./program_copy { ProgramCopy }
import ./retries { Retries }
import ./run { Receipt, Result }
import ./saved_queue { Stopping, check_not_stopping, save, wait_until }
import ./scratch { Scratch }
import ./snapshot { Snapshot }
import ./state { State, Turn, database }
import ./student { Timing }
import ./vault { Vault }
import ./watcher

pub data Workers {
  count: Size,
  checks: List<Check>,
  deadline: Moment,
  vault: Vault,
  scratch: Scratch,
  program: ProgramCopy,
  tests: Text,  // the folder of the staff's files
}

// Works until the daemon stops. A turn that's cut short then is resumed at the next start.
pub fn Workers.run(self) {
  @program.wait_until_made()
  @scratch.remove_leftovers()
  with Retries = retries.Failures.new() {
    tasks.each_index(@count, worker => @take_turns(worker) catch Stopping { .. } {})
  }
}

fn Workers.take_turns(self, worker: Int) {
  count = @count
  loop {
    @wait_for_turn()
    (timing, postponed) = (@timing(), Retries.postponed())
    turn = save(state => state.start_turn(worker, count, timing, postponed)) else continue
    @run_checks(turn, processors.share(Process.cpus(), count, worker))
    save(state => state.end_turn(worker))
  }
}

// A submission that's still being saved may be an on-time fix. If a test began on the work that it
// replaces, its student would lose their place to that turn.
fn Workers.timing(self) -> Timing { Timing { now: intake.settled_time(), deadline: @deadline } }

// Also returns when the next deadline passes or changes, since it may end someone's skipping, and
// when a postponed snapshot is due to be tried again.
fn Workers.wait_for_turn(self) {
  (count, timing, postponed) = (@count, @timing(), Retries.postponed())
  next = database.state().next_deadline(timing)
  tasks.cancel_when(
    () => wait_until(
      state => state.can_start_turn(count, timing, postponed) or state.next_deadline(timing) != next
    ),
    () => tasks.limit_waits(Retries.time_to_next(postponed), () => {
      if next is some(deadline) {
        intake.wait_until_settled(deadline)
      } else {
        _ = tasks.sleep(forever)
      }
    }),
  )
}

fn Workers.run_checks(self, turn: Turn, cpus: [Int]) {
  // A result is saved under the student, the snapshot and the check that it came from.
  claim before State.record(_, name, saved) {
    any Workers.run_unless_outdated(_, ran, check, _) returned outcome {
      name == ran.student
        and saved.snapshot == ran.work.receipt.number
        and @checks.get(saved.check) == check
        and saved.verdict == outcome.verdict
        and saved.output == outcome.output
    }
  }

  receipt = turn.work.receipt
  for index in turn.work.first..turn.work.end {
    Outcome { verdict, output } = @run_unless_outdated(turn, @checks[index], cpus) catch e {
      check_not_stopping()
      if e is Outdated(_) or database.state().is_outdated(turn) { return }

      // That's no fault of the student's, so there's no result, and they get another turn.
      if Retries.add(receipt.number) {
        Log.line(
          "couldn't run {@checks[index].name} on snapshot {receipt.number} for {turn.student}: {e}"
        )
      }

      return
    }

    Retries.forget(receipt.number)

    // Saving refuses once the daemon is stopping, when the signal may have hit the check as well.
    result = Result { snapshot: receipt.number, check: index, verdict, output }
    save(state => state.record(turn.student, result))
  }
}

// A check was stopped for a later snapshot. The state may not show that by the time its copy has
// been removed, since an extension can make its snapshot count meanwhile.
data Outdated {}

fn Workers.run_unless_outdated(self, turn: Turn, check: Check, cpus: [Int]) -> Outcome {
  // The check runs in a copy of the turn's snapshot.
  claim before watcher.run(_, ran, place, _, _) {
    ran == check and Workers.copy_snapshot(_, turn.work.receipt, place) returned _
  }

  folder = @scratch.new_path()
  outcome = tasks.cancel_when(
    () => {
      @copy_snapshot(turn.work.receipt, folder)
      watcher.run(@program, check, folder, @tests, cpus)
    } catch e {
      if tasks.is_canceled() { fail Outdated {} }
      fail e
    },
    () => wait_until(state => state.is_outdated(turn)),
  ) catch e {
    scratch.remove(folder)
    fail e
  }

  scratch.remove(folder)
  outcome
}

fn Workers.copy_snapshot(self, receipt: Receipt, folder: Path) {
  claim if succeeds { Snapshot.write(folder: folder) returned _ }
  claim before Snapshot.write(written, _, _) {
    any Vault.load(_, number) returned loaded {
      number == receipt.number and loaded.0 == written and loaded.1 == receipt.digest
    }
  }

  (contents, digest) = @vault.load(receipt.number)
  if digest != receipt.digest {
    fail error.other("it has changed since its receipt was issued")
  }

  cores.without_blocking(() => contents.write(folder, durable: false))
}

// ## The saved state
