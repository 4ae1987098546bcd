// The workers, each of which takes the next turn, runs its checks and saves their results.
import cores
import error
import tasks
import unix { Process }
import ./assignment { Check }
import ./checker { Outcome }
import ./intake
import ./processors
import ./program_copy { ProgramCopy }
import ./retries { Retries }
import ./run { Receipt, Result }
import ./saved_queue { Stopping, is_stopping, save, wait_until }
import ./scratch { Scratch }
import ./snapshot { Snapshot }
import ./state { State, Turn, database }
import ./student { Timing }
import ./vault { Vault }
import ./watcher

pub data Workers {
  count: Size,
  checks: List<Check>,
  deadline: Moment,
  vault: Vault,
  scratch: Scratch,
  program: ProgramCopy,
  tests: Text,  // the folder of the staff's files
}

// Works until the daemon stops. A turn that's cut short then is resumed at the next start.
pub fn Workers.run(self) {
  @program.wait_until_made()
  @scratch.remove_leftovers()
  with Retries = retries.Failures.new() {
    tasks.each_index(@count, worker => @take_turns(worker) catch Stopping { .. } {})
  }
}

fn Workers.take_turns(self, worker: Int) {
  count = @count
  loop {
    @wait_for_turn()
    (timing, postponed) = (@timing(), Retries.postponed())
    turn = save(state => state.start_turn(worker, count, timing, postponed)) else continue
    @run_checks(turn, processors.share(Process.cpus(), count, worker))
    save(state => state.end_turn(worker))
  }
}

// A submission that's still being saved may be an on-time fix. If a test began on the work that it
// replaces, its student would lose their place to that turn.
fn Workers.timing(self) -> Timing { Timing { now: intake.settled_time(), deadline: @deadline } }

// Also returns when the next deadline passes or changes, since it may end someone's skipping, and
// when a postponed snapshot is due to be tried again.
fn Workers.wait_for_turn(self) {
  (count, timing, postponed) = (@count, @timing(), Retries.postponed())
  next = database.state().next_deadline(timing)
  tasks.cancel_when(
    () => wait_until(
      state => state.can_start_turn(count, timing, postponed) or state.next_deadline(timing) != next
    ),
    () => tasks.limit_waits(Retries.time_to_next(postponed), () => {
      if next is some(deadline) {
        intake.wait_until_settled(deadline)
      } else {
        _ = tasks.sleep(forever)
      }
    }),
  )
}

// ## Running a turn's checks

// The ways that a check can end. Only the first gives it a result.
type Ending =
  | finished(Outcome)        // It has a verdict, which may be that it broke a limit.
  | interrupted              // A later snapshot took over, or the daemon is stopping.
  | machine_failed(LogLine)  // It couldn't be run, through no fault of the student's.

fn Workers.run_checks(self, turn: Turn, cpus: [Int]) {
  // A result is saved under the student, the snapshot and the check that it came from.
  claim before State.record(_, name, saved) {
    any Workers.run_in_copy(_, ran, check, _) returned :finished(outcome) {
      name == ran.student
        and saved.snapshot == ran.work.receipt.number
        and @checks.get(saved.check) == check
        and saved.verdict == outcome.verdict
        and saved.output == outcome.output
    }
  }

  for index in turn.work.first..turn.work.end {
    match @run_check(turn, @checks[index], cpus) {
      :finished(outcome) => save_result(turn, index, outcome)
      :interrupted => return
      :machine_failed(reason) => return postpone(turn, @checks[index], reason)
    }
  }
}

// Saving refuses once the daemon is stopping, when the signal may have hit the check as well.
fn save_result(turn: Turn, check: Size, outcome: Outcome) {
  snapshot = turn.work.receipt.number
  Retries.forget(snapshot)
  result = Result { snapshot, check, verdict: outcome.verdict, output: outcome.output }
  save(state => state.record(turn.student, result))
}

fn postpone(turn: Turn, check: Check, reason: LogLine) {
  snapshot = turn.work.receipt.number
  if Retries.add(snapshot) {
    Log.line("couldn't run {check.name} on snapshot {snapshot} for {turn.student}: {reason}")
  }
}

fn Workers.run_check(self, turn: Turn, check: Check, cpus: [Int]) -> Ending {
  ending = @run_in_copy(turn, check, cpus)

  // The machine isn't to blame if a signal stopped the watcher, or an outdated snapshot was
  // deleted.
  if ending is :machine_failed(_) and (is_stopping() or database.state().is_outdated(turn)) {
    return :interrupted
  }

  ending
}

fn Workers.run_in_copy(self, turn: Turn, check: Check, cpus: [Int]) -> Ending {
  // The check runs in a copy of the turn's snapshot.
  claim before watcher.run(_, ran, place, _, _) {
    ran == check and Workers.copy_snapshot(_, turn.work.receipt, place) returned _
  }

  folder = @scratch.new_path() catch e { return :machine_failed("{e}") }
  ending = tasks.cancel_when(
    () => {
      @copy_snapshot(turn.work.receipt, folder)
      Ending.finished(watcher.run(@program, check, folder, @tests, cpus))
    } catch e {
      // This can't be left to `run_check`. While the copy is being removed, an extension can make
      // the snapshot count, and it then no longer looks outdated.
      if tasks.is_canceled() { Ending.interrupted } else { Ending.machine_failed("{e}") }
    },
    () => wait_until(state => state.is_outdated(turn)),
  )

  scratch.remove(folder)
  ending
}

fn Workers.copy_snapshot(self, receipt: Receipt, folder: Path) {
  claim if succeeds { Snapshot.write(folder: folder) returned _ }
  claim before Snapshot.write(written, _, _) {
    any Vault.load(_, number) returned loaded {
      number == receipt.number and loaded.0 == written and loaded.1 == receipt.digest
    }
  }

  (contents, digest) = @vault.load(receipt.number)
  if digest != receipt.digest {
    fail error.other("it has changed since its receipt was issued")
  }

  cores.without_blocking(() => contents.write(folder, durable: false))
}

// ## The saved state
