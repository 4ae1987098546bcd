// Takes a submission that has arrived, and issues its receipt once both are safely on disk.
import clock
import error
import tasks
import server/rules
import server/saved_state
import ./assignment { Assignment }
import ./run { Number, Receipt }
import ./snapshot { Snapshot }
import ./state { State, database }
import ./vault { Vault }

pub data Arrival { number: Number, time: Moment }

// A submission's time and order are settled as its last byte arrives, so a slow disk can't make it
// late, and an early connection can't make it on time.
pub shared port Arrivals = Counter { stamp, begin_saving, end_saving, being_saved, first_unsaved }

pub data Counter { last_number: Size, saving: Map<Number, Unsaved> = Map() }

pub data Unsaved { student: Text, arrived: Moment }

pub fn Counter.stamp(edit self) -> Arrival {
  // No number is given twice.
  claim old @last_number < result.number == @last_number

  @last_number += 1
  Arrival { number: @last_number, time: Clock.now() }
}

const save_ended = tasks.Notify.new()

pub unique type Saving { number: Number } cleanup Arrivals.end_saving(number)

pub fn Counter.begin_saving(edit self, name: Str, arrival: Arrival) -> Saving {
  @saving[arrival.number] = Unsaved { student: name, arrived: arrival.time }
  Saving { number: arrival.number }
}

pub fn Counter.end_saving(edit self, number: Number) {
  @saving.swap_remove(number)
  save_ended.wake_all()
}

pub fn Counter.being_saved(self, name: Str) -> List<Number> {
  @saving.filter_map((number, unsaved) => if unsaved.student == name { number } else { none })
}

pub fn Counter.first_unsaved(self) -> Moment? { @saving.map((_, unsaved) => unsaved.arrived).min() }

// Waits until the student's submissions that have already arrived are saved or refused.
pub fn wait_for_submissions(name: Str) {
  arrived = Arrivals.being_saved(name)
  _ = save_ended.wait_until(
    forever,
    () => not Arrivals.being_saved(name).any(number => arrived.has(number)),
  )
}

// The time now, or earlier if need be, so that all that arrived before it is saved or refused.
pub fn settled_time() -> Moment {
  now = Clock.now()
  min(Arrivals.first_unsaved() else now, now)
}

// Waits until the deadline has passed, and all that arrived by then is saved or refused.
pub fn wait_until_settled(deadline: Moment) {
  _ = clock.sleep_until(deadline + 1us, check_every: 1s)
  _ = save_ended.wait_until(
    forever,
    () => not (Arrivals.first_unsaved() is some(arrived) and arrived <= deadline),
  )
}

pub type Failure = not_saved(Text) | unconfirmed

pub fn accept(
  assignment: Assignment,
  vault: Vault,
  name: Str,
  arrival: Arrival,
  contents: Snapshot,
) -> Receipt {
  // There's no receipt until the snapshot and the place in line have been saved, in that order.
  claim if succeeds { saved_state.Database.change returned _ }
  claim before saved_state.Database.change { Vault.save(number: arrival.number) returned _ }

  // What's saved is this folder, and this receipt in this student's name.
  claim before Vault.save(_, number, saved) {
    number == arrival.number and identical(saved, contents)
  }

  claim if succeeds {
    any enter(course, student, _) returned saved {
      student == name and saved.receipt == result and course == assignment
    }
  }

  // It reads nobody else's files.
  claim before Vault.load(_, number) { number == arrival.number }

  // A snapshot is deleted only once a saved change has outdated it, or if it's this one and its
  // receipt is known not to have been saved.
  claim before Vault.discard(_, number) {
    if enter returned _ {
      any enter returned saved { saved.outdated.has(number) }
    } else {
      number == arrival.number and every enter failed e { e.had_no_effect() }
    }
  }

  // It has the time of arrival, which is what `enter` judges it by.
  claim if succeeds {
    result.number == arrival.number and result.received == arrival.time
  }

  _saving = Arrivals.begin_saving(name, arrival)
  submission = keep(vault, arrival, contents) catch e {
    Log.line("a submission by {name} wasn't saved: {e}")
    vault.discard(arrival.number)
    fail Failure.not_saved("{e}")
  }

  Saved { receipt, outdated } = enter(assignment, name, submission) catch e {
    Log.line("receipt {arrival.number} for {name} may not have been saved: {e}")
    if not e.had_no_effect() { fail Failure.unconfirmed }
    vault.discard(arrival.number)
    fail Failure.not_saved("{e}")
  }

  // Outdated receipts aren't saved, so this is the staff's record of them.
  Log.line("receipt for {name}: {receipt}")
  for number in outdated { vault.discard(number) }

  receipt
}

// A snapshot that's on disk, and has no receipt yet.
data Submission { arrival: Arrival, files: Size, bytes: Size, digest: Text }

// A receipt, and the snapshots that it has outdated.
data Saved { receipt: Receipt, outdated: List<Number> }

fn enter(assignment: Assignment, name: Str, submission: Submission) -> Saved {
  claim if succeeds {
    any issue(_, course, student, entered) returned saved {
      course == assignment and student == name and entered == submission and saved == result
    }
  }

  database.change(rules.no_caller(), (state, _) => issue(edit state, assignment, name, submission))
}

// The deadline is read in the change that saves the receipt, or an extension could come between the
// two and miss this snapshot.
fn issue(edit state: State, assignment: Assignment, name: Str, submission: Submission) -> Saved {
  // It's on time exactly if it arrived by the assignment's deadline, or by this student's
  // extension.
  claim result.receipt.is_on_time
    == (result.receipt.received <= assignment.deadline
      or ((old state).row(name).extension is some(until) and result.receipt.received <= until))

  claim any State.submit(_, student, saved, plan) returned outdated {
    student == name
      and saved == result.receipt
      and plan == assignment.plan()
      and outdated == result.outdated
  }

  Submission { arrival, files, bytes, digest } = submission
  is_on_time = run.is_on_time(arrival.time, state.student(name).deadline(assignment.deadline))
  receipt = Receipt {
    number: arrival.number,
    received: arrival.time,
    is_on_time,
    files,
    bytes,
    digest,
  }

  Saved { receipt, outdated: state.submit(name, receipt, assignment.plan()) }
}

// The receipt describes what was read back from the disk, since that's what will be graded.
fn keep(vault: Vault, arrival: Arrival, contents: Snapshot) -> Submission {
  vault.save(arrival.number, contents)
  (saved, digest) = vault.load(arrival.number)

  // A wrong folder by mistake would otherwise replace real work with nothing.
  if saved.files.is_empty() { fail error.other("it has no files") }
  Submission { arrival, files: saved.files.size, bytes: saved.size(), digest }
}
