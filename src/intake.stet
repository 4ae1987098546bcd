// Takes a submission that has arrived, and issues its receipt once both are safely on disk.
import error
import server/rules
import server/saved_state
import ./assignment { Assignment }
import ./run { Number, Plan, Receipt }
import ./snapshot { Snapshot }
import ./state { State, database }
import ./vault { Vault }

pub data Arrival { number: Number, time: Moment }

// A submission's time and order are settled as its last byte arrives, so a slow disk can't make it
// late, and an early connection can't make it on time.
pub shared port Arrivals = Counter { stamp }

pub type Counter { pub last_number: Size }

pub fn Counter.stamp(edit self) -> Arrival {
  // No number is given twice.
  claim old @last_number < result.number == @last_number

  @last_number += 1
  Arrival { number: @last_number, time: Clock.now() }
}

pub type Failure = not_saved(Text) | unconfirmed

pub fn accept(
  assignment: Assignment,
  vault: Vault,
  name: Str,
  arrival: Arrival,
  contents: Snapshot,
) -> Receipt {
  // There's no receipt until the snapshot and the place in line have been saved, in that order.
  claim if succeeds { saved_state.Database.change returned _ }
  claim before saved_state.Database.change { Vault.save(number: arrival.number) returned _ }

  // What's saved is this folder, and this receipt in this student's name.
  claim before Vault.save(_, number, saved) {
    number == arrival.number and identical(saved, contents)
  }

  claim if succeeds {
    any enter(student, saved, plan) returned _ {
      student == name and saved == result and plan == assignment.plan()
    }
  }

  // It reads nobody else's files.
  claim before Vault.load(_, number) { number == arrival.number }

  // A snapshot is deleted only once a saved change has outdated it, or if it's this one and its
  // receipt is known not to have been saved.
  claim before Vault.discard(_, number) {
    if enter returned _ {
      any enter returned outdated { outdated.has(number) }
    } else {
      number == arrival.number and every enter failed e { e.had_no_effect() }
    }
  }

  // It has the time of arrival, and is on time exactly if that's by the deadline.
  claim if succeeds {
    result.number == arrival.number
      and result.received == arrival.time
      and result.is_on_time == (arrival.time <= assignment.deadline)
  }

  receipt = keep(assignment, vault, arrival, contents) catch e {
    Log.line("a submission by {name} wasn't saved: {e}")
    vault.discard(arrival.number)
    fail Failure.not_saved("{e}")
  }

  outdated = enter(name, receipt, assignment.plan()) catch e {
    Log.line("receipt {receipt.number} for {name} may not have been saved: {e}")
    if not e.had_no_effect() { fail Failure.unconfirmed }
    vault.discard(arrival.number)
    fail Failure.not_saved("{e}")
  }

  // Outdated receipts aren't saved, so this is the staff's record of them.
  Log.line("receipt for {name}: {receipt}")
  for number in outdated { vault.discard(number) }

  receipt
}

// Saves the receipt, and returns the snapshots that it has outdated.
fn enter(name: Str, receipt: Receipt, plan: Plan) -> List<Number> {
  claim if succeeds {
    any State.submit(_, student, saved, checks) returned outdated {
      student == name and saved == receipt and checks == plan and outdated == result
    }
  }

  database.change(rules.no_caller(), (state, _) => state.submit(name, receipt, plan))
}

// The receipt describes what was read back from the disk, since that's what will be graded.
fn keep(assignment: Assignment, vault: Vault, arrival: Arrival, contents: Snapshot) -> Receipt {
  vault.save(arrival.number, contents)
  (saved, digest) = vault.load(arrival.number)

  // A wrong folder by mistake would otherwise replace real work with nothing.
  if saved.files.is_empty() { fail error.other("it has no files") }
  Receipt {
    number: arrival.number,
    received: arrival.time,
    is_on_time: run.is_on_time(arrival.time, assignment.deadline),
    files: saved.files.size,
    bytes: saved.size(),
    digest,
  }
}
