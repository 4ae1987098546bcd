// One student's submissions. Other modules can't write these fields, so the claims here hold for
// the whole daemon.
import server/store
import ./run { Number, Plan, Receipt, Result, Run }

pub type Student {
  pub readonly marked: Run? = none,  // the last on-time snapshot
  pub readonly late: Run? = none,    // the last snapshot, if it was late
}
  claim if @marked is some(run) { run.receipt.is_on_time }
  claim if @late is some(run) { not run.receipt.is_on_time }

pub Student is store.Row

pub fn Student.new() -> Student { Student {} }

// The numbers of the snapshots that have to be kept.
pub fn Student.snapshots(self) -> List<Number> {
  [@marked, @late].filter_map(run => run?.receipt.number)
}

// Two submissions can be saved in another order than they arrived in, so their numbers decide which
// is the last.
pub fn Student.submit(edit self, receipt: Receipt, plan: Plan) {
  // A late submission never displaces the one that counts, or its results.
  claim if not receipt.is_on_time { identical(@marked, old @marked) }

  // Of the on-time submissions, the last to arrive counts, and it starts with no results.
  claim if receipt.is_on_time and (old @marked?.receipt.number else 0) < receipt.number {
    @marked is some(run) and run.receipt == receipt and run.plan == plan and run.results.is_empty()
  } else {
    identical(@marked, old @marked)
  }

  if not is_before(@marked, receipt) { return }
  if receipt.is_on_time {
    @marked = Run(receipt, plan)
    if is_before(@late, receipt) { @late = none }  // The deadline has been extended.
  } else if is_before(@late, receipt) {
    @late = Run(receipt, plan)
  }
}

fn is_before(run: Run?, receipt: Receipt) -> Bool { (run?.receipt.number else 0) < receipt.number }

// Returns false, and drops the result, if its snapshot has been replaced.
pub fn Student.record(edit self, outcome: Result) -> Bool {
  claim @marked?.receipt == old @marked?.receipt and @marked?.plan == old @marked?.plan
  claim if old @marked is some(was) and @marked is some(now) {
    now.results.starts_with(was.results)
  }

  if edit @marked is some(run) and run.record(outcome) { return true }
  edit practice = @late else return false
  practice.record(outcome)
}
