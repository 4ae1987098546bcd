// A run is the grading of one snapshot: its receipt, and the results of its checks so far.
import server/store

// Snapshots are numbered in the order that they arrive. The number is also their receipt's.
pub type Number = Size where 1 <= it

pub data Receipt {
  number: Number,
  received: Moment,
  is_on_time: Bool,
  files: Size,
  bytes: Size,
  digest: Text,
}

pub fn is_on_time(received: Moment, deadline: Moment) -> Bool {
  claim result == not (received > deadline)

  received <= deadline
}

// How many checks there are. They're numbered from 0, and the quick ones come first.
pub data Plan { quick: Size, total: Size } where 1 <= quick <= total

pub type Verdict = passed | failed(code: Int) | killed(signal: Int) | out_of_time | out_of_memory

// `snapshot` is the one that the check was run on.
pub data Result { snapshot: Number, check: Size, verdict: Verdict, output: Text = "" }

pub type Run {
  pub readonly receipt: Receipt,
  pub readonly plan: Plan,
  pub readonly results: List<Result> = [],
}
  // Results from different snapshots are never combined, and each check has its own.
  claim every i, result in @results { result.snapshot == @receipt.number and result.check == i }
  claim @results.size <= @plan.total

pub Run is store.Row

// A late snapshot is only practice, so it gets just the quick checks.
pub fn Run.new(receipt: Receipt, plan: Plan) -> Run {
  claim result.receipt == receipt and result.results.is_empty()
  claim result.plan.quick == plan.quick
  claim result.plan.total == if receipt.is_on_time { plan.total } else { plan.quick }

  Run { receipt, plan: if receipt.is_on_time { plan } else { Plan { ..plan, total: plan.quick } } }
}

// What a late run becomes when an extension covers it. It's now due all of the plan's checks.
pub fn Run.made_on_time(self, plan: Plan) -> Run {
  require @results.size <= plan.total
  claim result.receipt == Receipt { ..@receipt, is_on_time: true }
  claim result.plan == plan and result.results == @results

  Run { receipt: Receipt { ..@receipt, is_on_time: true }, plan, results: @results }
}

pub fn Run.has_quick_results(self) -> Bool { @results.size >= @plan.quick }
pub fn Run.is_complete(self) -> Bool { @results.size == @plan.total }

pub fn Run.has_failed_quick_check(self) -> Bool {
  @results.any(result => result.check < @plan.quick and result.verdict is not :passed)
}

pub spec fn Run.awaits(self, snapshot: Int, check: Int) -> Bool {
  snapshot == @receipt.number and check == @results.size < @plan.total
}

// Adds the result if it's the one that this run is waiting for, and returns whether it was.
pub fn Run.record(edit self, outcome: Result) -> Bool {
  claim result == (old self).awaits(outcome.snapshot, outcome.check)
  claim @results == if result { old @results + [outcome] } else { old @results }
  claim @receipt == old @receipt and @plan == old @plan

  if outcome.snapshot != @receipt.number or outcome.check != @results.size or @is_complete() {
    return false
  }

  @results.push(outcome)
  true
}
