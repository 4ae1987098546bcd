// Values that several modules' tests use.
import ./run { Number, Plan, Receipt, Result }
import ./student { Timing }

pub const plan = Plan { quick: 2, total: 4 }

// When the receipt with this number was received.
pub fn time_of(number: Int) -> Moment { Moment.epoch() + 1s * number }

// The deadline is later than any of the tests' receipts.
pub const before_deadline = Timing { now: time_of(0), deadline: time_of(1_000_000) }

pub fn on_time(number: Number) -> Receipt {
  Receipt { number, received: time_of(number), is_on_time: true, files: 1, bytes: 1, digest: "" }
}

pub fn late(number: Number) -> Receipt { Receipt { ..on_time(number), is_on_time: false } }

pub fn passed(snapshot: Number, check: Size) -> Result {
  Result { snapshot, check, verdict: :passed }
}

pub fn failed(snapshot: Number, check: Size) -> Result {
  Result { snapshot, check, verdict: :failed(1) }
}
