// Values that several modules' tests use.
import ./run { Number, Plan, Receipt, Result }

pub const plan = Plan { quick: 2, total: 4 }

// When the receipt with this number was received.
pub fn time_of(number: Int) -> Moment { Moment.epoch() + 1s * number }

pub fn on_time(number: Number) -> Receipt {
  Receipt { number, received: time_of(number), is_on_time: true, files: 1, bytes: 1, digest: "" }
}

pub fn late(number: Number) -> Receipt { Receipt { ..on_time(number), is_on_time: false } }

pub fn passed(snapshot: Number, check: Size) -> Result {
  Result { snapshot, check, verdict: :passed }
}
