// One student's submissions. Other modules can't write these fields, so the claims here hold for
// the whole daemon.
import server/store

// Snapshots are numbered in the order that they arrive. The number is also their receipt's.
pub type Number = Size where 1 <= it

pub data Receipt {
  number: Number,
  received: Moment,
  is_on_time: Bool,
  files: Size,
  bytes: Size,
  digest: Text,
}

pub fn is_on_time(received: Moment, deadline: Moment) -> Bool {
  claim result == not (received > deadline)

  received <= deadline
}

// A snapshot that's being graded.
pub type Run { pub readonly receipt: Receipt }
pub Run is store.Row

pub type Student {
  pub readonly marked: Run? = none,  // the last on-time snapshot
  pub readonly late: Run? = none,    // the last snapshot, if it was late
}
  claim if @marked is some(run) { run.receipt.is_on_time }
  claim if @late is some(run) { not run.receipt.is_on_time }

pub Student is store.Row

pub fn Student.new() -> Student { Student {} }

// The numbers of the snapshots that have to be kept.
pub fn Student.snapshots(self) -> List<Number> {
  [@marked, @late].filter_map(run => run?.receipt.number)
}

// Two submissions can be saved in another order than they arrived in, so their numbers decide which
// is the last.
pub fn Student.submit(edit self, receipt: Receipt) {
  // A late submission never displaces the one that counts, or its results.
  claim if not receipt.is_on_time { identical(@marked, old @marked) }

  // Of the on-time submissions, the last to arrive counts.
  claim if receipt.is_on_time and (old @marked?.receipt.number else 0) < receipt.number {
    @marked?.receipt == receipt
  } else {
    identical(@marked, old @marked)
  }

  if not is_before(@marked, receipt) { return }
  if receipt.is_on_time {
    @marked = Run { receipt }
    if is_before(@late, receipt) { @late = none }  // The deadline has been extended.
  } else if is_before(@late, receipt) {
    @late = Run { receipt }
  }
}

fn is_before(run: Run?, receipt: Receipt) -> Bool { (run?.receipt.number else 0) < receipt.number }
