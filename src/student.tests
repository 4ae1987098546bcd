fn receipt(number: Number, is_on_time: Bool) -> Receipt {
  Receipt { number, received: Moment.epoch(), is_on_time, files: 1, bytes: 1, digest: "" }
}

fn on_time(number: Number) -> Receipt { receipt(number, true) }
fn late(number: Number) -> Receipt { receipt(number, false) }

fn after(receipts: [Receipt]) -> Student {
  var student = Student.new()
  for each in receipts { student.submit(each) }
  student
}

test "the deadline itself is on time" {
  expect is_on_time(Moment.epoch(), Moment.epoch())
  expect not is_on_time(Moment.epoch() + 1us, Moment.epoch())
}

test "the last on-time snapshot and the last late one are kept, in whatever order they're saved" {
  var receipts = [on_time(1), on_time(2), late(3), late(4)]
  for i in 0..3 { receipts.swap(i, each(i..4)) }
  expect after(receipts).snapshots() == [2, 4]
}

test "after an extension, an on-time snapshot outdates a late one" {
  expect after([on_time(1), late(2), on_time(3)]).snapshots() == [3]
  expect after([on_time(1), on_time(3), late(2)]).snapshots() == [3]
}
