import ./fixtures { late, on_time, passed, plan }

fn after(receipts: [Receipt]) -> Student {
  var student = Student.new()
  for each in receipts { student.submit(each, plan) }
  student
}

test "the last on-time snapshot and the last late one are kept, in whatever order they're saved" {
  var receipts = [on_time(1), on_time(2), late(3), late(4)]
  for i in 0..3 { receipts.swap(i, each(i..4)) }
  expect after(receipts).snapshots() == [2, 4]
}

test "after an extension, an on-time snapshot outdates a late one" {
  expect after([on_time(1), late(2), on_time(3)]).snapshots() == [3]
  expect after([on_time(1), on_time(3), late(2)]).snapshots() == [3]
}

test "a result that comes after its snapshot was replaced is dropped" {
  var student = after([on_time(1)])
  expect student.record(passed(1, 0))
  student.submit(on_time(2), plan)
  student.submit(late(3), plan)
  expect not student.record(passed(1, 1)) and student.record(passed(3, 0))
  expect student.marked?.results.size == 0 and student.late?.results.size == 1
}
