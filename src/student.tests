import ./fixtures { before_deadline, failed, late, on_time, passed, plan, time_of }
import ./run { Verdict }

fn after(receipts: [Receipt]) -> Student {
  var student = Student.new()
  for each in receipts { student.submit(each, plan, each.number) }
  student
}

test "the last on-time snapshot and the late ones are kept, in whatever order they're saved" {
  var receipts = [on_time(1), on_time(2), late(3), late(4)]
  for i in 0..3 { receipts.swap(i, each(i..4)) }
  expect after(receipts).snapshots() == [2, 3, 4]
}

test "the four earliest late snapshots and the latest are kept, in whatever order they're saved" {
  var receipts = [1, 2, 3, 4, 5, 6, 7].map(number => late(number))
  for i in 2..6 { receipts.swap(i, each(i..7)) }
  expect after(receipts).snapshots() == [1, 2, 3, 4, 7]
}

test "an earlier late snapshot keeps its results, and gets no more checks" {
  var student = after([late(1)])
  expect student.record(passed(1, 0))
  student.submit(late(3), plan, 3)
  expect not student.record(passed(1, 1)) and student.late[0].results == [passed(1, 0)]
  expect student.start_turn(:quick, 0).receipt == late(3)
  expect student.record(passed(3, 0)) and student.record(passed(3, 1))
  student.end_turn(:quick, 4)

  student.submit(late(2), plan, 5)
  expect student.snapshots() == [1, 2, 3] and student.quick is none

  student.regrade(plan, 6)
  expect student.late.all(run => run.results.is_empty())
}

test "after an extension, an on-time snapshot outdates a late one" {
  expect after([on_time(1), late(2), on_time(3)]).snapshots() == [3]
  expect after([on_time(1), on_time(3), late(2)]).snapshots() == [3]
  expect after([late(1), late(2), late(4), on_time(3)]).snapshots() == [3, 4]
}

test "a result that comes after its snapshot was replaced is dropped" {
  var student = after([on_time(1)])
  expect student.record(passed(1, 0))
  student.submit(on_time(2), plan, 2)
  student.submit(late(3), plan, 3)
  expect not student.record(passed(1, 1)) and student.record(passed(3, 0))
  expect student.marked?.results.size == 0 and student.practice()?.results.size == 1
}

test "a resubmission keeps the place in the long line while its quick checks run" {
  var student = after([on_time(1)])
  expect student.start_turn(:quick, 0) == Work { receipt: on_time(1), first: 0, end: 2 }
  expect student.record(passed(1, 0)) and student.record(passed(1, 1))
  student.end_turn(:quick, 5)
  expect student.standing("ann", 1, before_deadline, [])
    == Standing { name: "ann", long: :ready(1) }

  student.submit(on_time(2), plan, 6)
  expect student.standing("ann", 1, before_deadline, [])
    == Standing { name: "ann", quick: :ready(6), long: :held(1) }
}

test "a turn that a restart interrupts goes on from its last result, in the same place" {
  var student = after([on_time(3)])
  _ = student.start_turn(:quick, 0)
  expect student.record(passed(3, 0))
  student.resume()
  expect student.quick == Place { ticket: 3 }
  expect student.next_work(:quick) == Work { receipt: on_time(3), first: 1, end: 2 }
}

test "an extension makes the last late snapshot that it covers count, and drops those before it" {
  var student = after([late(1), late(2), late(3)])
  student.extend(Extension { until: time_of(1) - 1us }, plan, 4)
  expect student.marked is none and student.snapshots() == [1, 2, 3] and student.long is none

  student.extend(Extension { until: time_of(2) }, plan, 5)
  expect student.marked?.receipt == on_time(2) and student.snapshots() == [2, 3]
  expect student.quick == Place { ticket: 1 } and student.long == Place { ticket: 5 }

  student.extend(Extension { until: if each(true, false) { time_of(1) } else { none } }, plan, 6)
  expect student.marked?.receipt == on_time(2) and student.snapshots() == [2, 3]
}

test "if the clock stood still or went back, it's still the last to arrive that counts" {
  var student = after([late(1), late(2), Receipt { ..late(3), received: time_of(each(0, 1)) }])
  student.extend(Extension { until: time_of(1) }, plan, 4)
  expect student.marked?.receipt.number == 3 and student.late.is_empty()
}

test "a snapshot that's made to count keeps its results, and needs only the long line" {
  var student = after([late(1)])
  _ = student.start_turn(:quick, 0)
  expect student.record(passed(1, 0)) and student.record(passed(1, 1))
  student.end_turn(:quick, 2)
  student.extend(Extension { until: time_of(9) }, plan, 3)
  expect student.standing("ann", 1, before_deadline, [])
    == Standing { name: "ann", long: :ready(3) }
  expect student.next_work(:long) == Work { receipt: on_time(1), first: 2, end: 3 }
}

test "an extension replaces the snapshot that counts only on request" {
  before = after([on_time(1), late(2)])
  var student = copy before
  expect student.extend(Extension { until: time_of(2) }, plan, 3) fails WouldReplace {
    marked: 1,
    late: 2,
  }

  expect student == before

  student.extend(Extension { until: time_of(2), may_replace: true }, plan, 3)
  expect student.snapshots() == [2] and student.long == before.long
}

test "a place that an extension leaves with nothing to run is kept until its turn" {
  var student = after([late(1), late(2)])
  _ = student.start_turn(:quick, 0)
  expect student.record(passed(2, 0)) and student.record(passed(2, 1))
  student.end_turn(:quick, 3)
  student.extend(Extension { until: time_of(1) }, plan, 4)
  student.extend(Extension { until: time_of(2), may_replace: true }, plan, 5)
  expect student.standing("ann", 1, before_deadline, []).quick == :ready(4)

  expect student.start_turn(:quick, 1) == Work { receipt: on_time(2), first: 0, end: 0 }
  student.end_turn(:quick, 6)
  expect student.standing("ann", 2, before_deadline, [])
    == Standing { name: "ann", long: :ready(4) }
}

test "a late snapshot that was saved before there were extensions can be made to count" {
  var run = Run(late(2), plan)
  expect run.record(passed(2, 0))
  var student = Student.upgrade(StudentV1 { late: run, quick: Place { ticket: 1 } })
  student.extend(Extension { until: time_of(2) }, plan, 3)
  expect student.marked?.results == [passed(2, 0)] and student.quick == Place { ticket: 1 }
}

test "a snapshot that missed a result before it was made to count gets that check again" {
  var student = after([late(1)])
  _ = student.start_turn(:quick, 0)
  student.submit(late(2), plan, 2)
  expect not student.record(passed(1, 0))
  student.extend(Extension { until: time_of(1) }, plan, 3)
  expect not student.record(passed(1, 1))
  student.end_turn(:quick, 4)
  expect student.next_work(:quick) == Work { receipt: on_time(1), first: 0, end: 2 }
}

fn Student.long_position(self, timing: Timing = before_deadline) -> Position {
  @standing("ann", 0, timing, []).long
}

test "any verdict but passed on either quick check holds the long tests, and no other check" {
  verdict = each(Verdict.failed(1), :killed(9), :out_of_time, :out_of_memory)
  failing = each(0, 1)
  var student = after([on_time(1)])
  for check in 0..2 {
    expect not student.is_skipping(before_deadline) and student.next_work(:quick)?.first == check
    expect student.record(Result {
      snapshot: 1,
      check,
      verdict: if check == failing { verdict } else { :passed },
    })
  }

  expect student.is_skipping(before_deadline) and student.long_position() == :held(1)
}

test "neither a failed long test nor failed practice holds the long tests" {
  var student = after([on_time(1), late(2)])
  for outcome in [passed(1, 0), passed(1, 1), failed(1, 2), failed(2, 0), failed(2, 1)] {
    expect student.record(outcome)
  }

  expect student.long_position() == :ready(1)
}

test "the long tests are skipped up to the later of the deadline and the extension" {
  var student = after([on_time(1)])
  expect student.record(failed(1, 0)) and student.record(passed(1, 1))
  (until, last) = each((time_of(3), time_of(5)), (time_of(5), time_of(5)), (time_of(8), time_of(8)))
  student.extend(Extension { until }, plan, 2)
  expect student.long_position(Timing { now: last, deadline: time_of(5) }) == :held(1)
  expect student.long_position(Timing { now: last + 1us, deadline: time_of(5) }) == :ready(1)
}

test "a row that was saved in the middle of its long tests keeps its results, and skips the rest" {
  var student = after([on_time(1)])
  for outcome in [failed(1, 0), passed(1, 1), passed(1, 2)] { expect student.record(outcome) }
  _ = student.start_turn(:long, 0)
  student.resume()
  expect student.marked?.results.size == 3 and student.long_position() == :held(1)
  expect student.record(passed(1, 3)) and not student.is_skipping(before_deadline)
}
