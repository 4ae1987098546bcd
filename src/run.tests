import ./fixtures { late, on_time, passed, plan }

test "the deadline itself is on time" {
  expect is_on_time(Moment.epoch(), Moment.epoch())
  expect not is_on_time(Moment.epoch() + 1us, Moment.epoch())
}

test "a run takes only its own snapshot's results, once each and in order" {
  var run = Run(on_time(7), plan)
  expect not run.record(passed(6, 0)) and not run.record(passed(7, 1))
  expect run.record(passed(7, 0)) and not run.record(passed(7, 0))
  expect run.results == [passed(7, 0)]
}

test "a late run is complete after its quick checks" {
  var run = Run(late(7), plan)
  expect run.record(passed(7, 0)) and run.record(passed(7, 1))
  expect run.is_complete() and not run.record(passed(7, 2))
}
