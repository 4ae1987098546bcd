import ./fixtures { before_deadline, late, on_time, passed, plan, time_of }

test "a submission says which snapshots can go" {
  var state = State {}
  expect state.submit("ann", on_time(1), plan) == []
  expect state.submit("bo", on_time(2), plan) == []
  expect state.submit("ann", on_time(4), plan) == [1]
  expect state.submit("ann", on_time(3), plan) == [3]
  expect state.submit("ann", late(5), plan) == []
  expect state.snapshots() == [4, 5, 2] and state.last_number == 5
}

// Whether the rules let this edit be saved, when Ann has submitted on time.
fn is_allowed(make_edit: fn(edit State)) -> Bool {
  var before = State {}
  _ = before.submit("ann", on_time(2), plan)
  is_allowed_in(before, make_edit)
}

fn is_allowed_in(before: State, make_edit: fn(edit State)) -> Bool {
  var after = copy before, tx = saved_state.fake_tx("", Moment.epoch())
  make_edit(edit after)
  saved_state.run_rules(before, after, edit tx)
  tx.broken_rule is none
}

test "no change can lose the snapshot that counts" {
  expect is_allowed(state => { _ = state.submit("ann", on_time(3), plan) })
  expect not is_allowed(state => state.students.remove("ann"))
  expect not is_allowed(state => state.students.put("ann", Student.new()))
}

test "no change can send a waiting student to the back, or let one in at the front" {
  var moved = Student.new()
  moved.submit(on_time(3), plan, 1)
  expect not is_allowed(state => {
    _ = state.new_ticket()
    state.students.put("ann", moved)
  })

  var early = Student.new()
  early.submit(on_time(3), plan, 0)
  expect not is_allowed(state => state.students.put("bo", early))
}

test "no change can save a snapshot as late if an extension covers it" {
  var before = State {}
  _ = before.extend("ann", Extension { until: time_of(2) }, plan)
  expect not is_allowed_in(before, state => { _ = state.submit("ann", late(2), plan) })
  expect is_allowed_in(before, state => { _ = state.submit("ann", late(3), plan) })
}

// Whether Ann's row may be swapped for one with these receipts and results, and the same places.
// She has snapshot 2 on time and snapshot 4 late, and each has passed its first check.
fn may_become(receipts: [Receipt], results: [Result], is_regraded: Bool = false) -> Bool {
  var before = State {}, ann = Student.new()
  for receipt in [on_time(2), late(4)] {
    _ = before.submit("ann", receipt, plan)
    before.record("ann", passed(receipt.number, 0))
  }

  for receipt in receipts {
    ann.submit(receipt, plan, 0)
    for outcome in results { _ = ann.record(outcome) }
  }

  is_allowed_in(before, state => {
    if is_regraded { state.regrade(plan) }
    state.students.put("ann", ann)
  })
}

test "only a regrade can drop or alter a result" {
  receipts = [on_time(2), late(4)]
  expect may_become(receipts, [passed(2, 0), passed(4, 0), passed(2, 1)])
  expect not may_become(receipts, [passed(each(2, 4), 0)])
  expect not may_become(receipts, [Result { ..passed(2, 0), verdict: :failed(1) }, passed(4, 0)])
  expect may_become(receipts, [], is_regraded: true)
}

test "not even a regrade can alter a receipt, or lose a late snapshot" {
  (results, is_regraded) = ([passed(2, 0), passed(4, 0)], each(true, false))
  expect may_become([on_time(2), late(4), late(5)], results, is_regraded)
  expect may_become([on_time(5)], results, is_regraded)
  expect not may_become([Receipt { ..on_time(2), digest: "other" }, late(4)], results, is_regraded)
  expect not may_become([on_time(each(2, 3))], results, is_regraded)
  expect not may_become([on_time(2), late(each(3, 5))], results, is_regraded)
}

// A claim says nothing about a call that panics, so this shows that such a night can be played out.
test "the night that's proved in progress.stet runs to its end" {
  night = Night {
    me: "ann",
    roster: ["ann", "bo", "cy"],
    workers: each(1..=3),
    deadline: before_deadline.deadline,
    start: before_deadline.now,
  }

  var state = State {}
  _ = state.submit("ann", on_time(1), plan)

  stretches = List.filled_by(30, i => {
    var events: List<Event> = [
      :submit("ann", late(3 * i + 2), plan),
      :submit("bo", on_time(3 * i + 3), plan),
      :submit("cy", late(3 * i + 4), plan),
      :extend("cy", Extension { until: time_of(3 * i + 4), may_replace: i % 2 == 0 }, plan),
    ]
    for worker in 0..night.workers { events.push(:ask(worker, before_deadline.now, [3 * i + 3])) }
    events
  })

  marks_get_finished(edit state, night, stretches)
  expect state.student("ann").marked?.results == [0, 1, 2, 3].map(check => passed(1, check))
}
