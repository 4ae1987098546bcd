import ./fixtures { late, on_time, plan }

test "a submission says which snapshots can go" {
  var state = State {}
  expect state.submit("ann", on_time(1), plan) == []
  expect state.submit("bo", on_time(2), plan) == []
  expect state.submit("ann", on_time(4), plan) == [1]
  expect state.submit("ann", on_time(3), plan) == [3]
  expect state.submit("ann", late(5), plan) == []
  expect state.snapshots() == [4, 5, 2] and state.last_number == 5
}

// Whether the rules let this edit be saved, when Ann has submitted on time.
fn is_allowed(make_edit: fn(edit State)) -> Bool {
  var before = State {}
  _ = before.submit("ann", on_time(2), plan)

  var after = copy before, tx = saved_state.fake_tx("", Moment.epoch())
  make_edit(edit after)
  saved_state.run_rules(before, after, edit tx)
  tx.broken_rule is none
}

test "no change can lose the snapshot that counts" {
  expect is_allowed(state => { _ = state.submit("ann", on_time(3), plan) })
  expect not is_allowed(state => state.students.remove("ann"))
  expect not is_allowed(state => state.students.put("ann", Student.new()))
}

test "no change can send a waiting student to the back, or let one in at the front" {
  var moved = Student.new()
  moved.submit(on_time(3), plan, 1)
  expect not is_allowed(state => {
    _ = state.new_ticket()
    state.students.put("ann", moved)
  })

  var early = Student.new()
  early.submit(on_time(3), plan, 0)
  expect not is_allowed(state => state.students.put("bo", early))
}
