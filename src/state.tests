fn receipt(number: Number, is_on_time: Bool) -> Receipt {
  Receipt { number, received: Moment.epoch(), is_on_time, files: 1, bytes: 1, digest: "" }
}

test "a submission says which snapshots can go" {
  var state = State {}
  expect state.submit("ann", receipt(1, true)) == []
  expect state.submit("bo", receipt(2, true)) == []
  expect state.submit("ann", receipt(4, true)) == [1]
  expect state.submit("ann", receipt(3, true)) == [3]
  expect state.submit("ann", receipt(5, false)) == []
  expect state.snapshots() == [4, 5, 2] and state.last_number == 5
}

// Whether the rules let this edit be saved, when Ann has submitted on time.
fn is_allowed(make_edit: fn(edit State)) -> Bool {
  var before = State {}
  _ = before.submit("ann", receipt(2, true))

  var after = copy before, tx = saved_state.fake_tx("", Moment.epoch())
  make_edit(edit after)
  saved_state.run_rules(before, after, edit tx)
  tx.broken_rule is none
}

test "no change can lose the snapshot that counts" {
  expect is_allowed(state => { _ = state.submit("ann", receipt(3, true)) })
  expect not is_allowed(state => state.students.remove("ann"))
  expect not is_allowed(state => state.students.put("ann", Student.new()))
}
