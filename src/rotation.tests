fn quick(name: Str, ticket: Ticket) -> Standing { Standing { name, quick: :ready(ticket) } }

fn again(name: Str, ticket: Ticket) -> Standing {
  Standing { ..quick(name, ticket), had_quick_turn: true }
}

fn long(name: Str, position: Position) -> Standing { Standing { name, long: position } }

fn chosen(class: [Standing], workers: Int) -> Text {
  choice = next(class, workers) else return "nobody"
  "{class[choice.index].name} {choice.line.name}"
}

test "the lowest ticket goes first, and quick checks before long tests" {
  expect chosen([long("ann", :ready(1)), quick("bo", 3), quick("cy", 2)], 1) == "cy quick"
  expect chosen([long("ann", :ready(3)), long("bo", :ready(2))], 1) == "bo long"
  expect chosen([], 1) == "nobody"
}

test "a held place is passed, but counts as ahead" {
  class = [long("ann", :held(1)), long("bo", :ready(2)), long("cy", :running)]
  expect chosen(class, 4) == "bo long" and count_ahead(class, :long, 2) == 1
}

test "a second quick turn waits for one long test, if one can start" {
  expect chosen([again("ann", 2), long("bo", :ready(1))], 1) == "bo long"
  expect chosen([again("ann", 2), long("bo", :ready(1)), long("cy", :running)], 2) == "ann quick"
}

test "long tests leave a worker free" {
  class = [long("ann", :running), long("bo", :running), long("cy", :ready(3))]
  expect chosen(class, 3) == "nobody" and chosen(class, 4) == "cy long"
}
