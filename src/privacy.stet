// Proves that a student can't learn anyone else's receipts, output, verdicts or extension by
// asking. Nothing calls this code. Their place in line does depend on how far the others' checks
// have got.
import ./assignment { Assignment }
import ./replies { Query }
import ./report
import ./rotation { Line, Position, Standing, Ticket }
import ./run { Run }
import ./state { State }
import ./student { Student, Timing }

// The receipts, with their times, sizes and digests, may differ, and so may every result.
spec fn are_as_far(one: Run?, other: Run?) -> Bool {
  one?.plan == other?.plan and one?.results.size == other?.results.size
}

spec fn queue_alike(one: Student, other: Student) -> Bool {
  are_as_far(one.marked, other.marked)
    and are_as_far(one.practice(), other.practice())
    and one.quick == other.quick
    and one.long == other.long
    and one.last_quick_round() == other.last_quick_round()
}

spec fn differ_only_in_secrets(one: State, other: State, viewer: Str) -> Bool {
  identical(one.row(viewer), other.row(viewer))
    and one.current_round() == other.current_round()
    and one.students.entries().map(row => row.0) == other.students.entries().map(row => row.0)
    and every name: Text { queue_alike(one.row(name), other.row(name)) }
}

// A place that's held for skipped tests counts in the line as one that's ready does.
spec fn waiting_ticket(position: Position) -> Int? {
  if position is :held(ticket) | :ready(ticket) { ticket } else { none }
}

spec fn look_alike(one: Standing, other: Standing) -> Bool {
  one.name == other.name
    and one.quick == other.quick
    and waiting_ticket(one.long) == waiting_ticket(other.long)
}

proof fn same_count(class: [Standing], other: [Standing], line: Line, ticket: Ticket) {
  require class.size == other.size and every i in 0..class.size { look_alike(class[i], other[i]) }

  claim rotation.count_ahead(class, line, ticket) == rotation.count_ahead(other, line, ticket)
}

proof fn same_places(class: [Standing], other: [Standing], viewer: Str, is_skipping: Bool) {
  require class.size == other.size and every i in 0..class.size { look_alike(class[i], other[i]) }
  require every i in 0..class.size {
    if class[i].name == viewer { class[i] == other[i] }
  }

  claim report.places(class, viewer, is_skipping) == report.places(other, viewer, is_skipping)

  prove class.first_where(standing => standing.name == viewer)
    == other.first_where(standing => standing.name == viewer)
  prove every line: Line {
    every ticket: Ticket {
      rotation.count_ahead(class, line, ticket) == rotation.count_ahead(other, line, ticket)
    }
  } by {
    same_count(class, other, line, ticket)
  }
}

// A refusal is a Reply too, so it's compared like any other.
pub fn secrets_change_no_reply(
  assignment: Assignment,
  one: State,
  other: State,
  viewer: Text,
  query: Query,
  now: Moment,
) -> Bool fails nothing {
  proved require differ_only_in_secrets(one, other, viewer)
  claim result

  timing = Timing { now, deadline: assignment.deadline }
  (class, other_class) =
    (report.shown_standings(one, timing), report.shown_standings(other, timing))
  is_skipping = one.student(viewer).is_skipping(timing)
  proof same_places(class, other_class, viewer, is_skipping)
  replies.to_query(assignment, one, :student(viewer), query, now)
    == replies.to_query(assignment, other, :student(viewer), query, now)
}

// An extension can also give someone a row, a place or more checks. Whatever else differs between
// two states, only the paragraph about the viewer's place in line can show it.
pub fn only_places_show_others(
  assignment: Assignment,
  one: State,
  other: State,
  viewer: Text,
  query: Query,
  now: Moment,
) -> Bool fails nothing {
  proved require identical(one.row(viewer), other.row(viewer))
  claim result

  timing = Timing { now, deadline: assignment.deadline }
  is_skipping = one.student(viewer).is_skipping(timing)
  report.places(report.shown_standings(one, timing), viewer, is_skipping)
      != report.places(report.shown_standings(other, timing), viewer, is_skipping)
    or replies.to_query(assignment, one, :student(viewer), query, now)
      == replies.to_query(assignment, other, :student(viewer), query, now)
}
