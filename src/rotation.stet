// Decides whose turn is next. Students wait in two lines, one for the quick checks and one for the
// long tests, and each line is served in the order of its tickets.

pub type Line = quick | long

// Tickets only go up, so a new one is at the back of its line.
pub type Ticket = Size

// A student's position in one line. A place is `held` for a snapshot that has to finish its quick
// checks first, whose long tests are being skipped or that's postponed (retries.stet), and those
// behind it may pass meanwhile.
pub type Position = absent | held(Ticket) | ready(Ticket) | running

pub data Standing {
  name: Text,
  quick: Position = :absent,
  long: Position = :absent,
  // Whether they've had a quick turn since the last long test began.
  had_quick_turn: Bool = false,
}

pub fn Standing.position(self, line: Line) -> Position {
  match line {
    :quick => @quick
    :long => @long
  }
}

pub data Choice { index: Size, line: Line }

pub spec fn is_front(class: [Standing], line: Line, index: Int) -> Bool {
  0 <= index < class.size and class[index].position(line) is :ready(own) and every other in class {
    if other.position(line) is :ready(ticket) { own <= ticket }
  }
}

spec fn has_ready(class: [Standing], line: Line) -> Bool {
  any student in class { student.position(line) is :ready(_) }
}

// Long tests leave one worker free for quick checks, unless there's only one.
spec fn long_could_start(class: [Standing], workers: Int) -> Bool {
  has_ready(class, :long)
    and class.count(student => student.long is :running) < if workers > 1 { workers - 1 } else { 1 }
}

// Returns the turn for a free worker. Quick checks go first, but a long test gets in each time that
// their line comes round, or students who kept resubmitting could hold up the marks for ever.
pub fn next(class: [Standing], workers: Int) -> Choice? {
  // Nobody jumps their line, and no worker idles while a turn could start.
  claim if result is some(choice) { is_front(class, choice.line, choice.index) }
  claim (result is none) == not (has_ready(class, :quick) or long_could_start(class, workers))

  // Nobody gets a second quick turn while a long test could start.
  claim if result is some(choice) and choice.line is :quick and class[choice.index].had_quick_turn {
    not long_could_start(class, workers)
  }

  // Otherwise quick checks go first.
  claim if result is some(choice) and choice.line is :long {
    long_could_start(class, workers)
      and (not has_ready(class, :quick)
        or any i in 0..class.size { is_front(class, :quick, i) and class[i].had_quick_turn })
  }

  quick = front(class, :quick)
  if quick is some(index) and not class[index].had_quick_turn {
    return Choice { index, line: :quick }
  }

  running_long = class.count(student => student.long is :running)
  if (running_long == 0 or running_long + 1 < workers) and front(class, :long) is some(index) {
    return Choice { index, line: :long }
  }

  Choice { index: try quick, line: :quick }
}

fn front(class: [Standing], line: Line) -> Size? {
  claim if result is some(index) {
    is_front(class, line, index)
  } else {
    not has_ready(class, line)
  }

  var best: (Ticket, Size)? = none
  for index, student in class {
    invariant if best is some((lowest, at)) {
      at < index and class[at].position(line) == :ready(lowest) and every i in 0..index {
        if class[i].position(line) is :ready(ticket) { lowest <= ticket }
      }
    } else {
      every i in 0..index { class[i].position(line) is not :ready(_) }
    }

    :ready(ticket) = student.position(line) else continue
    if best is some((lowest, _)) and lowest <= ticket { continue }
    best = (ticket, index)
  }

  (try best).1
}

// How many students are waiting ahead of this ticket.
pub fn count_ahead(class: [Standing], line: Line, own: Ticket) -> Size {
  class.count(student => student.position(line) is :held(ticket) | :ready(ticket) and ticket < own)
}
