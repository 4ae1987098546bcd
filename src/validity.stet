// What's true of every saved state. `State.rules` proves that each change keeps it so, and nothing
// tests it as the daemon runs.
part of state

spec fn State.is_valid(self) -> Bool { @has_valid_counters() and @has_valid_turns() }

// A new ticket is behind everyone, and in a new round nobody has had a quick turn.
spec fn State.has_valid_counters(self) -> Bool {
  every name: Text {
    (@row(name).quick?.ticket else -1) < @next_ticket
      and (@row(name).long?.ticket else -1) < @next_ticket
      and (@row(name).last_quick_round() else 0) <= @round
  }
}

// A student is running in a line exactly if one worker has their turn there. Otherwise they'd wait
// for the end of a turn that nobody has.
spec fn State.has_valid_turns(self) -> Bool {
  are_running = every worker: Int {
    if @turns.row(worker) is some(turn) {
      @row(turn.student).is_running(turn.line) and every other: Int {
        other == worker or not @serves(other, turn.student, turn.line)
      }
    }
  }

  are_running and every name: Text {
    every line: Line {
      if @row(name).is_running(line) {
        any worker: Int { @serves(worker, name, line) }
      }
    }
  }
}

spec fn State.serves(self, worker: Int, name: Str, line: Line) -> Bool {
  @turns.row(worker) is some(turn) and turn.student == name and turn.line == line
}

pub proof fn new_state_is_valid() {
  claim State.new().is_valid() and State.new().has_own_numbers()
}
