// The saved state, and the rules that every change to it has to follow.
part validity, progress, distance

import server/saved_state
import server/store
import ./assignment { Scheme }
import ./rotation { Line, Standing, Ticket }
import ./run { Number, Plan, Receipt, Result, Run }
import ./student { Extension, Place, Student, Timing, Work, is_crowded_out, is_recorded }

pub type State {
  pub scheme: Scheme? = none,  // none until the first start
  pub readonly students: store.Table<Text, Student> = store.Table(),
  pub readonly last_number: Size = 0,             // the highest number on a receipt
  turns: store.Table<Int, Turn> = store.Table(),  // what each worker is doing
  next_ticket: Ticket = 0,
  round: Size = 0,     // how many long tests have begun
  regrades: Size = 0,  // how often the staff have had all the results dropped
}

pub State is store.Tables

pub const database = saved_state.Database<State>.new()

pub fn State.new() -> State { State {} }

pub State is saved_state.Stored {
  fn rules(before: State, after: State, edit tx: saved_state.Tx) {
    marked_is_kept = after.students.all_changes(
      before.students,
      (_, was, now) => marked_number(was) <= marked_number(now),
    )
    kept_marked =
      tx.keeps_rule("only a later on-time snapshot replaces the one that counts", marked_is_kept)
    proved require kept_marked

    runs_are_kept = after.students.all_changes(before.students, (_, was, now) => {
      is_regraded = before.regrades < after.regrades
      (is_kept(was?.marked, now?.marked, is_regraded) or marked_number(was) < marked_number(now))
        and late_is_kept(was, now, is_regraded)
    })

    kept_runs = tx.keeps_rule(
      "a snapshot keeps its receipt until a later one replaces it, and its results until a regrade",
      runs_are_kept,
    )
    proved require kept_runs

    extensions_are_honored = after.students.all_changes(
      before.students,
      (_, was, now) => is_overlooked(was) or not is_overlooked(now),
    )
    kept_extensions =
      tx.keeps_rule("no snapshot that an extension covers is left late", extensions_are_honored)
    proved require kept_extensions

    places_are_fair = after.students.all_changes(before.students, (_, was, now) => {
      is_fair(was?.quick, now?.quick, before.next_ticket, after.next_ticket)
        and is_fair(was?.long, now?.long, before.next_ticket, after.next_ticket)
    })

    kept_places = tx.keeps_rule(
      "a student who is waiting keeps their place, and a new place is at the back",
      places_are_fair and before.next_ticket <= after.next_ticket,
    )
    proved require kept_places

    if not tx.skips_proof {
      proved require if before.is_valid() { after.is_valid() }
    }
  }
}

fn marked_number(student: Student?) -> Int { student?.marked?.receipt.number else 0 }

fn late_is_kept(was: Student?, now: Student?, is_regraded: Bool) -> Bool {
  earlier = was else return true
  later = now else return earlier.late.is_empty()
  earlier.late.all(run => {
    later.late.any(kept => is_kept(run, kept, is_regraded))
      or now_counts(run, later.marked)
      or run.receipt.number < marked_number(now)
      or is_crowded_out(run.receipt.number, later.late)
  })
}

fn now_counts(late: Run, marked: Run?) -> Bool {
  counted = marked else return false
  counted.receipt == Receipt { ..late.receipt, is_on_time: true }
    and counted.results == late.results
}

fn is_kept(was: Run?, now: Run?, is_regraded: Bool) -> Bool {
  earlier = was else return true
  later = now else return false
  later.receipt == earlier.receipt
    and (is_regraded or (later.plan == earlier.plan and later.results.starts_with(earlier.results)))
}

// Whether one of their late snapshots arrived by the time of their extension.
fn is_overlooked(row: Student?) -> Bool {
  student = row else return false
  student.extension is some(until) and student.late.any(run => run.receipt.received <= until)
}

// The tickets from `first_new` up to `end_new` are those that the change has issued.
fn is_fair(was: Place?, now: Place?, first_new: Ticket, end_new: Ticket) -> Bool {
  if was is some(waiting) and not waiting.is_running { return now?.ticket == waiting.ticket }
  place = now else return true
  was?.ticket == place.ticket or first_new <= place.ticket < end_new
}

pub fn State.student(self, name: Str) -> Student { @students.get(name) else Student.new() }

// A claim's version of `student`.
pub spec fn State.row(self, name: Str) -> Student { @students.row(name) else Student.new() }

fn State.new_ticket(edit self) -> Ticket {
  @next_ticket += 1
  @next_ticket - 1
}

// ## Snapshots

// Whether the snapshot is some student's last on-time one, or a late one that they keep.
pub spec fn State.needs(self, number: Int) -> Bool {
  any name: Text { @row(name).holds(number) }
}

// No two students have the same snapshot, and every number above `last_number` is free.
pub spec fn State.has_own_numbers(self) -> Bool {
  every name: Text {
    every number: Number {
      if @row(name).holds(number) {
        number <= @last_number
          and every other: Text { other == name or not @row(other).holds(number) }
      }
    }
  }
}

// Returns the snapshots that are outdated now, which may include this one.
pub fn State.submit(edit self, name: Str, receipt: Receipt, plan: Plan) -> List<Number> {
  // The receipt reaches that student's row, unless one that arrived later has outdated it.
  claim if (old self).row(name).outdates(receipt) {
    identical(@row(name), (old self).row(name))
  } else if receipt.is_on_time {
    @row(name).marked == Run(receipt, plan)
  } else {
    (@row(name).late.has(Run(receipt, plan)) or is_crowded_out(receipt.number, @row(name).late))
      and @row(name).marked == (old self).row(name).marked
  }

  claim @students.differs_only_at(old @students, name)

  // A late snapshot goes only if a later one is on time, or if it's crowded out.
  claim every run in (old self).row(name).late {
    @row(name).late.has(run)
      or run.receipt.number < marked_number(@row(name))
      or is_crowded_out(run.receipt.number, @row(name).late)
  }

  // It hands back just the snapshots that this student has no more use for.
  claim every number: Number {
    result.has(number)
      == ((number == receipt.number or (old self).row(name).holds(number))
        and not @row(name).holds(number))
  }

  // Nobody else needs them either, so long as each receipt has a new number.
  claim if (old self).has_own_numbers() and not (old self).needs(receipt.number) {
    @has_own_numbers() and every number in result { not @needs(number) }
  }

  claim if (old self).is_valid() { @is_valid() }

  var student = @student(name)
  had = student.snapshots() + [receipt.number]
  student.submit(receipt, plan, @new_ticket())
  kept = student.snapshots()
  prove every number: Number {
    if student.holds(number) {
      number == receipt.number or (old self).row(name).holds(number)
    }
  }

  @students.put(name, student)
  @last_number = max(@last_number, receipt.number)
  had.filter(number => not kept.has(number))
}

// Returns the snapshots that are outdated now.
pub fn State.extend(edit self, name: Str, extension: Extension, plan: Plan) -> List<Number> {
  // It changes no other student's row, and a refusal changes nobody's.
  claim @students.differs_only_at(old @students, name)
  claim if fails {
    identical(@row(name), (old self).row(name))
  } else {
    @row(name).extension == extension.until
  }

  // The last late snapshot that it covers is the one that counts.
  claim every at, run in (old self).row(name).late {
    if succeeds and (old self).row(name).is_last_covered(at, extension.until) {
      @row(name).marked == run.made_on_time(plan)
    }
  }

  // A late snapshot goes only if it now counts, or a later one does.
  claim every run in (old self).row(name).late {
    @row(name).late.has(run)
      or now_counts(run, @row(name).marked)
      or run.receipt.number < marked_number(@row(name))
  }

  // Without `may_replace`, nobody loses the snapshot that counts, or its results.
  claim if (old self).row(name).marked is some(counted) and not extension.may_replace {
    @row(name).marked == counted
  }

  // The student gets ahead of nobody who was in a line.
  claim if (old self).is_valid() {
    every other: Text {
      every line: Line {
        if @is_ahead(name, other, line) { (old self).is_ahead(name, other, line) }
      }
    }
  }

  // It hands back just the snapshots that this student has no more use for, and nor has anyone.
  claim if succeeds {
    every number: Number {
      result.has(number) == ((old self).row(name).holds(number) and not @row(name).holds(number))
    }
  }

  claim if succeeds and (old self).has_own_numbers() {
    @has_own_numbers() and every number in result { not @needs(number) }
  }

  claim if (old self).is_valid() { @is_valid() }

  var student = @student(name)
  had = student.snapshots()
  student.extend(extension, plan, @new_ticket())
  kept = student.snapshots()
  @students.put(name, student)
  had.filter(number => not kept.has(number))
}

spec fn State.is_ahead(self, name: Str, other: Str, line: Line) -> Bool {
  @row(name).place(line) is some(own)
    and @row(other).place(line) is some(theirs)
    and own.ticket <= theirs.ticket
    and name != other
}

pub fn State.snapshots(self) -> List<Number> {
  claim every number: Number { result.has(number) == @needs(number) }

  // It goes by their names, since a list of the rows would copy all that's saved.
  names = @students.all().keys()
  var numbers = List<Number>()
  for done, name in names {
    invariant every number: Number {
      numbers.has(number) == any earlier in names[..done] { @row(earlier).holds(number) }
    }

    numbers.append(@student(name).snapshots())
  }

  numbers
}

// ## Turns

pub data Turn { student: Text, line: Line, work: Work }

spec fn State.has_ready(self, line: Line, timing: Timing, postponed: [Number]) -> Bool {
  any name: Text { @row(name).is_ready(line, timing, postponed) }
}

spec fn State.has_running(self, line: Line) -> Bool {
  any name: Text { @row(name).is_running(line) }
}

// Whether the student is ready in this line, and nobody who is ready has an earlier ticket.
spec fn State.is_front(self, name: Str, line: Line, timing: Timing, postponed: [Number]) -> Bool {
  @row(name).is_ready(line, timing, postponed) and every other: Text {
    if @row(other).is_ready(line, timing, postponed) {
      @row(name).ticket(line) <= @row(other).ticket(line)
    }
  }
}

pub spec fn State.current_round(self) -> Size { @round }

// Whether they've had one since the last long test began.
spec fn State.had_quick_turn(self, name: Str) -> Bool { @row(name).last_quick_round() == @round }

pub fn State.standings(self, timing: Timing, postponed: [Number]) -> List<Standing> {
  // Everyone is listed once, as their saved row has them.
  claim result.size == @students.entries().size
  claim every i, (name, student) in @students.entries() {
    result[i] == student.standing(name, @round, timing, postponed)
  }

  var class = List<Standing>()
  for row in @students.all() {
    invariant class.size + _rest.rows_left().size() == @students.entries().size
    invariant every i, (name, _) in @students.entries() {
      _rest.rows_left().has(name) == (class.size <= i)
    }

    invariant every i, (name, student) in @students.entries() {
      if i < class.size {
        class[i] == student.standing(name, @round, timing, postponed)
      }
    }

    class.push(row.value().standing(row.key(), @round, timing, postponed))
  }

  class
}

pub fn State.can_start_turn(self, workers: Int, timing: Timing, postponed: [Number]) -> Bool {
  rotation.next(@standings(timing, postponed), workers) is not none
}

// The earliest deadline that hasn't passed. Until it does, time alone gives nobody a turn.
pub fn State.next_deadline(self, timing: Timing) -> Moment? {
  if timing.now <= timing.deadline { return timing.deadline }
  var extensions = List<Moment>()
  for row in @students.all() {
    if row.value().extension is some(until) and timing.now <= until { extensions.push(until) }
  }

  extensions.min()
}

// A worker that already has a turn gets the same one, so this is safe to repeat.
pub fn State.start_turn(
  edit self,
  worker: Int,
  workers: Int,
  timing: Timing,
  postponed: [Number],
) -> Turn? {
  spec is_free = (old @turns).row(worker) is none
  claim result == @turns.row(worker) and @turns.differs_only_at(old @turns, worker)
  claim if is_free {
    (result is not none) == (old self).can_start_turn(workers, timing, postponed)
  }

  claim if not is_free or result is none { identical(self, old self) }

  // A new turn is the one that the rotation chose, and is for that student's next checks.
  claim if is_free and result is some(turn) {
    rotation.next((old self).standings(timing, postponed), workers) is some(choice)
      and turn.student == (old self).standings(timing, postponed)[choice.index].name
      and turn.line == choice.line
      and turn.work == (old self).row(turn.student).next_work(turn.line)
  }

  // No long test begins on broken work while its student can still replace it.
  claim if is_free and result is some(turn) and turn.line is :long {
    not ((old self).row(turn.student).is_broken()
      and (old self).row(turn.student).can_resubmit(timing))
  }

  // Nobody who was ready is passed over, and nobody else's row changes.
  claim if is_free and result is some(turn) {
    (old self).is_front(turn.student, turn.line, timing, postponed)
      and @row(turn.student).is_running(turn.line)
      and @students.differs_only_at(old @students, turn.student)
  }

  // Quick checks go first, unless the student at their front has had a turn in this round.
  claim if is_free and (old self).has_ready(:quick, timing, postponed) {
    result is some(turn)
      and (turn.line is :quick or any name: Text {
        (old self).is_front(name, :quick, timing, postponed) and (old self).had_quick_turn(name)
      })
  }

  // Nobody gets a second one while the long tests are at a standstill.
  claim if is_free
      and (old self).has_ready(:long, timing, postponed)
      and not (old self).has_running(:long) {
    result is some(turn) and (turn.line is :long or not (old self).had_quick_turn(turn.student))
  }

  // A quick turn is counted in this round, and a long one begins the next.
  claim if is_free and result is some(turn) {
    match turn.line {
      :quick => @round == old @round and @had_quick_turn(turn.student)
      :long => @round == old @round + 1
    }
  }

  claim if (old self).is_valid() { @is_valid() }
  claim if (old self).has_own_numbers() { @has_own_numbers() }

  if @turns.get(worker) is some(started) { return started }
  class = @standings(timing, postponed)
  prove every standing in class {
    standing == @row(standing.name).standing(standing.name, @round, timing, postponed)
  }

  prove @has_running(:long) or class.count(standing => standing.long is :running) == 0
  prove every i in 0..class.size {
    if rotation.is_front(class, :quick, i) { @is_front(class[i].name, :quick, timing, postponed) }
  }

  choice = try rotation.next(class, workers)
  name = class[choice.index].name
  var student = @student(name)
  work = student.start_turn(choice.line, @round)
  @students.put(name, student)
  if choice.line is :long { @round += 1 }
  turn = Turn { student: name, line: choice.line, work }
  @turns.insert(worker, turn)
  turn
}

// Whether a later snapshot has taken over from the turn's, so that there's no point in going on.
pub fn State.is_outdated(self, turn: Turn) -> Bool {
  not @student(turn.student).is_grading(turn.work.receipt.number)
}

pub fn State.record(edit self, name: Str, outcome: Result) {
  // The result reaches that student's row, and nothing else changes.
  claim is_recorded((old self).row(name).marked, @row(name).marked, outcome)
  claim if (old self).row(name).marked?.receipt.number != outcome.snapshot {
    is_recorded((old self).row(name).practice(), @row(name).practice(), outcome)
  }

  claim @students.differs_only_at(old @students, name)

  claim if (old self).is_valid() { @is_valid() }
  claim if (old self).has_own_numbers() { @has_own_numbers() }

  var student = @student(name)
  if student.record(outcome) { @students.put(name, student) }
}

// It does nothing if the turn has already ended, so this is safe to repeat.
pub fn State.end_turn(edit self, worker: Int) {
  // After a turn, the student is out of that line or at the back of it.
  claim if (old @turns).row(worker) is some(ended) {
    @students.row(ended.student) is some(served)
      and (served.place(ended.line) is none
        or served.place(ended.line) == Place { ticket: old @next_ticket })
  }

  claim if (old self).is_valid() { @is_valid() }
  claim if (old self).has_own_numbers() { @has_own_numbers() }

  turn = @turns.get(worker) else return
  @turns.remove(worker)
  var student = @student(turn.student)
  if student.place(turn.line)?.is_running != true { panic("a student with a turn is running") }
  student.end_turn(turn.line, @new_ticket())
  @students.put(turn.student, student)
}

pub fn State.resume(edit self) {
  claim every worker: Int { @turns.row(worker) is none }
  claim if (old self).is_valid() { @is_valid() }
  claim if (old self).has_own_numbers() { @has_own_numbers() }

  @turns.clear()
  names = @students.all().keys()
  for done, name in names {
    invariant if (old self).has_valid_counters() { @has_valid_counters() }
    invariant every other: Text { identical(@row(other).late, (old self).row(other).late) }
    invariant every other in names[done..] { identical(@row(other), (old self).row(other)) }
    invariant every other: Text {
      if @row(other).is_running(:quick) or @row(other).is_running(:long) {
        names[done..].has(other)
      }
    }

    // A row that's updated is saved again, with all its output.
    if @student(name).has_running_turn() { _ = @students.update(name, student => student.resume()) }
  }
}

spec fn has_same_receipts(was: [Run], now: [Run]) -> Bool {
  was.size == now.size and every i, run in was { run.receipt == now[i].receipt }
}

pub fn State.regrade(edit self, plan: Plan) {
  claim if (old self).is_valid() { @is_valid() }
  claim if (old self).has_own_numbers() { @has_own_numbers() }

  @regrades += 1
  for name in @students.all().keys() {
    invariant if (old self).is_valid() { @is_valid() }
    invariant every other: Text {
      has_same_receipts((old self).row(other).late, @row(other).late)
    }

    ticket = @new_ticket()
    _ = @students.update(name, student => student.regrade(plan, ticket))
  }
}
