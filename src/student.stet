// One student's snapshots, and their places in the two lines. Other modules can't write these
// fields, so the claims here hold for the whole daemon.
import server/store
import ./rotation { Line, Position, Standing, Ticket }
import ./run { Number, Plan, Receipt, Result, Run, is_on_time }

// A place belongs to the student and not to a snapshot, which is why resubmitting can't move it. It
// lasts until the turn is over, so a turn that a crash interrupts is still first in line.
pub data Place { ticket: Ticket, is_running: Bool = false }

// How many late snapshots a student keeps, in case an extension makes one of them count.
pub const max_late = 5

pub type Student {
  pub readonly marked: Run? = none,   // the last on-time snapshot
  pub readonly late: List<Run> = [],  // the late ones that are kept, oldest first
  pub readonly quick: Place? = none,
  pub readonly long: Place? = none,
  quick_round: Size? = none,  // the round of their last quick turn
  pub readonly extension: Moment? = none,
}
  claim if @marked is some(run) { run.receipt.is_on_time }
  claim every run in @late { not run.receipt.is_on_time }
  claim @late.size <= max_late

  // The late ones arrived after the one that counts, and are in order of arrival.
  claim every run in @late { (@marked?.receipt.number else 0) < run.receipt.number }
  // allow(slow-guard): there are at most five
  claim every i, run in @late {
    every j in 0..i { @late[j].receipt.number < run.receipt.number }
  }

  // Whoever still needs a check has a place in line for it.
  claim if @marked is some(run) and run.results.size < run.plan.quick { @quick is not none }
  claim if @marked is some(run) and run.results.size < run.plan.total { @long is not none }
  claim if @late.last() is some(run) and run.results.size < run.plan.quick { @quick is not none }

pub Student is store.Row {
  version = 2

  fn upgrade(take old: StudentV1) -> Student {
    Student {
      marked: old.marked,
      late: if old.late is some(run) { [run] } else { [] },
      quick: old.quick,
      long: old.long,
      quick_round: old.quick_round,
    }
  }
}

// A Student as it was saved when only the last late snapshot was kept.
type StudentV1 {
  marked: Run? = none,
  late: Run? = none,
  quick: Place? = none,
  long: Place? = none,
  quick_round: Size? = none,
}
  claim if @marked is some(run) { run.receipt.is_on_time }
  claim if @late is some(run) { not run.receipt.is_on_time }
  claim if @late is some(run) { (@marked?.receipt.number else 0) < run.receipt.number }
  claim if @marked is some(run) and run.results.size < run.plan.quick { @quick is not none }
  claim if @marked is some(run) and run.results.size < run.plan.total { @long is not none }
  claim if @late is some(run) and run.results.size < run.plan.quick { @quick is not none }

pub StudentV1 is store.Row

pub fn Student.new() -> Student { Student {} }

pub spec fn Student.holds(self, number: Int) -> Bool {
  (@marked is some(counted) and counted.receipt.number == number)
    or any run in @late { run.receipt.number == number }
}

// The numbers of the snapshots that have to be kept.
pub fn Student.snapshots(self) -> List<Number> {
  claim every number: Number { result.has(number) == @holds(number) }

  numbers = @late.map(run => run.receipt.number)
  if @marked is some(counted) { [counted.receipt.number] + numbers } else { numbers }
}

// Of the late snapshots, only the latest gets checks.
pub fn Student.practice(self) -> read Run? { @late.last() }

pub fn Student.is_grading(self, number: Number) -> Bool {
  @marked?.receipt.number == number or @practice()?.receipt.number == number
}

pub fn Student.place(self, line: Line) -> Place? {
  match line {
    :quick => @quick
    :long => @long
  }
}

// Whether `now` has each place that `was` had, and any new place has `ticket`.
pub spec fn keeps_places(was: Student, now: Student, ticket: Ticket) -> Bool {
  every line: Line {
    if was.place(line) is some(had) {
      now.place(line) == had
    } else {
      now.place(line) is none or now.place(line) == Place { ticket }
    }
  }
}

// ## Submissions and results

// Whether an on-time snapshot that arrived later outdates this one.
pub spec fn Student.outdates(self, receipt: Receipt) -> Bool {
  receipt.number <= (@marked?.receipt.number else 0)
}

// Whether there's no room for this snapshot, between the earliest that are kept and the latest.
pub fn is_crowded_out(number: Number, late: [Run]) -> Bool {
  late.size == max_late
    and late[max_late - 2].receipt.number < number < late[max_late - 1].receipt.number
}

// `ticket` is used only in a line where the student has no place. Two submissions can be saved in
// another order than they arrived in, so their numbers decide which is the last.
pub fn Student.submit(edit self, receipt: Receipt, plan: Plan, ticket: Ticket) {
  // A late submission never displaces the one that counts, its results or its place.
  claim if not receipt.is_on_time { identical(@marked, old @marked) and @long == old @long }

  // Of the on-time submissions, the last to arrive counts, and it starts with no results.
  claim if receipt.is_on_time and (old @marked?.receipt.number else 0) < receipt.number {
    @marked is some(run) and run.receipt == receipt and run.plan == plan and run.results.is_empty()
  } else {
    identical(@marked, old @marked)
  }

  // That drops the late ones before it, and no others.
  claim if receipt.is_on_time {
    @late == (old @late).filter(run => receipt.number < run.receipt.number)
  }

  // A late one is kept with those that were there, unless one of them is crowded out.
  claim if not receipt.is_on_time and not (old self).outdates(receipt) {
    every run: Run {
      @late.has(run)
        == (((old @late).has(run) or run == Run(receipt, plan))
          and not is_crowded_out(run.receipt.number, @late))
    }
  }

  claim if (old self).outdates(receipt) { identical(self, old self) }

  // Resubmitting neither loses a place nor makes a second turn look like a first.
  claim keeps_places(old self, self, ticket)
  claim @quick_round == old @quick_round and @extension == old @extension

  if @marked is some(counted) and receipt.number <= counted.receipt.number { return }
  if @late.any(run => run.receipt.number == receipt.number) {
    panic("each receipt's number is new")
  }

  if receipt.is_on_time {
    @marked = Run(receipt, plan)
    @long = @long else Place { ticket }
    @late.retain(run => receipt.number < run.receipt.number)
  } else {
    keep_late(edit @late, Run(receipt, plan))
    if @late.last()?.receipt != receipt { return }
  }

  @quick = @quick else Place { ticket }
}

// With one too many, the last but one goes, so that the earliest ones and the latest stay.
fn keep_late(edit late: List<Run>, take new: Run) {
  at = late.find_where(run => new.receipt.number < run.receipt.number) else late.size
  late.insert(at, new)
  if late.size > max_late { _ = late.remove(max_late - 1) }
}

// Whether `now` is `was` with the result added, if it was waiting for it, and otherwise unchanged.
pub spec fn is_recorded(was: Run?, now: Run?, outcome: Result) -> Bool {
  if was is some(earlier) and earlier.awaits(outcome.snapshot, outcome.check) {
    now is some(later)
      and later.receipt == earlier.receipt
      and later.plan == earlier.plan
      and later.results == earlier.results + [outcome]
  } else {
    identical(now, was)
  }
}

// Returns false, and drops the result, if its snapshot is no longer being graded.
pub fn Student.record(edit self, outcome: Result) -> Bool {
  // A result is kept by the snapshot that's waiting for it, and by no other.
  claim is_recorded(old @marked, @marked, outcome)
  claim if identical(@marked, old @marked) {
    is_recorded((old self).practice(), @practice(), outcome)
  } else {
    identical(@late, old @late)
  }

  claim @late.size == old @late.size and every i in 0..@late.size - 1 { @late[i] == (old @late)[i] }
  claim result or identical(self, old self)
  claim @quick == old @quick and @long == old @long and @quick_round == old @quick_round

  if edit @marked is some(run) and run.record(outcome) { return true }
  edit practice = @late.last() else return false
  practice.record(outcome)
}

// Drops every result, so that the snapshots are graded again from their first check.
pub fn Student.regrade(edit self, plan: Plan, ticket: Ticket) {
  claim @marked?.receipt == old @marked?.receipt and @late.size == old @late.size
  claim if @marked is some(run) { run.plan == plan and run.results.is_empty() }
  claim every i, run in @late {
    run.receipt == (old @late)[i].receipt
      and run.plan.total == plan.quick
      and run.results.is_empty()
  }

  if @marked is some(run) {
    @marked = Run(run.receipt, plan)
    @quick = @quick else Place { ticket }
    @long = @long else Place { ticket }
  }

  if not @late.is_empty() {
    @late = @late.map(run => Run(run.receipt, plan))
    @quick = @quick else Place { ticket }
  }
}

// ## Extensions

// What the staff ask for. With no time, it removes the student's extension.
pub data Extension { until: Moment?, may_replace: Bool = false }

// An extension was refused, since it would have put one snapshot in another's place.
pub data WouldReplace { marked: Number, late: Number }

pub fn Student.deadline(self, assignment_deadline: Moment) -> Moment {
  claim result == assignment_deadline or result == @extension
  claim result >= assignment_deadline and result >= (@extension else result)

  max(@extension else assignment_deadline, assignment_deadline)
}

// Whether this is the last of the late snapshots that were received by `until`.
pub spec fn Student.is_last_covered(self, at: Int, until: Moment?) -> Bool {
  until is some(time)
    and 0 <= at < @late.size
    and @late[at].receipt.received <= time
    and every later in at + 1..@late.size { @late[later].receipt.received > time }
}

// `ticket` is used only in a line that the student now needs, and where they have no place.
pub fn Student.extend(edit self, extension: Extension, plan: Plan, ticket: Ticket) {
  spec covers_some =
    extension.until is some(time) and (old @late).any(run => run.receipt.received <= time)

  // A snapshot that counts is replaced only on request, and a refusal changes nothing.
  claim fails == (covers_some and old @marked is not none and not extension.may_replace)
  claim if fails { identical(self, old self) } else { @extension == extension.until }
  claim if not covers_some {
    identical(self, Student { ..old self, extension: extension.until })
  }

  // The last one that's covered counts, as it was. Those before it go, and those after it stay.
  claim every at, was in old @late {
    if succeeds and (old self).is_last_covered(at, extension.until) {
      @marked == was.made_on_time(plan) and @late == (old @late)[at + 1..]
    }
  }

  claim keeps_places(old self, self, ticket)
  claim @quick_round == old @quick_round

  if extension.until is some(until)
      and @late.find_last_where(run => is_on_time(run.receipt.received, until)) is some(at) {
    if @marked is some(counted) and not extension.may_replace {
      fail WouldReplace { marked: counted.receipt.number, late: @late[at].receipt.number }
    }

    run = @late[at].made_on_time(plan)
    if not run.has_quick_results() { @quick = @quick else Place { ticket } }
    if not run.is_complete() { @long = @long else Place { ticket } }
    @marked = run
    @late.remove_range(0, at + 1)
  }

  @extension = extension.until
}

// ## Skipping long tests

// The time, and the assignment's deadline.
pub data Timing { now: Moment, deadline: Moment }

// Whether the snapshot that counts has all its quick results, and one of them isn't a pass.
pub spec fn Student.is_broken(self) -> Bool {
  @marked is some(run)
    and run.plan.quick <= run.results.size
    and any check in 0..run.plan.quick { run.results[check].verdict != :passed }
}

// Whether something that they submitted now would be on time.
pub spec fn Student.can_resubmit(self, timing: Timing) -> Bool {
  timing.now <= timing.deadline or (@extension is some(until) and timing.now <= until)
}

// Work that failed a quick check gets no long tests while its student can still replace it. After
// their deadline it's their last on-time snapshot, which is owed every check.
pub fn Student.is_skipping(self, timing: Timing) -> Bool {
  claim result
    == (@is_broken()
      and @can_resubmit(timing)
      and @long?.is_running == false
      and @marked?.results.size != @marked?.plan.total)

  run = @marked else return false
  run.has_quick_results()
    and run.has_failed_quick_check()
    and not run.is_complete()
    and @long?.is_running == false
    and is_on_time(timing.now, @deadline(timing.deadline))
}

// ## Turns

// The checks from `first` up to `end`, on one snapshot.
pub data Work { receipt: Receipt, first: Size, end: Size }

// A quick turn runs all of a snapshot's quick checks, and a long turn runs one test.
pub fn Student.next_work(self, line: Line) -> Work? {
  // The snapshot that counts has a next check until it has had them all, and a late one can't get
  // in front of it.
  claim if @marked is some(run) and run.results.size < run.plan.total {
    if (line is :quick) == (run.results.size < run.plan.quick) {
      result is some(work)
        and work.receipt == run.receipt
        and work.first == run.results.size
        and work.first < work.end <= run.plan.total
    }
  }

  // After those quick checks, the latest late snapshot gets its own.
  claim if line is :quick and @marked?.has_quick_results() != false {
    if @practice() is some(run) and run.results.size < run.plan.quick {
      result == Work { receipt: run.receipt, first: run.results.size, end: run.plan.quick }
    } else {
      result == @empty_turn()
    }
  }

  // A long turn is one test, of a snapshot that counts and has had all its quick checks. No long
  // test gets into a quick turn.
  claim if result is some(work) {
    match line {
      :quick =>
        work.end == 0 or work.end == @marked?.plan.quick or work.end == @practice()?.plan.quick
      :long => @marked is some(run)
        and work.receipt == run.receipt
        and run.plan.quick <= run.results.size == work.first
        and work.end == work.first + 1
    }
  }

  match line {
    :quick => quick_work(@marked) else quick_work(@practice()) else @empty_turn()
    :long => {
      run = try @marked
      if not run.has_quick_results() or run.is_complete() { return none }
      Work { receipt: run.receipt, first: run.results.size, end: run.results.size + 1 }
    }
  }
}

fn quick_work(maybe_run: Run?) -> Work? {
  run = try maybe_run
  if run.has_quick_results() { return none }
  Work { receipt: run.receipt, first: run.results.size, end: run.plan.quick }
}

// An extension can replace the snapshot that a student was waiting for with one that has its quick
// results. They keep their place, so it takes a turn with no checks to get them out of the line.
fn Student.empty_turn(self) -> Work? {
  claim if result is some(work) { work.first == work.end == 0 and @quick?.is_running == false }

  if @quick?.is_running != false { return none }
  Work { receipt: (try @marked).receipt, first: 0, end: 0 }
}

spec fn Student.is_waiting_with_work(self, line: Line) -> Bool {
  @place(line)?.is_running == false and @next_work(line) is not none
}

// Whether their next check in this line is on one of the `postponed` snapshots, which the machine
// has just failed to grade.
pub fn Student.is_postponed(self, line: Line, postponed: [Number]) -> Bool {
  @next_work(line) is some(work) and postponed.has(work.receipt.number)
}

// Whether they're waiting in this line, with work that could start now.
pub spec fn Student.is_ready(self, line: Line, timing: Timing, postponed: [Number]) -> Bool {
  @is_waiting_with_work(line)
    and not (line is :long and @is_skipping(timing))
    and not @is_postponed(line, postponed)
}

pub spec fn Student.is_running(self, line: Line) -> Bool { @place(line)?.is_running == true }
pub spec fn Student.ticket(self, line: Line) -> Int { @place(line)?.ticket else 0 }
pub spec fn Student.last_quick_round(self) -> Size? { @quick_round }

// A round of the quick line lasts from the start of one long test to the start of the next.
pub fn Student.standing(
  self,
  name: Str,
  round: Size,
  timing: Timing,
  postponed: [Number],
) -> Standing {
  // Until the snapshot that counts has had every check, its student is ready or is being served,
  // unless it's postponed, or is broken and they can still replace it.
  claim if @marked is some(run) and run.results.size < run.plan.total {
    result.quick is :ready(_) | :running
      or result.long is :ready(_) | :running
      or postponed.has(run.receipt.number)
      or (@is_broken() and @can_resubmit(timing) and result.long is :held(_))
  }

  // So is a student whose latest late snapshot hasn't had its quick checks, unless one of their own
  // is postponed.
  claim if @practice() is some(run) and run.results.size < run.plan.quick {
    result.quick is :ready(_) | :running or any number in postponed { @holds(number) }
  }

  claim result.name == name and result.had_quick_turn == (@quick_round == round)
  claim every line: Line {
    match result.position(line) {
      :absent => @place(line) is none
      :held(ticket) => @place(line) == Place { ticket } and not @is_ready(line, timing, postponed)
      :ready(ticket) => @place(line) == Place { ticket } and @is_ready(line, timing, postponed)
      :running => @is_running(line)
    }
  }

  Standing {
    name,
    quick: @position(:quick, timing, postponed),
    long: @position(:long, timing, postponed),
    had_quick_turn: @quick_round == round,
  }
}

fn Student.position(self, line: Line, timing: Timing, postponed: [Number]) -> Position {
  place = @place(line) else return :absent
  if place.is_running { return :running }
  is_held = @next_work(line) is none
    or (line is :long and @is_skipping(timing))
    or @is_postponed(line, postponed)
  if is_held { :held(place.ticket) } else { :ready(place.ticket) }
}

pub fn Student.start_turn(edit self, line: Line, round: Size) -> Work {
  proved require @is_waiting_with_work(line)
  claim result == (old self).next_work(line)
  claim identical(@marked, old @marked) and identical(@late, old @late)
  claim @is_running(line) and @ticket(line) == (old self).ticket(line)
  claim match line {
    :quick => @long == old @long and @quick_round == round
    :long => @quick == old @quick and @quick_round == old @quick_round
  }

  work = @next_work(line) else panic("only a student who is ready gets a turn")
  had = @place(line) else panic("a student who is ready has a place")
  match line {
    :quick => (@quick, @quick_round) = (Place { ..had, is_running: true }, round)
    :long => @long = Place { ..had, is_running: true }
  }

  work
}

// However the turn went, the student gives up that place. If they need another, it has `ticket`.
pub fn Student.end_turn(edit self, line: Line, ticket: Ticket) {
  claim @place(line) is none or @place(line) == Place { ticket }
  claim identical(@marked, old @marked)

  needs_turn = match line {
    :quick => @next_work(:quick) is not none
    :long => @marked is some(run) and not run.is_complete()
  }

  edit place = if line is :quick { @quick } else { @long }
  place = if needs_turn { Place { ticket } } else { none }
}

pub fn Student.has_running_turn(self) -> Bool {
  @quick?.is_running == true or @long?.is_running == true
}

// After a restart nothing is running, and an interrupted turn waits in the place that it had.
pub fn Student.resume(edit self) {
  claim identical(@marked, old @marked) and identical(@late, old @late)
  claim every line: Line {
    if @place(line) is some(place) {
      not place.is_running and (old self).place(line)?.ticket == place.ticket
    } else {
      (old self).place(line)?.is_running != false
    }
  }

  if @quick is some(place) and place.is_running { @end_turn(:quick, place.ticket) }
  if @long is some(place) and place.is_running { @end_turn(:long, place.ticket) }
}
