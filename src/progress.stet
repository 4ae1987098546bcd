// Proves that a student's marks get finished, whatever anyone submits. Nothing calls this code. It
// makes the daemon's own changes to a State, in any order that the workers and clients could.
part of state

// One student, `me`, in a class where anyone on the roster may submit. The night begins at
// `start`, and the clock may then show any later time, in any order.
pub data Night { me: Text, roster: List<Text>, workers: Size, deadline: Moment, start: Moment }
  where workers >= 1

pub type Event =
  | submit(name: Text, receipt: Receipt, plan: Plan)
  | extend(name: Text, extension: Extension, plan: Plan)
  | record(name: Text, outcome: Result)
  | finish(worker: Int)  // The worker ends its turn, if it has one.
  | ask(worker: Int, now: Moment, postponed: List<Number>)  // It then asks for another.

// Anything may happen, except that the student submits on time again or is given an extension,
// either of which can start their wait anew.
spec fn Night.allows(self, event: Event) -> Bool {
  match event {
    :submit(name, receipt, _) => @roster.has(name) and not (name == @me and receipt.is_on_time)
    :extend(name, _, _) => @roster.has(name) and name != @me
    :ask(worker, now, _) => 0 <= worker < @workers and @start <= now
    :record(..) | :finish(_) => true
  }
}

// A stretch is any number of events, during which every worker asks for a turn at least once.
spec fn Night.is_stretch(self, events: [Event]) -> Bool {
  events.all(event => @allows(event)) and every worker in 0..@workers {
    any event in events { event is :ask(asker, _, _) and asker == worker }
  }
}

// A long test may wait for one of each student's, and each of those for a round of quick turns.
spec fn stretches_per_check(students: Int) -> Int { 2 * students * (students + 1) + students + 3 }

spec fn State.suits(self, night: Night) -> Bool {
  are_enrolled = every name: Text { @students.row(name) is none or night.roster.has(name) }
  are_workers = every worker: Int { @turns.row(worker) is none or 0 <= worker < night.workers }
  @is_valid() and are_enrolled and are_workers
}

// Whether the student's work has failed a quick check, and the night began by their deadline.
spec fn State.may_skip(self, night: Night) -> Bool {
  @row(night.me).is_broken()
    and @row(night.me).can_resubmit(Timing { now: night.start, deadline: night.deadline })
}

pub fn marks_get_finished(edit state: State, night: Night, stretches: [List<Event>]) {
  proved require state.suits(night)
  proved require every events in stretches { night.is_stretch(events) }

  // After enough stretches, the snapshot that counted still does, and has every result, unless it
  // failed a quick check while the student could still replace it.
  claim if (old state).row(night.me).marked is some(was) {
    if stretches.size >= was.plan.total * stretches_per_check(night.roster.size) {
      state.row(night.me).marked is some(now)
        and now.receipt == was.receipt
        and (now.results.size == was.plan.total or state.may_skip(night))
    }
  }

  for done, events in stretches {
    invariant state.suits(night) and keeps_snapshot(old state, state, night.me)
    invariant state.may_skip(night)
      or state.distance(night.roster, night.me)
        <= max((old state).distance(night.roster, night.me) - done, 0)

    state.play_stretch(night, events)
  }
}

// ## Each stretch brings the marks closer

spec fn keeps_snapshot(before: State, after: State, me: Str) -> Bool {
  (was, now) = (before.row(me).marked, after.row(me).marked)
  now?.receipt == was?.receipt and now?.plan == was?.plan
}

// Whether the student gets closer to their marks when this worker next asks for a turn.
spec fn State.waits_for(self, worker: Int, me: Str) -> Bool {
  line = @line_of(me)
  if @row(me).is_running(line) { return @serves(worker, me, line) }
  not @has_running(line) or @turns.row(worker)?.line == line
}

spec fn gains(before: State, after: State, night: Night) -> Bool {
  after.may_skip(night)
    or after.distance(night.roster, night.me) < max(before.distance(night.roster, night.me), 1)
}

// The student has gained, or is as far as they were and waits for the same workers.
spec fn loses_nothing(before: State, after: State, night: Night) -> Bool {
  (after.may_skip(night)
      or after.distance(night.roster, night.me) <= before.distance(night.roster, night.me))
    and keeps_snapshot(before, after, night.me)
    and (after.may_skip(night) or not before.may_skip(night))
    and (gains(before, after, night) or every worker: Int {
      if before.waits_for(worker, night.me) { after.waits_for(worker, night.me) }
    })
}

fn State.play_stretch(edit self, night: Night, events: [Event]) {
  proved require @suits(night) and night.is_stretch(events)
  claim @suits(night) and keeps_snapshot(old self, self, night.me) and gains(old self, self, night)
  claim if (old self).may_skip(night) { @may_skip(night) }

  prove any worker in 0..night.workers { @waits_for(worker, night.me) }
  for done, event in events {
    invariant @suits(night) and loses_nothing(old self, self, night)
    invariant gains(old self, self, night) or every i in 0..done {
      if events[i] is :ask(worker, _, _) { not (old self).waits_for(worker, night.me) }
    }

    match event {
      :submit(name, receipt, plan) => @play_submit(night, name, receipt, plan)
      :extend(name, extension, plan) => @play_extend(night, name, extension, plan)
      :record(name, outcome) => @play_record(night, name, outcome)
      :finish(worker) => @play_finish(night, worker)
      :ask(worker, now, postponed) => {
        @play_finish(night, worker)
        @play_start(night, worker, now, postponed)
      }
    }
  }
}

fn State.play_submit(edit self, night: Night, name: Text, receipt: Receipt, plan: Plan) {
  proved require @suits(night) and night.allows(:submit(name, receipt, plan))
  claim @suits(night) and loses_nothing(old self, self, night)

  _ = @submit(name, receipt, plan)
  proof compare(old self, self, night.roster, night.me)
}

fn State.play_extend(edit self, night: Night, name: Text, extension: Extension, plan: Plan) {
  proved require @suits(night) and night.allows(:extend(name, extension, plan))
  claim @suits(night) and loses_nothing(old self, self, night)

  _ = @extend(name, extension, plan) catch _ {}
  proof compare(old self, self, night.roster, night.me)
}

fn State.play_record(edit self, night: Night, name: Str, outcome: Result) {
  proved require @suits(night)
  claim @suits(night) and loses_nothing(old self, self, night)

  @record(name, outcome)
  proof compare(old self, self, night.roster, night.me)
}

// This assumes that a turn of the student's gives a result for its first check. If an event has
// recorded that already, with whatever verdict, it stands. Others' turns may end with none.
fn State.play_finish(edit self, night: Night, worker: Int) {
  proved require @suits(night)
  claim @suits(night) and loses_nothing(old self, self, night) and @turns.row(worker) is none

  turn = @turns.get(worker) else return
  if turn.student == night.me {
    @record(turn.student, Result {
      snapshot: turn.work.receipt.number,
      check: turn.work.first,
      verdict: :passed,
    })
  }

  @end_turn(worker)
  proof compare(old self, self, night.roster, night.me)
}

// Any snapshot may be postponed, except the student's own that counts, whose turns give results.
fn State.play_start(edit self, night: Night, worker: Int, now: Moment, failed: List<Number>) {
  proved require @suits(night)
    and night.allows(:ask(worker, now, failed))
    and @turns.row(worker) is none
  claim @suits(night) and loses_nothing(old self, self, night)
  claim if (old self).waits_for(worker, night.me) { gains(old self, self, night) }

  own = marked_number(@student(night.me))
  postponed = failed.filter(number => number != own)
  _ = @start_turn(worker, night.workers, Timing { now, deadline: night.deadline }, postponed)
  proof if not @may_skip(night) { compare(old self, self, night.roster, night.me) }
}
