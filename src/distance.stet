// How far a student is from their marks, for the proof in progress.stet. From most to least
// significant, that's their checks left, their stage, the others' lead in their line, and the turns
// that the other line may take first.
part of state

spec fn State.checks_left(self, me: Str) -> Int {
  claim result >= 0

  run = @row(me).marked else return 0
  run.plan.total - run.results.size
}

// The line for the next check of the snapshot that counts.
spec fn State.line_of(self, me: Str) -> Line {
  if @row(me).marked is some(run) and run.results.size < run.plan.quick { :quick } else { :long }
}

spec fn State.is_checking(self, worker: Int, me: Str) -> Bool {
  @serves(worker, me, @line_of(me))
    and @turns.row(worker) is some(turn)
    and @row(me).marked is some(run)
    and run.awaits(turn.work.receipt.number, turn.work.first)
}

// 0 while their next check runs, 1 while they wait, and 2 during a turn that began with other work.
spec fn State.stage(self, me: Str) -> Int {
  if not @row(me).is_running(@line_of(me)) { return 1 }
  if any worker: Int { @is_checking(worker, me) } { 0 } else { 2 }
}

// The steps until `name` is behind them: the start of a turn, and its end.
spec fn State.lead(self, me: Str, name: Str) -> Int {
  place = @row(name).place(@line_of(me)) else return 0
  if place.is_running { return 1 }
  if place.ticket <= @row(me).ticket(@line_of(me)) { 2 } else { 0 }
}

// 1 if `name`, at the front of the quick line, would make the other line go first.
spec fn State.detour(self, me: Str, name: Str) -> Int {
  if @had_quick_turn(name) == (@line_of(me) is :quick) { 1 } else { 0 }
}

spec fn State.leads(self, roster: [Text], me: Str) -> Int {
  claim 0 <= result <= 2 * roster.size

  roster.sum(name => @lead(me, name))
}

spec fn State.detours(self, roster: [Text], me: Str) -> Int {
  claim 0 <= result <= roster.size

  roster.sum(name => @detour(me, name))
}

// The most stretches that their next result can take.
spec fn State.wait(self, roster: [Text], me: Str) -> Int {
  opaque

  claim 1 <= result <= stretches_per_check(roster.size)

  match @stage(me) {
    0 => 1
    1 => 2 + @leads(roster, me) * (roster.size + 1) + @detours(roster, me)
    else => stretches_per_check(roster.size)
  }
}

spec fn State.distance(self, roster: [Text], me: Str) -> Int {
  opaque

  claim 0 <= result <= @checks_left(me) * stretches_per_check(roster.size)
  claim (result == 0) == (@checks_left(me) == 0)

  if @checks_left(me) == 0 { return 0 }
  (@checks_left(me) - 1) * stretches_per_check(roster.size) + @wait(roster, me)
}

// ## Comparing two states

spec fn is_as_far(before: State, after: State, me: Str) -> Bool {
  after.checks_left(me) == before.checks_left(me)
    and after.stage(me) == before.stage(me)
    and (before.stage(me) != 1 or every name: Text {
      after.lead(me, name) == before.lead(me, name)
        and after.detour(me, name) == before.detour(me, name)
    })
}

spec fn has_less_lead(before: State, after: State, roster: [Text], me: Str) -> Bool {
  none_grew = every name in roster { after.lead(me, name) <= before.lead(me, name) }
  none_grew and any name in roster { after.lead(me, name) < before.lead(me, name) }
}

spec fn has_fewer_detours(before: State, after: State, roster: [Text], me: Str) -> Bool {
  none_grew = every name in roster {
    after.lead(me, name) == before.lead(me, name)
      and after.detour(me, name) <= before.detour(me, name)
  }

  none_grew and any name in roster { after.detour(me, name) < before.detour(me, name) }
}

spec fn is_closer(before: State, after: State, roster: [Text], me: Str) -> Bool {
  if after.checks_left(me) != before.checks_left(me) {
    after.checks_left(me) < before.checks_left(me)
  } else if after.stage(me) != 1 or before.stage(me) != 1 {
    after.stage(me) < before.stage(me)
  } else {
    has_less_lead(before, after, roster, me) or has_fewer_detours(before, after, roster, me)
  }
}

proof fn less_lead(before: State, after: State, roster: [Text], me: Str) {
  require has_less_lead(before, after, roster, me)

  claim after.leads(roster, me) < before.leads(roster, me)
}

proof fn closer(before: State, after: State, roster: [Text], me: Str) {
  require before.checks_left(me) > 0 and is_closer(before, after, roster, me)

  claim after.distance(roster, me) < before.distance(roster, me)

  if after.checks_left(me) == before.checks_left(me) {
    if has_less_lead(before, after, roster, me) { less_lead(before, after, roster, me) }
    prove after.wait(roster, me) < before.wait(roster, me)
  }
}

// Each event is shown to meet this `require` one student at a time, with no arithmetic.
proof fn compare(before: State, after: State, roster: [Text], me: Str) {
  require after.checks_left(me) == 0
    or is_as_far(before, after, me)
    or is_closer(before, after, roster, me)

  claim after.distance(roster, me) <= before.distance(roster, me)
  claim after.distance(roster, me) < max(before.distance(roster, me), 1)
    or is_as_far(before, after, me)

  if not is_as_far(before, after, me) and after.checks_left(me) > 0 {
    closer(before, after, roster, me)
  }
}
