// Compares the state with a plain model, which keeps each line as a list of names. The workers'
// changes are all made twice, as they are after a save whose outcome is unknown.
import ./fixtures { failed, late, on_time, passed, plan, time_of }
import ./run { Number, Run }
import ./state { State, Turn }
import ./student { Extension, Timing }

type Who = ann | bo | cy
type Workers = Int where 1 <= it <= 3

type Step =
  | submit(Who)
  | submit_late(Who)
  | submit_late_often(Who)
  | extend(Who, receipts_ago: u8, may_replace: Bool)
  | start
  | finish_check(worker: u8)
  | fail_check(worker: u8)
  | set_clock(u8)
  | give_up(worker: u8)
  | postpone(worker: u8)
  | try_again
  | restart

// The fixtures' plan has two quick checks and two long tests.
data Graded { number: Int, done: Int = 0, failures: List<Int> = [] }

// Times are in seconds, as for `time_of`.
const deadline = 2

type Model {
  marked: Map<Text, Graded> = Map(),
  practice: Map<Text, Graded> = Map(),
  also_kept: Map<Text, List<Graded>> = Map(),
  quick_line: List<Text> = [],
  long_line: List<Text> = [],
  running: List<(Text, Text)> = [],  // each a name and "quick" or "long"
  quick_since_long: Set<Text> = Set(),
  extensions: Map<Text, Int> = Map(),
  now: Int = 0,
  postponed: List<Number> = [],
}

fn Model.submit(edit self, name: Str, number: Int, is_late: Bool) {
  @quick_line.push_unique(name)
  if is_late {
    edit earlier = @also_kept.get_or_insert(name, [])
    if @practice.get(name) is some(previous) and earlier.size < 4 { earlier.push(previous) }
    @practice[name] = Graded { number }
  } else {
    @marked[name] = Graded { number }
    @practice.swap_remove(name)
    @also_kept.swap_remove(name)
    @long_line.push_unique(name)
  }
}

fn Model.late(self, name: Str) -> List<Graded> {
  latest = @practice.get(name) else return []
  @also_kept[name] + [latest]
}

// The extension lasts until the time of receipt `until`. Returns false if it's refused.
fn Model.extend(edit self, name: Str, until: Int, may_replace: Bool) -> Bool {
  kept = @late(name)
  if kept.any(graded => graded.number <= until) and @marked.has(name) and not may_replace {
    return false
  }

  @extensions[name] = until
  chosen = kept.last_where(graded => graded.number <= until) else return true
  @marked[name] = chosen
  @also_kept[name].retain(graded => graded.number > until)
  if @practice[name] == chosen { @practice.swap_remove(name) }
  if chosen.done < 2 { @quick_line.push_unique(name) }
  @long_line.push_unique(name)
  true
}

fn Model.done(self, name: Str) -> Int { @marked.get(name)?.done else 4 }

fn Model.needs_quick(self, name: Str) -> Bool {
  @done(name) < 2 or (@practice.get(name)?.done else 2) < 2
}

fn Model.may_start_long(self, name: Str) -> Bool {
  can_fix = @now <= deadline or @now <= (@extensions.get(name) else deadline)
  @done(name) >= 2
    and not (can_fix and @marked[name].failures.any(check => check < 2))
    and not @is_postponed(@marked[name])
}

fn Model.may_start_quick(self, name: Str) -> Bool {
  is_practice = @done(name) >= 2 and @needs_quick(name)
  not @is_postponed(if is_practice { @practice[name] } else { @marked[name] })
}

fn Model.is_postponed(self, graded: Graded) -> Bool { @postponed.any(it => it == graded.number) }

// Returns the name, the line, the snapshot and the first check.
fn Model.start(edit self, workers: Int) -> (Text, Text, Int, Int)? {
  quick = copy @quick_line.first_where(
    name => not @running.has((name, "quick")) and @may_start_quick(name)
  )
  long =
    copy @long_line.first_where(name => not @running.has((name, "long")) and @may_start_long(name))
  has_room = @running.count(turn => turn.1 == "long") < max(workers - 1, 1)
  quick_is_first = quick is some(name) and not @quick_since_long.has(name)
  if long is some(name) and has_room and not quick_is_first {
    @quick_since_long.clear()
    @running.push((name, "long"))
    return (name, "long", @marked[name].number, @done(name))
  }

  name = try quick
  @quick_since_long.add(name)
  @running.push((name, "quick"))
  if not @needs_quick(name) { return (name, "quick", @marked[name].number, 0) }
  graded = if @done(name) < 2 { @marked[name] } else { @practice[name] }
  (name, "quick", graded.number, graded.done)
}

fn Model.count_result(edit self, name: Str, number: Int, check: Int, passes: Bool) {
  if edit @marked.get(name) is some(graded) { graded.count_result(number, check, passes) }
  if edit @practice.get(name) is some(graded) { graded.count_result(number, check, passes) }
}

fn Graded.count_result(edit self, number: Int, check: Int, passes: Bool) {
  if @number != number or @done != check { return }
  @done += 1
  if not passes { @failures.push(check) }
}

fn Model.end(edit self, name: Str, line: Str) {
  @running.retain(turn => turn.0 != name or turn.1 != line)
  if line == "quick" {
    @quick_line.retain(other => other != name)
    if @needs_quick(name) { @quick_line.push(name) }
  } else {
    @long_line.retain(other => other != name)
    if @done(name) < 4 { @long_line.push(name) }
  }
}

// An interrupted turn keeps its place, unless it had nothing left to run.
fn Model.restart(edit self) {
  for (name, line) in copy @running {
    if line == "quick" and not @needs_quick(name) { @end(name, line) }
  }

  @running.clear()
}

// `turns` has each worker's turn, less the checks that it has finished.
type Both { workers: Workers, state: State, model: Model = Model {}, turns: Map<Int, Turn> = Map() }

fn Both.submit(edit self, name: Str, is_late: Bool) {
  number = @state.last_number + 1
  _ = @state.submit(name, if is_late { late(number) } else { on_time(number) }, plan)
  @model.submit(name, number, is_late)
}

fn Both.extend(edit self, name: Str, until: Int, may_replace: Bool) {
  is_accepted = @model.extend(name, until, may_replace)
  _ = @state.extend(name, Extension { until: time_of(until), may_replace }, plan) catch _ {
    expect not is_accepted
    return
  }

  expect is_accepted
}

fn Both.compare_snapshots(self) {
  for who in Who.all {
    saved = @state.student(who.name)
    expect saved.marked.map(run => graded_of(run)) == @model.marked.get(who.name)
    expect saved.late.map(run => graded_of(run)) == @model.late(who.name)
  }
}

fn graded_of(run: Run) -> Graded {
  failures = run.results.filter(it => it.verdict is not :passed).map(it => Int(it.check))
  Graded { number: run.receipt.number, done: run.results.size, failures }
}

fn Both.start(edit self) {
  worker = [0, 1, 2].find_where(n => n < @workers and not @turns.has(n)) else return
  timing = Timing { now: time_of(@model.now), deadline: time_of(deadline) }
  turn = @state.start_turn(worker, @workers, timing, @model.postponed)
  expect @state.start_turn(worker, @workers, timing, @model.postponed) == turn
  expect turn.map(
    it => (it.student, copy it.line.name, Int(it.work.receipt.number), Int(it.work.first))
  ) == @model.start(@workers)
  if turn is some(started) { @turns[worker] = started }
}

fn Both.finish_check(edit self, worker: Int, passes: Bool = true) {
  turn = copy (@turns.get(worker) else return)
  if turn.work.first == turn.work.end { return @end(worker) }
  (number, check) = (turn.work.receipt.number, turn.work.first)
  outcome = if passes { passed(number, check) } else { failed(number, check) }
  for _ in 0..2 { @state.record(turn.student, outcome) }
  @model.count_result(turn.student, number, check, passes)
  @turns[worker].work.first += 1
  if @turns[worker].work.first == turn.work.end { @end(worker) }
}

fn Both.end(edit self, worker: Int) {
  turn = @turns.swap_remove(worker) else return
  for _ in 0..2 { @state.end_turn(worker) }
  @model.end(turn.student, turn.line.name)
}

fn Both.step(edit self, step: Step) {
  match step {
    :submit(who) => @submit(who.name, false)
    :submit_late(who) => @submit(who.name, true)
    :submit_late_often(who) => for _ in 0..3 { @submit(who.name, true) }
    :extend(who, ago, may_replace) =>
      @extend(who.name, @state.last_number - Int(ago) % 8, may_replace)
    :start => @start()
    :finish_check(n) => @finish_check(Int(n) % @workers)
    :fail_check(n) => @finish_check(Int(n) % @workers, passes: false)
    :set_clock(n) => @model.now = Int(n) % 6
    :give_up(n) => @end(Int(n) % @workers)
    :postpone(n) => {
      turn = @turns.get(Int(n) % @workers) else return
      @model.postponed.push(turn.work.receipt.number)
      @end(Int(n) % @workers)
    }
    :try_again => @model.postponed.clear()
    :restart => {
      @state.resume()
      @turns.clear()
      @model.restart()
    }
  }
}

test "turns follow the model, and the marks get done while late work pours in" (
  workers: Workers,
  steps: List<Step>,
) {
  var both = Both { workers, state: State.new() }
  for step in steps {
    both.step(step)
    both.compare_snapshots()
    if step is not :restart { both.start() }
  }

  // Everyone's deadline passes, and the machine is mended.
  both.step(:try_again)
  both.model.now = deadline + both.state.last_number + 1

  // At most 6 long tests are left. Before each, every student can have one quick turn.
  for _ in 0..60 {
    for who in Who.all { both.submit(who.name, true) }
    for _ in 0..workers { both.start() }
    for worker in 0..workers { both.finish_check(worker) }
  }

  for who in Who.all {
    marked = both.state.student(who.name).marked
    expect marked?.receipt.number == both.model.marked.get(who.name)?.number
    if marked is some(run) {
      (number, failures) = (run.receipt.number, both.model.marked[who.name].failures)
      expect run.results == [0, 1, 2, 3].map(i => if failures.has(i) {
        failed(number, i)
      } else {
        passed(number, i)
      })
    }
  }
}
