// Compares the state with a plain model, which keeps each line as a list of names. The workers'
// changes are all made twice, as they are after a save whose outcome is unknown.
import ./fixtures { late, on_time, passed, plan, time_of }
import ./run { Run }
import ./state { State, Turn }
import ./student { Extension }

type Who = ann | bo | cy
type Workers = Int where 1 <= it <= 3

type Step =
  | submit(Who)
  | submit_late(Who)
  | submit_late_often(Who)
  | extend(Who, receipts_ago: u8, may_replace: Bool)
  | start
  | finish_check(worker: u8)
  | give_up(worker: u8)
  | restart

// The fixtures' plan has two quick checks and two long tests.
data Graded { number: Int, done: Int = 0 }

type Model {
  marked: Map<Text, Graded> = Map(),
  practice: Map<Text, Graded> = Map(),
  also_kept: Map<Text, List<Graded>> = Map(),
  quick_line: List<Text> = [],
  long_line: List<Text> = [],
  running: List<(Text, Text)> = [],  // each a name and "quick" or "long"
  quick_since_long: Set<Text> = Set(),
}

fn Model.submit(edit self, name: Str, number: Int, is_late: Bool) {
  @quick_line.push_unique(name)
  if is_late {
    edit earlier = @also_kept.get_or_insert(name, [])
    if @practice.get(name) is some(previous) and earlier.size < 4 { earlier.push(previous) }
    @practice[name] = Graded { number }
  } else {
    @marked[name] = Graded { number }
    @practice.swap_remove(name)
    @also_kept.swap_remove(name)
    @long_line.push_unique(name)
  }
}

fn Model.late(self, name: Str) -> List<Graded> {
  latest = @practice.get(name) else return []
  @also_kept[name] + [latest]
}

// The extension lasts until the time of receipt `until`. Returns false if it's refused.
fn Model.extend(edit self, name: Str, until: Int, may_replace: Bool) -> Bool {
  kept = @late(name)
  chosen = kept.last_where(graded => graded.number <= until) else return true
  if @marked.has(name) and not may_replace { return false }
  @marked[name] = chosen
  @also_kept[name].retain(graded => graded.number > until)
  if @practice[name] == chosen { @practice.swap_remove(name) }
  if chosen.done < 2 { @quick_line.push_unique(name) }
  @long_line.push_unique(name)
  true
}

fn Model.done(self, name: Str) -> Int { @marked.get(name)?.done else 4 }

fn Model.needs_quick(self, name: Str) -> Bool {
  @done(name) < 2 or (@practice.get(name)?.done else 2) < 2
}

// Returns the name, the line, the snapshot and the first check.
fn Model.start(edit self, workers: Int) -> (Text, Text, Int, Int)? {
  quick = copy @quick_line.first_where(name => not @running.has((name, "quick")))
  long = copy @long_line.first_where(name => not @running.has((name, "long")) and @done(name) >= 2)
  has_room = @running.count(turn => turn.1 == "long") < max(workers - 1, 1)
  quick_is_first = quick is some(name) and not @quick_since_long.has(name)
  if long is some(name) and has_room and not quick_is_first {
    @quick_since_long.clear()
    @running.push((name, "long"))
    return (name, "long", @marked[name].number, @done(name))
  }

  name = try quick
  @quick_since_long.add(name)
  @running.push((name, "quick"))
  if not @needs_quick(name) { return (name, "quick", @marked[name].number, 0) }
  graded = if @done(name) < 2 { @marked[name] } else { @practice[name] }
  (name, "quick", graded.number, graded.done)
}

fn Model.count_result(edit self, name: Str, number: Int, check: Int) {
  waiting = Graded { number, done: check }
  if edit @marked.get(name) is some(graded) and graded == waiting { graded.done += 1 }
  if edit @practice.get(name) is some(graded) and graded == waiting { graded.done += 1 }
}

fn Model.end(edit self, name: Str, line: Str) {
  @running.retain(turn => turn.0 != name or turn.1 != line)
  if line == "quick" {
    @quick_line.retain(other => other != name)
    if @needs_quick(name) { @quick_line.push(name) }
  } else {
    @long_line.retain(other => other != name)
    if @done(name) < 4 { @long_line.push(name) }
  }
}

// An interrupted turn keeps its place, unless it had nothing left to run.
fn Model.restart(edit self) {
  for (name, line) in copy @running {
    if line == "quick" and not @needs_quick(name) { @end(name, line) }
  }

  @running.clear()
}

// `turns` has each worker's turn, less the checks that it has finished.
type Both { workers: Workers, state: State, model: Model = Model {}, turns: Map<Int, Turn> = Map() }

fn Both.submit(edit self, name: Str, is_late: Bool) {
  number = @state.last_number + 1
  _ = @state.submit(name, if is_late { late(number) } else { on_time(number) }, plan)
  @model.submit(name, number, is_late)
}

fn Both.extend(edit self, name: Str, until: Int, may_replace: Bool) {
  is_accepted = @model.extend(name, until, may_replace)
  _ = @state.extend(name, Extension { until: time_of(until), may_replace }, plan) catch _ {
    expect not is_accepted
    return
  }

  expect is_accepted
}

fn Both.compare_snapshots(self) {
  for who in Who.all {
    saved = @state.student(who.name)
    expect saved.marked.map(run => graded_of(run)) == @model.marked.get(who.name)
    expect saved.late.map(run => graded_of(run)) == @model.late(who.name)
  }
}

fn graded_of(run: Run) -> Graded {
  Graded { number: run.receipt.number, done: run.results.size }
}

fn Both.start(edit self) {
  worker = [0, 1, 2].find_where(n => n < @workers and not @turns.has(n)) else return
  turn = @state.start_turn(worker, @workers)
  expect @state.start_turn(worker, @workers) == turn
  expect turn.map(
    it => (it.student, copy it.line.name, Int(it.work.receipt.number), Int(it.work.first))
  ) == @model.start(@workers)
  if turn is some(started) { @turns[worker] = started }
}

fn Both.finish_check(edit self, worker: Int) {
  turn = copy (@turns.get(worker) else return)
  if turn.work.first == turn.work.end { return @end(worker) }
  for _ in 0..2 {
    @state.record(turn.student, passed(turn.work.receipt.number, turn.work.first))
  }

  @model.count_result(turn.student, turn.work.receipt.number, turn.work.first)
  @turns[worker].work.first += 1
  if @turns[worker].work.first == turn.work.end { @end(worker) }
}

fn Both.end(edit self, worker: Int) {
  turn = @turns.swap_remove(worker) else return
  for _ in 0..2 { @state.end_turn(worker) }
  @model.end(turn.student, turn.line.name)
}

fn Both.step(edit self, step: Step) {
  match step {
    :submit(who) => @submit(who.name, false)
    :submit_late(who) => @submit(who.name, true)
    :submit_late_often(who) => for _ in 0..3 { @submit(who.name, true) }
    :extend(who, ago, may_replace) =>
      @extend(who.name, @state.last_number - Int(ago) % 8, may_replace)
    :start => @start()
    :finish_check(n) => @finish_check(Int(n) % @workers)
    :give_up(n) => @end(Int(n) % @workers)
    :restart => {
      @state.resume()
      @turns.clear()
      @model.restart()
    }
  }
}

test "turns follow the model, and the marks get done while late work pours in" (
  workers: Workers,
  steps: List<Step>,
) {
  var both = Both { workers, state: State.new() }
  for step in steps {
    both.step(step)
    both.compare_snapshots()
    if step is not :restart { both.start() }
  }

  // At most 6 long tests are left. Before each, every student can have one quick turn.
  for _ in 0..60 {
    for who in Who.all { both.submit(who.name, true) }
    for _ in 0..workers { both.start() }
    for worker in 0..workers { both.finish_check(worker) }
  }

  for who in Who.all {
    marked = both.state.student(who.name).marked
    expect marked?.receipt.number == both.model.marked.get(who.name)?.number
    if marked is some(run) {
      expect run.results == [0, 1, 2, 3].map(i => passed(run.receipt.number, i))
    }
  }
}
