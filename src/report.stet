// The texts that people are shown.
import csv
import printf
import ./assignment { Assignment }
import ./rotation { Line, Standing }
import ./run { Receipt, Run, Verdict }
import ./state { State }
import ./student { Student, Timing }

pub fn receipt(issued: Receipt) -> Text {
  """
    Receipt {issued.number}: {if issued.is_on_time { "on time" } else { "LATE" }}
      received {issued.received}
      {issued.files.with_noun("file", "files")}, {issued.bytes.with_noun("byte", "bytes")}
      digest {issued.digest}

    """
}

pub fn extension(assignment: Assignment, name: Str, student: Student) -> Text {
  "{name} is due {student.deadline(assignment.deadline)}\n" + match student.marked {
    some(run) => "Receipt {run.receipt.number} counts for marks.\n"
    none => "Nothing counts for marks yet.\n"
  }
}

// The student's receipts, their results so far, and where they are in each line.
pub fn status(assignment: Assignment, state: State, name: Str, now: Moment) -> Text {
  timing = Timing { now, deadline: assignment.deadline }
  student = state.student(name)
  is_skipping = student.is_skipping(timing)
  deadline = student.deadline(assignment.deadline)
  remark = if deadline > assignment.deadline { " (extended)" } else { "" }
  var text = "{name}, {assignment.name}, due {deadline}{remark}\n"
  text.add(match student.marked {
    some(run) => "\nCounts for marks. {results(assignment, run, is_skipping)}"
    none => "\nNothing has been submitted on time.\n"
  })

  if student.practice() is some(run) {
    text.add("\nPractice only. {results(assignment, run, is_skipping: false)}")
    for kept in student.late[..student.late.size - 1] {
      text.add("Also kept: receipt {kept.receipt.number}, received {kept.receipt.received}\n")
    }
  }

  text + places(shown_standings(state, timing), name, is_skipping)
}

// The lines as `status` shows them. Unlike the workers, it takes no snapshot to be postponed, and
// that's meant. Everyone's number is the same either way, but a place that's held is shown as
// waiting for the student's quick checks, and a postponed one waits only for the machine.
pub fn shown_standings(state: State, timing: Timing) -> List<Standing> {
  state.standings(timing, postponed: [])
}

fn results(assignment: Assignment, run: Run, is_skipping: Bool) -> Text {
  var text = receipt(run.receipt)
  for index, check in assignment.checks()[..run.plan.total] {
    result = run.results.get(index) else {
      text.add("  {check.name}: {if is_skipping { "skipped" } else { "no result yet" }}\n")
      continue
    }

    text.add("  {check.name}: {verdict(result.verdict)}\n")

    // The staff read this too, so a student's program mustn't be able to control the terminal.
    for line in result.output.replace("\t", "    ").lines() {
      text.add("    | {printf.replace_control_chars(line)}\n")
    }
  }

  text
}

fn verdict(given: Verdict) -> Text {
  match given {
    :passed => "passed"
    :failed(code) => "failed with exit code {code}"
    :killed(signal) => "killed by signal {signal}"
    :out_of_time => "out of time"
    :out_of_memory => "out of memory"
  }
}

pub fn places(class: [Standing], name: Str, is_skipping: Bool) -> Text {
  own = class.first_where(standing => standing.name == name) else return ""
  var text = ""
  for (line, title) in [(Line.quick, "Quick checks"), (Line.long, "Long tests")] {
    place = match own.position(line) {
      :absent => continue
      :running => "running now"
      :ready(ticket) => "number {rotation.count_ahead(class, line, ticket) + 1} in line"
      :held(ticket) => {
        condition = if is_skipping {
          "once your quick checks pass"
        } else {
          "after your quick checks"
        }

        "number {rotation.count_ahead(class, line, ticket) + 1} in line, {condition}"
      }
    }

    text.add("{title}: {place}\n")
  }

  if text.is_empty() { "\nAll checks are done.\n" } else { "\n{text}" }
}

// A CSV row for each student, with the results of the snapshot that counts. Someone who has left
// the roster is still listed if they submitted.
pub fn marks(assignment: Assignment, state: State, now: Moment) -> Text {
  timing = Timing { now, deadline: assignment.deadline }
  checks = assignment.checks().map(check => "{check.name}")
  var names = Set.of(assignment.students.map(student => "{student.name}"))
  for row in state.students.all() {
    if not row.value().snapshots().is_empty() { names.add(row.key()) }
  }

  var table = csv.Writer.for_programs(',', line_ending: :lf)
  var header: List<Text> = ["student", "state", "receipt", "received", "digest"]
  header.extend(checks)
  table.write_row(header + ["extension", "late"])
  for name in names.keys().sorted() {
    student = state.student(name)
    var row = marks_row(name, student, timing)
    row.grow_to(header.size, "")
    row.push(student.extension.map(until => "{until}") else "")
    row.push("{student.late.size}")
    table.write_row(row)
  }

  table.take_text()
}

fn marks_row(name: Str, student: Student, timing: Timing) -> List<Text> {
  run = student.marked else return [name, "missing"]
  var row: List<Text> = [
    name,
    if run.is_complete() {
      "done"
    } else if student.is_skipping(timing) {
      "skipped"
    } else {
      "pending"
    },
    "{run.receipt.number}",
    "{run.receipt.received}",
    run.receipt.digest,
  ]
  row.extend(run.results.map(result => verdict(result.verdict)))
  row
}
