// The texts that people are shown.
import ./assignment { Assignment }
import ./run { Receipt }
import ./student { Student }

pub fn receipt(issued: Receipt) -> Text {
  """
    Receipt {issued.number}: {if issued.is_on_time { "on time" } else { "LATE" }}
      received {issued.received}
      {issued.files.with_noun("file", "files")}, {issued.bytes.with_noun("byte", "bytes")}
      digest {issued.digest}

    """
}

pub fn status(assignment: Assignment, name: Str, student: Student) -> Text {
  var text = "{name}, {assignment.name}, due {assignment.deadline}\n"
  text.add(match student.marked {
    some(run) => "\nCounts for marks. {receipt(run.receipt)}"
    none => "\nNothing has been submitted on time.\n"
  })

  if student.late is some(run) { text.add("\nPractice only. {receipt(run.receipt)}") }
  text
}
