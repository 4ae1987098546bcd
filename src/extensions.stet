// Carries out the staff's `extend`, and replies once it's safely on disk.
import error
import tasks
import time
import server/rules
import ./access { Caller, Denial }
import ./assignment { Assignment }
import ./intake
import ./protocol { Reply }
import ./report
import ./run { Number, Plan }
import ./state { State, database }
import ./student { Extension, Student, WouldReplace }
import ./vault { Vault }

pub fn grant(
  assignment: Assignment,
  vault: Vault,
  caller: Caller,
  name: Str,
  typed_time: Str,
  may_replace: Bool,
) -> Reply {
  // Only the staff can, and only for the student whom they named, who has to be on the roster.
  claim before enter(student, extension, plan) {
    caller is :staff
      and student == name
      and assignment.has_student(name)
      and extension.may_replace == may_replace
      and plan == assignment.plan()
  }

  // It lasts until the time that they typed, which isn't before the assignment's deadline.
  claim before enter(_, extension, _) {
    match extension.until {
      some(until) => until == time.parse(typed_time) and until >= assignment.deadline
      none => typed_time == "none"
    }
  }

  // The reply describes what was saved, and only what that outdated is deleted.
  claim if result is :done(text) {
    any enter returned saved { text == report.extension(assignment, name, saved.student) }
  }

  claim before Vault.discard(_, number) {
    any enter returned saved { saved.outdated.has(number) }
  }

  if caller is not :staff { return :refused(Denial.not_staff.message) }
  if not assignment.has_student(name) { return :refused(Denial.no_student.message) }
  until = time.parse(typed_time)
  if until is none and typed_time != "none" {
    return :refused(
      "write the time with its offset, as in 2030-03-02T23:59:00-05:00, or write none"
    )
  }

  if until is some(moment) and moment < assignment.deadline {
    return :refused("that's before the assignment's deadline, {assignment.deadline}")
  }

  // A late snapshot needs --replace to displace an on-time one, even one that's still being saved.
  intake.wait_for_submissions(name)
  if tasks.is_canceled() { return :refused("nothing was changed: it was interrupted") }

  saved = enter(name, Extension { until, may_replace }, assignment.plan()) catch e {
    return :refused(match e {
      WouldReplace(clash) =>
        "receipt {clash.late} would replace receipt {clash.marked}, which counts for {name}. "
          + "To do that, pass --replace"
      error.Error(cause) => {
        Log.line("an extension for {name} may not have been saved: {cause}")
        if cause.had_no_effect() {
          "nothing was changed: {cause}"
        } else {
          "the disk failed, so this may not have been saved. Run it again"
        }
      }
    })
  }

  counted = saved.student.marked.map(run => "{run.receipt.number}") else "none"
  Log.line(
    "extension for {name}: {typed_time}, receipt that counts: {counted}, dropped: {saved.outdated}"
  )
  for number in saved.outdated { vault.discard(number) }

  :done(report.extension(assignment, name, saved.student))
}

// The student as the change left them, and the snapshots that it has outdated.
data Saved { student: Student, outdated: List<Number> }

fn enter(name: Str, extension: Extension, plan: Plan) -> Saved {
  claim before State.extend(_, student, given, checks) {
    student == name and given == extension and checks == plan
  }

  claim if succeeds {
    any State.extend returned outdated { outdated == result.outdated }
  }

  database.change(rules.no_caller(), (state, _) => {
    outdated = state.extend(name, extension, plan)
    Saved { student: state.student(name), outdated }
  })
}
