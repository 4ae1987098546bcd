// The reply to each request that reads the saved state. privacy.stet proves what they keep secret.
import ./access { Caller, Denial }
import ./assignment { Assignment }
import ./protocol { Reply }
import ./report
import ./state { State }

pub type Query = status(student: Text?) | marks

pub fn to_query(
  assignment: Assignment,
  state: State,
  caller: Caller,
  query: Query,
  now: Moment,
) -> Reply {
  // The marks are for the staff alone.
  claim if query is :marks { (result is :done(_)) == (caller is :staff) }

  // A student gets their own status, and nobody else's.
  claim if query is :status(named) and caller is :student(own) {
    if named is none or named == own {
      result is :done(text) and text == report.status(assignment, state, own, now)
    } else {
      result is :refused(_)
    }
  }

  match query {
    :status(named) => {
      name = caller.acting_for(assignment, named) catch denial { return :refused(denial.message) }
      :done(report.status(assignment, state, name, now))
    }
    :marks => {
      if caller is not :staff { return :refused(Denial.not_staff.message) }
      :done(report.marks(assignment, state, now))
    }
  }
}
