// Who a caller is, and whose work they may touch.
import ./assignment { Assignment }

pub type Caller = staff | student(Text)

// `user` comes from the kernel. Whoever runs the daemon can read its data anyway, so they're staff.
pub fn identify(assignment: Assignment, user: Int, daemon_user: Int) -> Caller? {
  claim (result is some(:staff)) == (user == daemon_user or assignment.staff.any(id => id == user))
  claim if result is some(:student(name)) {
    assignment.students.any(student => student.name == name and student.user == user)
  }

  claim if result is none { assignment.students.all(student => student.user != user) }

  if user == daemon_user or assignment.staff.any(id => id == user) { return :staff }
  enrolled = try assignment.students.first_where(student => student.user == user)
  :student(enrolled.name)
}

pub table Denial | message: Str {
  not_staff      | "only the staff may do that"
  needs_student  | "you're on the staff, so name a student with --student"
  no_student     | "there's no such student"
}

// Returns the student that a request is about. `named` is the one that it asks for, if any.
pub fn Caller.acting_for(self, assignment: Assignment, named: Text?) -> Text {
  // A student acts for themselves, and for nobody else.
  claim if self is :student(own) {
    succeeds == (named is none or named == own) and (fails or result == own)
  }

  match self {
    :student(own) => {
      if named is some(name) and name != own { fail Denial.not_staff }
      own
    }
    :staff => {
      name = named else fail Denial.needs_student
      if not assignment.has_student(name) { fail Denial.no_student }
      name
    }
  }
}
