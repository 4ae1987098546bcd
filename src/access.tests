import ./assignment { Check, Enrolled }

fn course() -> Assignment {
  Assignment {
    name: "hw1",
    deadline: Moment.epoch(),
    quick: [Check { name: "build", command: "make", seconds: 1s, memory_mib: 1 }],
    long: [Check { name: "all", command: "make test", seconds: 1s, memory_mib: 1 }],
    students: [Enrolled { name: "ann", user: 1001 }, Enrolled { name: "bo", user: 1002 }],
    staff: [900],
  }
}

test "a caller is known by their user" {
  expect identify(course(), 1002, 500) == Caller.student("bo")
  expect identify(course(), each(500, 900), 500) == Caller.staff
  expect identify(course(), each(0, 1003), 500) is none
}

test "a student can't act for another" {
  expect Caller.student("ann").acting_for(course(), none) == "ann"
  expect Caller.student("ann").acting_for(course(), "bo") fails :not_staff
}

test "the staff act for any student who is enrolled" {
  expect Caller.staff.acting_for(course(), "bo") == "bo"
  expect Caller.staff.acting_for(course(), "eve") fails :no_student
  expect Caller.staff.acting_for(course(), none) fails :needs_student
}
