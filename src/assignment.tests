import json

fn with_students(students: Str) -> Text {
  `{"name":"hw1","deadline":"2027-03-01T23:59:00-05:00","students":[` + students + "]}"
}

test "a deadline can be in any time zone" {
  assignment = json.decode<Assignment>(with_students(`{"name":"ann","user":1001}`))
  expect "{assignment.deadline}".starts_with("2027-03-02T04:59:00")
  expect assignment.has_student("ann") and not assignment.has_student("bo")
}

test "two students can't share a name or a user" {
  second = each(`{"name":"ann","user":2}`, `{"name":"bo","user":1}`)
  expect json.try_decode<Assignment>(with_students(`{"name":"ann","user":1},` + second)) is none
}

test is_name {
  "ann.lee-2" => true
  ""          => false
  "ann lee"   => false
  "-ann"      => false
  "=1"        => false
}
