import json

const example = `
  {
    "name": "hw1",
    "deadline": "2027-03-01T23:59:00-05:00",
    "quick": [{"name": "build", "command": "make", "seconds": 0.5, "memory_mib": 64}],
    "long": [{"name": "all", "command": "make test", "seconds": 600, "memory_mib": 512}],
    "students": [{"name": "ann", "user": 1001}, {"name": "bo", "user": 1002}]
  }
  `

test "an assignment is read, with its deadline in any time zone" {
  assignment = json.decode<Assignment>(example)
  expect "{assignment.deadline}".starts_with("2027-03-02T04:59:00")
  expect assignment.has_student("ann") and not assignment.has_student("eve")
  expect assignment.checks().map(check => check.seconds) == [500ms, 10m]
}

test "names and users are distinct, and limits are positive" {
  (from, to) =
    each((`"bo"`, `"ann"`), ("1002", "1001"), (`"all"`, `"build"`), ("0.5", "0"), ("512", "0"))
  expect json.try_decode<Assignment>(example.replace(from, to)) is none
}

test is_name {
  "ann.lee-2" => true
  ""          => false
  "ann lee"   => false
  "-ann"      => false
  "=1"        => false
}
