{
  "name": "hw1",
  "deadline": "2030-03-01T23:59:00-05:00",
  "quick": [
    {"name": "builds", "command": "\"$GRADEQ\" confine --build cc -Wall -o sum sum.c", "seconds": 20, "memory_mib": 512},
    {"name": "sample", "command": "sh \"$TESTS/sum.sh\" 3", "seconds": 20, "memory_mib": 512}
  ],
  "long": [
    {"name": "large", "command": "sh \"$TESTS/sum.sh\" 20000000", "seconds": 120, "memory_mib": 512}
  ],
  "students": [{"name": "ann", "user": 1001}, {"name": "bo", "user": 1002}],
  "staff": [1000]
}
