# Builds the student's program, and has it add up the numbers from 1 to $1.
set -e
"$GRADEQ" confine --build cc -o sum sum.c
expected=$(($1 * ($1 + 1) / 2))
actual=$(seq "$1" | "$GRADEQ" confine ./sum)
echo "expected $expected, got $actual"
test "$actual" = "$expected"
