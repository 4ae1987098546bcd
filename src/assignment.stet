// The staff's file that describes the assignment: its deadline, its checks and who takes it.
import json { Json }
import time
import ./run { Plan }

// A name fits in one word of a line, and in a CSV cell that no spreadsheet takes for a formula.
pub type Name = Text where is_name(it), "must be letters and digits, with . _ or - after the first"

pub type UserId = Int where 0 <= it < 0xffff_ffff

fn is_name(text: Str) -> Bool {
  first = text.bytes.first() else return false
  (first.is_letter() or first.is_digit())
    and text.bytes.all(byte => byte.is_letter() or byte.is_digit() or byte is '.' | '_' | '-')
}

pub data Enrolled { name: Name, user: UserId }

type TimeLimit = time.Seconds where it > 0s, "must be more than 0"
type Mebibytes = Int where 1 <= it <= 1 << 40

// `command` is a line for the shell, and the check passes if it exits with 0.
pub data Check { name: Name, command: Text, seconds: TimeLimit, memory_mib: Mebibytes }

type Checks = List<Check> where not it.is_empty(), "needs at least one check"

pub data Assignment {
  name: Name,
  deadline: Moment,
  quick: Checks,
  long: Checks,
  students: List<Enrolled>,
  staff: List<UserId> = [],
}
  where are_distinct(students.map(student => student.name)), "two students have the same name",
    are_distinct(students.map(student => student.user)), "two students have the same user",
    are_distinct((quick + long).map(check => check.name)), "two checks have the same name"

pub Assignment is Json

fn are_distinct<T: Key + Copy>(items: [T]) -> Bool { Set.of(items).size == items.size }

pub fn Assignment.has_student(self, name: Str) -> Bool {
  @students.any(student => student.name == name)
}

// What results mean, which is saved beside them. The deadline and the roster are free to change.
pub data Scheme { assignment: Text, quick: List<Check>, long: List<Check> }

pub fn Assignment.scheme(self) -> Scheme {
  Scheme { assignment: @name, quick: @quick, long: @long }
}

// In the order that a Plan numbers them.
pub fn Assignment.checks(self) -> List<Check> { @quick + @long }

pub fn Assignment.plan(self) -> Plan {
  claim result.quick == @quick.size and result.total == @quick.size + @long.size

  Plan { quick: @quick.size, total: @quick.size + @long.size }
}
