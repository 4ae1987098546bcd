// The staff's file that describes the assignment: its deadline and who takes it.
import json { Json }

// A name fits in one word of a line, and in a CSV cell that no spreadsheet takes for a formula.
pub type Name = Text where is_name(it), "must be letters and digits, with . _ or - after the first"

pub type UserId = Int where 0 <= it < 0xffff_ffff

fn is_name(text: Str) -> Bool {
  first = text.bytes.first() else return false
  (first.is_letter() or first.is_digit())
    and text.bytes.all(byte => byte.is_letter() or byte.is_digit() or byte is '.' | '_' | '-')
}

pub data Enrolled { name: Name, user: UserId }

pub data Assignment {
  name: Name,
  deadline: Moment,
  students: List<Enrolled>,
  staff: List<UserId> = [],
}
  where are_distinct(students.map(student => student.name)), "two students have the same name",
    are_distinct(students.map(student => student.user)), "two students have the same user"

pub Assignment is Json

fn are_distinct<T: Key + Copy>(items: [T]) -> Bool { Set.of(items).size == items.size }

pub fn Assignment.has_student(self, name: Str) -> Bool {
  @students.any(student => student.name == name)
}
