// The saved state, and the rules that every change to it has to follow.
import server/saved_state
import server/store
import ./rotation { Ticket }
import ./run { Number, Plan, Receipt }
import ./student { Student }

pub type State {
  pub readonly students: store.Table<Text, Student> = store.Table(),
  pub readonly last_number: Size = 0,  // the highest number on a receipt
  next_ticket: Ticket = 0,
}

pub State is store.Tables

pub const database = saved_state.Database<State>.new()

pub State is saved_state.Stored {
  fn rules(before: State, after: State, edit tx: saved_state.Tx) {
    marked_is_kept = after.students.all_changes(
      before.students,
      (_, was, now) => marked_number(was) <= marked_number(now),
    )
    tx.guard_rule("only a later on-time snapshot replaces the one that counts", marked_is_kept)
  }
}

fn marked_number(student: Student?) -> Int { student?.marked?.receipt.number else 0 }

pub fn State.student(self, name: Str) -> Student { @students.get(name) else Student.new() }

fn State.new_ticket(edit self) -> Ticket {
  @next_ticket += 1
  @next_ticket - 1
}

// Returns the snapshots that are outdated now, which may include this one.
pub fn State.submit(edit self, name: Str, receipt: Receipt, plan: Plan) -> List<Number> {
  var student = @student(name)
  had = student.snapshots() + [receipt.number]
  student.submit(receipt, plan, @new_ticket())
  kept = student.snapshots()
  @students.put(name, student)
  @last_number = max(@last_number, receipt.number)
  had.filter(number => not kept.has(number))
}

pub fn State.snapshots(self) -> List<Number> {
  @students.all().values().flat_map(student => student.snapshots())
}
