// The saved state, and the rules that every change to it has to follow.
import server/saved_state
import server/store

pub data Student { submissions: Size = 0 }

pub type State { students: store.Table<Text, Student> = store.Table() }
pub State is store.Tables

pub const database = saved_state.Database<State>.new()

pub State is saved_state.Stored {
  fn rules(_before: State, _after: State, edit _tx: saved_state.Tx) {}
}

pub fn State.student(self, name: Str) -> Student { @students.get(name) else Student {} }
