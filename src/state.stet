// The stored data. Each change is checked against rules.stet, and synced to disk before its
// response is sent.
import server/saved_state { Tx }
import server/store
import ./names { Name }
import ./rules

// An author, a referee or both. `workplaces` are the current ones, as `names.keys` spells them.
pub data Person { name: Name, workplaces: List<Text> }

pub type State { pub people: store.Table<Text, Person> = store.Table() }
pub State is store.Tables

pub const database = saved_state.Database<State>.new()

pub State is saved_state.Stored {
  keeps_members = true

  fn rules(before: State, after: State, edit tx: Tx) { rules.check_change(before, after, edit tx) }
}
