// The stored data. Each change is checked against rules.stet, and synced to disk before its
// response is sent.
import time { Date }
import server/saved_state { Tx }
import server/store
import ./names { Name }
import ./rules

// An author, a referee or both. `workplaces` are the current ones, as `names.keys` spells them.
pub data Person { name: Name, workplaces: List<Text> }

pub type State {
  pub people: store.Table<Text, Person> = store.Table(),
  // When two people last wrote together. Each pair is stored both ways round.
  pub coauthors: store.Table<(Text, Text), Date> = store.Table(),
}

pub State is store.Tables

pub const database = saved_state.Database<State>.new()

pub State is saved_state.Stored {
  keeps_members = true

  fn rules(before: State, after: State, edit tx: Tx) { rules.check_change(before, after, edit tx) }
}

// Notes that these people wrote together. An older paper never hides a newer one.
pub fn State.record_coauthors(edit self, people: [Text], on: Date) {
  for person in people {
    for other in people {
      if person == other { continue }
      if @coauthors.get((person, other)) is some(latest) and latest >= on { continue }
      @coauthors.put((person, other), on)
    }
  }
}
