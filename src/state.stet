// The stored data. Each change is checked against rules.stet, and synced to disk before its
// response is sent.
import time { Date }
import server/saved_state { Tx }
import server/store
import ./names { Name }
import ./panel { PanelSize }
import ./rules

// An author, a referee or both. `workplaces` are the current ones, as `names.keys` spells them.
pub data Person { name: Name, workplaces: List<Text> }

pub type Limit = Int where 0 <= it <= 1000
pub type EarlierCount = Int where 0 <= it <= 100_000

pub data Referee {
  subjects: List<Text>,
  limit: Limit,  // on the reviews that they've accepted and not yet reported
  is_paused: Bool = false,
  account: Text? = none,
  // How they answered the journal before they were enrolled here.
  earlier_acceptances: EarlierCount = 0,
  earlier_refusals: EarlierCount = 0,
}

pub data RefereeIndexes { account: store.Index<Text>, subject: store.Index<Text> }

pub RefereeIndexes is store.Indexes<Text, Referee> {
  fn add_keys(edit self, _id: Text, referee: Referee) {
    if referee.account is some(account) { @account.add_unique(account) }
    for subject in referee.subjects { @subject.add(subject) }
  }
}

pub data Manuscript {
  title: Text,
  abstract: Text,
  link: Text?,  // to the full text
  subjects: List<Text>,
  authors: List<Text>,
  panel_size: PanelSize,
  entered_at: Moment,
}

pub type State {
  pub people: store.Table<Text, Person> = store.Table(),
  // When two people last wrote together. Each pair is stored both ways round.
  pub coauthors: store.Table<(Text, Text), Date> = store.Table(),
  // A referee has the same id as their person.
  pub referees: store.Table<Text, Referee, store.InMemory, RefereeIndexes> = store.Table(),
  pub manuscripts: store.Table<Text, Manuscript> = store.Table(),
}

pub State is store.Tables

pub const database = saved_state.Database<State>.new()

pub State is saved_state.Stored {
  keeps_members = true

  fn rules(before: State, after: State, edit tx: Tx) { rules.check_change(before, after, edit tx) }
}

// These look up an id that another row holds. None of these rows is ever removed.
pub fn State.referee(self, id: Str) -> Referee { @referees.get(id) else panic("a referee is gone") }

pub fn State.manuscript(self, id: Str) -> Manuscript {
  @manuscripts.get(id) else panic("a manuscript is gone")
}

// Notes that these people wrote together. An older paper never hides a newer one.
pub fn State.record_coauthors(edit self, people: [Text], on: Date) {
  for person in people {
    for other in people {
      if person == other { continue }
      if @coauthors.get((person, other)) is some(latest) and latest >= on { continue }
      @coauthors.put((person, other), on)
    }
  }
}
