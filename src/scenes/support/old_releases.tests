// Saves a journal as an earlier release did, with its tables and rows and none of today's rules.
import time { Date }
import server/rules { no_caller }
import server/saved_state { Tx }
import server/store
import /src/conflicts { Coauthors }
import /src/names { Workplace }
import /src/old_rows { ManuscriptV2, PersonV2, PersonV3, RefereeV2 }
import /src/panel { PanelSize }
import /src/state { Invitation, Limit, Report, Search, Stage }

// Each is named for what it lacked, and the older comes first.
pub type Release = without_rounds | without_rare_quotes

pub fn Release.save(self, journal: Journal) {
  match self {
    :without_rounds => save_without_rounds(journal)
    :without_rare_quotes => save_without_rare_quotes(journal)
  }
}

// ## What to save

// A release leaves out whatever it has no table for below.
pub data Journal {
  workplaces: Map<Text, Workplace> = Map(),  // by person
  coauthors: Map<(Text, Text), Date> = Map(),
  earlier_papers: Map<(Text, Text, Date), Size> = Map(),
  referees: Map<Text, RefereeV2> = Map(),
  manuscripts: Map<Text, ManuscriptV2> = Map(),
  searches: Map<Text, Search> = Map(),
  invitations: Map<(Text, Text), Invitation> = Map(),
  reports: Map<(Text, Text), Report> = Map(),
}

pub fn Journal.employ(edit self, id: Str, workplace: Str) {
  match_key = workplace.replace(" ", "").replace("'", "")
  @workplaces[id] = Workplace { spelling: workplace, match_key }
}

pub fn Journal.enroll(
  edit self,
  id: Str,
  subjects: List<Text>,
  limit: Limit = 3,
  workplace: Str = "oslo",
) {
  @employ(id, workplace)
  @referees[id] = RefereeV2 { subjects, limit }
}

pub fn Journal.write_together(edit self, one: Str, other: Str, on: Date) {
  @coauthors[(one, other)] = on
  @coauthors[(other, one)] = on
}

// Adds a manuscript, whose id is its subject.
pub fn Journal.enter(
  edit self,
  id: Str,
  authors: List<Text>,
  invited: [(Str, Stage)],
  panel_size: PanelSize = 1,
  age: Duration = 0s,
) {
  now = Clock.now()
  @manuscripts[id] = ManuscriptV2 {
    title: "On {id}",
    abstract: "",
    link: none,
    subjects: [id],
    authors,
    panel_size,
    entered_at: now - age,
  }

  has_offers = invited.any(((_, stage)) => stage is :offered)
  @searches[id] = Search { waves: 1, next_look: if has_offers { now + 14 * 24h } else { none } }
  for (referee, stage) in invited {
    @invitations[(id, referee)] = Invitation { stage, wave: 1, offered_at: now }
  }
}

// ## The release without rounds

data ManuscriptWithoutRounds {
  title: Text,
  abstract: Text,
  link: Text?,
  subjects: List<Text>,
  authors: List<Text>,
  panel_size: PanelSize,
  entered_at: Moment,
  is_closed: Bool = false,
}

ManuscriptWithoutRounds is store.Row { version = 2 }

type WithoutRounds {
  people: store.Table<Text, PersonV2> = store.Table(),
  referees: store.Table<Text, RefereeV2> = store.Table(),
  manuscripts: store.Table<Text, ManuscriptWithoutRounds> = store.Table(),
  searches: store.Table<Text, Search> = store.Table(),
  invitations: store.Table<(Text, Text), Invitation> = store.Table(),
  reports: store.Table<(Text, Text), Report> = store.Table(),
}

WithoutRounds is store.Tables

WithoutRounds is saved_state.Stored {
  fn rules(_before: WithoutRounds, _after: WithoutRounds, edit _tx: Tx) {}
}

const without_rounds = saved_state.Database<WithoutRounds>.new()

fn save_without_rounds(journal: Journal) {
  with saved_state.Store = without_rounds.open() {
    without_rounds.change(no_caller(), (state, _) => {
      for id, place in journal.workplaces {
        state.people.put(id, PersonV2 { name: "Someone", workplaces: [place.spelling] })
      }

      for id, it in journal.manuscripts {
        state.manuscripts.put(id, ManuscriptWithoutRounds {
          title: it.title,
          abstract: it.abstract,
          link: it.link,
          subjects: it.subjects,
          authors: it.authors,
          panel_size: it.panel_size,
          entered_at: it.entered_at,
        })
      }

      for id, row in journal.referees { state.referees.put(id, row) }
      for id, row in journal.searches { state.searches.put(id, row) }
      for key, row in journal.invitations { state.invitations.put(key, row) }
      for key, row in journal.reports { state.reports.put(key, row) }
    })
  }
}

// ## The release that had rounds, but didn't know the rarer apostrophes and quotes

type WithoutRareQuotes {
  people: store.Table<Text, PersonV3> = store.Table(),
  coauthors: Coauthors = store.Table(),
  earlier_papers: store.Table<(Text, Text, Date), Size> = store.Table(),
  referees: store.Table<Text, RefereeV2> = store.Table(),
  manuscripts: store.Table<Text, ManuscriptV2> = store.Table(),
  searches: store.Table<Text, Search> = store.Table(),
  invitations: store.Table<(Text, Text), Invitation> = store.Table(),
  mended_to: Int = 0,
}

WithoutRareQuotes is store.Tables

WithoutRareQuotes is saved_state.Stored {
  fn rules(_before: WithoutRareQuotes, _after: WithoutRareQuotes, edit _tx: Tx) {}
}

const without_rare_quotes = saved_state.Database<WithoutRareQuotes>.new()

fn save_without_rare_quotes(journal: Journal) {
  with saved_state.Store = without_rare_quotes.open() {
    without_rare_quotes.change(no_caller(), (state, _) => {
      for id, place in journal.workplaces {
        state.people.put(id, PersonV3 { name: "Someone", workplaces: [place] })
      }

      for key, row in journal.coauthors { state.coauthors.put(key, row) }
      for key, row in journal.earlier_papers { state.earlier_papers.put(key, row) }
      for id, row in journal.referees { state.referees.put(id, row) }
      for id, row in journal.manuscripts { state.manuscripts.put(id, row) }
      for id, row in journal.searches { state.searches.put(id, row) }
      for key, row in journal.invitations { state.invitations.put(key, row) }
      state.mended_to = 1
    })
  }
}
