// A dossier is one manuscript, with what it takes to judge a referee for it on one day. It gives
// the stored facts to conflicts.stet and panel.stet, and says how the earlier rounds went.
import time { Date }
import ./conflicts { Author, Byline, Conflict }
import ./panel { Need, PanelSize, Reader }
import ./state { Manuscript, Referee, Stage, State }
import ./terms {
  has_dropped_out, has_expertise, has_reader, is_impartial, is_returning, lists_panel,
  wrote_earlier_round,
}

pub data Dossier {
  id: Text,
  manuscript: Manuscript,
  byline: Byline,
  earlier_authors: Set<Text>,
  today: Date,
}

pub fn dossier_at(state: State, id: Str, now: Moment) -> Dossier {
  claim result.id == id and result.today == time.date(now) and result.is_drawn_from(state)

  manuscript = state.manuscript(id)
  authors = manuscript.authors.map(author => Author {
    id: author,
    workplaces: state.person(author).workplaces,
  })

  earlier_authors =
    Set.of(manuscript.earlier_rounds.flat_map(round => state.manuscript(round).authors))
  Dossier { id, manuscript, byline: Byline(authors), earlier_authors, today: time.date(now) }
}

pub spec fn Dossier.is_drawn_from(self, state: State) -> Bool {
  state.manuscripts.row(@id) == @manuscript
    and (every person: Text {
      @earlier_authors.has(person) == wrote_earlier_round(state, @id, person)
    })
    and @byline.authors.size == @manuscript.authors.size
    and every i, author in @byline.authors {
      author.id == @manuscript.authors[i]
        and state.people.row(author.id)?.workplaces == author.workplaces
    }
}

pub fn Dossier.conflict(self, state: State, referee: Str) -> Conflict? {
  claim if @is_drawn_from(state) {
    (result is none) == is_impartial(state, @id, referee, @today)
  }

  if @earlier_authors.has(referee) { return :author }
  conflicts.find(referee, state.person(referee).workplaces, @byline, state.coauthors, @today)
}

// The manuscript's subjects that the referee is qualified to read.
pub fn Dossier.known_to(self, referee: Referee) -> List<Text> {
  claim every subject: Text {
    result.has(subject) == (@manuscript.subjects.has(subject) and referee.subjects.has(subject))
  }

  @manuscript.subjects.filter(subject => referee.subjects.has(subject))
}

// ## The panel

pub fn Dossier.readers(self, state: State) -> List<Reader> {
  claim if @is_drawn_from(state) {
    lists_panel(state, @id, @today, result.map(reader => reader.id))
  }

  claim if @is_drawn_from(state) {
    every reader in result { has_expertise(state, @id, reader.id, reader.expertise) }
  }

  state.referees_at(@id, [:accepted, :reported])
    .filter(id => @conflict(state, id) is none)
    .map(id => Reader { id, expertise: @known_to(state.referee(id)) })
}

pub fn Dossier.needs(self, state: State) -> List<Need> {
  claim if @is_drawn_from(state) {
    every subject: Text {
      result.has(:reader(subject))
        == (@manuscript.subjects.has(subject) and not has_reader(state, @id, subject, @today))
    }
  }

  claim every empty: PanelSize {
    result.has(:seats(empty)) == (@readers(state).size + empty == @manuscript.panel_size)
  }

  panel.needs(@manuscript.panel_size, @manuscript.subjects, @readers(state))
}

// ## Earlier rounds

// How the referee dropped out of an earlier round, if they did.
pub fn Dossier.dropped_out_as(self, state: State, referee: Str) -> Stage? {
  claim if @is_drawn_from(state) { (result is not none) == has_dropped_out(state, @id, referee) }

  for round in @manuscript.earlier_rounds {
    stage = state.invitations.get((round, referee))?.stage
    if stage is some(:declined | :expired | :removed) { return stage }
  }

  none
}

pub fn Dossier.goes_back_to(self, state: State, referee: Str) -> Bool {
  claim if @is_drawn_from(state) { result == is_returning(state, @id, referee) }

  has_reported = @manuscript.earlier_rounds.any(
    round => state.invitations.get((round, referee))?.stage == :reported
  )
  has_reported and @dropped_out_as(state, referee) is none
}
