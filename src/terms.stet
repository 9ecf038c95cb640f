// What the words in the rules mean, in terms of the stored records alone. The claims are written
// with these, and no running code uses them.
import time { Date }
import ./conflicts
import ./state { State }

// ## Conflicts

// Whether the referee is neither an author of the manuscript, nor an author's colleague or recent
// coauthor.
pub spec fn is_impartial(state: State, id: Text, referee: Text, today: Date) -> Bool {
  state.manuscripts.row(id) is some(manuscript)
    and state.people.row(referee) is some(person)
    and every author in manuscript.authors {
      author != referee
        and state.people.row(author) is some(writer)
        and (every place in person.workplaces { not writer.workplaces.has(place) })
        and not (state.coauthors.row((referee, author)) is some(last_on)
          and conflicts.is_recent(last_on, today))
    }
}

// ## Panels

// Whether this is one of the manuscript's subjects, and the referee knows it.
pub spec fn is_qualified(state: State, id: Text, referee: Text, subject: Text) -> Bool {
  state.manuscripts.row(id) is some(manuscript)
    and manuscript.subjects.has(subject)
    and state.referees.row(referee) is some(record)
    and record.subjects.has(subject)
}

pub spec fn has_expertise(state: State, id: Text, referee: Text, expertise: [Text]) -> Bool {
  every subject: Text {
    expertise.has(subject) == is_qualified(state, id, referee, subject)
  }
}

pub spec fn is_on_panel(state: State, id: Text, referee: Text, today: Date) -> Bool {
  state.invitations.row((id, referee))?.stage is some(:accepted | :reported)
    and is_impartial(state, id, referee, today)
}

// Whether `panel` names everyone who is on the panel, once each, and nobody else.
pub spec fn lists_panel(state: State, id: Text, today: Date, panel: [Text]) -> Bool {
  panel.all_distinct(referee => referee)
    and every referee: Text { panel.has(referee) == is_on_panel(state, id, referee, today) }
}

pub spec fn has_reader(state: State, id: Text, subject: Text, today: Date) -> Bool {
  any referee: Text {
    is_on_panel(state, id, referee, today) and is_qualified(state, id, referee, subject)
  }
}
