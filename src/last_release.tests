// Saves data as the last release did, under its looser rules.
import server/rules { no_caller }
import server/saved_state { Tx }
import server/store
import ./old_rows { PersonV2 }
import ./state { Invitation, Limit, Manuscript, Referee, Search, Stage }

type OldState {
  people: store.Table<Text, PersonV2> = store.Table(),
  referees: store.Table<Text, Referee> = store.Table(),
  manuscripts: store.Table<Text, Manuscript> = store.Table(),
  searches: store.Table<Text, Search> = store.Table(),
  invitations: store.Table<(Text, Text), Invitation> = store.Table(),
}

OldState is store.Tables

OldState is saved_state.Stored {
  fn rules(_before: OldState, _after: OldState, edit _tx: Tx) {}
}

const database = saved_state.Database<OldState>.new()

pub fn main() {
  with saved_state.Store = database.open() {
    database.change(no_caller(), (state, tx) => state.fill(tx.now))
  }
}

fn OldState.fill(edit self, now: Moment) {
  @people.put("zed", PersonV2 { name: "Zed", workplaces: ["université laval"] })
  @people.put("yan", PersonV2 { name: "Yan", workplaces: ["lima"] })

  // Ann is a colleague of Zed's who was missed, and his paper fills her limit.
  @enroll("ann", "universite laval", ["ants", "cats"], limit: 1)
  @enter("ants", "zed", [("ann", :accepted)], now)
  @enter("cats", "yan", [("ann", :offered)], now)

  // Bo has an offer that he can't accept.
  @enroll("bo", "oslo", ["bees"], limit: 0)
  @enroll("cy", "oslo", ["bees"], limit: 3)
  @enter("bees", "zed", [("bo", :offered)], now)

  // Di's refusal has left three offers short of a seat.
  for id in ["di", "ed", "flo", "gus"] { @enroll(id, "oslo", ["dogs"], limit: 3) }
  @enter("dogs", "zed", [("di", :offered), ("ed", :offered), ("flo", :offered)], now)
  @enter("eels", "zed", [("di", :declined)], now)
}

fn OldState.enroll(edit self, id: Str, workplace: Str, subjects: List<Text>, limit: Limit) {
  @people.put(id, PersonV2 { name: "Someone", workplaces: [workplace] })
  @referees.put(id, Referee { subjects, limit })
}

// Adds a manuscript with one seat. Its id is its subject.
fn OldState.enter(edit self, id: Str, author: Str, invited: [(Str, Stage)], now: Moment) {
  @manuscripts.put(id, Manuscript {
    title: "On {id}",
    abstract: "",
    link: none,
    subjects: [id],
    authors: [author],
    panel_size: 1,
    entered_at: now,
  })

  has_offers = invited.any(((_, stage)) => stage is :offered)
  @searches.put(id, Search { waves: 1, next_look: if has_offers { now + 14 * 24h } else { none } })
  for (referee, stage) in invited {
    @invitations.put((id, referee), Invitation { stage, wave: 1, offered_at: now })
  }
}
