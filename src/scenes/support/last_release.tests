// Saves data as earlier releases did, before rounds and under looser rules.
import server/rules { no_caller }
import server/saved_state { Tx }
import server/store
import /src/old_rows { PersonV2, RefereeV2 }
import /src/panel { PanelSize }
import /src/state { Invitation, Limit, Report, Search, Stage }

data Manuscript {
  title: Text,
  abstract: Text,
  link: Text?,
  subjects: List<Text>,
  authors: List<Text>,
  panel_size: PanelSize,
  entered_at: Moment,
  is_closed: Bool = false,
}

Manuscript is store.Row { version = 2 }

type OldState {
  people: store.Table<Text, PersonV2> = store.Table(),
  referees: store.Table<Text, RefereeV2> = store.Table(),
  manuscripts: store.Table<Text, Manuscript> = store.Table(),
  searches: store.Table<Text, Search> = store.Table(),
  invitations: store.Table<(Text, Text), Invitation> = store.Table(),
  reports: store.Table<(Text, Text), Report> = store.Table(),
}

OldState is store.Tables

OldState is saved_state.Stored {
  fn rules(_before: OldState, _after: OldState, edit _tx: Tx) {}
}

const database = saved_state.Database<OldState>.new()

// With the argument "reported", it saves a paper that's ready to be revised.
pub fn main() {
  is_reported = Env.args()[0] == "reported"
  with saved_state.Store = database.open() {
    database.change(no_caller(), (state, tx) => if is_reported {
      state.fill_first_round(tx.now)
    } else {
      state.fill(tx.now)
    })
  }
}

fn OldState.fill(edit self, now: Moment) {
  @people.put("zed", PersonV2 { name: "Zed", workplaces: ["université laval"] })
  @people.put("yan", PersonV2 { name: "Yan", workplaces: ["lima"] })

  // Ann is a colleague of Zed's who was missed, and his paper fills her limit.
  @enroll("ann", "universite laval", ["ants", "cats"], limit: 1)
  @enter("ants", "zed", [("ann", :accepted)], now)
  @enter("cats", "yan", [("ann", :offered)], now)

  // Bo has an offer that he can't accept.
  @enroll("bo", "oslo", ["bees"], limit: 0)
  @enroll("cy", "oslo", ["bees"], limit: 3)
  @enter("bees", "zed", [("bo", :offered)], now)

  // Di's refusal has left three offers short of a seat.
  for id in ["di", "ed", "flo", "gus"] { @enroll(id, "oslo", ["dogs"], limit: 3) }
  @enter("dogs", "zed", [("di", :offered), ("ed", :offered), ("flo", :offered)], now)
  @enter("eels", "zed", [("di", :declined)], now)
}

fn OldState.fill_first_round(edit self, now: Moment) {
  @people.put("zed", PersonV2 { name: "Zed", workplaces: ["lima"] })
  for id in ["ann", "bo", "cy", "di", "ed", "flo", "gus"] {
    @enroll(id, "oslo", ["bees"], limit: 3)
  }

  @enter("bees", "zed", [("ann", :reported), ("bo", :reported), ("cy", :declined)], now, seats: 2)
  for id in ["ann", "bo"] {
    @reports.put(("bees", id), Report {
      recommendation: :major_revision,
      comments: "{id} on round 1",
      sent_at: now,
    })
  }
}

fn OldState.enroll(edit self, id: Str, workplace: Str, subjects: List<Text>, limit: Limit) {
  @people.put(id, PersonV2 { name: "Someone", workplaces: [workplace] })
  @referees.put(id, RefereeV2 { subjects, limit })
}

// Adds a manuscript, whose id is its subject.
fn OldState.enter(
  edit self,
  id: Str,
  author: Str,
  invited: [(Str, Stage)],
  now: Moment,
  seats: PanelSize = 1,
) {
  @manuscripts.put(id, Manuscript {
    title: "On {id}",
    abstract: "",
    link: none,
    subjects: [id],
    authors: [author],
    panel_size: seats,
    entered_at: now,
  })

  has_offers = invited.any(((_, stage)) => stage is :offered)
  @searches.put(id, Search { waves: 1, next_look: if has_offers { now + 14 * 24h } else { none } })
  for (referee, stage) in invited {
    @invitations.put((id, referee), Invitation { stage, wave: 1, offered_at: now })
  }
}
