// Saves data as a release did that had rounds, and knew fewer styles of apostrophe and quote.
import time { Date }
import server/rules { no_caller }
import server/saved_state { Tx }
import server/store
import /src/conflicts { Coauthors }
import /src/names { Workplace }
import /src/old_rows { ManuscriptV2, PersonV3, RefereeV2 }
import /src/state { Invitation, Search, Stage }

type OldState {
  people: store.Table<Text, PersonV3> = store.Table(),
  coauthors: Coauthors = store.Table(),
  earlier_papers: store.Table<(Text, Text, Date), Size> = store.Table(),
  referees: store.Table<Text, RefereeV2> = store.Table(),
  manuscripts: store.Table<Text, ManuscriptV2> = store.Table(),
  searches: store.Table<Text, Search> = store.Table(),
  invitations: store.Table<(Text, Text), Invitation> = store.Table(),
  mended_to: Int = 0,
}

OldState is store.Tables

OldState is saved_state.Stored {
  fn rules(_before: OldState, _after: OldState, edit _tx: Tx) {}
}

const database = saved_state.Database<OldState>.new()

pub fn main() {
  with saved_state.Store = database.open() {
    database.change(no_caller(), (state, tx) => state.fill(tx.now))
  }
}

fn OldState.fill(edit self, now: Moment) {
  @mended_to = 1
  @employ("zed", "xi'an university", match_key: "xianuniversity")

  // Ann is a colleague of Zed's who was missed.
  @enroll("ann", "ants")
  @employ("ann", "xi\u{2b9}an university", match_key: "xi\u{2b9}anuniversity")
  @enter("ants", ["zed"], [("ann", :accepted)], now)

  @enroll("bo", "«dark» matter")

  // Yan and Zed's paper on cats was recorded twice, and their earlier one on dogs not at all.
  @employ("yan", "quito", match_key: "quito")
  @enter("cats", ["zed", "yan"], [], now)
  @enter("dogs", ["zed", "yan"], [], now - 24h)
  @write_together("yan", "zed", time.date(now))
  @earlier_papers.put(("yan", "zed", time.date(now)), 1)

  // Cy is off this panel until 2027-03-04, and nothing is due until the offers run out.
  for id in ["cy", "di", "ed", "flo"] { @enroll(id, "bees") }
  @write_together("cy", "zed", Date { year: 2023, month: 3, day: 3 })
  @enter(
    "bees",
    ["zed"],
    [("cy", :reported), ("di", :offered), ("ed", :offered), ("flo", :offered)],
    now,
  )
}

fn OldState.write_together(edit self, one: Str, other: Str, on: Date) {
  @coauthors.put((one, other), on)
  @coauthors.put((other, one), on)
}

fn OldState.employ(edit self, id: Str, spelling: Str, match_key: Str) {
  @people.put(id, PersonV3 { name: "Someone", workplaces: [Workplace { spelling, match_key }] })
}

fn OldState.enroll(edit self, id: Str, subject: Str) {
  @employ(id, "oslo", match_key: "oslo")
  @referees.put(id, RefereeV2 { subjects: [subject], limit: 3 })
}

// Adds a manuscript with one seat, whose id is its subject.
fn OldState.enter(edit self, id: Str, authors: List<Text>, invited: [(Str, Stage)], now: Moment) {
  @manuscripts.put(id, ManuscriptV2 {
    title: "On {id}",
    abstract: "",
    link: none,
    subjects: [id],
    authors,
    panel_size: 1,
    entered_at: now,
  })

  has_offers = invited.any(((_, stage)) => stage is :offered)
  @searches.put(id, Search { waves: 1, next_look: if has_offers { now + 14 * 24h } else { none } })
  for (referee, stage) in invited {
    @invitations.put((id, referee), Invitation { stage, wave: 1, offered_at: now })
  }
}
