// The stored data. Each change is checked against rules.stet, and synced to disk before its
// response is sent.
import json { Json }
import time { Date }
import server/saved_state { Tx }
import server/store
import ./conflicts { Coauthors }
import ./follow_up
import ./names { Name, Workplace }
import ./old_rows
import ./panel { PanelSize }
import ./rules
import ./terms { adds_no_reviews, is_sound, is_written_by }

// An author, a referee or both. `workplaces` are the current ones.
pub data Person { name: Name, workplaces: List<Workplace> }

pub Person is store.Row {
  version = 4
  fn upgrade(take old: old_rows.PersonV3) -> Person { old.upgraded() }
}

pub type Limit = Int where 0 <= it <= 1000
pub type EarlierCount = Int where 0 <= it <= 100_000

pub data Referee {
  subjects: List<Text>,
  limit: Limit,  // on the reviews that they've accepted and not yet reported
  is_paused: Bool = false,
  account: Text? = none,
  // How they answered the journal before they were enrolled here.
  earlier_acceptances: EarlierCount = 0,
  earlier_refusals: EarlierCount = 0,
}

pub Referee is store.Row {
  version = 3
  fn upgrade(take old: old_rows.RefereeV2) -> Referee { old.upgraded() }
}

pub data RefereeIndexes { account: store.Index<Text>, subject: store.Index<Text> }

pub RefereeIndexes is store.Indexes<Text, Referee> {
  fn add_keys(edit self, _id: Text, referee: Referee) {
    claim every account: Text {
      @account.has(account) == ((old @account).has(account) or referee.account == account)
    }

    claim every subject: Text {
      @subject.has(subject) == ((old @subject).has(subject) or referee.subjects.has(subject))
    }

    if referee.account is some(account) { @account.add_unique(account) }
    for subject in referee.subjects { @subject.add(subject) }
  }
}

pub data Manuscript {
  title: Text,
  abstract: Text,
  link: Text?,  // to the full text
  subjects: List<Text>,
  authors: List<Text>,
  panel_size: PanelSize,
  entered_at: Moment,
  is_closed: Bool = false,
  earlier_rounds: List<Text> = [],  // the manuscripts that it's a revision of, oldest first
}

pub fn Manuscript.round(self) -> Int { @earlier_rounds.size + 1 }

pub Manuscript is store.Row {
  version = 3
  fn upgrade(take old: old_rows.ManuscriptV2) -> Manuscript { old.upgraded() }
}

pub data ManuscriptIndexes { author: store.Index<Text>, earlier_round: store.Index<Text> }

pub ManuscriptIndexes is store.Indexes<Text, Manuscript> {
  fn add_keys(edit self, _id: Text, manuscript: Manuscript) {
    claim every author: Text {
      @author.has(author) == ((old @author).has(author) or manuscript.authors.has(author))
    }

    claim every id: Text {
      @earlier_round.has(id) == ((old @earlier_round).has(id) or manuscript.earlier_rounds.has(id))
    }

    for author in manuscript.authors { @author.add(author) }
    for id in manuscript.earlier_rounds { @earlier_round.add(id) }
  }
}

// How far the search for a manuscript's referees has got. It's next looked at when an offer runs
// out or a conflict lapses, or sooner if there were too few people to ask.
pub data Search { waves: Int = 0, next_look: Moment? = none }

pub Search is store.Row {
  version = 2
  fn upgrade(take old: old_rows.SearchV1) -> Search { old.upgraded() }
}

pub data SearchIndexes { next_look: store.Due }

pub SearchIndexes is store.Indexes<Text, Search> {
  fn add_keys(edit self, _id: Text, search: Search) { @next_look.add(search.next_look) }
}

// A wave can ask someone again only if it was the service that took the offer back.
pub table Stage | may_ask_again: Bool {
  offered       | false
  accepted      | false
  reported      | false
  declined      | false
  expired       | false
  removed       | false  // by an editor
  conflicted    | true
  not_needed    | true
  no_room       | true  // under the referee's limit
}

pub data Invitation { stage: Stage, wave: Int, offered_at: Moment }

const time_to_answer = 14 * 24h

pub fn Invitation.deadline(self) -> Moment { @offered_at + time_to_answer }

// An offer is over at its deadline, even before that has been saved.
pub fn Invitation.stage_at(self, now: Moment) -> Stage {
  if @stage is :offered and now >= @deadline() { :expired } else { @stage }
}

pub data InvitationIndexes {
  stage: store.Index<(Text, Text)>,      // by referee, and the name of the stage
  offered: store.Index<(Text, Moment)>,  // by referee
}

pub InvitationIndexes is store.Indexes<(Text, Text), Invitation> {
  fn add_keys(edit self, key: (Text, Text), invitation: Invitation) {
    (_, referee) = key
    @stage.add((referee, invitation.stage.name))
    @offered.add((referee, invitation.offered_at))
  }
}

pub type Recommendation = accept | minor_revision | major_revision | reject
pub data Report is Json { recommendation: Recommendation, comments: Text, sent_at: Moment }

pub data IdentityIndexes { person: store.Index<Text> }

pub IdentityIndexes is store.Indexes<Text, Text> {
  fn add_keys(edit self, _account: Text, person: Text) { @person.add(person) }
}

pub type State {
  pub people: store.Table<Text, Person> = store.Table(),
  // coauthorships.stet keeps these three, and says what they mean. Their names are stored, and in
  // them a "paper" is a coauthorship.
  pub coauthors: Coauthors = store.Table(),
  pub earlier_papers: store.Table<(Text, Text, Date), Size> = store.Table(),
  pub removable_papers: store.Table<(Text, Text, Date, Text), Size> = store.Table(),
  // A referee has the same id as their person.
  pub referees: store.Table<Text, Referee, store.InMemory, RefereeIndexes> = store.Table(),
  pub manuscripts: store.Table<Text, Manuscript, store.InMemory, ManuscriptIndexes> = store.Table(),
  // by manuscript
  pub searches: store.Table<Text, Search, store.InMemory, SearchIndexes> = store.Table(),
  // By manuscript and referee.
  pub invitations: store.Table<(Text, Text), Invitation, store.InMemory, InvitationIndexes> =
    store.Table(),
  pub reports: store.Table<(Text, Text), Report> = store.Table(),  // under their invitations' keys
  // Which person an account is, as the chief has said. It's kept whether or not they're an editor.
  pub identities: store.Table<Text, Text, store.InMemory, IdentityIndexes> = store.Table(),
  pub mended_to: Int = 0,  // the revision of old_data.stet that last ran
}

pub State is store.Tables

pub const database = saved_state.Database<State>.new()

pub State is saved_state.Stored {
  keeps_members = true

  // Many routes and jobs can lower a chance, so it's noticed here and not in each of them.
  fn add_to_change(before: State, edit after: State, edit tx: Tx) {
    follow_up.after_invitation_changes(before, edit after, tx.now)
  }

  // This runs after every change, whichever route or job made it. If a rule is broken, nothing is
  // saved.
  fn rules(before: State, after: State, edit tx: Tx) {
    // A new table won't compile until it's listed here. Give it a rule too.
    State {
      people: _,
      coauthors: _,
      earlier_papers: _,
      removable_papers: _,
      referees: _,
      manuscripts: _,
      searches: _,
      invitations: _,
      reports: _,
      identities: _,
      mended_to: _,
    } = after

    tx.guard_rule("only an editor keeps the records", rules.editor_keeps_records(before, after, tx))
    tx.guard_rule(
      "only the chief says who an account is",
      rules.chief_identifies(before, after, tx),
    )
    tx.guard_rule("coauthorship goes both ways", rules.coauthorship_is_mutual(before, after))

    keeps_links = tx.keeps_rule(
      "only the chief takes a referee's account away, or hands on their reports",
      rules.chief_relinks(before, after, tx),
    )
    proved require keeps_links

    leaves_own_alone = tx.keeps_rule(
      "no editor changes their own manuscript",
      rules.author_leaves_manuscript_alone(before, after, tx),
    )
    proved require leaves_own_alone

    sets_own_limit = tx.keeps_rule(
      "only a referee changes their limit, or pauses",
      rules.referee_sets_limit(before, after, tx),
    )
    proved require sets_own_limit

    within_limit = tx.keeps_rule(
      "nobody has more reviews than their limit",
      rules.limits_are_kept(before, after),
    )
    proved require within_limit

    has_no_conflicts = rules.has_no_conflicts(before, after, tx)
    tx.guard_rule("nobody holds a paper that they have a conflict with", has_no_conflicts)

    answers_own_offer =
      tx.keeps_rule("only the invited referee answers", rules.referee_answers(before, after, tx))
    proved require answers_own_offer

    tx.guard_rule(
      "an invitation goes through its stages in order",
      rules.stages_are_in_order(before, after),
    )
    tx.guard_rule("only an editor removes a referee", rules.editor_removes(before, after, tx))

    cancels_one = tx.keeps_rule(
      "only an editor cancels an answer, and for one referee at a time",
      rules.editor_cancels_one_answer(before, after, tx),
    )
    proved require cancels_one

    final_reports =
      tx.keeps_rule("a report is never changed or removed", rules.reports_are_final(before, after))
    proved require final_reports

    tx.guard_rule("a review ends with its report", rules.reports_match_stages(before, after))

    have_room = tx.keeps_rule(
      "nobody at their limit has an open offer",
      rules.offers_have_room(before, after),
    )
    proved require have_room

    in_line = tx.keeps_rule(
      "a paper's rounds form one line, and only the latest is open",
      rules.rounds_form_a_line(before, after),
    )
    proved require in_line

    spares_dropouts = tx.keeps_rule(
      "nobody who dropped out of a round is offered a later one",
      rules.dropouts_are_not_asked(before, after),
    )
    proved require spares_dropouts

    // Every change takes a manuscript away from anyone whom it gives a conflict, so that guard
    // never has to refuse an editor's correction.
    if not tx.skips_proof {
      spec today = time.date(tx.now)
      proved require if is_sound(before, today) { is_sound(after, today) }
      proved require if is_sound(before, today) { has_no_conflicts }
    }
  }
}

// These look up an id that another row holds. None of these rows is ever removed.
pub fn State.person(self, id: Str) -> Person { @people.get(id) else panic("a person is gone") }
pub fn State.search(self, id: Str) -> Search { @searches.get(id) else panic("a search is gone") }
pub fn State.referee(self, id: Str) -> Referee { @referees.get(id) else panic("a referee is gone") }

pub fn State.manuscript(self, id: Str) -> Manuscript {
  @manuscripts.get(id) else panic("a manuscript is gone")
}

pub fn State.invitation(self, manuscript: Str, referee: Str) -> Invitation {
  @invitations.get((manuscript, referee)) else panic("an invitation is gone")
}

// How many of the referee's invitations are at this stage.
pub fn State.count(self, referee: Str, stage: Stage) -> Int {
  @invitations.count_by(it => it.stage, (referee, stage.name))
}

pub fn State.offers_since(self, referee: Str, since: Moment) -> Size {
  @invitations.all_by(it => it.offered).under(referee).from((referee, since)).count()
}

// Those whose invitation to review the manuscript is at one of these stages.
pub fn State.referees_at(self, manuscript: Str, stages: [Stage]) -> List<Text> {
  claim result.all_distinct(referee => referee)
  claim every referee: Text {
    result.has(referee)
      == (@invitations.row((manuscript, referee)) is some(it) and stages.has(it.stage))
  }

  rows = @invitations.all().under(manuscript).to_list()
  prove every row in rows { row.0.0 == manuscript }
  prove every row in rows { @invitations.row((manuscript, row.0.1)) == row.1 }
  prove every referee: Text {
    if @invitations.row((manuscript, referee)) is not none {
      rows.map(row => row.0).has((manuscript, referee))
    }
  }

  prove every referee: Text {
    if @invitations.row((manuscript, referee)) is not none {
      any row in rows { row.0.1 == referee }
    }
  }

  rows.filter(((_, invitation)) => stages.has(invitation.stage)).map((((_, referee), _)) => referee)
}

// The manuscripts for which the referee's invitation is at one of these stages.
pub fn State.manuscripts_at(self, referee: Str, stages: [Stage]) -> List<Text> {
  claim every manuscript: Text {
    if @invitations.row((manuscript, referee)) is some(it) and stages.has(it.stage) {
      result.has(manuscript)
    }
  }

  claim every manuscript in result {
    @invitations.row((manuscript, referee)) is some(it) and stages.has(it.stage)
  }

  var found = List<Text>()
  for done, stage in stages {
    invariant every manuscript: Text {
      if @invitations.row((manuscript, referee)) is some(it) and stages[..done].has(it.stage) {
        found.has(manuscript)
      }
    }

    keys = @invitations.all_with_key(it => it.stage, (referee, stage.name)).keys()
    found.append(keys.map(((manuscript, _)) => manuscript))
  }

  found
}

pub fn State.experts_in(self, subject: Str) -> List<Text> {
  claim every id: Text {
    result.has(id) == (@referees.row(id) is some(referee) and referee.subjects.has(subject))
  }

  @referees.all_with_key(it => it.subject, subject).keys()
}

pub fn State.manuscripts_by(self, author: Str) -> List<Text> {
  claim every id: Text {
    result.has(id) == (@manuscripts.row(id) is some(manuscript) and manuscript.authors.has(author))
  }

  @manuscripts.all_with_key(it => it.author, author).keys()
}

pub fn State.lists_author(self, id: Str, person: Str) -> Bool {
  claim result == is_written_by(self, id, person)

  @manuscripts.read(id, manuscript => manuscript.authors.has(person)) == true
}

// The rounds that came after this one. They're oldest first, since later ids sort last.
pub fn State.later_rounds(self, id: Str) -> List<Text> {
  claim every later: Text {
    result.has(later) == (@manuscripts.row(later) is some(it) and it.earlier_rounds.has(id))
  }

  @manuscripts.all_with_key(it => it.earlier_round, id).keys()
}

// The accounts that the chief has said are this person.
pub fn State.accounts_of(self, person: Str) -> List<Text> {
  @identities.all_with_key(it => it.person, person).keys()
}

// Those who have an open offer of the manuscript, or owe a report on it.
pub fn State.holders(self, manuscript: Str) -> List<Text> {
  @referees_at(manuscript, [:offered, :accepted])
}

pub fn State.look_at(edit self, manuscript: Str, when: Moment?) {
  @searches.put(manuscript, Search { ..@search(manuscript), next_look: when })
}

pub fn State.offer(edit self, manuscript: Str, referee: Str, wave: Int, now: Moment) {
  claim adds_no_reviews(old self, self)

  @invitations.put((manuscript, referee), Invitation { stage: :offered, wave, offered_at: now })
}

pub fn State.set_stage(edit self, manuscript: Str, referee: Str, stage: Stage) {
  claim if stage is not :accepted { adds_no_reviews(old self, self) }

  var invitation = @invitation(manuscript, referee)
  invitation.stage = stage
  @invitations.put((manuscript, referee), invitation)
}
