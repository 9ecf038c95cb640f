// The tests behind `State.rules`. Each judges one change, from the data before and after it, and
// calls none of the code that makes the decisions.
import time
import server/saved_state { Tx }
import ./access
import ./names
import ./state { Manuscript, Referee, Stage, State }
import ./terms { has_dropped_out, has_room, is_offered, is_sound, wrote }

// ## Records

pub fn editor_keeps_records(before: State, after: State, tx: Tx) -> Bool {
  is_editor = tx.role >= access.editor_role
  after.people.all_changes(before.people, (_, _, _) => is_editor)
    and after.coauthors.all_changes(before.coauthors, (_, _, _) => is_editor)
    and after.earlier_papers.all_changes(before.earlier_papers, (_, _, _) => is_editor)
    and after.removable_papers.all_changes(before.removable_papers, (_, _, _) => is_editor)
    and after.manuscripts.all_changes(before.manuscripts, (_, _, _) => is_editor)
    and after.referees.all_changes(before.referees, (_, was, now) => {
      is_editor or differs_only_in_availability(was, now)
    })
}

fn differs_only_in_availability(was: Referee?, now: Referee?) -> Bool {
  was is some(earlier)
    and now is some(later)
    and later == Referee { ..earlier, limit: later.limit, is_paused: later.is_paused }
}

pub fn chief_identifies(before: State, after: State, tx: Tx) -> Bool {
  after.identities.all_changes(before.identities, (_, _, _) => tx.role >= access.chief_role)
}

// Anyone else may only give an account to a referee who has neither an account nor a report.
pub fn chief_relinks(before: State, after: State, tx: Tx) -> Bool {
  after.referees.all_changes(before.referees, (id, was, now) => {
    tx.role >= access.chief_role
      or now?.account == was?.account
      or (was?.account is none and after.count(id, :reported) == 0)
  })
}

// A conflict or a wave may still follow from what its author does to other records.
pub fn author_leaves_manuscript_alone(before: State, after: State, tx: Tx) -> Bool {
  after.manuscripts.all_changes(before.manuscripts, (id, _, _) => {
    not is_by(before, tx.user_id, id) and not is_by(after, tx.user_id, id)
  })
    and after.invitations.all_changes(before.invitations, ((id, _), was, now) => {
      is_by_editor = now?.stage == :removed or cancels_answer(was?.stage, now?.stage)
      not is_by_editor or not is_by(before, tx.user_id, id)
    })
}

fn is_by(state: State, account: Str, id: Str) -> Bool {
  claim if result { wrote(state, account, id) }

  person = state.identities.get(account) else return false
  manuscript = state.manuscripts.get(id) else return false
  rounds = manuscript.earlier_rounds + [id] + state.later_rounds(id)
  rounds.any(round => state.lists_author(round, person))
}

pub fn coauthorship_is_mutual(before: State, after: State) -> Bool {
  after.coauthors.all_changes(before.coauthors, ((person, other), _, last_on) => {
    after.coauthors.get((other, person)) == last_on
  })
}

// ## Rounds

// A manuscript joins the end of a line, keeps its place, and doesn't change once it's closed.
pub fn rounds_form_a_line(before: State, after: State) -> Bool {
  after.manuscripts.all_changes(before.manuscripts, (id, was, now) => {
    manuscript = now else return false
    match was {
      some(former) => not former.is_closed and manuscript.earlier_rounds == former.earlier_rounds
      none => extends_its_line(after, id, manuscript)
    }
  })
}

fn extends_its_line(state: State, id: Str, manuscript: Manuscript) -> Bool {
  last = manuscript.earlier_rounds.last() else return true
  state.manuscripts.get(last) is some(previous)
    and previous.is_closed
    and manuscript.earlier_rounds == previous.earlier_rounds + [last]
    and state.later_rounds(last).all(later => later == id)
}

pub fn dropouts_are_not_asked(before: State, after: State) -> Bool {
  after.invitations.all_changes(before.invitations, ((id, referee), _, now) => {
    now?.stage != :offered or not dropped_out_earlier(after, id, referee)
  })
}

fn dropped_out_earlier(state: State, id: Str, referee: Str) -> Bool {
  claim result == has_dropped_out(state, id, referee)

  rounds = state.manuscripts.read(id, it => it.earlier_rounds) else panic("a manuscript is gone")
  rounds.any(round => {
    state.invitations.get((round, referee))?.stage is some(:declined | :expired | :removed)
  })
}

// ## Limits

pub fn referee_sets_limit(before: State, after: State, tx: Tx) -> Bool {
  after.referees.all_changes(before.referees, (_, was, now) => {
    was is not some(referee)
      or (now?.limit == referee.limit and now?.is_paused == referee.is_paused)
      or referee.account == tx.user_id
  })
}

// A limit can be broken from either side.
pub fn limits_are_kept(before: State, after: State) -> Bool {
  after.invitations.all_changes(before.invitations, ((_, id), _, now) => {
    now?.stage != :accepted or is_within_limit(after, id)
  })
    and after.referees.all_changes(before.referees, (id, was, now) => {
      (now?.limit else 0) >= (was?.limit else 0) or is_within_limit(after, id)
    })
}

fn is_within_limit(state: State, id: Str) -> Bool {
  state.invitations.count_by(it => it.stage, (id, "accepted"))
    <= (state.referees.get(id)?.limit else 0)
}

// A new offer, an acceptance or a lower limit could each leave an offer without room.
pub fn offers_have_room(before: State, after: State) -> Bool {
  after.invitations.all_changes(before.invitations, ((_, id), _, now) => {
    now?.stage is not some(:offered | :accepted) or has_room_or_no_offers(after, id)
  })
    and after.referees.all_changes(before.referees, (id, was, now) => {
      (now?.limit else 0) >= (was?.limit else 0) or has_room_or_no_offers(after, id)
    })
}

fn has_room_or_no_offers(state: State, id: Str) -> Bool {
  claim if has_room(state, id) or every manuscript: Text { not is_offered(state, manuscript, id) } {
    result
  }

  if state.count(id, :accepted) < (state.referees.get(id)?.limit else 0) { return true }

  offers = state.invitations.all_with_key(it => it.stage, (id, "offered")).keys()
  prove if offers.first() is some(key) { is_offered(state, key.0, id) }
  offers.is_empty()
}

// ## Conflicts

// A conflict can come from a new invitation, or from a change to the records behind an old one.
pub fn has_no_conflicts(before: State, after: State, tx: Tx) -> Bool {
  claim if is_sound(after, time.date(tx.now)) { result }

  after.invitations.all_changes(before.invitations, (key, _, _) => is_fair(after, key, tx.now))
    and after.manuscripts.all_changes(
      before.manuscripts,
      (id, _, _) => has_fair_referees(after, id, tx.now),
    )
    and after.people.all_changes(before.people, (id, _, _) => {
      holds_fairly(after, id, tx.now) and no_colleague_holds_work_by(after, id)
    })
    and people_with_changed_coauthors(before, after).all(id => holds_fairly(after, id, tx.now))
}

// One manuscript changes a row for every pair of its authors, so testing each row would test each
// person up to 99 times. This collects the people first. `all_changes` is the store's only way to
// visit just the keys that a change edited, and answering true keeps it going.
fn people_with_changed_coauthors(before: State, after: State) -> Set<Text> {
  var people = Set<Text>()
  _ = after.coauthors.all_changes(before.coauthors, ((person, _), _, _) => {
    people.add(person)
    true
  })

  people
}

fn has_fair_referees(state: State, manuscript: Str, now: Moment) -> Bool {
  state.invitations.all().under(manuscript).keys().all(key => is_fair(state, key, now))
}

// A change to one author can't affect how a referee stands with the others, so this skips them.
fn no_colleague_holds_work_by(state: State, author: Str) -> Bool {
  workplaces = state.person(author).workplaces
  state.manuscripts_by(author).all(manuscript => {
    state.holders(manuscript).all(referee => {
      not state.person(referee).workplaces.any(place => names.has_match(workplaces, place))
    })
  })
}

fn holds_fairly(state: State, referee: Str, now: Moment) -> Bool {
  state.manuscripts_at(referee, [:offered, :accepted]).all(id => is_fair(state, (id, referee), now))
}

// Whether this invitation has ended, or is free of conflicts.
fn is_fair(state: State, key: (Text, Text), now: Moment) -> Bool {
  claim if is_sound(state, time.date(now)) { result }

  if state.invitations.get(key)?.stage is not some(:offered | :accepted) { return true }

  (id, referee) = key
  manuscript = state.manuscript(id)
  if manuscript.earlier_rounds.any(round => state.lists_author(round, referee)) { return false }

  workplaces = state.person(referee).workplaces
  manuscript.authors.all(author => {
    // This runs for every author of every offer, so it doesn't copy their record.
    is_colleague = state.people.read(author, writer => {
      writer.workplaces.any(place => names.has_match(workplaces, place))
    }) else panic("a person is gone")

    is_coauthor = state.coauthors.get((author, referee)) is some(last_on)
      and (last_on.plus_months(48) is not some(last_day) or time.date(now) <= last_day)
    author != referee and not is_colleague and not is_coauthor
  })
}

// ## Invitations

pub fn referee_answers(before: State, after: State, tx: Tx) -> Bool {
  after.invitations.all_changes(before.invitations, ((_, id), was, now) => {
    is_answer = now?.stage is some(:accepted | :declined | :reported) and now?.stage != was?.stage
    not is_answer or before.referees.get(id)?.account == tx.user_id
  })
}

pub fn editor_removes(before: State, after: State, tx: Tx) -> Bool {
  after.invitations.all_changes(before.invitations, (_, _, now) => {
    now?.stage != :removed or tx.role >= access.editor_role
  })
}

// A change that cancels an answer is an editor's, touches nobody else's invitation and isn't a
// wave.
pub fn editor_cancels_one_answer(before: State, after: State, tx: Tx) -> Bool {
  after.invitations.all_changes(before.invitations, (key, was, now) => {
    not cancels_answer(was?.stage, now?.stage)
      or (tx.role >= access.editor_role
        and after.invitations.all_changes(before.invitations, (other, _, _) => other == key)
        and after.searches.get(key.0)?.waves == before.searches.get(key.0)?.waves)
  })
}

fn cancels_answer(was: Stage?, now: Stage?) -> Bool {
  was is some(:declined | :expired | :removed) and now == :offered
}

pub fn stages_are_in_order(before: State, after: State) -> Bool {
  after.invitations.all_changes(
    before.invitations,
    (_, was, now) => may_follow(was?.stage, now?.stage),
  )
}

fn may_follow(was: Stage?, now: Stage?) -> Bool {
  stage = now else return false
  match was {
    none => stage is :offered
    some(:offered) => stage is not :reported
    some(:accepted) => stage is not :offered | :expired | :no_room
    some(:not_needed | :conflicted | :no_room | :declined | :expired | :removed) =>
      stage is :offered
    some(:reported) => false
  }
}

// ## Reports

pub fn reports_are_final(before: State, after: State) -> Bool {
  after.reports.all_old_rows(before.reports, _ => false)
}

pub fn reports_match_stages(before: State, after: State) -> Bool {
  after.reports.all_changes(before.reports, (key, _, _) => has_report_if_reported(after, key))
    and after.invitations.all_changes(
      before.invitations,
      (key, _, _) => has_report_if_reported(after, key),
    )
}

fn has_report_if_reported(state: State, key: (Text, Text)) -> Bool {
  state.reports.has(key) == (state.invitations.get(key)?.stage == :reported)
}
