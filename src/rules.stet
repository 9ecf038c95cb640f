// What every change to the stored data has to obey, whichever route or job made it. A change that
// breaks a rule saves nothing. The rules call none of the code that makes the decisions.
import time
import server/saved_state { Tx }
import ./access
import ./state { Stage, State }

pub fn check_change(before: State, after: State, edit tx: Tx) {
  // A new table won't compile until it's listed here.
  State {
    people: _,
    coauthors: _,
    referees: _,
    manuscripts: _,
    searches: _,
    invitations: _,
    reports: _,
  } = after

  check_records(before, after, edit tx)
  check_limits(before, after, edit tx)
  check_conflicts(before, after, edit tx)
  check_answers(before, after, edit tx)
}

fn check_records(before: State, after: State, edit tx: Tx) {
  is_editor = tx.role >= access.editor_role
  by_editor = after.people.all_changes(before.people, (_, _, _) => is_editor)
    and after.coauthors.all_changes(before.coauthors, (_, _, _) => is_editor)
    and after.manuscripts.all_changes(before.manuscripts, (_, _, _) => is_editor)
    and after.referees.all_changes(before.referees, (_, was, now) => {
      is_editor or (was?.subjects == now?.subjects and was?.account == now?.account)
    })

  tx.guard_rule("only an editor keeps the records", by_editor)

  is_mutual = after.coauthors.all_changes(before.coauthors, ((person, other), _, last_on) => {
    after.coauthors.get((other, person)) == last_on
  })

  tx.guard_rule("coauthorship goes both ways", is_mutual)
}

fn check_limits(before: State, after: State, edit tx: Tx) {
  by_referee = after.referees.all_changes(before.referees, (_, was, now) => {
    was is not some(referee) or now?.limit == referee.limit or referee.account == tx.user_id
  })

  tx.guard_rule("only a referee changes their limit", by_referee)

  // The limit can be broken from either side.
  is_kept = after.invitations.all_changes(
    before.invitations,
    ((_, id), _, _) => is_within_limit(after, id),
  ) and after.referees.all_changes(before.referees, (id, _, _) => is_within_limit(after, id))
  tx.guard_rule("nobody has more reviews than their limit", is_kept)
}

fn is_within_limit(state: State, id: Str) -> Bool {
  state.invitations.count_by(it => it.stage, (id, "accepted"))
    <= (state.referees.get(id)?.limit else 0)
}

// A conflict can come from a new invitation, or from a change to the records behind an old one.
fn check_conflicts(before: State, after: State, edit tx: Tx) {
  are_fair = after.invitations.all_changes(
    before.invitations,
    (key, _, _) => is_fair(after, key, tx.now),
  )
    and after.manuscripts.all_changes(
      before.manuscripts,
      (id, _, _) => has_fair_referees(after, id, tx.now),
    )
    and after.people.all_changes(before.people, (id, _, _) => {
      holds_fairly(after, id, tx.now)
        and after.manuscripts_by(id).all(it => has_fair_referees(after, it, tx.now))
    })
    and people_with_new_coauthors(before, after).all(id => holds_fairly(after, id, tx.now))
  tx.guard_rule("nobody holds a paper that they have a conflict with", are_fair)
}

// One paper changes a row for every pair of its authors, so this names each of them just once.
fn people_with_new_coauthors(before: State, after: State) -> Set<Text> {
  var people = Set<Text>()
  _ = after.coauthors.all_changes(before.coauthors, ((person, _), _, _) => {
    people.add(person)
    true
  })

  people
}

fn has_fair_referees(state: State, manuscript: Str, now: Moment) -> Bool {
  state.invitations.all().under(manuscript).keys().all(key => is_fair(state, key, now))
}

fn holds_fairly(state: State, referee: Str, now: Moment) -> Bool {
  state.manuscripts_at(referee, [:offered, :accepted]).all(id => is_fair(state, (id, referee), now))
}

// Whether this invitation has ended, or is free of conflicts.
fn is_fair(state: State, key: (Text, Text), now: Moment) -> Bool {
  if state.invitations.get(key)?.stage is not some(:offered | :accepted) { return true }

  (manuscript, referee) = key
  workplaces = state.person(referee).workplaces
  state.manuscript(manuscript).authors.all(author => {
    is_colleague = state.person(author).workplaces.any(place => workplaces.has(place))
    is_coauthor = state.coauthors.get((author, referee)) is some(last_on)
      and (last_on.plus_months(48) is not some(last_day) or time.date(now) <= last_day)
    author != referee and not is_colleague and not is_coauthor
  })
}

fn check_answers(before: State, after: State, edit tx: Tx) {
  by_referee = after.invitations.all_changes(before.invitations, ((_, id), was, now) => {
    is_answer = now?.stage is some(:accepted | :declined | :reported) and now?.stage != was?.stage
    not is_answer or before.referees.get(id)?.account == tx.user_id
  })

  tx.guard_rule("only the invited referee answers", by_referee)

  in_order = after.invitations.all_changes(
    before.invitations,
    (_, was, now) => may_follow(was?.stage, now?.stage),
  )
  tx.guard_rule("an invitation goes through its stages in order", in_order)

  by_editor = after.invitations.all_changes(before.invitations, (_, _, now) => {
    now?.stage != :removed or tx.role >= access.editor_role
  })

  tx.guard_rule("only an editor removes a referee", by_editor)

  are_final = after.reports.all_old_rows(before.reports, _ => false)
  tx.guard_rule("a report is never changed or removed", are_final)

  are_matched = after.reports.all_changes(
    before.reports,
    (key, _, _) => has_report_if_reported(after, key),
  )
    and after.invitations.all_changes(
      before.invitations,
      (key, _, _) => has_report_if_reported(after, key),
    )
  tx.guard_rule("a review ends with its report", are_matched)
}

fn may_follow(was: Stage?, now: Stage?) -> Bool {
  stage = now else return false
  match was {
    none => stage is :offered
    some(:offered) => stage is not :reported
    some(:accepted) => stage is not :offered | :expired
    some(:not_needed | :conflicted) => stage is :offered
    some(:reported | :declined | :expired | :removed) => false
  }
}

fn has_report_if_reported(state: State, key: (Text, Text)) -> Bool {
  state.reports.has(key) == (state.invitations.get(key)?.stage == :reported)
}
