// What every change to the stored data has to obey, whichever route or job made it. A change that
// breaks a rule saves nothing. The rules call none of the code that they judge.
import time
import server/saved_state { Tx }
import ./access
import ./state { State }

pub fn check_change(before: State, after: State, edit tx: Tx) {
  // A new table won't compile until it's listed here.
  State { people: _, coauthors: _, referees: _, manuscripts: _, searches: _, invitations: _ } =
    after

  check_records(before, after, edit tx)
  check_limits(before, after, edit tx)
  check_conflicts(before, after, edit tx)
}

fn check_records(before: State, after: State, edit tx: Tx) {
  is_editor = tx.role >= access.editor_role
  by_editor = after.people.all_changes(before.people, (_, _, _) => is_editor)
    and after.coauthors.all_changes(before.coauthors, (_, _, _) => is_editor)
    and after.manuscripts.all_changes(before.manuscripts, (_, _, _) => is_editor)
    and after.referees.all_changes(before.referees, (_, was, now) => {
      is_editor or (was?.subjects == now?.subjects and was?.account == now?.account)
    })

  tx.guard_rule("only an editor keeps the records", by_editor)

  is_mutual = after.coauthors.all_changes(before.coauthors, ((person, other), _, last_on) => {
    after.coauthors.get((other, person)) == last_on
  })

  tx.guard_rule("coauthorship goes both ways", is_mutual)
}

fn check_limits(before: State, after: State, edit tx: Tx) {
  by_referee = after.referees.all_changes(before.referees, (_, was, now) => {
    was is not some(referee) or now?.limit == referee.limit or referee.account == tx.user_id
  })

  tx.guard_rule("only a referee changes their limit", by_referee)
}

fn check_conflicts(before: State, after: State, edit tx: Tx) {
  are_fair =
    after.invitations.all_changes(before.invitations, (key, _, _) => is_fair(after, key, tx.now))
  tx.guard_rule("nobody holds a paper that they have a conflict with", are_fair)
}

// Whether this invitation has ended, or is free of conflicts.
fn is_fair(state: State, key: (Text, Text), now: Moment) -> Bool {
  if state.invitations.get(key)?.stage is not some(:offered | :accepted) { return true }

  (manuscript, referee) = key
  workplaces = state.person(referee).workplaces
  state.manuscript(manuscript).authors.all(author => {
    is_colleague = state.person(author).workplaces.any(place => workplaces.has(place))
    is_coauthor = state.coauthors.get((author, referee)) is some(last_on)
      and (last_on.plus_months(48) is not some(last_day) or time.date(now) <= last_day)
    author != referee and not is_colleague and not is_coauthor
  })
}
