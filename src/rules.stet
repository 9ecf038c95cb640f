// What every change to the stored data has to obey, whichever route or job made it. A change that
// breaks a rule saves nothing. The rules call none of the code that they judge.
import server/saved_state { Tx }
import ./access
import ./state { State }

pub fn check_change(before: State, after: State, edit tx: Tx) {
  State { people: _, coauthors: _ } = after  // A new table won't compile until it's listed here.

  check_records(before, after, edit tx)
}

fn check_records(before: State, after: State, edit tx: Tx) {
  is_editor = tx.role >= access.editor_role
  by_editor = after.people.all_changes(before.people, (_, _, _) => is_editor)
    and after.coauthors.all_changes(before.coauthors, (_, _, _) => is_editor)
  tx.guard_rule("only an editor keeps the records", by_editor)

  is_mutual = after.coauthors.all_changes(before.coauthors, ((person, other), _, last_on) => {
    after.coauthors.get((other, person)) == last_on
  })

  tx.guard_rule("coauthorship goes both ways", is_mutual)
}
