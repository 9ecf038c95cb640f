// What every change to the stored data has to obey, whichever route or job made it. A change that
// breaks a rule saves nothing. The rules call none of the code that they judge.
import server/saved_state { Tx }
import ./access
import ./state { State }

pub fn check_change(before: State, after: State, edit tx: Tx) {
  State { people: _ } = after  // A new table won't compile until it's listed here.

  check_records(before, after, edit tx)
}

fn check_records(before: State, after: State, edit tx: Tx) {
  is_editor = tx.role >= access.editor_role
  by_editor = after.people.all_changes(before.people, (_, _, _) => is_editor)
  tx.guard_rule("only an editor keeps the records", by_editor)
}
