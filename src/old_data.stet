// Brings an earlier release's data into line with today's rules, which only judge what a change
// edits.
import server/rules { no_caller }
import ./follow_up
import ./state { database }

// Raise this when `mend` has something new to do.
const revision = 2

// Call this before serving, so that no request finds a rule broken. It leaves every open manuscript
// due for a look. If it's cut short, the next start does it again.
pub fn mend() {
  if database.state().mended_to >= revision { return }

  for id in database.state().manuscripts.all().keys() {
    database.change(no_caller(), (state, tx) => {
      follow_up.settle_conflicts(edit state, id, state.holders(id), tx.now)
    })
  }

  // This comes second, since losing a manuscript to a conflict makes room.
  for id in database.state().referees.all().keys() {
    database.change(no_caller(), (state, tx) => follow_up.after_room_change(edit state, id, tx.now))
  }

  database.change(no_caller(), (state, _) => state.mended_to = revision)
}
