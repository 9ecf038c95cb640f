// Who may do what. Editors see and keep all of the journal's records. A referee
// acts through the account that an editor has linked to them.
import error
import server/http
import ./state { State }

pub const editor_role = 1
pub const chief_role = 2

pub type Editor = http.Staff<Text>

// Only the chief editor appoints and dismisses the others, and says who they are.
pub fn require_chief(editor: Editor) {
  if editor.role < chief_role { fail error.forbidden("only the chief editor may do that") }
}

// Returns the id of the referee whom this account acts for.
pub fn referee_for(state: State, account: Str) -> Text {
  claim if succeeds { state.referees.row(result)?.account == account }

  (id, _) = state.referees.find(it => it.account, account) else fail error.forbidden(
    "no editor has linked this account to a referee",
    code: "not_a_referee",
  )
  id
}
