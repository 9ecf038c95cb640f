// Who may do what. Editors see and keep all of the journal's records, apart from their own
// manuscripts. A referee acts through the account that an editor has linked to them.
import error
import server/http
import ./state { Manuscript, State }
import ./terms { wrote }

pub const editor_role = 1
pub const chief_role = 2

pub type Editor = http.Staff<Text>

// Only the chief editor appoints and dismisses the others, and says who they are.
pub fn require_chief(editor: Editor) {
  if editor.role < chief_role { fail error.forbidden("only the chief editor may do that") }
}

// Whoever is linked reads the referee's reports and answers in their name. So only the chief may
// change the link of one who has an account, or has ever reported.
pub fn require_may_link(state: State, role: Int, referee: Str) {
  is_new = state.referee(referee).account is none and state.count(referee, :reported) == 0
  if not is_new and role < chief_role {
    fail error.forbidden("only the chief editor may change that referee's account")
  }
}

// Whether the account is an author of this manuscript, or of another round of its paper.
pub fn is_author(state: State, account: Str, id: Str, manuscript: Manuscript) -> Bool {
  claim if state.manuscripts.row(id) == manuscript { result == wrote(state, account, id) }

  person = state.identities.get(account) else return false
  manuscript.authors.has(person)
    or manuscript.earlier_rounds.any(round => state.lists_author(round, person))
    or state.later_rounds(id).any(round => state.lists_author(round, person))
}

// Looks up a manuscript for an editor. One of their own gets 404, as if it didn't exist.
pub fn manuscript_for(state: State, account: Str, id: Str) -> Manuscript {
  claim succeeds == (state.manuscripts.row(id) is not none and not wrote(state, account, id))
  claim if succeeds { state.manuscripts.row(id) == result }

  found = state.manuscripts.get(id)
  is_own = found is some(manuscript) and is_author(state, account, id, manuscript)
  error.found(if is_own { none } else { found })
}

pub fn require_not_author(state: State, account: Str, manuscript: Manuscript) {
  if state.identities.get(account) is some(person) and manuscript.authors.has(person) {
    fail error.forbidden("another editor has to handle your own manuscript", code: "own_manuscript")
  }
}

// Returns the id of the referee whom this account acts for.
pub fn referee_for(state: State, account: Str) -> Text {
  claim if succeeds { state.referees.row(result)?.account == account }

  (id, _) = state.referees.find(it => it.account, account) else fail error.forbidden(
    "no editor has linked this account to a referee",
    code: "not_a_referee",
  )
  id
}
