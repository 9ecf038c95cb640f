// Who may do what. Editors see and keep all of the journal's records.
import error
import server/http

pub const editor_role = 1
pub const chief_role = 2

pub type Editor = http.Staff<Text>

// Only the chief editor appoints and dismisses the others.
pub fn require_chief(editor: Editor) {
  if editor.role < chief_role { fail error.forbidden("only the chief editor may do that") }
}
