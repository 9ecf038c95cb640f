// Who may do what. Editors see and keep all of the journal's records.
import server/http

pub const editor_role = 1
pub const chief_role = 2

pub type Editor = http.Staff<Text>
