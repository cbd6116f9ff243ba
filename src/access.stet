// The desk's roles, as they're numbered in the staff file. Each includes those below it, and a
// handler names the one that it needs as its first parameter.
import server/http
import server/verbs

// Role 0, which everyone on the staff has.
pub type Checker = http.SignedIn<Text>

pub const editor_role = 1
pub type Editor = verbs.HasRole<Text, editor_role>

pub const chief_role = 2
pub type Chief = verbs.HasRole<Text, chief_role>
