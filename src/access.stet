// The desk's roles, as they're numbered in the staff file. Each includes those below it, and a
// handler names the one that it needs as its first parameter.
import server/http

// Role 0, which everyone on the staff has.
pub type Checker = http.SignedIn<Text>
