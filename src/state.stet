// The stored data, and the rules that every change to it has to pass.
import unicode
import server/saved_state { Tx }
import server/store

// What people write, such as a claim's wording.
pub type Prose = Text where is_prose(it), "must have 1 to 4,000 characters, and can't be blank"

fn is_prose(text: Str) -> Bool {
  text.char_count() <= 4_000 and not unicode.trim(text).is_empty()
}

pub data Claim { text: Prose, submitted_by: Text, submitted_at: Moment }

pub type State { pub claims: store.Table<Text, Claim> = store.Table() }
pub State is store.Tables

pub const database = saved_state.Database<State>.new()

pub State is saved_state.Stored {
  // This runs after every change, whichever route made it. If a rule is broken, nothing is saved.
  fn rules(before: State, after: State, edit tx: Tx) {
    State { claims } = after  // A new table won't compile until it's listed here.

    claims_are_fixed = claims.all_changes(before.claims, (_, old_row, new_row) => {
      old_row is none and new_row?.submitted_by == tx.user_id
    })

    tx.guard_rule("a claim names its submitter, and is never changed", claims_are_fixed)
  }
}
