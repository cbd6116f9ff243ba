// The rules on verdicts, on the minimum that they need, and on their history.
part of state

// This asks about a role, so it isn't proved.
fn chief_sets_minimum(before: State, after: State, edit tx: Tx) {
  holds = after.minimum == before.minimum or tx.role >= access.chief_role
  tx.guard_rule("only a chief sets the minimum", holds)
}

// This asks about a role, so it isn't proved.
fn editor_publishes(before: State, after: State, edit tx: Tx) {
  holds = after.verdicts.all_changes(before.verdicts, (_, old_row, new_row) => {
    verdict = new_row else return true
    if verdict.continues(old_row) { return true }
    verdict.published_by == tx.user_id
      and tx.role >= access.editor_role
      and verdict.minimum == before.minimum
  })

  tx.guard_rule("a verdict is published by an editor, under the desk's minimum", holds)
}

fn verdicts_are_recorded(before: State, after: State, edit tx: Tx) {
  holds = after.verdicts.all_changes(before.verdicts, (id, old_row, new_row) => {
    if new_row is some(verdict) and verdict.continues(old_row) { return true }

    event = after.history.get((id, before.history.count_under(id))) else return false
    if new_row is some(verdict) { event == :published(verdict) } else { event is :reopened(_) }
  })

  kept = tx.keeps_rule("a change of verdict is added to the history", holds)
  proved require kept
}

fn history_is_fixed(before: State, after: State, edit tx: Tx) {
  holds = after.history.all_old_rows(before.history, _ => false)
  kept = tx.keeps_rule("the history is never rewritten", holds)
  proved require kept
}

// `keeps_rule` starts from any stored rows at all, and this only holds if the verdicts had their
// support before. So `State.rules` proves it separately, as part of `State.is_valid`.
fn verdicts_have_support(before: State, after: State, edit tx: Tx) {
  tx.guard_rule("a published verdict has its support", verdicts_are_backed(before, after))
}

// This isn't proved, since it runs the search again, and no claim says just what a search that
// stops early will find. reopening.stet has the claims on which verdicts are sure to stay.
fn supported_verdicts_stay(before: State, after: State, edit tx: Tx) {
  holds = reopenings_are_needed(before, after)
  tx.guard_rule("a verdict with enough support stays published", holds)
}
