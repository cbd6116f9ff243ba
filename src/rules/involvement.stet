// The rules that keep a verdict's editor apart from its claim.
part of state

// Whoever records a further citation, or strikes any, is involved in each claim that it reaches.
// This goes by the verdicts that were out before, since the change may reopen some.
fn citation_changes_involve(before: State, after: State, edit tx: Tx) {
  holds = after.sources.all_changes(before.sources, (id, old_row, new_row) => {
    (was, now) = (old_row else return true, new_row else return true)
    if not now.cites_further(was) and not has_new_strike(was, now) { return true }
    before.claims_drawing_on(id).all(claim_id => {
      after.citation_changes.has((claim_id, tx.user_id))
        and before.verdicts.get(claim_id)?.published_by != tx.user_id
    })
  })

  kept = tx.keeps_rule("a further or struck citation counts as adding evidence", holds)
  proved require kept
}

fn has_new_strike(was: Source, now: Source) -> Bool {
  not all_citations(was, now, (old_entry, entry) => entry.struck == old_entry?.struck)
}

fn citation_changes_are_fixed(before: State, after: State, edit tx: Tx) {
  holds = after.citation_changes.all_changes(
    before.citation_changes,
    ((_, name), old_row, _) => old_row is none and name == tx.user_id,
  )

  kept = tx.keeps_rule("a citation change names who made it, and stays on the record", holds)
  proved require kept
}

// This can be broken by publishing, or by adding or striking evidence afterward.
fn editor_is_uninvolved(before: State, after: State, edit tx: Tx) {
  was_uninvolved = after.verdicts.all_changes(before.verdicts, (id, old_row, new_row) => {
    verdict = new_row else return true
    verdict.continues(old_row) or not after.is_involved(verdict.published_by, id)
  })

  adds_nothing = after.evidence.all_changes(before.evidence, ((id, _), old_row, new_row) => {
    verdict = after.verdicts.get(id) else return true
    old_row is not none or new_row?.added_by != verdict.published_by
  })

  // This goes by the verdict that was out before, since the strike may reopen it.
  strikes_nothing = after.evidence.all_changes(before.evidence, ((id, _), _, new_row) => {
    strike = new_row?.struck else return true
    before.verdicts.get(id)?.published_by != strike.struck_by
  })

  holds = was_uninvolved and adds_nothing and strikes_nothing
  kept = tx.keeps_rule("a verdict's editor isn't involved in its claim", holds)
  proved require kept
}
