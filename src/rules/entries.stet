// The rules on claims and evidence, and those that cover several kinds of entry alike.
part of state

fn claims_are_fixed(before: State, after: State, edit tx: Tx) {
  holds = after.claims.all_changes(before.claims, (_, old_row, new_row) => {
    old_row is none and new_row?.submitted_by == tx.user_id
  })

  kept = tx.keeps_rule("a claim names its submitter, and is never changed", holds)
  proved require kept
}

fn evidence_is_fixed(before: State, after: State, edit tx: Tx) {
  holds = after.evidence.all_changes(before.evidence, (_, old_row, new_row) => {
    now = new_row else return false
    was = old_row else return now.added_by == tx.user_id
    now == Evidence { ..was, struck: was.struck else now.struck }
  })

  kept = tx.keeps_rule("evidence names who added it, and only changes by one strike", holds)
  proved require kept
}

fn strikes_are_proper(before: State, after: State, edit tx: Tx) {
  on_pieces = after.evidence.all_changes(before.evidence, (_, old_row, new_row) => {
    now = new_row else return true
    is_struck_properly(old_row?.struck, now.struck, now.added_by, tx)
  })

  on_citations = after.sources.all_changes(before.sources, (_, old_row, new_row) => {
    source = new_row else return true
    all_citations(old_row, source, (old_entry, now) => {
      is_struck_properly(old_entry?.struck, now.struck, now.recorded_by, tx)
    })
  })

  holds = on_pieces and on_citations
  kept = tx.keeps_rule("a strike is signed and dated by the entry's maker or an editor", holds)
  proved require kept
}

// Whether an entry that `made_by` added has the strike that it had, or one that this user may make.
fn is_struck_properly(was: Strike?, now: Strike?, made_by: Str, tx: Tx) -> Bool {
  now == was
    or (now is some(strike)
      and strike.struck_by == tx.user_id
      and strike.struck_at == tx.now
      and (made_by == tx.user_id or tx.role >= access.editor_role))
}

fn texts_are_seen(before: State, after: State, edit tx: Tx) {
  in_claims = after.claims.all_changes(before.claims, (_, old_row, new_row) => {
    is_old_or_seen(old_row?.text, new_row?.text)
  })

  in_sources = after.sources.all_changes(before.sources, (_, old_row, new_row) => {
    source = new_row else return true
    is_old_or_seen(old_row?.title, source.title)
      and is_old_or_seen(old_row?.retraction?.reason, source.retraction?.reason)
      and all_citations(old_row, source, (old_entry, now) => {
        is_old_or_seen(old_entry?.struck?.reason, now.struck?.reason)
      })
  })

  in_pieces = after.evidence.all_changes(before.evidence, (_, old_row, new_row) => {
    is_old_or_seen(old_row?.note, new_row?.note)
      and is_old_or_seen(old_row?.struck?.reason, new_row?.struck?.reason)
  })

  kept = tx.keeps_rule("a new text has something to see", in_claims and in_sources and in_pieces)
  proved require kept
}

// Whether a text is one that was there before, or has something to see.
fn is_old_or_seen(was: Prose?, now: Prose?) -> Bool {
  now == was or not unseen.is_blank(now else return true)
}

// Tracing panics at a source that's missing, which would block every retraction that led there.
fn named_sources_exist(before: State, after: State, edit tx: Tx) {
  in_citations = after.sources.all_changes(before.sources, (_, old_row, new_row) => {
    source = new_row else return true
    all_citations(old_row, source, (old_entry, now) => {
      old_entry?.source == now.source or after.sources.has(now.source)
    })
  })

  in_pieces = after.evidence.all_new_values(
    before.evidence,
    row => copy row.source,
    id => after.sources.has(id),
  )

  kept = tx.keeps_rule("citations and evidence name sources that exist", in_citations and in_pieces)
  proved require kept
}
