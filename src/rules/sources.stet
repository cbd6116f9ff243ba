// The rules on how a source may change.
part of state

fn provenance_is_kept(before: State, after: State, edit tx: Tx) {
  holds = after.sources.all_changes(before.sources, (_, old_row, new_row) => {
    new_row is some(now)
      and (old_row is none or (old_row is some(was) and keeps_provenance(was, now)))
  })

  kept = tx.keeps_rule("what's known of a source is never taken back", holds)
  proved require kept
}

// Whether a source still has its retraction and each of its citations, which may have been struck.
fn keeps_provenance(was: Source, now: Source) -> Bool {
  now.cites.size >= was.cites.size
    and all_citations(
      was,
      now,
      (old_entry, entry) => keeps_citation(old_entry else return true, entry),
    )
    and (was.retraction is none or now.retraction == was.retraction)
}

fn keeps_citation(was: Citation, now: Citation) -> Bool {
  now == Citation { ..was, struck: was.struck else now.struck }
}

fn details_are_fixed(before: State, after: State, edit tx: Tx) {
  holds = after.sources.all_changes(before.sources, (_, old_row, new_row) => {
    (was, now) = (old_row else return true, new_row else return true)
    (now.title, now.url, now.added_by, now.added_at)
      == (was.title, was.url, was.added_by, was.added_at)
  })

  kept = tx.keeps_rule("a source keeps the details that it was registered with", holds)
  proved require kept
}

fn citations_are_signed(before: State, after: State, edit tx: Tx) {
  holds = after.sources.all_changes(before.sources, (_, old_row, new_row) => {
    source = new_row else return true
    all_citations(old_row, source, (old_entry, now) => {
      now.recorded_by == (old_entry?.recorded_by else tx.user_id)
    })
  })

  kept = tx.keeps_rule("a citation names whoever recorded it", holds)
  proved require kept
}

fn addresses_are_fixed(before: State, after: State, edit tx: Tx) {
  holds = after.sources.all_changes(before.sources, (_, old_row, new_row) => {
    now = new_row?.other_urls else return true
    was = old_row?.other_urls else []
    was.size <= now.size
      and now[..was.size] == was
      and now[was.size..].all(other => other.added_by == tx.user_id and other.added_at == tx.now)
  })

  kept = tx.keeps_rule("an added address is signed and dated, and never changed or removed", holds)
  proved require kept
}

// Sources that an older build saved for one page may go on sharing it.
fn page_is_registered_once(before: State, after: State, edit tx: Tx) {
  holds = after.sources.all_changes(before.sources, (_, old_row, new_row) => {
    source = new_row else return true
    known = old_row?.pages() else []
    source.pages().all(page => known.has(page) or after.sources.count_by(it => it.url, page) == 1)
  })

  kept = tx.keeps_rule("a page is registered once", holds)
  proved require kept
}

// This covers a source that's retracted from the start, too. It asks about a role, so it isn't
// proved.
fn editor_retracts(before: State, after: State, edit tx: Tx) {
  holds = after.sources.all_changes(before.sources, (_, old_row, new_row) => {
    retraction = new_row?.retraction else return true
    old_row?.retraction is not none
      or (retraction.retracted_by == tx.user_id and tx.role >= access.editor_role)
  })

  tx.guard_rule("a source is retracted by an editor, in their own name", holds)
}
