// Which verdicts keep their support when a source is saved.
part of backing

spec fn saves_one_source(before: State, after: State, id: Text) -> Bool {
  identical(after, State { ..before, sources: after.sources })
    and rows.differ_only_at(after.sources, before.sources, [id])
}

pub proof fn edit_spares_the_others(before: State, after: State, source: Text) {
  require saves_one_source(before, after, source)
  claim if all_are_backed(before) { others_are_backed(after, source) }

  prove every id: Text {
    if after.verdicts.row(id) is some(verdict)
        and not rows.rests_on(after.sources, verdict.backing, [source]) {
      rows.is_support(after.sources, verdict.backing)
        == rows.is_support(before.sources, verdict.backing)
    }
  } by {
    if after.verdicts.row(id) is some(row) {
      rows.is_unaffected(after.sources, before.sources, [source], row.backing)
    }
  }
}

// An address isn't evidence.
pub proof fn new_address_spares_all(before: State, after: State) {
  require identical(after, State { ..before, sources: after.sources })
  require rows.differ_only_at(after.sources, before.sources, [])
  claim if all_are_backed(before) { all_are_backed(after) }

  prove every group: List<Text> {
    rows.is_support(after.sources, group) == rows.is_support(before.sources, group)
  } by {
    rows.is_unaffected(after.sources, before.sources, [], group)
  }
}

// Nothing can rest on a source that didn't exist.
pub proof fn new_source_spares_all(before: State, after: State, source: Text) {
  require saves_one_source(before, after, source), not before.sources.has(source)
  claim if before.is_valid() { all_are_backed(after) }

  if not before.is_valid() { return }

  // No citation named it, since citations only name sources that exist. Nor did any evidence.
  prove every from: Text { not rows.is_link(before.sources, :any_source, from, source) }
  prove every id: Text {
    if after.verdicts.row(id) is some(verdict) { rows.is_support(after.sources, verdict.backing) }
  } by {
    if after.verdicts.row(id) is some(row) {
      rows.is_unaffected(before.sources, after.sources, [source], row.backing)
    }
  }
}
