// The checks that rules/verdicts.stet makes of the verdicts after every change: that those which
// are published have their support, and that those which were reopened didn't.
part proofs/backing

import server/store
import ./rows
import ./state { Stance, State, Verdict }
import ./upstream { Upstream }

// The verdict's sources are all in its claim's evidence, on its own side.
pub spec fn is_from_evidence(state: State, id: Text, verdict: Verdict) -> Bool {
  every source in verdict.backing {
    state.is_offered(id, Stance.backing(verdict.is_true), source)
  }
}

// A verdict's type says that it has its minimum of sources, so this says that they all count.
pub spec fn all_are_backed(state: State) -> Bool {
  every id: Text {
    if state.verdicts.row(id) is some(verdict) {
      is_from_evidence(state, id, verdict) and rows.is_support(state.sources, verdict.backing)
    }
  }
}

// The same, but for the verdicts that rest on `source`, which has just been edited.
pub spec fn others_are_backed(state: State, source: Text) -> Bool {
  every id: Text {
    if state.verdicts.row(id) is some(verdict) {
      is_from_evidence(state, id, verdict)
        and (rows.rests_on(state.sources, verdict.backing, [source])
          or rows.is_support(state.sources, verdict.backing))
    }
  }
}

// The same, but that one claim's verdict may rest on a piece of evidence that has just been struck.
pub spec fn are_backed_but_for_strike(state: State, claim_id: Text) -> Bool {
  every id: Text {
    if state.verdicts.row(id) is some(verdict) {
      (id == claim_id or is_from_evidence(state, id, verdict))
        and rows.is_support(state.sources, verdict.backing)
    }
  }
}

// Whether the verdicts that a change reached are still backed by their claims' own evidence, from
// sources that stand and are independent. It reaches a verdict by editing it, a piece of its
// claim's evidence, or the citations or retraction of a source that it rests on.
pub fn verdicts_are_backed(before: State, after: State) -> Bool {
  // Looking at just those is enough.
  claim if result
      and after.sources.has_same_origin(before.sources)
      and after.verdicts.has_same_origin(before.verdicts)
      and after.evidence.has_same_origin(before.evidence)
      and all_are_backed(before) {
    all_are_backed(after)
  }

  // It never refuses a change that leaves every verdict backed.
  claim if all_are_backed(after) { result }

  edited_sources = changed_keys(before.sources, after.sources, rows.trace_alike)
  edited_verdicts = changed_keys(before.verdicts, after.verdicts, (was, now) => was == now)

  // A new piece can't weaken a verdict, so only those that were there before count.
  edited_pieces = changed_keys(before.evidence, after.evidence, (was, _) => was is none)
  edited_ids = edited_verdicts + edited_pieces.map(((claim_id, _)) => copy claim_id)
  edited = after.verdicts.get_all(edited_ids)
  resting = after.verdicts_resting_on(edited_sources)
  touched = Map.of_pairs(edited + resting)
  prove every id: Text {
    if after.verdicts.row(id) is some(verdict)
        and (edited_ids.has(id) or rows.rests_on(after.sources, verdict.backing, edited_sources)) {
      touched.get(id) == some(verdict)
    }
  }

  prove every id: Text {
    if after.verdicts.row(id) is some(verdict)
        and rows.differ_only_at(after.sources, before.sources, edited_sources)
        and not rows.rests_on(after.sources, verdict.backing, edited_sources) {
      rows.is_support(after.sources, verdict.backing)
        == rows.is_support(before.sources, verdict.backing)
    }
  } by {
    if after.verdicts.row(id) is some(row) {
      rows.is_unaffected(after.sources, before.sources, edited_sources, row.backing)
    }
  }

  traced = Upstream(after, touched.values().flat_map(verdict => copy verdict.backing))
  touched.all((id, verdict) => is_backed(after, traced, id, verdict))
}

fn is_backed(state: State, traced: Upstream, id: Text, verdict: Verdict) -> Bool {
  claim result
    == (is_from_evidence(state, id, verdict) and rows.is_support(traced.sources, verdict.backing))

  offered = Set.of(state.sources_offered(id, Stance.backing(verdict.is_true)))
  verdict.backing.all(source => offered.has(source)) and traced.holds(verdict.backing)
}

// Whether each verdict that a change took down had too little support left, on any of its evidence.
pub fn reopenings_are_needed(before: State, after: State) -> Bool {
  var reopened = List<(Verdict, List<Text>)>()
  _ = after.verdicts.all_changes(before.verdicts, (id, old_row, new_row) => {
    if old_row is some(verdict) and new_row is none {
      reopened.push((verdict, after.sources_offered(id, Stance.backing(verdict.is_true))))
    }

    true
  })

  traced = Upstream(after, reopened.flat_map(((_, offered)) => copy offered))
  reopened.all(((verdict, offered)) => {
    left = verdict.backing_among(offered)
    traced.renew(left, offered, verdict.minimum).sources.size < verdict.minimum
  })
}

// The keys of the rows that changed, leaving out those whose change `is_harmless`.
fn changed_keys<K: store.SavedKey + Key, V: Copy + Owned + Equal, By: store.Indexes<K, V>>(
  before: store.Table<K, V, store.InMemory, By>,
  after: store.Table<K, V, store.InMemory, By>,
  is_harmless: pure fn(V?, V?) -> Bool,
) -> List<K> {
  claim if after.has_same_origin(before) {
    every key: K {
      result.has(key)
        or after.row(key) == before.row(key)
        or is_harmless(before.row(key), after.row(key))
    }
  }

  var keys = Set<K>()
  _ = after.all_changes(before, (key, old_row, new_row) => {
    if not is_harmless(old_row, new_row) { keys.add(key) }
    true
  })

  // A proof knows what `all_changes` answers, but not which rows it visits. This second walk
  // tells it that the first one missed nothing, and never panics.
  has_all = after.all_changes(before, (key, old_row, new_row) => {
    keys.has(key) or is_harmless(old_row, new_row)
  })

  if not has_all { panic("an edit was missed") }
  keys.keys()
}
