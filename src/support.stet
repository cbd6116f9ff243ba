// How much support some sources give: which of them stand, and are independent of each other.
import ./independence { sure_count }
import ./provenance { Node, is_standing, share_upstream }
import ./tracing

// Independent sources that stand. Here they're positions in the graph, and upstream.stet turns them
// into ids, oldest first. `is_exact` is false if there might be a larger group, because the search
// stopped early or wasn't needed.
pub data Support<Source> { sources: List<Source>, is_exact: Bool }

// Every one of these sources stands, and no two of them share anything upstream.
pub spec fn is_support(graph: [Node], group: [Size]) -> Bool {
  (every source in group { is_standing(graph, source) }) and every i in 0..group.size {
    every j in 0..group.size { i == j or not share_upstream(graph, group[i], group[j]) }
  }
}

pub spec fn supports_at_most(graph: [Node], offered: [Size], size: Int) -> Bool {
  every group: List<Size> {
    if is_support(graph, group) and (every source in group { offered.has(source) }) {
      group.size <= size
    }
  }
}

// Returns the most support that `offered` gives.
pub fn best(graph: [Node], offered: [Size]) -> Support<Size> {
  claim is_support(graph, result.sources) and every source in result.sources { offered.has(source) }
  claim if result.is_exact { supports_at_most(graph, offered, result.sources.size) }
  claim result.is_exact or result.sources.size >= sure_count

  standing = tracing.standing(graph, offered)
  overlaps = tracing.overlaps(graph, standing)
  found = independence.largest_group(overlaps)
  prove every group: List<Size> {
    if found.is_exact
        and is_support(graph, group)
        and (every source in group { offered.has(source) }) {
      group.size <= found.members.size
    }
  } by {
    spec positions = group.map(source => Size(standing.find(source) else 0))
    prove every i in 0..group.size {
      positions[i] < standing.size and standing[positions[i]] == group[i]
    }

    // So any such group is one that the search covered.
    prove independence.is_independent(overlaps, positions)
  }

  Support { sources: found.members.map(at => standing[at]), is_exact: found.is_exact }
}

// Checks a group without searching for one. It traces one source at a time, and stops at the first
// that shares anything, so little is walked twice.
pub fn holds(graph: [Node], sources: [Size]) -> Bool {
  claim result == is_support(graph, sources)

  var covered = Set<Size>()
  for at, source in sources {
    invariant is_support(graph, sources[..at])
    invariant every origin: Size {
      covered.has(origin)
        == any i in 0..at { provenance.reaches(graph, :any_source, sources[i], origin) }
    }

    lineage = provenance.lineage(graph, source)
    if not provenance.stands(graph, source) or covered.has_any(lineage) { return false }
    covered.add_all(lineage)
  }

  true
}

// Returns the sources that a verdict can rest on after a retraction, a new citation or a strike. It
// has to be reopened if they're fewer than `minimum`. What's left of its `backing` is tried first,
// so that a verdict whose own sources are still enough doesn't depend on a search.
pub fn renew(graph: [Node], backing: [Size], offered: [Size], minimum: Int) -> Support<Size> {
  claim is_support(graph, result.sources)
  claim every source in result.sources { backing.has(source) or offered.has(source) }
  claim if result.is_exact { supports_at_most(graph, offered, result.sources.size) }
  claim result.is_exact or result.sources.size >= min(minimum, sure_count)
  claim if is_support(graph, still_standing(graph, backing))
      and still_standing(graph, backing).size >= minimum {
    result.sources.size >= minimum
  }

  // These were independent until this change, so tracing them together would save next to nothing.
  left = backing.filter(source => provenance.stands(graph, source))
  if left.size >= minimum and holds(graph, left) {
    return Support { sources: left, is_exact: false }
  }

  // Tracing takes most of the time, so those that were just seen to have fallen are left out.
  found = best(graph, offered.filter(source => left.has(source) or not backing.has(source)))
  if found.is_exact or found.sources.size >= minimum { return found }

  // The search stopped early, and may have missed even what the verdict has left.
  rebuilt = build_on(graph, left, offered)
  if rebuilt.size <= found.sources.size { return found }
  Support { sources: rebuilt, is_exact: false }
}

// Keeps as many of `left` as it can, and adds those of `offered` that are independent of them.
//
// It traces one source at a time, since it compares each with all that the kept ones cover, and
// needs no table of overlaps. That can be slow, but it only runs after a search has stopped early.
fn build_on(graph: [Node], left: [Size], offered: [Size]) -> List<Size> {
  claim is_support(graph, result)
  claim every source in result { left.has(source) or offered.has(source) }

  kept = best(graph, left).sources
  var covered = Set<Size>()
  for source in kept { covered.add_all(provenance.lineage(graph, source)) }
  spare = offered.filter(source => not covered.has_any(provenance.lineage(graph, source)))
  best(graph, kept + spare).sources
}

pub spec fn still_standing(graph: [Node], sources: [Size]) -> [Size] {
  sources.filter(source => is_standing(graph, source))
}
