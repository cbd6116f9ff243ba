// How much support some sources give: which of them stand, and are independent of each other.
import ./independence { Group }
import ./provenance { Node }

// Returns the largest group of `offered` that stand and share nothing upstream. Its members are
// positions in the graph.
pub fn best(graph: [Node], offered: [Size]) -> Group {
  standing = offered.filter(source => provenance.stands(graph, source))
  group = independence.largest_group(standing.map(source => provenance.lineage(graph, source)))
  Group { members: group.members.map(at => standing[at]), is_largest: group.is_largest }
}

// Whether all of these sources stand, and no two of them share anything upstream.
pub fn holds(graph: [Node], sources: [Size]) -> Bool {
  var covered = Set<Size>()
  for source in sources {
    lineage = provenance.lineage(graph, source)
    if not provenance.stands(graph, source) or covered.has_any(lineage) { return false }
    covered.add_all(lineage)
  }

  true
}

// Returns the sources that a verdict can rest on after a retraction or a new citation. It has to be
// reopened if they're fewer than `minimum`. What's left of its `backing` is tried first, so that a
// verdict whose own sources are still enough doesn't depend on a search.
pub fn renew(graph: [Node], backing: [Size], offered: [Size], minimum: Int) -> Group {
  left = backing.filter(source => provenance.stands(graph, source))
  if left.size >= minimum and holds(graph, left) {
    return Group { members: left, is_largest: false }
  }

  best(graph, offered)
}
