// How much support some sources give: which of them stand, and are independent of each other.
import ./independence { Group }
import ./provenance { Node }

// Returns the largest group of `offered` that stand and share nothing upstream. Its members are
// positions in the graph.
pub fn best(graph: [Node], offered: [Size]) -> Group {
  standing = offered.filter(source => provenance.stands(graph, source))
  group = independence.largest_group(standing.map(source => provenance.lineage(graph, source)))
  Group { members: group.members.map(at => standing[at]), is_largest: group.is_largest }
}
