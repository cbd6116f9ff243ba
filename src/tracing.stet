// Chooses between the two ways to trace sources, which give the same answers.
//
// - provenance.stet traces one source at a time. It has the least to set up, but it walks whatever
//   the sources share once for each of them. Call it directly for a single source, or for sources
//   that should be independent, since those share nothing.
// - heirs.stet traces them together, and walks what they share only once. That suits a claim's
//   evidence, where hundreds of articles may repeat one story.
//
// For a list of sources that may have much in common, call the functions here.
import ./heirs
import ./provenance { Node, is_standing, is_table_of_overlaps }

// Up to 16 sources are quicker to trace one at a time.
fn is_quicker_together(sources: [Size]) -> Bool { sources.size > 16 }

// Returns those of `sources` that stand, in the same order.
pub fn standing(graph: [Node], sources: [Size]) -> List<Size> {
  claim every source: Size {
    result.has(source) == (sources.has(source) and is_standing(graph, source))
  }

  if is_quicker_together(sources) {
    heirs.standing(graph, sources)
  } else {
    provenance.standing(graph, sources)
  }
}

// Returns whether each two of `sources` have anything upstream in common.
pub fn overlaps(graph: [Node], sources: [Size]) -> List<List<Bool>> {
  claim is_table_of_overlaps(graph, sources, result)

  if is_quicker_together(sources) {
    heirs.overlaps(graph, sources)
  } else {
    provenance.overlaps(graph, sources)
  }
}
