// Finds the largest group of sources in which no two have anything upstream in common.
//
// Merging overlapping sources into clusters would be simpler, but then one round-up that cites two
// independent reports would make them count as one, and more evidence could weaken a claim.

// Where sources have several origins, this is set packing, which can take exponential time. A
// retraction mustn't be held up by one tangled claim, so after this many steps (some milliseconds)
// the search settles for the best group that it has.
const default_steps = 5_000_000

// `members` are positions in the list of lineages. `is_largest` is false if the search settled.
pub data Group { members: List<Size>, is_largest: Bool }

// A source's lineage is itself and everything upstream of it.
pub fn largest_group(lineages: [Set<Size>], steps: Int = default_steps) -> Group {
  overlaps = lineages.map(one => lineages.map(other => one.has_any(other)))

  // Starting with those that rule out the fewest others makes the first group found a good one.
  rival_counts = overlaps.map(row => row.count(overlap => overlap))
  candidates = List.filled_by(lineages.size, at => Size(at)).sorted_by(at => rival_counts[at])
  var steps_left = steps
  search(overlaps, candidates, edit steps_left)
}

// Compares the largest group that has the first candidate with the largest that doesn't.
fn search(overlaps: [List<Bool>], candidates: [Size], edit steps_left: Int) -> Group {
  claim terminates

  first = candidates.first() else return Group { members: [], is_largest: true }
  rest = candidates[1..]
  steps_left -= candidates.size

  // allow(deep-input): there's one level for each candidate, and evidence is limited to 500.
  var with_first =
    search(overlaps, rest.filter(other => not overlaps[first][other]), edit steps_left)
  with_first.members.push(first)

  // If a group can hold only one of its rivals, nothing is gained by leaving it out. That's always
  // so for a source with a single origin, so such sources never make the search branch.
  rivals = rest.filter(other => overlaps[first][other])
  if all_overlap(overlaps, rivals, edit steps_left) { return with_first }
  if steps_left <= 0 {
    return Group { members: with_first.members, is_largest: false }
  }

  without = search(overlaps, rest, edit steps_left)
  is_largest = with_first.is_largest and without.is_largest
  members = if without.members.size > with_first.members.size {
    without.members
  } else {
    with_first.members
  }

  Group { members, is_largest }
}

fn all_overlap(overlaps: [List<Bool>], sources: [Size], edit steps_left: Int) -> Bool {
  for source in sources {
    steps_left -= sources.size
    if not sources.all(other => overlaps[source][other]) { return false }
  }

  true
}
