// Finds the largest group of sources in which no two have anything upstream in common.
//
// Merging overlapping sources into clusters would be simpler, but then one round-up that cites two
// independent reports would make them count as one, and more evidence could weaken a claim.
part proofs/independence

// Where sources have several origins, this is set packing, which can take exponential time. A
// retraction mustn't be held up by one tangled claim, so after this many steps (some milliseconds)
// the search settles for the best group that it has.
const default_steps = 5_000_000

// The search never settles for fewer than this, so a count that's below it is exact. Being sure of
// four among 500 takes about a tenth of a second, and each one more takes many times as long.
pub const sure_count = 4

// `members` are positions in the table of overlaps. `is_exact` is false if the search settled, so
// that there might be a larger group.
pub data Group { members: List<Size>, is_exact: Bool }

pub spec fn is_independent(overlaps: [List<Bool>], group: [Size]) -> Bool {
  (every member in group { member < overlaps.size }) and every i in 0..group.size {
    every j in 0..group.size { i == j or not overlap(overlaps, group[i], group[j]) }
  }
}

// `overlaps` says of each two sources whether they have anything upstream in common.
pub fn largest_group(overlaps: [List<Bool>], steps: Int = default_steps) -> Group {
  proved require is_overlap_table(overlaps)
  claim is_independent(overlaps, result.members)
  claim result.is_exact or result.members.size >= sure_count
  claim if result.is_exact {
    every group: List<Size> {
      if is_independent(overlaps, group) { group.size <= result.members.size }
    }
  }

  // Starting with those that rule out the fewest others makes the first group found a good one.
  rival_counts = overlaps.map(row => row.count(is_rival => is_rival))
  candidates = List.filled_by(overlaps.size, at => Size(at)).sorted_by(at => rival_counts[at])
  prove every at in 0..overlaps.size { candidates.has(at) }

  var steps_left = steps
  search(overlaps, candidates, sure_count, edit steps_left)
}

// Compares the largest group that has the first candidate with the largest that doesn't. It
// goes on when it's out of steps, until it has `wanted` members or knows that no group does.
fn search(overlaps: [List<Bool>], candidates: [Size], wanted: Int, edit steps_left: Int) -> Group {
  proved require is_overlap_table(overlaps), every each in candidates { each < overlaps.size }
  claim is_group_of(overlaps, candidates, result.members)
  claim if result.is_exact { none_is_larger(overlaps, candidates, result.members.size) }
  claim result.is_exact or result.members.size >= wanted
  claim terminates

  first = candidates.first() else return Group { members: [], is_exact: true }
  rest = candidates[1..]
  steps_left -= candidates.size

  compatible = rest.filter(other => not overlaps[first][other])

  // allow(deep-input): there's one level for each candidate, and a side is limited to 500.
  Group { members: others, is_exact: others_are_most } =
    search(overlaps, compatible, wanted - 1, edit steps_left)
  with_first = others + [first]

  // If a group can hold only one of its rivals, nothing is gained by leaving it out. That's always
  // so for a source with a single origin, so such sources never make the search branch.
  rivals = rest.filter(other => overlaps[first][other])
  if all_overlap(overlaps, rivals, edit steps_left) {
    prove if others_are_most { none_is_larger(overlaps, candidates, with_first.size) } by {
      first_is_as_good(overlaps, candidates, compatible, rivals, with_first.size - 1)
    }

    return Group { members: with_first, is_exact: others_are_most }
  }

  has_enough = with_first.size >= wanted
  if steps_left <= 0 and has_enough { return Group { members: with_first, is_exact: false } }

  without = search(overlaps, rest, if has_enough { 0 } else { wanted }, edit steps_left)
  is_exact = others_are_most and without.is_exact
  members = if without.members.size > with_first.size { without.members } else { with_first }
  prove if is_exact { none_is_larger(overlaps, candidates, members.size) } by {
    with_first_or_without(
      overlaps,
      candidates,
      compatible,
      with_first.size - 1,
      without.members.size,
    )
  }

  Group { members, is_exact }
}

fn all_overlap(overlaps: [List<Bool>], sources: [Size], edit steps_left: Int) -> Bool {
  claim if result {
    every one in sources {
      every other in sources { overlap(overlaps, one, other) }
    }
  }

  for source in sources {
    steps_left -= sources.size
    if not sources.all(other => overlaps[source][other]) { return false }
  }

  true
}
