// A source's lineage is itself and everything upstream of it.
fn overlaps_of(lineages: [List<Size>]) -> List<List<Bool>> {
  lineages.map(one => lineages.map(other => one.any(origin => other.has(origin))))
}

fn group_of(lineages: [List<Size>]) -> List<Size> {
  group = largest_group(overlaps_of(lineages))
  expect group.is_exact
  group.members.sorted()
}

test "sources with one origin count once" {
  expect group_of([]) == []
  expect group_of([[1, 0], [2, 0], [3, 2, 0], [4]]) == [0, 3]
}

test "a round-up doesn't merge the reports that it cites" {
  expect group_of([[2, 0, 1], [0], [1]]) == [1, 2]
}

test "two sources with the same two origins count once" {
  expect group_of([[2, 0, 1], [3, 0, 1]]).size == 1
}

// The first source overlaps the fewest others, but the only group of three leaves it out.
fn misleading() -> List<List<Size>> {
  [[0, 1, 2], [0, 3], [1, 4], [2, 5], [3, 4, 5], [3, 4, 5], [3, 4, 5]]
}

test "the largest group is found when the likeliest source isn't in it" {
  expect group_of(misleading()) == [1, 2, 3]
}

test "a search that runs out of steps says so, and still gives an independent group" {
  group = largest_group(overlaps_of(misleading() + [[6], [7]]), steps: 0)
  expect group == Group { members: [4, 0, 8, 7], is_exact: false }
}

test "a search that runs out of steps goes on until it has four, or there aren't four" {
  lineages = misleading() + List.filled(each(0, 1), [Size(6)])
  group = largest_group(overlaps_of(lineages), steps: 0)
  expect group.members.size == lineages.size - 4
}

test "500 sources with one origin each are counted exactly, even with no steps to spare" {
  origins = each(1, 7, 500)
  lineages = List.filled_by<List<Size>>(500, at => [1_000 + at, at % origins])
  group = largest_group(overlaps_of(lineages), steps: 0)
  expect group.members.size == origins and group.is_exact
}

type Origin = Int where 0 <= it < 8
type Lineages = List<(Origin, Origin, Origin)> where it.size <= 10

test "the group is as large as the best of all subsets" (drawn: Lineages) {
  lineages = drawn.map(((a, b, c)) => List.filled_by(3, at => Size([a, b, c][at])))
  var most = 0
  for bits in 0..(1 << lineages.size) {
    subset = List.filled_by(lineages.size, at => Size(at)).filter(at => ((bits >> at) & 1) == 1)
    if are_apart(lineages, subset) { most = max(most, subset.size) }
  }

  group = group_of(lineages)
  expect are_apart(lineages, group) and Set.of(group).size == most and group.size == most
}

fn are_apart(lineages: [List<Size>], group: [Size]) -> Bool {
  group.all(a => group.all(b => a == b or not lineages[a].any(origin => lineages[b].has(origin))))
}
