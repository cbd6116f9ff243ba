// Why the search can't miss a larger group.
part of independence

spec fn overlap(overlaps: [List<Bool>], one: Size, other: Size) -> Bool {
  one < overlaps.size and other < overlaps[one].size and overlaps[one][other]
}

spec fn is_overlap_table(overlaps: [List<Bool>]) -> Bool {
  (every one in 0..overlaps.size {
    overlaps[one].size == overlaps.size and overlap(overlaps, one, one)
  })
    and every one: Size {
      every other: Size {
        overlap(overlaps, one, other) == overlap(overlaps, other, one)
      }
    }
}

spec fn is_group_of(overlaps: [List<Bool>], candidates: [Size], group: [Size]) -> Bool {
  (every member in group { candidates.has(member) }) and every i in 0..group.size {
    every j in 0..group.size { i == j or not overlap(overlaps, group[i], group[j]) }
  }
}

spec fn none_is_larger(overlaps: [List<Bool>], candidates: [Size], size: Int) -> Bool {
  every group: List<Size> {
    if is_group_of(overlaps, candidates, group) { group.size <= size }
  }
}

proof fn fits(overlaps: [List<Bool>], candidates: [Size], size: Int, group: List<Size>) {
  require none_is_larger(overlaps, candidates, size), is_group_of(overlaps, candidates, group)
  claim group.size <= size
}

// A group whose members are all in `compatible`, but for the one at `at`, is at most one larger.
proof fn all_but_one(
  overlaps: [List<Bool>],
  candidates: [Size],
  compatible: [Size],
  size: Int,
  group: List<Size>,
  at: Size,
) {
  require none_is_larger(overlaps, compatible, size),
    is_group_of(overlaps, candidates, group),
    at < group.size
  require every i in 0..group.size { i == at or compatible.has(group[i]) }
  claim group.size <= size + 1

  fits(overlaps, compatible, size, group.without(at))
}

proof fn first_is_as_good(
  overlaps: [List<Bool>],
  candidates: [Size],
  compatible: [Size],
  rivals: [Size],
  size: Int,
) {
  require is_overlap_table(overlaps), candidates.size > 0, candidates[0] < overlaps.size
  require none_is_larger(overlaps, compatible, size)
  require every each in candidates {
    each == candidates[0] or compatible.has(each) or rivals.has(each)
  }

  require every one in rivals {
    overlap(overlaps, candidates[0], one)
      and every other in rivals { overlap(overlaps, one, other) }
  }

  claim none_is_larger(overlaps, candidates, size + 1)
  prove every group: List<Size> {
    if is_group_of(overlaps, candidates, group) { group.size <= size + 1 }
  } by {
    if group.find_where(member => not compatible.has(member)) is some(at) {
      all_but_one(overlaps, candidates, compatible, size, group, at)
    } else {
      // The group has neither the first candidate nor a rival, so it's already been counted.
      fits(overlaps, compatible, size, group)
    }
  }
}

proof fn with_first_or_without(
  overlaps: [List<Bool>],
  candidates: [Size],
  compatible: [Size],
  others: Int,
  without: Int,
) {
  require is_overlap_table(overlaps), candidates.size > 0, candidates[0] < overlaps.size
  require none_is_larger(overlaps, compatible, others),
    none_is_larger(overlaps, candidates[1..], without)
  require every each in candidates {
    compatible.has(each) or overlap(overlaps, candidates[0], each)
  }

  claim none_is_larger(overlaps, candidates, max(others + 1, without))
  prove every group: List<Size> {
    if is_group_of(overlaps, candidates, group) { group.size <= max(others + 1, without) }
  } by {
    if group.find(candidates[0]) is some(at) {
      all_but_one(overlaps, candidates, compatible, others, group, at)
    } else {
      // The group leaves the first candidate out, so the second search covered it.
      fits(overlaps, candidates[1..], without, group)
    }
  }
}
