// Traces many sources at once. A claim's sources often have most of their upstream in common, so
// each source on the way is visited for all of them together, and not once for each. tracing.stet
// says when to use this.
part proofs/heirs

import bitset { BitSet }
import ./provenance { Length, Node, Through, is_link, is_standing, reaches, share_upstream }

// A source's heirs are those of the traced sources that lead to it, by their positions among them.
type Heirs = Map<Size, BitSet>

spec fn is_heir(heirs: Heirs, source: Size, at: Size) -> Bool {
  heirs.get(source) is some(group) and group.has(at)
}

// Returns `sources` and everything upstream. Except in a circle, each comes before those it cites.
fn citing_first(graph: [Node], sources: [Size]) -> List<Size> {
  claim every source in sources { result.has(source) }

  var seen = Set<Size>(), finished = List<Size>(), steps = sources.map(source => (source, false))
  while steps.pop() is some((source, is_finished)) {
    invariant every each in sources { seen.has(each) or steps.has((each, false)) }
    invariant every each: Size {
      if seen.has(each) { finished.has(each) or steps.has((each, true)) }
    }

    if is_finished {
      finished.push(source)
    } else if seen.add(source) {
      steps.push((source, true))
      steps.append(graph[source].cites.map(cited => (cited, false)))
    }
  }

  finished.reversed()
}

// The sources that have yet to pass their heirs on, in the order that they came. None is in it
// twice.
type Queue { order: Deque<Size>, waiting: Set<Size> }
  claim every source: Size {
    if @waiting.has(source) { @order.has(source) }
  }

fn Queue.new(sources: [Size]) -> Queue {
  claim every source in sources { result.waiting.has(source) }

  waiting = Set.of(sources)
  Queue { order: Deque.of(waiting.keys()), waiting }
}

fn Queue.push(edit self, source: Size) {
  if @waiting.add(source) { @order.push_back(source) }
}

fn Queue.pop(edit self) -> Size? {
  claim every other: Size {
    if (old @waiting).has(other) {
      result == other or (result is not none and @waiting.has(other))
    }
  }

  source = try @order.pop_front()
  @waiting.swap_remove(source)
  source
}

// Gives `cited` the heirs in `group`. Returns whether any is new to it.
fn pass_on(edit heirs: Heirs, group: BitSet, cited: Size) -> Bool {
  claim every source: Size {
    every at: Size {
      is_heir(heirs, source, at)
        == (is_heir(old heirs, source, at) or (source == cited and group.has(at)))
    }
  }

  claim result or every at: Size {
    if group.has(at) { is_heir(old heirs, cited, at) }
  }

  edit known = heirs.get_or_insert(cited, BitSet())
  if known.has_all(group) { return false }
  known.add_all(group)
  true
}

fn trace(graph: [Node], sources: [Size], through: Through) -> Heirs {
  claim every source: Size {
    every at: Size {
      is_heir(result, source, at)
        == (at < sources.size and reaches(graph, through, sources[at], source))
    }
  }

  var heirs = Heirs()
  for at, source in sources {
    invariant every other: Size {
      every i: Size { is_heir(heirs, other, i) == (i < at and sources[i] == other) }
    }

    heirs.get_or_insert(source, BitSet()).add(at)
  }

  prove every source in sources { reaches(graph, through, source, source) } by {
    provenance.reaches_itself(graph, through, source)
  }

  // Any order gives the same answer, but in this one only a circle needs a second visit.
  var queue = Queue(citing_first(graph, sources))
  while queue.pop() is some(source) {
    invariant is_sound(graph, sources, through, heirs)
    invariant every from: Size {
      every to: Size {
        if is_link(graph, through, from, to) {
          has_passed_on(heirs, from, to) or queue.waiting.has(from)
        }
      }
    }

    node = graph[source]
    if node.is_retracted and through is :unretracted { continue }
    group = copy heirs.get(source) else continue
    for done, cited in node.cites {
      invariant is_sound(graph, sources, through, heirs)
      invariant every at: Size { is_heir(heirs, source, at) == group.has(at) }
      invariant every i in 0..done { has_passed_on(heirs, source, node.cites[i]) }
      invariant every from: Size {
        every to: Size {
          if is_link(graph, through, from, to) {
            has_passed_on(heirs, from, to) or queue.waiting.has(from) or from == source
          }
        }
      }

      prove every at in 0..sources.size {
        if group.has(at) { reaches(graph, through, sources[at], cited) }
      } by {
        if group.has(at) {
          provenance.one_more_link(graph, through, sources[at], source, cited)
        }
      }

      if pass_on(edit heirs, group, cited) { queue.push(cited) }
    }
  }

  prove every at in 0..sources.size {
    every to: Size {
      if reaches(graph, through, sources[at], to) { is_heir(heirs, to, at) }
    }
  } by {
    reaches_only_heirs(graph, through, heirs, sources[at], at)
  }

  heirs
}

// Returns those of `sources` that stand, in the same order.
pub fn standing(graph: [Node], sources: [Size]) -> List<Size> {
  claim every source: Size {
    result.has(source) == (sources.has(source) and is_standing(graph, source))
  }

  heirs = trace(graph, sources, :unretracted)
  originals =
    heirs.keys().filter(source => graph[source].cites.is_empty() and not graph[source].is_retracted)
  var found = BitSet()
  for done, original in originals {
    invariant every at: Size {
      found.has(at) == any i in 0..done { is_heir(heirs, originals[i], at) }
    }

    found.add_all(heirs[original])
  }

  prove every at: Size {
    found.has(at) == (at < sources.size and is_standing(graph, sources[at]))
  }

  found.list().map(at => sources[at])
}

// Returns whether each two of `sources` have anything upstream in common.
pub fn overlaps(graph: [Node], sources: [Size]) -> List<List<Bool>> {
  claim provenance.is_table_of_overlaps(graph, sources, result)

  heirs = trace(graph, sources, :any_source)
  origins = heirs.keys()
  var rivals = List.filled(sources.size, BitSet()), last = BitSet()
  for done, origin in origins {
    invariant rivals.size == sources.size
    invariant every i in 0..sources.size {
      every j: Size {
        rivals[i].has(j) == any n in 0..done {
          is_heir(heirs, origins[n], i) and is_heir(heirs, origins[n], j)
        }
      }
    }

    invariant every i in 0..sources.size {
      every j: Size {
        if last.has(i) and last.has(j) { rivals[i].has(j) }
      }
    }

    // Neighbors mostly have the same heirs, and then there's nothing to add.
    group = heirs[origin]
    if last.has_all(group) { continue }
    make_rivals(edit rivals, group)
    last = group
  }

  prove every i in 0..sources.size {
    every j in 0..sources.size {
      rivals[i].has(j) == share_upstream(graph, sources[i], sources[j])
    }
  }

  rivals.map(row => List.filled_by(sources.size, at => row.has(at)))
}

fn make_rivals(edit rivals: List<BitSet>, group: BitSet) {
  claim rivals.size == old rivals.size and every i in 0..rivals.size {
    every j: Size {
      rivals[i].has(j) == ((old rivals)[i].has(j) or (group.has(i) and group.has(j)))
    }
  }

  members = group.list()
  for done, member in members {
    invariant rivals.size == old rivals.size and every i in 0..rivals.size {
      every j: Size {
        rivals[i].has(j) == ((old rivals)[i].has(j) or (members[..done].has(i) and group.has(j)))
      }
    }

    rivals[member].add_all(group)
  }
}
