// Where sources got their information, as a graph in which a source is its position in a list.
// Citations may go round in circles, and chains may be of any length, so no code here recurses.
// This traces one source at a time, and tracing.stet says when that's the way to use.
part proofs/provenance

pub data Node { cites: List<Size>, is_retracted: Bool }

// Which sources a chain of citations may go on from.
pub type Through = any_source | unretracted

pub spec fn is_link(graph: [Node], through: Through, from: Size, to: Size) -> Bool {
  from < graph.size
    and graph[from].cites.has(to)
    and (through is :any_source or not graph[from].is_retracted)
}

// Whether a chain of at most `links` citations leads from one source to the other.
pub spec fn leads(graph: [Node], through: Through, from: Size, to: Size, links: Int) -> Bool {
  decreases links

  from == to
    or (links > 0 and any via: Size {
      is_link(graph, through, via, to) and leads(graph, through, from, via, links - 1)
    })
}

pub spec data Length { links: Int }

// The same, for a chain of any length.
pub spec fn reaches(graph: [Node], through: Through, from: Size, to: Size) -> Bool {
  any length: Length { leads(graph, through, from, to, length.links) }
}

pub spec fn share_upstream(graph: [Node], one: Size, other: Size) -> Bool {
  any origin: Size {
    reaches(graph, :any_source, one, origin) and reaches(graph, :any_source, other, origin)
  }
}

// `rows` says of each two of `sources` whether they have anything upstream in common.
pub spec fn is_table_of_overlaps(graph: [Node], sources: [Size], rows: [List<Bool>]) -> Bool {
  rows.size == sources.size and every i, row in rows {
    row.size == sources.size
      and every j in 0..sources.size { row[j] == share_upstream(graph, sources[i], sources[j]) }
  }
}

// A source stands if its information can be followed back to an original, which is a source that
// cites nothing, with no retraction on the way. So sources that only cite each other don't stand.
pub spec fn is_standing(graph: [Node], source: Size) -> Bool {
  any origin: Size {
    reaches(graph, :unretracted, source, origin)
      and origin < graph.size
      and graph[origin].cites.size == 0
      and not graph[origin].is_retracted
  }
}

// Returns `start` and every source that a chain of citations leads to from it.
fn trace_back(graph: [Node], start: Size, through: Through) -> Set<Size> {
  claim every source: Size { result.has(source) == reaches(graph, through, start, source) }

  var found = Set<Size>(), waiting: List<Size> = [start]
  found.add(start)
  while waiting.pop() is some(source) {
    invariant found.has(start) and every each in waiting { found.has(each) }
    invariant every each: Size {
      if found.has(each) { reaches(graph, through, start, each) }
    }

    invariant every from: Size {
      every to: Size {
        if found.has(from) and is_link(graph, through, from, to) {
          found.has(to) or waiting.has(from)
        }
      }
    }

    node = graph[source]
    if node.is_retracted and through is :unretracted { continue }
    for at, cited in node.cites {
      invariant found.has(start) and found.has(source) and every each in waiting { found.has(each) }
      invariant every each: Size {
        if found.has(each) { reaches(graph, through, start, each) }
      }

      invariant every done in 0..at { found.has(node.cites[done]) }
      invariant every from: Size {
        every to: Size {
          if found.has(from) and is_link(graph, through, from, to) {
            found.has(to) or waiting.has(from) or from == source
          }
        }
      }

      proof one_more_link(graph, through, start, source, cited)
      if found.add(cited) { waiting.push(cited) }
    }
  }

  proof nothing_escapes(graph, through, start, found)
  found
}

// Returns a source and everything upstream of it. Retracted sources are included, since two
// articles don't become independent when the press release that they share is withdrawn.
pub fn lineage(graph: [Node], source: Size) -> Set<Size> {
  claim every other: Size {
    result.has(other) == reaches(graph, :any_source, source, other)
  }

  trace_back(graph, source, :any_source)
}

pub fn stands(graph: [Node], source: Size) -> Bool {
  claim result == is_standing(graph, source)

  // Whatever the definition says, nothing counts that's been withdrawn or has lost all its sources.
  claim if result { not graph[source].is_retracted }
  claim if result and graph[source].cites.size > 0 {
    any cited in graph[source].cites { is_standing(graph, cited) }
  }

  proof stands_on_something(graph, source)

  trace_back(graph, source, :unretracted)
    .any(reached => graph[reached].cites.is_empty() and not graph[reached].is_retracted)
}

// Returns those of `sources` that stand, in the same order.
pub fn standing(graph: [Node], sources: [Size]) -> List<Size> {
  claim every source: Size {
    result.has(source) == (sources.has(source) and is_standing(graph, source))
  }

  sources.filter(source => stands(graph, source))
}

pub fn overlaps(graph: [Node], sources: [Size]) -> List<List<Bool>> {
  claim is_table_of_overlaps(graph, sources, result)

  lineages = sources.map(source => lineage(graph, source))
  lineages.map(one => lineages.map(other => one.has_any(other)))
}
