// Lemmas about chains of citations.
part of provenance

pub proof fn reaches_itself(graph: [Node], through: Through, source: Size) {
  claim reaches(graph, through, source, source)
}

proof fn chain_reaches(graph: [Node], through: Through, from: Size, to: Size, length: Length) {
  require leads(graph, through, from, to, length.links)
  claim reaches(graph, through, from, to)
}

pub proof fn one_more_link(graph: [Node], through: Through, from: Size, via: Size, to: Size) {
  require reaches(graph, through, from, via), is_link(graph, through, via, to)
  claim reaches(graph, through, from, to)
  prove every length: Length {
    if leads(graph, through, from, via, length.links) { reaches(graph, through, from, to) }
  } by {
    prove leads(graph, through, from, via, max(length.links, 0))
    chain_reaches(graph, through, from, to, Length { links: max(length.links, 0) + 1 })
  }
}

spec fn is_closed(graph: [Node], through: Through, sources: Set<Size>) -> Bool {
  every from: Size {
    every to: Size {
      if sources.has(from) and is_link(graph, through, from, to) { sources.has(to) }
    }
  }
}

proof fn no_chain_escapes(
  graph: [Node],
  through: Through,
  start: Size,
  sources: Set<Size>,
  links: Int,
) {
  require sources.has(start), is_closed(graph, through, sources)
  claim every to: Size {
    if leads(graph, through, start, to, links) { sources.has(to) }
  }

  decreases links

  if links > 0 { no_chain_escapes(graph, through, start, sources, links - 1) }
}

// A set that no citation leads out of has everything that its members reach.
proof fn nothing_escapes(graph: [Node], through: Through, start: Size, sources: Set<Size>) {
  require sources.has(start), is_closed(graph, through, sources)
  claim every to: Size {
    if reaches(graph, through, start, to) { sources.has(to) }
  }

  prove every length: Length {
    every to: Size {
      if leads(graph, through, start, to, length.links) { sources.has(to) }
    }
  } by {
    no_chain_escapes(graph, through, start, sources, length.links)
  }
}

proof fn has_first_link(graph: [Node], through: Through, from: Size, links: Int) {
  claim every to: Size {
    if from != to and leads(graph, through, from, to, links) {
      any next: Size {
        is_link(graph, through, from, next) and reaches(graph, through, next, to)
      }
    }
  }

  decreases links

  if links <= 0 { return }
  has_first_link(graph, through, from, links - 1)
  prove every next: Size {
    every via: Size {
      every to: Size {
        if reaches(graph, through, next, via) and is_link(graph, through, via, to) {
          reaches(graph, through, next, to)
        }
      }
    }
  } by {
    one_more_link(graph, through, next, via, to)
  }
}

proof fn stands_on_something(graph: [Node], source: Size) {
  claim if is_standing(graph, source) {
    source < graph.size
      and not graph[source].is_retracted
      and (graph[source].cites.size == 0
        or any cited in graph[source].cites { is_standing(graph, cited) })
  }

  prove every length: Length {
    every to: Size {
      if source != to and leads(graph, :unretracted, source, to, length.links) {
        any next: Size {
          is_link(graph, :unretracted, source, next) and reaches(graph, :unretracted, next, to)
        }
      }
    }
  } by {
    has_first_link(graph, :unretracted, source, length.links)
  }
}
