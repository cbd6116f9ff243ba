// Why tracing sources together notes every heir, and no false one.
part of heirs

// Every heir that's been noted is a true one, and each traced source is its own.
spec fn is_sound(graph: [Node], sources: [Size], through: Through, heirs: Heirs) -> Bool {
  (every at, source in sources { is_heir(heirs, source, at) }) and every source: Size {
    every at: Size {
      if is_heir(heirs, source, at) {
        at < sources.size and reaches(graph, through, sources[at], source)
      }
    }
  }
}

spec fn has_passed_on(heirs: Heirs, from: Size, to: Size) -> Bool {
  every at: Size {
    if is_heir(heirs, from, at) { is_heir(heirs, to, at) }
  }
}

spec fn is_settled(graph: [Node], through: Through, heirs: Heirs) -> Bool {
  every from: Size {
    every to: Size {
      if is_link(graph, through, from, to) { has_passed_on(heirs, from, to) }
    }
  }
}

proof fn leads_only_to_heirs(
  graph: [Node],
  through: Through,
  heirs: Heirs,
  start: Size,
  at: Size,
  links: Int,
) {
  require is_settled(graph, through, heirs), is_heir(heirs, start, at)
  claim every to: Size {
    if provenance.leads(graph, through, start, to, links) { is_heir(heirs, to, at) }
  }

  decreases links

  if links > 0 {
    leads_only_to_heirs(graph, through, heirs, start, at, links - 1)
  }
}

proof fn reaches_only_heirs(graph: [Node], through: Through, heirs: Heirs, start: Size, at: Size) {
  require is_settled(graph, through, heirs), is_heir(heirs, start, at)
  claim every to: Size {
    if reaches(graph, through, start, to) { is_heir(heirs, to, at) }
  }

  prove every length: Length {
    every to: Size {
      if provenance.leads(graph, through, start, to, length.links) { is_heir(heirs, to, at) }
    }
  } by {
    leads_only_to_heirs(graph, through, heirs, start, at, length.links)
  }
}
