// Why an answer about the graph is also true of the stored sources that it was copied from.
part of upstream

proof fn Upstream.chain_is_stored(self, through: Through, from: Size, links: Int) {
  require from < @ids.size
  claim every to: Size {
    if provenance.leads(@graph, through, from, to, links) {
      to < @ids.size and rows.leads(@sources, through, @ids.key_at(from), @ids.key_at(to), links)
    }
  }

  decreases links

  if links <= 0 { return }
  @chain_is_stored(through, from, links - 1)
}

proof fn Upstream.chain_is_copied(self, through: Through, from: Size, links: Int) {
  require from < @ids.size
  claim every to: Text {
    if rows.leads(@sources, through, @ids.key_at(from), to, links) {
      @ids.position(to) is some(at) and provenance.leads(@graph, through, from, at, links)
    }
  }

  decreases links

  if links <= 0 { return }
  @chain_is_copied(through, from, links - 1)
}

proof fn Upstream.reaches_the_same(self, through: Through, from: Size) {
  require from < @ids.size
  claim every to: Size {
    if provenance.reaches(@graph, through, from, to) {
      to < @ids.size and rows.reaches(@sources, through, @ids.key_at(from), @ids.key_at(to))
    }
  }

  claim every to: Text {
    if rows.reaches(@sources, through, @ids.key_at(from), to) {
      @ids.position(to) is some(at) and provenance.reaches(@graph, through, from, at)
    }
  }

  prove every length: Length {
    every to: Size {
      if provenance.leads(@graph, through, from, to, length.links) {
        to < @ids.size and rows.reaches(@sources, through, @ids.key_at(from), @ids.key_at(to))
      }
    }
  } by {
    @chain_is_stored(through, from, length.links)
  }

  prove every length: Length {
    every to: Text {
      if rows.leads(@sources, through, @ids.key_at(from), to, length.links) {
        @ids.position(to) is some(at) and provenance.reaches(@graph, through, from, at)
      }
    }
  } by {
    @chain_is_copied(through, from, length.links)
  }
}

proof fn Upstream.stands_the_same(self, at: Size) {
  require at < @ids.size
  claim provenance.is_standing(@graph, at) == rows.is_standing(@sources, @ids.key_at(at))

  @reaches_the_same(:unretracted, at)
}

proof fn Upstream.shares_the_same(self, one: Size, other: Size) {
  require one < @ids.size, other < @ids.size
  claim provenance.share_upstream(@graph, one, other)
    == rows.share_upstream(@sources, @ids.key_at(one), @ids.key_at(other))

  @reaches_the_same(:any_source, one)
  @reaches_the_same(:any_source, other)
}

proof fn Upstream.supports_the_same(self, positions: [Size], group: [Text]) {
  require @are_at(positions, group)
  claim support.is_support(@graph, positions) == rows.is_support(@sources, group)

  prove every i in 0..group.size {
    provenance.is_standing(@graph, positions[i]) == rows.is_standing(@sources, group[i])
  } by {
    @stands_the_same(positions[i])
  }

  prove every i in 0..group.size {
    every j in 0..group.size {
      provenance.share_upstream(@graph, positions[i], positions[j])
        == rows.share_upstream(@sources, group[i], group[j])
    }
  } by {
    @shares_the_same(positions[i], positions[j])
  }
}

proof fn Upstream.bounds_the_same(self, positions: [Size], offered: [Text], size: Int) {
  require @are_at(positions, offered), support.supports_at_most(@graph, positions, size)
  claim rows.supports_at_most(@sources, offered, size)

  prove every group: List<Text> {
    if rows.is_support(@sources, group) and (every source in group { offered.has(source) }) {
      group.size <= size
    }
  } by {
    spec members = group.map(source => Size(@ids.position(source) else 0))
    @supports_the_same(members, group)
  }
}

proof fn Upstream.leaves_the_same(self, positions: [Size], group: [Text]) {
  require @are_at(positions, group)
  claim @are_at(support.still_standing(@graph, positions), rows.still_standing(@sources, group))
  decreases group.size

  if group.size == 0 { return }
  last = group.size - 1
  @leaves_the_same(positions[..last], group[..last])
  @stands_the_same(positions[last])
}
