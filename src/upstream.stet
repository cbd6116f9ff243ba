// Copies some stored sources, and everything upstream of them, into a graph for provenance.stet.
// Each row is read once, however many questions are then asked.
part proofs/upstream

import ./independence { sure_count }
import ./provenance { Length, Node, Through }
import ./rows { Sources }
import ./state { Source, Stance, State }
import ./support { Support }

// A source's position in `ids` is its position in `graph`.
pub type Upstream { ids: Set<Text>, graph: List<Node>, pub readonly sources: ProofOnly<Sources> }
  claim @graph.size == @ids.size and are_copies(@sources, @ids, @graph)

// Each node has its row's retraction, and just its unstruck citations.
spec fn are_copies(sources: Sources, ids: Set<Text>, graph: [Node]) -> Bool {
  graph.size <= ids.size and every at, node in graph {
    sources.row(ids.key_at(at)) is some(row)
      and node.is_retracted == (row.retraction is not none)
      and are_cited_by(row, ids, node.cites)
  }
}

spec fn are_cited_by(row: Source, ids: Set<Text>, cites: [Size]) -> Bool {
  unstruck = row.cites.filter(citation => citation.struck is none)
  cites.size == unstruck.size
    and every i, cited in cites { cited < ids.size and ids.key_at(cited) == unstruck[i].source }
}

pub fn Upstream.new(state: State, sources: [Text]) -> Upstream {
  claim identical(result.sources, state.sources)

  var ids = Set.of(sources), graph = List<Node>()
  while graph.size < ids.size {
    invariant are_copies(state.sources, ids, graph)

    var row = state.sources.get(ids.key_at(graph.size)) else panic("a source is never removed")
    row.cites.retain(citation => citation.struck is none)
    spec known = ids
    for citation in row.cites {
      invariant known.size <= ids.size
        and every at in 0..known.size { ids.key_at(at) == known.key_at(at) }

      ids.add(citation.source)
    }

    cites = row.cites.map(citation => position_in(ids, citation.source))
    graph.push(Node { cites, is_retracted: row.retraction is not none })
  }

  Upstream { ids, graph, sources: proof_only(state.sources) }
}

fn position_in(ids: Set<Text>, source: Str) -> Size {
  ids.position(source) else panic("only a source that was loaded is asked about")
}

spec fn Upstream.are_at(self, positions: [Size], sources: [Text]) -> Bool {
  positions.size == sources.size
    and every i, at in positions { at < @ids.size and @ids.key_at(at) == sources[i] }
}

fn Upstream.positions(self, sources: [Text]) -> List<Size> {
  claim @are_at(result, sources)

  sources.map(source => position_in(@ids, source))
}

fn Upstream.ids_at(self, positions: [Size]) -> List<Text> {
  claim result.size == positions.size
  claim every id: Text {
    result.has(id) == (@ids.position(id) is some(at) and positions.has(at))
  }

  claim rows.is_support(@sources, result) == support.is_support(@graph, positions)

  found = positions.map(at => copy @ids.key_at(at))
  proof @supports_the_same(positions, found)
  found.sorted()
}

pub fn Upstream.stands(self, source: Text) -> Bool {
  claim result == rows.is_standing(@sources, source)

  at = position_in(@ids, source)
  proof @stands_the_same(at)
  provenance.stands(@graph, at)
}

// Returns the originals that a source traces back to, oldest first. An original is its own.
pub fn Upstream.origins(self, source: Text) -> List<Text> {
  claim every id: Text {
    result.has(id)
      == (rows.reaches(@sources, :any_source, source, id)
        and @sources.row(id) is some(row)
        and rows.cites_nothing(row))
  }

  start = position_in(@ids, source)
  proof @reaches_the_same(:any_source, start)
  lineage = provenance.lineage(@graph, start)
  originals = lineage.keys().filter(at => @graph[at].cites.is_empty())
  prove every at in 0..@ids.size {
    originals.has(at) == (lineage.has(at) and @graph[at].cites.size == 0)
  }

  @ids_at(originals)
}

pub fn Upstream.holds(self, backing: [Text]) -> Bool {
  claim result == rows.is_support(@sources, backing)

  positions = @positions(backing)
  proof @supports_the_same(positions, backing)
  support.holds(@graph, positions)
}

pub fn Upstream.renew(self, backing: [Text], offered: [Text], minimum: Int) -> Support<Text> {
  claim rows.is_support(@sources, result.sources)
  claim every source in result.sources { backing.has(source) or offered.has(source) }
  claim if result.is_exact {
    rows.supports_at_most(@sources, offered, result.sources.size)
  }

  claim result.is_exact or result.sources.size >= min(minimum, sure_count)
  claim if rows.has_enough_left(@sources, backing, minimum) { result.sources.size >= minimum }

  (own, positions) = (@positions(backing), @positions(offered))
  proof @leaves_the_same(own, backing)
  proof @supports_the_same(
    support.still_standing(@graph, own),
    rows.still_standing(@sources, backing),
  )
  found = support.renew(@graph, own, positions, minimum)
  prove if found.is_exact { rows.supports_at_most(@sources, offered, found.sources.size) } by {
    @bounds_the_same(positions, offered, found.sources.size)
  }

  Support { sources: @ids_at(found.sources), is_exact: found.is_exact }
}

fn Upstream.best(self, offered: [Text]) -> Support<Text> {
  claim rows.is_support(@sources, result.sources)
  claim every source in result.sources { offered.has(source) }
  claim if result.is_exact {
    rows.supports_at_most(@sources, offered, result.sources.size)
  }

  claim result.is_exact or result.sources.size >= sure_count

  positions = @positions(offered)
  found = support.best(@graph, positions)
  prove if found.is_exact { rows.supports_at_most(@sources, offered, found.sources.size) } by {
    @bounds_the_same(positions, offered, found.sources.size)
  }

  Support { sources: @ids_at(found.sources), is_exact: found.is_exact }
}

// The support that a claim's evidence gives to one side.
pub fn support_for(state: State, claim_id: Text, stance: Stance) -> Support<Text> {
  claim rows.is_support(state.sources, result.sources)
  claim every source in result.sources { state.is_offered(claim_id, stance, source) }
  claim if result.is_exact { state.has_at_most(claim_id, stance, result.sources.size) }
  claim result.is_exact or result.sources.size >= 4

  offered = state.sources_offered(claim_id, stance)
  Upstream(state, offered).best(offered)
}
