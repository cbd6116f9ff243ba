// Copies some stored sources, and everything upstream of them, into a graph for provenance.stet.
// Each row is read once, however many questions are then asked.
import ./provenance { Node }
import ./state { Stance, State }
import ./support

// A source's position in `ids` is its position in `graph`.
pub type Upstream { ids: Set<Text>, graph: List<Node> }

pub fn Upstream.new(state: State, sources: [Text]) -> Upstream {
  var ids = Set.of(sources), graph = List<Node>()
  while graph.size < ids.size {
    row = state.sources.get(ids.key_at(graph.size)) else panic("a source is never removed")
    for citation in row.cites { ids.add(citation.source) }
    cites = row.cites.map(citation => position_in(ids, citation.source))
    graph.push(Node { cites, is_retracted: row.retraction is not none })
  }

  Upstream { ids, graph }
}

fn position_in(ids: Set<Text>, source: Str) -> Size {
  ids.position(source) else panic("only a source that was loaded is asked about")
}

fn Upstream.positions(self, sources: [Text]) -> List<Size> {
  sources.map(source => position_in(@ids, source))
}

fn Upstream.ids_at(self, positions: [Size]) -> List<Text> {
  positions.map(at => copy @ids.key_at(at)).sorted()
}

pub fn Upstream.stands(self, source: Str) -> Bool {
  provenance.stands(@graph, position_in(@ids, source))
}

// Returns the originals that a source traces back to, oldest first. An original is its own.
pub fn Upstream.origins(self, source: Str) -> List<Text> {
  lineage = provenance.lineage(@graph, position_in(@ids, source))
  @ids_at(lineage.keys().filter(at => @graph[at].cites.is_empty()))
}

pub fn Upstream.holds(self, backing: [Text]) -> Bool { support.holds(@graph, @positions(backing)) }

pub fn Upstream.renew(self, backing: [Text], offered: [Text], minimum: Int) -> List<Text> {
  @ids_at(support.renew(@graph, @positions(backing), @positions(offered), minimum).members)
}

// Independent sources that stand, oldest first. `is_exact` is false if there might be a larger
// group, which the search didn't have time to find.
pub data Support { sources: List<Text>, is_exact: Bool }

// The support that a claim's evidence gives to one side.
pub fn support_for(state: State, claim_id: Str, stance: Stance) -> Support {
  offered = state.sources_offered(claim_id, stance)
  traced = Upstream(state, offered)
  group = support.best(traced.graph, traced.positions(offered))
  Support { sources: traced.ids_at(group.members), is_exact: group.is_largest }
}
