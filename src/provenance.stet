// Where sources got their information, as a graph in which a source is its position in a list.
// Citations may go round in circles, and chains may be of any length, so nothing here recurses.

pub data Node { cites: List<Size>, is_retracted: Bool }

// Which sources a chain of citations may go on from.
type Through = any_source | unretracted

// Returns `start` and every source that a chain of citations leads to from it.
fn trace_back(graph: [Node], start: Size, through: Through) -> Set<Size> {
  var found = Set<Size>(), waiting: List<Size> = [start]
  found.add(start)
  while waiting.pop() is some(source) {
    node = graph[source]
    if node.is_retracted and through is :unretracted { continue }
    for cited in node.cites {
      if found.add(cited) { waiting.push(cited) }
    }
  }

  found
}

// Returns a source and everything upstream of it. Retracted sources are included, since two
// articles don't become independent when the press release that they share is withdrawn.
pub fn lineage(graph: [Node], source: Size) -> Set<Size> { trace_back(graph, source, :any_source) }

// A source stands if its information can be followed back to an original, which is a source that
// cites nothing, with no retraction on the way. So sources that only cite each other don't stand.
pub fn stands(graph: [Node], source: Size) -> Bool {
  trace_back(graph, source, :unretracted)
    .any(reached => graph[reached].cites.is_empty() and not graph[reached].is_retracted)
}
