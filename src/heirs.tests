import ./tracing

type Place = Size where it < 8
type Places = List<Place> where it.size <= 4
data Drawn { cites: Places, is_retracted: Bool }

// The repeats take the heirs past one word of bits.
test "tracing sources together gives what tracing each does" (drawn: [Drawn; 8], some_of: Places) {
  graph =
    drawn.map(row => Node { cites: row.cites.map(at => Size(at)), is_retracted: row.is_retracted })
  sources = some_of.flat_map(source => List.filled(each(1, 30), Size(source)))
  that_stand = sources.filter(source => provenance.stands(graph, source))
  expect standing(graph, sources) == that_stand and tracing.standing(graph, sources) == that_stand

  lineages = sources.map(source => provenance.lineage(graph, source))
  in_common = lineages.map(one => lineages.map(other => one.has_any(other)))
  expect overlaps(graph, sources) == in_common and tracing.overlaps(graph, sources) == in_common
}
