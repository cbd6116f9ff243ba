fn citing(cites: [Size]) -> Node { Node { cites, is_retracted: false } }

fn retracted(cites: [Size]) -> Node { Node { cites, is_retracted: true } }

test "a lineage reaches the far end of a long chain" {
  graph = List.filled_by(50_000, at => if at == 0 { citing([]) } else { citing([at - 1]) })
  expect lineage(graph, 49_999).size == 50_000 and stands(graph, 49_999)
  expect lineage(graph, 0).keys() == [0]
}

test "a retraction discounts what relied solely on it" {
  graph = [
    retracted([]),
    citing([]),
    citing([0]),
    citing([2]),
    citing([0, 1]),
    retracted([1]),
    citing([5]),
  ]
  expect List.filled_by(7, at => stands(graph, at))
    == [false, true, false, false, true, false, false]
}

test "a retracted source stays in a lineage" {
  expect lineage([citing([]), retracted([0]), citing([1])], 2) == Set.of<Size>([0, 1, 2])
}

test "a circle stands only on an original outside it" {
  expect not stands([citing([1]), citing([0])], 0)
  expect stands([citing([1]), citing([0, 2]), citing([])], 0)
  expect not stands([citing([1]), citing([0, 2]), retracted([])], 0)
}
