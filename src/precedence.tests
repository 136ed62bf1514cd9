test "the check of a loop refuses a path that has a gap or doesn't come back" {
  edges = [(0, 1), (1, 2), (2, 0), (1, 1)].map(((earlier, later)) => Edge { earlier, later })
  expect edges_join_up(edges, [0, 1, 2]) and edges_join_up(edges, [3])
  expect not edges_join_up(edges, [0, 2])
    and not edges_join_up(edges, [0, 1])
    and not edges_join_up(edges, [0])
}
