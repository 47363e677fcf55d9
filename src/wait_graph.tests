import ./small_graphs { graph_of, live_by_sweeping, random_graph }

test "a cycle is stuck, and so is what waits for it" {
  graph = graph_of([:any_of, :any_of, :any_of, :ready], [(0, 1), (1, 0), (2, 0)])
  expect graph.cross_off() == [false, false, false, true]
}

test "one way out frees a wait for any, but not a wait for all" {
  edges = [(0, 1), (1, 0), (0, 2)]
  expect graph_of([:any_of, :any_of, :ready], edges).cross_off() == [true, true, true]
  expect graph_of([:all_of, :any_of, :ready], edges).cross_off() == [false, false, true]
}

test "with no edges, a wait for any is stuck, and a wait for all is live" {
  expect graph_of([:ready, :any_of, :all_of], []).cross_off() == [true, false, true]
  expect graph_of([], []).cross_off() == []
}

test "a repeated edge doesn't stand in for another" {
  graph = graph_of([:all_of, :ready, :any_of], [(0, 1), (0, 1), (0, 2)])
  expect graph.cross_off() == [false, true, false]
}

test "the worklist agrees with sweeping" {
  for seed in 0..2000 {
    graph = random_graph(u64(seed))
    expect graph.cross_off() == live_by_sweeping(graph, _ => false)
  }
}
