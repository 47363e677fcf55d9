import ./small_graphs { by_leader, graph_of, live_by_sweeping, node_count, random_graph, reached }

fn knots_of(graph: WaitGraph) -> List<List<u32>> { by_leader(find(graph, graph.cross_off())) }

test "what waits behind a cycle isn't part of it" {
  expect knots_of(graph_of([:any_of; 4], [(0, 2), (1, 0), (2, 3), (3, 2)])) == [[2, 3]]
}

test "a cycle with a way out through a knot isn't a knot" {
  edges = [(0, 1), (1, 0), (0, 2), (2, 3), (3, 2)]
  expect knots_of(graph_of([:any_of; 4], edges)) == [[2, 3]]
}

test "a cycle that would outlast the knot that it waits for is a knot too" {
  edges = [(0, 1), (1, 0), (0, 2), (2, 3), (3, 2)]
  expect knots_of(graph_of([:all_of, :any_of, :any_of, :any_of], edges)) == [[0, 1], [2, 3]]
}

test "a knot is found inside a larger cycle that has a way out" {
  edges = [(0, 1), (1, 0), (0, 2), (2, 0), (2, 3), (3, 3)]
  expect knots_of(graph_of([:all_of, :any_of, :any_of, :any_of], edges)) == [[0, 1], [3]]
}

test "a node that nothing could free is a knot by itself" {
  expect knots_of(graph_of([:any_of; 2], [(0, 1)])) == [[1]]
}

fn holds(set: Int, node: Int) -> Bool { (set >> node) & 1 == 1 }

fn members(set: Int) -> List<u32> {
  List.filled_by(node_count, node => u32(node)).filter(node => holds(set, node))
}

// Whether a set of nodes, given as bits, all wait for one another and keep one another stuck.
fn sustains_itself(graph: WaitGraph, set: Int) -> Bool {
  is_live = live_by_sweeping(graph, node => not holds(set, node))
  members(set).all(node => not is_live[node]) and members(set).all(node => {
    is_reached = reached(graph, node, edge => holds(set, edge.needed))
    members(set).all(other => is_reached[other])
  })
}

test "the knots are those found by trying every set of nodes" {
  for seed in 0..300 {
    graph = random_graph(u64(seed))
    sets =
      List.filled_by((1 << node_count) - 1, i => i + 1).filter(set => sustains_itself(graph, set))
    largest = sets.filter(set => sets.all(other => other == set or (other & set) != set))
    expect knots_of(graph) == largest.map(set => members(set)).sorted()
  }
}
