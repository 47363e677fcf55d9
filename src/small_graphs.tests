// Small graphs for tests, and a slow and obvious version of the worklist.
import random
import ./wait_graph { Edge, Rule, WaitGraph }

pub const node_count = 7

pub fn graph_of(rules: [Rule], edges: [(Int, Int)]) -> WaitGraph {
  WaitGraph {
    rules: copy rules,
    edges: edges.map(((waiter, needed)) => Edge { waiter: u32(waiter), needed: u32(needed) }),
  }
}

// Returns the graph for a seed. Few of its nodes are ready, so that many are stuck.
pub fn random_graph(seed: u64) -> WaitGraph {
  var rng = random.new(seed), rules = List<Rule>(), edges = List<(Int, Int)>()
  for node in 0..node_count {
    rules.push(match rng.below(16) {
      0 => :ready
      1..=9 => :any_of
      else => :all_of
    })

    for _ in 0..[0, 1, 1, 1, 1, 2, 2, 3][rng.below(8)] { edges.push((node, rng.below(node_count))) }
  }

  rng.shuffle(edit edges)
  graph_of(rules, edges)
}

// Starts with the given nodes live, and sweeps the whole graph until nothing can change.
pub fn live_by_sweeping(graph: WaitGraph, is_given: fn(Int) -> Bool) -> List<Bool> {
  var is_live = List.filled_by(graph.rules.size, node => is_given(node))
  for _ in graph.rules {
    for node, rule in graph.rules {
      needs = graph.edges.filter(edge => edge.waiter == node)
      is_met = match rule {
        :ready => true
        :any_of => needs.any(edge => is_live[edge.needed])
        :all_of => needs.all(edge => is_live[edge.needed])
      }

      if is_met { is_live[node] = true }
    }
  }

  is_live
}

// Flags the nodes that `start` leads to, and itself, along the edges that pass the test.
pub fn reached(graph: WaitGraph, start: Int, should_follow: fn(Edge) -> Bool) -> List<Bool> {
  var is_reached = List.filled_by(graph.rules.size, node => node == start)
  for _ in graph.rules {
    for edge in graph.edges {
      if is_reached[edge.waiter] and should_follow(edge) { is_reached[edge.needed] = true }
    }
  }

  is_reached
}

// Returns each knot's nodes in order, and the knots in order of their first nodes.
pub fn by_leader(leaders: [u32?]) -> List<List<u32>> {
  var knots = Map<u32, List<u32>>()
  for node, each in leaders {
    if each is some(leader) { knots.get_or_insert(leader, []).push(u32(node)) }
  }

  knots.values()
}
