import ./knots
import ./small_graphs { by_leader, graph_of, node_count, random_graph, reached }

fn blame_of(graph: WaitGraph) -> Blame {
  is_live = graph.cross_off()
  found = by_leader(knots.find(graph, is_live))
  knot_of = List.filled_by(
    graph.rules.size,
    node => found.find_where(knot => knot.has(u32(node))).map(at => u32(at)),
  )
  assign(graph, is_live, knot_of, found.size)
}

test "a thread behind two knots counts for both, and once for each" {
  edges = [(0, 0), (1, 1), (2, 0), (3, 0), (3, 1), (3, 2), (4, 3), (4, 2)]
  blame = blame_of(graph_of([:any_of; 5], edges))
  expect blame.held_up == [3, 2]
  expect blame.causes[2] == Cause { root: 0, is_only: true }
  expect blame.causes[4] == Cause { root: 0, is_only: false }
}

test "a knot isn't blamed for another knot, or for what's behind that one" {
  blame = blame_of(graph_of([:any_of, :all_of, :any_of], [(0, 0), (1, 0), (1, 1), (2, 1)]))
  expect blame.held_up == [0, 1]
}

test "events aren't counted as threads" {
  graph = graph_of([:any_of; 3], [(0, 0), (1, 2), (2, 0)])
  expect assign(graph, graph.cross_off(), [0, none], 1).held_up == [1]
}

test "the blame agrees with a search from each thread" {
  for seed in 0..2000 {
    graph = random_graph(u64(seed))
    is_live = graph.cross_off()
    found = by_leader(knots.find(graph, is_live))
    is_behind = List.filled_by(node_count, node => {
      not is_live[node] and not found.any(knot => knot.has(u32(node)))
    })

    var expected = Blame { causes: [], held_up: List.filled(found.size, 0) }
    for node in 0..node_count {
      is_reached = reached(graph, node, edge => is_behind[edge.waiter])
      var causes = List<Size>()
      for knot, members in found {
        if is_behind[node] and members.any(member => is_reached[member]) {
          causes.push(knot)
          expected.held_up[knot] += 1
        }
      }

      expected.causes.push(causes.first().map(root => Cause { root, is_only: causes.size == 1 }))
    }

    expect blame_of(graph) == expected
  }
}
