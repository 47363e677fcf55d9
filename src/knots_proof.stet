// Shows that each round finds only tangles, and loses none.
part of knots

spec fn is_rising(nodes: [u32]) -> Bool {
  every j, node in nodes {
    every i in 0..j { nodes[i] < node }
  }
}

spec fn has_node(original: [u32], node: Int) -> Bool {
  any each in original { each == node }
}

// Whether a part has an edge between two nodes, which are given by their original numbers.
spec fn has_link(graph: WaitGraph, original: [u32], waiter: Int, needed: Int) -> Bool {
  any edge in graph.edges {
    edge.waiter < original.size
      and edge.needed < original.size
      and original[edge.waiter] == waiter
      and original[edge.needed] == needed
  }
}

spec fn is_cut_from(part: Part, graph: WaitGraph, original: [u32], is_kept: [Bool]) -> Bool {
  part.original.size == part.graph.rules.size
    and original.size == graph.rules.size == is_kept.size
    and is_rising(part.original)
    and has_its_nodes(part.graph)
    and (every at, node in part.original {
      any was in 0..original.size {
        is_kept[was] and original[was] == node and graph.rules[was] == part.graph.rules[at]
      }
    })
    and (every was, node in original {
      if is_kept[was] { has_node(part.original, node) }
    })
    and (every edge in part.graph.edges {
      has_link(graph, original, part.original[edge.waiter], part.original[edge.needed])
    })
    and every edge in graph.edges {
      if is_set(is_kept, edge.waiter) and is_set(is_kept, edge.needed) {
        has_link(part.graph, part.original, original[edge.waiter], original[edge.needed])
      }
    }
}

// A part has only the graph's rules and edges, and a wait for any one of several keeps them all.
spec fn is_part(graph: WaitGraph, part: Part) -> Bool {
  part.original.size == part.graph.rules.size
    and is_rising(part.original)
    and has_its_nodes(part.graph)
    and (every at, node in part.original {
      node < graph.rules.size and graph.rules[node] == part.graph.rules[at]
    })
    and (every edge in part.graph.edges {
      has_edge(graph.edges, part.original[edge.waiter], part.original[edge.needed])
    })
    and every at, node in part.original, needed: Int {
      if part.graph.rules[at] is :any_of and has_edge(graph.edges, node, needed) {
        has_link(part.graph, part.original, node, needed)
      }
    }
}

// Whether a part has a group's nodes, and the edges among them.
spec fn has_all_of(graph: WaitGraph, part: Part, group: [Bool]) -> Bool {
  (every node: Int {
    if is_set(group, node) { has_node(part.original, node) }
  })
    and every waiter: Int, needed: Int {
      if has_edge(graph.edges, waiter, needed) and is_set(group, waiter) and is_set(group, needed) {
        has_link(part.graph, part.original, waiter, needed)
      }
    }
}

spec fn leaves(edges: [Edge], labels: [u32], node: Int) -> Bool {
  any edge in edges {
    edge.waiter == node and labels.get(edge.needed) != labels.get(node)
  }
}

spec fn is_isolated(graph: WaitGraph, labels: [u32], isolated: WaitGraph) -> Bool {
  isolated.rules.size == graph.rules.size
    and (every node, rule in graph.rules {
      isolated.rules[node]
        == if rule is :any_of and leaves(graph.edges, labels, node) { :ready } else { rule }
    })
    and (every edge in isolated.edges {
      graph.edges.has(edge) and labels.get(edge.waiter) == labels.get(edge.needed)
    })
    and every edge in graph.edges {
      if labels.get(edge.waiter) == labels.get(edge.needed) { isolated.edges.has(edge) }
    }
}

spec data Round { part: Part, labels: List<u32>, isolated: WaitGraph, is_freed: List<Bool> }

spec fn is_round(graph: WaitGraph, round: Round) -> Bool {
  is_part(graph, round.part)
    and round.labels.size == round.part.original.size <= 1 << 32
    and are_in_order(round.part.graph.edges, round.labels)
    and are_connected(round.part.graph.edges, round.labels)
    and is_isolated(round.part.graph, round.labels, round.isolated)
    and are_live(round.isolated, round.is_freed)
}

// Whether a component loses nothing.
spec fn survives(round: Round, label: Int) -> Bool {
  every node, each in round.labels { each != label or not is_set(round.is_freed, node) }
}

// Each component that survives has been given a leader of its own, and no other node has changed.
spec fn are_led(round: Round, earlier: [u32?], leaders: [u32?]) -> Bool {
  original = round.part.original
  leaders.size == earlier.size
    and round.labels.size == original.size
    and (every node, leader in leaders { leader == earlier[node] or has_node(original, node) })
    and (every at, node in original {
      node < leaders.size
        and earlier[node] is none
        and (leaders[node] is not none) == survives(round, round.labels[at])
        and (leaders[node] is none or any other, each in original {
          leaders[node] == each and round.labels[other] == round.labels[at]
        })
    })
    and every a, first in original, b, second in original {
      if round.labels[a] == round.labels[b] { leaders.get(first) == leaders.get(second) }
    }
}

spec fn keeps_the_rest(round: Round, is_kept: [Bool]) -> Bool {
  is_kept.size == round.labels.size and every node, label in round.labels {
    is_kept[node] == (not is_set(round.is_freed, node) and not survives(round, label))
  }
}

proof fn starts_well(graph: WaitGraph, is_live: [Bool], everything: [u32], part: Part) {
  require has_its_nodes(graph),
    are_live(graph, is_live),
    every at, node in everything { node == at }
  require is_cut_from(part, graph, everything, negated(is_live))
  claim is_part(graph, part)
  claim every group: List<Bool> {
    if holds_itself(graph, group) { has_all_of(graph, part, group) }
  }

  prove every group: List<Bool> {
    if holds_itself(graph, group) { has_all_of(graph, part, group) }
  } by {
    wait_graph.held_nodes_are_stuck(graph, is_live, group)
  }
}

proof fn survivor_is_a_tangle(graph: WaitGraph, round: Round, label: Int, group: [Bool]) {
  require is_round(graph, round), survives(round, label)
  require every node: Int {
    is_set(group, node)
      == any at, each in round.part.original { each == node and round.labels[at] == label }
  }

  claim is_tangle(graph, group)

  original = round.part.original
  wait_graph.stuck_nodes_hold(round.isolated, round.is_freed)
  prove every at, node in original {
    if round.labels[at] == label { is_held(graph, node, group) }
  } by {
    prove is_held(round.isolated, at, negated(round.is_freed))
  }

  prove every marks: List<Bool> {
    if spreads_within(graph, group, marks) { is_marked_alike(group, marks) }
  } by {
    // Marking all the later components too makes the marks spread through the whole part.
    wider = range_list(0, original.size).map(
      at => round.labels[at] > label or (round.labels[at] == label and is_set(marks, original[at]))
    )
    prove spreads(round.part.graph.edges, wider)
    prove every a in 0..original.size, b in 0..original.size {
      if round.labels[a] == round.labels[b] { is_set(wider, a) == is_set(wider, b) }
    }
  }
}

proof fn new_knots_are_tangles(graph: WaitGraph, round: Round, earlier: [u32?], leaders: [u32?]) {
  require is_round(graph, round), are_tangles(graph, earlier), are_led(round, earlier, leaders)
  claim are_tangles(graph, leaders)

  prove every at, node in round.part.original {
    if leaders[node] == node { is_tangle(graph, led_by(leaders, node)) }
  } by {
    survivor_is_a_tangle(graph, round, round.labels[at], led_by(leaders, node))
  }
}

proof fn rest_is_a_part(graph: WaitGraph, round: Round, is_kept: [Bool], rest: Part) {
  require is_round(graph, round), keeps_the_rest(round, is_kept)
  require is_cut_from(rest, round.isolated, round.part.original, is_kept)
  claim is_part(graph, rest)

  original = round.part.original

  prove every edge in round.part.graph.edges {
    if is_kept[edge.waiter] and round.part.graph.rules[edge.waiter] is :any_of {
      has_link(rest.graph, rest.original, original[edge.waiter], original[edge.needed])
    }
  }
}

spec fn is_as_late(round: Round, node: Int, label: Int) -> Bool {
  any at, each in round.part.original {
    each == node and round.labels.get(at) is some(own) and own >= label
  }
}

// A tangle in the part lies in one component, and none of it is freed.
proof fn tangle_is_whole(graph: WaitGraph, round: Round, group: [Bool]) {
  require is_round(graph, round),
    is_tangle(graph, group),
    has_all_of(graph, round.part, group),
    group.size <= max_list_size
  claim every a, first in round.part.original, b, second in round.part.original {
    if is_set(group, first) and is_set(group, second) { round.labels[a] >= round.labels[b] }
  }

  claim every at, node in round.part.original {
    not (is_set(group, node) and is_set(round.is_freed, at))
  }

  original = round.part.original
  prove every a, first in original, b, second in original {
    if is_set(group, first) and is_set(group, second) { round.labels[a] >= round.labels[b] }
  } by {
    marks = range_list(0, group.size).map(node => is_as_late(round, node, round.labels[b]))

    prove spreads_within(graph, group, marks)
  }

  inside = original.map(node => is_set(group, node))
  prove every at, node in original {
    if inside[at] { is_held(round.isolated, at, inside) }
  } by {
    prove is_held(graph, node, group)
    prove round.isolated.rules[at] == graph.rules[node]
  }

  wait_graph.held_nodes_are_stuck(round.isolated, round.is_freed, inside)
}

proof fn tangle_is_not_lost(
  graph: WaitGraph,
  round: Round,
  earlier: [u32?],
  leaders: [u32?],
  is_kept: [Bool],
  rest: Part,
  group: [Bool],
) {
  require is_round(graph, round), are_led(round, earlier, leaders), keeps_the_rest(round, is_kept)
  require is_cut_from(rest, round.isolated, round.part.original, is_kept)
  require is_tangle(graph, group), group.size <= max_list_size
  require has_one_leader(earlier, group) or has_all_of(graph, round.part, group)
  claim has_one_leader(leaders, group) or has_all_of(graph, rest, group)

  if has_one_leader(earlier, group) { return }

  tangle_is_whole(graph, round, group)

  // If its component survived, its nodes have just been given one leader. If not, they're all kept
  // for the next round.
  has_survived = any at, node in round.part.original {
    is_set(group, node) and survives(round, round.labels[at])
  }

  if not has_survived {
    prove every at, node in round.part.original {
      if is_set(group, node) { is_kept[at] }
    }

    prove has_all_of(graph, rest, group)
  }
}
