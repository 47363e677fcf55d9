// Finds the knots among the stuck nodes of a wait graph.
//
// A knot is a largest set of nodes that all wait for one another, and that would stay stuck even if
// every node outside it were live. A node that can never be live, whatever the others do, is a knot
// by itself.
//
// Neither of the usual shortcuts gives that. Not every cycle is a knot, since a wait for any one of
// several events may have a way out of it. Nor does a knot have to be closed, since a wait for all
// of a lock's readers may lead out of it as well as around it.
must only panic explicitly

import ./chains { chain_end }
import ./components { Components, are_connected, are_in_order, spreads }
import ./positions { max_list_size }
import ./wait_graph {
  Edge, WaitGraph, are_live, has_edge, has_its_nodes, holds_itself, is_held, is_set, is_usable,
  negated,
}

part knots_proof

// Whether a group's nodes keep one another stuck, and all lead to one another inside the group.
pub spec fn is_tangle(graph: WaitGraph, group: [Bool]) -> Bool {
  holds_itself(graph, group) and every marks: List<Bool> {
    if spreads_within(graph, group, marks) { is_marked_alike(group, marks) }
  }
}

pub spec fn spreads_within(graph: WaitGraph, group: [Bool], marks: [Bool]) -> Bool {
  every waiter: Int, needed: Int {
    if has_edge(graph.edges, waiter, needed)
        and is_set(group, waiter)
        and is_set(group, needed)
        and is_set(marks, needed) {
      is_set(marks, waiter)
    }
  }
}

pub spec fn is_marked_alike(group: [Bool], marks: [Bool]) -> Bool {
  every a: Int, b: Int {
    if is_set(group, a) and is_set(group, b) { is_set(marks, a) == is_set(marks, b) }
  }
}

pub spec fn led_by(leaders: [u32?], leader: Int) -> [Bool] {
  leaders.map(each => each is some(node) and node == leader)
}

pub spec fn has_one_leader(leaders: [u32?], group: [Bool]) -> Bool {
  every a: Int, b: Int {
    if is_set(group, a) and is_set(group, b) {
      a < leaders.size and b < leaders.size and leaders[a] is not none and leaders[a] == leaders[b]
    }
  }
}

// The nodes that share a leader are a tangle, and every tangle is among one leader's.
pub spec fn are_knots(graph: WaitGraph, leaders: [u32?]) -> Bool {
  leaders.size == graph.rules.size and are_tangles(graph, leaders) and every group: List<Bool> {
    if is_tangle(graph, group) { has_one_leader(leaders, group) }
  }
}

pub spec fn are_tangles(graph: WaitGraph, leaders: [u32?]) -> Bool {
  every node, each in leaders {
    if each is some(leader) {
      leader < leaders.size
        and leaders[leader] == leader
        and (leader != node or is_tangle(graph, led_by(leaders, node)))
    }
  }
}

// Some of a graph's nodes, numbered afresh. `original` has their numbers in the whole graph.
type Part { graph: WaitGraph, original: List<u32> }

// Returns a *leader* for each node that's in a knot, which is one node that stands for them all.
//
// Each round takes linear time. It splits what's left into strongly connected components, and
// crosses off whatever in each depends on the outside. A component that loses nothing is a knot.
// Only a wait for all of several nodes can leave a part of one for another round.
pub fn find(graph: WaitGraph, is_live: [Bool]) -> List<u32?> {
  proved require is_usable(graph), are_live(graph, is_live)
  claim are_knots(graph, result)
  claim terminates

  var leaders = List.filled<u32?>(graph.rules.size, none)
  everything = List.filled_by(graph.rules.size, node => u32(node))
  var left = part_of(graph, everything, is_live.map(flag => not flag))
  proof starts_well(graph, is_live, everything, left)
  while not left.original.is_empty() {
    decreases left.original.size
    invariant leaders.size == graph.rules.size and are_tangles(graph, leaders)
    invariant is_part(graph, left)
      and is_usable(left.graph)
      and every node in left.original { leaders[node] is none }
    invariant every group: List<Bool> {
      if is_tangle(graph, group) {
        has_one_leader(leaders, group) or has_all_of(graph, left, group)
      }
    }

    spec before = left
    spec earlier = leaders
    found = components.of(left.graph.edges, left.original.size)
    isolate(edit left.graph, found.labels)
    is_freed = left.graph.cross_off()
    spec round = Round { part: before, labels: found.labels, isolated: left.graph, is_freed }

    chosen = survivors(found, is_freed)
    name_leaders(edit leaders, left.original, found.labels, chosen)
    prove every label in found.labels { (chosen[label] is not none) == survives(round, label) }
    proof new_knots_are_tangles(graph, round, earlier, leaders)

    is_kept = List.filled_by(
      is_freed.size,
      node => not is_freed[node] and chosen[found.labels[node]] is none,
    )
    prove not is_kept[0] or not survives(round, found.labels[0])
    prove is_kept.has(false)

    left = part_of(left.graph, left.original, is_kept)
    prove left.original.size < before.original.size
    proof rest_is_a_part(graph, round, is_kept, left)
    prove every group: List<Bool> {
      if is_tangle(graph, group) {
        has_one_leader(leaders, group) or has_all_of(graph, left, group)
      }
    } by {
      tangle_is_not_lost(graph, round, earlier, leaders, is_kept, left, group)
    }
  }

  leaders
}

// Returns one of each component's nodes, or none if it lost any.
fn survivors(found: Components, is_freed: [Bool]) -> List<u32?> {
  proved require is_freed.size == found.labels.size < chain_end
  proved require every label in found.labels { label < found.count }
  claim result.size == found.count
  claim every label, each in result { each is not some(node) or found.labels.get(node) == label }
  claim every label in found.labels {
    (result[label] is none) == any node, each in found.labels { each == label and is_freed[node] }
  }

  var chosen = List.filled<u32?>(found.count, none)
  for node, label in found.labels { chosen[label] = u32(node) }
  for node, label in found.labels {
    if is_freed[node] { chosen[label] = none }
  }

  chosen
}

fn name_leaders(edit leaders: [u32?], original: [u32], labels: [u32], chosen: [u32?]) {
  proved require is_rising(original),
    labels.size == original.size,
    every label in labels { label < chosen.size }
  proved require every each in chosen { each is not some(leader) or leader < original.size }
  proved require every node in original { node < leaders.size and leaders[node] is none }
  claim every node, leader in leaders { leader == (old leaders)[node] or has_node(original, node) }
  claim every at, node in original {
    if chosen[labels[at]] is some(leader) {
      leader < original.size and leaders[node] == original[leader]
    } else {
      leaders[node] is none
    }
  }

  for at, label in labels {
    if chosen[label] is some(leader) { leaders[original[at]] = original[leader] }
  }
}

// Keeps the flagged nodes, and the edges among them. The others are taken to be live, so no node
// that's kept may be one that they would free.
fn part_of(graph: WaitGraph, original: [u32], is_kept: [Bool]) -> Part {
  proved require original.size == graph.rules.size == is_kept.size,
    is_rising(original),
    is_usable(graph)
  claim is_cut_from(result, graph, original, is_kept), is_usable(result.graph)
  claim result.original.size == is_kept.count_of(true)

  var part = Part { graph: WaitGraph { rules: [], edges: [] }, original: [] }
  var renumbered = List<u32?>()
  for node, rule in graph.rules {
    invariant renumbered.size == node and part.graph.edges.size == 0 and is_rising(part.original)
    invariant part.graph.rules.size == part.original.size == is_kept[..node].count_of(true)
    invariant every was, now in renumbered {
      if now is some(at) {
        is_kept[was] and at < part.original.size and part.original[at] == original[was]
      } else {
        not is_kept[was]
      }
    }

    invariant every at, each in part.original {
      any was in 0..node {
        is_kept[was] and original[was] == each and graph.rules[was] == part.graph.rules[at]
      }
    }

    if is_kept[node] {
      renumbered.push(u32(part.original.size))
      part.original.push(original[node])
      part.graph.rules.push(rule)
    } else {
      renumbered.push(none)
    }
  }

  for at, edge in graph.edges {
    // No edge between two kept nodes is lost.
    invariant every each in graph.edges[..at] {
      if is_set(is_kept, each.waiter) and is_set(is_kept, each.needed) {
        has_link(part.graph, part.original, original[each.waiter], original[each.needed])
      }
    }

    waiter = renumbered[edge.waiter] else continue
    needed = renumbered[edge.needed] else continue
    part.graph.edges.push(Edge { waiter, needed })
  }

  part
}

// Counts every edge that leaves its component as met.
fn isolate(edit graph: WaitGraph, component: [u32]) {
  proved require has_its_nodes(graph), component.size == graph.rules.size
  claim is_isolated(old graph, component, graph), graph.edges.size <= old graph.edges.size

  for edge in graph.edges {
    if component[edge.waiter] != component[edge.needed] and graph.rules[edge.waiter] is :any_of {
      graph.rules[edge.waiter] = :ready
    }
  }

  graph.edges.retain(edge => component[edge.waiter] == component[edge.needed])
}
