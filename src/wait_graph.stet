// A graph of who waits for what, and the worklist that crosses off whatever might still happen.
//
// A node is a thread, or an event such as a lock's release. It's *live* if the thread might run
// again or the event might occur, and *stuck* if not.
must only panic explicitly

import ./chains { chain_end, link }

pub type Rule =
  | ready   // It's live, whatever its edges say.
  | any_of  // It's live if one of the nodes that it needs is. With no edges, it's stuck.
  | all_of  // It's live if all of them are. With no edges, it's live.

pub data Edge { waiter: u32, needed: u32 }

// Edges may be in any order, and may repeat.
pub data WaitGraph { rules: List<Rule>, edges: List<Edge> }

pub spec fn is_set(flags: [Bool], node: Int) -> Bool { 0 <= node < flags.size and flags[node] }

// Whether a node's rule is met, if the flagged nodes are live.
pub spec fn is_met(graph: WaitGraph, node: Int, flags: [Bool]) -> Bool {
  0 <= node < graph.rules.size and match graph.rules[node] {
    :ready => true
    :any_of => any edge in graph.edges { edge.waiter == node and is_set(flags, edge.needed) }
    :all_of => every edge in graph.edges { edge.waiter != node or is_set(flags, edge.needed) }
  }
}

// Whether the flagged nodes can't free any of the others.
pub spec fn is_closed(graph: WaitGraph, flags: [Bool]) -> Bool {
  flags.size == graph.rules.size and every node in 0..flags.size {
    if is_met(graph, node, flags) { flags[node] }
  }
}

pub spec fn is_within(flags: [Bool], others: [Bool]) -> Bool {
  every node in 0..flags.size {
    if flags[node] { is_set(others, node) }
  }
}

// Whether the flagged nodes are just those that have to be live.
pub spec fn are_live(graph: WaitGraph, flags: [Bool]) -> Bool {
  is_closed(graph, flags) and every others: List<Bool> {
    if is_closed(graph, others) { is_within(flags, others) }
  }
}

pub spec fn has_edge(edges: [Edge], waiter: Int, needed: Int) -> Bool {
  any edge in edges { edge.waiter == waiter and edge.needed == needed }
}

// Whether a node's rule can't be met while a group of nodes is stuck.
pub spec fn is_held(graph: WaitGraph, node: Int, group: [Bool]) -> Bool {
  0 <= node < graph.rules.size and match graph.rules[node] {
    :ready => false
    :any_of => every needed: Int {
      if has_edge(graph.edges, node, needed) { is_set(group, needed) }
    }
    :all_of => any needed: Int {
      has_edge(graph.edges, node, needed) and is_set(group, needed)
    }
  }
}

// Whether a group would stay stuck even if every node outside it were live.
pub spec fn holds_itself(graph: WaitGraph, group: [Bool]) -> Bool {
  every node, is_member in group {
    if is_member { is_held(graph, node, group) }
  }
}

pub spec fn negated(flags: [Bool]) -> [Bool] { flags.map(flag => not flag) }

pub spec fn has_its_nodes(graph: WaitGraph) -> Bool {
  every edge in graph.edges {
    edge.waiter < graph.rules.size and edge.needed < graph.rules.size
  }
}

pub spec fn is_usable(graph: WaitGraph) -> Bool {
  has_its_nodes(graph) and graph.rules.size < chain_end and graph.edges.size < chain_end
}

pub proof fn stuck_nodes_hold(graph: WaitGraph, is_live: [Bool]) {
  require has_its_nodes(graph), is_closed(graph, is_live)
  claim holds_itself(graph, negated(is_live))
}

pub proof fn held_nodes_are_stuck(graph: WaitGraph, is_live: [Bool], group: [Bool]) {
  require are_live(graph, is_live), holds_itself(graph, group)
  claim every node, is_member in group { not (is_member and is_set(is_live, node)) }

  others = range_list(0, graph.rules.size).map(node => not is_set(group, node))
  prove every edge in graph.edges { has_edge(graph.edges, edge.waiter, edge.needed) }
  prove is_closed(graph, others)
}

// Returns a flag for each node, which is set if the node is live. It visits each edge once to link
// it, once to count it, and once more if the node that it needs is crossed off.
pub fn WaitGraph.cross_off(self) -> List<Bool> {
  proved require is_usable(self)

  // Nothing that's left could be freed by what was crossed off.
  claim is_closed(self, result)

  // Nothing is crossed off without cause, so a cycle can't vouch for itself.
  claim every others: List<Bool> {
    if is_closed(self, others) { is_within(result, others) }
  }

  claim terminates

  needing = link(@edges.map(edge => edge.needed), @rules.size)
  var unmet = count_needs(@edges, @rules.size)

  // A node joins the worklist as it's crossed off, and stays in it. `place` says where.
  var is_live = List.filled(@rules.size, false), worklist = List<u32>()
  spec var place = @rules.map(_ => -1)
  for node, rule in @rules {
    if rule is :ready or (rule is :all_of and unmet[node] == 0) {
      spec place[node] = worklist.size
      is_live[node] = true
      worklist.push(u32(node))
    }
  }

  // For each edge, its waiter until the edge has been followed, and -1 from then on.
  spec var pending = waiters(@edges)
  spec var passes = 0
  var done = 0
  while done < worklist.size {
    decreases @rules.size - done
    invariant passes == done + pending.count_of(-1)
    invariant is_live.size == @rules.size and lists_once(worklist, is_live, place)
    invariant has_followed(@edges, pending, place, done, @edges.size)
    invariant counts_agree(self, pending, unmet)
    invariant none_is_due(self, pending, unmet, is_live)

    node = worklist[done]
    var at = needing.last[node]
    while at != chain_end {
      decreases if at == chain_end { 0 } else { at + 1 }

      // Each pass of this loop follows an edge that no other does.
      invariant passes == done + pending.count_of(-1)
      invariant at == chain_end or (at < @edges.size and @edges[at].needed == node)
      invariant has_followed(@edges, pending, place, done, if at == chain_end { 0 } else { at + 1 })
      invariant every others: List<Bool> {
        if is_closed(self, others) { is_within(is_live, others) }
      }

      waiter = @edges[at].waiter
      prove pending[at] == waiter
      unmet[waiter] -= 1
      spec pending[at] = -1
      if not is_live[waiter] and (@rules[waiter] is :any_of or unmet[waiter] == 0) {
        spec place[waiter] = worklist.size
        is_live[waiter] = true
        worklist.push(waiter)
      }

      at = needing.before[at]
      spec passes += 1
    }

    done += 1
    spec passes += 1
  }

  // The nested loops are linear: together they run at most once for each node and each edge.
  prove passes <= @rules.size + @edges.size
  is_live
}

spec fn waiters(edges: [Edge]) -> [Int] { edges.map(edge => Int(edge.waiter)) }

// Returns how many edges each node has.
fn count_needs(edges: [Edge], node_count: Size) -> List<u32> {
  proved require edges.size < chain_end, every edge in edges { edge.waiter < node_count }
  claim result.size == node_count
  claim every node in 0..node_count { result[node] == waiters(edges).count_of(node) }

  var counts = List.filled(node_count, u32(0))
  for edge in edges { counts[edge.waiter] += 1 }

  counts
}

// The worklist has each live node once, at its `place`. The other nodes' places are -1.
spec fn lists_once(worklist: [u32], is_live: [Bool], place: [Int]) -> Bool {
  place.size == is_live.size
    and worklist.size == is_live.count_of(true)
    and (every at, node in worklist { node < place.size and place[node] == at })
    and every node, at in place {
      if is_live[node] { 0 <= at < worklist.size and worklist[at] == node } else { at == -1 }
    }
}

// The edges that have been followed are those that need one of the worklist's first `done` nodes,
// and those from `from` on that need its next.
spec fn has_followed(edges: [Edge], pending: [Int], place: [Int], done: Int, from: Int) -> Bool {
  pending.size == edges.size and every at, edge in edges {
    turn = place.get(edge.needed) else -1
    pending[at]
      == if 0 <= turn < done or (turn == done and at >= from) { -1 } else { Int(edge.waiter) }
  }
}

spec fn counts_agree(graph: WaitGraph, pending: [Int], unmet: [u32]) -> Bool {
  unmet.size == graph.rules.size
    and every node in 0..unmet.size { unmet[node] == pending.count_of(node) }
}

// The edges that have been followed so far don't free any node that isn't live.
spec fn none_is_due(graph: WaitGraph, pending: [Int], unmet: [u32], is_live: [Bool]) -> Bool {
  unmet.size == graph.rules.size
    and pending.size == graph.edges.size
    and (every node, rule in graph.rules {
      if rule is :ready or (rule is :all_of and unmet[node] == 0) { is_set(is_live, node) }
    })
    and every at, edge in graph.edges {
      if pending[at] == -1 and graph.rules.get(edge.waiter) == :any_of {
        is_set(is_live, edge.waiter)
      }
    }
}
