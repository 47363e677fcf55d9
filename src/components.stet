// Splits a graph into its strongly connected components, by Gabow's path-based search.
//
// The graph library does this too, but proves nothing about it, and the knots and the counts both
// rest on it.
must only panic explicitly

import ./chains { Chains, chain_end, is_last_with, link }
import ./wait_graph { Edge, is_set }

part components_proof

// `labels` has each node's component.
pub data Components { count: Size, labels: List<u32> }

// Whether each node that waits for a marked one is marked too. One node leads to another just when
// all such marks that cover the second cover the first.
pub spec fn spreads(edges: [Edge], marks: [Bool]) -> Bool {
  every edge in edges {
    if is_set(marks, edge.needed) { is_set(marks, edge.waiter) }
  }
}

// No node waits for one in a later component.
pub spec fn are_in_order(edges: [Edge], labels: [u32]) -> Bool {
  every edge in edges {
    edge.waiter < labels.size
      and edge.needed < labels.size
      and labels[edge.needed] <= labels[edge.waiter]
  }
}

// The nodes of a component all lead to one another.
pub spec fn are_connected(edges: [Edge], labels: [u32]) -> Bool {
  every marks: List<Bool> {
    if spreads(edges, marks) {
      every a in 0..labels.size, b in 0..labels.size {
        if labels[a] == labels[b] { is_set(marks, a) == is_set(marks, b) }
      }
    }
  }
}

const unset = u32.max_value()

// A node is *open* from when the search meets it until it gets its label. The open nodes are in
// runs, whose nodes are known to lead to one another and to those of the later runs.
type Search {
  next_edge: List<u32>,  // For each node, the next of its edges to follow.
  place: List<u32>,      // For each node that has been met, where it is or was in `open`.
  labels: List<u32>,
  count: Size = 0,
  open: List<u32> = [],
  starts: List<u32> = [],  // The place where each run starts.
  path: List<u32> = [],    // The places of the nodes that may have edges left.
}

pub fn of(edges: [Edge], node_count: Size) -> Components {
  proved require edges.size < chain_end, node_count < unset
  proved require every edge in edges { edge.waiter < node_count and edge.needed < node_count }
  claim result.labels.size == node_count
  claim every label in result.labels { label < result.count }
  claim are_in_order(edges, result.labels), are_connected(edges, result.labels)
  claim terminates

  Chains { last, before } = take link(edges.map(edge => edge.waiter), node_count)
  var search = Search {
    next_edge: last,
    place: List.filled(node_count, unset),
    labels: List.filled(node_count, unset),
  }

  for root in 0..node_count {
    invariant is_sound(search, edges) and search.labels.size == node_count and search.open.size == 0
    invariant every node in 0..root { search.place[node] != unset }

    if search.place[root] == unset { search.meet(u32(root)) }
    while search.path.last() is some(top) {
      decreases (edges_left(search), search.path.size)
      invariant is_sound(search, edges) and search.labels.size == node_count

      node = search.open[top]
      at = search.next_edge[node]
      if at == chain_end {
        search.leave(proof_only(edges))
      } else {
        search.follow(edges, before, node, at)
      }
    }
  }

  Components { count: search.count, labels: search.labels }
}

inline fn Search.meet(edit self, node: u32) {
  place = u32(@open.size)
  @place[node] = place
  @starts.push(place)
  @path.push(place)
  @open.push(node)
}

fn Search.follow(edit self, edges: [Edge], before: [u32], node: u32, at: u32) {
  proved require is_sound(self, edges), @path.size > 0, node == @open[@path[@path.size - 1]]
  proved require at == @next_edge[node], at != chain_end
  proved require before.size == edges.size < chain_end,
    is_last_with(edges.map(edge => edge.waiter), node, at, before[at])
  claim is_sound(self, edges)
  claim @labels.size == old @labels.size
  claim edges_left(self) < edges_left(old self)
  claim every other, place in old @place { place == unset or @place[other] != unset }

  @next_edge[node] = before[at]
  needed = edges[at].needed
  if @place[needed] == unset {
    @meet(needed)
  } else if @labels[needed] == unset {
    // This closes a cycle, so the runs that it passes through become one.
    var kept = @starts.size
    while @starts[kept - 1] > @place[needed] { kept -= 1 }

    @starts.truncate(kept)
  }
}

// Steps back from a node with no edges left. If it started a run, that run is a component.
fn Search.leave(edit self, edges: ProofOnly<[Edge]>) {
  proved require is_sound(self, edges),
    @path.size > 0,
    @next_edge[@open[@path[@path.size - 1]]] == chain_end
  claim is_sound(self, edges)
  claim @labels.size == old @labels.size, @place == old @place
  claim @next_edge == old @next_edge, @path.size < old @path.size

  top = @path[@path.size - 1]
  @path.truncate(@path.size - 1)
  if @starts[@starts.size - 1] != top { return }

  @starts.truncate(@starts.size - 1)
  for at in Int(top)..@open.size {
    invariant @labels.size == old @labels.size and every node, label in @labels {
      label
        == if (old @labels)[node] == unset and top <= @place[node] < at {
          @count
        } else {
          (old @labels)[node]
        }
    }

    @labels[@open[at]] = u32(@count)
  }

  @open.truncate(top)
  @count += 1
}
