// A graph of who waits for what, and the worklist that crosses off whatever might still happen.
//
// A node is a thread, or an event such as a lock's release. It's *live* if the thread might run
// again or the event might occur, and *stuck* if not.
import graph

pub type Rule =
  | ready   // It's live, whatever its edges say.
  | any_of  // It's live if one of the nodes that it needs is. With no edges, it's stuck.
  | all_of  // It's live if all of them are. With no edges, it's live.

pub data Edge { waiter: u32, needed: u32 }

// Edges may be in any order, and may repeat.
pub data WaitGraph { rules: List<Rule>, edges: List<Edge> }

// Ends a chain of edges.
const no_edge = u32.max_value()

// Returns a flag for each node, which is set if the node is live. It visits each edge twice at
// most: once to link it to the node that it needs, and once when that node is crossed off.
pub fn WaitGraph.cross_off(self) -> List<Bool> {
  require @edges.size < no_edge

  // The edges that need a node form a chain, from `last_edge[node]` back through `edge_before`.
  var last_edge = List.filled(@rules.size, no_edge), edge_before = List<u32>()
  var unmet = List.filled(@rules.size, u32(0))
  for at, edge in @edges {
    edge_before.push(last_edge[edge.needed])
    last_edge[edge.needed] = u32(at)
    unmet[edge.waiter] += 1
  }

  var is_live = List.filled(@rules.size, false), worklist = List<u32>()
  for node, rule in @rules {
    if rule is :ready or (rule is :all_of and unmet[node] == 0) {
      is_live[node] = true
      worklist.push(u32(node))
    }
  }

  while worklist.pop() is some(node) {
    var at = last_edge[node]
    while at != no_edge {
      waiter = @edges[at].waiter
      unmet[waiter] -= 1
      if not is_live[waiter] and (@rules[waiter] is :any_of or unmet[waiter] == 0) {
        is_live[waiter] = true
        worklist.push(waiter)
      }

      at = edge_before[at]
    }
  }

  is_live
}

// Returns the edges that pass the test, arranged for searches from a node to those that it needs.
pub fn WaitGraph.needs(self, should_keep: fn(Edge) -> Bool) -> graph.Graph {
  var pairs = List<(Int, Int)>()
  for edge in @edges {
    if should_keep(edge) { pairs.push((Int(edge.waiter), Int(edge.needed))) }
  }

  graph.Graph.from_edges(@rules.size, pairs) else panic("an edge is astray, or there are over 2^30")
}
