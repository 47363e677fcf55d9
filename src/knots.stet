// Finds the knots among the stuck nodes of a wait graph.
//
// A knot is a largest set of nodes that all wait for one another, and that would stay stuck even if
// every node outside it were live. A node that can never be live, whatever the others do, is a knot
// by itself.
//
// Neither of the usual shortcuts gives that. Not every cycle is a knot, since a wait for any one of
// several events may have a way out of it. Nor does a knot have to be closed, since a wait for all
// of a lock's readers may lead out of it as well as around it.
import ./wait_graph { Edge, WaitGraph }

// Some of a graph's nodes, numbered afresh. `original` has their numbers in the whole graph.
type Part { waits: WaitGraph, original: List<u32> }

// Returns each knot's nodes in order, and the knots in order of their first nodes.
//
// Each round takes linear time. It splits what's left into strongly connected components, and
// crosses off whatever in each depends on the outside. A component that loses nothing is a knot.
// Only a wait for all of several nodes can leave a part of one for another round.
pub fn find(waits: WaitGraph, is_live: [Bool]) -> List<List<u32>> {
  var knots = List<List<u32>>()
  everything = List.filled_by(waits.rules.size, node => u32(node))
  var left = part_of(waits, everything, node => not is_live[node])
  while not left.original.is_empty() {
    components = left.waits.needs(_ => true).strongly_connected_components()
    isolate(edit left.waits, components.labels)
    is_freed = left.waits.cross_off()

    var is_knot = List.filled(components.count, false)
    for component in 0..components.count {
      members = components.members(component)
      if members.all(node => not is_freed[node]) {
        is_knot[component] = true
        knots.push(members.map(node => left.original[node]).sorted())
      }
    }

    left = part_of(left.waits, left.original, node => {
      not is_freed[node] and not is_knot[components.labels[node]]
    })
  }

  knots.sort_by_int(knot => Int(knot[0]))
  knots
}

// Keeps the nodes that pass the test, and the edges among them. The others are taken to be live, so
// no node that's kept may be one that they would free.
fn part_of(waits: WaitGraph, original: [u32], should_keep: fn(Int) -> Bool) -> Part {
  var part = Part { waits: WaitGraph { rules: [], edges: [] }, original: [] }
  var renumbered = List<u32?>()
  for node, rule in waits.rules {
    if should_keep(node) {
      renumbered.push(u32(part.original.size))
      part.original.push(original[node])
      part.waits.rules.push(rule)
    } else {
      renumbered.push(none)
    }
  }

  for edge in waits.edges {
    waiter = renumbered[edge.waiter] else continue
    needed = renumbered[edge.needed] else continue
    part.waits.edges.push(Edge { waiter, needed })
  }

  part
}

// Counts every edge that leaves its component as met.
fn isolate(edit waits: WaitGraph, component: [u32]) {
  for edge in waits.edges {
    if component[edge.waiter] != component[edge.needed] and waits.rules[edge.waiter] is :any_of {
      waits.rules[edge.waiter] = :ready
    }
  }

  waits.edges.retain(edge => component[edge.waiter] == component[edge.needed])
}
