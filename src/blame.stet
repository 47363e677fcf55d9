// Works out which threads each root is holding up.
//
// A *root* is a set of threads at which chains of waits end. The diagnosis's roots are the knots
// and the exited threads, and those of stalls.stet are the stalls.
//
// A thread outside the roots is held up by each root that it waits for, directly or through other
// such threads. Searching back from every root would visit a crowd once for each root that it's
// behind. So nodes that are held up in the same way are first merged into a group, and the searches
// only visit groups, of which a real dump has few.
must only panic explicitly

import ./chains { chain_end, link }
import ./components { Components, are_connected, are_in_order, spreads }
import ./groups { Groups }
import ./wait_graph { Edge, WaitGraph, has_edge, is_set }

part blame_proof

// The first of the roots that hold a thread up, and whether there's no other.
pub data Cause { root: Size, is_only: Bool }

pub data Blame {
  causes: List<Cause?>,  // For each thread. It's none if no root holds the thread up.
  held_up: List<Int>,    // For each root, how many threads it holds up.
}

// Blame passes along the edges between nodes that aren't left out, and stops at a root's threads.
pub spec fn passes_blame(is_left_out: [Bool], root_of: [u32?], edge: Edge) -> Bool {
  not is_set(is_left_out, edge.waiter)
    and not is_set(is_left_out, edge.needed)
    and (edge.waiter >= root_of.size or root_of[edge.waiter] is none)
}

pub spec fn blame_edges(graph: WaitGraph, is_left_out: [Bool], root_of: [u32?]) -> [Edge] {
  graph.edges.filter(edge => passes_blame(is_left_out, root_of, edge))
}

pub spec fn marks_root(root_of: [u32?], root: Int, marks: [Bool]) -> Bool {
  every thread, each in root_of {
    if each is some(own) and own == root { is_set(marks, thread) }
  }
}

// Whether a node is one of a root's threads, or leads to one.
pub spec fn leads_to(edges: [Edge], root_of: [u32?], node: Int, root: Int) -> Bool {
  every marks: List<Bool> {
    if spreads(edges, marks) and marks_root(root_of, root, marks) { is_set(marks, node) }
  }
}

pub spec fn is_behind(edges: [Edge], root_of: [u32?], thread: Int, root: Int) -> Bool {
  0 <= thread < root_of.size and root_of[thread] is none and leads_to(edges, root_of, thread, root)
}

pub spec fn is_exact(blame: Blame, edges: [Edge], root_of: [u32?], root_count: Int) -> Bool {
  blame.causes.size == root_of.size
    and blame.held_up.size == root_count
    and (every root, count in blame.held_up {
      count == range_list(0, root_of.size).count(thread => is_behind(edges, root_of, thread, root))
    })
    and every thread, each in blame.causes {
      if each is some(cause) {
        cause.root < root_count
          and is_behind(edges, root_of, thread, cause.root)
          and (every root in 0..cause.root { not is_behind(edges, root_of, thread, root) })
          and cause.is_only == every root in cause.root + 1..root_count {
            not is_behind(edges, root_of, thread, root)
          }
      } else {
        every root in 0..root_count { not is_behind(edges, root_of, thread, root) }
      }
    }
}

// The threads are the first nodes, and `root_of` says which root each is in, if any. A node that's
// left out, such as one that's live, isn't held up and passes no blame on.
pub fn assign(graph: WaitGraph, is_left_out: [Bool], root_of: [u32?], root_count: Size) -> Blame {
  proved require wait_graph.is_usable(graph), is_left_out.size == graph.rules.size
  proved require root_of.size <= graph.rules.size,
    every each in root_of { each is not some(root) or root < root_count }
  claim is_exact(result, blame_edges(graph, is_left_out, root_of), root_of, root_count)

  edges = graph.edges.filter(edge => {
    not is_left_out[edge.waiter]
      and not is_left_out[edge.needed]
      and (edge.waiter >= root_of.size or root_of[edge.waiter] is none)
  })

  prove edges == blame_edges(graph, is_left_out, root_of)

  found = components.of(edges, graph.rules.size)
  var groups = Groups.new(root_count)
  group_of = group_components(edges, found, root_of, edit groups)
  waiting = List.filled_by(root_of.size, thread => if root_of[thread] is none {
    group_of[found.labels[thread]]
  } else {
    none
  })

  prove every thread, group in waiting, root in 0..root_count {
    groups.is_behind(group, root) == is_behind(edges, root_of, thread, root)
  }

  held_up = groups.totals(waiting)
  causes = waiting.map(each => if each is some(group) {
    some(Cause { root: groups.first_root[group], is_only: group < root_count })
  } else {
    none
  })

  Blame { causes, held_up }
}

// Returns the group of each component that's in a root or behind one.
fn group_components(
  edges: [Edge],
  found: Components,
  root_of: [u32?],
  edit groups: Groups,
) -> List<u32?> {
  proved require is_traceable(edges, found, root_of, groups.root_count), edges.size < chain_end
  claim groups.root_count == old groups.root_count,
    result.size == found.count,
    has_groups(groups, result)
  claim every node, label in found.labels, root in 0..groups.root_count {
    groups.is_behind(result[label], root) == leads_to(edges, root_of, node, root)
  }

  proof roots_are_alone(edges, found, root_of, groups.root_count)
  var group_of = List.filled<u32?>(found.count, none)
  for thread, root in root_of {
    invariant every other in 0..thread {
      root_of[other] is none or group_of[found.labels[other]] == root_of[other]
    }

    invariant every label, group in group_of {
      group is none
        or any other in 0..thread { found.labels[other] == label and root_of[other] == group }
    }

    if root is not none { group_of[found.labels[thread]] = root }
  }

  proof roots_lead_to_themselves(edges, found, root_of, groups, group_of)

  // A component comes after all those that it needs, so their groups are known by then.
  leaving = link(edges.map(edge => found.labels[edge.waiter]), found.count)
  var needed = List<u32>()
  for component in 0..found.count {
    invariant groups.root_count == old groups.root_count
      and group_of.size == found.count
      and has_groups(groups, group_of)

    // No blame is made up.
    invariant is_justified(edges, found, root_of, groups, group_of)

    // None is dropped in the components that are done.
    invariant is_passed_on(edges, found, groups, group_of, component)

    needed.clear()
    var at = leaving.last[component]
    while at != chain_end {
      decreases if at == chain_end { 0 } else { at + 1 }
      invariant at == chain_end or (at < edges.size and found.labels[edges[at].waiter] == component)

      invariant every other, edge in edges {
        if found.labels[edge.waiter] == component
            and (at == chain_end or other > at)
            and group_of[found.labels[edge.needed]] is some(group) {
          needed.has(group)
        }
      }

      if group_of[found.labels[edges[at].needed]] is some(group) { needed.push(group) }
      at = leaving.before[at]
    }

    if not needed.is_empty() {
      spec earlier = groups
      spec wanted = needed
      group = groups.behind(edit needed)
      proof blame_is_passed_on(
        edges, found, root_of, earlier, group_of, component, wanted, groups, group,
      )
      group_of[component] = group
    }
  }

  proof nothing_is_missed(edges, found, root_of, groups, group_of)
  group_of
}
