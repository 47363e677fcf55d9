// Works out which threads each knot is holding up.
//
// A thread outside the knots is held up by each knot that it waits for, directly or through other
// such threads. Searching back from every knot would visit a crowd once for each knot that it's
// behind. So nodes that are held up in the same way are first merged into a group, and the searches
// only visit groups, of which a real dump has few.
must only panic explicitly

import ./chains { chain_end, link }
import ./components { Components, are_connected, are_in_order, spreads }
import ./groups { Groups }
import ./wait_graph { Edge, WaitGraph, has_edge, is_set }

part blame_proof

// The first of the knots that hold a thread up, and whether there's no other.
pub data Cause { knot: Size, is_only: Bool }

pub data Blame {
  causes: List<Cause?>,  // For each thread. It's none if the thread is live or in a knot.
  held_up: List<Int>,    // For each knot, how many threads it holds up.
}

// Blame passes along the edges between stuck nodes, and stops at a knot's threads.
pub spec fn passes_blame(is_live: [Bool], knot_of: [u32?], edge: Edge) -> Bool {
  not is_set(is_live, edge.waiter)
    and not is_set(is_live, edge.needed)
    and (edge.waiter >= knot_of.size or knot_of[edge.waiter] is none)
}

pub spec fn blame_edges(waits: WaitGraph, is_live: [Bool], knot_of: [u32?]) -> [Edge] {
  waits.edges.filter(edge => passes_blame(is_live, knot_of, edge))
}

pub spec fn marks_knot(knot_of: [u32?], knot: Int, marks: [Bool]) -> Bool {
  every thread, each in knot_of {
    if each is some(own) and own == knot { is_set(marks, thread) }
  }
}

// Whether a node is one of a knot's threads, or leads to one.
pub spec fn leads_to(edges: [Edge], knot_of: [u32?], node: Int, knot: Int) -> Bool {
  every marks: List<Bool> {
    if spreads(edges, marks) and marks_knot(knot_of, knot, marks) { is_set(marks, node) }
  }
}

pub spec fn is_behind(edges: [Edge], knot_of: [u32?], thread: Int, knot: Int) -> Bool {
  0 <= thread < knot_of.size and knot_of[thread] is none and leads_to(edges, knot_of, thread, knot)
}

pub spec fn is_exact(blame: Blame, edges: [Edge], knot_of: [u32?], knot_count: Int) -> Bool {
  blame.causes.size == knot_of.size
    and blame.held_up.size == knot_count
    and (every knot, count in blame.held_up {
      count == range_list(0, knot_of.size).count(thread => is_behind(edges, knot_of, thread, knot))
    })
    and every thread, each in blame.causes {
      if each is some(cause) {
        cause.knot < knot_count
          and is_behind(edges, knot_of, thread, cause.knot)
          and (every knot in 0..cause.knot { not is_behind(edges, knot_of, thread, knot) })
          and cause.is_only == every knot in cause.knot + 1..knot_count {
            not is_behind(edges, knot_of, thread, knot)
          }
      } else {
        every knot in 0..knot_count { not is_behind(edges, knot_of, thread, knot) }
      }
    }
}

// The threads are the first nodes, and `knot_of` says which knot each is in, if any.
pub fn assign(waits: WaitGraph, is_live: [Bool], knot_of: [u32?], knot_count: Size) -> Blame {
  proved require wait_graph.is_usable(waits), is_live.size == waits.rules.size
  proved require knot_of.size <= waits.rules.size,
    every each in knot_of { each is not some(knot) or knot < knot_count }
  claim is_exact(result, blame_edges(waits, is_live, knot_of), knot_of, knot_count)

  edges = waits.edges.filter(edge => {
    not is_live[edge.waiter]
      and not is_live[edge.needed]
      and (edge.waiter >= knot_of.size or knot_of[edge.waiter] is none)
  })

  prove edges == blame_edges(waits, is_live, knot_of)

  found = components.of(edges, waits.rules.size)
  var groups = Groups.new(knot_count)
  group_of = group_components(edges, found, knot_of, edit groups)
  waiting = List.filled_by(knot_of.size, thread => if knot_of[thread] is none {
    group_of[found.labels[thread]]
  } else {
    none
  })

  prove every thread, group in waiting, knot in 0..knot_count {
    groups.is_behind(group, knot) == is_behind(edges, knot_of, thread, knot)
  }

  held_up = groups.totals(waiting)
  causes = waiting.map(each => if each is some(group) {
    some(Cause { knot: groups.first_knot[group], is_only: group < knot_count })
  } else {
    none
  })

  Blame { causes, held_up }
}

// Returns the group of each component that's in a knot or behind one.
fn group_components(
  edges: [Edge],
  found: Components,
  knot_of: [u32?],
  edit groups: Groups,
) -> List<u32?> {
  proved require is_traceable(edges, found, knot_of, groups.knot_count), edges.size < chain_end
  claim groups.knot_count == old groups.knot_count,
    result.size == found.count,
    has_groups(groups, result)
  claim every node, label in found.labels, knot in 0..groups.knot_count {
    groups.is_behind(result[label], knot) == leads_to(edges, knot_of, node, knot)
  }

  proof knots_are_alone(edges, found, knot_of, groups.knot_count)
  var group_of = List.filled<u32?>(found.count, none)
  for thread, knot in knot_of {
    invariant every other in 0..thread {
      knot_of[other] is none or group_of[found.labels[other]] == knot_of[other]
    }

    invariant every label, group in group_of {
      group is none
        or any other in 0..thread { found.labels[other] == label and knot_of[other] == group }
    }

    if knot is not none { group_of[found.labels[thread]] = knot }
  }

  proof knots_lead_to_themselves(edges, found, knot_of, groups, group_of)

  // A component comes after all those that it needs, so their groups are known by then.
  leaving = link(edges.map(edge => found.labels[edge.waiter]), found.count)
  var needed = List<u32>()
  for component in 0..found.count {
    invariant groups.knot_count == old groups.knot_count
      and group_of.size == found.count
      and has_groups(groups, group_of)

    // No blame is made up, and none is dropped in the components that are done.
    invariant is_justified(edges, found, knot_of, groups, group_of)
    invariant is_passed_on(edges, found, groups, group_of, component)

    needed.clear()
    var at = leaving.last[component]
    while at != chain_end {
      decreases if at == chain_end { 0 } else { at + 1 }
      invariant at == chain_end or (at < edges.size and found.labels[edges[at].waiter] == component)

      invariant every other, edge in edges {
        if found.labels[edge.waiter] == component
            and (at == chain_end or other > at)
            and group_of[found.labels[edge.needed]] is some(group) {
          needed.has(group)
        }
      }

      if group_of[found.labels[edges[at].needed]] is some(group) { needed.push(group) }
      at = leaving.before[at]
    }

    if not needed.is_empty() {
      spec earlier = groups
      spec wanted = needed
      group = groups.behind(edit needed)
      proof blame_is_passed_on(
        edges, found, knot_of, earlier, group_of, component, wanted, groups, group,
      )
      group_of[component] = group
    }
  }

  proof nothing_is_missed(edges, found, knot_of, groups, group_of)
  group_of
}
