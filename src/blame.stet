// Works out which threads each knot is holding up.
//
// A thread outside the knots is held up by each knot that it waits for, directly or through other
// such threads. Searching back from every knot would visit a crowd once for each knot that it's
// behind. So nodes that are held up in the same way are first merged into a group, and the searches
// only visit groups, of which a real dump has few.
import graph
import ./wait_graph { WaitGraph }

// The first of the knots that hold a thread up, and whether there's no other.
pub data Cause { knot: Size, is_only: Bool }

pub data Blame {
  causes: List<Cause?>,  // For each thread. It's none if the thread is live or in a knot.
  held_up: List<Int>,    // For each knot, how many threads it holds up.
}

// The nodes in group k are behind knot k alone. The groups after those are behind several knots.
type Groups {
  knot_count: Size,
  first_knot: List<u32>,
  // The groups that each of the later groups waits for, in order.
  mixtures: Set<List<u32>> = Set(),
}

// The threads are the first `thread_count` nodes, and `knots` has the threads of every knot.
pub fn assign(waits: WaitGraph, thread_count: Size, is_live: [Bool], knots: [List<u32>]) -> Blame {
  var group_of = List.filled<u32?>(waits.rules.size, none)
  for knot, threads in knots {
    for thread in threads { group_of[thread] = u32(knot) }
  }

  needs = waits.needs(edge => {
    not is_live[edge.waiter] and not is_live[edge.needed] and group_of[edge.waiter] is none
  })

  // A component comes after all those that it needs, so their groups are known by then.
  components = needs.strongly_connected_components()
  var groups = Groups {
    knot_count: knots.size,
    first_knot: List.filled_by(knots.size, k => u32(k)),
  }

  var causes = List.filled<Cause?>(thread_count, none), sizes = List.filled(knots.size, 0)
  var needed_groups = List<u32>()
  for component in 0..components.count {
    members = components.members(component)
    if is_live[members[0]] or group_of[members[0]] is not none { continue }

    needed_groups.clear()
    for node in members {
      for needed in needs.successors(node) {
        if group_of[needed] is some(group) { needed_groups.push(group) }
      }
    }

    group = groups.behind(edit needed_groups)
    sizes.grow_to(groups.first_knot.size, 0)
    for node in members {
      group_of[node] = group
      if node < thread_count {
        causes[node] = Cause { knot: groups.first_knot[group], is_only: group < knots.size }
        sizes[group] += 1
      }
    }
  }

  Blame { causes, held_up: groups.totals(sizes) }
}

// Returns the group for nodes that wait for these groups.
fn Groups.behind(edit self, edit needed: List<u32>) -> u32 {
  needed.sort()
  needed.dedup()
  if needed is [only] { return only }
  if @mixtures.position(needed) is some(known) { return u32(@knot_count + known) }

  first = needed.map(group => @first_knot[group]).min() else panic("what's stuck leads to a knot")
  @first_knot.push(first)
  @mixtures.add(needed)
  u32(@first_knot.size - 1)
}

// For each knot, adds up the sizes of the groups that lead to it.
fn Groups.totals(self, sizes: [Int]) -> List<Int> {
  needs = graph.Graph.filled_by(sizes.size, (edit edges, group) => {
    if group >= @knot_count {
      for needed in @mixtures.key_at(group - @knot_count) { edges.add(needed) }
    }
  })

  waiters = needs.reversed()
  var is_counted = List.filled(sizes.size, false), totals = List<Int>()
  for knot in 0..@knot_count {
    // allow(slow-guard): the list that the guard loops over has one item.
    reached = waiters.mark_reached(edit is_counted, [knot], (_, _) => true)
    totals.push(reached.sum(group => sizes[group]))
    for group in reached { is_counted[group] = false }
  }

  totals
}
