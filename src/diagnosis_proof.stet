// Carries what's proved of the wait graph over to the diagnosis.
part of diagnosis

// All that's known of the workings behind a list of verdicts.
spec fn are_worked_out(
  program: Snapshot,
  waits: WaitGraph,
  is_live: [Bool],
  causes: Causes,
) -> Bool {
  found = causes.roots
  events.describes(program, waits)
    and wait_graph.has_its_nodes(waits)
    and wait_graph.are_live(waits, is_live)
    and knots.are_knots(waits, causes.leaders)
    and roots.are_roots(found, program.threads, causes.leaders)
    and blame.is_exact(
      causes.blamed,
      blame.blame_edges(waits, is_live, found.root_of),
      found.root_of,
      found.knots.size + found.exited.size,
    )
    and roots.is_ranking(causes.knots, causes.blamed.held_up[..found.knots.size], 0)
    and roots.is_ranking(causes.dead_ends, causes.blamed.held_up[found.knots.size..], 1)
}

spec fn is_verdict(causes: Causes, thread: Int, verdict: Verdict) -> Bool {
  knot_count = causes.roots.knots.size
  root = causes.roots.root_of.get(thread) else return false
  if root is some(knot) {
    return verdict is :deadlocked(place) and causes.knots.place.get(knot) == place
  }

  causes.blamed.causes.get(thread) is some(some(cause))
    and if cause.knot < knot_count {
      verdict is :behind(only)
        and only == if cause.is_only { causes.knots.place.get(cause.knot) } else { none }
    } else {
      verdict is :stranded(only)
        and only
          == if cause.is_only { causes.dead_ends.place.get(cause.knot - knot_count) } else { none }
    }
}

spec fn follows_from(found: Diagnosis, program: Snapshot, is_live: [Bool], causes: Causes) -> Bool {
  found.verdicts.size == program.threads.size
    and (every at, thread in program.threads {
      match thread.state {
        :running => found.verdicts[at] is :running
        :exited => found.verdicts[at] is :exited
        :asleep if is_set(is_live, at) => found.verdicts[at] is :wakeable
        :asleep => is_verdict(causes, at, found.verdicts[at])
      }
    })
    and found.knots.size == causes.knots.order.size
    and (every place, at in causes.knots.order {
      causes.roots.knots.get(at) == found.knots[place].threads
        and causes.blamed.held_up.get(at) == found.knots[place].held_up
    })
    and found.dead_ends.size == causes.dead_ends.order.size
    and every place, at in causes.dead_ends.order {
      causes.roots.exited.get(at) == found.dead_ends[place].thread
        and causes.blamed.held_up.get(causes.roots.knots.size + at)
          == found.dead_ends[place].held_up
    }
}

proof fn roots_are_stuck(program: Snapshot, waits: WaitGraph, is_live: [Bool], causes: Causes) {
  require are_worked_out(program, waits, is_live, causes)
  claim every at, root in causes.roots.root_of { root is none or not is_live[at] }
  claim every at in 0..causes.roots.knots.size {
    causes.knots.order.get(causes.knots.place[at]) == at
  }

  prove every at, thread in program.threads {
    if thread.state is :exited { not is_live[at] }
  } by {
    events.exited_is_stuck(program, waits, is_live, at)
  }

  prove every leader in 0..causes.leaders.size, at, each in causes.leaders {
    if each is some(own) and own == leader { not is_live[at] }
  } by {
    prove knots.is_tangle(waits, knots.led_by(causes.leaders, leader))
    wait_graph.held_nodes_are_stuck(waits, is_live, knots.led_by(causes.leaders, leader))
  }

  prove every count in causes.blamed.held_up { count >= 0 }
}

// Each knot in the diagnosis has the threads of one root.
spec fn has_roots_as_knots(found: Diagnosis, causes: Causes) -> Bool {
  found.knots.size == causes.knots.order.size
    and (every verdict in found.verdicts {
      verdict is not :deadlocked(knot) or knot < found.knots.size
    })
    and every knot, root in causes.knots.order, at, verdict in found.verdicts {
      is_in_knot(verdict, knot) == roots.is_root(causes.roots, at, root)
    }
}

proof fn knots_are_roots(
  program: Snapshot,
  waits: WaitGraph,
  is_live: [Bool],
  causes: Causes,
  found: Diagnosis,
) {
  require are_worked_out(program, waits, is_live, causes),
    follows_from(found, program, is_live, causes)
  claim has_roots_as_knots(found, causes)

  roots_are_stuck(program, waits, is_live, causes)
}

proof fn knots_are_right(
  program: Snapshot,
  waits: WaitGraph,
  is_live: [Bool],
  causes: Causes,
  found: Diagnosis,
) {
  require are_worked_out(program, waits, is_live, causes),
    follows_from(found, program, is_live, causes)
  claim lists_its_knots(found)
  claim has_only_deadlocks(program, found)
  claim has_every_deadlock(program, found)

  roots_are_stuck(program, waits, is_live, causes)
  knots_are_roots(program, waits, is_live, causes, found)
  prove every knot in 0..found.knots.size { is_deadlock(program, members(found, knot)) } by {
    first = causes.roots.knots[causes.knots.order[knot]][0]
    prove roots.is_root(causes.roots, first, causes.knots.order[knot])
    prove program.threads[first].state is :asleep and causes.leaders[first] is not none
    nodes = knots.led_by(causes.leaders, causes.leaders[first] else 0)
    prove knots.is_tangle(waits, nodes)
    events.tangle_is_deadlock(program, waits, nodes, members(found, knot), first)
  }

  prove every group: List<Bool> {
    if is_deadlock(program, group) { is_in_one_knot(found, group) }
  } by {
    events.deadlock_is_tangle(program, waits, group)
    prove knots.has_one_leader(causes.leaders, events.deadlock_nodes(program, waits, group))
    prove every a: Int, b: Int {
      if is_set(group, a) and is_set(group, b) {
        causes.roots.root_of[a] is not none and causes.roots.root_of[a] == causes.roots.root_of[b]
      }
    }
  }
}
