// Carries what's proved of the wait graph over to the diagnosis.
part of diagnosis

import ./rankings

// All that's known of the workings behind a list of verdicts.
spec fn are_worked_out(
  program: Snapshot,
  graph: WaitGraph,
  is_live: [Bool],
  causes: Causes,
) -> Bool {
  found = causes.roots
  events.describes(program, graph)
    and wait_graph.has_its_nodes(graph)
    and wait_graph.are_live(graph, is_live)
    and knots.are_knots(graph, causes.leaders)
    and roots.are_roots(found, program.threads, causes.leaders)
    and blame.is_exact(
      causes.blamed,
      blame.blame_edges(graph, is_live, found.root_of),
      found.root_of,
      found.knots.size + found.exited.size,
    )
    and rankings.is_ranking(causes.knots, causes.blamed.held_up[..found.knots.size], 0)
    and rankings.is_ranking(causes.dead_ends, causes.blamed.held_up[found.knots.size..], 1)
}

spec fn is_verdict(causes: Causes, thread: Int, verdict: Verdict) -> Bool {
  knot_count = causes.roots.knots.size
  root = causes.roots.root_of.get(thread) else return false
  if root is some(knot) {
    return verdict is :deadlocked(place) and causes.knots.place.get(knot) == place
  }

  causes.blamed.causes.get(thread) is some(some(cause))
    and if cause.root < knot_count {
      verdict is :behind(only)
        and only == if cause.is_only { causes.knots.place.get(cause.root) } else { none }
    } else {
      verdict is :stranded(only)
        and only
          == if cause.is_only { causes.dead_ends.place.get(cause.root - knot_count) } else { none }
    }
}

spec fn follows_from(found: Diagnosis, program: Snapshot, is_live: [Bool], causes: Causes) -> Bool {
  found.verdicts.size == program.threads.size
    and (every at, thread in program.threads {
      match thread.state {
        :running => found.verdicts[at] is :running
        :exited => found.verdicts[at] is :exited
        :asleep if is_set(is_live, at) => found.verdicts[at]
          == if is_at_standstill(program) { :frozen } else { :wakeable }
        :asleep => is_verdict(causes, at, found.verdicts[at])
      }
    })
    and found.knots.size == causes.knots.order.size
    and (every place, at in causes.knots.order {
      causes.roots.knots.get(at) == found.knots[place].threads
        and causes.blamed.held_up.get(at) == found.knots[place].held_up
    })
    and found.dead_ends.size == causes.dead_ends.order.size
    and every place, at in causes.dead_ends.order {
      causes.roots.exited.get(at) == found.dead_ends[place].thread
        and causes.blamed.held_up.get(causes.roots.knots.size + at)
          == found.dead_ends[place].held_up
    }
}

proof fn roots_are_stuck(program: Snapshot, graph: WaitGraph, is_live: [Bool], causes: Causes) {
  require are_worked_out(program, graph, is_live, causes)
  claim every at, root in causes.roots.root_of { root is none or not is_live[at] }
  claim every at in 0..causes.roots.knots.size {
    causes.knots.order.get(causes.knots.place[at]) == at
  }

  prove every at, thread in program.threads {
    if thread.state is :exited { not is_live[at] }
  } by {
    events.exited_is_stuck(program, graph, is_live, at)
  }

  prove every leader in 0..causes.leaders.size, at, each in causes.leaders {
    if each is some(own) and own == leader { not is_live[at] }
  } by {
    wait_graph.held_nodes_are_stuck(graph, is_live, knots.led_by(causes.leaders, leader))
  }
}

proof fn knots_are_right(
  program: Snapshot,
  graph: WaitGraph,
  is_live: [Bool],
  causes: Causes,
  found: Diagnosis,
) {
  require are_worked_out(program, graph, is_live, causes),
    follows_from(found, program, is_live, causes)
  claim lists_its_knots(found)
  claim has_only_deadlocks(program, found)
  claim has_every_deadlock(program, found)

  roots_are_stuck(program, graph, is_live, causes)
  prove every knot in 0..found.knots.size { is_deadlock(program, members(found, knot)) } by {
    first = causes.roots.knots[causes.knots.order[knot]][0]
    prove roots.is_root(causes.roots, first, causes.knots.order[knot])
    prove program.threads[first].state is :asleep and causes.leaders[first] is not none
    nodes = knots.led_by(causes.leaders, causes.leaders[first] else 0)
    prove knots.is_tangle(graph, nodes)
    events.tangle_is_deadlock(program, graph, nodes, members(found, knot), first)
  }

  prove every group: List<Bool> {
    if is_deadlock(program, group) { is_in_one_knot(found, group) }
  } by {
    deadlock_has_a_root(program, graph, is_live, causes, group)
  }
}

// Whether a culprit in the diagnosis is this root.
spec fn names(causes: Causes, culprit: Culprit, root: Int) -> Bool {
  match culprit {
    :knot(knot) => causes.knots.order.get(knot) == root
    :exited(thread) => root >= causes.roots.knots.size and roots.is_root(causes.roots, thread, root)
  }
}

spec fn is_blamed(graph: WaitGraph, is_live: [Bool], causes: Causes, at: Int, root: Int) -> Bool {
  blame.is_behind(
    blame.blame_edges(graph, is_live, causes.roots.root_of),
    causes.roots.root_of,
    at,
    root,
  )
}

spec fn root_count(causes: Causes) -> Int { causes.roots.knots.size + causes.roots.exited.size }

// A culprit holds up just the threads that its root is blamed for, and none if it names no root.
spec fn blames_alike(
  program: Snapshot,
  graph: WaitGraph,
  is_live: [Bool],
  causes: Causes,
  found: Diagnosis,
) -> Bool {
  (every root in 0..root_count(causes), at in 0..found.verdicts.size, culprit: Culprit {
    if names(causes, culprit, root) {
      holds_up(program, found, culprit, at) == is_blamed(graph, is_live, causes, at, root)
    }
  })
    and every at in 0..found.verdicts.size, culprit: Culprit {
      if holds_up(program, found, culprit, at) {
        any root in 0..root_count(causes) { names(causes, culprit, root) }
      }
    }
}

proof fn culprits_are_roots(
  program: Snapshot,
  graph: WaitGraph,
  is_live: [Bool],
  causes: Causes,
  found: Diagnosis,
) {
  require are_worked_out(program, graph, is_live, causes),
    follows_from(found, program, is_live, causes)
  claim blames_alike(program, graph, is_live, causes, found)

  roots_are_stuck(program, graph, is_live, causes)

  prove every root in 0..root_count(causes), at in 0..found.verdicts.size, culprit: Culprit {
    if names(causes, culprit, root) {
      holds_up(program, found, culprit, at) == is_blamed(graph, is_live, causes, at, root)
    }
  } by {
    events.blame_is_waiting(
      program,
      graph,
      is_live,
      causes.roots.root_of,
      root,
      waiting(found),
      threads_of(found, culprit),
      at,
    )
  }

  prove every at in 0..found.verdicts.size, culprit: Culprit {
    if holds_up(program, found, culprit, at) {
      any root in 0..root_count(causes) { names(causes, culprit, root) }
    }
  } by {
    nobody = List<Bool>()
    prove not wait_graph.is_within(threads_of(found, culprit), nobody)
    match culprit {
      :knot(knot) => {
        prove knot < found.knots.size and names(causes, culprit, causes.knots.order[knot])
      }
      :exited(thread) => {
        prove names(causes, culprit, causes.roots.root_of[thread] else 0)
      }
    }
  }
}

// Each root is named by just one culprit.
spec fn culprit_of(causes: Causes, root: Int) -> Culprit {
  knot_count = causes.roots.knots.size
  if root < knot_count {
    :knot(causes.knots.place.get(root) else 0)
  } else {
    :exited(causes.roots.exited.get(root - knot_count) else 0)
  }
}

proof fn roots_are_culprits(program: Snapshot, graph: WaitGraph, is_live: [Bool], causes: Causes) {
  require are_worked_out(program, graph, is_live, causes)
  claim every root in 0..root_count(causes), culprit: Culprit {
    names(causes, culprit, root) == (culprit == culprit_of(causes, root))
  }

  claim every a in 0..root_count(causes), b in 0..a {
    culprit_of(causes, a) != culprit_of(causes, b)
  }
}

proof fn cause_is_right(
  program: Snapshot,
  graph: WaitGraph,
  is_live: [Bool],
  causes: Causes,
  found: Diagnosis,
  at: Int,
) {
  require are_worked_out(program, graph, is_live, causes),
    follows_from(found, program, is_live, causes)
  require 0 <= at < found.verdicts.size
  claim has_right_cause(program, found, at)

  if found.verdicts[at] is not :behind(_) | :stranded(_) { return }

  culprits_are_roots(program, graph, is_live, causes, found)
  roots_are_culprits(program, graph, is_live, causes)
  cause = causes.blamed.causes[at] else Cause { root: 0, is_only: true }
  prove causes.blamed.causes[at] == cause
    and cause.root < root_count(causes)
    and is_blamed(graph, is_live, causes, at, cause.root)
  prove every root in 0..root_count(causes) {
    holds_up(program, found, culprit_of(causes, root), at)
      == is_blamed(graph, is_live, causes, at, root)
  }

  first = culprit_of(causes, cause.root)
  prove holds_up(program, found, first, at)
  prove is_behind_a_knot(program, found, at) == (cause.root < causes.roots.knots.size)
  if not cause.is_only {
    prove any root in cause.root + 1..root_count(causes) {
      is_blamed(graph, is_live, causes, at, root)
    }

    return
  }

  prove is_only_culprit(program, found, first, at)
  prove range_list(0, found.verdicts.size)[at] == at
  prove causes.blamed.held_up[cause.root] >= 1
}

proof fn counts_are_right(
  program: Snapshot,
  graph: WaitGraph,
  is_live: [Bool],
  causes: Causes,
  found: Diagnosis,
) {
  require are_worked_out(program, graph, is_live, causes),
    follows_from(found, program, is_live, causes)
  claim has_right_counts(program, found)

  culprits_are_roots(program, graph, is_live, causes, found)
  roots_are_culprits(program, graph, is_live, causes)
  prove every root, count in causes.blamed.held_up {
    count == held_up_count(program, found, culprit_of(causes, root))
  } by {
    count_same(
      range_list(0, found.verdicts.size),
      thread => blame.is_behind(
        blame.blame_edges(graph, is_live, causes.roots.root_of),
        causes.roots.root_of,
        thread,
        root,
      ),
      thread => holds_up(program, found, culprit_of(causes, root), thread),
    )
  }

  prove every thread: u32 {
    if found.verdicts.get(thread) == :exited
        and held_up_count(program, found, :exited(thread)) > 0 {
      any dead_end in found.dead_ends { dead_end.thread == thread }
    }
  } by {
    root = causes.roots.root_of[thread] else 0
    prove culprit_of(causes, root) == :exited(thread)
    prove found.dead_ends[causes.dead_ends.place[root - causes.roots.knots.size]].thread == thread
  }
}

spec fn is_knot_or_behind(verdict: Verdict) -> Bool { verdict is :deadlocked(_) | :behind(_) }

// A stranded thread waits for no thread that's in a knot or behind one.
proof fn waits_for_no_knot(program: Snapshot, found: Diagnosis, waiter: Int, other: Int) {
  require every at in 0..found.verdicts.size { has_right_cause(program, found, at) }
  require found.verdicts.get(waiter) is some(:stranded(_)),
    waits_for(program, waiter, other),
    0 <= other < found.verdicts.size
  claim not is_knot_or_behind(found.verdicts[other])

  prove has_right_cause(program, found, waiter) and has_right_cause(program, found, other)
  prove every knot: Size { not holds_up(program, found, :knot(knot), waiter) }
  prove every knot: Size {
    if is_set(members(found, knot), other) or holds_up(program, found, :knot(knot), other) {
      holds_up(program, found, :knot(knot), waiter)
    }
  }
}

proof fn stranded_needs_a_leak(program: Snapshot, found: Diagnosis, group: [Bool]) {
  require found.verdicts.size == program.threads.size <= max_list_size,
    has_every_deadlock(program, found)
  require every at in 0..found.verdicts.size { has_right_cause(program, found, at) }
  require group.size <= max_list_size,
    stays_asleep(program, group, :let_go),
    wait_graph.is_within(group, blocked(found))
  claim every at, verdict in found.verdicts { not (is_set(group, at) and verdict is :stranded(_)) }

  marks = found.verdicts.map(verdict => is_knot_or_behind(verdict))
  prove every waiter: Int, other: Int {
    if waits_for(program, waiter, other) and is_set(group, waiter) and is_set(marks, other) {
      is_set(marks, waiter)
    }
  } by {
    if found.verdicts[waiter] is :stranded(_) { waits_for_no_knot(program, found, waiter, other) }
  }

  blocking.all_lead_to_deadlocks(program, group, marks)
}

// Threads that would stay asleep without the exited threads' holds do with them too.
proof fn held_threads_are_stuck(
  program: Snapshot,
  graph: WaitGraph,
  is_live: [Bool],
  group: [Bool],
  leaks: Leaks,
) {
  require events.describes(program, graph),
    wait_graph.are_live(graph, is_live),
    stays_asleep(program, group, leaks)
  claim every at in 0..group.size {
    if group[at] { program.threads[at].state is :asleep and not is_live[at] }
  }

  events.blocked_nodes_hold(program, graph, group, leaks)
  wait_graph.held_nodes_are_stuck(
    graph,
    is_live,
    events.blocked_nodes(program, graph, group, leaks),
  )
}

proof fn stuck_threads_stay_asleep(
  program: Snapshot,
  graph: WaitGraph,
  is_live: [Bool],
  group: [Bool],
) {
  require events.describes(program, graph),
    wait_graph.are_live(graph, is_live),
    group.size == program.threads.size
  require every at, thread in program.threads {
    group[at] == (thread.state is :asleep and not is_live[at])
  }

  claim stays_asleep(program, group, :kept)

  events.edges_are_in_range(program, graph)
  wait_graph.stuck_nodes_hold(graph, is_live)
  helpers = waking.outsiders(program, group, :kept)
  prove every at, thread in program.threads {
    if group[at] {
      thread.deadline_ms is none and not has_waker(program, at, helpers)
    }
  } by {
    events.has_no_waker(program, graph, negated(is_live), helpers, at)
  }
}

// Whether a thread is in a knot, or is blamed on a root.
spec fn has_cause(causes: Causes, thread: Int) -> Bool {
  causes.knots.place.size == causes.roots.knots.size
    and causes.dead_ends.place.size == causes.roots.exited.size
    and 0 <= thread < causes.roots.root_of.size == causes.blamed.causes.size
    and if causes.roots.root_of[thread] is some(root) {
      root < causes.roots.knots.size
    } else {
      causes.blamed.causes[thread] is some(cause) and cause.root < root_count(causes)
    }
}

// A deadlock's threads are all in roots.
proof fn deadlock_has_a_root(
  program: Snapshot,
  graph: WaitGraph,
  is_live: [Bool],
  causes: Causes,
  group: [Bool],
) {
  require are_worked_out(program, graph, is_live, causes), is_deadlock(program, group)
  claim every a: Int, b: Int {
    if is_set(group, a) and is_set(group, b) {
      causes.roots.root_of[a] is not none and causes.roots.root_of[a] == causes.roots.root_of[b]
    }
  }

  events.deadlock_is_tangle(program, graph, group)
}

// A stuck thread outside the roots is blamed on one if it waits for a thread that's in one or is.
proof fn blame_passes_on(
  program: Snapshot,
  graph: WaitGraph,
  is_live: [Bool],
  causes: Causes,
  waiter: Int,
  other: Int,
) {
  require are_worked_out(program, graph, is_live, causes), waits_for(program, waiter, other)
  require 0 <= other < program.threads.size,
    not is_set(is_live, waiter),
    causes.roots.root_of[waiter] is none
  require causes.roots.root_of[other] is not none or causes.blamed.causes[other] is not none
  claim causes.blamed.causes[waiter] is not none

  roots_are_stuck(program, graph, is_live, causes)
  root_of = causes.roots.root_of
  root = if root_of[other] is some(own) {
    Int(own)
  } else {
    causes.blamed.causes[other]?.root else 0
  }

  outside = range_list(0, root_of.size).map(at => root_of[at] is none and not is_live[at])
  inside = range_list(0, root_of.size).map(at => roots.is_root(causes.roots, at, root))
  events.blame_is_waiting(program, graph, is_live, root_of, root, outside, inside, other)
  events.blame_is_waiting(program, graph, is_live, root_of, root, outside, inside, waiter)
}

// Any that had none would stay asleep by themselves, and so would have a deadlock among them.
proof fn stuck_threads_have_causes(
  program: Snapshot,
  graph: WaitGraph,
  is_live: [Bool],
  causes: Causes,
) {
  require are_worked_out(program, graph, is_live, causes)
  claim every at, thread in program.threads {
    if thread.state is :asleep and not is_live[at] { has_cause(causes, at) }
  }

  asleep = range_list(0, program.threads.size)
    .map(at => program.threads[at].state is :asleep and not is_live[at])
  explained = range_list(0, program.threads.size)
    .map(at => causes.roots.root_of[at] is not none or causes.blamed.causes[at] is not none)
  rest = blocking.unmarked(asleep, explained)
  stuck_threads_stay_asleep(program, graph, is_live, asleep)
  prove every waiter: Int, other: Int {
    if waits_for(program, waiter, other) and is_set(rest, waiter) { not is_set(explained, other) }
  } by {
    if is_set(explained, other) {
      blame_passes_on(program, graph, is_live, causes, waiter, other)
    }
  }

  blocking.inner_stays_asleep(program, rest, asleep, :kept)
  prove every group: List<Bool> {
    if is_deadlock(program, group) { is_within(group, explained) }
  } by {
    deadlock_has_a_root(program, graph, is_live, causes, group)
  }

  blocking.all_lead_to_deadlocks(program, rest, explained)
}

proof fn wakers_are_heeded(
  program: Snapshot,
  graph: WaitGraph,
  is_live: [Bool],
  causes: Causes,
  found: Diagnosis,
) {
  require are_worked_out(program, graph, is_live, causes),
    follows_from(found, program, is_live, causes)
  claim every at, thread in program.threads {
    if thread.deadline_ms is not none or has_waker(program, at, might_run(found.verdicts)) {
      is_live[at]
    }
  }

  wait_graph.stuck_nodes_hold(graph, is_live)

  prove every at in 0..program.threads.size {
    if not is_live[at] { not has_waker(program, at, might_run(found.verdicts)) }
  } by {
    events.has_no_waker(program, graph, negated(is_live), might_run(found.verdicts), at)
  }
}

proof fn blocked_is_right(
  program: Snapshot,
  graph: WaitGraph,
  is_live: [Bool],
  causes: Causes,
  found: Diagnosis,
) {
  require are_worked_out(program, graph, is_live, causes),
    follows_from(found, program, is_live, causes)
  claim stays_asleep(program, blocked(found), :kept)
  claim every group: List<Bool>, leaks: Leaks {
    if stays_asleep(program, group, leaks) { is_within(group, blocked(found)) }
  } by {
    held_threads_are_stuck(program, graph, is_live, group, leaks)
  }

  stuck_threads_stay_asleep(program, graph, is_live, blocked(found))
}

// With no helper and no unlisted holder, only a wait that needs neither might end.
proof fn standstill_lasts(program: Snapshot, asleep: [Bool]) {
  require well_formed.is_linked(program),
    is_at_standstill(program),
    not has_unlisted_holder(program)
  require asleep.size == program.threads.size,
    every at, thread in program.threads { asleep[at] == (thread.state is :asleep) }
  claim stays_asleep(program, asleep, :kept)
}

proof fn frozen_is_right(
  program: Snapshot,
  graph: WaitGraph,
  is_live: [Bool],
  causes: Causes,
  found: Diagnosis,
) {
  require are_worked_out(program, graph, is_live, causes),
    follows_from(found, program, is_live, causes)
  claim every verdict in found.verdicts {
    if verdict is :frozen { is_at_standstill(program) and has_unlisted_holder(program) }
  }

  claim never_wakes(program, stuck(found))
  claim every group: List<Bool> {
    if never_wakes(program, group) { is_within(group, stuck(found)) }
  }

  blocked_is_right(program, graph, is_live, causes, found)
  if not is_at_standstill(program) {
    prove stuck(found) == blocked(found)
  } else if not has_unlisted_holder(program) {
    standstill_lasts(program, stuck(found))
  }
}

proof fn causes_are_right(
  program: Snapshot,
  graph: WaitGraph,
  is_live: [Bool],
  causes: Causes,
  found: Diagnosis,
) {
  require are_worked_out(program, graph, is_live, causes),
    follows_from(found, program, is_live, causes)
  claim every at in 0..found.verdicts.size { has_right_cause(program, found, at) }
  claim every group: List<Bool> {
    if stays_asleep(program, group, :let_go) {
      every at, verdict in found.verdicts {
        if is_set(group, at) { is_knot_or_behind(verdict) }
      }
    }
  } by {
    stranded_needs_a_leak(program, found, group)
  }

  blocked_is_right(program, graph, is_live, causes, found)
  knots_are_right(program, graph, is_live, causes, found)
  prove every at in 0..found.verdicts.size { has_right_cause(program, found, at) } by {
    cause_is_right(program, graph, is_live, causes, found, at)
  }
}
