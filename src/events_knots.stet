// Shows that the tangles of the wait graph are the deadlocks of the snapshot.
part of events

// A tangle that has a sleeping thread has no exited one, since that waits for nothing.
proof fn tangle_has_no_exited(
  program: Snapshot,
  graph: WaitGraph,
  nodes: [Bool],
  sleeper: Int,
  at: Int,
) {
  require describes(program, graph), is_tangle(graph, nodes)
  require is_set(nodes, sleeper), not has_exited(program, sleeper), has_exited(program, at)
  claim not is_set(nodes, at)

  others = range_list(0, graph.rules.size).map(node => node != at)
  prove spreads_within(graph, nodes, others)
}

pub proof fn tangle_is_deadlock(
  program: Snapshot,
  graph: WaitGraph,
  nodes: [Bool],
  group: [Bool],
  sleeper: Int,
) {
  require describes(program, graph), is_tangle(graph, nodes)
  require group.size == program.threads.size, is_set(group, sleeper)
  require every at, thread in program.threads {
    group[at] == (is_set(nodes, at) and thread.state is :asleep)
  }

  claim is_deadlock(program, group)

  prove every at in 0..group.size { group[at] == is_set(nodes, at) } by {
    if has_exited(program, at) { tangle_has_no_exited(program, graph, nodes, sleeper, at) }
  }

  prove every at, thread in program.threads {
    if group[at] {
      thread.deadline_ms is none and not has_waker(program, at, outsiders(program, group, :let_go))
    }
  } by {
    has_no_waker(program, graph, nodes, outsiders(program, group, :let_go), at)
  }

  prove every marks: List<Bool> {
    if spreads_among(program, group, marks) { is_marked_alike(group, marks) }
  } by {
    inside = threads_in_both(program, group, marks)
    lifted = resting_on(program, graph, inside)
    prove every at in 0..group.size { is_set(lifted, at) == inside[at] }
    prove every node: Int, needed: Int, thread: Int {
      if has_edge(graph.edges, node, needed)
          and is_set(nodes, node)
          and rests_on(program, needed, thread)
          and is_set(inside, thread) {
        is_set(lifted, node)
      }
    } by {
      edge_leads_on(program, graph, node, needed, thread)
    }

    prove spreads_within(graph, nodes, lifted)
    prove is_marked_alike(nodes, lifted)
  }
}

spec fn is_awaited(program: Snapshot, group: [Bool], node: Int) -> Bool {
  any at, thread in program.threads, wait in thread.waits {
    is_set(group, at) and takes_in(program, event(program, wait), node)
  }
}

// A deadlock's threads, and the events between them.
pub spec fn deadlock_nodes(program: Snapshot, graph: WaitGraph, group: [Bool]) -> [Bool] {
  range_list(0, graph.rules.size).map(node => is_deadlock_node(program, graph, group, node))
}

spec fn is_deadlock_node(program: Snapshot, graph: WaitGraph, group: [Bool], node: Int) -> Bool {
  is_set(blocked_nodes(program, graph, group, :let_go), node)
    and (node < program.threads.size or is_awaited(program, group, node))
}

// All that the proofs below need to know about those nodes.
spec fn spans(program: Snapshot, graph: WaitGraph, group: [Bool], nodes: [Bool]) -> Bool {
  nodes.size == graph.rules.size
    and holds_itself(graph, nodes)
    and (every at: Int {
      is_set(group, at) == (at < program.threads.size and is_set(nodes, at))
    })
    and (every node in program.threads.size..nodes.size {
      if nodes[node] {
        is_awaited(program, group, node) and rests_on_any(program, node, group)
      }
    })
    and every node in turn_node(program, 0)..send_node(program, 0) {
      if is_awaited(program, group, node) and rests_on_any(program, node, group) {
        is_set(nodes, node)
      }
    }
}

proof fn deadlock_nodes_span(program: Snapshot, graph: WaitGraph, group: [Bool]) {
  require describes(program, graph), stays_asleep(program, group, :let_go)
  claim spans(program, graph, group, deadlock_nodes(program, graph, group))

  blocked = blocked_nodes(program, graph, group, :let_go)
  nodes = deadlock_nodes(program, graph, group)
  blocked_nodes_hold(program, graph, group, :let_go)
  prove every at: Int {
    is_set(unhelpful(program, group, :let_go), at) == is_set(group, at)
  }

  prove every at: Int {
    is_set(group, at) == (at < program.threads.size and is_set(nodes, at))
  }

  prove every node in program.threads.size..nodes.size {
    if blocked[node] { rests_on_any(program, node, group) }
  } by {
    event_rests_on_a_thread(program, graph, node)
  }

  prove every node: Int, needed: Int {
    if has_edge(graph.edges, node, needed)
        and is_set(nodes, node)
        and needed >= program.threads.size {
      is_awaited(program, group, needed)
    }
  } by {
    edge_is_awaited(program, graph, group, node, needed)
  }

  prove every node: Int, needed: Int {
    if has_edge(graph.edges, node, needed) and is_set(nodes, node) and is_set(blocked, needed) {
      is_set(nodes, needed)
    }
  }

  prove every node in 0..nodes.size {
    if nodes[node] { is_held(graph, node, nodes) }
  }

  prove every node in turn_node(program, 0)..send_node(program, 0) {
    if rests_on_any(program, node, group) { is_set(blocked, node) }
  }
}

proof fn event_rests_on_a_thread(program: Snapshot, graph: WaitGraph, node: Int) {
  require describes(program, graph), program.threads.size <= node < graph.rules.size
  claim if graph.rules[node] is :any_of {
    any thread: Int { rests_on(program, node, thread) }
  }

  if graph.rules[node] is not :any_of { return }

  side = if node < receive_node(program, 0) {
    program.channels[node - send_node(program, 0)].receiving
  } else {
    program.channels[node - receive_node(program, 0)].sending
  }

  holder = side.holders.first_where(each => not has_exited(program, each)) else side.holders[0]
  prove holds_needed_end(program, side, holder)
}

proof fn edge_is_awaited(
  program: Snapshot,
  graph: WaitGraph,
  group: [Bool],
  node: Int,
  needed: Int,
) {
  require describes(program, graph),
    has_edge(graph.edges, node, needed),
    needed >= program.threads.size
  require if node < program.threads.size {
    is_set(group, node)
  } else {
    is_awaited(program, group, node)
  }

  claim is_awaited(program, group, needed)

  prove is_edge(program, node, needed)

  if node < program.threads.size { return }

  prove every late: Int {
    if takes_in(program, late, node) { takes_in(program, late, needed) }
  } by {
    same_line(
      program.writers,
      program.threads.size,
      node - turn_node(program, 0),
      late - turn_node(program, 0),
    )
  }
}

// Marks on what a wait takes in, or on a thread that it rests on, reach the waiter.
proof fn marks_reach_waiter(
  program: Snapshot,
  graph: WaitGraph,
  group: [Bool],
  nodes: [Bool],
  marks: [Bool],
  waiter: Int,
  slot: Int,
  node: Int,
) {
  require describes(program, graph),
    spans(program, graph, group, nodes),
    spreads_within(graph, nodes, marks)
  require 0 <= waiter < program.threads.size,
    is_set(group, waiter),
    0 <= slot < program.threads[waiter].waits.size
  require is_set(nodes, node), is_set(marks, node)
  require takes_in(program, event(program, program.threads[waiter].waits[slot]), node)
    or rests_on(program, event(program, program.threads[waiter].waits[slot]), node)
  claim is_set(marks, waiter)

  awaited = event(program, program.threads[waiter].waits[slot])
  inside = nodes_in_both(graph, nodes, marks)
  prove has_edge(graph.edges, waiter, awaited)
  prove is_held(graph, waiter, nodes) and is_set(nodes, awaited)

  if rests_on(program, awaited, node) {
    marks_reach(program, graph, nodes, inside, awaited, node)
  } else if node != awaited {
    prove every thread: Int {
      if rests_on(program, node, thread) {
        every other in node..awaited + 1 {
          takes_in(program, awaited, other) and rests_on(program, other, thread)
        }
      }
    } by {
      turns_rest_on(program, graph, node, awaited, thread)
    }

    marks_go_back(program, graph, nodes, inside, node, awaited)
  }
}

proof fn marks_reach_awaited(
  program: Snapshot,
  graph: WaitGraph,
  group: [Bool],
  nodes: [Bool],
  marks: [Bool],
  node: Int,
  thread: Int,
) {
  require describes(program, graph),
    spans(program, graph, group, nodes),
    spreads_within(graph, nodes, marks)
  require node >= program.threads.size,
    is_set(nodes, node),
    rests_on(program, node, thread),
    is_set(group, thread),
    is_set(marks, thread)
  claim is_set(marks, node)

  inside = nodes_in_both(graph, nodes, marks)
  prove every late: Int, other: Int {
    if takes_in(program, late, node) and takes_in(program, node, other) {
      takes_in(program, late, other)
    }
  } by {
    if late != node {
      same_line(
        program.writers,
        program.threads.size,
        node - turn_node(program, 0),
        late - turn_node(program, 0),
      )
    }
  }

  marks_reach(program, graph, nodes, inside, node, thread)
}

pub proof fn deadlock_is_tangle(program: Snapshot, graph: WaitGraph, group: [Bool]) {
  require describes(program, graph), is_deadlock(program, group)
  claim is_tangle(graph, deadlock_nodes(program, graph, group))
  claim every at: Int {
    if is_set(group, at) { is_set(deadlock_nodes(program, graph, group), at) }
  }

  nodes = deadlock_nodes(program, graph, group)
  deadlock_nodes_span(program, graph, group)
  prove every marks: List<Bool> {
    if spreads_within(graph, nodes, marks) { is_marked_alike(nodes, marks) }
  } by {
    marks_are_alike(program, graph, group, nodes, marks)
  }
}

proof fn marks_are_alike(
  program: Snapshot,
  graph: WaitGraph,
  group: [Bool],
  nodes: [Bool],
  marks: [Bool],
) {
  require describes(program, graph),
    spans(program, graph, group, nodes),
    spreads_within(graph, nodes, marks)
  require is_deadlock(program, group), marks.size <= max_list_size
  claim is_marked_alike(nodes, marks)

  prove every at, thread in program.threads, slot, wait in thread.waits, other: Int {
    if is_set(group, at)
        and depends_on(program, at, slot, wait, other)
        and is_set(group, other)
        and is_set(marks, other) {
      is_set(marks, at)
    }
  } by {
    marks_reach_waiter(program, graph, group, nodes, marks, at, slot, other)
  }

  prove spreads_among(program, group, marks)

  if any at: Int { is_set(group, at) and is_set(marks, at) } {
    prove every node in program.threads.size..nodes.size, thread: Int {
      if nodes[node] and rests_on(program, node, thread) and is_set(group, thread) {
        is_set(marks, node)
      }
    } by {
      marks_reach_awaited(program, graph, group, nodes, marks, node, thread)
    }
  } else {
    prove every at, thread in program.threads, slot, wait in thread.waits, node: Int {
      if is_set(group, at)
          and takes_in(program, event(program, wait), node)
          and is_set(nodes, node)
          and is_set(marks, node) {
        is_set(marks, at)
      }
    } by {
      marks_reach_waiter(program, graph, group, nodes, marks, at, slot, node)
    }
  }
}
