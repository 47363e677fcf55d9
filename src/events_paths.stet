// Shows that threads wait for one another just when their nodes do, by way of events.
part of events

// Whether a wait for one node is also a wait for another, with no thread between. A writer's turn
// takes in the turns of those ahead of it.
spec fn takes_in(program: Snapshot, node: Int, other: Int) -> Bool {
  node == other
    or (program.writers.get(node - turn_node(program, 0)) is some(writer)
      and turn_node(program, writer.first) <= other <= node)
}

// Whether marks spread to each flagged event from whatever it needs.
spec fn spreads_to_events(
  program: Snapshot,
  graph: WaitGraph,
  through: [Bool],
  marks: [Bool],
) -> Bool {
  every node: Int, needed: Int {
    if has_edge(graph.edges, node, needed)
        and node >= program.threads.size
        and is_set(through, node)
        and is_set(marks, needed) {
      is_set(marks, node)
    }
  }
}

// Flags the nodes that rest on a marked thread.
spec fn resting_on(program: Snapshot, graph: WaitGraph, marks: [Bool]) -> [Bool] {
  range_list(0, graph.rules.size).map(node => rests_on_any(program, node, marks))
}

spec fn rests_on_any(program: Snapshot, node: Int, marks: [Bool]) -> Bool {
  any thread: Int { rests_on(program, node, thread) and is_set(marks, thread) }
}

// Flags the threads that are in both sets.
spec fn threads_in_both(program: Snapshot, a: [Bool], b: [Bool]) -> [Bool] {
  range_list(0, program.threads.size).map(at => is_set(a, at) and is_set(b, at))
}

spec fn nodes_in_both(graph: WaitGraph, a: [Bool], b: [Bool]) -> [Bool] {
  range_list(0, graph.rules.size).map(at => is_set(a, at) and is_set(b, at))
}

proof fn wait_rests_on(program: Snapshot, graph: WaitGraph, waiter: Int, slot: Int, other: Int) {
  require describes(program, graph),
    0 <= waiter < program.threads.size,
    0 <= slot < program.threads[waiter].waits.size
  claim depends_on(program, waiter, slot, program.threads[waiter].waits[slot], other)
    == rests_on(program, event(program, program.threads[waiter].waits[slot]), other)
}

// An edge leads to no thread that its waiter doesn't wait for.
proof fn edge_leads_on(program: Snapshot, graph: WaitGraph, node: Int, needed: Int, thread: Int) {
  require describes(program, graph),
    has_edge(graph.edges, node, needed),
    rests_on(program, needed, thread)
  claim if node < program.threads.size {
    waits_for(program, node, thread)
  } else {
    rests_on(program, node, thread)
  }

  prove is_edge(program, node, needed)
}

proof fn same_line(writers: [Writer], thread_count: Int, early: Int, late: Int) {
  require are_lines(writers, thread_count),
    0 <= late < writers.size,
    writers[late].first <= early <= late
  claim writers[early].first == writers[late].first

  if early < late { same_line(writers, thread_count, early, late - 1) }
}

// Marks go back along a line of writers.
proof fn marks_go_back(
  program: Snapshot,
  graph: WaitGraph,
  through: [Bool],
  marks: [Bool],
  early: Int,
  late: Int,
) {
  require describes(program, graph), spreads_to_events(program, graph, through, marks)
  require takes_in(program, late, early),
    is_set(marks, early),
    every node in early + 1..late + 1 { is_set(through, node) }
  claim is_set(marks, late)
  decreases late - early

  if early < late {
    marks_go_back(program, graph, through, marks, early, late - 1)
  }
}

// A later turn rests on all that an earlier one does.
proof fn turns_rest_on(program: Snapshot, graph: WaitGraph, early: Int, late: Int, thread: Int) {
  require describes(program, graph),
    takes_in(program, late, early),
    rests_on(program, early, thread)
  claim every node in early..late + 1 {
    takes_in(program, late, node) and rests_on(program, node, thread)
  }

  if early < late {
    prove every node in early..late + 1 {
      program.writers[node - turn_node(program, 0)].first
        == program.writers[late - turn_node(program, 0)].first
    }
  }
}

// Marks on a thread reach each event that rests on it.
proof fn marks_reach(
  program: Snapshot,
  graph: WaitGraph,
  through: [Bool],
  marks: [Bool],
  node: Int,
  thread: Int,
) {
  require describes(program, graph), spreads_to_events(program, graph, through, marks)
  require rests_on(program, node, thread), is_set(marks, thread)
  require every other in program.threads.size..node + 1 {
    if takes_in(program, node, other) and rests_on(program, other, thread) {
      is_set(through, other)
    }
  }

  claim is_set(marks, node)
  decreases node

  if node < program.threads.size { return }

  // Marks cross a direct edge at once. An event that rests on a thread without one is a writer's
  // turn, which rests on it through the turn before.
  if not is_edge(program, node, thread) {
    marks_reach(program, graph, through, marks, node - 1, thread)
  }
}

// Whether marks cover the flagged threads, and go on from them and from events to what those need.
pub spec fn goes_on(graph: WaitGraph, threads: [Bool], marks: [Bool]) -> Bool {
  marks.size == graph.rules.size and is_within(threads, marks) and every edge in graph.edges {
    if (edge.waiter >= threads.size or threads[edge.waiter]) and is_set(marks, edge.waiter) {
      is_set(marks, edge.needed)
    }
  }
}

pub spec fn are_awaited(graph: WaitGraph, threads: [Bool], marks: [Bool]) -> Bool {
  goes_on(graph, threads, marks) and every others: List<Bool> {
    if goes_on(graph, threads, others) { is_within(marks, others) }
  }
}

// The fewest such marks reach another thread just when a flagged one waits for it.
pub proof fn awaited_is_waited_for(
  program: Snapshot,
  graph: WaitGraph,
  threads: [Bool],
  marks: [Bool],
  other: Int,
) {
  require describes(program, graph), threads.size == program.threads.size
  require are_awaited(graph, threads, marks), 0 <= other < threads.size, not threads[other]
  claim marks[other] == any waiter: Int {
    is_set(threads, waiter) and waits_for(program, waiter, other)
  }

  edges_are_in_range(program, graph)
  if not marks[other] {
    everywhere = marks.map(_ => true)
    prove every waiter, thread in program.threads, slot, wait in thread.waits {
      if depends_on(program, waiter, slot, wait, other) { not threads[waiter] }
    } by {
      prove has_edge(graph.edges, waiter, event(program, wait))
      marks_reach(program, graph, everywhere, negated(marks), event(program, wait), other)
    }
  } else if every waiter: Int {
    not (is_set(threads, waiter) and waits_for(program, waiter, other))
  } {
    others = range_list(0, marks.size).map(node => not rests_on(program, node, other))
    prove every edge in graph.edges {
      if (edge.waiter >= threads.size or threads[edge.waiter]) and not others[edge.needed] {
        not others[edge.waiter]
      }
    } by {
      edge_leads_on(program, graph, edge.waiter, edge.needed, other)
    }
  }
}
