// Shows that a thread's node leads to a root just when the thread does.
part of events

// `waiting` flags the stuck threads outside all the roots, and `cause` the threads of one root.
// The diagnosis leaves out the live nodes. The stalls leave out some threads, and no events.
pub spec fn is_setting(
  program: Snapshot,
  graph: WaitGraph,
  is_left_out: [Bool],
  root_of: [u32?],
  root: Int,
  waiting: [Bool],
  cause: [Bool],
) -> Bool {
  describes(program, graph)
    and is_left_out.size == graph.rules.size
    and (wait_graph.are_live(graph, is_left_out)
      or every node in program.threads.size..is_left_out.size { not is_left_out[node] })
    and root_of.size == program.threads.size == waiting.size == cause.size
    and every at, each in root_of {
      (each is none or not is_left_out[at])
        and waiting[at] == (each is none and not is_left_out[at])
        and cause[at] == (each is some(own) and own == root)
    }
}

proof fn blame_edges_are(graph: WaitGraph, is_left_out: [Bool], root_of: [u32?], marks: [Bool]) {
  claim spreads(blame_edges(graph, is_left_out, root_of), marks) == every edge in graph.edges {
    if passes_blame(is_left_out, root_of, edge) and is_set(marks, edge.needed) {
      is_set(marks, edge.waiter)
    }
  }
}

proof fn thread_leads_to(
  program: Snapshot,
  graph: WaitGraph,
  is_left_out: [Bool],
  root_of: [u32?],
  root: Int,
  waiting: [Bool],
  cause: [Bool],
  at: Int,
  marks: [Bool],
) {
  require is_setting(program, graph, is_left_out, root_of, root, waiting, cause)
  require blame.is_behind(blame_edges(graph, is_left_out, root_of), root_of, at, root)
  require is_within(cause, marks), spreads_to(program, waiting, marks)
  claim is_set(marks, at) and not is_left_out[at]

  inside = threads_in_both(program, negated(is_left_out), marks)
  lifted = resting_on(program, graph, inside)
  prove every thread in 0..inside.size { is_set(lifted, thread) == inside[thread] }
  prove every edge in graph.edges, thread: Int {
    if passes_blame(is_left_out, root_of, edge)
        and rests_on(program, edge.needed, thread)
        and is_set(inside, thread) {
      is_set(lifted, edge.waiter)
    }
  } by {
    edge_leads_on(program, graph, edge.waiter, edge.needed, thread)
  }

  prove blame.marks_root(root_of, root, lifted)
}

// A node that waits for all of several is stuck if any of them is.
proof fn stuck_needs_block(graph: WaitGraph, is_live: [Bool], node: Int, needed: Int) {
  require has_its_nodes(graph),
    wait_graph.are_live(graph, is_live),
    has_edge(graph.edges, node, needed)
  require graph.rules.get(node) == :all_of, not is_set(is_live, needed)
  claim not is_set(is_live, node)

  group = negated(is_live).with_item_at(node, true)

  wait_graph.held_nodes_are_stuck(graph, is_live, group)
}

proof fn node_leads_to(
  program: Snapshot,
  graph: WaitGraph,
  is_left_out: [Bool],
  root_of: [u32?],
  root: Int,
  waiting: [Bool],
  cause: [Bool],
  at: Int,
  marks: [Bool],
) {
  require is_setting(program, graph, is_left_out, root_of, root, waiting, cause)
  require leads_to(program, waiting, at, cause)
  require spreads(blame_edges(graph, is_left_out, root_of), marks),
    blame.marks_root(root_of, root, marks)
  claim is_set(marks, at)

  edges_are_in_range(program, graph)
  blame_edges_are(graph, is_left_out, root_of, marks)
  inside = nodes_in_both(graph, negated(is_left_out), marks)
  through = range_list(0, is_left_out.size)
    .map(node => not is_left_out[node] or graph.rules[node] is :all_of)
  prove every node: Int, needed: Int {
    if has_edge(graph.edges, node, needed)
        and node >= program.threads.size
        and is_set(through, node)
        and is_set(inside, needed) {
      is_set(inside, node)
    }
  } by {
    if is_left_out[node] { stuck_needs_block(graph, is_left_out, node, needed) }
  }

  prove every waiter, thread in program.threads, slot, wait in thread.waits, other: Int {
    if waiting[waiter]
        and depends_on(program, waiter, slot, wait, other)
        and is_set(inside, other) {
      is_set(inside, waiter)
    }
  } by {
    wait_rests_on(program, graph, waiter, slot, other)
    prove has_edge(graph.edges, waiter, event(program, wait))
    prove is_set(negated(is_left_out), event(program, wait))
    marks_reach(program, graph, through, inside, event(program, wait), other)
  }

  prove is_within(cause, inside)
}

pub proof fn blame_is_waiting(
  program: Snapshot,
  graph: WaitGraph,
  is_left_out: [Bool],
  root_of: [u32?],
  root: Int,
  waiting: [Bool],
  cause: [Bool],
  at: Int,
) {
  require is_setting(program, graph, is_left_out, root_of, root, waiting, cause)
  claim blame.is_behind(blame_edges(graph, is_left_out, root_of), root_of, at, root)
    == leads_to(program, waiting, at, cause)

  edges = blame_edges(graph, is_left_out, root_of)
  if blame.is_behind(edges, root_of, at, root) {
    thread_leads_to(
      program,
      graph,
      is_left_out,
      root_of,
      root,
      waiting,
      cause,
      at,
      range_list(0, cause.size).map(_ => true),
    )
    prove every marks: List<Bool> {
      if is_within(cause, marks) and spreads_to(program, waiting, marks) { is_set(marks, at) }
    } by {
      thread_leads_to(program, graph, is_left_out, root_of, root, waiting, cause, at, marks)
    }
  } else if leads_to(program, waiting, at, cause) {
    prove every marks: List<Bool> {
      if spreads(edges, marks) and blame.marks_root(root_of, root, marks) { is_set(marks, at) }
    } by {
      node_leads_to(program, graph, is_left_out, root_of, root, waiting, cause, at, marks)
    }
  }
}
