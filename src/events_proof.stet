// Shows that the wait graph has every way for a thread to wake, and no other.
part of events

spec fn release_node(program: Snapshot, lock: Int) -> Int { program.threads.size + lock }

spec fn turn_node(program: Snapshot, writer: Int) -> Int {
  release_node(program, program.locks.size) + writer
}

spec fn send_node(program: Snapshot, channel: Int) -> Int {
  turn_node(program, program.writers.size) + channel
}

spec fn receive_node(program: Snapshot, channel: Int) -> Int {
  send_node(program, program.channels.size) + channel
}

spec fn any_time_node(program: Snapshot) -> Int { receive_node(program, program.channels.size) }

spec fn event(program: Snapshot, wait: Wait) -> Int {
  match wait {
    :own(lock) => release_node(program, lock)
    :share(at) if program.locks.get(at) is some(lock) and lock.owner is some(owner) => owner
    :share_after(_, writer) => turn_node(program, writer)
    :send(channel) => send_node(program, channel)
    :receive(channel) => receive_node(program, channel)
    :join(at) if program.threads.get(at) is some(thread) and thread.state is not :exited => at
    :share(_) | :join(_) | :io(_) => any_time_node(program)
  }
}

spec fn rule_is(rule: Rule, is_ready: Bool) -> Bool {
  if is_ready { rule is :ready } else { rule is :any_of }
}

spec fn has_rules(program: Snapshot, rules: [Rule]) -> Bool {
  rules.size == any_time_node(program) + 1
    and rules[any_time_node(program)] is :ready
    and (every at, thread in program.threads {
      rule_is(rules[at], thread.state is :running or thread.deadline_ms is not none)
    })
    and (every node in release_node(program, 0)..send_node(program, 0) { rules[node] is :all_of })
    and (every at, channel in program.channels {
      rule_is(
        rules[send_node(program, at)],
        channel.buffered < channel.capacity or needs_nobody(channel, channel.receiving),
      )
    })
    and every at, channel in program.channels {
      rule_is(
        rules[receive_node(program, at)],
        channel.buffered > 0 or needs_nobody(channel, channel.sending),
      )
    }
}

spec fn needs_nobody(channel: Channel, side: Side) -> Bool {
  has_partners(channel) or side.ends == 0 or side.ends > side.holders.size
}

spec fn is_thread_edge(program: Snapshot, waiter: Int, needed: Int) -> Bool {
  program.threads.get(waiter) is some(thread)
    and any wait in thread.waits { event(program, wait) == needed }
}

spec fn is_release_edge(program: Snapshot, waiter: Int, needed: Int) -> Bool {
  program.locks.get(waiter - release_node(program, 0)) is some(lock) and holds_lock(lock, needed)
}

spec fn is_turn_edge(program: Snapshot, waiter: Int, needed: Int) -> Bool {
  at = waiter - turn_node(program, 0)
  program.writers.get(at) is some(writer)
    and (needed == writer.thread or (at > writer.first and needed == waiter - 1))
}

spec fn is_channel_edge(program: Snapshot, waiter: Int, needed: Int) -> Bool {
  (program.channels.get(waiter - send_node(program, 0)) is some(channel)
      and holds_needed_end(program, channel.receiving, needed))
    or (program.channels.get(waiter - receive_node(program, 0)) is some(channel)
      and holds_needed_end(program, channel.sending, needed))
}

spec fn is_edge(program: Snapshot, waiter: Int, needed: Int) -> Bool {
  is_thread_edge(program, waiter, needed)
    or is_release_edge(program, waiter, needed)
    or is_turn_edge(program, waiter, needed)
    or is_channel_edge(program, waiter, needed)
}

// The graph has just the rules and the edges that the snapshot calls for.
pub spec fn describes(program: Snapshot, graph: WaitGraph) -> Bool {
  graph.rules.size <= max_list_size
    and is_well_formed(program)
    and has_rules(program, graph.rules)
    and every waiter: Int, needed: Int {
      has_edge(graph.edges, waiter, needed) == is_edge(program, waiter, needed)
    }
}

pub proof fn edges_are_in_range(program: Snapshot, graph: WaitGraph) {
  require describes(program, graph)
  claim has_its_nodes(graph)

  prove every each in graph.edges {
    each.waiter < graph.rules.size and each.needed < graph.rules.size
  } by {
    prove is_edge(program, each.waiter, each.needed)
  }
}

// Whether a node is this thread, or an event that depends on it with no other thread between.
spec fn rests_on(program: Snapshot, node: Int, thread: Int) -> Bool {
  (0 <= node < program.threads.size and node == thread)
    or is_release_edge(program, node, thread)
    or is_in_line(program.writers, node - turn_node(program, 0), thread)
    or is_channel_edge(program, node, thread)
}

// Whether a node is one of the flagged threads, or an event that can't occur without one of them.
spec fn is_blocked(program: Snapshot, graph: WaitGraph, node: Int, threads: [Bool]) -> Bool {
  if node < program.threads.size { return is_set(threads, node) }
  node < graph.rules.size and match graph.rules[node] {
    :ready => false
    :any_of => every thread: Int {
      if rests_on(program, node, thread) { is_set(threads, thread) }
    }
    :all_of => any thread: Int { rests_on(program, node, thread) and is_set(threads, thread) }
  }
}

// If a writer's turn is in a group that holds itself, so is that writer or one ahead of it.
proof fn turn_is_blocked(program: Snapshot, graph: WaitGraph, nodes: [Bool], at: Int) {
  require describes(program, graph), holds_itself(graph, nodes)
  require 0 <= at < program.writers.size, is_set(nodes, turn_node(program, at))
  claim any thread: Int {
    is_in_line(program.writers, at, thread) and is_set(nodes, thread)
  }

  if is_set(nodes, program.writers[at].thread) {
    prove is_in_line(program.writers, at, program.writers[at].thread)
  } else {
    turn_is_blocked(program, graph, nodes, at - 1)
  }
}

// A thread in a group of nodes that holds itself can't be woken from outside it.
pub proof fn has_no_waker(
  program: Snapshot,
  graph: WaitGraph,
  nodes: [Bool],
  helpers: [Bool],
  at: Int,
) {
  require describes(program, graph), holds_itself(graph, nodes)
  require every thread in 0..program.threads.size {
    not (is_set(helpers, thread) and is_set(nodes, thread))
  }

  require 0 <= at < program.threads.size, is_set(nodes, at)
  claim program.threads[at].state is not :running and program.threads[at].deadline_ms is none
  claim not has_waker(program, at, helpers)

  prove every slot, wait in program.threads[at].waits {
    not might_end(program, at, slot, wait, helpers)
  } by {
    prove has_edge(graph.edges, at, event(program, wait))
    prove is_set(nodes, event(program, wait))
    if wait is :share_after(_, writer) { turn_is_blocked(program, graph, nodes, writer) }
  }
}

// The threads that can't help, if a group stays asleep.
spec fn unhelpful(program: Snapshot, group: [Bool], leaks: Leaks) -> [Bool] {
  outsiders(program, group, leaks).map(is_helper => not is_helper)
}

// A group that stays asleep, with the events that it blocks.
pub spec fn blocked_nodes(
  program: Snapshot,
  graph: WaitGraph,
  group: [Bool],
  leaks: Leaks,
) -> [Bool] {
  range_list(0, graph.rules.size)
    .map(node => is_blocked(program, graph, node, unhelpful(program, group, leaks)))
}

proof fn wait_is_blocked(
  program: Snapshot,
  graph: WaitGraph,
  group: [Bool],
  leaks: Leaks,
  at: Int,
  slot: Int,
) {
  require describes(program, graph),
    0 <= at < program.threads.size,
    0 <= slot < program.threads[at].waits.size
  require not might_end(
    program,
    at,
    slot,
    program.threads[at].waits[slot],
    outsiders(program, group, leaks),
  )
  claim is_blocked(
    program,
    graph,
    event(program, program.threads[at].waits[slot]),
    unhelpful(program, group, leaks),
  )
}

pub proof fn blocked_nodes_hold(program: Snapshot, graph: WaitGraph, group: [Bool], leaks: Leaks) {
  require describes(program, graph), stays_asleep(program, group, leaks)
  claim holds_itself(graph, blocked_nodes(program, graph, group, leaks))
  claim every at in 0..group.size {
    if group[at] { is_set(blocked_nodes(program, graph, group, leaks), at) }
  }

  nodes = blocked_nodes(program, graph, group, leaks)
  prove every at, thread in program.threads {
    if is_set(nodes, at) {
      every wait in thread.waits { is_set(nodes, event(program, wait)) }
    }
  } by {
    prove every slot, wait in thread.waits { is_set(nodes, event(program, wait)) } by {
      wait_is_blocked(program, graph, group, leaks, at, slot)
    }
  }

  prove every node in 0..program.threads.size {
    if nodes[node] { is_held(graph, node, nodes) }
  }

  prove every node in turn_node(program, 0)..send_node(program, 0) {
    if nodes[node] { is_held(graph, node, nodes) }
  }
}

pub proof fn exited_is_stuck(program: Snapshot, graph: WaitGraph, is_live: [Bool], at: Int) {
  require describes(program, graph), wait_graph.are_live(graph, is_live), has_exited(program, at)
  claim not is_set(is_live, at)

  alone = range_list(0, at + 1).map(node => node == at)
  wait_graph.held_nodes_are_stuck(graph, is_live, alone)
}
