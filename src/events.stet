// Turns a snapshot into a wait graph, by the rules in FORMAT.md's "What wakes a thread".
//
// Each event has a node of its own, between the threads that wait for it and those that could cause
// it. So a channel with n waiters and m holders takes n + m edges, and not n × m.
must only panic explicitly

import ./blame { blame_edges, passes_blame }
import ./chains { chain_end }
import ./components { spreads }
import ./blocking { depends_on, is_deadlock, leads_to, spreads_among, spreads_to, waits_for }
import ./knots { is_marked_alike, is_tangle, spreads_within }
import ./positions { max_list_size, position, too_large }
import ./snapshot { Channel, Lock, Side, Snapshot, Thread, Wait, Writer }
import ./wait_graph {
  Edge, Rule, WaitGraph, has_edge, has_its_nodes, holds_itself, is_held, is_set, is_within, negated,
}
import ./waking {
  Leaks, has_exited, has_partners, has_waker, holds_lock, holds_needed_end, might_end, outsiders,
  stays_asleep,
}
import ./well_formed { are_lines, is_in_line, is_linked, is_well_formed }

part events_proof, events_paths, events_knots, events_blame

// The first node of each kind of event. The threads come before them all.
type Layout {
  releases: Int,  // For each lock: all of its holders let go.
  turns: Int,     // For each queued writer: it and those ahead of it leave the queue.
  sends: Int,     // For each channel: a send goes through.
  receives: Int,  // For each channel: a receive goes through.
  any_time: Int,  // Whatever needs no thread's help.
}

fn layout_of(program: Snapshot) -> Layout {
  releases = program.threads.size
  turns = releases + program.locks.size
  sends = turns + program.writers.size
  receives = sends + program.channels.size
  Layout { releases, turns, sends, receives, any_time: receives + program.channels.size }
}

pub spec fn wait_count(threads: [Thread]) -> Int { threads.sum(thread => thread.waits.size) }

pub spec fn lock_holds(locks: [Lock]) -> Int {
  locks.sum(lock => Int(lock.owner is not none) + lock.readers.size)
}

pub spec fn end_count(channels: [Channel]) -> Int {
  channels.sum(channel => channel.sending.holders.size + channel.receiving.holders.size)
}

// Thread i is node i.
pub fn graph_of(program: Snapshot) -> WaitGraph {
  proved require is_well_formed(program)
  claim describes(program, result)
  claim wait_graph.is_usable(result)

  // The graph is linear in the size of the snapshot.
  claim result.rules.size
    == program.threads.size
      + program.locks.size
      + program.writers.size
      + 2 * program.channels.size
      + 1
  claim result.edges.size
    <= wait_count(program.threads)
      + lock_holds(program.locks)
      + 2 * program.writers.size
      + end_count(program.channels)

  graph = WaitGraph {
    rules: rules_of(program),
    edges: thread_edges(program)
      + release_edges(program)
      + turn_edges(program)
      + channel_edges(program),
  }

  // The later stages link nodes and edges into chains, so no position may be a chain's end.
  if max(graph.rules.size, graph.edges.size) >= chain_end { too_large() }
  proof edges_are_in_range(program, graph)
  graph
}

fn rules_of(program: Snapshot) -> List<Rule> {
  claim has_rules(program, result)

  program.threads.map(thread => ready_if(needs_no_waker(thread)))
    + List.filled(program.locks.size + program.writers.size, Rule.all_of)
    + program.channels.map(channel => ready_if(may_send_unaided(channel)))
    + program.channels.map(channel => ready_if(may_receive_unaided(channel)))
    + [Rule.ready]
}

fn needs_no_waker(thread: Thread) -> Bool {
  thread.state is :running or thread.deadline_ms is not none
}

fn ready_if(is_ready: Bool) -> Rule {
  if is_ready { :ready } else { :any_of }
}

fn thread_edges(program: Snapshot) -> List<Edge> {
  proved require is_linked(program)
  claim result.size == wait_count(program.threads)
  claim every waiter: Int, needed: Int {
    has_edge(result, waiter, needed) == is_thread_edge(program, waiter, needed)
  }

  var edges = List<Edge>()
  for at, thread in program.threads {
    for slot, wait in thread.waits {
      invariant every waiter: Int, needed: Int {
        has_edge(edges, waiter, needed)
          == if waiter == at {
            any done in thread.waits[..slot] { event(program, done) == needed }
          } else {
            waiter < at and is_thread_edge(program, waiter, needed)
          }
      }

      edges.push(edge(at, event_of(program, wait)))
    }
  }

  edges
}

// A read hold that no thread lists gets no edge, since it might be released.
fn release_edges(program: Snapshot) -> List<Edge> {
  claim result.size == lock_holds(program.locks)
  claim every waiter: Int, needed: Int {
    has_edge(result, waiter, needed) == is_release_edge(program, waiter, needed)
  }

  first = layout_of(program).releases
  var edges = List<Edge>()
  for at, lock in program.locks {
    invariant every waiter: Int, needed: Int {
      has_edge(edges, waiter, needed)
        == (waiter < first + at and is_release_edge(program, waiter, needed))
    }

    if lock.owner is some(owner) { edges.push(edge(first + at, owner)) }
    add_edges(edit edges, first + at, lock.readers)
  }

  edges
}

fn turn_edges(program: Snapshot) -> List<Edge> {
  claim result.size <= 2 * program.writers.size
  claim every waiter: Int, needed: Int {
    has_edge(result, waiter, needed) == is_turn_edge(program, waiter, needed)
  }

  first = layout_of(program).turns
  var edges = List<Edge>()
  for at, writer in program.writers {
    invariant every waiter: Int, needed: Int {
      has_edge(edges, waiter, needed)
        == (waiter < first + at and is_turn_edge(program, waiter, needed))
    }

    edges.push(edge(first + at, writer.thread))
    if at > writer.first { edges.push(edge(first + at, first + at - 1)) }
  }

  edges
}

fn channel_edges(program: Snapshot) -> List<Edge> {
  proved require is_linked(program)
  claim result.size <= end_count(program.channels)
  claim every waiter: Int, needed: Int {
    has_edge(result, waiter, needed) == is_channel_edge(program, waiter, needed)
  }

  layout = layout_of(program)
  var edges = List<Edge>()
  for at, channel in program.channels {
    invariant every waiter: Int, needed: Int {
      has_edge(edges, waiter, needed)
        == ((waiter < layout.sends + at or layout.receives <= waiter < layout.receives + at)
          and is_channel_edge(program, waiter, needed))
    }

    add_edges(edit edges, layout.sends + at, awaited_holders(program, channel.receiving))
    add_edges(edit edges, layout.receives + at, awaited_holders(program, channel.sending))
  }

  edges
}

// Returns the holders that a wait for this side depends on. All that an exited thread could have
// done is let go, which ends no wait unless it closes the side. So while any other thread holds an
// end, an edge to the exited one would be a false way out of a knot.
fn awaited_holders(program: Snapshot, side: Side) -> List<u32> {
  proved require well_formed.is_linked_side(side, program.threads.size)
  claim result.size <= side.holders.size
  claim every thread: Int {
    (any holder in result { holder == thread }) == holds_needed_end(program, side, thread)
  }

  remaining = side.holders.filter(holder => program.threads[holder].state is not :exited)
  if remaining.is_empty() { side.holders } else { remaining }
}

fn add_edges(edit edges: List<Edge>, waiter: Int, threads: [u32]) {
  claim edges.size == old edges.size + threads.size
  claim every from: Int, to: Int {
    has_edge(edges, from, to)
      == (has_edge(old edges, from, to)
        or (from == waiter and any thread in threads { thread == to }))
  }

  for thread in threads { edges.push(edge(waiter, thread)) }
}

fn edge(waiter: Int, needed: Int) -> Edge {
  Edge { waiter: position(waiter), needed: position(needed) }
}

// Returns the node that has to be live for a wait to end.
fn event_of(program: Snapshot, wait: Wait) -> Int {
  proved require well_formed.is_linked_wait(program, wait)
  claim result == event(program, wait)

  layout = layout_of(program)
  match wait {
    :own(lock) => layout.releases + lock
    :share(lock) => if program.locks[lock].owner is some(owner) { owner } else { layout.any_time }
    :share_after(_, writer) => layout.turns + writer
    :send(channel) => layout.sends + channel
    :receive(channel) => layout.receives + channel
    :join(thread) => if program.threads[thread].state is :exited { layout.any_time } else { thread }
    :io(_) => layout.any_time
  }
}

// Whether a send might go through with no help from a thread that lists a receiving end.
fn may_send_unaided(channel: Channel) -> Bool {
  channel.buffered < channel.capacity
    or is_closed_or_loose(channel.receiving)
    or has_rendezvous(channel)
}

fn may_receive_unaided(channel: Channel) -> Bool {
  channel.buffered > 0 or is_closed_or_loose(channel.sending) or has_rendezvous(channel)
}

// Whether a side has no ends left, or has one that no thread lists, and so anyone might use.
fn is_closed_or_loose(side: Side) -> Bool { side.ends == 0 or side.holders.size < side.ends }

// Whether one thread waits to send and a different one to receive. If so, each thread in either
// queue has a partner.
pub fn has_rendezvous(channel: Channel) -> Bool {
  claim result == has_partners(channel)

  sender = channel.sending.queue.first() else return false
  receiver = channel.receiving.queue.first() else return false
  channel.receiving.queue.any(other => other != sender)
    or channel.sending.queue.any(other => other != receiver)
}
