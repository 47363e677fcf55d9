// Turns a snapshot into a wait graph, by the rules in FORMAT.md's "What wakes a thread".
//
// Each event has a node of its own, between the threads that wait for it and those that could cause
// it. So a channel with n waiters and m holders takes n + m edges, and not n × m.
import ./snapshot { Channel, Side, Snapshot, Wait }
import ./wait_graph { Edge, Rule, WaitGraph }

// The first node of each kind of event. The threads come before them all.
type Layout {
  releases: Int,  // For each lock: all of its holders let go.
  turns: Int,     // For each queued writer: it and those ahead of it leave the queue.
  sends: Int,     // For each channel: a send goes through.
  receives: Int,  // For each channel: a receive goes through.
  any_time: Int,  // Whatever needs no thread's help.
}

fn layout_of(program: Snapshot) -> Layout {
  releases = program.threads.size
  turns = releases + program.locks.size
  sends = turns + program.writers.size
  receives = sends + program.channels.size
  Layout { releases, turns, sends, receives, any_time: receives + program.channels.size }
}

// Thread i is node i.
pub fn graph_of(program: Snapshot) -> WaitGraph {
  layout = layout_of(program)
  var rules = List.filled(layout.any_time + 1, Rule.all_of), edges = List<Edge>()
  for at, thread in program.threads {
    rules[at] = if thread.state is :running or thread.deadline_ms is not none {
      :ready
    } else {
      :any_of
    }

    for wait in thread.waits { edges.push(edge(at, event_of(program, wait))) }
  }

  // A read hold that no thread lists gets no edge, since it might be released.
  for at, lock in program.locks {
    if lock.owner is some(owner) { edges.push(edge(layout.releases + at, owner)) }
    for reader in lock.readers { edges.push(edge(layout.releases + at, reader)) }
  }

  for at, writer in program.writers {
    edges.push(edge(layout.turns + at, writer.thread))
    if at > writer.first { edges.push(edge(layout.turns + at, layout.turns + at - 1)) }
  }

  for at, channel in program.channels {
    rules[layout.sends + at] = if may_send_unaided(channel) { :ready } else { :any_of }
    for holder in channel.receiving.holders { edges.push(edge(layout.sends + at, holder)) }
    rules[layout.receives + at] = if may_receive_unaided(channel) { :ready } else { :any_of }
    for holder in channel.sending.holders { edges.push(edge(layout.receives + at, holder)) }
  }

  WaitGraph { rules, edges }
}

fn edge(waiter: Int, needed: Int) -> Edge { Edge { waiter: u32(waiter), needed: u32(needed) } }

// Returns the node that has to be live for a wait to end.
fn event_of(program: Snapshot, wait: Wait) -> Int {
  layout = layout_of(program)
  match wait {
    :own(lock) => layout.releases + lock
    :share(lock) => if program.locks[lock].owner is some(owner) { owner } else { layout.any_time }
    :share_after(_, writer) => layout.turns + writer
    :send(channel) => layout.sends + channel
    :receive(channel) => layout.receives + channel
    :join(thread) => if program.threads[thread].state is :exited { layout.any_time } else { thread }
    :io(_) => layout.any_time
  }
}

// Whether a send might go through with no help from a thread that lists a receiving end.
fn may_send_unaided(channel: Channel) -> Bool {
  channel.buffered < channel.capacity
    or is_closed_or_loose(channel.receiving)
    or has_rendezvous(channel)
}

fn may_receive_unaided(channel: Channel) -> Bool {
  channel.buffered > 0 or is_closed_or_loose(channel.sending) or has_rendezvous(channel)
}

// Whether a side has no ends left, or has one that no thread lists, and so anyone might use.
fn is_closed_or_loose(side: Side) -> Bool { side.ends == 0 or side.holders.size < side.ends }

// Whether one thread waits to send and a different one to receive. If so, each thread in either
// queue has a partner.
fn has_rendezvous(channel: Channel) -> Bool {
  sender = channel.sending.queue.first() else return false
  receiver = channel.receiving.queue.first() else return false
  channel.receiving.queue.any(other => other != sender)
    or channel.sending.queue.any(other => other != receiver)
}
