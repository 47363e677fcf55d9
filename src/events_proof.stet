// Shows that the wait graph leaves out no way for a thread to wake.
part of events

spec fn release_node(program: Snapshot, lock: Int) -> Int { program.threads.size + lock }

spec fn turn_node(program: Snapshot, writer: Int) -> Int {
  release_node(program, program.locks.size) + writer
}

spec fn send_node(program: Snapshot, channel: Int) -> Int {
  turn_node(program, program.writers.size) + channel
}

spec fn receive_node(program: Snapshot, channel: Int) -> Int {
  send_node(program, program.channels.size) + channel
}

spec fn any_time_node(program: Snapshot) -> Int { receive_node(program, program.channels.size) }

spec fn event(program: Snapshot, wait: Wait) -> Int {
  match wait {
    :own(lock) => release_node(program, lock)
    :share(at) if program.locks.get(at) is some(lock) and lock.owner is some(owner) => owner
    :share_after(_, writer) => turn_node(program, writer)
    :send(channel) => send_node(program, channel)
    :receive(channel) => receive_node(program, channel)
    :join(at) if program.threads.get(at) is some(thread) and thread.state is not :exited => at
    :share(_) | :join(_) | :io(_) => any_time_node(program)
  }
}

spec fn has_edge(edges: [Edge], waiter: Int, needed: Int) -> Bool {
  any each in edges { each.waiter == waiter and each.needed == needed }
}

spec fn is_ready_if(rule: Rule, condition: Bool) -> Bool {
  rule is :ready or (rule is :any_of and not condition)
}

spec fn has_rules(program: Snapshot, rules: [Rule]) -> Bool {
  rules.size == any_time_node(program) + 1
    and rules[any_time_node(program)] is :ready
    and (every at, thread in program.threads {
      is_ready_if(rules[at], thread.state is :running or thread.deadline_ms is not none)
    })
    and (every node in release_node(program, 0)..send_node(program, 0) { rules[node] is :all_of })
    and (every at, channel in program.channels {
      is_ready_if(
        rules[send_node(program, at)],
        channel.buffered < channel.capacity or needs_nobody(channel, channel.receiving),
      )
    })
    and every at, channel in program.channels {
      is_ready_if(
        rules[receive_node(program, at)],
        channel.buffered > 0 or needs_nobody(channel, channel.sending),
      )
    }
}

spec fn needs_nobody(channel: Channel, side: Side) -> Bool {
  has_partners(channel) or side.ends == 0 or side.ends > side.holders.size
}

// Each of the first `count` threads has an edge for each of its waits.
spec fn has_waits(program: Snapshot, edges: [Edge], count: Int) -> Bool {
  every at, thread in program.threads {
    at >= count or every wait in thread.waits { has_edge(edges, at, event(program, wait)) }
  }
}

spec fn has_exited(program: Snapshot, at: Int) -> Bool {
  program.threads.get(at) is some(thread) and thread.state is :exited
}

// Each of the first `count` channels has an edge for each of its holders that hasn't exited.
spec fn has_holders(program: Snapshot, edges: [Edge], count: Int) -> Bool {
  every at, channel in program.channels {
    at >= count
      or ((every holder in channel.receiving.holders {
        has_exited(program, holder) or has_edge(edges, send_node(program, at), holder)
      })
        and every holder in channel.sending.holders {
          has_exited(program, holder) or has_edge(edges, receive_node(program, at), holder)
        })
  }
}

spec fn is_release_edge(program: Snapshot, each: Edge) -> Bool {
  program.locks.get(each.waiter - release_node(program, 0)) is some(lock)
    and (lock.owner == each.needed or lock.readers.has(each.needed))
}

spec fn is_turn_edge(program: Snapshot, each: Edge) -> Bool {
  at = each.waiter - turn_node(program, 0)
  program.writers.get(at) is some(writer)
    and (each.needed == writer.thread or (at > writer.first and each.needed == each.waiter - 1))
}

// A wait for any one of several nodes lacks no edge that could end it, and a wait for all of them
// has none to spare.
pub spec fn describes(program: Snapshot, waits: WaitGraph) -> Bool {
  has_rules(program, waits.rules)
    and has_waits(program, waits.edges, program.threads.size)
    and has_holders(program, waits.edges, program.channels.size)
    and every each in waits.edges {
      if release_node(program, 0) <= each.waiter < send_node(program, 0) {
        is_release_edge(program, each) or is_turn_edge(program, each)
      }
    }
}

// Each thread that's supposed to be able to run is live, and hasn't exited.
pub spec fn are_live(program: Snapshot, might_run: [Bool], is_live: [Bool]) -> Bool {
  every at, flag in might_run {
    if flag { is_set(is_live, at) and not has_exited(program, at) }
  }
}

proof fn turn_is_live(
  program: Snapshot,
  waits: WaitGraph,
  is_live: [Bool],
  might_run: [Bool],
  at: Int,
) {
  require describes(program, waits),
    is_closed(waits, is_live),
    are_live(program, might_run, is_live)
  require writers_might_leave(program, at, might_run)
  claim is_set(is_live, turn_node(program, at))

  if at > program.writers[at].first { turn_is_live(program, waits, is_live, might_run, at - 1) }
}

proof fn event_is_live(
  program: Snapshot,
  waits: WaitGraph,
  is_live: [Bool],
  might_run: [Bool],
  wait: Wait,
) {
  require describes(program, waits),
    is_closed(waits, is_live),
    are_live(program, might_run, is_live)
  require might_end(program, wait, might_run)
  claim is_set(is_live, event(program, wait))

  // Only a queue of writers needs induction.
  if wait is :share_after(_, writer) { turn_is_live(program, waits, is_live, might_run, writer) }
}

// A thread is live if it's running, has a timeout, or might be woken by threads that are live.
pub proof fn thread_is_live(
  program: Snapshot,
  waits: WaitGraph,
  is_live: [Bool],
  might_run: [Bool],
  at: Int,
) {
  require describes(program, waits),
    is_closed(waits, is_live),
    are_live(program, might_run, is_live)
  require 0 <= at < program.threads.size
  require program.threads[at].state is :running
    or program.threads[at].deadline_ms is not none
    or has_waker(program, program.threads[at], might_run)
  claim is_set(is_live, at)

  if program.threads[at].waits.first_where(wait => might_end(program, wait, might_run))
      is some(wait) {
    event_is_live(program, waits, is_live, might_run, wait)
  }
}
