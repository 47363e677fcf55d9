// Shows that the supposed program's knots are the real one's loops, and that its threads wait for
// those that delay them.
part of delays

spec fn is_supposed_thread(before: Thread, at: Int, is_delayed: Bool, after: Thread) -> Bool {
  after.waits.size == before.waits.size
    and (every slot, wait in before.waits {
      if is_delayed and not is_followed_wait(wait) {
        after.waits[slot] is :join(thread) and thread == at
      } else {
        after.waits[slot] == wait
      }
    })
    and (after.state is :exited) == (before.state is :exited)
    and (after.state is :asleep) == is_delayed
    and after.deadline_ms == if is_delayed { none } else { before.deadline_ms }
}

spec fn is_supposed(program: Snapshot, verdicts: [Verdict], supposed: Snapshot) -> Bool {
  supposed.locks == program.locks
    and supposed.writers == program.writers
    and supposed.channels == program.channels
    and supposed.threads.size == program.threads.size
    and every at, thread in program.threads {
      is_supposed_thread(
        thread,
        at,
        stalling.is_delayed(program, verdicts, at),
        supposed.threads[at],
      )
    }
}

proof fn supposed_is_well_formed(program: Snapshot, verdicts: [Verdict], supposed: Snapshot) {
  require is_well_formed(program), is_supposed(program, verdicts, supposed)
  claim is_well_formed(supposed)
}

proof fn waits_alike(program: Snapshot, verdicts: [Verdict], supposed: Snapshot) {
  require is_supposed(program, verdicts, supposed)
  claim every waiter: Int, other: Int {
    if stalling.is_delayed(program, verdicts, waiter) and waiter != other {
      waits_for(supposed, waiter, other) == is_delayed_by(program, waiter, other)
    }
  }
}

proof fn ends_alike(
  program: Snapshot,
  verdicts: [Verdict],
  supposed: Snapshot,
  at: Int,
  helpers: [Bool],
) {
  require is_supposed(program, verdicts, supposed)
  require stalling.is_delayed(program, verdicts, at), not is_set(helpers, at)
  claim has_waker(supposed, at, helpers) == has_way_out(program, at, helpers)
}

proof fn loop_is_deadlock(
  program: Snapshot,
  verdicts: [Verdict],
  supposed: Snapshot,
  group: [Bool],
) {
  require is_supposed(program, verdicts, supposed)
  claim is_deadlock(supposed, group) == is_loop(program, verdicts, group)

  helpers = outsiders(program, group, :let_go)
  prove outsiders(supposed, group, :let_go) == helpers
  prove every at in 0..group.size {
    if group[at] and stalling.is_delayed(program, verdicts, at) {
      has_waker(supposed, at, helpers) == has_way_out(program, at, helpers)
    }
  }

  if not stalling.stays_delayed(program, verdicts, group) { return }

  waits_alike(program, verdicts, supposed)
}

// All that's known of the workings behind the standings, but for which threads are heads.
spec fn are_worked_out(
  program: Snapshot,
  verdicts: [Verdict],
  found: Delays,
  leaders: [u32?],
) -> Bool {
  is_traced(program, verdicts, found)
    and knots.are_knots(found.graph, leaders)
    and every at, standing in found.standings {
      match standing {
        :in_loop(leader) => stalling.is_delayed(program, verdicts, at) and leaders[at] == leader
        :delayed => stalling.is_delayed(program, verdicts, at) and leaders[at] is none
        :head | :apart => not stalling.is_delayed(program, verdicts, at)
      }
    }
}

pub spec fn is_traced(program: Snapshot, verdicts: [Verdict], found: Delays) -> Bool {
  found.standings.size == program.threads.size <= found.graph.rules.size
    and is_supposed(program, verdicts, found.supposed)
    and events.describes(found.supposed, found.graph)
    and wait_graph.is_usable(found.graph)
}

proof fn loops_are_right(program: Snapshot, verdicts: [Verdict], found: Delays, leaders: [u32?]) {
  require are_worked_out(program, verdicts, found, leaders)
  claim has_only_loops(program, verdicts, found.standings)
  claim has_every_loop(program, verdicts, found.standings)

  prove every at, standing in found.standings {
    if standing is :in_loop(_) {
      is_loop(program, verdicts, having(found.standings, standing))
    }
  } by {
    group = having(found.standings, standing)
    nodes = knots.led_by(leaders, leaders[at] else 0)
    prove knots.is_tangle(found.graph, nodes)
    events.tangle_is_deadlock(found.supposed, found.graph, nodes, group, at)
    loop_is_deadlock(program, verdicts, found.supposed, group)
  }

  prove every group: List<Bool> {
    if is_loop(program, verdicts, group) { is_in_one_loop(found.standings, group) }
  } by {
    loop_is_deadlock(program, verdicts, found.supposed, group)
    events.deadlock_is_tangle(found.supposed, found.graph, group)
  }
}

proof fn heads_are_right(
  program: Snapshot,
  verdicts: [Verdict],
  found: Delays,
  outside: [Bool],
  is_awaited: [Bool],
) {
  require is_traced(program, verdicts, found), outside.size == program.threads.size
  require every at, flag in outside { not flag or stalling.is_delayed(program, verdicts, at) }
  require events.are_awaited(found.graph, outside, is_awaited)
  claim every at in 0..outside.size {
    is_head(program, verdicts, outside, at)
      == (is_awaited[at] and not stalling.is_delayed(program, verdicts, at))
  } by {
    if not outside[at] {
      events.awaited_is_waited_for(found.supposed, found.graph, outside, is_awaited, at)
    }
  }

  waits_alike(program, verdicts, found.supposed)
}

// Flags the nodes of the threads that are apart.
pub spec fn leaves_out_rest(found: Delays, is_left_out: [Bool]) -> Bool {
  is_left_out.size == found.graph.rules.size
    and every node, flag in is_left_out { flag == (found.standings.get(node) == :apart) }
}

// If the loops' threads and the heads are in roots, blame follows just who is delayed by whom.
pub proof fn blame_is_delay(
  program: Snapshot,
  verdicts: [Verdict],
  found: Delays,
  is_left_out: [Bool],
  root_of: [u32?],
  root: Int,
  cause: [Bool],
  at: Int,
) {
  require is_traced(program, verdicts, found), leaves_out_rest(found, is_left_out)
  require root_of.size == found.standings.size == cause.size
  require every thread, standing in found.standings {
    (standing is not :delayed or stalling.is_delayed(program, verdicts, thread))
      and (root_of[thread] is none) == (standing is :delayed | :apart)
      and cause[thread] == (root_of[thread] is some(own) and own == root)
  }

  claim blame.is_behind(blame.blame_edges(found.graph, is_left_out, root_of), root_of, at, root)
    == stalling.leads_to(program, having(found.standings, :delayed), at, cause)

  outside = having(found.standings, :delayed)
  events.blame_is_waiting(
    found.supposed, found.graph, is_left_out, root_of, root, outside, cause, at,
  )
  waits_alike(program, verdicts, found.supposed)
  prove every marks: List<Bool> {
    blocking.spreads_to(found.supposed, outside, marks)
      == stalling.spreads_to(program, outside, marks)
  }
}

// Marks that cover the loops and the heads, and spread, cover every delayed thread. Any others
// would keep one another asleep, and so would have a loop among them.
pub proof fn chains_end(program: Snapshot, verdicts: [Verdict], found: Delays, marks: [Bool]) {
  require is_traced(program, verdicts, found), are_standings(program, verdicts, found.standings)
  require every at, standing in found.standings {
    if standing is :in_loop(_) | :head { is_set(marks, at) }
  }

  require stalling.spreads_to(program, having(found.standings, :delayed), marks)
  claim is_within(having(found.standings, :delayed), marks)

  supposed = found.supposed
  outside = having(found.standings, :delayed)
  rest = blocking.unmarked(outside, marks)
  waits_alike(program, verdicts, supposed)
  prove every waiter: Int, other: Int {
    if is_set(rest, waiter) and waits_for(supposed, waiter, other) and 0 <= other < rest.size {
      is_set(rest, other)
    }
  } by {
    if waiter != other {
      prove is_delayed_by(program, waiter, other)
      prove found.standings[other] is not :apart
    }
  }

  helpers = outsiders(supposed, rest, :let_go)
  prove every at, thread in supposed.threads, slot, wait in thread.waits {
    if rest[at] { not might_end(supposed, at, slot, wait, helpers) }
  } by {
    ends_alike(program, verdicts, supposed, at, [])
    blocking.wait_still_lasts(supposed, at, slot, wait, [], helpers)
  }

  prove every group: List<Bool> {
    if is_deadlock(supposed, group) { is_within(group, marks) }
  } by {
    loop_is_deadlock(program, verdicts, supposed, group)
  }

  blocking.all_lead_to_deadlocks(supposed, rest, marks)
}
