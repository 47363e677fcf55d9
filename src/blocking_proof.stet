// Shows that threads can't stay asleep without a deadlock among them, unless an exited thread
// helps.
part of blocking

// Whether `inner` has all that its threads wait for, of a group and of the holds that are kept.
pub spec fn is_self_contained(
  program: Snapshot,
  inner: [Bool],
  group: [Bool],
  leaks: Leaks,
) -> Bool {
  is_within(inner, group) and every waiter: Int, other: Int {
    if is_set(inner, waiter) and waits_for(program, waiter, other) {
      if has_exited(program, other) {
        leaks is :let_go
      } else {
        is_set(inner, other) or not is_set(group, other)
      }
    }
  }
}

pub proof fn wait_still_lasts(
  program: Snapshot,
  waiter: Int,
  slot: Int,
  wait: Wait,
  before: [Bool],
  after: [Bool],
) {
  require every other: Int {
    if depends_on(program, waiter, slot, wait, other) and is_set(after, other) {
      is_set(before, other)
    }
  }

  require not might_end(program, waiter, slot, wait, before)
  claim not might_end(program, waiter, slot, wait, after)

  match wait {
    :own(at) => if program.locks.get(at) is some(lock) {
      prove every reader in lock.readers { depends_on(program, waiter, slot, wait, reader) }
      prove lock.owner is not some(owner) or depends_on(program, waiter, slot, wait, owner)
    }
    :send(at) => if program.channels.get(at) is some(channel) {
      side_still_idles(program, channel.receiving, before, after)
    }
    :receive(at) => if program.channels.get(at) is some(channel) {
      side_still_idles(program, channel.sending, before, after)
    }
    :share(_) | :share_after(_, _) | :join(_) | :io(_) => {}
  }
}

proof fn side_still_idles(program: Snapshot, side: Side, before: [Bool], after: [Bool]) {
  require every other: Int {
    if holds_needed_end(program, side, other) and is_set(after, other) { is_set(before, other) }
  }

  require not might_act(program, side, before)
  claim not might_act(program, side, after)
}

pub proof fn inner_stays_asleep(program: Snapshot, inner: [Bool], group: [Bool], leaks: Leaks) {
  require stays_asleep(program, group, leaks), is_self_contained(program, inner, group, leaks)
  claim stays_asleep(program, inner, :let_go)

  prove every at, thread in program.threads, slot, wait in thread.waits {
    if is_set(inner, at) {
      not might_end(program, at, slot, wait, outsiders(program, inner, :let_go))
    }
  } by {
    wait_still_lasts(
      program,
      at,
      slot,
      wait,
      outsiders(program, group, leaks),
      outsiders(program, inner, :let_go),
    )
  }
}

pub spec fn unmarked(group: [Bool], marks: [Bool]) -> [Bool] {
  range_list(0, group.size).map(at => group[at] and not is_set(marks, at))
}

// Marks that cover every deadlock, and spread, cover every group that stays asleep.
pub proof fn all_lead_to_deadlocks(program: Snapshot, group: [Bool], marks: [Bool]) {
  require group.size <= max_list_size,
    stays_asleep(program, group, :let_go),
    spreads_among(program, group, marks)
  require every knot: List<Bool> {
    if is_deadlock(program, knot) { is_within(knot, marks) }
  }

  claim is_within(group, marks)
  decreases group.count_of(true)

  // The rest stays asleep by itself. If it weren't connected, so would a smaller part of it.
  rest = unmarked(group, marks)
  inner_stays_asleep(program, rest, group, :let_go)
  prove every others: List<Bool>, at: Int {
    if spreads_among(program, rest, others) and is_set(rest, at) and is_set(others, at) {
      is_within(rest, others)
    }
  } by {
    smaller = unmarked(rest, others)
    inner_stays_asleep(program, smaller, rest, :let_go)
    has_fewer(smaller, group, at)
    all_lead_to_deadlocks(program, smaller, marks)
  }

  prove is_deadlock(program, rest)
}

proof fn has_fewer(inner: [Bool], group: [Bool], missing: Int) {
  require inner.size == group.size, is_within(inner, group), not is_set(inner, missing)
  claim inner.count_of(true) + Int(is_set(group, missing)) <= group.count_of(true)

  if group.size > 0 {
    has_fewer(inner[..group.size - 1], group[..group.size - 1], missing)
  }
}
