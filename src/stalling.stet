// Says in the runtime's own terms who is delayed by whom, and what loops and heads are, for the
// claims to use. It follows README.md, and shares nothing with the code that finds the stalls.
//
// As in blocking.stet, marks that spread take the place of paths. `outside` flags the delayed
// threads that are outside all loops.
import ./blocking { depends_on }
import ./diagnosis { Verdict }
import ./knots { is_marked_alike }
import ./snapshot { Snapshot, Wait }
import ./wait_graph { is_set, is_within }
import ./waking { is_satisfied, might_end, outsiders }

// Each thread has a verdict, and only those that are asleep are called wakeable.
pub spec fn are_verdicts_on(program: Snapshot, verdicts: [Verdict]) -> Bool {
  verdicts.size == program.threads.size and every at, verdict in verdicts {
    if verdict is :wakeable { program.threads[at].state is :asleep }
  }
}

pub spec fn is_followed_wait(wait: Wait) -> Bool { wait is not :receive(_) | :io(_) }

// Whether the helpers and the unlisted holders could end one of a thread's followed waits.
pub spec fn has_way_out(program: Snapshot, at: Int, helpers: [Bool]) -> Bool {
  program.threads.get(at) is some(thread) and any slot, wait in thread.waits {
    is_followed_wait(wait) and might_end(program, at, slot, wait, helpers)
  }
}

pub spec fn is_delayed(program: Snapshot, verdicts: [Verdict], at: Int) -> Bool {
  verdicts.get(at) == :wakeable
    and program.threads.get(at) is some(thread)
    and (any wait in thread.waits { is_followed_wait(wait) })
    and (every slot, wait in thread.waits { not is_satisfied(program, at, slot, wait) })
    and not has_way_out(program, at, [])
}

// Whether a waiter is delayed by another thread, given that it's delayed at all.
pub spec fn is_delayed_by(program: Snapshot, waiter: Int, other: Int) -> Bool {
  program.threads.get(waiter) is some(thread) and any slot, wait in thread.waits {
    is_followed_wait(wait) and depends_on(program, waiter, slot, wait, other)
  }
}

// Whether marks spread to each flagged thread from those that delay it.
pub spec fn spreads_to(program: Snapshot, delayed: [Bool], marks: [Bool]) -> Bool {
  every waiter: Int, other: Int {
    if is_delayed_by(program, waiter, other) and is_set(delayed, waiter) and is_set(marks, other) {
      is_set(marks, waiter)
    }
  }
}

pub spec fn spreads_among(program: Snapshot, group: [Bool], marks: [Bool]) -> Bool {
  every waiter: Int, other: Int {
    if is_delayed_by(program, waiter, other)
        and is_set(group, waiter)
        and is_set(group, other)
        and is_set(marks, other) {
      is_set(marks, waiter)
    }
  }
}

// Whether a group's threads are delayed, and could never wake but for their timeouts, receives, and
// input or output, even if the exited threads let go and all the others ran.
pub spec fn stays_delayed(program: Snapshot, verdicts: [Verdict], group: [Bool]) -> Bool {
  every at, is_member in group {
    if is_member {
      is_delayed(program, verdicts, at)
        and not has_way_out(program, at, outsiders(program, group, :let_go))
    }
  }
}

// Whether they're also all delayed by one another, directly or through others of them.
pub spec fn is_loop(program: Snapshot, verdicts: [Verdict], group: [Bool]) -> Bool {
  stays_delayed(program, verdicts, group) and every marks: List<Bool> {
    if spreads_among(program, group, marks) { is_marked_alike(group, marks) }
  }
}

pub spec fn is_head(program: Snapshot, verdicts: [Verdict], outside: [Bool], at: Int) -> Bool {
  not is_delayed(program, verdicts, at) and any waiter: Int {
    is_set(outside, waiter) and is_delayed_by(program, waiter, at)
  }
}

// Whether a thread outside all loops is delayed by one of `cause`, directly or through other such.
pub spec fn leads_to(program: Snapshot, outside: [Bool], thread: Int, cause: [Bool]) -> Bool {
  is_set(outside, thread) and every marks: List<Bool> {
    if is_within(cause, marks) and spreads_to(program, outside, marks) { is_set(marks, thread) }
  }
}
