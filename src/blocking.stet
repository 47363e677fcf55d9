// Says in the runtime's own terms who waits for whom, and what a deadlock is, for the claims to
// use. It follows README.md and NOTES.md, and shares nothing with the code that finds the knots.
//
// A set of threads is a flag for each. There are no paths here: one thread leads to another just
// when any marks that cover the second, and spread from each thread to its waiters, cover the
// first.
import ./knots { is_marked_alike }
import ./positions { max_list_size }
import ./snapshot { Side, Snapshot, Wait }
import ./wait_graph { is_set, is_within }
import ./waking {
  Leaks, has_exited, holds_lock, holds_needed_end, might_act, might_end, outsiders, stays_asleep,
}
import ./well_formed { is_writer_ahead }

part blocking_proof

pub spec fn waits_for(program: Snapshot, waiter: Int, other: Int) -> Bool {
  program.threads.get(waiter) is some(thread)
    and any slot, wait in thread.waits { depends_on(program, waiter, slot, wait, other) }
}

pub spec fn depends_on(program: Snapshot, waiter: Int, slot: Int, wait: Wait, other: Int) -> Bool {
  match wait {
    :own(at) => program.locks.get(at) is some(lock) and holds_lock(lock, other)
    :share(at) | :share_after(at, _) => program.locks.get(at) is some(lock)
      and if lock.owner is some(owner) {
        owner == other
      } else {
        is_writer_ahead(lock.queue, waiter, slot, other)
      }
    :send(at) => program.channels.get(at) is some(channel)
      and holds_needed_end(program, channel.receiving, other)
    :receive(at) => program.channels.get(at) is some(channel)
      and holds_needed_end(program, channel.sending, other)
    :join(at) => at == other and not has_exited(program, at)
    :io(_) => false
  }
}

// Whether a group's threads all wait for one another, directly or through others of them, and would
// stay asleep even if the exited threads let go of everything and all the others ran.
pub spec fn is_deadlock(program: Snapshot, group: [Bool]) -> Bool {
  stays_asleep(program, group, :let_go) and every marks: List<Bool> {
    if spreads_among(program, group, marks) { is_marked_alike(group, marks) }
  }
}

pub spec fn spreads_among(program: Snapshot, group: [Bool], marks: [Bool]) -> Bool {
  every waiter: Int, other: Int {
    if waits_for(program, waiter, other)
        and is_set(group, waiter)
        and is_set(group, other)
        and is_set(marks, other) {
      is_set(marks, waiter)
    }
  }
}

// Whether one of the `waiting` threads leads to one of `cause`, directly or through others of them.
pub spec fn leads_to(program: Snapshot, waiting: [Bool], thread: Int, cause: [Bool]) -> Bool {
  is_set(waiting, thread) and every marks: List<Bool> {
    if is_within(cause, marks) and spreads_to(program, waiting, marks) { is_set(marks, thread) }
  }
}

pub spec fn spreads_to(program: Snapshot, waiting: [Bool], marks: [Bool]) -> Bool {
  every waiter: Int, other: Int {
    if waits_for(program, waiter, other) and is_set(waiting, waiter) and is_set(marks, other) {
      is_set(marks, waiter)
    }
  }
}
