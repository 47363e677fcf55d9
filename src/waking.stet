// Says in the runtime's own terms when a thread might wake, for the claims to use. It follows
// FORMAT.md's "What wakes a thread", and shares nothing with the code that builds the wait graph.
//
// `helpers` has a flag for each thread that's supposed to do all that it can for the others. All
// that an exited thread can be supposed to do is let go of what it holds.
import ./snapshot { Channel, Lock, Side, Snapshot, Wait }
import ./wait_graph { is_set }
import ./well_formed { is_writer_ahead }

pub spec fn has_exited(program: Snapshot, at: Int) -> Bool {
  program.threads.get(at) is some(thread) and thread.state is :exited
}

pub spec fn has_waker(program: Snapshot, at: Int, helpers: [Bool]) -> Bool {
  program.threads.get(at) is some(thread)
    and any slot, wait in thread.waits { might_end(program, at, slot, wait, helpers) }
}

// The wait is at `slot` among the waiter's. A reader is judged by the lock's queue, and not by the
// writers that were noted for it.
pub spec fn might_end(
  program: Snapshot,
  waiter: Int,
  slot: Int,
  wait: Wait,
  helpers: [Bool],
) -> Bool {
  match wait {
    :own(at) => program.locks.get(at) is some(lock)
      and (lock.owner is not some(owner) or is_set(helpers, owner))
      and every reader in lock.readers { is_set(helpers, reader) }
    :share(at) | :share_after(at, _) => program.locks.get(at) is some(lock)
      and if lock.owner is some(owner) {
        is_set(helpers, owner)
      } else {
        every writer: Int {
          if is_writer_ahead(lock.queue, waiter, slot, writer) { is_set(helpers, writer) }
        }
      }
    :send(at) => program.channels.get(at) is some(channel)
      and (channel.buffered < channel.capacity
        or has_partners(channel)
        or might_act(program, channel.receiving, helpers))
    :receive(at) => program.channels.get(at) is some(channel)
      and (channel.buffered > 0
        or has_partners(channel)
        or might_act(program, channel.sending, helpers))
    :join(at) => has_exited(program, at) or is_set(helpers, at)
    :io(_) => true
  }
}

pub spec fn has_partners(channel: Channel) -> Bool {
  any sender in channel.sending.queue {
    any receiver in channel.receiving.queue { sender != receiver }
  }
}

// Whether a side of a channel has an end that might be used, or might be left with none.
pub spec fn might_act(program: Snapshot, side: Side, helpers: [Bool]) -> Bool {
  side.ends == 0
    or side.ends > side.holders.size
    or (any holder in side.holders { is_set(helpers, holder) and not has_exited(program, holder) })
    or every holder in side.holders { is_set(helpers, holder) }
}

pub spec fn holds_lock(lock: Lock, thread: Int) -> Bool {
  (lock.owner is some(owner) and owner == thread) or any reader in lock.readers { reader == thread }
}

// An exited thread's end only counts if exited threads hold all the ends on that side.
pub spec fn holds_needed_end(program: Snapshot, side: Side, thread: Int) -> Bool {
  (any holder in side.holders { holder == thread })
    and (not has_exited(program, thread)
      or every holder in side.holders { has_exited(program, holder) })
}

// What's supposed to become of all that the exited threads hold.
pub type Leaks = kept | let_go

pub spec fn outsiders(program: Snapshot, group: [Bool], leaks: Leaks) -> [Bool] {
  range_list(0, program.threads.size).map(at => {
    if has_exited(program, at) { leaks is :let_go } else { not is_set(group, at) }
  })
}

// Whether none of a group's threads could be the first of them to wake, whatever the other threads
// and the unlisted holders did.
pub spec fn stays_asleep(program: Snapshot, group: [Bool], leaks: Leaks) -> Bool {
  every at, is_member in group {
    if is_member {
      program.threads.get(at) is some(thread)
        and thread.state is :asleep
        and thread.deadline_ms is none
        and not has_waker(program, at, outsiders(program, group, leaks))
    }
  }
}

// Whether a wait needs nothing more from any holder, listed or not.
pub spec fn is_satisfied(program: Snapshot, waiter: Int, slot: Int, wait: Wait) -> Bool {
  match wait {
    :own(at) => program.locks.get(at) is some(lock) and lock.owner is none and lock.read_holds == 0
    :share(at) | :share_after(at, _) => program.locks.get(at) is some(lock)
      and lock.owner is none
      and every writer: Int { not is_writer_ahead(lock.queue, waiter, slot, writer) }
    :send(at) => program.channels.get(at) is some(channel)
      and (channel.buffered < channel.capacity
        or has_partners(channel)
        or channel.receiving.ends == 0)
    :receive(at) => program.channels.get(at) is some(channel)
      and (channel.buffered > 0 or has_partners(channel) or channel.sending.ends == 0)
    :join(at) => has_exited(program, at)
    :io(_) => false
  }
}

pub spec fn can_wake_first(program: Snapshot, at: Int) -> Bool {
  program.threads.get(at) is some(thread)
    and thread.state is :asleep
    and (thread.deadline_ms is not none
      or any slot, wait in thread.waits { wait is :io(_) or is_satisfied(program, at, slot, wait) })
}

pub spec fn has_unlisted_holder(program: Snapshot) -> Bool {
  (any lock in program.locks { lock.read_holds > lock.readers.size })
    or any channel in program.channels {
      channel.sending.ends > channel.sending.holders.size
        or channel.receiving.ends > channel.receiving.holders.size
    }
}

// An unlisted holder needs some thread to act for it, so at a standstill it can't.
pub spec fn is_at_standstill(program: Snapshot) -> Bool {
  every at, thread in program.threads {
    thread.state is not :running and not can_wake_first(program, at)
  }
}

// Whether a group's threads are asleep for good: no other thread could wake them, or none can run.
pub spec fn never_wakes(program: Snapshot, group: [Bool]) -> Bool {
  stays_asleep(program, group, :kept)
    or (is_at_standstill(program) and every at, is_member in group {
      if is_member {
        program.threads.get(at) is some(thread) and thread.state is :asleep
      }
    })
}
