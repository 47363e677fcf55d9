// Says in the runtime's own terms when a thread might wake, for the claims to use. It follows
// FORMAT.md's "What wakes a thread", and shares nothing with the code that builds the wait graph.
//
// `might_run` has a flag for each thread that's supposed to be able to run.
import ./snapshot { Channel, Side, Snapshot, Thread, Wait }
import ./wait_graph { is_set }

pub spec fn has_waker(program: Snapshot, thread: Thread, might_run: [Bool]) -> Bool {
  any wait in thread.waits { might_end(program, wait, might_run) }
}

pub spec fn might_end(program: Snapshot, wait: Wait, might_run: [Bool]) -> Bool {
  match wait {
    :own(at) => program.locks.get(at) is some(lock)
      and (lock.owner is not some(owner) or is_set(might_run, owner))
      and every reader in lock.readers { is_set(might_run, reader) }
    :share(at) => program.locks.get(at) is some(lock)
      and (lock.owner is not some(owner) or is_set(might_run, owner))
    :share_after(_, writer) => writers_might_leave(program, writer, might_run)
    :send(at) => program.channels.get(at) is some(channel)
      and (channel.buffered < channel.capacity
        or has_partners(channel)
        or might_act(channel.receiving, might_run))
    :receive(at) => program.channels.get(at) is some(channel)
      and (channel.buffered > 0 or has_partners(channel) or might_act(channel.sending, might_run))
    :join(at) =>
      program.threads.get(at) is some(thread) and (thread.state is :exited or is_set(might_run, at))
    :io(_) => true
  }
}

// Whether a queued writer might leave the queue, and so might each one that's ahead of it.
pub spec fn writers_might_leave(program: Snapshot, at: Int, might_run: [Bool]) -> Bool {
  writer = program.writers.get(at) else return false
  is_set(might_run, writer.thread)
    and (at <= writer.first or writers_might_leave(program, at - 1, might_run))
}

pub spec fn has_partners(channel: Channel) -> Bool {
  any sender in channel.sending.queue {
    any receiver in channel.receiving.queue { sender != receiver }
  }
}

// Whether a side of a channel is closed, or has an end that might be used.
pub spec fn might_act(side: Side, might_run: [Bool]) -> Bool {
  side.ends == 0
    or side.ends > side.holders.size
    or any holder in side.holders { is_set(might_run, holder) }
}
