// Says what the decoder guarantees of a snapshot, for the claims to use.
import ./snapshot { Channel, Lock, Queued, Side, Snapshot, Thread, Wait, Writer }

pub spec fn is_well_formed(program: Snapshot) -> Bool {
  is_linked(program) and has_sound_queues(program) and has_noted_writers(program)
}

// Every position is in its list, and a thread that has exited waits for nothing.
pub spec fn is_linked(program: Snapshot) -> Bool {
  (every thread in program.threads { is_linked_thread(program, thread) })
    and (every lock in program.locks { is_linked_lock(lock, program.threads.size) })
    and every channel in program.channels { is_linked_channel(channel, program.threads.size) }
}

pub spec fn is_linked_thread(program: Snapshot, thread: Thread) -> Bool {
  (thread.state is not :exited or (thread.waits.size == 0 and thread.deadline_ms is none))
    and every wait in thread.waits { is_linked_wait(program, wait) }
}

pub spec fn is_linked_wait(program: Snapshot, wait: Wait) -> Bool {
  match wait {
    :own(lock) | :share(lock) => lock < program.locks.size
    :share_after(lock, writer) => lock < program.locks.size and writer < program.writers.size
    :send(channel) | :receive(channel) => channel < program.channels.size
    :join(thread) => thread < program.threads.size
    :io(_) => true
  }
}

// A lock that has an owner has no readers.
pub spec fn is_linked_lock(lock: Lock, thread_count: Int) -> Bool {
  (lock.owner is not some(owner) or (owner < thread_count and lock.read_holds == 0))
    and lock.readers.size <= lock.read_holds
    and every reader in lock.readers { reader < thread_count }
}

pub spec fn is_linked_channel(channel: Channel, thread_count: Int) -> Bool {
  is_linked_side(channel.sending, thread_count) and is_linked_side(channel.receiving, thread_count)
}

pub spec fn is_linked_side(side: Side, thread_count: Int) -> Bool {
  side.holders.size <= side.ends and every holder in side.holders { holder < thread_count }
}

// Each entry in a lock's queue is a wait for that lock, of the kind that it says.
pub spec fn has_sound_queues(program: Snapshot) -> Bool {
  every at, lock in program.locks {
    every queued in lock.queue { is_wait_for(program.threads, at, queued) }
  }
}

pub spec fn is_wait_for(threads: [Thread], lock: Int, queued: Queued) -> Bool {
  queued.thread < threads.size
    and queued.slot < threads[queued.thread].waits.size
    and match threads[queued.thread].waits[queued.slot] {
      :own(at) => at == lock and queued.is_writer
      :share(at) | :share_after(at, _) => at == lock and not queued.is_writer
      :send(_) | :receive(_) | :join(_) | :io(_) => false
    }
}

// Whether `writer` is queued to own a lock, ahead of one of a thread's waits to read it.
pub spec fn is_writer_ahead(queue: [Queued], thread: Int, slot: Int, writer: Int) -> Bool {
  any place, reader in queue {
    reader.thread == thread and reader.slot == slot and is_writer_before(queue, place, writer)
  }
}

pub spec fn is_writer_before(queue: [Queued], place: Int, writer: Int) -> Bool {
  any ahead, queued in queue {
    ahead < place and queued.is_writer and queued.thread == writer
  }
}

// Whether a thread is the writer at `nearest`, or one of those that are listed ahead of it.
pub spec fn is_in_line(writers: [Writer], nearest: Int, thread: Int) -> Bool {
  0 <= nearest < writers.size
    and any at in writers[nearest].first..nearest + 1 { writers[at].thread == thread }
}

// `writers` and `share_after` say just what the queues do.
pub spec fn has_noted_writers(program: Snapshot) -> Bool {
  are_lines(program.writers, program.threads.size) and every at, thread in program.threads {
    every slot, wait in thread.waits { is_noted(program, at, slot, wait) }
  }
}

pub spec fn are_lines(writers: [Writer], thread_count: Int) -> Bool {
  every at, writer in writers {
    writer.thread < thread_count
      and (writer.first == at or (writer.first < at and writers[at - 1].first == writer.first))
  }
}

pub spec fn is_noted(program: Snapshot, thread: Int, slot: Int, wait: Wait) -> Bool {
  match wait {
    :share(at) => program.locks.get(at) is some(lock)
      and (lock.owner is not none
        or every writer: Int { not is_writer_ahead(lock.queue, thread, slot, writer) })
    :share_after(at, nearest) => program.locks.get(at) is some(lock)
      and lock.owner is none
      and every writer: Int {
        is_writer_ahead(lock.queue, thread, slot, writer)
          == is_in_line(program.writers, nearest, writer)
      }
    :own(_) | :send(_) | :receive(_) | :join(_) | :io(_) => true
  }
}
