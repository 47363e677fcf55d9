// Works out which writers each queued reader has to let go first.
must only panic explicitly

import ./positions { position }
import ./snapshot { Lock, Queued, Snapshot, Thread, Wait, Writer }
import ./well_formed {
  are_lines, has_sound_queues, is_in_line, is_linked, is_wait_for, is_well_formed, is_writer_before,
}

// Fills in `writers`, and turns each `share` that has to wait for some into a `share_after`.
pub fn note_writers(edit program: Snapshot) {
  proved require is_linked(program), has_sound_queues(program), program.writers.size == 0
  claim is_well_formed(program)

  // Nothing else changes.
  claim program == Snapshot { ..old program, threads: program.threads, writers: program.writers }
  claim are_same_but_for_notes(old program.threads, program.threads)

  for at, lock in program.locks {
    invariant are_lines(program.writers, program.threads.size)
    invariant are_noted(program.threads, program.locks, program.writers, at, 0)

    first = position(program.writers.size)
    for place, queued in lock.queue {
      invariant are_same_but_for_notes(old program.threads, program.threads)
      invariant are_noted(program.threads, program.locks, program.writers, at, place)
      invariant program.writers.size == first
        or program.writers[program.writers.size - 1].first == first
      invariant every writer: Int {
        is_writer_before(lock.queue, place, writer)
          == (program.writers.size > first
            and is_in_line(program.writers, program.writers.size - 1, writer))
      }

      if queued.is_writer {
        program.writers.push(Writer { thread: queued.thread, first })
      } else if lock.owner is none and program.writers.size > first {
        program.threads[queued.thread].waits[queued.slot] =
          :share_after(position(at), position(program.writers.size - 1))
      }
    }
  }
}

spec fn are_same_but_for_notes(before: [Thread], after: [Thread]) -> Bool {
  before.size == after.size and every at, thread in after {
    thread == Thread { ..before[at], waits: thread.waits }
      and thread.waits.size == before[at].waits.size
      and every slot, wait in thread.waits {
        before[at].waits[slot]
          == if wait is :share_after(lock, _) { Wait.share(lock) } else { wait }
      }
  }
}

// Whether a writer is ahead of a wait, among the first `count` waiters of a queue.
spec fn is_ahead_within(queue: [Queued], count: Int, thread: Int, slot: Int, writer: Int) -> Bool {
  any place, reader in queue {
    place < count
      and reader.thread == thread
      and reader.slot == slot
      and is_writer_before(queue, place, writer)
  }
}

// The notes are right for the locks before `done`, and for that lock's first `count` waiters.
spec fn are_noted(
  threads: [Thread],
  locks: [Lock],
  writers: [Writer],
  done: Int,
  count: Int,
) -> Bool {
  every id, thread in threads {
    every slot, wait in thread.waits {
      match wait {
        :share(at) => locks.get(at) is some(lock)
          and (at > done or lock.owner is not none or every writer: Int {
            not is_ahead_within(
              lock.queue,
              if at < done { lock.queue.size } else { count },
              id,
              slot,
              writer,
            )
          })
        :share_after(at, nearest) => locks.get(at) is some(lock)
          and at <= done
          and lock.owner is none
          and nearest < writers.size
          and every writer: Int {
            is_ahead_within(
              lock.queue,
              if at < done { lock.queue.size } else { count },
              id,
              slot,
              writer,
            ) == is_in_line(writers, nearest, writer)
          }
        :own(_) | :send(_) | :receive(_) | :join(_) | :io(_) => true
      }
    }
  }
}
