// Works out which writers each queued reader has to let go first.
import ./snapshot { Snapshot, Writer }

// Fills in `writers`, and turns each `share` that has to wait for some into a `share_after`.
pub fn note_writers(edit program: Snapshot) {
  for at, lock in program.locks {
    first = u32(program.writers.size)
    for queued in lock.queue {
      if queued.is_writer {
        program.writers.push(Writer { thread: queued.thread, first })
      } else if lock.owner is none and program.writers.size > first {
        program.threads[queued.thread].waits[queued.slot] =
          :share_after(u32(at), u32(program.writers.size - 1))
      }
    }
  }
}
