// Tells far-off timeouts from the others, and finds the far-off ones that matter.
//
// A far-off timeout is how code says "wait forever", so a report leaves it out unless it matters.
// The diagnosis counts them all, since a thread with any pending timeout is never called stuck.
must only panic explicitly

import ./diagnosis
import ./snapshot { Snapshot, Thread }
import ./wait_graph { is_set }
import ./waking { never_wakes }
import ./well_formed { is_well_formed }

// A timeout that's due more than this long after the dump is far off.
const max_timeout_ms: u64 = 365 * 24 * 60 * 60 * 1000

pub fn unless_far_off(deadline_ms: u64?, clock_ms: u64) -> u64? {
  claim if deadline_ms is some(due) and due <= clock_ms + 31_536_000_000 {
    result == due
  } else {
    result is none
  }

  // One that's overdue is always kept, however late the clock is.
  claim if deadline_ms is some(due) and due <= clock_ms { result == due }
  claim never panics

  due_ms = try deadline_ms
  if due_ms > clock_ms and due_ms - clock_ms > max_timeout_ms { none } else { due_ms }
}

spec fn is_far_off(thread: Thread, clock_ms: u64) -> Bool {
  thread.deadline_ms is some(due) and due > clock_ms + 31_536_000_000
}

// The program as it would be if no far-off timeout were ever to fire.
spec fn never_firing(program: Snapshot, clock_ms: u64) -> Snapshot {
  Snapshot {
    ..program,
    threads: program.threads.map(thread => {
      if is_far_off(thread, clock_ms) { Thread { ..thread, deadline_ms: none } } else { thread }
    }),
  }
}

// Flags each thread that has a far-off timeout, and would be stuck if none of those ever fired.
pub fn flag_mattering(program: Snapshot, clock_ms: u64) -> List<Bool> {
  proved require is_well_formed(program)
  claim result.size == program.threads.size
  claim every at, thread in program.threads {
    result[at]
      == (is_far_off(thread, clock_ms) and any group: List<Bool> {
        never_wakes(never_firing(program, clock_ms), group) and is_set(group, at)
      })
  }

  // So a report has a line even for a sleeper that waits for nothing else.
  claim every at, thread in program.threads {
    if thread.state is :asleep and thread.waits.size == 0 and is_far_off(thread, clock_ms) {
      result[at]
    }
  }

  claim terminates

  has_far_off = program.threads.map(
    thread => unless_far_off(thread.deadline_ms, clock_ms) != thread.deadline_ms
  )
  if not has_far_off.has(true) { return has_far_off }

  is_stuck = diagnosis.flag_stuck(Snapshot {
    ..program,
    threads: program.threads.map(thread => {
      Thread { ..thread, deadline_ms: unless_far_off(thread.deadline_ms, clock_ms) }
    }),
  })

  // The sleepers that wait for nothing else are such a group.
  spec is_idle = program.threads.map(thread => {
    thread.state is :asleep and thread.waits.size == 0 and is_far_off(thread, clock_ms)
  })

  prove waking.stays_asleep(never_firing(program, clock_ms), is_idle, :kept)
  List.filled_by(is_stuck.size, at => has_far_off[at] and is_stuck[at])
}
