// Finds out whether any thread can run at all. The wait graph supposes that one can, to act for the
// unlisted holders.
must only panic explicitly

import ./events { has_rendezvous }
import ./snapshot { Snapshot, Wait }
import ./waking { can_wake_first, has_partners, is_at_standstill, is_satisfied }
import ./well_formed { is_in_line, is_linked_wait, is_noted, is_well_formed }

pub fn is_reached(program: Snapshot) -> Bool {
  proved require is_well_formed(program)
  claim result == is_at_standstill(program)

  proof noted_readers_wait(program)

  // Each of these takes a pass over a channel's queues, so it isn't repeated for each waiter.
  rendezvous = program.channels.map(channel => has_rendezvous(channel))
  for thread in program.threads {
    if thread.state is :running or thread.deadline_ms is not none { return false }
    if thread.waits.any(wait => needs_no_holder(program, rendezvous, wait)) { return false }
  }

  true
}

// Whether a wait is already satisfied, or is for input or output. `rendezvous` says whether each
// channel has one.
pub fn needs_no_holder(program: Snapshot, rendezvous: [Bool], wait: Wait) -> Bool {
  proved require is_linked_wait(program, wait), rendezvous.size == program.channels.size

  match wait {
    :own(at) => program.locks[at].owner is none and program.locks[at].read_holds == 0
    :share(at) => program.locks[at].owner is none
    :share_after(_, _) => false
    :send(at) => {
      channel = program.channels[at]
      channel.buffered < channel.capacity or channel.receiving.ends == 0 or rendezvous[at]
    }
    :receive(at) => {
      channel = program.channels[at]
      channel.buffered > 0 or channel.sending.ends == 0 or rendezvous[at]
    }
    :join(at) => program.threads[at].state is :exited
    :io(_) => true
  }
}

proof fn noted_readers_wait(program: Snapshot) {
  require is_well_formed(program)
  claim every at, thread in program.threads, slot, wait in thread.waits {
    if wait is :share_after(_, _) { not is_satisfied(program, at, slot, wait) }
  } by {
    if wait is :share_after(_, nearest) {
      prove is_in_line(program.writers, nearest, program.writers[nearest].thread)
    }
  }
}
