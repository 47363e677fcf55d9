// Works out which threads are delayed, and where their chains of waits end: in loops, or at heads.
//
// A loop is what would be a knot if the delayed threads had only their followed waits, and all the
// other sleepers were running. So loops are found as the knots of such a program.
must only panic explicitly

import ./chains { chain_end }
import ./diagnosis { Verdict }
import ./events { has_rendezvous }
import ./knots
import ./positions { position, too_large }
import ./snapshot { Snapshot, Thread, Wait }
import ./standstill { needs_no_holder }
import ./wait_graph { Edge, Rule, WaitGraph }

pub type Standing =
  | in_loop(leader: u32)  // The threads of one loop have the same leader.
  | delayed               // It's delayed, and outside all loops.
  | head                  // It isn't delayed, but delays a thread that's outside all loops.
  | apart

// In `waits`, a delayed thread's edges lead to the threads that delay it.
pub data Delays { standings: List<Standing>, waits: WaitGraph }

pub fn find(program: Snapshot, verdicts: [Verdict]) -> Delays {
  is_delayed = flag_delayed(program, verdicts)
  waits = events.graph_of(suppose_followed(program, is_delayed))
  if max(waits.rules.size, waits.edges.size) >= chain_end { too_large() }
  leaders = knots.find(waits, waits.cross_off())
  is_awaited = flag_awaited(
    waits,
    List.filled_by(is_delayed.size, at => is_delayed[at] and leaders[at] is none),
  )
  standings = List.filled_by(is_delayed.size, at => if is_delayed[at] {
    if leaders[at] is some(leader) { Standing.in_loop(leader) } else { :delayed }
  } else {
    if is_awaited[at] { :head } else { :apart }
  })

  Delays { standings, waits }
}

fn is_followed(wait: Wait) -> Bool {
  match wait {
    :own(_) | :share(_) | :share_after(_, _) | :send(_) | :join(_) => true
    :receive(_) | :io(_) => false
  }
}

fn flag_delayed(program: Snapshot, verdicts: [Verdict]) -> List<Bool> {
  rendezvous = program.channels.map(channel => has_rendezvous(channel))
  List.filled_by(verdicts.size, at => {
    verdicts[at] is :wakeable
      and program.threads[at].waits.any(wait => is_followed(wait))
      and not program.threads[at].waits.any(wait => rules_out_delay(program, rendezvous, wait))
  })
}

// Whether a wait is already satisfied, or is a followed one that unlisted holders alone could end.
fn rules_out_delay(program: Snapshot, rendezvous: [Bool], wait: Wait) -> Bool {
  match wait {
    :own(at) => program.locks[at].owner is none and program.locks[at].readers.is_empty()
    :send(at) => needs_no_holder(program, rendezvous, wait)
      or program.channels[at].receiving.holders.size < program.channels[at].receiving.ends
    :share(_) | :share_after(_, _) | :receive(_) | :join(_) =>
      needs_no_holder(program, rendezvous, wait)
    :io(_) => false
  }
}

// Returns the program in which loops are knots.
fn suppose_followed(program: Snapshot, is_delayed: [Bool]) -> Snapshot {
  Snapshot {
    threads: List.filled_by(
      program.threads.size,
      at => suppose_thread(program.threads[at], position(at), is_delayed[at]),
    ),
    locks: program.locks,
    writers: program.writers,
    channels: program.channels,
  }
}

// The locks' queues refer to waits by their slots, so one that isn't followed can't be dropped. It
// becomes a wait for the thread's own exit, which never ends and leads to no other thread.
fn suppose_thread(thread: Thread, at: u32, is_delayed: Bool) -> Thread {
  if not is_delayed {
    return Thread { ..thread, state: if thread.state is :exited { :exited } else { :running } }
  }

  waits = thread.waits.map(wait => if is_followed(wait) { wait } else { Wait.join(at) })
  Thread { ..thread, deadline_ms: none, waits }
}

// Flags these threads and the nodes that they lead to, going through no other thread. That's what
// the worklist crosses off if it starts with them, and the edges are turned around.
fn flag_awaited(waits: WaitGraph, is_waiting: [Bool]) -> List<Bool> {
  WaitGraph {
    rules: List.filled_by(waits.rules.size, node => {
      if node < is_waiting.size and is_waiting[node] { Rule.ready } else { :any_of }
    }),
    edges: waits.edges
      .filter(edge => edge.waiter >= is_waiting.size or is_waiting[edge.waiter])
      .map(edge => Edge { waiter: edge.needed, needed: edge.waiter }),
  }.cross_off()
}
