// Works out which threads are delayed, and where their chains of waits end: in loops, or at heads.
//
// A loop is what would be a knot if the delayed threads had only their followed waits, and all the
// other sleepers were running. So loops are found as the knots of such a program.
must only panic explicitly

import ./blame
import ./blocking { depends_on, is_deadlock, waits_for }
import ./diagnosis { Verdict }
import ./events { has_rendezvous }
import ./knots
import ./positions { position }
import ./snapshot { Snapshot, Thread, Wait }
import ./stalling {
  are_verdicts_on, has_way_out, is_delayed_by, is_followed_wait, is_head, is_loop,
}
import ./standstill { needs_no_holder }
import ./wait_graph { Edge, Rule, WaitGraph, is_set, is_within }
import ./waking { has_exited, has_waker, is_satisfied, might_end, outsiders, stays_asleep }
import ./well_formed { is_linked_wait, is_well_formed }

part delays_proof

pub type Standing =
  | in_loop(leader: u32)  // The threads of one loop have the same leader.
  | delayed               // It's delayed, and outside all loops.
  | head                  // It isn't delayed, but delays a thread that's outside all loops.
  | apart

// In `graph`, a delayed thread's edges lead to the threads that delay it.
pub data Delays { standings: List<Standing>, graph: WaitGraph, supposed: ProofOnly<Snapshot> }

pub spec fn having(standings: [Standing], wanted: Standing) -> [Bool] {
  standings.map(standing => standing == wanted)
}

pub spec fn has_only_loops(program: Snapshot, verdicts: [Verdict], standings: [Standing]) -> Bool {
  every standing in standings {
    if standing is :in_loop(_) { is_loop(program, verdicts, having(standings, standing)) }
  }
}

pub spec fn has_every_loop(program: Snapshot, verdicts: [Verdict], standings: [Standing]) -> Bool {
  every group: List<Bool> {
    if is_loop(program, verdicts, group) { is_in_one_loop(standings, group) }
  }
}

pub spec fn is_in_one_loop(standings: [Standing], group: [Bool]) -> Bool {
  every a: Int, b: Int {
    if is_set(group, a) and is_set(group, b) {
      standings.get(a) is some(:in_loop(_)) and standings.get(a) == standings.get(b)
    }
  }
}

pub spec fn are_standings(program: Snapshot, verdicts: [Verdict], standings: [Standing]) -> Bool {
  has_only_loops(program, verdicts, standings)
    and has_every_loop(program, verdicts, standings)
    and (every at, standing in standings {
      (standing is :in_loop(_) | :delayed) == stalling.is_delayed(program, verdicts, at)
    })
    and every at, standing in standings {
      (standing is :head) == is_head(program, verdicts, having(standings, :delayed), at)
    }
}

pub fn find(program: Snapshot, verdicts: [Verdict]) -> Delays {
  proved require is_well_formed(program), are_verdicts_on(program, verdicts)
  claim are_standings(program, verdicts, result.standings), is_traced(program, verdicts, result)
  claim terminates

  is_delayed = flag_delayed(program, verdicts)
  supposed = suppose_followed(program, is_delayed)
  proof supposed_is_well_formed(program, verdicts, supposed)
  graph = events.graph_of(supposed)
  leaders = knots.find(graph, graph.cross_off())
  is_outside = List.filled_by(is_delayed.size, at => is_delayed[at] and leaders[at] is none)
  is_awaited = flag_awaited(graph, is_outside)
  standings = List.filled_by(is_delayed.size, at => if is_delayed[at] {
    if leaders[at] is some(leader) { Standing.in_loop(leader) } else { :delayed }
  } else {
    if is_awaited[at] { :head } else { :apart }
  })

  found = Delays { standings, graph, supposed: proof_only(supposed) }
  proof loops_are_right(program, verdicts, found, leaders)
  prove having(found.standings, :delayed) == is_outside
  proof heads_are_right(program, verdicts, found, is_outside, is_awaited)
  found
}

fn is_followed(wait: Wait) -> Bool {
  match wait {
    :own(_) | :share(_) | :share_after(_, _) | :send(_) | :join(_) => true
    :receive(_) | :io(_) => false
  }
}

fn flag_delayed(program: Snapshot, verdicts: [Verdict]) -> List<Bool> {
  proved require is_well_formed(program), verdicts.size == program.threads.size
  claim result.size == verdicts.size
  claim every at, flag in result { flag == stalling.is_delayed(program, verdicts, at) }

  rendezvous = program.channels.map(channel => has_rendezvous(channel))
  prove every at, thread in program.threads, slot, wait in thread.waits {
    rules_out_delay(program, rendezvous, wait)
      == (is_satisfied(program, at, slot, wait)
        or (is_followed_wait(wait) and might_end(program, at, slot, wait, [])))
  } by {
    if wait is :share_after(_, nearest) {
      prove well_formed.is_in_line(program.writers, nearest, program.writers[nearest].thread)
    }
  }

  List.filled_by(verdicts.size, at => {
    verdicts[at] is :wakeable
      and program.threads[at].waits.any(wait => is_followed(wait))
      and not program.threads[at].waits.any(wait => rules_out_delay(program, rendezvous, wait))
  })
}

// Whether a wait is already satisfied, or is a followed one that unlisted holders alone could end.
fn rules_out_delay(program: Snapshot, rendezvous: [Bool], wait: Wait) -> Bool {
  proved require is_linked_wait(program, wait), rendezvous.size == program.channels.size

  match wait {
    :own(at) => program.locks[at].owner is none and program.locks[at].readers.is_empty()
    :send(at) => needs_no_holder(program, rendezvous, wait)
      or program.channels[at].receiving.holders.size < program.channels[at].receiving.ends
    :share(_) | :share_after(_, _) | :receive(_) | :join(_) =>
      needs_no_holder(program, rendezvous, wait)
    :io(_) => false
  }
}

// Returns the program in which loops are knots.
fn suppose_followed(program: Snapshot, is_delayed: [Bool]) -> Snapshot {
  proved require is_delayed.size == program.threads.size

  Snapshot {
    threads: List.filled_by(
      program.threads.size,
      at => suppose_thread(program.threads[at], position(at), is_delayed[at]),
    ),
    locks: program.locks,
    writers: program.writers,
    channels: program.channels,
  }
}

// The locks' queues refer to waits by their slots, so one that isn't followed can't be dropped. It
// becomes a wait for the thread's own exit, which never ends and leads to no other thread.
fn suppose_thread(thread: Thread, at: u32, is_delayed: Bool) -> Thread {
  if not is_delayed {
    return Thread { ..thread, state: if thread.state is :exited { :exited } else { :running } }
  }

  waits = thread.waits.map(wait => if is_followed(wait) { wait } else { Wait.join(at) })
  Thread { ..thread, deadline_ms: none, waits }
}

// Flags these threads and the nodes that they lead to, going through no other thread. That's what
// the worklist crosses off if it starts with them, and the edges are turned around.
fn flag_awaited(graph: WaitGraph, is_waiting: [Bool]) -> List<Bool> {
  proved require wait_graph.is_usable(graph), is_waiting.size <= graph.rules.size
  claim events.are_awaited(graph, is_waiting, result)

  WaitGraph {
    rules: List.filled_by(graph.rules.size, node => {
      if node < is_waiting.size and is_waiting[node] { Rule.ready } else { :any_of }
    }),
    edges: graph.edges
      .filter(edge => edge.waiter >= is_waiting.size or is_waiting[edge.waiter])
      .map(edge => Edge { waiter: edge.needed, needed: edge.waiter }),
  }.cross_off()
}
