// Gives every thread its one classification.
must only panic explicitly

import ./blame { Blame, Cause }
import ./blocking { is_deadlock, leads_to, spreads_to, waits_for }
import ./events
import ./knots
import ./positions { max_list_size }
import ./rankings { Ranking }
import ./roots { Roots }
import ./snapshot { Snapshot }
import ./standstill
import ./wait_graph { WaitGraph, is_set, is_within, negated }
import ./waking {
  Leaks, can_wake_first, has_unlisted_holder, has_waker, is_at_standstill, never_wakes,
  stays_asleep,
}
import ./well_formed { is_well_formed }

part diagnosis_proof

// A position is in the Diagnosis's `knots` or `dead_ends`. It's none if the thread is held up by
// more than one thing.
pub type Verdict =
  | deadlocked(knot: Size)
  | behind(knot: Size?)        // It's stuck, and waits for at least one knot.
  | stranded(dead_end: Size?)  // It's stuck, and waits only for threads that have exited.
  | frozen                     // It's stuck, but only because no thread can run.
  | wakeable
  | running
  | exited

pub data Knot { threads: List<u32>, held_up: Int }

// A thread that exited while it held something that others wait for.
pub data DeadEnd { thread: u32, held_up: Int }

// The knots and dead ends that hold up the most threads come first.
pub data Diagnosis { verdicts: List<Verdict>, knots: List<Knot>, dead_ends: List<DeadEnd> }

pub type Class = deadlocked | behind | stranded | frozen | wakeable | running | exited

pub fn Verdict.class(self) -> Class {
  match self {
    :deadlocked(_) => :deadlocked
    :behind(_) => :behind
    :stranded(_) => :stranded
    :frozen => :frozen
    :wakeable => :wakeable
    :running => :running
    :exited => :exited
  }
}

pub fn Verdict.is_stuck(self) -> Bool {
  self is :deadlocked(_) | :behind(_) | :stranded(_) | :frozen
}

pub spec fn might_run(verdicts: [Verdict]) -> [Bool] {
  verdicts.map(verdict => verdict is :running | :wakeable)
}

pub spec fn stuck(found: Diagnosis) -> [Bool] { found.verdicts.map(verdict => verdict.is_stuck()) }

// A thread is *blocked* if it's stuck, and not just frozen.
pub spec fn blocked(found: Diagnosis) -> [Bool] {
  found.verdicts.map(verdict => verdict is :deadlocked(_) | :behind(_) | :stranded(_))
}

pub spec fn is_in_knot(verdict: Verdict, knot: Int) -> Bool {
  verdict is :deadlocked(own) and own == knot
}

pub spec fn members(found: Diagnosis, knot: Int) -> [Bool] {
  found.verdicts.map(verdict => is_in_knot(verdict, knot))
}

// Each knot lists just the threads that are called deadlocked in it, once each, and isn't empty.
pub spec fn lists_its_knots(found: Diagnosis) -> Bool {
  (every knot in found.knots { knot.threads.size > 0 })
    and (every at, knot in found.knots, j, thread in knot.threads {
      is_set(members(found, at), thread) and every i in 0..j { knot.threads[i] < thread }
    })
    and every thread, verdict in found.verdicts {
      if verdict is :deadlocked(at) {
        at < found.knots.size and any listed in found.knots[at].threads { listed == thread }
      }
    }
}

pub spec fn has_only_deadlocks(program: Snapshot, found: Diagnosis) -> Bool {
  every knot in 0..found.knots.size { is_deadlock(program, members(found, knot)) }
}

pub spec fn has_every_deadlock(program: Snapshot, found: Diagnosis) -> Bool {
  every group: List<Bool> {
    if is_deadlock(program, group) { is_in_one_knot(found, group) }
  }
}

pub spec fn is_in_one_knot(found: Diagnosis, group: [Bool]) -> Bool {
  every a: Int, b: Int {
    if is_set(group, a) and is_set(group, b) {
      found.verdicts.get(a) is some(:deadlocked(_))
        and found.verdicts.get(a) == found.verdicts.get(b)
    }
  }
}

// What a thread can be held up by: one of the knots, or a thread that has exited.
pub type Culprit = knot(Size) | exited(u32)

pub spec fn threads_of(found: Diagnosis, culprit: Culprit) -> [Bool] {
  match culprit {
    :knot(knot) => members(found, knot)
    :exited(thread) =>
      range_list(0, found.verdicts.size).map(at => at == thread and found.verdicts[at] is :exited)
  }
}

// The blocked threads outside all knots.
pub spec fn waiting(found: Diagnosis) -> [Bool] {
  found.verdicts.map(verdict => verdict is :behind(_) | :stranded(_))
}

pub spec fn holds_up(program: Snapshot, found: Diagnosis, culprit: Culprit, thread: Int) -> Bool {
  leads_to(program, waiting(found), thread, threads_of(found, culprit))
}

pub spec fn is_behind_a_knot(program: Snapshot, found: Diagnosis, thread: Int) -> Bool {
  any knot: Size { holds_up(program, found, :knot(knot), thread) }
}

pub spec fn is_only_culprit(
  program: Snapshot,
  found: Diagnosis,
  culprit: Culprit,
  thread: Int,
) -> Bool {
  holds_up(program, found, culprit, thread) and every other: Culprit {
    other == culprit or not holds_up(program, found, other, thread)
  }
}

pub spec fn has_several_culprits(program: Snapshot, found: Diagnosis, thread: Int) -> Bool {
  any a: Culprit, b: Culprit {
    a != b and holds_up(program, found, a, thread) and holds_up(program, found, b, thread)
  }
}

pub spec fn has_right_cause(program: Snapshot, found: Diagnosis, thread: Int) -> Bool {
  verdict = found.verdicts.get(thread) else return false
  match verdict {
    :behind(some(knot)) => is_only_culprit(program, found, :knot(knot), thread)
    :behind(none) =>
      is_behind_a_knot(program, found, thread) and has_several_culprits(program, found, thread)
    :stranded(some(at)) => found.dead_ends.get(at) is some(dead_end)
      and is_only_culprit(program, found, :exited(dead_end.thread), thread)
    :stranded(none) =>
      not is_behind_a_knot(program, found, thread) and has_several_culprits(program, found, thread)
    :deadlocked(_) | :frozen | :wakeable | :running | :exited => true
  }
}

pub spec fn held_up_count(program: Snapshot, found: Diagnosis, culprit: Culprit) -> Int {
  range_list(0, found.verdicts.size).count(thread => holds_up(program, found, culprit, thread))
}

// Each count is exact, and the dead ends are the exited threads that hold up any, once each.
pub spec fn has_right_counts(program: Snapshot, found: Diagnosis) -> Bool {
  (every at, knot in found.knots { knot.held_up == held_up_count(program, found, :knot(at)) })
    and (every at, dead_end in found.dead_ends {
      dead_end.held_up == held_up_count(program, found, :exited(dead_end.thread))
        and dead_end.held_up > 0
        and every earlier in 0..at { found.dead_ends[earlier].thread != dead_end.thread }
    })
    and every thread: u32 {
      if found.verdicts.get(thread) == :exited
          and held_up_count(program, found, :exited(thread)) > 0 {
        any dead_end in found.dead_ends { dead_end.thread == thread }
      }
    }
}

pub fn diagnose(program: Snapshot) -> Diagnosis {
  proved require is_well_formed(program)

  // Every thread gets exactly one classification, which agrees with its state.
  claim result.verdicts.size == program.threads.size
  claim every at, thread in program.threads {
    (result.verdicts[at] is :running) == (thread.state is :running)
      and (result.verdicts[at] is :exited) == (thread.state is :exited)
  }

  // A sleeping thread isn't called stuck if it has a timeout, or can be the first to wake in
  // another way.
  claim every at, thread in program.threads {
    if thread.state is :asleep and thread.deadline_ms is not none {
      result.verdicts[at] is :wakeable
    }
  }

  claim every at, verdict in result.verdicts {
    if can_wake_first(program, at) { verdict is :wakeable }
  }

  // Nor is it if one of its waits might be ended by the threads that are called running or
  // wakeable, or by an unlisted holder. A standstill has only the last, and then it's frozen.
  claim every at, thread in program.threads {
    if thread.state is :asleep and has_waker(program, at, might_run(result.verdicts)) {
      result.verdicts[at] == if is_at_standstill(program) { :frozen } else { :wakeable }
    }
  }

  // If no thread can be the first to wake, none is called wakeable.
  claim if is_at_standstill(program) {
    every verdict in result.verdicts { verdict is not :wakeable }
  }

  // None is called frozen if any is running or can be the first to wake, or if every holder is
  // known.
  claim every verdict in result.verdicts {
    if verdict is :frozen { is_at_standstill(program) and has_unlisted_holder(program) }
  }

  // The stuck threads are exactly those that nothing could wake but one another.
  claim never_wakes(program, stuck(result))
  claim every group: List<Bool> {
    if never_wakes(program, group) { is_within(group, stuck(result)) }
  }

  // Those that aren't frozen are exactly those that the unlisted holders couldn't wake either.
  claim stays_asleep(program, blocked(result), :kept)
  claim every group: List<Bool> {
    if stays_asleep(program, group, :kept) { is_within(group, blocked(result)) }
  }

  // The knots are exactly the largest deadlocks.
  claim lists_its_knots(result),
    has_only_deadlocks(program, result),
    has_every_deadlock(program, result)

  // Each other blocked thread is behind a knot if it waits for one, and stranded if not. Its cause
  // is named if it has just one.
  claim every at in 0..result.verdicts.size { has_right_cause(program, result, at) }

  // No thread is called stranded that would stay asleep if the exited threads let go.
  claim every at, verdict in result.verdicts, group: List<Bool> {
    if stays_asleep(program, group, :let_go) and is_set(group, at) {
      verdict is :deadlocked(_) | :behind(_)
    }
  }

  // Each count is exact, and the largest come first.
  claim has_right_counts(program, result)
  claim every j, knot in result.knots, i in 0..j { result.knots[i].held_up >= knot.held_up }

  claim terminates

  graph = events.graph_of(program)
  is_live = graph.cross_off()
  causes = find_causes(program, graph, is_live)
  proof stuck_threads_have_causes(program, graph, is_live, causes)
  is_still = standstill.is_reached(program)
  verdicts = List.filled_by(program.threads.size, at => match program.threads[at].state {
    :running => Verdict.running
    :exited => :exited
    :asleep if is_live[at] => if is_still { :frozen } else { :wakeable }
    :asleep => causes.verdict(at)
  })

  found = Diagnosis {
    verdicts,
    knots: causes.knots.order.map(at => Knot {
      threads: causes.roots.knots[at],
      held_up: causes.blamed.held_up[causes.roots.number_of(:knot(at))],
    }),
    dead_ends: causes.dead_ends.order.map(at => DeadEnd {
      thread: causes.roots.exited[at],
      held_up: causes.blamed.held_up[causes.roots.number_of(:exited(at))],
    }),
  }

  proof wakers_are_heeded(program, graph, is_live, causes, found)
  proof blocked_is_right(program, graph, is_live, causes, found)
  proof frozen_is_right(program, graph, is_live, causes, found)
  proof knots_are_right(program, graph, is_live, causes, found)
  proof causes_are_right(program, graph, is_live, causes, found)
  proof counts_are_right(program, graph, is_live, causes, found)
  found
}

// Flags the threads that `diagnose` calls stuck. It takes linear time, which telling their knots
// apart and counting behind them may not.
pub fn flag_stuck(program: Snapshot) -> List<Bool> {
  proved require is_well_formed(program)
  claim result.size == program.threads.size, never_wakes(program, result)
  claim every group: List<Bool> {
    if never_wakes(program, group) { is_within(group, result) }
  }

  claim terminates

  if standstill.is_reached(program) {
    return program.threads.map(thread => thread.state is :asleep)
  }

  graph = events.graph_of(program)
  is_live = graph.cross_off()
  is_stuck = List.filled_by(
    program.threads.size,
    at => program.threads[at].state is :asleep and not is_live[at],
  )

  proof stuck_threads_stay_asleep(program, graph, is_live, is_stuck)
  prove every group: List<Bool> {
    if stays_asleep(program, group, :kept) { is_within(group, is_stuck) }
  } by {
    held_threads_are_stuck(program, graph, is_live, group, :kept)
  }

  is_stuck
}

// What the stuck threads are stuck on.
type Causes {
  roots: Roots,
  blamed: Blame,
  knots: Ranking,
  dead_ends: Ranking,
  leaders: ProofOnly<List<u32?>>,
}

fn find_causes(program: Snapshot, graph: WaitGraph, is_live: [Bool]) -> Causes {
  proved require events.describes(program, graph),
    wait_graph.is_usable(graph),
    wait_graph.are_live(graph, is_live)
  claim are_worked_out(program, graph, is_live, result)

  leaders = knots.find(graph, is_live)
  found = roots.of(program.threads, leaders)
  knot_count = found.knots.size
  blamed = blame.assign(graph, is_live, found.root_of, knot_count + found.exited.size)
  Causes {
    knots: rankings.rank(blamed.held_up[..knot_count], least: 0),
    dead_ends: rankings.rank(blamed.held_up[knot_count..], least: 1),
    roots: found,
    blamed,
    leaders: proof_only(leaders),
  }
}

// Classifies a thread that's asleep and stuck.
fn Causes.verdict(self, thread: Int) -> Verdict {
  proved require has_cause(self, thread)
  claim never panics
  claim is_verdict(self, thread, result)

  if @roots.root_of[thread] is some(knot) { return :deadlocked(@knots.place[knot]) }

  cause = @blamed.causes[thread] else panic("a stuck thread is in a knot or behind a root")
  match @roots.numbered(cause.root) {
    :knot(at) => :behind(if cause.is_only { @knots.place[at] } else { none })
    :exited(at) => :stranded(if cause.is_only { @dead_ends.place[at] } else { none })
  }
}
