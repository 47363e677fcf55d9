// Gives every thread its one classification.
import ./blame { Cause }
import ./events
import ./knots
import ./snapshot { Snapshot }

// A position is in the Diagnosis's `knots` or `dead_ends`. It's none if the thread is held up by
// more than one thing.
pub type Verdict =
  | deadlocked(knot: Size)
  | behind(knot: Size?)        // It's stuck, and waits for at least one knot.
  | stranded(dead_end: Size?)  // It's stuck, and waits only for threads that have exited.
  | wakeable
  | running
  | exited

pub data Knot { threads: List<u32>, held_up: Int }

// A thread that exited while it held something that others wait for.
pub data DeadEnd { thread: u32, held_up: Int }

// The knots and dead ends that hold up the most threads come first.
pub data Diagnosis { verdicts: List<Verdict>, knots: List<Knot>, dead_ends: List<DeadEnd> }

pub type Class = deadlocked | behind | stranded | wakeable | running | exited

pub fn Verdict.class(self) -> Class {
  match self {
    :deadlocked(_) => :deadlocked
    :behind(_) => :behind
    :stranded(_) => :stranded
    :wakeable => :wakeable
    :running => :running
    :exited => :exited
  }
}

pub fn Verdict.is_stuck(self) -> Bool { self is :deadlocked(_) | :behind(_) | :stranded(_) }

pub fn diagnose(program: Snapshot) -> Diagnosis {
  waits = events.graph_of(program)
  is_live = waits.cross_off()

  // To the graph, an exited thread is a knot of one. Those go last, so that a thread that's held up
  // by both kinds has a real knot as its first cause.
  var roots = knots.find(waits, is_live)
  for edit root in roots { root.retain(node => node < program.threads.size) }
  roots.sort_by_int(root => Int(program.threads[root[0]].state is :exited))
  knot_count = roots.count(root => program.threads[root[0]].state is not :exited)
  blamed = blame.assign(waits, program.threads.size, is_live, roots)

  var found = Diagnosis { verdicts: [], knots: [], dead_ends: [] }
  var position = List.filled(roots.size, Size(0))
  var knot_of = List.filled<Size?>(program.threads.size, none)
  for root in List.filled_by(roots.size, at => at).sorted_by(at => -blamed.held_up[at]) {
    held_up = blamed.held_up[root]
    if root < knot_count {
      position[root] = found.knots.size
      for thread in roots[root] { knot_of[thread] = found.knots.size }
      found.knots.push(Knot { threads: roots[root], held_up })
    } else if held_up > 0 {
      position[root] = found.dead_ends.size
      found.dead_ends.push(DeadEnd { thread: roots[root][0], held_up })
    }
  }

  for at, thread in program.threads {
    found.verdicts.push(match thread.state {
      :running => :running
      :exited => :exited
      :asleep if is_live[at] => :wakeable
      :asleep => stuck_verdict(knot_of[at], blamed.causes[at], position, knot_count)
    })
  }

  found
}

fn stuck_verdict(own_knot: Size?, cause: Cause?, position: [Size], knot_count: Int) -> Verdict {
  if own_knot is some(knot) { return :deadlocked(knot) }

  Cause { knot, is_only } = cause else panic("a stuck thread is in a knot or behind one")
  only: Size? = if is_only { position[knot] } else { none }
  if knot < knot_count { :behind(only) } else { :stranded(only) }
}
