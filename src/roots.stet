// Numbers the diagnosis's roots, which are what a stuck thread can be stuck on: the knots, and then
// the exited threads. So a thread that's held up by both kinds has a knot as its first cause.
must only panic explicitly

import ./positions { position }
import ./snapshot { Thread }

pub data Roots {
  knots: List<List<u32>>,  // The threads of each, and the knots in order of their first threads.
  exited: List<u32>,
  root_of: List<u32?>,  // For each thread.
}

// A position is in the Roots' `knots` or `exited`.
pub type Root = knot(Size) | exited(Size)

pub fn Roots.numbered(self, number: Size) -> Root {
  if number < @knots.size { :knot(number) } else { :exited(number - @knots.size) }
}

pub fn Roots.number_of(self, root: Root) -> Int {
  match root {
    :knot(at) => at
    :exited(at) => @knots.size + at
  }
}

pub spec fn is_root(roots: Roots, thread: Int, root: Int) -> Bool {
  roots.root_of.get(thread) is some(some(own)) and own == root
}

// Each knot lists just its own threads, once each and in order, and has at least one.
pub spec fn lists_knots(roots: Roots) -> Bool {
  (every threads in roots.knots { threads.size > 0 })
    and (every knot, threads in roots.knots, j, thread in threads {
      is_root(roots, thread, knot) and every i in 0..j { threads[i] < thread }
    })
    and every thread, each in roots.root_of {
      if each is some(root) and root < roots.knots.size {
        any listed in roots.knots[root] { listed == thread }
      }
    }
}

pub spec fn are_roots(roots: Roots, threads: [Thread], leaders: [u32?]) -> Bool {
  roots.root_of.size == threads.size <= leaders.size
    and lists_knots(roots)
    and (every at, thread in roots.exited { is_root(roots, thread, roots.knots.size + at) })
    and (every at, thread in threads {
      if roots.root_of[at] is some(root) {
        if thread.state is :exited {
          roots.exited.get(root - roots.knots.size) is some(listed) and listed == at
        } else {
          thread.state is :asleep and leaders[at] is not none and root < roots.knots.size
        }
      } else {
        thread.state is :running or (thread.state is :asleep and leaders[at] is none)
      }
    })
    and every a, first in threads, b, second in threads {
      if first.state is :asleep and second.state is :asleep {
        (roots.root_of[a] == roots.root_of[b]) == (leaders[a] == leaders[b])
      }
    }
}

// `leaders` is what `knots.find` returned.
pub fn of(threads: [Thread], leaders: [u32?]) -> Roots {
  proved require threads.size <= leaders.size,
    every each in leaders { each is not some(leader) or leader < leaders.size }
  claim are_roots(result, threads, leaders)

  var roots = Roots { knots: [], exited: [], root_of: List.filled<u32?>(threads.size, none) }
  var knot_led_by = List.filled<u32?>(leaders.size, none)
  for at, thread in threads {
    invariant lists_knots(roots)
    invariant every a, knot in knot_led_by {
      knot is not some(own)
        or (own < roots.knots.size and every b in 0..a { knot_led_by[b] != knot })
    }

    invariant every other, root in roots.root_of {
      if other < at and threads[other].state is :asleep and leaders[other] is some(leader) {
        leader < leaders.size and root is not none and root == knot_led_by[leader]
      } else {
        root is none
      }
    }

    leader = leaders[at] else continue
    if thread.state is not :asleep { continue }
    if knot_led_by[leader] is some(knot) {
      roots.knots[knot].push(position(at))
    } else {
      knot_led_by[leader] = position(roots.knots.size)
      roots.knots.push([position(at)])
    }

    roots.root_of[at] = knot_led_by[leader]
  }

  for at, thread in threads {
    if thread.state is :exited {
      roots.root_of[at] = position(roots.knots.size + roots.exited.size)
      roots.exited.push(position(at))
    }
  }

  roots
}
