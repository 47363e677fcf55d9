// These lines are under no knot's or loop's heading. wait_lines.tests has those that are.
import random
import ./crowds { crowded_world, threads_in_the_way }
import ./loading { with_decoded }
import ./reading_back { Names, names_in }
import ./wording { last_waits, worded_waits }
import ./worlds { Fiber, Pipe, World }

test "the reader that matters is named ahead of a crowd" {
  crowd = List.filled(5, Fiber { phase: :ready, holds: [:share(0)] })
  world = World { fibers: crowd + [Fiber { holds: [:share(0)], waits: [:own(0)] }] }
  expect last_waits(world) == ["to own lock accounts, read by #5, #0, #1 and 3 more"]
}

test "the writer that a reader is deadlocked with is named ahead of a crowd" {
  crowd = List.filled(4, Fiber { waits: [:own(0)], deadline_ms: 60_000 })
  knot = [Fiber { waits: [:own(0)] }, Fiber { holds: [:share(0)], waits: [:share(0)] }]
  expect last_waits(World { fibers: crowd + knot })
    == ["to read lock accounts, queued behind #0, #1, #4 and 2 more"]
}

test "a writer that's queued twice is named once" {
  fibers = [Fiber { waits: [:own(0), :own(0)] }, Fiber { waits: [:share(0)] }]
  expect last_waits(World { fibers }) == ["to read lock accounts, queued behind #0"]
}

test "a channel's exited holders are named after the stuck ones, and a lock's aren't" {
  holds: List<worlds.Aim> = [:send(0), :receive(1), :share(0)]
  stuck = each(
    Fiber { holds, waits: [:join(2)] },  // Deadlocked.
    Fiber { holds, waits: [:join(3)] },  // Behind.
    Fiber { holds, waits: [:own(1)] },   // Stranded.
  )

  fibers = [
    Fiber { phase: :ready, holds },
    Fiber { phase: :exited, holds: holds + [:own(1)] },
    stuck,
    Fiber { waits: [:join(3)] },
    Fiber { waits: [:receive(0), :send(1), :own(0)] },
  ]

  expect last_waits(World { fibers }) == [
    "to receive from channel requests (unbuffered), whose sending ends are with #2, #1 (exited) and #0",
    "to send on channel 0x7f0000000220 (unbuffered), whose receiving ends are with #2, #1 (exited) and #0",
    "to own lock accounts, read by #1 (exited), #2 and #0",
  ]
}

test "exited holders don't crowd the stuck ones out of a channel's line" {
  helpers = List.filled(4, Fiber { phase: :exited, holds: [:send(0)] })
  worker = Fiber { holds: [:send(0)], waits: [:join(5)] }
  expect last_waits(World { fibers: helpers + [worker, Fiber { waits: [:receive(0)] }] }) == [
    "to receive from channel requests (unbuffered), whose sending ends are with #4, #0 (exited), #1 (exited) and 2 more",
  ]
}

test "frozen threads are named where wakeable ones are" {
  holds: List<worlds.Aim> = [:send(0), :share(0)]
  idle = Fiber { holds, waits: [:receive(1), :own(0)] }
  fibers = List.filled(3, idle) + [
    Fiber { phase: :exited, holds },
    Fiber { holds, waits: [:own(0)] },
    Fiber { phase: each(worlds.Phase.ready, :exited) },
    Fiber { waits: [:receive(0), :share(0), :own(0)] },
  ]

  expect last_waits(World { fibers, channels: [Pipe {}, Pipe { unlisted_senders: 1 }] }) == [
    "to receive from channel requests (unbuffered), whose sending ends are with #4, #3 (exited), #0 and 2 more",
    "to read lock accounts, queued behind #0, #1, #4 and 1 more",
    "to own lock accounts, read by #3 (exited), #4, #0 and 2 more",
  ]
}

test "every line counts each thread once, and names none that might run in place of one that can't" (
  seed: u64,
) {
  var rng = random.new(seed)
  world = crowded_world(edit rng)
  queue = world.queue()
  lines = worded_waits(world)
  verdicts = with_decoded(world.memory(), (_, program) => diagnosis.diagnose(program).verdicts)
  for place, (id, _) in queue {
    in_the_way = threads_in_the_way(world, place)
    if in_the_way.is_empty() { continue }

    slot = queue[..place].count(((other, _)) => other == id)
    Names { named, size } = names_in(lines[id][slot])
    expect named.size == min(in_the_way.size, 3) and size == in_the_way.size
    expect Set.of(named).intersection(in_the_way).size == named.size

    if named.any(other => verdicts[other] is :wakeable) {
      expect in_the_way.all(other => named.has(other) or verdicts[other] is :wakeable)
    }
  }
}
