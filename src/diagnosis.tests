import random
import ./loading { with_decoded }
import ./spindle
import ./worlds { Fiber, Latch, Pipe, World }

fn diagnosis_of(world: World) -> Diagnosis {
  with_decoded(world.memory(), (_, program) => diagnose(program))
}

fn verdicts(fibers: List<Fiber>) -> List<Verdict> { diagnosis_of(World { fibers }).verdicts }

// Two threads that took two locks in opposite orders.
fn embrace() -> List<Fiber> {
  [Fiber { holds: [:own(0)], waits: [:own(1)] }, Fiber { holds: [:own(1)], waits: [:own(0)] }]
}

test "threads behind a deadlock are told from those that form it" {
  found = diagnosis_of(World {
    fibers: embrace() + [Fiber { waits: [:share(0)] }, Fiber { waits: [:join(2)] }],
  })

  expect found.verdicts == [:deadlocked(0), :deadlocked(0), :behind(0), :behind(0)]
  expect found.knots == [Knot { threads: [0, 1], held_up: 2 }]
}

test "any timeout breaks a cycle, however early or late it is" {
  var fibers = embrace()
  fibers[1].deadline_ms = each(u64(0), worlds.clock_ms, u64.max_value())
  expect verdicts(fibers) == [:wakeable, :wakeable]
}

test "one more wait that a running thread or the outside might end breaks a cycle" {
  var fibers = embrace() + [Fiber { phase: :ready, holds: [:send(0), :receive(1), :own(2)] }]
  fibers[1].waits.push(each(worlds.Aim.receive(0), :send(1), :own(2), :share(2), :join(2), :io(3)))
  expect verdicts(fibers) == [:wakeable, :wakeable, :running]
}

test "a thread can deadlock by itself" {
  aim = each(worlds.Aim.own(0), :share(0), :own(1), :join(0), :receive(0), :send(0))
  holds: List<worlds.Aim> = [:own(0), :share(1), :send(0), :receive(0)]
  expect verdicts([Fiber { holds, waits: [aim] }]) == [:deadlocked(0)]
}

test "a second read deadlocks only if a writer is queued ahead of it" {
  reader = Fiber { holds: [:share(0)], waits: [:share(0)] }
  writer = Fiber { waits: [:own(0)] }
  late_reader = Fiber { waits: [:share(0)] }
  expect verdicts([writer, reader, late_reader]) == [:deadlocked(0), :deadlocked(0), :behind(0)]
  expect verdicts([reader, writer, late_reader]) == [:wakeable; 3]
  expect verdicts([Fiber { ..writer, deadline_ms: 9 }, reader, late_reader]) == [:wakeable; 3]
}

test "a writer needs every reader, and a receiver needs just one sender" {
  helper = Fiber { phase: :on_processor, holds: [:share(0), :send(0)] }
  joiner = Fiber { holds: [:share(0), :send(0)], waits: [:join(0)] }
  expect verdicts([Fiber { waits: [:own(0)] }, joiner, helper])
    == [:deadlocked(0), :deadlocked(0), :running]
  expect verdicts([Fiber { waits: [:receive(0)] }, joiner, helper])
    == [:wakeable, :wakeable, :running]
}

test "a wait that's already satisfied isn't stuck" {
  both_ends = Fiber { holds: [:send(0), :receive(0)] }
  sender = Fiber { ..both_ends, waits: [:send(0)] }
  receiver = Fiber { ..both_ends, waits: [:receive(0)] }
  either = Fiber { ..both_ends, waits: [:send(0), :receive(0)] }
  expect verdicts([each(sender, either), each(receiver, either)]) == [:wakeable, :wakeable]
  expect verdicts([either]) == [:deadlocked(0)]
  expect verdicts([Fiber { waits: [each(worlds.Aim.own(0), :send(0), :receive(0))] }])
    == [:wakeable]

  half_full = [Pipe { buffered: 1, capacity: 2 }]
  expect diagnosis_of(World { fibers: [each(sender, receiver)], channels: half_full }).verdicts
    == [:wakeable]
}

test "a thread that was just woken is running, whatever waiters it still has" {
  var fibers = embrace()
  fibers[0].phase = :ready
  expect verdicts(fibers) == [:running, :wakeable]
}

test "what no thread lists might be in running hands, if any thread is running" {
  receiver = Fiber { holds: [:send(0), :receive(0)], waits: [:receive(0)] }
  var world = each(
    World { fibers: [receiver], channels: [Pipe { unlisted_senders: 1 }] },
    World { fibers: [Fiber { waits: [:send(0)] }], channels: [Pipe { unlisted_receivers: 1 }] },
    World { fibers: [Fiber { waits: [:own(0)] }], locks: [Latch { unlisted_readers: 1 }] },
  )

  expect diagnosis_of(world).verdicts == [:frozen]
  world.fibers.push(Fiber { phase: each(worlds.Phase.ready, :on_processor) })
  expect diagnosis_of(world).verdicts == [:wakeable, :running]
}

// Returns the verdict on a thread that waits for an unlisted reader of lock 2, beside these others.
fn verdict_beside(others: List<Fiber>, channel: Pipe) -> Verdict {
  world = World {
    fibers: [Fiber { waits: [:own(2)] }] + others,
    locks: [Latch {}, Latch { unlisted_readers: 1 }, Latch { unlisted_readers: 1 }],
    channels: [channel],
  }

  diagnosis_of(world).verdicts[0]
}

test "any wait that needs no holder ends a standstill" {
  open = Pipe { unlisted_senders: 1, unlisted_receivers: 1 }
  (aim, channel) = each(
    (worlds.Aim.io(3), open),
    (worlds.Aim.own(0), open),
    (worlds.Aim.share(1), open),
    (worlds.Aim.send(0), Pipe { ..open, capacity: 1 }),
    (worlds.Aim.send(0), Pipe { unlisted_senders: 1 }),
    (worlds.Aim.receive(0), Pipe { ..open, buffered: 1, capacity: 1 }),
    (worlds.Aim.receive(0), Pipe { unlisted_receivers: 1 }),
  )

  expect verdict_beside([Fiber { waits: [:join(0), aim] }], channel) == :wakeable
  expect verdict_beside([Fiber { waits: [:send(0)] }, Fiber { waits: [:receive(0)] }], open)
    == :wakeable
}

test "neither a reader behind a writer nor a thread that could only meet itself ends a standstill" {
  other = each(Fiber { waits: [:share(2)] }, Fiber { waits: [:send(0), :receive(0)] })
  expect verdict_beside([other], Pipe { unlisted_senders: 1, unlisted_receivers: 1 }) == :frozen
}

test "an exited thread strands those who wait for its lock, and frees those who join it" {
  fibers = [
    Fiber { phase: :exited },
    Fiber { phase: :exited, holds: [:own(0)] },
    Fiber { waits: [:own(0)] },
    Fiber { waits: [:join(1)] },
  ]

  found = diagnosis_of(World { fibers })
  expect found.verdicts == [:exited, :exited, :stranded(0), :wakeable]
  expect found.knots == [] and found.dead_ends == [DeadEnd { thread: 1, held_up: 1 }]
}

test "the knot that holds up the most comes first, and a shared waiter counts for each cause" {
  fibers = [
    Fiber { phase: :exited, holds: [:own(0)] },
    Fiber { waits: [:join(1)] },
    Fiber { waits: [:join(2)] },
    Fiber { waits: [:join(2)] },
    Fiber { waits: [:own(0), :join(1), :join(2)] },
  ]

  expect diagnosis_of(World { fibers }) == Diagnosis {
    verdicts: [:exited, :deadlocked(1), :deadlocked(0), :behind(0), :behind(none)],
    knots: [Knot { threads: [2], held_up: 2 }, Knot { threads: [1], held_up: 1 }],
    dead_ends: [DeadEnd { thread: 0, held_up: 1 }],
  }
}

// A wait on a channel, and the end that another thread needs in order to satisfy it.
fn each_direction() -> (worlds.Aim, worlds.Aim) {
  each((worlds.Aim.receive(0), worlds.Aim.send(0)), (worlds.Aim.send(0), worlds.Aim.receive(0)))
}

fn exited_with(held: worlds.Aim) -> Fiber { Fiber { phase: :exited, holds: [held] } }

test "an exited thread's end is no way out of a knot" {
  (wait, end) = each_direction()
  collector = Fiber { holds: [:own(0), wait], waits: [wait] }
  worker = Fiber { holds: [end], waits: [:own(0)] }
  request = Fiber { waits: [:own(0)] }
  expect diagnosis_of(World { fibers: [collector, worker, exited_with(end), request] })
    == Diagnosis {
      verdicts: [:deadlocked(0), :deadlocked(0), :exited, :behind(0)],
      knots: [Knot { threads: [0, 1], held_up: 1 }],
      dead_ends: [],
    }

  busy = Fiber { phase: :on_processor, holds: [end] }
  expect verdicts([collector, worker, exited_with(end), busy])
    == [:wakeable, :wakeable, :exited, :running]
}

test "an exited thread's end is no way out of a knot even if the only other is the waiter's own" {
  (wait, end) = each_direction()
  expect verdicts([Fiber { holds: [wait, end], waits: [wait] }, exited_with(end)])
    == [:deadlocked(0), :exited]
}

test "an exited thread's end isn't a second cause beside a knot" {
  fibers = [
    Fiber { holds: [:receive(0)], waits: [:join(0)] },
    exited_with(:receive(0)),
    Fiber { holds: [:send(0)], waits: [:send(0)] },
  ]

  found = diagnosis_of(World { fibers, channels: [Pipe { buffered: 2, capacity: 2 }] })
  expect found.verdicts == [:deadlocked(0), :exited, :behind(0)] and found.dead_ends == []
}

test "an exited thread's end isn't a second cause beside a holder that's stranded" {
  (wait, end) = each_direction()
  fibers = [
    Fiber { holds: [wait], waits: [wait] },
    Fiber { holds: [end], waits: [:own(0)] },
    exited_with(end),
    exited_with(:own(0)),
  ]

  found = diagnosis_of(World { fibers })
  expect found.verdicts == [:stranded(0), :stranded(0), :exited, :exited]
  expect found.dead_ends == [DeadEnd { thread: 3, held_up: 2 }]
}

test "if exited threads hold every end on a side, each is a cause" {
  (wait, end) = each_direction()
  fibers = [Fiber { holds: [wait], waits: [wait] }, exited_with(end), exited_with(end)]
  found = diagnosis_of(World { fibers })
  expect found.verdicts == [:stranded(none), :exited, :exited]
  expect found.dead_ends == [DeadEnd { thread: 1, held_up: 1 }, DeadEnd { thread: 2, held_up: 1 }]
}

test "a cycle with a way out through an exited thread's lock is stranded" {
  fibers = [Fiber { waits: [:join(1), :own(0)] }, Fiber { waits: [:join(0)] }, exited_with(:own(0))]
  found = diagnosis_of(World { fibers })
  expect found.verdicts == [:stranded(0), :stranded(0), :exited]
  expect found.dead_ends == [DeadEnd { thread: 2, held_up: 2 }]
}

// Runs random programs, dumps each, and checks the diagnosis against what the program goes on to
// do.
fn each_random_dump(check: fn(World, Diagnosis)) {
  for seed in 0..600 {
    var rng = random.new(u64(seed))
    for world in [
      spindle.random_world(edit rng),
      spindle.random_leaky_world(edit rng),
      spindle.random_quiet_world(edit rng),
    ] {
      check(world, diagnosis_of(world))
    }
  }
}

test "the stuck threads are just those that no amount of help wakes" {
  each_random_dump((world, found) => {
    expect found.verdicts.map(verdict => verdict.is_stuck()) == spindle.asleep_for_good(world)
  })
}

test "one more running thread makes the frozen threads wakeable, and changes nothing else" {
  each_random_dump((world, found) => {
    thawed =
      found.verdicts.map(verdict => if verdict is :frozen { Verdict.wakeable } else { verdict })
    expect diagnosis_of(World { ..world, fibers: world.fibers + [Fiber { phase: :ready }] })
      == Diagnosis { ..found, verdicts: thawed + [:running] }
  })
}

test "a stuck thread never wakes, whatever the others go on to do" {
  var rng = random.new(1)
  each_random_dump((world, found) => {
    var later = copy world
    for _ in 0..40 { spindle.step(edit later, edit rng) }
    for id, verdict in found.verdicts {
      if verdict.is_stuck() { expect later.fibers[id] == world.fibers[id] }
    }
  })
}

// Returns who would still never wake if the exited threads let go of everything, and these stuck
// threads were made to run.
fn asleep_after_rescue(
  world: World,
  is_rescued: fn(Verdict) -> Bool,
  found: Diagnosis,
) -> List<Bool> {
  var rescued = spindle.without_leaks(world)
  for id, verdict in found.verdicts {
    if verdict.is_stuck() and is_rescued(verdict) { spindle.wake(edit rescued, id) }
  }

  spindle.asleep_despite_help(rescued)
}

test "a knot outlasts everything else, and nothing outlasts the knots and the dead ends" {
  each_random_dump((world, found) => {
    for knot in 0..found.knots.size {
      expect asleep_after_rescue(world, verdict => verdict != :deadlocked(knot), found)
        == found.verdicts.map(verdict => verdict == :deadlocked(knot))
    }

    expect not asleep_after_rescue(world, verdict => verdict is :deadlocked(_), found).has(true)
  })
}

test "a thread with one cause wakes once that cause alone is put right" {
  each_random_dump((world, found) => {
    for at, verdict in found.verdicts {
      var mended = copy world
      match verdict {
        :behind(some(knot)) => for id in found.knots[knot].threads { spindle.wake(edit mended, id) }
        :stranded(some(dead_end)) => mended.fibers[found.dead_ends[dead_end].thread].holds.clear()
        else => continue
      }

      expect not spindle.asleep_despite_help(mended)[at]
    }
  })
}

test "knots and dead ends that hold up as many are in the dump's order" {
  each_random_dump((_, found) => {
    expect found.knots.map(knot => (-knot.held_up, knot.threads[0])).is_sorted()
    expect found.dead_ends.map(dead_end => (-dead_end.held_up, dead_end.thread)).is_sorted()
  })
}

fn knot_members(found: Diagnosis) -> List<List<u32>> {
  found.knots.map(knot => copy knot.threads).sorted()
}

test "the same threads form the same knots, whether or not exited threads let go" {
  each_random_dump((world, found) => {
    expect knot_members(found) == knot_members(diagnosis_of(spindle.without_leaks(world)))
  })
}

test "a stranded thread would wake if the exited threads let go, and any thread ran" {
  each_random_dump((world, found) => {
    is_still_asleep = spindle.asleep_despite_help(spindle.without_leaks(world))
    for id, verdict in found.verdicts {
      if verdict is :stranded(_) { expect not is_still_asleep[id] }
    }
  })
}

// Whether this is a channel's end, and a thread that hasn't exited holds one on the same side.
fn is_spare_end(world: World, held: worlds.Aim) -> Bool {
  held is :send(_) | :receive(_)
    and world.fibers.any(fiber => fiber.phase is not :exited and fiber.holds.has(held))
}

test "an exited thread's end changes nothing while another thread holds one on that side" {
  each_random_dump((world, found) => {
    var tidied = copy world
    for edit fiber in tidied.fibers {
      if fiber.phase is :exited { fiber.holds.retain(held => not is_spare_end(world, held)) }
    }

    expect found == diagnosis_of(tidied)
  })
}

test "an exited thread is a cause for those that wait for anything that it holds but a spare end" {
  each_random_dump((world, found) => {
    for id, fiber in world.fibers {
      if fiber.phase is not :exited { continue }
      blocked = fiber.holds.filter(held => not is_spare_end(world, held)).map(held => match held {
        :own(lock) | :share(lock) => worlds.Aim.own(lock)
        :send(channel) => :receive(channel)
        :receive(channel) => :send(channel)
        :join(_) | :io(_) => panic("that can't be held")
      })

      held_up = found.dead_ends.first_where(dead_end => dead_end.thread == id)?.held_up else 0
      var waiters = 0
      for at, verdict in found.verdicts {
        is_blocked = world.fibers[at].waits.any(wait => blocked.has(wait))
        if is_blocked and verdict is :behind(_) | :stranded(_) { waiters += 1 }
      }

      expect held_up >= waiters
    }
  })
}

test "the random programs reach every classification often" {
  var several_knots = 0, large_knots = 0, behind_one = 0, behind_several = 0
  var stranded = 0, wakeable = 0, frozen = 0
  each_random_dump((_, found) => {
    several_knots += Int(found.knots.size > 1)
    large_knots += Int(found.knots.any(knot => knot.threads.size > 2))
    behind_one += Int(found.verdicts.has(:behind(0)))
    behind_several += Int(found.verdicts.has(:behind(none)))
    stranded += Int(found.verdicts.has(:stranded(0)))
    wakeable += Int(found.verdicts.has(:wakeable))
    frozen += Int(found.verdicts.has(:frozen))
  })

  expect several_knots >= 40 and large_knots >= 40 and behind_one >= 40 and behind_several >= 40
  expect stranded >= 40 and wakeable >= 40 and frozen >= 40
}

test "the random programs reach knots on channels with leaked ends, and strandings by several" {
  var receives = 0, sends = 0, several = 0
  each_random_dump((world, found) => {
    several += Int(found.verdicts.has(:stranded(none)))
    leaked =
      world.fibers.filter(fiber => fiber.phase is :exited).flat_map(fiber => copy fiber.holds)
    for knot in diagnosis_of(spindle.without_leaks(world)).knots {
      waits = knot.threads.flat_map(id => copy world.fibers[id].waits)
      receives += Int(waits.any(wait => wait is :receive(at) and leaked.has(:send(at))))
      sends += Int(waits.any(wait => wait is :send(at) and leaked.has(:receive(at))))
    }
  })

  expect receives >= 10 and sends >= 10 and several >= 10
}
