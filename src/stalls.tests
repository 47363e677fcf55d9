import random
import ./loading { with_decoded }
import ./slow_stalls
import ./spindle
import ./worlds { Fiber, World }

fn examine(world: World) -> (List<Verdict>, Stalls) {
  with_decoded(world.memory(), (_, program) => {
    verdicts = diagnosis.diagnose(program).verdicts
    (verdicts, find(program, verdicts))
  })
}

test "heads of one kind and stack are one stall, which counts each thread once" {
  worker = Fiber { holds: [:receive(0)], waits: [:io(3)] }
  fibers = [
    Fiber { ..worker, stack: [0x1100] },
    Fiber { holds: [:receive(0)], phase: :ready },
    worker,
    worker,
    Fiber { waits: [:io(3)] },
    Fiber { waits: [:send(0)] },
    Fiber { waits: [:join(1)] },
  ]

  expect examine(World { fibers }).1 == Stalls {
    roles: [:member(2), :member(0), :member(1), :member(1), :apart, :delayed(none), :delayed(0)],
    stalls: [
      Stall { kind: :heads(:running), threads: [1], delayed: 2 },
      Stall { kind: :heads(:wakeable), threads: [2, 3], delayed: 1 },
      Stall { kind: :heads(:wakeable), threads: [0], delayed: 1 },
    ],
  }
}

test "a count stops at a loop, and at a thread that isn't delayed" {
  fibers = [
    Fiber { holds: [:share(0)], phase: :ready },
    Fiber { holds: [:share(0)], waits: [:own(0)], deadline_ms: 1 },
    Fiber { waits: [:join(1)] },
    Fiber { waits: [:join(0)] },
    Fiber { waits: [:join(0)], phase: :ready },
    Fiber { waits: [:join(0), :own(1)] },
    Fiber { waits: [:join(5)] },
  ]

  expect examine(World { fibers }).1 == Stalls {
    roles: [:member(0), :member(1), :delayed(1), :delayed(0), :apart, :member(2), :delayed(2)],
    stalls: [
      Stall { kind: :heads(:running), threads: [0], delayed: 1 },
      Stall { kind: :loop, threads: [1], delayed: 1 },
      Stall { kind: :heads(:wakeable), threads: [5], delayed: 1 },
    ],
  }
}

test "random programs have the stalls that the slow model finds, and reach every case often" {
  var head_kinds = List<HeadKind>()
  var large_loops = 0, pools = 0, several_loops = 0, delayed_by_several = 0, no_stalls = 0
  for seed in 0..3000 {
    var rng = random.new(u64(seed))
    world = spindle.random_slow_world(edit rng)
    (verdicts, found) = examine(world)
    expect found == slow_stalls.stalls_of(world, verdicts)

    for stall in found.stalls {
      match stall.kind {
        :heads(kind) => head_kinds.push(kind)
        :loop => large_loops += Int(stall.threads.size > 2)
      }

      pools += Int(stall.kind is :heads(_) and stall.threads.size > 1)
    }

    several_loops += Int(found.stalls.count(stall => stall.kind is :loop) > 1)
    delayed_by_several += Int(found.roles.has(:delayed(none)))
    no_stalls += Int(found.stalls.is_empty())
  }

  expect HeadKind.all.filter(kind => head_kinds.count(other => other == kind) < 40) == []
  expect large_loops >= 40 and pools >= 40 and several_loops >= 40
  expect delayed_by_several >= 40 and no_stalls >= 40
}
