import random
import ./loading { with_decoded }
import ./spindle
import ./worlds { Aim, Fiber, Latch, Pipe, World }

// Returns a letter for each thread: `d` if it's delayed outside all loops, `h` for a head, `-` if
// it's apart, and a digit for each loop, in the order of their first threads.
fn standings_in(world: World) -> Text {
  found = with_decoded(world.memory(), (_, program) => {
    find(program, diagnosis.diagnose(program).verdicts).standings
  })

  var loops = Map<u32, Int>(), letters = ""
  for standing in found {
    match standing {
      :in_loop(leader) => letters.add_int(loops.get_or_insert(leader, loops.size + 1))
      :delayed => letters.add("d")
      :head => letters.add("h")
      :apart => letters.add("-")
    }
  }

  letters
}

fn standings(fibers: List<Fiber>) -> Text { standings_in(World { fibers }) }

fn holder() -> Fiber {
  Fiber { phase: :ready, holds: [:own(0), :receive(0), :send(1)] }
}

test "locks, sends and joins are followed, whatever the timeout or the other waits" {
  followed = each(Aim.own(0), :share(0), :send(0), :join(0))
  waiter = each(
    Fiber { waits: [followed] },
    Fiber { waits: [followed], deadline_ms: 1 },
    Fiber { waits: [:io(3), followed, :receive(1)] },
  )

  expect standings([holder(), waiter]) == "hd"
}

test "receives aren't followed" {
  expect standings([holder(), Fiber { waits: [:receive(1)] }]) == "--"
  expect standings([holder(), Fiber { waits: [:receive(1)] }, Fiber { waits: [:join(1)] }]) == "-hd"
}

test "only a wakeable thread is delayed" {
  expect standings([holder(), Fiber { phase: :ready, waits: [:own(0)] }]) == "--"
  expect standings([Fiber { ..holder(), phase: :exited }, Fiber { waits: [:own(0)] }]) == "--"
}

test "a thread with any wait that's already satisfied isn't delayed" {
  satisfied = each(Aim.own(1), :share(1), :send(2), :receive(2), :join(2))
  expect standings([holder(), Fiber { waits: [:own(0), satisfied] }, Fiber { phase: :exited }])
    == "---"
}

test "a thread isn't delayed if unlisted holders alone could end one of its followed waits" {
  (other, expected) = each((Aim.own(1), "--"), (Aim.send(0), "--"), (Aim.receive(1), "hd"))
  expect standings_in(World {
    fibers: [holder(), Fiber { waits: [:own(0), other] }],
    locks: [Latch {}, Latch { unlisted_readers: 1 }],
    channels: [Pipe { unlisted_receivers: 1 }, Pipe { unlisted_senders: 1 }],
  }) == expected
}

test "unlisted readers don't excuse a listed one, or a writer that's queued ahead" {
  fibers = [Fiber { phase: :ready }, Fiber { waits: [:own(0)] }, Fiber { waits: [:share(0)] }]
  var world = World { fibers, locks: [Latch { unlisted_readers: 1 }] }
  expect standings_in(world) == "-hd"
  world.fibers[0].holds.push(:share(0))
  expect standings_in(world) == "hdd"
}

test "an exited thread's end counts only if exited threads hold every end on that side" {
  sender = Fiber { waits: [:send(0)], deadline_ms: 1 }
  exited = Fiber { phase: :exited, holds: [:receive(0)] }
  expect standings([sender, exited, exited]) == "dhh"
  expect standings([sender, exited, holder()]) == "d-h"
}

// Two threads that took two locks in opposite orders. One of them has a timeout.
fn embrace() -> List<Fiber> {
  [
    Fiber { holds: [:own(1)], waits: [:own(2)], deadline_ms: 1 },
    Fiber { holds: [:own(2)], waits: [:own(1)] },
  ]
}

test "a cycle that only a timeout, a receive, or input or output could break is a loop" {
  var fibers = embrace() + [holder(), Fiber { waits: [:join(1)] }]
  expect standings(fibers) == "11-d"
  fibers[0].deadline_ms = none
  fibers[0].waits.push(each(Aim.receive(1), :io(3)))
  expect standings(fibers) == "11-d"
}

test "a cycle with a followed way out isn't a loop, even if that's through an exited thread" {
  var fibers = embrace() + [Fiber { ..holder(), phase: each(worlds.Phase.ready, :exited) }]
  fibers[1].waits.push(each(Aim.own(0), :share(0), :send(0)))
  expect standings(fibers) == "ddh"
}

test "a thread that only delays a loop isn't a head" {
  upgrader = Fiber { holds: [:share(0)], waits: [:own(0)], deadline_ms: 1 }
  reader = Fiber { phase: :ready, holds: [:share(0)] }
  expect standings([upgrader, reader]) == "1-"
  expect standings([upgrader, reader, Fiber { waits: [:own(0)] }]) == "1hd"
}

test "a cycle behind a loop is a loop too only if it would outlast it" {
  outlasts = Fiber { holds: [:share(0)], waits: [:own(0)], deadline_ms: 1 }
  var fibers = embrace() + [outlasts, Fiber { waits: [:join(3), :join(0)] }]
  fibers[0].holds.push(:share(0))
  expect standings(fibers) == "112d"
}

test "a loop never wakes without its timeouts, receives, and input or output" {
  var loop_count = 0
  for seed in 0..1500 {
    var rng = random.new(u64(seed))
    world = spindle.random_slow_world(edit rng)
    letters = standings_in(world)
    for digit in Set.of(letters.bytes.filter(letter => letter.is_digit())) {
      // The exited threads let go, and all the others run and do all that they can.
      var helped = spindle.without_leaks(world)
      for at, letter in letters.bytes {
        if letter == digit {
          helped.fibers[at].deadline_ms = none
          helped.fibers[at].waits.retain(aim => aim is not :receive(_) | :io(_))
        } else if helped.fibers[at].phase is not :exited {
          spindle.wake(edit helped, at)
        }
      }

      expect spindle.asleep_despite_help(helped) == letters.bytes.map(letter => letter == digit)
      loop_count += 1
    }
  }

  expect loop_count >= 300
}
