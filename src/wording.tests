import ./diagnosis
import ./loading { with_decoded }
import ./worlds { Fiber, Latch, Pipe, World, clock_ms }

// Describes each thread's waits, as under a heading that isn't a knot's or a loop's.
pub fn worded_waits(world: World) -> List<List<Text>> {
  with_decoded(world.memory(), (dump, program) => {
    verdicts = diagnosis.diagnose(program).verdicts
    words = Wording { dump, program }
    var names = naming.Naming.new(program, verdicts, cycle_of: verdicts.map(_ => none))
    List.filled_by(verdicts.size, at => {
      program.threads[at].waits.map(wait => words.wait(wait, names.in_the_way(u32(at), wait)))
    })
  })
}

// Describes the waits of the world's last thread.
pub fn last_waits(world: World) -> List<Text> { worded_waits(world)[world.fibers.size - 1] }

test "a wait with no listed thread in its way gives the state of what it waits for" {
  world = World {
    fibers: [Fiber { waits: [:own(2), :own(1), :send(0), :receive(1), :io(9)] }],
    locks: [Latch {}, Latch { unlisted_readers: 2 }, Latch {}],
    channels: [Pipe {}, Pipe { buffered: 1, capacity: 4, unlisted_senders: 1 }],
  }

  expect last_waits(world) == [
    "to own lock 0x7f0000000020, which is free",
    "to own lock config, read by 2 unlisted holders",
    "to send on channel requests (unbuffered), which has no receiving end left",
    "to receive from channel 0x7f0000000220 (1 of 4 full), whose sending end is with 1 unlisted holder",
    "for input or output on descriptor 9",
  ]
}

test "a wait for other threads names each of them once" {
  fibers = [
    Fiber { name: "gone", phase: :exited, holds: [:own(0)] },
    Fiber { name: "a", waits: [:own(1)], holds: [:send(0), :send(0)] },
    Fiber { name: "b", waits: [:own(1)], holds: [:send(0)] },
    Fiber { waits: [:share(0), :share(1), :receive(0), :join(2)] },
  ]

  expect last_waits(World { fibers }) == [
    "to read lock accounts, held by #0 gone (exited)",
    "to read lock config, queued behind #1 a and #2 b",
    "to receive from channel requests (unbuffered), whose sending ends are with #1 a and #2 b",
    "for #2 b to exit",
  ]
}

test "an address is given by its symbol, and a timeout by the time that's left" {
  with_decoded(World { fibers: [] }.memory(), (dump, program) => {
    words = Wording { dump, program }
    expect words.address(0x1100) == "main" and words.address(0x11ff) == "main+0xff"
    expect words.address(0x1500) == "0x1500"
    expect words.timeout(clock_ms + 2050) == "due in 2.050s"
    expect words.timeout(clock_ms - 1) == "overdue"
  })
}
