import random
import ./decode
import ./diagnosis
import ./spindle
import ./worlds { Fiber, Memory, World }

fn report_of(memory: Memory) -> Text {
  file = memory.dump()
  dump = image.read(file)
  program = decode.decode(dump)
  of(dump, program, diagnosis.diagnose(program))
}

test "every wait in a knot is spelled out, but not every wait behind it" {
  ring = List.filled_by(8, id => Fiber { waits: [:join((id + 1) % 8)] })
  tail = List.filled_by(8, id => Fiber { waits: [:join(id)] })
  text = report_of(World { fibers: ring + tail }.memory())
  (knot, some(behind)) = text.cut_text("== Stuck behind") else panic("no second section")
  expect knot.count("    waits for #") == 8 and not knot.contains("other waits")
  expect behind.count("    waits for #") == 5
  expect behind.ends_with(
    "  and 3 threads with other waits\n  stack of these 8 threads:\n    spindle.park\n"
  )
}

test "the commonest stack comes first, with its earliest timeout" {
  fibers = [
    Fiber { deadline_ms: 1, stack: [0x1100] },
    Fiber { deadline_ms: 59_000 },
    Fiber { deadline_ms: 53_000 },
  ]

  expect report_of(World { fibers }.memory()).ends_with("""
    == Asleep with a timeout: 3 threads ==

      #1 and #2
        wait for timeouts, the first due in 3.000s
      stack of these 2 threads:
        spindle.park

      #0
        waits for a timeout, overdue
      stack:
        main

    """)
}

test "a stack that's cut short says so" {
  var memory = World { fibers: [Fiber { phase: :ready }] }.memory()
  memory.set(worlds.heap + 32, 0x41)
  expect report_of(memory).ends_with("    spindle.park\n    (the rest is unreadable)\n")
}

test "each thread that hasn't exited is in exactly one group" {
  for seed in 0..600 {
    var rng = random.new(u64(seed))
    var world = spindle.random_world(edit rng)
    for id in 0..world.fibers.size { world.fibers[id].stack = [u64(0xa0 + id)] }
    text = report_of(world.memory())
    for id, fiber in world.fibers {
      expect text.count("  stack:\n    0xa{id}\n") == Int(fiber.phase is not :exited)
    }
  }
}
