import ./image
import ./records { Kind, Problem }
import ./worlds { Fiber, Memory, World, heap, thread_address }

fn with_snapshot(memory: Memory, look: fn(Snapshot)) {
  file = memory.dump()
  dump = image.read(file)
  look(decode(dump))
}

// Returns why a world is refused once one word of its memory has been changed.
fn refusal(world: World, address: u64, word: u64) -> (Kind, u64, Problem)? {
  var memory = world.memory()
  memory.set(address, word)
  with_snapshot(memory, _ => {}) catch BadRecord(e) { return (e.kind, e.address, e.problem) }
  none
}

fn three_threads() -> World {
  World {
    fibers: [
      Fiber { phase: :ready, name: "main", stack: [1, 2, 3] },
      Fiber { name: "sixteen-letters!", deadline_ms: 0, stack: [1, 2] },
      Fiber { phase: :exited, stack: [1, 2, 3] },
    ],
  }
}

test "threads are read in order, and identical stacks are kept once" {
  with_snapshot(three_threads().memory(), found => {
    expect found.threads == [
      Thread { id: 0, name: "main", state: :running, deadline_ms: none, stack: 0 },
      Thread { id: 1, name: "sixteen-letters!", state: :asleep, deadline_ms: 0, stack: 1 },
      Thread { id: 2, name: "", state: :exited, deadline_ms: none, stack: 0 },
    ]

    expect found.stacks.map(stack => copy stack.frames) == [[1, 2, 3], [1, 2]]
    expect found.stacks.all(stack => not stack.is_cut_short)
  })
}

test "a damaged list of threads is refused" {
  world = three_threads()
  last = thread_address(2)
  expect refusal(world, last, heap) == (:thread, heap, :overlaps)
  expect refusal(world, last, last + 64) == (:thread, last + 64, :overlaps)
  expect refusal(world, last, heap + 8) == (:thread, heap + 8, :misaligned)
  expect refusal(world, last, 0x40) == (:thread, 0x40, :missing)
  expect refusal(world, last + 8, 8) == (:thread, last, :bad_word)
  expect refusal(world, last + 8, 3) == (:thread, last, :repeated_id)
}

test "a smashed stack is only cut short" {
  var memory = three_threads().memory()
  frame = memory.get(heap + 32)
  memory.set(frame, each(frame, 0x4141_4141, 0x40, heap))
  with_snapshot(memory, found => {
    expect found.stacks[0] == Stack { frames: [1, 2], is_cut_short: true }
    expect found.threads.map(thread => thread.stack) == [0, 1, 2]
  })
}
