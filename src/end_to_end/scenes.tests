// Makes the dumps for the tests that run the whole command.
import ../dump_files { DumpFile }
import ../worlds { Fiber, Latch, Memory, Pipe, World }

// A deadline that's far off.
pub const forever_ms: u64 = 0x7f7f_7f7f_7f7f_7f7f

// Threads that have no id are numbered from 1, as in the samples. So `:join(0)` waits for #1.
pub fn memory_of(take world: World) -> Memory {
  for at in 0..world.fibers.size {
    if world.fibers[at].id is none { world.fibers[at].id = u32(at + 1) }
  }

  world.memory()
}

// A world with its own names for things.
pub data Scene {
  world: World,
  functions: List<Text> = [],
  locks: List<Text> = [],
  channels: List<Text> = [],
  clock_ms: u64 = worlds.clock_ms,
}

// Returns a stack, given the positions of its functions in a scene.
pub fn calls(functions: [Int]) -> List<u64> { functions.map(at => u64(0x1010 + 0x100 * at)) }

pub fn Scene.file(self) -> DumpFile {
  var symbols = List<(u64, u32, Text)>()
  for at, name in @functions { symbols.push((u64(0x1000 + 0x100 * at), 0x100, name)) }
  for at, name in @locks { symbols.push((worlds.lock_address(at), 16, name)) }
  for at, name in @channels { symbols.push((worlds.channel_address(at), 32, name)) }
  DumpFile { ..memory_of(@world).file(), symbols, clock_ms: @clock_ms }
}

// Has every classification but frozen, and every kind of wait and hold.
pub fn hung() -> World {
  World {
    fibers: [
      Fiber { name: "main", phase: :on_processor, holds: [:send(0)], stack: [0x1104] },
      Fiber { name: "reload", holds: [:own(0)], waits: [:own(1)], stack: [0x1000, 0x1210] },
      Fiber { name: "audit", holds: [:share(1)], waits: [:own(0)], stack: [0x1000, 0x1310] },
      Fiber { name: "worker", waits: [:share(1)], stack: [0x1000, 0x1410] },
      Fiber { name: "worker", waits: [:share(1)], stack: [0x1000, 0x1410] },
      Fiber { name: "cache", phase: :exited, holds: [:own(2), :receive(1)] },
      Fiber { name: "flush", holds: [:send(1)], waits: [:send(1)], stack: [0x1000, 0x9999] },
      Fiber { name: "closer", waits: [:join(1), :own(2)], stack: [0x1000, 0x1120] },
      Fiber {
        name: "poll",
        holds: [:receive(0)],
        waits: [:receive(0), :io(4)],
        deadline_ms: 52_500,
      },
    ],
    locks: [Latch {}, Latch { unlisted_readers: 1 }, Latch {}],
    channels: [Pipe {}, Pipe { buffered: 8, capacity: 8 }],
  }
}

// One thread, with two frames, that waits for a lock that it owns.
pub fn relocker(symbols: List<(u64, u32, Text)>) -> DumpFile {
  fiber = Fiber { name: "update", holds: [:own(0)], waits: [:own(0)], stack: [0x1010, 0x1110] }
  DumpFile { ..memory_of(World { fibers: [fiber] }).file(), symbols }
}
