// Describes a Spindle program at one instant, and lays it out in memory as FORMAT.md says, for
// tests. It shares nothing with the decoder.
import ./dump_files { DumpFile }

pub const clock_ms: u64 = 50_000
pub const heap: u64 = 0x7f00_0000_0000

pub type Phase = on_processor | ready | asleep | exited

// Its id is its position in the world.
pub data Fiber {
  phase: Phase = :asleep,
  name: Text = "",
  deadline_ms: u64? = none,
  stack: List<u64> = [0x1000],
}

pub data World { fibers: List<Fiber> }

pub fn thread_address(thread: Int) -> u64 { heap + u64(80 * thread) }

// The memory of a world, which a test can damage before it's dumped.
pub data Memory { first_thread: u64, bytes: List<u8> }

pub fn Memory.get(self, address: u64) -> u64 { @bytes.load_le64(Int(address - heap)) }

pub fn Memory.set(edit self, address: u64, word: u64) {
  @bytes.store_le64(Int(address - heap), word)
}

fn Memory.add(edit self, words: [u64]) -> u64 {
  address = heap + u64(@bytes.size)
  for word in words { @bytes.put_le64(word) }
  address
}

pub fn World.memory(self) -> Memory {
  var memory = Memory {
    first_thread: if @fibers.is_empty() { 0 } else { heap },
    bytes: List.filled(80 * @fibers.size, u8(0)),
  }

  for id, fiber in @fibers {
    address = thread_address(id)
    if id + 1 < @fibers.size { memory.set(address, thread_address(id + 1)) }
    memory.set(
      address + 8,
      u64((id << 32) + 4 * Int(fiber.deadline_ms is not none) + Int(fiber.phase)),
    )
    memory.set(address + 16, fiber.deadline_ms else 0xdead)
    memory.set(address + 24, fiber.stack[0])
    for caller in reverse fiber.stack[1..] {
      frame = memory.add([memory.get(address + 32), caller])
      memory.set(address + 32, frame)
    }

    memory.bytes[80 * id + 64..][..fiber.name.size].copy_from(fiber.name.bytes)
  }

  memory
}

pub fn Memory.dump(self) -> List<u8> {
  DumpFile { clock_ms, first_thread: @first_thread, segments: [(heap, @bytes)] }.bytes()
}
