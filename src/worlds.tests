// Describes a Spindle program at one instant, and lays it out in memory as FORMAT.md says, for
// tests. It shares nothing with the decoder.
import ./dump_files { DumpFile }

pub const clock_ms: u64 = 50_000
const globals: u64 = 0x7f00_0000_0000
pub const heap: u64 = globals + 0x400

pub type Phase = on_processor | ready | asleep | exited

// Locks, channels and threads are given by their positions in the world.
pub type Aim = own(Int) | share(Int) | send(Int) | receive(Int) | join(Int) | io(Int)

pub data Fiber {
  id: u32? = none,  // If it has none, its id is its position in the world.
  phase: Phase = :asleep,
  name: Text = "",
  deadline_ms: u64? = none,
  stack: List<u64> = [0x1000],
  waits: List<Aim> = [],
  holds: List<Aim> = [],
  asleep_since: Int = 0,  // Queues are in this order, and then in the order of the threads.
}

pub data Latch { unlisted_readers: Int = 0 }

pub data Pipe {
  buffered: Int = 0,
  capacity: Int = 0,
  unlisted_senders: Int = 0,
  unlisted_receivers: Int = 0,
}

pub data World {
  fibers: List<Fiber>,
  locks: List<Latch> = [Latch {}, Latch {}, Latch {}],
  channels: List<Pipe> = [Pipe {}, Pipe {}, Pipe {}],
}

pub fn World.hold_count(self, aim: Aim) -> Int {
  @fibers.sum(fiber => fiber.holds.count(held => held == aim))
}

pub fn World.unlisted_count(self, aim: Aim) -> Int {
  match aim {
    :share(lock) => @locks[lock].unlisted_readers
    :send(channel) => @channels[channel].unlisted_senders
    :receive(channel) => @channels[channel].unlisted_receivers
    :own(_) | :join(_) | :io(_) => 0
  }
}

// Returns every wait and its thread, in the order that the waits began.
pub fn World.queue(self) -> List<(Int, Aim)> {
  var queue = List<(Int, Aim)>()
  for id, fiber in @fibers {
    for aim in fiber.waits { queue.push((id, aim)) }
  }

  queue.sorted_by(((id, _)) => @fibers[id].asleep_since)
}

pub fn thread_address(thread: Int) -> u64 { heap + u64(80 * thread) }
pub fn lock_address(lock: Int) -> u64 { globals + u64(16 * lock) }
pub fn channel_address(channel: Int) -> u64 { globals + 0x200 + u64(32 * channel) }

fn target_word(aim: Aim) -> u64 {
  match aim {
    :own(lock) => lock_address(lock) + 1
    :share(lock) => lock_address(lock) + 2
    :send(channel) => channel_address(channel) + 3
    :receive(channel) => channel_address(channel) + 4
    :join(thread) => thread_address(thread) + 5
    :io(descriptor) => u64(16 * descriptor + 6)
  }
}

// The memory of a world, which a test can damage before it's dumped.
pub data Memory { first_thread: u64, bytes: List<u8> }

pub fn Memory.get(self, address: u64) -> u64 { @bytes.load_le64(Int(address - globals)) }

pub fn Memory.set(edit self, address: u64, word: u64) {
  @bytes.store_le64(Int(address - globals), word)
}

fn Memory.add(edit self, words: [u64]) -> u64 {
  address = globals + u64(@bytes.size)
  for word in words { @bytes.put_le64(word) }
  address
}

pub fn World.memory(self) -> Memory {
  var memory = Memory {
    first_thread: if @fibers.is_empty() { 0 } else { heap },
    bytes: List.filled(0x400 + 80 * @fibers.size, u8(0)),
  }

  for id, fiber in @fibers {
    address = thread_address(id)
    if id + 1 < @fibers.size { memory.set(address, thread_address(id + 1)) }
    memory.set(
      address + 8,
      (u64(fiber.id else u32(id)) << 32)
        + u64(4 * Int(fiber.deadline_ms is not none) + Int(fiber.phase)),
    )
    memory.set(address + 16, fiber.deadline_ms else 0xdead)
    memory.set(address + 24, fiber.stack[0])
    for caller in reverse fiber.stack[1..] {
      frame = memory.add([memory.get(address + 32), caller])
      memory.set(address + 32, frame)
    }

    memory.bytes[Int(address - globals) + 64..][..fiber.name.size].copy_from(fiber.name.bytes)
  }

  @add_waiters(edit memory)
  @add_holds(edit memory)
  memory
}

// Each list is built from its end, by putting a record in front of the rest.
fn World.add_waiters(self, edit memory: Memory) {
  queue = @queue()
  for (id, aim) in reverse queue {
    thread = thread_address(id)
    waiter = memory.add([target_word(aim), thread, memory.get(thread + 40), 0])
    memory.set(thread + 40, waiter)
    head = match aim {
      :own(lock) | :share(lock) => lock_address(lock) + 8
      :send(channel) => channel_address(channel) + 16
      :receive(channel) => channel_address(channel) + 24
      :join(_) | :io(_) => continue
    }

    memory.set(waiter + 24, memory.get(head))
    memory.set(head, waiter)
  }
}

fn World.add_holds(self, edit memory: Memory) {
  for id, fiber in @fibers {
    head = thread_address(id) + 48
    for aim in fiber.holds {
      if aim is :own(_) { continue }
      hold = memory.add([target_word(aim), memory.get(head)])
      memory.set(head, hold)
    }
  }

  for at, lock in @locks {
    readers = @hold_count(:share(at)) + lock.unlisted_readers
    var word = if readers > 0 { u64(16 * readers + 2) } else { 0 }
    if @fibers.find_where(fiber => fiber.holds.has(:own(at))) is some(owner) {
      word = thread_address(owner) + 1
    }

    if memory.get(lock_address(at) + 8) != 0 { word += 4 }
    memory.set(lock_address(at), word)
  }

  for at, channel in @channels {
    senders = @hold_count(:send(at)) + channel.unlisted_senders
    receivers = @hold_count(:receive(at)) + channel.unlisted_receivers
    memory.set(channel_address(at), u64(channel.buffered + (channel.capacity << 32)))
    memory.set(channel_address(at) + 8, u64(senders + (receivers << 32)))
  }
}

const symbols: List<(u64, u32, Text)> = [
  (0x1000, 0x100, "spindle.park"),
  (0x1100, 0x100, "main"),
  (0x1200, 0x100, "reload_config"),
  (0x1300, 0x100, "audit_accounts"),
  (0x1400, 0x100, "serve"),
  (lock_address(0), 16, "accounts"),
  (lock_address(1), 16, "config"),
  (channel_address(0), 32, "requests"),
]

pub fn Memory.file(self) -> DumpFile {
  DumpFile { clock_ms, first_thread: @first_thread, segments: [(globals, @bytes)], symbols }
}

pub fn Memory.dump(self) -> List<u8> { @file().bytes() }
