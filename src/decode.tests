import random
import ./loading { with_decoded }
import ./records { Kind, Problem }
import ./snapshot { Channel, Lock, Queued, Side, Wait, Writer }
import ./spindle
import ./worlds {
  Aim, Fiber, Latch, Memory, Pipe, World, channel_address, heap, lock_address, thread_address,
}

// Returns why a world is refused once one word of its memory has been changed.
fn refusal(world: World, address: u64, word: u64) -> (Kind, u64, Problem)? {
  var memory = world.memory()
  memory.set(address, word)
  with_decoded(memory, (_, _) => {}) catch BadRecord(e) { return (e.kind, e.address, e.problem) }
  none
}

fn three_threads() -> World {
  World {
    fibers: [
      Fiber { phase: :ready, name: "main", stack: [1, 2, 3] },
      Fiber { name: "sixteen-letters!", deadline_ms: 0, stack: [1, 2] },
      Fiber { phase: :exited, stack: [1, 2, 3] },
    ],
  }
}

test "threads are read in order, and identical stacks are kept once" {
  with_decoded(three_threads().memory(), (_, found) => {
    expect found.threads == [
      Thread { id: 0, name: "main", state: :running, deadline_ms: none, stack: 0 },
      Thread { id: 1, name: "sixteen-letters!", state: :asleep, deadline_ms: 0, stack: 1 },
      Thread { id: 2, name: "", state: :exited, deadline_ms: none, stack: 0 },
    ]

    expect found.stacks.map(stack => copy stack.frames) == [[1, 2, 3], [1, 2]]
    expect found.stacks.all(stack => stack.ending is :complete)
  })
}

test "a damaged list of threads is refused" {
  world = three_threads()
  last = thread_address(2)
  expect refusal(world, last, heap) == (:thread, heap, :overlaps)
  expect refusal(world, last, last + 64) == (:thread, last + 64, :overlaps)
  expect refusal(world, last, heap + 8) == (:thread, heap + 8, :misaligned)
  expect refusal(world, last, 0x40) == (:thread, 0x40, :missing)
  expect refusal(world, last + 8, 8) == (:thread, last, :bad_word)
  expect refusal(world, last + 8, 3) == (:thread, last, :repeated_id)
}

test "a smashed stack is only cut short" {
  var memory = three_threads().memory()
  frame = memory.get(heap + 32)
  memory.set(frame, each(frame, 0x4141_4141, 0x40, heap))
  with_decoded(memory, (_, found) => {
    expect found.stacks[0] == Stack { frames: [1, 2], ending: :unreadable }
    expect found.threads.map(thread => thread.stack) == [0, 1, 2]
  })
}

// A world with every kind of wait and hold.
fn busy() -> World {
  World {
    fibers: [
      Fiber { phase: :ready, holds: [:own(0), :share(1), :send(0)] },
      Fiber { waits: [:share(1), :share(0)], asleep_since: 2 },
      Fiber { waits: [:own(1), :own(0)], asleep_since: 1 },
      Fiber { waits: [:receive(0), :join(1), :io(7)], holds: [:receive(0)] },
    ],
    locks: [Latch {}, Latch { unlisted_readers: 2 }],
    channels: [Pipe { buffered: 1, capacity: 4, unlisted_receivers: 1 }],
  }
}

// Each of its locks has thread 2 queued to own it, and then thread 1 to read it.
fn queue(slot: u32) -> List<Queued> {
  [Queued { thread: 2, slot, is_writer: true }, Queued { thread: 1, slot, is_writer: false }]
}

test "locks, channels, waits and queues are decoded" {
  with_decoded(busy().memory(), (_, found) => {
    expect found.locks == [
      Lock { address: lock_address(1), read_holds: 3, readers: [0], queue: queue(0) },
      Lock { address: lock_address(0), owner: 0, queue: queue(1) },
    ]

    expect found.channels == [
      Channel {
        address: channel_address(0),
        buffered: 1,
        capacity: 4,
        sending: Side { ends: 1, holders: [0] },
        receiving: Side { ends: 2, holders: [3], queue: [3] },
      },
    ]

    expect found.writers == [Writer { thread: 2, first: 0 }, Writer { thread: 2, first: 1 }]
    expect found.threads[1].waits == [:share_after(0, 0), :share(1)]
    expect found.threads[2].waits == [:own(0), :own(1)]
    expect found.threads[3].waits == [:receive(0), :join(1), :io(7)]
  })
}

// Returns a wait with its lock's or channel's position in the world, and not in the snapshot.
fn aim_of(found: Snapshot, wait: Wait) -> Aim {
  match wait {
    :own(at) => :own(lock_number(found.locks[at]))
    :share(at) | :share_after(at, _) => :share(lock_number(found.locks[at]))
    :send(at) => :send(channel_number(found.channels[at]))
    :receive(at) => :receive(channel_number(found.channels[at]))
    :join(thread) => :join(thread)
    :io(descriptor) => :io(Int(descriptor))
  }
}

fn lock_number(lock: Lock) -> Int { Int(lock.address - lock_address(0)) / 16 }
fn channel_number(channel: Channel) -> Int { Int(channel.address - channel_address(0)) / 32 }

fn holders(world: World, aim: Aim) -> List<u32> {
  var threads = List<u32>()
  for at, fiber in world.fibers {
    threads.grow_by(fiber.holds.count(held => held == aim), u32(at))
  }

  threads
}

fn side_of(world: World, aim: Aim, unlisted: Int) -> Side {
  Side {
    ends: u32(world.hold_count(aim) + unlisted),
    holders: holders(world, aim),
    queue: world.queue().filter(((_, wait)) => wait == aim).map(((at, _)) => u32(at)),
  }
}

// The proofs start from the snapshot, so this is what ties them to the dump.
test "a random program's snapshot has just what the program had, with each queue in order" {
  for seed in 0..1000 {
    var rng = random.new(u64(seed))
    world = spindle.random_untidy_world(edit rng)
    with_decoded(world.memory(), (_, found) => {
      expect found.threads.size == world.fibers.size
      for at, fiber in world.fibers {
        thread = found.threads[at]
        expect fiber.id == thread.id and thread.deadline_ms == fiber.deadline_ms
        expect (thread.state is :asleep, thread.state is :exited)
          == (fiber.phase is :asleep, fiber.phase is :exited)
        expect thread.waits.map(wait => aim_of(found, wait)) == fiber.waits
      }

      for lock in found.locks {
        at = lock_number(lock)
        expect lock.owner == holders(world, :own(at)).first()
        expect lock.readers == holders(world, :share(at))
        expect Int(lock.read_holds) == lock.readers.size + world.locks[at].unlisted_readers
        expect lock.queue.map(
          queued => (Int(queued.thread), world.fibers[queued.thread].waits[queued.slot])
        ) == world.queue().filter(((_, aim)) => aim == :own(at) or aim == :share(at))
      }

      for channel in found.channels {
        at = channel_number(channel)
        pipe = world.channels[at]
        expect channel.buffered == pipe.buffered and channel.capacity == pipe.capacity
        expect channel.sending == side_of(world, :send(at), pipe.unlisted_senders)
        expect channel.receiving == side_of(world, :receive(at), pipe.unlisted_receivers)
      }
    })
  }
}

test "a thread's state has to suit its waits" {
  expect refusal(busy(), heap + 8, 2) == (:thread, heap, :idle_sleep)
  expect refusal(busy(), heap + 8, 7) == (:thread, heap, :waits_after_exit)
  second = thread_address(1)
  expect refusal(busy(), second + 8, (1 << 32) + 3) == (:thread, second, :waits_after_exit)
}

test "a damaged waiter or hold is refused" {
  waiter = busy().memory().get(thread_address(2) + 40)
  expect refusal(busy(), waiter, 0) == (:waiter, waiter, :bad_word)
  expect refusal(busy(), waiter, 0x45) == (:waiter, waiter, :no_such_thread)
  expect refusal(busy(), waiter, heap + 1) == (:lock, heap, :overlaps)
  expect refusal(busy(), waiter + 8, heap) == (:waiter, waiter, :wrong_thread)
  expect refusal(busy(), waiter + 16, waiter) == (:waiter, waiter, :overlaps)

  hold = busy().memory().get(heap + 48)
  expect refusal(busy(), hold, lock_address(0) + 1) == (:hold, hold, :bad_word)
  expect refusal(busy(), hold + 8, hold) == (:hold, hold, :overlaps)
}

test "a queue has to agree with the threads' lists" {
  memory = busy().memory()
  writer = memory.get(thread_address(2) + 40)
  reader = memory.get(thread_address(1) + 40)
  receiver = memory.get(thread_address(3) + 40)
  expect refusal(busy(), writer + 24, 0) == (:waiter, reader, :not_queued)
  expect refusal(busy(), reader + 24, writer) == (:waiter, writer, :stray)
  expect refusal(busy(), reader + 24, receiver) == (:waiter, receiver, :stray)
  expect refusal(busy(), reader + 24, 0x40) == (:waiter, 0x40, :stray)
  expect refusal(busy(), channel_address(0) + 16, receiver) == (:waiter, receiver, :stray)
}

test "a damaged lock or channel is refused" {
  lock = lock_address(1)
  expect refusal(busy(), lock, 7) == (:lock, lock, :bad_word)
  expect refusal(busy(), lock, 0x45) == (:lock, lock, :no_such_thread)
  expect refusal(busy(), lock, 0x32) == (:lock, lock, :wrong_queue_bit)
  expect refusal(busy(), lock, heap + 5) == (:lock, lock, :too_many_holds)

  channel = channel_address(0)
  expect refusal(busy(), channel, 1) == (:channel, channel, :overfull)
  expect refusal(busy(), channel + 8, each(u64(1), 1 << 32)) == (:channel, channel, :too_many_holds)
}
