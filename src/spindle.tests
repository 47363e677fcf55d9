// A working Spindle runtime, for tests. It runs threads by the rules in FORMAT.md, and knows
// nothing of wait graphs, so it can show what really happens after a dump is taken.
import random { Rng }
import ./worlds { Aim, Fiber, Pipe, World }

const thread_count = 7

fn is_running(fiber: Fiber) -> Bool { fiber.phase is :on_processor | :ready }

pub fn wake(edit world: World, id: Int) {
  world.fibers[id] = Fiber { ..world.fibers[id], phase: :ready, waits: [], deadline_ms: none }
}

fn sleep(edit world: World, id: Int, waits: List<Aim>) {
  asleep_since = 1 + (world.fibers.map(fiber => fiber.asleep_since).max() else 0)
  world.fibers[id] = Fiber { ..world.fibers[id], phase: :asleep, waits, asleep_since }
}

fn is_held(world: World, aim: Aim) -> Bool { world.hold_count(aim) + world.unlisted_count(aim) > 0 }

// Carries out the wait at this place in the queue, if it can go through now.
fn grant(edit world: World, queue: [(Int, Aim)], at: Int) -> Bool {
  (id, aim) = queue[at]
  match aim {
    :own(lock) => {
      if is_held(world, aim) or is_held(world, :share(lock)) { return false }
      world.fibers[id].holds.push(aim)
    }
    :share(lock) => {
      if world.hold_count(:own(lock)) > 0 { return false }
      if queue[..at].any(((_, ahead)) => ahead == :own(lock)) { return false }
      world.fibers[id].holds.push(aim)
    }
    :send(channel) if world.channels[channel].buffered < world.channels[channel].capacity => {
      world.channels[channel].buffered += 1
    }
    :receive(channel) if world.channels[channel].buffered > 0 =>
      world.channels[channel].buffered -= 1
    :send(channel) => if not meet(edit world, id, :receive(channel)) { return false }
    :receive(channel) => if not meet(edit world, id, :send(channel)) { return false }
    :join(thread) => if world.fibers[thread].phase is not :exited { return false }
    :io(_) => return false
  }

  wake(edit world, id)
  true
}

// Wakes a partner on a channel's other side. It also succeeds if that side is closed.
fn meet(edit world: World, id: Int, opposite: Aim) -> Bool {
  queue = world.queue()
  if queue.first_where(((other, aim)) => other != id and aim == opposite) is some((partner, _)) {
    wake(edit world, partner)
    return true
  }

  not is_held(world, opposite)
}

fn grant_first(edit world: World) -> Bool {
  queue = world.queue()
  for at in 0..queue.size {
    if grant(edit world, queue, at) { return true }
  }

  false
}

fn settle(edit world: World) {
  while grant_first(edit world) {}
}

fn has_outside_waker(fiber: Fiber) -> Bool {
  fiber.deadline_ms is not none or fiber.waits.any(aim => aim is :io(_))
}

fn random_wait(edit rng: Rng, fiber: Fiber) -> Aim {
  match rng.below(20) {
    0..=4 => :own(rng.below(3))
    5..=11 => :share(rng.below(3))
    12..=16 if rng.choice(fiber.holds) is some(held) => held
    19 => :io(3)
    else => :join(rng.below(thread_count))
  }
}

// Serves the waits that are satisfied, and then has one thread do something.
pub fn step(edit world: World, edit rng: Rng) {
  settle(edit world)
  id = rng.below(thread_count)
  fiber = world.fibers[id]
  if not is_running(fiber) {
    if has_outside_waker(fiber) and rng.below(3) == 0 { wake(edit world, id) }
    return
  }

  match rng.below(16) {
    0 => world.fibers[id].phase = :exited
    1..=3 if not fiber.holds.is_empty() =>
      _ = world.fibers[id].holds.remove(rng.below(fiber.holds.size))
    else => {
      sleep(
        edit world,
        id,
        List.filled_by([1, 1, 1, 2, 3][rng.below(5)], _ => random_wait(edit rng, fiber)),
      )
      if rng.below(10) == 0 { world.fibers[id].deadline_ms = 60_000 }
    }
  }
}

// Runs a random program for a while. Its last step may leave a wait that's satisfied.
pub fn random_world(edit rng: Rng) -> World {
  var world = World { fibers: List.filled(thread_count, Fiber { phase: :ready }) }
  for channel in 0..3 {
    world.channels[channel] = Pipe { capacity: channel }
    for _ in 0..=rng.below(2) {
      world.fibers[rng.below(thread_count)].holds.push(:send(channel))
      world.fibers[rng.below(thread_count)].holds.push(:receive(channel))
    }
  }

  for _ in 0..rng.below(60) { step(edit world, edit rng) }
  world
}

// Runs a random program that also had a few helpers, which exited without dropping their ends.
pub fn random_leaky_world(edit rng: Rng) -> World {
  var world = random_world(edit rng)
  for _ in 0..=rng.below(3) {
    holds = List.filled_by(1 + rng.below(4), _ => {
      if rng.below(2) == 0 { Aim.send(rng.below(3)) } else { Aim.receive(rng.below(3)) }
    })

    world.fibers.push(Fiber { phase: :exited, holds })
  }

  world
}

// Runs a random program until no thread is running, with some of its holds kept in globals. Its
// last step may leave a wait that's satisfied.
pub fn random_quiet_world(edit rng: Rng) -> World {
  var world = random_world(edit rng)
  while world.fibers.any(fiber => is_running(fiber)) { step(edit world, edit rng) }
  for id in 0..world.fibers.size {
    for held in replace(edit world.fibers[id].holds, []) {
      is_global = rng.below(4) == 0
      match held {
        :share(lock) if is_global => world.locks[lock].unlisted_readers += 1
        :send(channel) if is_global => world.channels[channel].unlisted_senders += 1
        :receive(channel) if is_global => world.channels[channel].unlisted_receivers += 1
        else => world.fibers[id].holds.push(held)
      }
    }
  }

  world
}

// Has a running thread take all that's kept in globals.
fn take_unlisted(edit world: World, id: Int) {
  for at in 0..3 {
    for aim in [Aim.share(at), Aim.send(at), Aim.receive(at)] {
      world.fibers[id].holds.grow_by(world.unlisted_count(aim), aim)
    }

    world.locks[at].unlisted_readers = 0
    world.channels[at].unlisted_senders = 0
    world.channels[at].unlisted_receivers = 0
  }
}

// Returns the world as it would be if the exited threads had let go of everything.
pub fn without_leaks(take world: World) -> World {
  for edit fiber in world.fibers {
    if fiber.phase is :exited { fiber.holds.clear() }
  }

  world
}

// Has every thread that can run do all that it can for the others, and exit. Returns who is left.
pub fn asleep_for_good(take world: World) -> List<Bool> {
  loop {
    settle(edit world)
    id = world.fibers.find_where(fiber => is_running(fiber) or has_outside_waker(fiber)) else break
    wake(edit world, id)
    take_unlisted(edit world, id)
    settle(edit world)  // It may have been a writer that readers were queued behind.
    for held in copy world.fibers[id].holds {
      opposite: Aim = match held {
        :send(channel) => :receive(channel)
        :receive(channel) => :send(channel)
        else => continue
      }

      while world.fibers.any(fiber => fiber.waits.has(opposite)) {
        sleep(edit world, id, [held])
        settle(edit world)
        expect is_running(world.fibers[id])
      }
    }

    world.fibers[id] = Fiber { phase: :exited }
  }

  world.fibers.map(fiber => fiber.phase is :asleep)
}

// Returns who would be left if one more thread were running, to act for the unlisted holders.
pub fn asleep_despite_help(take world: World) -> List<Bool> {
  count = world.fibers.size
  world.fibers.push(Fiber { phase: :ready })
  asleep_for_good(world)[..count]
}

// Runs a random program, and then adds what its steps never leave in a dump: holds that no
// thread lists, woken threads that still have their waiters, and ids that aren't positions.
pub fn random_untidy_world(edit rng: Rng) -> World {
  var world = if rng.below(2) == 0 { random_world(edit rng) } else { random_leaky_world(edit rng) }
  for at in 0..3 {
    if world.hold_count(:own(at)) == 0 { world.locks[at].unlisted_readers = rng.below(4) / 3 }
    world.channels[at].unlisted_senders = rng.below(8) / 7
    world.channels[at].unlisted_receivers = rng.below(8) / 7
  }

  for at in 0..world.fibers.size {
    edit fiber = world.fibers[at]
    fiber.id = u32.max_value() - u32(7 * at)
    if fiber.phase is :asleep and rng.below(12) == 0 { fiber.phase = :ready }
  }

  world
}

// Runs a random untidy program, and gives many of its sleepers a timeout or another wait, so that
// they're delayed where they'd have been stuck. Its threads have one of two stacks.
pub fn random_slow_world(edit rng: Rng) -> World {
  var world = random_untidy_world(edit rng)
  for edit fiber in world.fibers {
    fiber.stack = [u64(0xa0 + rng.below(2))]
    if fiber.phase is not :asleep { continue }
    match rng.below(8) {
      0..=2 => fiber.deadline_ms = 60_000
      3 => fiber.waits.insert(0, :io(3))
      4 => fiber.waits.insert(0, :receive(rng.below(3)))
      else => {}
    }
  }

  world
}
