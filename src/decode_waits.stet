// Decodes what each thread holds and waits for, and the locks and channels that this leads to.
//
// A dump records most facts twice, such as a waiter in its thread's list and in its target's queue.
// The two have to agree, because a guess between them could invent a deadlock.
must only panic explicitly

import ./records { BadRecord, Record, Records, null }
import ./positions { position }
import ./snapshot { Channel, Lock, Queued, Side, Snapshot, Thread, Wait }
import ./well_formed {
  has_sound_queues, is_linked, is_linked_channel, is_linked_lock, is_linked_wait, is_wait_for,
}
import ./words

// The fields of a thread's record.
const first_waiter = 5
const first_hold = 6

// The fields of a waiter and a hold.
const target_word = 0
const waiter_thread = 1
const next_of_thread = 2
const next_in_queue = 3
const next_hold = 1

// `slot` is its position among its thread's waits.
data Waiter { thread: u32, slot: u32, next: u64, needs_queue: Bool }

// What has been found at each address. Positions here are the same as in the Snapshot.
type Index {
  threads: Set<u64> = Set(),
  lock_queues: Map<u64, u64> = Map(),
  channel_queues: Map<u64, (u64, u64)> = Map(),
  waiters: Map<u64, Waiter> = Map(),
}

pub fn read(edit memory: Records, thread_records: [Record], edit found: Snapshot) fails BadRecord {
  proved require thread_records.size == found.threads.size,
    every record in thread_records { record.kind is :thread }
  proved require every thread in found.threads { thread.waits.size == 0 }
  proved require found.locks.size == 0, found.channels.size == 0, found.writers.size == 0
  claim if succeeds {
    is_linked(found) and has_sound_queues(found) and found.writers.size == 0
  }

  claim found.threads.size == old found.threads.size

  var index = Index {}
  for record in thread_records { index.threads.add(record.address) }
  for thread, record in thread_records {
    invariant agrees(index, found) and found.threads.size == thread_records.size
    invariant every at, other in found.threads {
      if at < thread { can_wait(other) } else { other.waits.size == 0 }
    }

    index.read_waiters(edit memory, record, position(thread), edit found)
    index.read_holds(edit memory, record, position(thread), edit found)
  }

  for lock in 0..found.locks.size {
    found.locks[lock].queue = index.read_lock_queue(position(lock), found)
  }

  for channel in 0..found.channels.size {
    (senders, receivers) = index.channel_queues.value_at(channel)
    found.channels[channel].sending.queue =
      index.read_queue(senders, :send(position(channel)), found)
    found.channels[channel].receiving.queue =
      index.read_queue(receivers, :receive(position(channel)), found)
  }

  for address, waiter in index.waiters {
    if waiter.needs_queue {
      fail BadRecord { kind: :waiter, address, problem: :not_queued }
    }
  }
}

fn Index.read_waiters(
  edit self,
  edit memory: Records,
  record: Record,
  thread: u32,
  edit found: Snapshot,
) {
  require record.kind is :thread
  proved require agrees(self, found), thread < found.threads.size
  proved require found.threads[thread].waits.size == 0
  claim if succeeds { agrees(self, found) and can_wait(found.threads[thread]) }
  claim found.threads.size == old found.threads.size
  claim every at, other in found.threads { at == thread or other == (old found.threads)[at] }

  var address = record.word(first_waiter)
  has_waits = address != null or found.threads[thread].deadline_ms is not none
  if found.threads[thread].state is :asleep and not has_waits { fail record.error(:idle_sleep) }
  if found.threads[thread].state is :exited and has_waits { fail record.error(:waits_after_exit) }

  while address != null {
    decreases memory.unread()

    waiter = memory.read(:waiter, address)
    if waiter.word(waiter_thread) != record.address { fail waiter.error(:wrong_thread) }
    wait = @read_target(edit memory, waiter, edit found)
    @waiters[address] = Waiter {
      thread,
      slot: position(found.threads[thread].waits.size),
      next: waiter.word(next_in_queue),
      needs_queue: wait is not :join(_) | :io(_),
    }

    found.threads[thread].waits.push(wait)
    address = waiter.word(next_of_thread)
  }
}

fn Index.read_holds(
  edit self,
  edit memory: Records,
  record: Record,
  thread: u32,
  edit found: Snapshot,
) {
  require record.kind is :thread
  proved require agrees(self, found), thread < found.threads.size
  claim if succeeds { agrees(self, found) }
  claim found.threads == old found.threads

  var address = record.word(first_hold)
  while address != null {
    decreases memory.unread()

    hold = memory.read(:hold, address)
    match @read_target(edit memory, hold, edit found) {
      :share(at) => {
        edit lock = found.locks[at]
        lock.readers.push(thread)
        if u64(lock.readers.size) > lock.read_holds {
          fail BadRecord { kind: :lock, address: lock.address, problem: :too_many_holds }
        }
      }
      :send(at) => add_holder(found.channels[at].address, edit found.channels[at].sending, thread)
      :receive(at) =>
        add_holder(found.channels[at].address, edit found.channels[at].receiving, thread)
      :own(_) | :share_after(_, _) | :join(_) | :io(_) => fail hold.error(:bad_word)
    }

    address = hold.word(next_hold)
  }
}

fn add_holder(address: u64, edit side: Side, thread: u32) {
  side.holders.push(thread)
  if side.holders.size > side.ends {
    fail BadRecord { kind: :channel, address, problem: :too_many_holds }
  }
}

// Reads the target word of a waiter or a hold, and the lock or channel if it's a new one.
fn Index.read_target(
  edit self,
  edit memory: Records,
  record: Record,
  edit found: Snapshot,
) -> Wait {
  proved require agrees(self, found)
  claim if succeeds { agrees(self, found) and is_linked_wait(found, result) }
  claim found.threads == old found.threads

  target = words.target(record.word(target_word)) else fail record.error(:bad_word)
  match target {
    :own(address) => :own(@lock_at(edit memory, address, edit found.locks))
    :share(address) => :share(@lock_at(edit memory, address, edit found.locks))
    :send(address) => :send(@channel_at(edit memory, address, edit found.channels))
    :receive(address) => :receive(@channel_at(edit memory, address, edit found.channels))
    :join(address) => :join(@thread_at(address, record))
    :io(descriptor) => :io(descriptor)
  }
}

fn Index.thread_at(self, address: u64, source: Record) -> u32 {
  u32(@threads.position(address) else fail source.error(:no_such_thread))
}

fn Index.lock_at(edit self, edit memory: Records, address: u64, edit locks: List<Lock>) -> u32 {
  if @lock_queues.position(address) is some(known) { return u32(known) }

  record = memory.read(:lock, address)
  word = words.lock_word(record.word(0)) else fail record.error(:bad_word)
  queue = record.word(1)
  if word.has_queue != (queue != null) { fail record.error(:wrong_queue_bit) }
  locks.push(match word.holder {
    :nobody => Lock { address }
    :owner(thread) => Lock { address, owner: @thread_at(thread, record) }
    :readers(read_holds) => Lock { address, read_holds }
  })

  @lock_queues[address] = queue
  position(locks.size - 1)
}

fn Index.channel_at(
  edit self,
  edit memory: Records,
  address: u64,
  edit channels: List<Channel>,
) -> u32 {
  if @channel_queues.position(address) is some(known) { return u32(known) }

  record = memory.read(:channel, address)
  channel = Channel {
    address,
    buffered: record.bytes.load_le32(0),
    capacity: record.bytes.load_le32(4),
    sending: Side { ends: record.bytes.load_le32(8) },
    receiving: Side { ends: record.bytes.load_le32(12) },
  }

  if channel.buffered > channel.capacity { fail record.error(:overfull) }
  channels.push(channel)
  @channel_queues[address] = (record.word(2), record.word(3))
  position(channels.size - 1)
}

fn Index.read_lock_queue(edit self, lock: u32, found: Snapshot) -> List<Queued> {
  proved require has_waiters(self, found), lock < @lock_queues.size
  claim has_waiters(self, found)
  claim if succeeds {
    every queued in result { is_wait_for(found.threads, lock, queued) }
  }

  var queue = List<Queued>(), address = @lock_queues.value_at(lock)
  while address != null {
    decreases @undequeued()

    waiter = @dequeue(address)
    wait = found.threads[waiter.thread].waits[waiter.slot]
    if wait != :own(lock) and wait != :share(lock) { fail stray(address) }
    queue.push(Queued { thread: waiter.thread, slot: waiter.slot, is_writer: wait is :own(_) })
    address = waiter.next
  }

  queue
}

// Returns the threads in one of a channel's queues.
fn Index.read_queue(edit self, first: u64, expected: Wait, found: Snapshot) -> List<u32> {
  proved require has_waiters(self, found)
  claim has_waiters(self, found)

  var threads = List<u32>(), address = first
  while address != null {
    decreases @undequeued()

    waiter = @dequeue(address)
    if found.threads[waiter.thread].waits[waiter.slot] != expected { fail stray(address) }
    threads.push(waiter.thread)
    address = waiter.next
  }

  threads
}

// Returns a waiter that a queue points to. It fails the second time, so a queue can't loop.
fn Index.dequeue(edit self, address: u64) -> Waiter {
  claim if succeeds { @undequeued() < (old self).undequeued() }

  edit waiter = @waiters.get(address) else fail stray(address)
  if not waiter.needs_queue { fail stray(address) }
  waiter.needs_queue = false
  waiter
}

fn stray(address: u64) -> BadRecord { BadRecord { kind: :waiter, address, problem: :stray } }

// Every position in the index or in what has been found so far is in its list.
spec fn agrees(index: Index, found: Snapshot) -> Bool {
  index.threads.size <= found.threads.size
    and index.lock_queues.size == found.locks.size
    and index.channel_queues.size == found.channels.size
    and found.writers.size == 0
    and has_waiters(index, found)
    and (every thread in found.threads {
      every wait in thread.waits { is_linked_wait(found, wait) }
    })
    and (every lock in found.locks {
      is_linked_lock(lock, found.threads.size) and lock.queue.size == 0
    })
    and every channel in found.channels { is_linked_channel(channel, found.threads.size) }
}

spec fn can_wait(thread: Thread) -> Bool {
  thread.state is not :exited or (thread.waits.size == 0 and thread.deadline_ms is none)
}

spec fn has_waiters(index: Index, found: Snapshot) -> Bool {
  every _, waiter in index.waiters {
    waiter.thread < found.threads.size and waiter.slot < found.threads[waiter.thread].waits.size
  }
}

spec fn Index.undequeued(self) -> Int { @waiters.values().count(waiter => waiter.needs_queue) }
