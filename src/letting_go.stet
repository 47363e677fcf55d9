// Compares a program's diagnosis with the one that it would get had its exited threads let go of
// everything. These are rules 8 and 9 in NOTES.md. Nothing here is built into the command.
import ./blocking { depends_on, is_deadlock, spreads_among, waits_for }
import ./diagnosis {
  Diagnosis, diagnose, has_every_deadlock, has_only_deadlocks, lists_its_knots, members,
}
import ./positions { max_list_size }
import ./snapshot { Channel, Lock, Queued, Side, Snapshot, Thread, Wait }
import ./wait_graph { is_set }
import ./waking {
  Leaks, has_exited, has_waker, holds_needed_end, might_act, might_end, outsiders, stays_asleep,
}
import ./well_formed { is_wait_for, is_well_formed, is_writer_ahead }

// The same threads form the same knots.
pub proof fn knots_stay(before: Snapshot, after: Snapshot) {
  require has_let_go(before, after)
  claim if diagnose(before) returns was and diagnose(after) returns now {
    every a: Int, b: Int { share_a_knot(was, a, b) == share_a_knot(now, a, b) }
  }

  prove every group: List<Bool> { is_deadlock(before, group) == is_deadlock(after, group) } by {
    deadlock_stays(before, after, group)
  }

  if diagnose(before) returns was and diagnose(after) returns now {
    knots_carry_over(before, was, after, now)
    knots_carry_over(after, now, before, was)
  }
}

// A thread that's called stranded would be called wakeable or frozen.
pub proof fn stranded_threads_wake(before: Snapshot, after: Snapshot) {
  require has_let_go(before, after)
  claim if diagnose(before) returns was and diagnose(after) returns now {
    every at, verdict in was.verdicts {
      if verdict is :stranded(_) { now.verdicts.get(at) is some(:wakeable | :frozen) }
    }
  }

  if diagnose(after) returns now { sleep_stays(before, after, diagnosis.blocked(now), :kept) }
}

// The claims above would say nothing if no program with leaks met their condition. In this one, a
// thread exited holding a lock and an end, and another waits for either.
pub proof fn leaks_can_be_let_go() {
  claim has_let_go(sample(has_leaks: true), sample(has_leaks: false))
}

spec fn sample(has_leaks: Bool) -> Snapshot {
  Snapshot {
    threads: [
      Thread { id: 0, name: [], state: :exited, deadline_ms: none },
      Thread { id: 1, name: [], state: :asleep, deadline_ms: none, waits: [:own(0), :receive(0)] },
    ],
    locks: [
      Lock {
        address: 16,
        owner: if has_leaks { 0 } else { none },
        queue: [Queued { thread: 1, slot: 0, is_writer: true }],
      },
    ],
    channels: [
      Channel {
        address: 32,
        buffered: 0,
        capacity: 0,
        sending: if has_leaks { Side { ends: 1, holders: [0] } } else { Side { ends: 0 } },
        receiving: Side { ends: 1, holders: [1], queue: [1] },
      },
    ],
  }
}

pub spec fn share_a_knot(found: Diagnosis, a: Int, b: Int) -> Bool {
  found.verdicts.get(a) is some(:deadlocked(_)) and found.verdicts.get(a) == found.verdicts.get(b)
}

// Whether the exited threads hold nothing in `after`, and nothing else has changed.
pub spec fn has_let_go(before: Snapshot, after: Snapshot) -> Bool {
  is_well_formed(before)
    and is_well_formed(after)
    and after.threads.size == before.threads.size
    and after.locks.size == before.locks.size
    and after.channels.size == before.channels.size
    and (every at, thread in before.threads {
      after.threads[at].state == thread.state
        and after.threads[at].deadline_ms == thread.deadline_ms
        and after.threads[at].waits.size == thread.waits.size
        and every slot, wait in thread.waits {
          unnoted(after.threads[at].waits[slot]) == unnoted(wait)
        }
    })
    and (every at, lock in before.locks { is_released(before, lock, after.locks[at]) })
    and every at, channel in before.channels {
      after.channels[at].buffered == channel.buffered
        and after.channels[at].capacity == channel.capacity
        and is_dropped(before, channel.sending, after.channels[at].sending)
        and is_dropped(before, channel.receiving, after.channels[at].receiving)
    }
}

// A reader has writers noted for it once its lock has no owner.
spec fn unnoted(wait: Wait) -> Wait {
  if wait is :share_after(lock, _) { :share(lock) } else { wait }
}

spec fn is_released(program: Snapshot, before: Lock, after: Lock) -> Bool {
  after.owner
      == if before.owner is some(owner) and has_exited(program, owner) {
        none
      } else {
        before.owner
      }
    and after.readers == before.readers.filter(reader => not has_exited(program, reader))
    and after.queue == before.queue
}

spec fn is_dropped(program: Snapshot, before: Side, after: Side) -> Bool {
  after.holders == before.holders.filter(holder => not has_exited(program, holder))
    and after.ends - after.holders.size == before.ends - before.holders.size
    and after.queue == before.queue
}

// The only wait that changes in kind is one to read a lock whose owner has exited.
spec fn reads_after_exit(program: Snapshot, wait: Wait) -> Bool {
  wait is :share(at)
    and program.locks.get(at) is some(lock)
    and lock.owner is some(owner)
    and has_exited(program, owner)
}

spec fn has_no_such_reader(program: Snapshot, group: [Bool]) -> Bool {
  every at, thread in program.threads, wait in thread.waits {
    not (is_set(group, at) and reads_after_exit(program, wait))
  }
}

proof fn side_acts_alike(
  before: Snapshot,
  after: Snapshot,
  was: Side,
  now: Side,
  group: [Bool],
  leaks: Leaks,
) {
  require before.threads.size == after.threads.size,
    every at: Int { has_exited(before, at) == has_exited(after, at) }
  require is_dropped(before, was, now), was.holders.size <= was.ends
  claim might_act(before, was, outsiders(before, group, :let_go))
    == might_act(after, now, outsiders(after, group, leaks))
}

proof fn wait_ends_alike(
  before: Snapshot,
  after: Snapshot,
  group: [Bool],
  leaks: Leaks,
  at: Int,
  slot: Int,
) {
  require has_let_go(before, after),
    0 <= at < before.threads.size,
    0 <= slot < before.threads[at].waits.size
  require not reads_after_exit(before, before.threads[at].waits[slot])
  claim might_end(
    before,
    at,
    slot,
    before.threads[at].waits[slot],
    outsiders(before, group, :let_go),
  ) == might_end(after, at, slot, after.threads[at].waits[slot], outsiders(after, group, leaks))

  prove every other: Int { has_exited(before, other) == has_exited(after, other) }
  prove every other: Int {
    has_exited(before, other)
      or is_set(outsiders(before, group, :let_go), other)
        == is_set(outsiders(after, group, leaks), other)
  }

  match before.threads[at].waits[slot] {
    :share(lock) | :share_after(lock, _) => prove every queued in before.locks[lock].queue {
      not has_exited(before, queued.thread)
    }
    :send(channel) => side_acts_alike(
      before,
      after,
      before.channels[channel].receiving,
      after.channels[channel].receiving,
      group,
      leaks,
    )
    :receive(channel) => side_acts_alike(
      before,
      after,
      before.channels[channel].sending,
      after.channels[channel].sending,
      group,
      leaks,
    )
    :own(_) | :join(_) | :io(_) => {}
  }
}

// Once such a lock is free, its writers can wake, and so its readers can.
proof fn freed_reader_wakes(
  before: Snapshot,
  after: Snapshot,
  group: [Bool],
  leaks: Leaks,
  at: Int,
  slot: Int,
) {
  require has_let_go(before, after),
    0 <= at < before.threads.size,
    0 <= slot < before.threads[at].waits.size
  require stays_asleep(after, group, leaks),
    reads_after_exit(before, before.threads[at].waits[slot])
  claim not is_set(group, at)

  :share(lock) = before.threads[at].waits[slot] else return
  helpers = outsiders(after, group, leaks)
  prove every queued in after.locks[lock].queue {
    if queued.is_writer { is_set(helpers, queued.thread) }
  }
}

proof fn sleep_stays(before: Snapshot, after: Snapshot, group: [Bool], leaks: Leaks) {
  require has_let_go(before, after),
    stays_asleep(before, group, :let_go) or stays_asleep(after, group, leaks)
  claim stays_asleep(before, group, :let_go),
    stays_asleep(after, group, leaks),
    has_no_such_reader(before, group)

  prove every at, thread in before.threads, slot, wait in thread.waits {
    if reads_after_exit(before, wait) { not is_set(group, at) }
  } by {
    prove might_end(before, at, slot, wait, outsiders(before, group, :let_go))
    if stays_asleep(after, group, leaks) {
      freed_reader_wakes(before, after, group, leaks, at, slot)
    }
  }

  prove every at, thread in before.threads {
    if is_set(group, at) {
      has_waker(before, at, outsiders(before, group, :let_go))
        == has_waker(after, at, outsiders(after, group, leaks))
    }
  } by {
    prove every slot, wait in thread.waits {
      might_end(before, at, slot, wait, outsiders(before, group, :let_go))
        == might_end(after, at, slot, after.threads[at].waits[slot], outsiders(after, group, leaks))
    } by {
      wait_ends_alike(before, after, group, leaks, at, slot)
    }
  }
}

proof fn wait_depends_alike(before: Snapshot, after: Snapshot, at: Int, slot: Int, other: Int) {
  require has_let_go(before, after),
    0 <= at < before.threads.size,
    0 <= slot < before.threads[at].waits.size
  require not reads_after_exit(before, before.threads[at].waits[slot]),
    not has_exited(before, other)
  claim depends_on(before, at, slot, before.threads[at].waits[slot], other)
    == depends_on(after, at, slot, after.threads[at].waits[slot], other)

  match before.threads[at].waits[slot] {
    :own(lock) => keeps_sleeper(before, before.locks[lock].readers, other)
    :send(channel) => keeps_sleeper(before, before.channels[channel].receiving.holders, other)
    :receive(channel) => keeps_sleeper(before, before.channels[channel].sending.holders, other)
    :share(_) | :share_after(_, _) | :join(_) | :io(_) => {}
  }
}

proof fn keeps_sleeper(program: Snapshot, holders: [u32], other: Int) {
  require not has_exited(program, other)
  claim (any holder in holders { holder == other })
    == any holder in holders.filter(each => not has_exited(program, each)) { holder == other }
}

proof fn deadlock_stays(before: Snapshot, after: Snapshot, group: [Bool]) {
  require has_let_go(before, after)
  claim is_deadlock(before, group) == is_deadlock(after, group)

  if not stays_asleep(before, group, :let_go) and not stays_asleep(after, group, :let_go) { return }

  sleep_stays(before, after, group, :let_go)
  prove every at: Int, other: Int {
    if is_set(group, at) and is_set(group, other) {
      waits_for(before, at, other) == waits_for(after, at, other)
    }
  } by {
    prove every slot, wait in before.threads[at].waits {
      depends_on(before, at, slot, wait, other)
        == depends_on(after, at, slot, after.threads[at].waits[slot], other)
    } by {
      wait_depends_alike(before, after, at, slot, other)
    }
  }
}

proof fn knots_carry_over(first: Snapshot, found: Diagnosis, second: Snapshot, other: Diagnosis) {
  require every group: List<Bool> { is_deadlock(first, group) == is_deadlock(second, group) }
  require lists_its_knots(found),
    has_only_deadlocks(first, found),
    has_every_deadlock(second, other),
    found.verdicts.size <= max_list_size
  claim every a: Int, b: Int {
    if share_a_knot(found, a, b) { share_a_knot(other, a, b) }
  }
}
