// Runs the command on programs with far-off timeouts.
import server/scenarios { CommandResult }
import ../main { expect_output }
import ../worlds { Fiber, Pipe, World }
import ./scenes { Scene, calls, forever_ms }

test "idle workers with far-off timeouts are grouped with those that have none" with scenarios {
  worker = Fiber {
    name: "worker",
    holds: [:receive(0)],
    waits: [:receive(0)],
    stack: calls([1, 2]),
  }

  fibers = [
    Fiber { name: "main", phase: :on_processor, holds: [:send(0)], stack: calls([0]) },
    Fiber { ..worker, deadline_ms: forever_ms },
    worker,
    Fiber { ..worker, deadline_ms: forever_ms },
    Fiber { name: "heartbeat", deadline_ms: worlds.clock_ms + 5000, stack: calls([1, 3]) },
  ]

  scene = Scene {
    world: World { fibers },
    functions: ["main", "park", "next", "sleep"],
    channels: ["jobs"],
  }

  stdout = """
    5 threads in the dump
      4 wakeable
      1 running
    No deadlock was found.

    == Asleep with a timeout: 1 thread ==

      #5 heartbeat
        waits for a timeout, due in 5.000s
      stack:
        park+0x10
        sleep+0x10

    == Asleep, but might be woken: 3 threads ==

      #2 worker, #3 worker and #4 worker
        wait to receive from channel jobs (unbuffered), whose sending end is with #1 main
      stack of these 3 threads:
        park+0x10
        next+0x10

    == Running: 1 thread ==

      #1 main
      stack:
        main+0x10

    """

  expect_output(scene, "", CommandResult { stdout })
}

test "a timeout is far off from a millisecond past 365 days" with scenarios {
  getter = Fiber { waits: [:own(0)], stack: calls([1]) }
  fibers = [
    Fiber { name: "main", phase: :on_processor, holds: [:own(0)], stack: calls([0]) },
    Fiber { ..getter, name: "exact", deadline_ms: worlds.clock_ms + 31_536_000_000 },
    Fiber { ..getter, name: "past", deadline_ms: worlds.clock_ms + 31_536_000_001 },
  ]

  scene = Scene { world: World { fibers }, functions: ["main", "get"], locks: ["table"] }
  stdout = """
    3 threads in the dump
      2 wakeable
      1 running
    No deadlock was found.

    == Asleep with a timeout: 1 thread ==

      #2 exact
        waits to own lock table, held by #1 main
        or for a timeout, due in 31536000.000s
      stack:
        get+0x10

    == Asleep, but might be woken: 1 thread ==

      #3 past
        waits to own lock table, held by #1 main
      stack:
        get+0x10

    == Running: 1 thread ==

      #1 main
      stack:
        main+0x10

    """

  expect_output(scene, "", CommandResult { stdout })
}

test "far off is measured from the dump's clock, and overdue is never far off" with scenarios {
  clock_ms: u64 = 0x7000_0000_0050_101e
  fibers = [
    Fiber { name: "soon", waits: [:io(3)], deadline_ms: clock_ms + 50, stack: calls([0]) },
    Fiber { name: "late", waits: [:io(4)], deadline_ms: 0, stack: calls([1]) },
    Fiber { name: "never", waits: [:io(5)], deadline_ms: forever_ms, stack: calls([2]) },
  ]

  scene = Scene { world: World { fibers }, functions: ["read", "write", "accept"], clock_ms }
  stdout = """
    3 threads in the dump
      3 wakeable
    No deadlock was found.

    == Asleep with a timeout: 2 threads ==

      #1 soon
        waits for input or output on descriptor 3
        or for a timeout, due in 0.050s
      stack:
        read+0x10

      #2 late
        waits for input or output on descriptor 4
        or for a timeout, overdue
      stack:
        write+0x10

    == Asleep, but might be woken: 1 thread ==

      #3 never
        waits for input or output on descriptor 5
      stack:
        accept+0x10

    """

  expect_output(scene, "", CommandResult { stdout })
}

fn mixed_convoy() -> Scene {
  http = Fiber { name: "http", waits: [:own(0)], stack: calls([1]) }
  batch = Fiber { name: "batch", waits: [:own(0)], deadline_ms: forever_ms, stack: calls([2]) }
  fibers = [
    Fiber {
      name: "query",
      holds: [:own(0)],
      waits: [:io(7)],
      deadline_ms: forever_ms,
      stack: calls([0]),
    },
    Fiber { ..http, deadline_ms: forever_ms },
    Fiber { ..http, deadline_ms: worlds.clock_ms + 5000 },
    http,
    batch,
    batch,
  ]

  Scene { world: World { fibers }, functions: ["query", "serve", "load"], locks: ["db"] }
}

test "threads that share their waits get the first timeout that isn't far off" with scenarios {
  stdout = """
    6 threads in the dump
      6 wakeable
    No deadlock was found.

    == STALL 1: 1 wakeable thread delays 5 others ==

      #1 query
        waits for input or output on descriptor 7
      stack:
        query+0x10

    == Delayed by stall 1 alone: 5 threads ==

      #2 http, #3 http and #4 http
        wait to own lock db, held by #1 query
        or for timeouts, the first due in 5.000s
      stack of these 3 threads:
        serve+0x10

      #5 batch and #6 batch
        wait to own lock db, held by #1 query
      stack of these 2 threads:
        load+0x10

    """

  expect_output(mixed_convoy(), "--stalls", CommandResult { stdout })
}

test "far-off timeouts don't show in the list of threads" with scenarios {
  stdout = """
    1\twakeable\t-\tquery\tin stall 1
    2\twakeable\t-\thttp\tdelayed by stall 1
    3\twakeable\t-\thttp\tdelayed by stall 1
    4\twakeable\t-\thttp\tdelayed by stall 1
    5\twakeable\t-\tbatch\tdelayed by stall 1
    6\twakeable\t-\tbatch\tdelayed by stall 1

    """

  expect_output(mixed_convoy(), "--stalls --threads", CommandResult { stdout })
}

test "the section on timeouts is left out if all of them are far off" with scenarios {
  fibers = [
    Fiber { name: "update", holds: [:own(0)], waits: [:own(0)], stack: calls([0]) },
    Fiber { name: "listen", waits: [:io(3)], deadline_ms: forever_ms, stack: calls([1]) },
  ]

  scene = Scene { world: World { fibers }, functions: ["update", "accept"], locks: ["table"] }
  stdout = """
    2 threads in the dump
      1 deadlocked, in 1 knot
      1 wakeable

    == DEADLOCK: knot 1 has 1 thread, and holds up 0 others ==

      #1 update
        waits to own lock table, held by #1 update
      stack:
        update+0x10

    == Asleep, but might be woken: 1 thread ==

      #2 listen
        waits for input or output on descriptor 3
      stack:
        accept+0x10

    """

  expect_output(scene, "", CommandResult { exit_code: 1, stdout })
}

test "a thread isn't called stuck though only a far-off timeout could wake it" with scenarios {
  deadline_ms = u64.max_value()
  fibers = [
    Fiber { name: "update", holds: [:own(0)], waits: [:own(0)], deadline_ms, stack: calls([0]) },
    Fiber { name: "http", waits: [:own(0)], stack: calls([1]) },
    Fiber { name: "parked", deadline_ms, stack: calls([2]) },
  ]

  scene = Scene { world: World { fibers }, functions: ["update", "get", "sleep"], locks: ["table"] }
  stdout = """
    3 threads in the dump
      3 wakeable
    No deadlock was found.

    == Asleep, but might be woken: 3 threads ==

      #1 update
        waits to own lock table, held by #1 update
        or for a far-off timeout
      stack:
        update+0x10

      #2 http
        waits to own lock table, held by #1 update
      stack:
        get+0x10

      #3 parked
        waits for a far-off timeout
      stack:
        sleep+0x10

    """

  expect_output(scene, "", CommandResult { stdout })
}

// Two threads take two locks in opposite orders, and only a far-off timeout will part them.
fn far_off_cycle() -> Scene {
  debit = Fiber { name: "debit", holds: [:own(0)], waits: [:own(1)], stack: calls([1]) }
  http = Fiber { name: "http", waits: [:own(0)], stack: calls([2]) }
  fibers = [
    Fiber { name: "main", deadline_ms: forever_ms, stack: calls([0]) },
    Fiber { name: "listen", waits: [:io(3)], deadline_ms: forever_ms, stack: calls([0]) },
    Fiber { ..debit, deadline_ms: forever_ms },
    Fiber { name: "credit", holds: [:own(1)], waits: [:own(0)], stack: calls([1]) },
    http,
    Fiber { ..http, deadline_ms: forever_ms },
    Fiber { ..http, deadline_ms: worlds.clock_ms + 5000 },
  ]

  Scene { world: World { fibers }, functions: ["park", "transfer", "serve"], locks: ["a", "b"] }
}

test "a far-off timeout is shown where it's all that keeps a thread wakeable" with scenarios {
  stdout = """
    7 threads in the dump
      7 wakeable
    No deadlock was found.

    == Asleep with a timeout: 1 thread ==

      #7 http
        waits to own lock a, held by #3 debit
        or for a timeout, due in 5.000s
      stack:
        serve+0x10

    == Asleep, but might be woken: 6 threads ==

      #1 main
        waits for a far-off timeout
      #2 listen
        waits for input or output on descriptor 3
      stack of these 2 threads:
        park+0x10

      #3 debit
        waits to own lock b, held by #4 credit
        or for a far-off timeout
      #4 credit
        waits to own lock a, held by #3 debit
      stack of these 2 threads:
        transfer+0x10

      #5 http and #6 http
        wait to own lock a, held by #3 debit
        or for a far-off timeout
      stack of these 2 threads:
        serve+0x10

    """

  expect_output(far_off_cycle(), "", CommandResult { stdout })
}

test "the report on stalls shows a far-off timeout that matters, unless it gives a nearer one"
    with scenarios {
  stdout = """
    7 threads in the dump
      7 wakeable
    No deadlock was found.

    == STALL 1: a loop of 2 threads delays 3 others ==

      #3 debit
        waits to own lock b, held by #4 credit
        or for a far-off timeout
      #4 credit
        waits to own lock a, held by #3 debit
      stack of these 2 threads:
        transfer+0x10

    == Delayed by stall 1 alone: 3 threads ==

      #5 http, #6 http and #7 http
        wait to own lock a, held by #3 debit
        or for timeouts, the first due in 5.000s
      stack of these 3 threads:
        serve+0x10

    """

  expect_output(far_off_cycle(), "--stalls", CommandResult { stdout })
}

test "far-off timeouts matter if their threads would be frozen without them" with scenarios {
  worker = Fiber { name: "worker", waits: [:receive(0)], stack: calls([0]) }
  parked = Fiber { name: "parked", deadline_ms: forever_ms, stack: calls([1]) }
  fibers = [worker, Fiber { ..worker, deadline_ms: forever_ms }, parked, parked]
  scene = Scene {
    world: World { fibers, channels: [Pipe { unlisted_senders: 1 }] },
    functions: ["next", "park"],
    channels: ["jobs"],
  }

  stdout = """
    4 threads in the dump
      4 wakeable
    No deadlock was found.

    == Asleep, but might be woken: 4 threads ==

      #1 worker and #2 worker
        wait to receive from channel jobs (unbuffered), whose sending end is with 1 unlisted holder
        or for a far-off timeout
      stack of these 2 threads:
        next+0x10

      #3 parked and #4 parked
        wait for a far-off timeout
      stack of these 2 threads:
        park+0x10

    """

  expect_output(scene, "", CommandResult { stdout })
}
