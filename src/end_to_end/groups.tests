// Runs the command to see which threads share their lines, and which of those groups are shown.
import server/scenarios { CommandResult }
import ../main { expect_output }
import ../worlds { Fiber, Latch, World }
import ./scenes { Scene, calls, forever_ms }

test "threads whose waits differ only in order are one group, in the first one's order"
    with scenarios {
  worker = Fiber { name: "worker", holds: [:receive(0), :receive(1)], stack: calls([1]) }
  fibers = [
    Fiber { name: "main", phase: :on_processor, holds: [:send(0), :send(1)], stack: calls([0]) },
    Fiber { ..worker, holds: [:receive(0)], waits: [:receive(0)] },
    Fiber { ..worker, waits: [:receive(1), :receive(0)] },
    Fiber { ..worker, waits: [:receive(0), :receive(1)] },
    Fiber { ..worker, waits: [:receive(0), :receive(1)] },
  ]

  scene = Scene {
    world: World { fibers },
    functions: ["main", "select"],
    channels: ["jobs", "quit"],
  }

  stdout = """
    5 threads in the dump
      4 wakeable
      1 running
    No deadlock was found.

    == Asleep, but might be woken: 4 threads ==

      #3 worker, #4 worker and #5 worker
        wait to receive from channel quit (unbuffered), whose sending end is with #1 main
        or to receive from channel jobs (unbuffered), whose sending end is with #1 main
      #2 worker
        waits to receive from channel jobs (unbuffered), whose sending end is with #1 main
      stack of these 4 threads:
        select+0x10

    == Running: 1 thread ==

      #1 main
      stack:
        main+0x10

    """

  expect_output(scene, "", CommandResult { stdout })
}

test "the most urgent timeout is shown after five larger groups" with scenarios {
  soon = worlds.clock_ms + 1
  later = worlds.clock_ms + 86_400_000
  var fibers: List<Fiber> = [Fiber { name: "main", phase: :on_processor, stack: calls([0]) }]
  deadlines: List<List<u64>> =
    [[soon + 4999], [soon, forever_ms, forever_ms]] + List.filled(5, [later, later])
  for lock, queued in deadlines {
    fibers[0].holds.push(:own(lock))
    for deadline_ms in queued {
      fibers.push(Fiber { name: "w", waits: [:own(lock)], deadline_ms, stack: calls([1]) })
    }
  }

  scene = Scene {
    world: World { fibers, locks: List.filled(7, Latch {}) },
    functions: ["main", "get"],
    locks: List.filled_by(7, at => "shard{at}"),
  }

  stdout = """
    15 threads in the dump
      14 wakeable
       1 running
    No deadlock was found.

    == Asleep with a timeout: 12 threads ==

      #6 w and #7 w
        wait to own lock shard2, held by #1 main
        or for timeouts, the first due in 86400.000s
      #8 w and #9 w
        wait to own lock shard3, held by #1 main
        or for timeouts, the first due in 86400.000s
      #10 w and #11 w
        wait to own lock shard4, held by #1 main
        or for timeouts, the first due in 86400.000s
      #12 w and #13 w
        wait to own lock shard5, held by #1 main
        or for timeouts, the first due in 86400.000s
      #14 w and #15 w
        wait to own lock shard6, held by #1 main
        or for timeouts, the first due in 86400.000s
      #3 w
        waits to own lock shard1, held by #1 main
        or for a timeout, due in 0.001s
      and 1 thread with other waits
      stack of these 12 threads:
        get+0x10

    == Asleep, but might be woken: 2 threads ==

      #4 w and #5 w
        wait to own lock shard1, held by #1 main
      stack of these 2 threads:
        get+0x10

    == Running: 1 thread ==

      #1 main
      stack:
        main+0x10

    """

  expect_output(scene, "", CommandResult { stdout })
}

test "of two heads with the earliest timeout, only the first is shown as a sixth" with scenarios {
  readers = List.filled_by(7, at => Fiber {
    name: "conn",
    holds: [:share(0)],
    waits: [:io(at + 1)],
    deadline_ms: if at < 5 { forever_ms } else { worlds.clock_ms + 50 },
    stack: calls([0]),
  })

  fibers = readers + [Fiber { name: "update", waits: [:own(0)], stack: calls([1]) }]
  scene = Scene { world: World { fibers }, functions: ["read", "update"], locks: ["table"] }
  stdout = """
    8 threads in the dump
      8 wakeable
    No deadlock was found.

    == STALL 1: 7 wakeable threads delay 1 other ==

      #1 conn
        waits for input or output on descriptor 1
      #2 conn
        waits for input or output on descriptor 2
      #3 conn
        waits for input or output on descriptor 3
      #4 conn
        waits for input or output on descriptor 4
      #5 conn
        waits for input or output on descriptor 5
      #6 conn
        waits for input or output on descriptor 6
        or for a timeout, due in 0.050s
      and 1 thread with other waits
      stack of these 7 threads:
        read+0x10

    == Delayed by stall 1 alone: 1 thread ==

      #8 update
        waits to own lock table, read by #1 conn, #2 conn, #3 conn and 4 more
      stack:
        update+0x10

    """

  expect_output(scene, "--stalls", CommandResult { stdout })
}
