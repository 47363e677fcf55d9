// Runs the command to see which threads share their lines or frames, and which groups are shown.
import server/scenarios { CommandResult, run_command }
import ../dump_files { DumpFile }
import ../main { expect_output, with_file }
import ../worlds { Fiber, Latch, World }
import ./scenes { Scene, calls, forever_ms, memory_of }

test "threads whose waits differ only in order are one group, in the first one's order"
    with scenarios {
  worker = Fiber { name: "worker", holds: [:receive(0), :receive(1)], stack: calls([1]) }
  fibers = [
    Fiber { name: "main", phase: :on_processor, holds: [:send(0), :send(1)], stack: calls([0]) },
    Fiber { ..worker, holds: [:receive(0)], waits: [:receive(0)] },
    Fiber { ..worker, waits: [:receive(1), :receive(0)] },
    Fiber { ..worker, waits: [:receive(0), :receive(1)] },
    Fiber { ..worker, waits: [:receive(0), :receive(1)] },
  ]

  scene = Scene {
    world: World { fibers },
    functions: ["main", "select"],
    channels: ["jobs", "quit"],
  }

  stdout = """
    5 threads in the dump
      4 wakeable
      1 running
    No deadlock was found.

    == Asleep, but might be woken: 4 threads ==

      #3 worker, #4 worker and #5 worker
        wait to receive from channel quit (unbuffered), whose sending end is with #1 main
        or to receive from channel jobs (unbuffered), whose sending end is with #1 main
      #2 worker
        waits to receive from channel jobs (unbuffered), whose sending end is with #1 main
      stack of these 4 threads:
        select+0x10

    == Running: 1 thread ==

      #1 main
      stack:
        main+0x10

    """

  expect_output(scene, "", CommandResult { stdout })
}

test "the most urgent timeout is shown after five larger groups" with scenarios {
  soon = worlds.clock_ms + 1
  later = worlds.clock_ms + 86_400_000
  var fibers: List<Fiber> = [Fiber { name: "main", phase: :on_processor, stack: calls([0]) }]
  deadlines: List<List<u64>> =
    [[soon + 4999], [soon, forever_ms, forever_ms]] + List.filled(5, [later, later])
  for lock, queued in deadlines {
    fibers[0].holds.push(:own(lock))
    for deadline_ms in queued {
      fibers.push(Fiber { name: "w", waits: [:own(lock)], deadline_ms, stack: calls([1]) })
    }
  }

  scene = Scene {
    world: World { fibers, locks: List.filled(7, Latch {}) },
    functions: ["main", "get"],
    locks: List.filled_by(7, at => "shard{at}"),
  }

  stdout = """
    15 threads in the dump
      14 wakeable
       1 running
    No deadlock was found.

    == Asleep with a timeout: 12 threads ==

      #6 w and #7 w
        wait to own lock shard2, held by #1 main
        or for timeouts, the first due in 86400.000s
      #8 w and #9 w
        wait to own lock shard3, held by #1 main
        or for timeouts, the first due in 86400.000s
      #10 w and #11 w
        wait to own lock shard4, held by #1 main
        or for timeouts, the first due in 86400.000s
      #12 w and #13 w
        wait to own lock shard5, held by #1 main
        or for timeouts, the first due in 86400.000s
      #14 w and #15 w
        wait to own lock shard6, held by #1 main
        or for timeouts, the first due in 86400.000s
      #3 w
        waits to own lock shard1, held by #1 main
        or for a timeout, due in 0.001s
      and 1 thread with other waits
      stack of these 12 threads:
        get+0x10

    == Asleep, but might be woken: 2 threads ==

      #4 w and #5 w
        wait to own lock shard1, held by #1 main
      stack of these 2 threads:
        get+0x10

    == Running: 1 thread ==

      #1 main
      stack:
        main+0x10

    """

  expect_output(scene, "", CommandResult { stdout })
}

test "of two heads with the earliest timeout, only the first is shown as a sixth" with scenarios {
  readers = List.filled_by(7, at => Fiber {
    name: "conn",
    holds: [:share(0)],
    waits: [:io(at + 1)],
    deadline_ms: if at < 5 { forever_ms } else { worlds.clock_ms + 50 },
    stack: calls([0]),
  })

  fibers = readers + [Fiber { name: "update", waits: [:own(0)], stack: calls([1]) }]
  scene = Scene { world: World { fibers }, functions: ["read", "update"], locks: ["table"] }
  stdout = """
    8 threads in the dump
      8 wakeable
    No deadlock was found.

    == STALL 1: 7 wakeable threads delay 1 other ==

      #1 conn
        waits for input or output on descriptor 1
      #2 conn
        waits for input or output on descriptor 2
      #3 conn
        waits for input or output on descriptor 3
      #4 conn
        waits for input or output on descriptor 4
      #5 conn
        waits for input or output on descriptor 5
      #6 conn
        waits for input or output on descriptor 6
        or for a timeout, due in 0.050s
      and 1 thread with other waits
      stack of these 7 threads:
        read+0x10

    == Delayed by stall 1 alone: 1 thread ==

      #8 update
        waits to own lock table, read by #1 conn, #2 conn, #3 conn and 4 more
      stack:
        update+0x10

    """

  expect_output(scene, "--stalls", CommandResult { stdout })
}

test "waits that only look alike aren't grouped" with scenarios {
  put = Fiber { name: "put", waits: [:own(0)], stack: calls([1]) }
  get = Fiber { name: "get", waits: [:share(0)], stack: calls([2]) }
  fibers = [
    Fiber { name: "scan", phase: :on_processor, holds: [:share(0)], stack: calls([0]) },
    put,
    get,
    put,
    get,
    get,
    Fiber { name: "poll", waits: [:io(3), :io(3)], stack: calls([3]) },
    Fiber { name: "poll", waits: [:io(3)], stack: calls([3]) },
  ]

  scene = Scene {
    world: World { fibers },
    functions: ["scan", "put", "get", "poll"],
    locks: ["table"],
  }

  stdout = """
    8 threads in the dump
      7 wakeable
      1 running
    No deadlock was found.

    == Asleep, but might be woken: 7 threads ==

      #5 get and #6 get
        wait to read lock table, queued behind #2 put and #4 put
      #3 get
        waits to read lock table, queued behind #2 put
      stack of these 3 threads:
        get+0x10

      #2 put and #4 put
        wait to own lock table, read by #1 scan
      stack of these 2 threads:
        put+0x10

      #7 poll
        waits for input or output on descriptor 3
        or for input or output on descriptor 3
      #8 poll
        waits for input or output on descriptor 3
      stack of these 2 threads:
        poll+0x10

    == Running: 1 thread ==

      #1 scan
      stack:
        scan+0x10

    """

  expect_output(scene, "", CommandResult { stdout })
}

test "frames that two stacks share are printed once, and a wild pointer cuts one short"
    with scenarios {
  fibers = [
    Fiber { name: "sound", phase: :on_processor, stack: calls([0, 1, 2]) },
    Fiber { name: "stray", phase: :on_processor, stack: calls([3]) },
    Fiber { name: "wild", phase: :on_processor, stack: calls([4]) },
  ]

  scene = Scene { world: World { fibers }, functions: ["sum", "audit", "main", "copy", "parse"] }
  var memory = memory_of(scene.world)
  first_frames = List.filled_by(3, at => worlds.thread_address(at) + 32)
  memory.set(first_frames[1], memory.get(first_frames[0]))
  memory.set(first_frames[2], 0x4141_4141)
  stdout = """
    3 threads in the dump
      3 running
    No deadlock was found.

    == Running: 3 threads ==

      #1 sound
      stack:
        sum+0x10
        (the rest, from the frame at 0x7f0000000500, may be another thread's)
        audit+0x10
        main+0x10

      #2 stray
      stack:
        copy+0x10
        (the rest, from the frame at 0x7f0000000500, may be another thread's, and is shown above)

      #3 wild
      stack:
        parse+0x10
        (the rest is unreadable)

    """

  with_file(DumpFile { ..memory.file(), symbols: scene.file().symbols }, () => {
    expect run_command("dump") == CommandResult { stdout }
  })
}
