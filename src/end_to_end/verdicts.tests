// Runs the command on programs with knots, dead ends and frozen threads.
import server/scenarios { CommandResult, run_command }
import ../main { expect_output, with_dump }
import ../worlds { Fiber, Latch, Pipe, World }
import ./scenes { Scene, calls, hung }

test "every thread is listed once, with its classification" with scenarios {
  stdout = """
    1\trunning\t-\tmain
    2\tdeadlocked\tknot 1\treload
    3\tdeadlocked\tknot 1\taudit
    4\tbehind\tknot 1\tworker
    5\tbehind\tknot 1\tworker
    6\texited\t-\tcache
    7\tstranded\tthread 6\tflush
    8\tbehind\tseveral\tcloser
    9\twakeable\t-\tpoll

    """

  with_dump(hung(), () => {
    expect run_command("--threads dump") == CommandResult { exit_code: 1, stdout }
  })
}

test "the report has a summary, and then each knot, what's behind it and the other threads"
    with scenarios {
  stdout = """
    9 threads in the dump
      2 deadlocked, in 1 knot
      3 behind a deadlock
      1 stranded by a thread that exited
      1 wakeable
      1 running
      1 exited

    == DEADLOCK: knot 1 has 2 threads, and holds up 3 others ==

      #2 reload
        waits to own lock config, read by #3 audit, and 1 unlisted holder
      stack:
        spindle.park
        reload_config+0x10

      #3 audit
        waits to own lock accounts, held by #2 reload
      stack:
        spindle.park
        audit_accounts+0x10

    == Stuck behind knot 1 alone: 2 threads ==

      #4 worker and #5 worker
        wait to read lock config, queued behind #2 reload
      stack of these 2 threads:
        spindle.park
        serve+0x10

    == Stuck behind a knot, and also another knot or an exited thread: 1 thread ==

      #8 closer
        waits for #2 reload to exit
        or to own lock 0x7f0000000020, held by #6 cache (exited)
      stack:
        spindle.park
        main+0x20

    == DEAD END: #6 cache (exited) holds up 2 threads ==

      #7 flush
        waits to send on channel 0x7f0000000220 (8 of 8 full), whose receiving end is with #6 cache (exited)
      stack:
        spindle.park
        0x9999

    == Asleep with a timeout: 1 thread ==

      #9 poll
        waits to receive from channel requests (unbuffered), whose sending end is with #1 main
        or for input or output on descriptor 4
        or for a timeout, due in 2.500s
      stack:
        spindle.park

    == Running: 1 thread ==

      #1 main
      stack:
        main+0x4

    """

  with_dump(hung(), () => {
    expect run_command("dump") == CommandResult { exit_code: 1, stdout }
  })
}

test "a dump with no threads has no deadlock" with scenarios {
  with_dump(World { fibers: [] }, () => {
    expect run_command("dump")
      == CommandResult { stdout: "0 threads in the dump\nNo deadlock was found.\n" }
  })
}

test "a knot is reported though an exited thread holds an end of its channel" with scenarios {
  fibers = [
    Fiber { name: "collector", holds: [:own(0), :receive(0)], waits: [:receive(0)] },
    Fiber { name: "worker", holds: [:send(0)], waits: [:own(0)], stack: [0x1000, 0x1110] },
    Fiber { name: "helper", phase: :exited, holds: [:send(0)] },
    Fiber { name: "http", waits: [:own(0)], stack: [0x1000, 0x1410] },
  ]

  listed = """
    1\tdeadlocked\tknot 1\tcollector
    2\tdeadlocked\tknot 1\tworker
    3\texited\t-\thelper
    4\tbehind\tknot 1\thttp

    """

  reported = """
    4 threads in the dump
      2 deadlocked, in 1 knot
      1 behind a deadlock
      1 exited

    == DEADLOCK: knot 1 has 2 threads, and holds up 1 other ==

      #1 collector
        waits to receive from channel requests (unbuffered), whose sending ends are with #2 worker and #3 helper (exited)
      stack:
        spindle.park

      #2 worker
        waits to own lock accounts, held by #1 collector
      stack:
        spindle.park
        main+0x10

    == Stuck behind knot 1 alone: 1 thread ==

      #4 http
        waits to own lock accounts, held by #1 collector
      stack:
        spindle.park
        serve+0x10

    """

  with_dump(World { fibers }, () => {
    expect run_command("--threads dump") == CommandResult { exit_code: 1, stdout: listed }
    expect run_command("dump") == CommandResult { exit_code: 1, stdout: reported }
  })
}

// Main joins a worker, and both workers receive from a channel whose sending end is in a global.
fn idle_workers(others: List<Fiber>) -> World {
  joiner = Fiber { name: "main", waits: [:join(1)], stack: [0x1010, 0x1110] }
  worker = Fiber {
    name: "worker",
    holds: [:receive(0)],
    waits: [:receive(0)],
    stack: [0x1010, 0x1410],
  }

  World { fibers: [joiner, worker, worker] + others, channels: [Pipe { unlisted_senders: 1 }] }
}

test "a program in which no thread can run is frozen" with scenarios {
  stdout = """
    3 threads in the dump
      3 frozen, as no thread can run

    == Frozen: 3 threads ==

      #2 worker and #3 worker
        wait to receive from channel requests (unbuffered), whose sending end is with 1 unlisted holder
      stack of these 2 threads:
        spindle.park+0x10
        serve+0x10

      #1 main
        waits for #2 worker to exit
      stack:
        spindle.park+0x10
        main+0x10

    """

  with_dump(idle_workers([]), () => {
    expect run_command("dump") == CommandResult { exit_code: 1, stdout }
  })
}

test "one timer or one satisfied wait, anywhere, keeps a program from being frozen" with scenarios {
  timer: List<Fiber> = [Fiber { name: "cron", deadline_ms: 0x7f_7f7f_7f7f }]
  satisfied: List<Fiber> = [
    Fiber { name: "reaper", waits: [:join(4)] },
    Fiber { name: "child", phase: :exited },
  ]
  (others, lines) = each(
    (timer, "4\twakeable\t-\tcron\n"),
    (satisfied, "4\twakeable\t-\treaper\n5\texited\t-\tchild\n"),
  )

  stdout = "1\twakeable\t-\tmain\n2\twakeable\t-\tworker\n3\twakeable\t-\tworker\n{lines}"
  with_dump(idle_workers(others), () => {
    expect run_command("--threads dump") == CommandResult { stdout }
  })
}

test "a frozen thread counts for no knot or dead end" with scenarios {
  world = World {
    fibers: [
      Fiber { name: "update", holds: [:own(0)], waits: [:own(0)] },
      Fiber { name: "http", waits: [:own(0)] },
      Fiber { name: "logger", waits: [:own(2)] },
      Fiber { name: "rotate", phase: :exited, holds: [:own(2)] },
      Fiber { name: "reload", waits: [:own(0), :own(1)] },
    ],
    locks: [Latch {}, Latch { unlisted_readers: 1 }, Latch {}],
  }

  listed = """
    1\tdeadlocked\tknot 1\tupdate
    2\tbehind\tknot 1\thttp
    3\tstranded\tthread 4\tlogger
    4\texited\t-\trotate
    5\tfrozen\t-\treload

    """

  reported = """
    5 threads in the dump
      1 deadlocked, in 1 knot
      1 behind a deadlock
      1 stranded by a thread that exited
      1 frozen, as no thread can run
      1 exited

    == DEADLOCK: knot 1 has 1 thread, and holds up 1 other ==

      #1 update
        waits to own lock accounts, held by #1 update
      stack:
        spindle.park

    == Stuck behind knot 1 alone: 1 thread ==

      #2 http
        waits to own lock accounts, held by #1 update
      stack:
        spindle.park

    == DEAD END: #4 rotate (exited) holds up 1 thread ==

      #3 logger
        waits to own lock 0x7f0000000020, held by #4 rotate (exited)
      stack:
        spindle.park

    == Frozen: 1 thread ==

      #5 reload
        waits to own lock accounts, held by #1 update
        or to own lock config, read by 1 unlisted holder
      stack:
        spindle.park

    """

  with_dump(world, () => {
    expect run_command("--threads dump") == CommandResult { exit_code: 1, stdout: listed }
    expect run_command("dump") == CommandResult { exit_code: 1, stdout: reported }
  })
}

test "a wait that's already over is shown with the state of its lock or channel" with scenarios {
  tick = Fiber { name: "tick", stack: calls([2]) }
  world = World {
    fibers: [
      Fiber { name: "main", phase: :on_processor, holds: [:share(0)], stack: calls([0]) },
      Fiber {
        waits: [:own(1), :own(0), :send(0), :receive(1)],
        deadline_ms: worlds.clock_ms,
        stack: calls([1]),
      },
      Fiber { ..tick, deadline_ms: 0 },
      Fiber { ..tick, deadline_ms: worlds.clock_ms + 20 },
    ],
    locks: [Latch { unlisted_readers: 2 }, Latch {}],
    channels: [Pipe {}, Pipe { buffered: 1, capacity: 4 }],
  }

  scene = Scene {
    world,
    functions: ["main", "select", "sleep"],
    locks: ["config"],
    channels: ["jobs", "done"],
  }

  stdout = """
    4 threads in the dump
      3 wakeable
      1 running
    No deadlock was found.

    == Asleep with a timeout: 3 threads ==

      #3 tick and #4 tick
        wait for timeouts, the first overdue
      stack of these 2 threads:
        sleep+0x10

      #2
        waits to own lock 0x7f0000000010, which is free
        or to own lock config, read by #1 main, and 2 unlisted holders
        or to send on channel jobs (unbuffered), which has no receiving end left
        or to receive from channel done (1 of 4 full), which has no sending end left
        or for a timeout, due in 0.000s
      stack:
        select+0x10

    == Running: 1 thread ==

      #1 main
      stack:
        main+0x10

    """

  expect_output(scene, "", CommandResult { stdout })
}

test "the knots and the dead ends that hold up the most come first" with scenarios {
  http = Fiber { name: "http", stack: calls([1]) }
  fibers = [
    Fiber { name: "first", waits: [:join(0)], stack: calls([0]) },
    Fiber { name: "second", waits: [:join(1)], stack: calls([0]) },
    Fiber { ..http, waits: [:join(0)] },
    Fiber { ..http, waits: [:join(1)] },
    Fiber { ..http, waits: [:join(1)] },
    Fiber { name: "old", phase: :exited, holds: [:share(0)], stack: calls([2]) },
    Fiber { name: "rotate", phase: :exited, holds: [:share(0), :own(1)], stack: calls([2]) },
    Fiber { name: "logger", waits: [:own(0)], stack: calls([3]) },
    Fiber { name: "search", waits: [:share(1)], stack: calls([4]) },
  ]

  scene = Scene {
    world: World { fibers },
    functions: ["join", "serve", "work", "flush", "find"],
    locks: ["log", "index"],
  }

  stdout = """
    9 threads in the dump
      2 deadlocked, in 2 knots
      3 behind a deadlock
      2 stranded by a thread that exited
      2 exited

    == DEADLOCK: knot 1 has 1 thread, and holds up 2 others ==

      #2 second
        waits for #2 second to exit
      stack:
        join+0x10

    == DEADLOCK: knot 2 has 1 thread, and holds up 1 other ==

      #1 first
        waits for #1 first to exit
      stack:
        join+0x10

    == Stuck behind knot 1 alone: 2 threads ==

      #4 http and #5 http
        wait for #2 second to exit
      stack of these 2 threads:
        serve+0x10

    == Stuck behind knot 2 alone: 1 thread ==

      #3 http
        waits for #1 first to exit
      stack:
        serve+0x10

    == DEAD END: #7 rotate (exited) holds up 2 threads ==

      #9 search
        waits to read lock index, held by #7 rotate (exited)
      stack:
        find+0x10

    == DEAD END: #6 old (exited) holds up 1 thread ==

    == Stranded by several exited threads: 1 thread ==

      #8 logger
        waits to own lock log, read by #6 old (exited) and #7 rotate (exited)
      stack:
        flush+0x10

    """

  expect_output(scene, "", CommandResult { exit_code: 1, stdout })
}
