// Runs the command with --stalls.
import server/scenarios { CommandResult, start_command }
import ../main { expect_output, with_bytes }
import ../worlds { Fiber, Pipe, World }
import ./scenes { Scene, calls, memory_of }

test "a convoy is traced to the thread at its head" with scenarios {
  http = Fiber { name: "http", waits: [:own(1)], stack: calls([0, 3]) }
  fibers = [
    Fiber { name: "query", holds: [:own(0), :send(0)], waits: [:io(7)], stack: calls([0, 1]) },
    Fiber { name: "fill", holds: [:own(1)], waits: [:own(0)], stack: calls([0, 2]) },
    http,
    http,
    Fiber { name: "idle", holds: [:receive(0)], waits: [:receive(0)], stack: calls([0, 4]) },
  ]

  scene = Scene {
    world: World { fibers },
    functions: ["park", "query", "fill", "get", "next"],
    locks: ["db", "cache"],
  }

  stdout = """
    5 threads in the dump
      5 wakeable
    No deadlock was found.

    == STALL 1: 1 wakeable thread delays 3 others ==

      #1 query
        waits for input or output on descriptor 7
      stack:
        park+0x10
        query+0x10

    == Delayed by stall 1 alone: 3 threads ==

      #3 http and #4 http
        wait to own lock cache, held by #2 fill
      stack of these 2 threads:
        park+0x10
        get+0x10

      #2 fill
        waits to own lock db, held by #1 query
      stack:
        park+0x10
        fill+0x10

    """

  expect_output(scene, "--stalls", CommandResult { stdout })
}

test "each loop is a stall, even if it delays no other thread" with scenarios {
  fibers = [
    Fiber { name: "main", holds: [:send(0)], waits: [:io(4)] },
    Fiber { name: "retry", holds: [:own(2)], waits: [:own(2)], deadline_ms: 1, stack: calls([1]) },
    Fiber {
      name: "debit",
      holds: [:own(0)],
      waits: [:own(1)],
      deadline_ms: worlds.clock_ms + 8_351_611,
      stack: calls([0]),
    },
    Fiber { name: "credit", holds: [:own(1)], waits: [:own(0), :receive(0)], stack: calls([0]) },
    Fiber { name: "http", waits: [:own(0)], stack: calls([2]) },
  ]

  scene = Scene {
    world: World { fibers },
    functions: ["transfer", "relock", "balance"],
    locks: ["a", "b", "c"],
    channels: ["shutdown"],
  }

  stdout = """
    5 threads in the dump
      5 wakeable
    No deadlock was found.

    == STALL 1: a loop of 2 threads delays 1 other ==

      #3 debit
        waits to own lock b, held by #4 credit
        or for a timeout, due in 8351.611s
      #4 credit
        waits to own lock a, held by #3 debit
        or to receive from channel shutdown (unbuffered), whose sending end is with #1 main
      stack of these 2 threads:
        transfer+0x10

    == STALL 2: a loop of 1 thread delays 0 others ==

      #2 retry
        waits to own lock c, held by #2 retry
        or for a timeout, overdue
      stack:
        relock+0x10

    == Delayed by stall 1 alone: 1 thread ==

      #5 http
        waits to own lock a, held by #3 debit
      stack:
        balance+0x10

    """

  expect_output(scene, "--stalls", CommandResult { stdout })
}

test "an exhausted pool shows once for each kind of head" with scenarios {
  worker = Fiber { name: "worker", holds: [:receive(0)], stack: calls([0]) }
  http = Fiber { name: "http", holds: [:send(0)], waits: [:send(0)], stack: calls([1]) }
  fibers = [
    Fiber { ..worker, phase: :on_processor },
    Fiber { ..worker, waits: [:io(5)] },
    Fiber { ..worker, waits: [:io(6)] },
    http,
    http,
    Fiber { name: "spare", waits: [:io(7)], stack: calls([0]) },
  ]

  scene = Scene {
    world: World { fibers, channels: [Pipe { buffered: 2, capacity: 2 }] },
    functions: ["query", "submit"],
    channels: ["jobs"],
  }

  stdout = """
    6 threads in the dump
      5 wakeable
      1 running
    No deadlock was found.

    == STALL 1: 2 wakeable threads delay 2 others ==

      #2 worker
        waits for input or output on descriptor 5
      #3 worker
        waits for input or output on descriptor 6
      stack of these 2 threads:
        query+0x10

    == STALL 2: 1 running thread delays 2 others ==

      #1 worker
      stack:
        query+0x10

    == Delayed by several stalls: 2 threads ==

      #4 http and #5 http
        wait to send on channel jobs (2 of 2 full), whose receiving ends are with #1 worker, #2 worker and #3 worker
      stack of these 2 threads:
        submit+0x10

    """

  expect_output(scene, "--stalls", CommandResult { stdout })
}

fn timeouts_behind_a_knot() -> Scene {
  deadline_ms = worlds.clock_ms + 8_351_614
  http = Fiber { name: "http", waits: [:own(0)], deadline_ms, stack: calls([3]) }
  fibers = [
    Fiber { name: "rotate", phase: :exited, holds: [:own(1)], stack: calls([0]) },
    Fiber { name: "update", holds: [:own(0)], waits: [:own(0)], stack: calls([1]) },
    Fiber { name: "report", waits: [:own(0)], stack: calls([2]) },
    http,
    http,
    Fiber { name: "logger", waits: [:own(1)], deadline_ms, stack: calls([4]) },
  ]

  Scene {
    world: World { fibers },
    functions: ["exit", "update", "scan", "serve", "flush"],
    locks: ["table", "log"],
  }
}

test "a head may be stuck, or have exited" with scenarios {
  stdout = """
    6 threads in the dump
      1 deadlocked, in 1 knot
      1 behind a deadlock
      3 wakeable
      1 exited

    == STALL 1: 1 stuck thread delays 2 others ==

      #2 update
        waits to own lock table, held by #2 update
      stack:
        update+0x10

    == STALL 2: 1 exited thread delays 1 other ==

      #1 rotate (exited)
      stack:
        exit+0x10

    == Delayed by stall 1 alone: 2 threads ==

      #4 http and #5 http
        wait to own lock table, held by #2 update
        or for timeouts, the first due in 8351.614s
      stack of these 2 threads:
        serve+0x10

    == Delayed by stall 2 alone: 1 thread ==

      #6 logger
        waits to own lock log, held by #1 rotate (exited)
        or for a timeout, due in 8351.614s
      stack:
        flush+0x10

    """

  expect_output(timeouts_behind_a_knot(), "--stalls", CommandResult { exit_code: 1, stdout })
}

test "the list of threads says which stall each is in, or is delayed by" with scenarios {
  stdout = """
    1\texited\t-\trotate\tin stall 2
    2\tdeadlocked\tknot 1\tupdate\tin stall 1
    3\tbehind\tknot 1\treport\t-
    4\twakeable\t-\thttp\tdelayed by stall 1
    5\twakeable\t-\thttp\tdelayed by stall 1
    6\twakeable\t-\tlogger\tdelayed by stall 2

    """

  arguments = each("--stalls --threads", "--threads --stalls")
  expect_output(timeouts_behind_a_knot(), arguments, CommandResult { exit_code: 1, stdout })
}

test "the report says that no stall was found if no thread is delayed" with scenarios {
  world = World {
    fibers: [
      Fiber { name: "main", phase: :ready, holds: [:own(0), :send(0), :receive(1), :send(2)] },
      Fiber { name: "idle", waits: [:receive(0)] },
      Fiber { name: "sender", waits: [:send(1)] },
      Fiber { name: "chooser", waits: [:own(0), :receive(2)] },
    ],
    channels: [Pipe {}, Pipe { unlisted_receivers: 1 }, Pipe { buffered: 1, capacity: 1 }],
  }

  stdout = """
    4 threads in the dump
      3 wakeable
      1 running
    No deadlock was found.
    No stall was found.

    """

  expect_output(Scene { world }, "--stalls", CommandResult { stdout })
}

test "a cycle with a way out is delayed by the thread that could end it" with scenarios {
  mailer = Fiber { name: "mailer", holds: [:receive(0)] }
  fibers = [
    Fiber { name: "packer", holds: [:own(0), :send(0)], waits: [:send(0)] },
    Fiber { ..mailer, waits: [:own(0)] },
    Fiber { ..mailer, phase: :on_processor },
    Fiber { ..mailer, phase: :exited },
  ]

  stdout = """
    1\twakeable\t-\tpacker\tdelayed by stall 1
    2\twakeable\t-\tmailer\tdelayed by stall 1
    3\trunning\t-\tmailer\tin stall 1
    4\texited\t-\tmailer\t-

    """

  expect_output(Scene { world: World { fibers } }, "--threads --stalls", CommandResult { stdout })
}

test "a running reader is no way out of a loop, and doesn't count its threads" with scenarios {
  fibers = [
    Fiber { name: "scan", phase: :on_processor, holds: [:share(0)] },
    Fiber { name: "reload", waits: [:own(0)], deadline_ms: 60_000 },
    Fiber { name: "pricing", holds: [:share(0)], waits: [:share(0)] },
    Fiber { name: "http", waits: [:share(0)] },
    Fiber { name: "drain", waits: [:join(0), :join(2)] },
  ]

  stdout = """
    1\trunning\t-\tscan\tin stall 2
    2\twakeable\t-\treload\tin stall 1
    3\twakeable\t-\tpricing\tin stall 1
    4\twakeable\t-\thttp\tdelayed by stall 1
    5\twakeable\t-\tdrain\tdelayed by several

    """

  expect_output(Scene { world: World { fibers } }, "--stalls --threads", CommandResult { stdout })
}

test "a dump with no threads, on standard input, has no stall" with scenarios {
  with_bytes([], () => {
    process = start_command("--stalls -")
    process.type_bytes(memory_of(World { fibers: [] }).dump())
    process.close_input()
    expect process.wait_for_exit(1m) == 0 and process.stderr() == ""
    expect process.stdout()
      == "0 threads in the dump\nNo deadlock was found.\nNo stall was found.\n"
  })
}
