// Runs the command to see whom a line names, and how threads and symbols are named.
import server/scenarios { CommandResult, run_command }
import ../main { expect_output, with_dump, with_file }
import ../worlds { Fiber, World }
import ./scenes { Scene, calls, relocker }

test "a knot's line names the knot's own threads first, and other lines don't" with scenarios {
  done = Fiber { name: "done", phase: :exited, holds: [:share(0)] }
  fibers = [
    done,
    Fiber { name: "update", holds: [:share(0), :own(1)], waits: [:own(1)], stack: calls([0]) },
    done,
    Fiber { name: "writer", holds: [:own(2)], waits: [:own(0)], stack: calls([1]) },
    Fiber { name: "reader", holds: [:share(0)], waits: [:own(2)], stack: calls([2]) },
    Fiber { name: "http", waits: [:own(0)], stack: calls([3]) },
  ]

  scene = Scene {
    world: World { fibers },
    functions: ["update", "write", "read", "serve"],
    locks: ["shared", "table", "log"],
  }

  stdout = """
    6 threads in the dump
      3 deadlocked, in 2 knots
      1 behind a deadlock
      2 exited

    == DEADLOCK: knot 1 has 1 thread, and holds up 1 other ==

      #2 update
        waits to own lock table, held by #2 update
      stack:
        update+0x10

    == DEADLOCK: knot 2 has 2 threads, and holds up 1 other ==

      #4 writer
        waits to own lock shared, read by #5 reader, #1 done (exited), #2 update and 1 more
      stack:
        write+0x10

      #5 reader
        waits to own lock log, held by #4 writer
      stack:
        read+0x10

    == Stuck behind a knot, and also another knot or an exited thread: 1 thread ==

      #6 http
        waits to own lock shared, read by #1 done (exited), #2 update, #3 done (exited) and 1 more
      stack:
        serve+0x10

    == DEAD END: #1 done (exited) holds up 1 thread ==

    == DEAD END: #3 done (exited) holds up 1 thread ==

    """

  expect_output(scene, "", CommandResult { exit_code: 1, stdout })
}

test "a loop's line names its own threads first, among readers and among writers" with scenarios {
  busy = Fiber { name: "busy", phase: :on_processor, holds: [:share(0)], stack: calls([0]) }
  tidy = Fiber { name: "tidy", waits: [:own(0), :join(0)], stack: calls([1]) }
  fibers = List.filled(3, busy) + List.filled(3, tidy) + [
    Fiber { name: "reload", waits: [:own(0)], deadline_ms: 55_000, stack: calls([2]) },
    Fiber { name: "pricing", holds: [:share(0)], waits: [:share(0)], stack: calls([3]) },
  ]

  scene = Scene {
    world: World { fibers },
    functions: ["scan", "sweep", "replace", "quote"],
    locks: ["config"],
  }

  stdout = """
    8 threads in the dump
      5 wakeable
      3 running
    No deadlock was found.

    == STALL 1: 3 running threads delay 3 others ==

      #1 busy, #2 busy and #3 busy
      stack of these 3 threads:
        scan+0x10

    == STALL 2: a loop of 2 threads delays 3 others ==

      #7 reload
        waits to own lock config, read by #8 pricing, #1 busy, #2 busy and 1 more
        or for a timeout, due in 5.000s
      stack:
        replace+0x10

      #8 pricing
        waits to read lock config, queued behind #7 reload, #4 tidy, #5 tidy and 1 more
      stack:
        quote+0x10

    == Delayed by several stalls: 3 threads ==

      #4 tidy, #5 tidy and #6 tidy
        wait to own lock config, read by #1 busy, #2 busy, #3 busy and 1 more
        or for #1 busy to exit
      stack of these 3 threads:
        sweep+0x10

    """

  expect_output(scene, "--stalls", CommandResult { stdout })
}

test "a name can't forge a line or a field, or drive the terminal" with scenarios {
  with_dump(World { fibers: [Fiber { phase: :ready, name: "a\tb\n\u{1b}[2J" }] }, () => {
    expect run_command("--threads dump") == CommandResult { stdout: "1\trunning\t-\ta�b��[2J\n" }
    expect run_command("dump").stdout.contains("  #1 a�b��[2J\n")
  })
}

fn relocker_report(lock: Str, inner: Str, outer: Str) -> CommandResult {
  stdout = """
    1 thread in the dump
      1 deadlocked, in 1 knot

    == DEADLOCK: knot 1 has 1 thread, and holds up 0 others ==

      #1 update
        waits to own lock {lock}, held by #1 update
      stack:
        {inner}+0x10
        {outer}+0x10

    """

  CommandResult { exit_code: 1, stdout }
}

test "a name of more than 256 characters is cut" with scenarios {
  file = relocker([
    (0x1000, 0x100, "a".repeat(256)),
    (0x1100, 0x100, "b".repeat(257)),
    (worlds.lock_address(0), 16, "é".repeat(300)),
  ])

  with_file(file, () => {
    expect run_command("dump")
      == relocker_report("é".repeat(256) + "...", "a".repeat(256), "b".repeat(256) + "...")
  })
}

test "empty symbols and segments are ignored" with scenarios {
  lock = worlds.lock_address(0)
  var file = relocker([
    (0x1000, 0x100, "park"),
    (0x1000, 0, "start"),
    (0x1008, 0, "label"),
    (0x1100, 0x100, "update"),
    (0x1100, 0, "start"),
    (0x1108, 0, "label"),
    (lock, 16, "table"),
    (lock, 0, "start"),
    (lock + 8, 0, "label"),
    (0x10, 0, "first"),
  ])

  file.segments.append([(lock, []), (lock + 16, [])])
  with_file(file, () => {
    expect run_command("dump") == relocker_report("table", "park", "update")
  })
}

test "a thread's name may be empty or fill its 16 bytes, and keeps to its field" with scenarios {
  fibers = [
    Fiber { name: "a\tb\n\u{1b}[2J", phase: :on_processor },
    Fiber { phase: :exited },
    Fiber { name: "sixteen-letters!", phase: :ready },
  ]

  stdout = """
    1\trunning\t-\ta�b��[2J\t-
    2\texited\t-\t\t-
    3\trunning\t-\tsixteen-letters!\t-

    """

  expect_output(Scene { world: World { fibers } }, "--threads --stalls", CommandResult { stdout })
}

test "a symbol with an empty name is printed as nothing" with scenarios {
  file = relocker([(0x1000, 0x100, ""), (0x1100, 0x100, "main"), (worlds.lock_address(0), 16, "")])
  with_file(file, () => {
    expect run_command("dump") == relocker_report("", "", "main")
  })
}
