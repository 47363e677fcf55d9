// Runs the real main for the tests in end_to_end/, and tests `explain` on many dumps at a time.
import random
import server/scenarios { CommandResult, run_command, start_command, write_file }
import ./dump_files { DumpFile, sealed }
import ./end_to_end/scenes { Scene, calls, forever_ms, hung, memory_of }
import ./spindle
import ./worlds { Fiber, Latch, World }

// Runs `check` on a simulated machine that has the command, and these bytes in a file named dump.
pub fn with_bytes(bytes: [u8], check: fn()) {
  scenarios.run(main, autostart: false, () => {
    write_file("dump", bytes)
    check()
  })
}

pub fn with_file(file: DumpFile, check: fn()) { with_bytes(file.bytes(), check) }

pub fn with_dump(world: World, check: fn()) { with_file(memory_of(world).file(), check) }

pub fn expect_output(scene: Scene, arguments: Str, expected: CommandResult) {
  with_file(scene.file(), () => { expect run_command("{arguments} dump") == expected })
}

test "asking for stalls changes no exit code, summary or field of the list" {
  for seed in 0..600 {
    var rng = random.new(u64(seed))
    for world in [spindle.random_slow_world(edit rng), spindle.random_quiet_world(edit rng)] {
      file = world.memory().dump()
      plain = explain(file, lists_threads: false, finds_stalls: false)
      stalled = explain(file, lists_threads: false, finds_stalls: true)
      expect stalled.exit_code == plain.exit_code
      expect stalled.text.cut_text("\n== ").0.trim_suffix("No stall was found.\n")
        == plain.text.cut_text("\n== ").0

      listed = explain(file, lists_threads: true, finds_stalls: true)
      expect listed.exit_code == plain.exit_code
      expect listed.text.lines().map(line => line.cut_last('\t').0)
        == explain(file, lists_threads: true, finds_stalls: false).text.lines()
    }
  }
}

test "a knot's line names the knot's own threads first, and other lines don't" with scenarios {
  done = Fiber { name: "done", phase: :exited, holds: [:share(0)] }
  fibers = [
    done,
    Fiber { name: "update", holds: [:share(0), :own(1)], waits: [:own(1)], stack: calls([0]) },
    done,
    Fiber { name: "writer", holds: [:own(2)], waits: [:own(0)], stack: calls([1]) },
    Fiber { name: "reader", holds: [:share(0)], waits: [:own(2)], stack: calls([2]) },
    Fiber { name: "http", waits: [:own(0)], stack: calls([3]) },
  ]

  scene = Scene {
    world: World { fibers },
    functions: ["update", "write", "read", "serve"],
    locks: ["shared", "table", "log"],
  }

  stdout = """
    6 threads in the dump
      3 deadlocked, in 2 knots
      1 behind a deadlock
      2 exited

    == DEADLOCK: knot 1 has 1 thread, and holds up 1 other ==

      #2 update
        waits to own lock table, held by #2 update
      stack:
        update+0x10

    == DEADLOCK: knot 2 has 2 threads, and holds up 1 other ==

      #4 writer
        waits to own lock shared, read by #5 reader, #1 done (exited), #2 update and 1 more
      stack:
        write+0x10

      #5 reader
        waits to own lock log, held by #4 writer
      stack:
        read+0x10

    == Stuck behind a knot, and also another knot or an exited thread: 1 thread ==

      #6 http
        waits to own lock shared, read by #1 done (exited), #2 update, #3 done (exited) and 1 more
      stack:
        serve+0x10

    == DEAD END: #1 done (exited) holds up 1 thread ==

    == DEAD END: #3 done (exited) holds up 1 thread ==

    """

  expect_output(scene, "", CommandResult { exit_code: 1, stdout })
}

test "a loop's line names its own threads first, among readers and among writers" with scenarios {
  busy = Fiber { name: "busy", phase: :on_processor, holds: [:share(0)], stack: calls([0]) }
  tidy = Fiber { name: "tidy", waits: [:own(0), :join(0)], stack: calls([1]) }
  fibers = List.filled(3, busy) + List.filled(3, tidy) + [
    Fiber { name: "reload", waits: [:own(0)], deadline_ms: 55_000, stack: calls([2]) },
    Fiber { name: "pricing", holds: [:share(0)], waits: [:share(0)], stack: calls([3]) },
  ]

  scene = Scene {
    world: World { fibers },
    functions: ["scan", "sweep", "replace", "quote"],
    locks: ["config"],
  }

  stdout = """
    8 threads in the dump
      5 wakeable
      3 running
    No deadlock was found.

    == STALL 1: 3 running threads delay 3 others ==

      #1 busy, #2 busy and #3 busy
      stack of these 3 threads:
        scan+0x10

    == STALL 2: a loop of 2 threads delays 3 others ==

      #7 reload
        waits to own lock config, read by #8 pricing, #1 busy, #2 busy and 1 more
        or for a timeout, due in 5.000s
      stack:
        replace+0x10

      #8 pricing
        waits to read lock config, queued behind #7 reload, #4 tidy, #5 tidy and 1 more
      stack:
        quote+0x10

    == Delayed by several stalls: 3 threads ==

      #4 tidy, #5 tidy and #6 tidy
        wait to own lock config, read by #1 busy, #2 busy, #3 busy and 1 more
        or for #1 busy to exit
      stack of these 3 threads:
        sweep+0x10

    """

  expect_output(scene, "--stalls", CommandResult { stdout })
}

test "the most urgent timeout is shown after five larger groups" with scenarios {
  soon = worlds.clock_ms + 1
  later = worlds.clock_ms + 86_400_000
  var fibers: List<Fiber> = [Fiber { name: "main", phase: :on_processor, stack: calls([0]) }]
  deadlines: List<List<u64>> =
    [[soon + 4999], [soon, forever_ms, forever_ms]] + List.filled(5, [later, later])
  for lock, queued in deadlines {
    fibers[0].holds.push(:own(lock))
    for deadline_ms in queued {
      fibers.push(Fiber { name: "w", waits: [:own(lock)], deadline_ms, stack: calls([1]) })
    }
  }

  scene = Scene {
    world: World { fibers, locks: List.filled(7, Latch {}) },
    functions: ["main", "get"],
    locks: List.filled_by(7, at => "shard{at}"),
  }

  stdout = """
    15 threads in the dump
      14 wakeable
       1 running
    No deadlock was found.

    == Asleep with a timeout: 12 threads ==

      #6 w and #7 w
        wait to own lock shard2, held by #1 main
        or for timeouts, the first due in 86400.000s
      #8 w and #9 w
        wait to own lock shard3, held by #1 main
        or for timeouts, the first due in 86400.000s
      #10 w and #11 w
        wait to own lock shard4, held by #1 main
        or for timeouts, the first due in 86400.000s
      #12 w and #13 w
        wait to own lock shard5, held by #1 main
        or for timeouts, the first due in 86400.000s
      #14 w and #15 w
        wait to own lock shard6, held by #1 main
        or for timeouts, the first due in 86400.000s
      #3 w
        waits to own lock shard1, held by #1 main
        or for a timeout, due in 0.001s
      and 1 thread with other waits
      stack of these 12 threads:
        get+0x10

    == Asleep, but might be woken: 2 threads ==

      #4 w and #5 w
        wait to own lock shard1, held by #1 main
      stack of these 2 threads:
        get+0x10

    == Running: 1 thread ==

      #1 main
      stack:
        main+0x10

    """

  expect_output(scene, "", CommandResult { stdout })
}

test "of two heads with the earliest timeout, only the first is shown as a sixth" with scenarios {
  readers = List.filled_by(7, at => Fiber {
    name: "conn",
    holds: [:share(0)],
    waits: [:io(at + 1)],
    deadline_ms: if at < 5 { forever_ms } else { worlds.clock_ms + 50 },
    stack: calls([0]),
  })

  fibers = readers + [Fiber { name: "update", waits: [:own(0)], stack: calls([1]) }]
  scene = Scene { world: World { fibers }, functions: ["read", "update"], locks: ["table"] }
  stdout = """
    8 threads in the dump
      8 wakeable
    No deadlock was found.

    == STALL 1: 7 wakeable threads delay 1 other ==

      #1 conn
        waits for input or output on descriptor 1
      #2 conn
        waits for input or output on descriptor 2
      #3 conn
        waits for input or output on descriptor 3
      #4 conn
        waits for input or output on descriptor 4
      #5 conn
        waits for input or output on descriptor 5
      #6 conn
        waits for input or output on descriptor 6
        or for a timeout, due in 0.050s
      and 1 thread with other waits
      stack of these 7 threads:
        read+0x10

    == Delayed by stall 1 alone: 1 thread ==

      #8 update
        waits to own lock table, read by #1 conn, #2 conn, #3 conn and 4 more
      stack:
        update+0x10

    """

  expect_output(scene, "--stalls", CommandResult { stdout })
}

test "threads whose waits differ only in order are one group, in the first one's order"
    with scenarios {
  worker = Fiber { name: "worker", holds: [:receive(0), :receive(1)], stack: calls([1]) }
  fibers = [
    Fiber { name: "main", phase: :on_processor, holds: [:send(0), :send(1)], stack: calls([0]) },
    Fiber { ..worker, holds: [:receive(0)], waits: [:receive(0)] },
    Fiber { ..worker, waits: [:receive(1), :receive(0)] },
    Fiber { ..worker, waits: [:receive(0), :receive(1)] },
    Fiber { ..worker, waits: [:receive(0), :receive(1)] },
  ]

  scene = Scene {
    world: World { fibers },
    functions: ["main", "select"],
    channels: ["jobs", "quit"],
  }

  stdout = """
    5 threads in the dump
      4 wakeable
      1 running
    No deadlock was found.

    == Asleep, but might be woken: 4 threads ==

      #3 worker, #4 worker and #5 worker
        wait to receive from channel quit (unbuffered), whose sending end is with #1 main
        or to receive from channel jobs (unbuffered), whose sending end is with #1 main
      #2 worker
        waits to receive from channel jobs (unbuffered), whose sending end is with #1 main
      stack of these 4 threads:
        select+0x10

    == Running: 1 thread ==

      #1 main
      stack:
        main+0x10

    """

  expect_output(scene, "", CommandResult { stdout })
}

test "a name can't forge a line or a field, or drive the terminal" with scenarios {
  with_dump(World { fibers: [Fiber { phase: :ready, name: "a\tb\n\u{1b}[2J" }] }, () => {
    expect run_command("--threads dump") == CommandResult { stdout: "1\trunning\t-\ta�b��[2J\n" }
    expect run_command("dump").stdout.contains("  #1 a�b��[2J\n")
  })
}

// One thread, with two frames, that waits for a lock that it owns.
fn relocker(symbols: List<(u64, u32, Text)>) -> DumpFile {
  fiber = Fiber { name: "update", holds: [:own(0)], waits: [:own(0)], stack: [0x1010, 0x1110] }
  DumpFile { ..memory_of(World { fibers: [fiber] }).file(), symbols }
}

fn relocker_report(lock: Str, inner: Str, outer: Str) -> CommandResult {
  stdout = """
    1 thread in the dump
      1 deadlocked, in 1 knot

    == DEADLOCK: knot 1 has 1 thread, and holds up 0 others ==

      #1 update
        waits to own lock {lock}, held by #1 update
      stack:
        {inner}+0x10
        {outer}+0x10

    """

  CommandResult { exit_code: 1, stdout }
}

test "a name of more than 256 characters is cut" with scenarios {
  file = relocker([
    (0x1000, 0x100, "a".repeat(256)),
    (0x1100, 0x100, "b".repeat(257)),
    (worlds.lock_address(0), 16, "é".repeat(300)),
  ])

  with_file(file, () => {
    expect run_command("dump")
      == relocker_report("é".repeat(256) + "...", "a".repeat(256), "b".repeat(256) + "...")
  })
}

fn refused(message: Str) -> CommandResult {
  CommandResult { exit_code: 2, stderr: "knots: {message}\n" }
}

test "empty symbols and segments are ignored" with scenarios {
  lock = worlds.lock_address(0)
  var file = relocker([
    (0x1000, 0x100, "park"),
    (0x1000, 0, "start"),
    (0x1008, 0, "label"),
    (0x1100, 0x100, "update"),
    (0x1100, 0, "start"),
    (0x1108, 0, "label"),
    (lock, 16, "table"),
    (lock, 0, "start"),
    (lock + 8, 0, "label"),
    (0x10, 0, "first"),
  ])

  file.segments.append([(lock, []), (lock + 16, [])])
  with_file(file, () => {
    expect run_command("dump") == relocker_report("table", "park", "update")
  })
}

test "an empty symbol doesn't hide an overlap" with scenarios {
  with_file(
    relocker([(0x1100, 0x100, "update"), (0x1108, 0, "label"), (0x1120, 16, "inner")]),
    () => {
      expect run_command("dump") == refused("the symbol at byte 1247 overlaps or is out of order")
    },
  )
}

test "input that can't be used gets a reason, and no report" with scenarios {
  with_dump(hung(), () => {
    expect run_command("x") == refused("\"x\": no such file or folder")
    expect run_command(each("", "-"), input: "hello") == refused("this isn't a Spindle dump")

    var memory = memory_of(hung())
    memory.set(worlds.lock_address(0), 7)
    write_file("dump", memory.dump())
    expect run_command("dump")
      == refused("the lock at 0x7f0000000000 has a word that the runtime never writes")
  })
}

test "another kind of file is refused before its end" with scenarios {
  with_dump(hung(), () => {
    process = start_command("")
    process.type_bytes([0x7f] + "ELF".bytes + List.filled(60, u8(0)))
    expect process.wait_for_exit(1m) == 2
    expect process.stdout() == "" and process.stderr() == "knots: this isn't a Spindle dump\n"
  })
}

test "input is refused at its first byte that's not a dump's, and no sooner" with scenarios {
  file = memory_of(hung()).dump()
  sound_bytes = each(0..8)
  with_dump(hung(), () => {
    (wrong, short, sound) = (start_command(""), start_command(""), start_command(""))
    for at in 0..sound_bytes {
      for process in [wrong, short, sound] {
        process.type_bytes([file[at]])
        expect process.wait_for_exit(1s) is none
      }
    }

    wrong.type_bytes([file[sound_bytes] + 1])
    short.close_input()
    for process in [wrong, short] {
      expect process.wait_for_exit(1s) == 2
      expect process.stdout() == "" and process.stderr() == "knots: this isn't a Spindle dump\n"
    }

    sound.type_bytes(file[sound_bytes..])
    sound.close_input()
    expect sound.wait_for_exit(1s) == 1 and sound.stdout() == run_command("dump").stdout
  })
}

test "each kind of damage to the file has its own reason" with scenarios {
  file = DumpFile { segments: [(0x100, [])] }.bytes()
  (damaged, reason) = each(
    (file[..8] + [2] + file[9..], "the dump has version 2, and only 1 is known"),
    (copy file[..50], "the checksum is wrong, so the dump is damaged or incomplete"),
    (sealed(file[..50]), "the dump ends inside the field at byte 48"),
    (sealed(file + [0]), "there's more data after the last symbol, at byte 56"),
    (
      DumpFile { segments: [(0x108, [])] }.bytes(),
      "the segment at byte 40 is misaligned, or overlaps or is out of order",
    ),
    (
      DumpFile { symbols: [(u64.max_value(), 1, "a")] }.bytes(),
      "the symbol at byte 40 overlaps or is out of order",
    ),
  )

  with_bytes(damaged, () => { expect run_command("dump") == refused(reason) })
}

test "a wrong command line isn't taken for a stuck thread" with scenarios {
  with_dump(hung(), () => {
    run = run_command(each("--thread dump", "dump dump"))
    expect run.exit_code == 2 and run.stdout == "" and run.stderr != ""
  })
}

test "a reader that goes away ends the tool with 141" with scenarios {
  with_dump(hung(), () => {
    process = start_command("dump")
    process.close_output()
    expect process.wait_for_exit(1m) == 141
  })
}

// Explains each damaged dump, which mustn't panic. Some have to get through and some not, or the
// damage would show little.
fn expect_survives(files: [List<u8>]) {
  lists_threads = each(false, true)
  finds_stalls = each(false, true)
  var refusals = 0
  for file in files {
    _ = explain(file, lists_threads, finds_stalls) catch _ { refusals += 1 }
  }

  expect 0 < refusals < files.size
}

// The checksum would stop nearly all of this damage, so it's made right again each time.
test "no flipped bit makes the command panic or hang" {
  file = memory_of(hung()).dump()
  expect_survives(List.filled_by(8 * file.size, bit => {
    var damaged = copy file
    damaged[bit / 8] ^= u8(1) << (bit % 8)
    sealed(damaged)
  }))
}

test "no word that's copied over another makes the command panic or hang" {
  memory = memory_of(hung())
  var files = List<List<u8>>()
  for word in Set.of(memory.bytes.load_le64s(each => each)) {
    for at in 0..memory.bytes.size by 8 {
      var damaged = copy memory
      damaged.bytes.store_le64(at, word)
      files.push(damaged.dump())
    }
  }

  expect_survives(files)
}
