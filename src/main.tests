// Runs the real main for the tests in end_to_end/, and tests `explain` on many dumps at a time.
import random
import server/scenarios { CommandResult, run_command, start_command, write_file }
import ./dump_files { DumpFile, sealed }
import ./end_to_end/scenes { Scene, hung, memory_of, relocker }
import ./spindle
import ./worlds { World }

// Runs `check` on a simulated machine that has the command, and these bytes in a file named dump.
pub fn with_bytes(bytes: [u8], check: fn()) {
  scenarios.run(main, autostart: false, () => {
    write_file("dump", bytes)
    check()
  })
}

pub fn with_file(file: DumpFile, check: fn()) { with_bytes(file.bytes(), check) }

pub fn with_dump(world: World, check: fn()) { with_file(memory_of(world).file(), check) }

pub fn expect_output(scene: Scene, arguments: Str, expected: CommandResult) {
  with_file(scene.file(), () => { expect run_command("{arguments} dump") == expected })
}

test "asking for stalls changes no exit code, summary or field of the list" {
  for seed in 0..600 {
    var rng = random.new(u64(seed))
    for world in [spindle.random_slow_world(edit rng), spindle.random_quiet_world(edit rng)] {
      file = world.memory().dump()
      plain = explain(file, lists_threads: false, finds_stalls: false)
      stalled = explain(file, lists_threads: false, finds_stalls: true)
      expect stalled.exit_code == plain.exit_code
      expect stalled.text.cut_text("\n== ").0.trim_suffix("No stall was found.\n")
        == plain.text.cut_text("\n== ").0

      listed = explain(file, lists_threads: true, finds_stalls: true)
      expect listed.exit_code == plain.exit_code
      expect listed.text.lines().map(line => line.cut_last('\t').0)
        == explain(file, lists_threads: true, finds_stalls: false).text.lines()
    }
  }
}

fn refused(message: Str) -> CommandResult {
  CommandResult { exit_code: 2, stderr: "knots: {message}\n" }
}

test "an empty symbol doesn't hide an overlap" with scenarios {
  file = relocker([(0x1100, 0x100, "update"), (0x1108, 0, "label"), (0x1120, 16, "inner")])
  with_file(file, () => {
    expect run_command("dump") == refused("the symbol at byte 1247 overlaps or is out of order")
  })
}

test "input that can't be used gets a reason, and no report" with scenarios {
  with_dump(hung(), () => {
    expect run_command("x") == refused("\"x\": no such file or folder")
    expect run_command(each("", "-"), input: "hello") == refused("this isn't a Spindle dump")

    var memory = memory_of(hung())
    memory.set(worlds.lock_address(0), 7)
    write_file("dump", memory.dump())
    expect run_command("dump")
      == refused("the lock at 0x7f0000000000 has a word that the runtime never writes")
  })
}

test "another kind of file is refused before its end" with scenarios {
  with_dump(hung(), () => {
    process = start_command("")
    process.type_bytes([0x7f] + "ELF".bytes + List.filled(60, u8(0)))
    expect process.wait_for_exit(1m) == 2
    expect process.stdout() == "" and process.stderr() == "knots: this isn't a Spindle dump\n"
  })
}

test "input is refused at its first byte that's not a dump's, and no sooner" with scenarios {
  file = memory_of(hung()).dump()
  sound_bytes = each(0..8)
  with_dump(hung(), () => {
    (wrong, short, sound) = (start_command(""), start_command(""), start_command(""))
    for at in 0..sound_bytes {
      for process in [wrong, short, sound] {
        process.type_bytes([file[at]])
        expect process.wait_for_exit(1s) is none
      }
    }

    wrong.type_bytes([file[sound_bytes] + 1])
    short.close_input()
    for process in [wrong, short] {
      expect process.wait_for_exit(1s) == 2
      expect process.stdout() == "" and process.stderr() == "knots: this isn't a Spindle dump\n"
    }

    sound.type_bytes(file[sound_bytes..])
    sound.close_input()
    expect sound.wait_for_exit(1s) == 1 and sound.stdout() == run_command("dump").stdout
  })
}

test "each kind of damage to the file has its own reason" with scenarios {
  file = DumpFile { segments: [(0x100, [])] }.bytes()
  (damaged, reason) = each(
    (file[..8] + [2] + file[9..], "the dump has version 2, and only 1 is known"),
    (copy file[..50], "the checksum is wrong, so the dump is damaged or incomplete"),
    (sealed(file[..50]), "the dump ends inside the field at byte 48"),
    (sealed(file + [0]), "there's more data after the last symbol, at byte 56"),
    (
      DumpFile { segments: [(0x108, [])] }.bytes(),
      "the segment at byte 40 is misaligned, or overlaps or is out of order",
    ),
    (
      DumpFile { symbols: [(u64.max_value(), 1, "a")] }.bytes(),
      "the symbol at byte 40 overlaps or is out of order",
    ),
  )

  with_bytes(damaged, () => { expect run_command("dump") == refused(reason) })
}

test "a wrong command line isn't taken for a stuck thread" with scenarios {
  with_dump(hung(), () => {
    run = run_command(each("--thread dump", "dump dump"))
    expect run.exit_code == 2 and run.stdout == "" and run.stderr != ""
  })
}

test "a reader that goes away ends the tool with 141" with scenarios {
  with_dump(hung(), () => {
    process = start_command("dump")
    process.close_output()
    expect process.wait_for_exit(1m) == 141
  })
}

// Explains each damaged dump, which mustn't panic. Some have to get through and some not, or the
// damage would show little.
fn expect_survives(files: [List<u8>]) {
  lists_threads = each(false, true)
  finds_stalls = each(false, true)
  var refusals = 0
  for file in files {
    _ = explain(file, lists_threads, finds_stalls) catch _ { refusals += 1 }
  }

  expect 0 < refusals < files.size
}

// The checksum would stop nearly all of this damage, so it's made right again each time.
test "no flipped bit makes the command panic or hang" {
  file = memory_of(hung()).dump()
  expect_survives(List.filled_by(8 * file.size, bit => {
    var damaged = copy file
    damaged[bit / 8] ^= u8(1) << (bit % 8)
    sealed(damaged)
  }))
}

test "no word that's copied over another makes the command panic or hang" {
  memory = memory_of(hung())
  var files = List<List<u8>>()
  for word in Set.of(memory.bytes.load_le64s(each => each)) {
    for at in 0..memory.bytes.size by 8 {
      var damaged = copy memory
      damaged.bytes.store_le64(at, word)
      files.push(damaged.dump())
    }
  }

  expect_survives(files)
}
