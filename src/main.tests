// Runs the real main for the tests in end_to_end/, and tests `explain` on many dumps at a time.
import random
import server/scenarios { CommandResult, run_command, write_file }
import ./dump_files { DumpFile, sealed }
import ./end_to_end/scenes { Scene, hung, memory_of }
import ./spindle
import ./worlds { World }

// Runs `check` on a simulated machine that has the command, and these bytes in a file named dump.
pub fn with_bytes(bytes: [u8], check: fn()) {
  scenarios.run(main, autostart: false, () => {
    write_file("dump", bytes)
    check()
  })
}

pub fn with_file(file: DumpFile, check: fn()) { with_bytes(file.bytes(), check) }

pub fn with_dump(world: World, check: fn()) { with_file(memory_of(world).file(), check) }

pub fn expect_output(scene: Scene, arguments: Str, expected: CommandResult) {
  with_file(scene.file(), () => { expect run_command("{arguments} dump") == expected })
}

test "asking for stalls changes no exit code, summary or field of the list" {
  for seed in 0..600 {
    var rng = random.new(u64(seed))
    for world in [spindle.random_slow_world(edit rng), spindle.random_quiet_world(edit rng)] {
      file = world.memory().dump()
      plain = explain(file, lists_threads: false, finds_stalls: false)
      stalled = explain(file, lists_threads: false, finds_stalls: true)
      expect stalled.exit_code == plain.exit_code
      expect stalled.text.cut_text("\n== ").0.trim_suffix("No stall was found.\n")
        == plain.text.cut_text("\n== ").0

      listed = explain(file, lists_threads: true, finds_stalls: true)
      expect listed.exit_code == plain.exit_code
      expect listed.text.lines().map(line => line.cut_last('\t').0)
        == explain(file, lists_threads: true, finds_stalls: false).text.lines()
    }
  }
}

// Explains each damaged dump, which mustn't panic. Some have to get through and some not, or the
// damage would show little.
fn expect_survives(files: [List<u8>]) {
  lists_threads = each(false, true)
  finds_stalls = each(false, true)
  var refusals = 0
  for file in files {
    _ = explain(file, lists_threads, finds_stalls) catch _ { refusals += 1 }
  }

  expect 0 < refusals < files.size
}

// The checksum would stop nearly all of this damage, so it's made right again each time.
test "no flipped bit makes the command panic or hang" {
  file = memory_of(hung()).dump()
  expect_survives(List.filled_by(8 * file.size, bit => {
    var damaged = copy file
    damaged[bit / 8] ^= u8(1) << (bit % 8)
    sealed(damaged)
  }))
}

test "no word that's copied over another makes the command panic or hang" {
  memory = memory_of(hung())
  var files = List<List<u8>>()
  for word in Set.of(memory.bytes.load_le64s(each => each)) {
    for at in 0..memory.bytes.size by 8 {
      var damaged = copy memory
      damaged.bytes.store_le64(at, word)
      files.push(damaged.dump())
    }
  }

  expect_survives(files)
}
