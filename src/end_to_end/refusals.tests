// Runs the command with input, a command line or output that it can't use.
import server/scenarios { CommandResult, run_command, start_command, write_file }
import ../dump_files { DumpFile, sealed }
import ../main { with_bytes, with_dump, with_file }
import ../worlds { Fiber, World }
import ./scenes { hung, memory_of, relocker }

fn refused(message: Str) -> CommandResult {
  CommandResult { exit_code: 2, stderr: "knots: {message}\n" }
}

test "input that can't be used gets a reason, and no report" with scenarios {
  with_dump(hung(), () => {
    expect run_command("x") == refused("\"x\": no such file or folder")
    expect run_command(each("", "-"), input: "hello") == refused("this isn't a Spindle dump")

    var memory = memory_of(hung())
    memory.set(worlds.lock_address(0), 7)
    write_file("dump", memory.dump())
    expect run_command("dump")
      == refused("the lock at 0x7f0000000000 has a word that the runtime never writes")
  })
}

test "another kind of file is refused before its end" with scenarios {
  with_dump(hung(), () => {
    process = start_command("")
    process.type_bytes([0x7f] + "ELF".bytes + List.filled(60, u8(0)))
    expect process.wait_for_exit(1m) == 2
    expect process.stdout() == "" and process.stderr() == "knots: this isn't a Spindle dump\n"
  })
}

test "input is refused at its first byte that's not a dump's, and no sooner" with scenarios {
  file = memory_of(hung()).dump()
  sound_bytes = each(0..8)
  with_dump(hung(), () => {
    (wrong, short, sound) = (start_command(""), start_command(""), start_command(""))
    for at in 0..sound_bytes {
      for process in [wrong, short, sound] {
        process.type_bytes([file[at]])
        expect process.wait_for_exit(1s) is none
      }
    }

    wrong.type_bytes([file[sound_bytes] + 1])
    short.close_input()
    for process in [wrong, short] {
      expect process.wait_for_exit(1s) == 2
      expect process.stdout() == "" and process.stderr() == "knots: this isn't a Spindle dump\n"
    }

    sound.type_bytes(file[sound_bytes..])
    sound.close_input()
    expect sound.wait_for_exit(1s) == 1 and sound.stdout() == run_command("dump").stdout
  })
}

test "each kind of damage to the file has its own reason" with scenarios {
  file = DumpFile { segments: [(0x100, [])] }.bytes()
  (damaged, reason) = each(
    (file[..8] + [2] + file[9..], "the dump has version 2, and only 1 is known"),
    (copy file[..50], "the checksum is wrong, so the dump is damaged or incomplete"),
    (sealed(file[..50]), "the dump ends inside the field at byte 48"),
    (sealed(file + [0]), "there's more data after the last symbol, at byte 56"),
    (
      DumpFile { segments: [(0x108, [])] }.bytes(),
      "the segment at byte 40 is misaligned, or overlaps or is out of order",
    ),
    (
      DumpFile { symbols: [(u64.max_value(), 1, "a")] }.bytes(),
      "the symbol at byte 40 overlaps or is out of order",
    ),
  )

  with_bytes(damaged, () => { expect run_command("dump") == refused(reason) })
}

test "an empty symbol doesn't hide an overlap" with scenarios {
  file = relocker([(0x1100, 0x100, "update"), (0x1108, 0, "label"), (0x1120, 16, "inner")])
  with_file(file, () => {
    expect run_command("dump") == refused("the symbol at byte 1247 overlaps or is out of order")
  })
}

test "a wrong command line isn't taken for a stuck thread" with scenarios {
  with_dump(hung(), () => {
    run = run_command(each("--thread dump", "dump dump"))
    expect run.exit_code == 2 and run.stdout == "" and run.stderr != ""
  })
}

test "a reader that goes away ends the tool with 141" with scenarios {
  with_dump(hung(), () => {
    process = start_command("dump")
    process.close_output()
    expect process.wait_for_exit(1m) == 141
  })
}

test "a dump in which two threads have one id is refused" with scenarios {
  with_dump(World { fibers: List.filled(2, Fiber { id: 7, phase: :on_processor }) }, () => {
    expect run_command("dump") == refused("the thread at 0x7f0000000450 has the same id as another")
  })
}
