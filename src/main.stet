// knots [--stalls] [--threads] [DUMP]
//
// This is the only module that reads or writes anything.
import cli
import io
import system
import ./decode
import ./diagnosis
import ./image
import ./listing
import ./report
import ./snapshot { Snapshot }
import ./stalls
import ./waking { never_wakes }

const nothing_stuck: u8 = 0
const something_stuck: u8 = 1
const bad_input: u8 = 2
const output_lost: u8 = 3

// Explains a hung Spindle program from its dump, which is read from standard input if no DUMP is
// named. Exits with 1 if any thread is stuck for good, and with 0 if none is.
data Options {
  dump: cli.FileOrDash?,
  threads: Bool,  // list every thread on a line of its own, in place of the report
  stalls: Bool,   // show what the wakeable threads are delayed by, and where those chains end
}

Options is cli.Cli { dump as "DUMP" }

data Answer { text: Text, exit_code: u8 }

spec fn is_hung(program: Snapshot) -> Bool {
  any group: List<Bool> { group.has(true) and never_wakes(program, group) }
}

fn explain(file: [u8], lists_threads: Bool, finds_stalls: Bool) -> Answer {
  // The exit code says whether there are threads that nothing could wake.
  claim if succeeds and image.read(file) returns dump and decode.decode(dump) returns program {
    result.exit_code == if is_hung(program) { 1 } else { 0 }
  }

  dump = image.read(file)
  program = decode.decode(dump)
  found = diagnosis.diagnose(program)
  prove diagnosis.stuck(found).has(true) == found.verdicts.any(verdict => verdict.is_stuck())
  stalled: stalls.Stalls? = if finds_stalls { stalls.find(program, found.verdicts) } else { none }
  Answer {
    text: if lists_threads {
      listing.of(program, found, stalled)
    } else if stalled is some(shown) {
      report.of_stalls(dump, program, found, shown)
    } else {
      report.of(dump, program, found)
    },
    exit_code: if found.verdicts.any(verdict => verdict.is_stuck()) {
      something_stuck
    } else {
      nothing_stuck
    },
  }
}

fn complain(exit_code: u8, message: Str) -> u8 {
  io.report(exit_code, "knots: {system.unquoted_line(message)}")
}

// No input is read whole until it's known to begin as a dump does.
claim before io.Reader.read_all(input, _) { input.buffered().starts_with("SPINDUMP") }

// The wrong file may be huge or endless, and a pipe may stall, so this checks each of the first
// bytes as it arrives.
fn read_dump(path: Path?) -> List<u8> {
  var input = io.reader_or_stdin(path)
  for size in 1..=image.magic.size {
    _ = input.fill(size)
    if not input.buffered().starts_with(image.magic[..size]) { fail image.BadFile.not_a_dump }
  }

  input.read_all()
}

fn main() -> u8 {
  options = cli.read<Options>("knots") catch e { return cli.report(e) }
  file = read_dump(options.dump?.path()) catch e { return complain(bad_input, "{e}") }

  answer = explain(file, options.threads, options.stalls) catch e {
    return complain(bad_input, "{e}")
  }

  io.with_stdout(add => add(answer.text)) catch e {
    return complain(output_lost, "the output is incomplete: {e}")
  }

  answer.exit_code
}
