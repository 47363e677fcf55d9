// Reads both reports back, and checks the lines that say who waits for what, on random programs.
import random { Rng }
import ./decode
import ./diagnosis
import ./image
import ./report
import ./spindle
import ./stalls
import ./worlds { Fiber, World, clock_ms }

// The threads that a phrase such as "#1, #2, #3 and 4 more" names, and how many it has in all.
data Names { named: List<Int>, size: Int }

// Some threads, and the lines that they share.
data Group { threads: Names, lines: List<Text> = [] }

// All that's printed above one stack.
data Block { heading: Text, groups: List<Group> = [] }

fn names_in(phrase: Str) -> Names {
  words = phrase.replace(",", "").words().list()
  named = words.filter_map(word => (try word.strip_prefix("#")).to_int())
  more = if words.find("more") is some(at) { words[at - 1].to_int() else 0 } else { 0 }
  Names { named, size: named.size + more }
}

fn blocks_in(text: Str) -> List<Block> {
  var blocks = List<Block>()
  for section in text.split_text("\n== ").list()[1..] {
    paragraphs = section.split_text("\n\n").list()
    for paragraph in paragraphs[1..] {
      var block = Block { heading: paragraphs[0] }
      for line in paragraph.cut_text("\n  stack").0.lines() {
        if line.strip_prefix("    ") is some(wait) {
          block.groups[block.groups.size - 1].lines.push(wait)
        } else if line.starts_with("  #") {
          block.groups.push(Group { threads: names_in(line) })
        }
      }

      blocks.push(block)
    }
  }

  blocks
}

// Returns the blocks of the usual report, and then those of the one on stalls. Each thread's id is
// its position in the world.
fn blocks_of(take world: World) -> List<Block> {
  for edit fiber in world.fibers { fiber.id = none }
  file = world.memory().dump()
  dump = image.read(file)
  program = decode.decode(dump)
  found = diagnosis.diagnose(program)
  stalled = stalls.find(program, found.verdicts)
  blocks_in(report.of(dump, program, found))
    + blocks_in(report.of_stalls(dump, program, found, stalled))
}

const last_near_ms: u64 = clock_ms + 31_536_000_000

fn is_near(fiber: Fiber) -> Bool { fiber.deadline_ms is some(due) and due <= last_near_ms }
fn is_far_off(fiber: Fiber) -> Bool { fiber.deadline_ms is some(due) and due > last_near_ms }

// Draws a program in which many threads have a far-off timeout, and one may have nothing else.
fn patient_world(edit rng: Rng) -> World {
  var world = if rng.below(2) == 0 {
    spindle.random_slow_world(edit rng)
  } else {
    spindle.random_quiet_world(edit rng)
  }

  if rng.below(2) == 0 { world.fibers.push(Fiber { deadline_ms: 0 }) }
  deadlines = [last_near_ms, last_near_ms + 1, u64(1) << 63, u64.max_value()]
  for edit fiber in world.fibers {
    if fiber.deadline_ms is not none or (fiber.phase is :asleep and rng.below(4) == 0) {
      fiber.deadline_ms = deadlines[rng.below(deadlines.size)]
    }
  }

  world
}

fn without_far_off(take world: World) -> World {
  for edit fiber in world.fibers {
    if is_far_off(fiber) { fiber.deadline_ms = none }
  }

  world
}

test "every sleeper has a line, and a far-off timeout has one if its thread never wakes without it" {
  var shown = 0, left_out = 0, frozen = 0
  for seed in 0..2000 {
    var rng = random.new(u64(seed))
    world = patient_world(edit rng)
    never_wakes = spindle.asleep_for_good(without_far_off(world))
    is_blocked = spindle.asleep_despite_help(without_far_off(world))
    for group in blocks_of(world).flat_map(block => block.groups) {
      (named, size) = (group.threads.named, group.threads.size)
      first = world.fibers[named[0]]
      expect group.lines.is_empty() == (first.phase is not :asleep)
      if first.phase is not :asleep or size > named.size { continue }

      ending = group.lines[first.waits.size..]
      if named.any(at => is_near(world.fibers[at])) {
        expect ending.size == 1 and ending[0].contains(" due in ")
      } else if named.any(at => is_far_off(world.fibers[at]) and never_wakes[at]) {
        lead = if not first.waits.is_empty() { "or" } else if size == 1 { "waits" } else { "wait" }
        expect ending == ["{lead} for a far-off timeout"]
        shown += 1
        if not named.any(at => is_blocked[at]) { frozen += 1 }
      } else {
        expect ending.is_empty()
        if named.any(at => is_far_off(world.fibers[at])) { left_out += 1 }
      }
    }
  }

  expect shown > 100 and left_out > 100 and frozen > 10
}
