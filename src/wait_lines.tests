// Reads both reports back, and checks the lines that say who waits for what, on random programs.
import random { Rng }
import ./crowds { crowded_world, threads_in_the_way }
import ./decode
import ./diagnosis { Verdict }
import ./image
import ./report
import ./spindle
import ./stalls
import ./worlds { Aim, Fiber, World, clock_ms }

// The threads that a phrase such as "#1, #2, #3 and 4 more" names, and how many it has in all.
data Names { named: List<Int>, size: Int }

// Some threads, and the lines that they share.
data Group { threads: Names, lines: List<Text> = [] }

// All that's printed above one stack.
data Block { heading: Text, groups: List<Group> = [] }

fn names_in(phrase: Str) -> Names {
  words = phrase.replace(",", "").words().list()
  named = words.filter_map(word => (try word.strip_prefix("#")).to_int())
  more = if words.find("more") is some(at) { words[at - 1].to_int() else 0 } else { 0 }
  Names { named, size: named.size + more }
}

fn blocks_in(text: Str) -> List<Block> {
  var blocks = List<Block>()
  for section in text.split_text("\n== ").list()[1..] {
    paragraphs = section.split_text("\n\n").list()
    for paragraph in paragraphs[1..] {
      var block = Block { heading: paragraphs[0] }
      for line in paragraph.cut_text("\n  stack").0.lines() {
        if line.strip_prefix("    ") is some(wait) {
          block.groups[block.groups.size - 1].lines.push(wait)
        } else if line.starts_with("  #") {
          block.groups.push(Group { threads: names_in(line) })
        }
      }

      blocks.push(block)
    }
  }

  blocks
}

// Returns the blocks of the usual report, and then those of the one on stalls. Each thread's id is
// its position in the world.
fn blocks_of(take world: World) -> List<Block> {
  for edit fiber in world.fibers { fiber.id = none }
  file = world.memory().dump()
  dump = image.read(file)
  program = decode.decode(dump)
  found = diagnosis.diagnose(program)
  stalled = stalls.find(program, found.verdicts)
  blocks_in(report.of(dump, program, found))
    + blocks_in(report.of_stalls(dump, program, found, stalled))
}

const last_near_ms: u64 = clock_ms + 31_536_000_000

fn is_near(fiber: Fiber) -> Bool { fiber.deadline_ms is some(due) and due <= last_near_ms }
fn is_far_off(fiber: Fiber) -> Bool { fiber.deadline_ms is some(due) and due > last_near_ms }

// Draws a program in which many threads have a far-off timeout, and one may have nothing else.
fn patient_world(edit rng: Rng) -> World {
  var world = if rng.below(2) == 0 {
    spindle.random_slow_world(edit rng)
  } else {
    spindle.random_quiet_world(edit rng)
  }

  if rng.below(2) == 0 { world.fibers.push(Fiber { deadline_ms: 0 }) }
  deadlines = [last_near_ms, last_near_ms + 1, u64(1) << 63, u64.max_value()]
  for edit fiber in world.fibers {
    if fiber.deadline_ms is not none or (fiber.phase is :asleep and rng.below(4) == 0) {
      fiber.deadline_ms = deadlines[rng.below(deadlines.size)]
    }
  }

  world
}

fn without_far_off(take world: World) -> World {
  for edit fiber in world.fibers {
    if is_far_off(fiber) { fiber.deadline_ms = none }
  }

  world
}

test "every sleeper has a line, and a far-off timeout has one if its thread never wakes without it" {
  var shown = 0, left_out = 0, frozen = 0
  for seed in 0..2000 {
    var rng = random.new(u64(seed))
    world = patient_world(edit rng)
    never_wakes = spindle.asleep_for_good(without_far_off(world))
    is_blocked = spindle.asleep_despite_help(without_far_off(world))
    for group in blocks_of(world).flat_map(block => block.groups) {
      (named, size) = (group.threads.named, group.threads.size)
      first = world.fibers[named[0]]
      expect group.lines.is_empty() == (first.phase is not :asleep)
      if first.phase is not :asleep or size > named.size { continue }

      ending = group.lines[first.waits.size..]
      if named.any(at => is_near(world.fibers[at])) {
        expect ending.size == 1 and ending[0].contains(" due in ")
      } else if named.any(at => is_far_off(world.fibers[at]) and never_wakes[at]) {
        lead = if not first.waits.is_empty() { "or" } else if size == 1 { "waits" } else { "wait" }
        expect ending == ["{lead} for a far-off timeout"]
        shown += 1
        if not named.any(at => is_blocked[at]) { frozen += 1 }
      } else {
        expect ending.is_empty()
        if named.any(at => is_far_off(world.fibers[at])) { left_out += 1 }
      }
    }
  }

  expect shown > 100 and left_out > 100 and frozen > 10
}

// Draws a crowd in which a few threads are knots or loops by themselves, or have a way out. Each
// thread has a stack of its own.
fn tangled_world(edit rng: Rng) -> World {
  var world = crowded_world(edit rng)
  has_timeouts = rng.below(2) == 0
  for at in 0..world.fibers.size {
    edit fiber = world.fibers[at]
    fiber.stack = [u64(0xa0 + at)]
    if fiber.phase is :exited { continue }
    if not has_timeouts { fiber.deadline_ms = none }
    match rng.below(8) {
      0 | 1 => fiber.waits = [:join(at)]
      2 => fiber.waits.push(:join(rng.below(16)))
      else => {}
    }
  }

  world
}

// Chooses `room` of the threads in a wait's way, and puts them in the order that NOTES.md gives.
fn chosen(threads: [Int], room: Int, aim: Aim, verdicts: [Verdict]) -> List<Int> {
  by_rank = threads.sorted_by(at => match verdicts[at] {
    :deadlocked(_) => 0
    :exited => if aim is :own(_) { 0 } else { 2 }
    :behind(_) | :stranded(_) => 1
    :frozen | :wakeable | :running => 3
  })

  best = by_rank.first_items(room)
  if aim is :share(_) { threads.filter(at => best.has(at)) } else { best }
}

// Returns the threads under a heading if it's a knot's or a loop's, and otherwise none.
fn cycle_under(heading: Str, blocks: [Block]) -> List<Int> {
  if not (heading.starts_with("DEADLOCK") or heading.contains(": a loop of ")) { return [] }
  blocks.filter(block => block.heading == heading).flat_map(block => block.groups[0].threads.named)
}

test "a line names its own knot's or loop's threads first, and then the most stuck of the others" {
  // The kinds of heading and of wait for which being in a cycle made a difference.
  var reordered = Set<Text>()
  for seed in 0..1000 {
    var rng = random.new(u64(seed))
    world = tangled_world(edit rng)
    file = world.memory().dump()
    verdicts = diagnosis.diagnose(decode.decode(image.read(file))).verdicts
    blocks = blocks_of(world)
    queue = world.queue()
    for block in blocks {
      cycle = cycle_under(block.heading, blocks)
      group = block.groups[0]
      first_place = queue.find_where(((id, _)) => id == group.threads.named[0]) else continue
      for slot, aim in world.fibers[group.threads.named[0]].waits {
        if aim is :join(_) { continue }
        in_the_way = threads_in_the_way(world, first_place + slot).keys()
        if in_the_way.is_empty() { continue }

        own = chosen(in_the_way.filter(at => cycle.has(at)), 3, aim, verdicts)
        others = chosen(in_the_way.filter(at => not cycle.has(at)), 3 - own.size, aim, verdicts)
        expect names_in(group.lines[slot]) == Names { named: own + others, size: in_the_way.size }

        if own + others != chosen(in_the_way, 3, aim, verdicts) {
          kind = if block.heading.starts_with("STALL") { "loop" } else { "knot" }
          reordered.add("{kind} {group.lines[slot].words().list()[2]}")
        }
      }
    }
  }

  // A knot that waits on a channel has all of its holders that haven't exited, so they rank first.
  expect reordered.keys().sorted()
    == ["knot own", "knot read", "loop own", "loop read", "loop receive", "loop send"]
}
