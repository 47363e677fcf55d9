// Reads both reports back, and checks the lines that say who waits for what, on random programs.
import random { Rng }
import ./crowds { crowded_world, threads_in_the_way }
import ./deadlines { earliest_near_ms, is_far_off, is_near, last_near_ms, timeout_text }
import ./diagnosis { Verdict }
import ./loading { with_decoded }
import ./reading_back { Block, Names, blocks_in, names_in }
import ./report
import ./spindle
import ./stalls
import ./worlds { Aim, Fiber, World, clock_ms }

// Returns the blocks of the usual report, and then those of the one on stalls. Each thread's id is
// its position in the world.
fn blocks_of(take world: World) -> List<Block> {
  for edit fiber in world.fibers { fiber.id = none }
  with_decoded(world.memory(), (dump, program) => {
    found = diagnosis.diagnose(program)
    stalled = stalls.find(program, found.verdicts)
    blocks_in(report.of(dump, program, found))
      + blocks_in(report.of_stalls(dump, program, found, stalled))
  })
}

// Draws a program in which many threads have a far-off timeout, and one may have nothing else.
fn patient_world(edit rng: Rng) -> World {
  var world = if rng.below(2) == 0 {
    spindle.random_slow_world(edit rng)
  } else {
    spindle.random_quiet_world(edit rng)
  }

  if rng.below(2) == 0 { world.fibers.push(Fiber { deadline_ms: 0 }) }
  deadlines = [last_near_ms, last_near_ms + 1, u64(1) << 63, u64.max_value()]
  for edit fiber in world.fibers {
    if fiber.deadline_ms is not none or (fiber.phase is :asleep and rng.below(4) == 0) {
      fiber.deadline_ms = deadlines[rng.below(deadlines.size)]
    }
  }

  world
}

fn without_far_off(take world: World) -> World {
  for edit fiber in world.fibers {
    if is_far_off(fiber) { fiber.deadline_ms = none }
  }

  world
}

test "every sleeper has a line, and a far-off timeout has one if its thread never wakes without it" {
  var shown = 0, left_out = 0, frozen = 0
  for seed in 0..2000 {
    var rng = random.new(u64(seed))
    world = patient_world(edit rng)
    never_wakes = spindle.asleep_for_good(without_far_off(world))
    is_blocked = spindle.asleep_despite_help(without_far_off(world))
    for group in blocks_of(world).flat_map(block => block.groups) {
      (named, size) = (group.threads.named, group.threads.size)
      first = world.fibers[named[0]]
      expect group.lines.is_empty() == (first.phase is not :asleep)
      if first.phase is not :asleep or size > named.size { continue }

      ending = group.lines[first.waits.size..]
      if named.any(at => is_near(world.fibers[at])) {
        expect ending.size == 1 and ending[0].contains(" due in ")
      } else if named.any(at => is_far_off(world.fibers[at]) and never_wakes[at]) {
        lead = if not first.waits.is_empty() { "or" } else if size == 1 { "waits" } else { "wait" }
        expect ending == ["{lead} for a far-off timeout"]
        shown += 1
        if not named.any(at => is_blocked[at]) { frozen += 1 }
      } else {
        expect ending.is_empty()
        if named.any(at => is_far_off(world.fibers[at])) { left_out += 1 }
      }
    }
  }

  expect shown > 100 and left_out > 100 and frozen > 10
}

// Draws a crowd in which a few threads are knots or loops by themselves, or have a way out. Each
// thread has a stack of its own.
fn tangled_world(edit rng: Rng) -> World {
  var world = crowded_world(edit rng)
  has_timeouts = rng.below(2) == 0
  for at in 0..world.fibers.size {
    edit fiber = world.fibers[at]
    fiber.stack = [u64(0xa0 + at)]
    if fiber.phase is :exited { continue }
    if not has_timeouts { fiber.deadline_ms = none }
    match rng.below(8) {
      0 | 1 => fiber.waits = [:join(at)]
      2 => fiber.waits.push(:join(rng.below(16)))
      else => {}
    }
  }

  world
}

// Chooses `room` of the threads in a wait's way, and puts them in the order that NOTES.md gives.
fn chosen(threads: [Int], room: Int, aim: Aim, verdicts: [Verdict]) -> List<Int> {
  by_rank = threads.sorted_by(at => match verdicts[at] {
    :deadlocked(_) => 0
    :exited => if aim is :own(_) { 0 } else { 2 }
    :behind(_) | :stranded(_) => 1
    :frozen | :wakeable | :running => 3
  })

  best = by_rank.first_items(room)
  if aim is :share(_) { threads.filter(at => best.has(at)) } else { best }
}

// Returns the threads under a heading if it's a knot's or a loop's, and otherwise none.
fn cycle_under(heading: Str, blocks: [Block]) -> List<Int> {
  if not (heading.starts_with("DEADLOCK") or heading.contains(": a loop of ")) { return [] }
  blocks.filter(block => block.heading == heading).flat_map(block => block.groups[0].threads.named)
}

test "a line names its own knot's or loop's threads first, and then the most stuck of the others" {
  // The kinds of heading and of wait for which being in a cycle made a difference.
  var reordered = Set<Text>()
  for seed in 0..1000 {
    var rng = random.new(u64(seed))
    world = tangled_world(edit rng)
    verdicts = with_decoded(world.memory(), (_, program) => diagnosis.diagnose(program).verdicts)
    blocks = blocks_of(world)
    queue = world.queue()
    for block in blocks {
      cycle = cycle_under(block.heading, blocks)
      group = block.groups[0]
      first_place = queue.find_where(((id, _)) => id == group.threads.named[0]) else continue
      for slot, aim in world.fibers[group.threads.named[0]].waits {
        if aim is :join(_) { continue }
        in_the_way = threads_in_the_way(world, first_place + slot).keys()
        if in_the_way.is_empty() { continue }

        own = chosen(in_the_way.filter(at => cycle.has(at)), 3, aim, verdicts)
        others = chosen(in_the_way.filter(at => not cycle.has(at)), 3 - own.size, aim, verdicts)
        expect names_in(group.lines[slot]) == Names { named: own + others, size: in_the_way.size }

        if own + others != chosen(in_the_way, 3, aim, verdicts) {
          kind = if block.heading.starts_with("STALL") { "loop" } else { "knot" }
          reordered.add("{kind} {group.lines[slot].words().list()[2]}")
        }
      }
    }
  }

  // A knot that waits on a channel has all of its holders that haven't exited, so they rank first.
  expect reordered.keys().sorted()
    == ["knot own", "knot read", "loop own", "loop read", "loop receive", "loop send"]
}

const pool_size = 24

// Draws a pool of threads that share a stack, and have a few different waits. Either they wait for
// input and are a stall's heads, or they're delayed by the running threads that they join.
fn pool_world(edit rng: Rng) -> World {
  are_heads = rng.below(2) == 0
  variety = 1 + rng.below(12)
  deadlines: List<u64?> = [none, 0, 1, clock_ms + 1, clock_ms + 2, last_near_ms, last_near_ms + 1]
  usual = deadlines[rng.below(deadlines.size)]
  pool = List.filled_by(pool_size, _ => {
    target = rng.below(variety)
    Fiber {
      holds: [:share(0)],
      waits: [if are_heads { Aim.io(target) } else { Aim.join(pool_size + target) }],
      deadline_ms: if rng.below(6) == 0 { deadlines[rng.below(deadlines.size)] } else { usual },
    }
  })

  writer = Fiber { waits: [:own(0)], stack: [0x1100] }
  World { fibers: pool + List.filled(variety, Fiber { phase: :ready }) + [writer] }
}

// Returns each block that the pool's threads are in, with the threads that it has to be about.
fn pool_blocks(world: World) -> List<(Block, List<Int>)> {
  pool = List.filled_by(pool_size, at => at)
  blocks_of(world).filter(block => block.groups[0].threads.named[0] < pool_size).map(block => {
    threads = pool.filter(at => {
      if block.heading.starts_with("Asleep with") { return is_near(world.fibers[at]) }
      not (block.heading.starts_with("Asleep, but") and is_near(world.fibers[at]))
    })

    (block, threads)
  })
}

fn differ_only_in_order(a: [Aim], b: [Aim]) -> Bool {
  a.size == b.size
    and a.all(aim => a.count(other => other == aim) == b.count(other => other == aim))
}

// Gathers the threads that have the same waits, with the largest groups first.
fn groups_among(threads: [Int], world: World) -> List<List<Int>> {
  var groups = List<List<Int>>()
  for at in threads {
    waits = world.fibers[at].waits
    known = groups.find_where(group => differ_only_in_order(world.fibers[group[0]].waits, waits))
    if known is some(place) { groups[place].push(at) } else { groups.push([at]) }
  }

  groups.sorted_by(group => -group.size)
}

fn names_of(threads: [Int]) -> Names { Names { named: threads.first_items(3), size: threads.size } }

test "a stack shows its five largest groups, and its earliest timeout wherever that is" {
  var headings_with_six = Set<Text>()
  for seed in 0..1000 {
    var rng = random.new(u64(seed))
    world = pool_world(edit rng)
    for (block, threads) in pool_blocks(world) {
      groups = groups_among(threads, world)
      var shown = copy groups.first_items(5)
      if earliest_near_ms(threads.map(at => world.fibers[at])) is some(due) {
        expect block.groups.any(group => group.lines.any(line => line.ends_with(timeout_text(due))))

        urgent = groups.filter(group => group.any(at => world.fibers[at].deadline_ms == due))
        if not urgent.any(group => shown.has(group)) {
          shown.push(urgent[0])
          headings_with_six.add(block.heading.words().list()[0])
        }
      }

      expect block.groups.map(group => group.threads) == shown.map(group => names_of(group))
      expect block.left_out == threads.size - shown.sum(group => group.size)
    }
  }

  expect headings_with_six.keys().sorted() == ["Asleep", "Delayed", "STALL"]
}

// Each kind of wait, for things that have the same numbers, and how its line begins. The readers'
// locks have owners, so their places in the queues make no difference.
const wait_kinds: List<(Aim, Text)> = [
  (:own(0), "to own lock accounts"),
  (:own(1), "to own lock config"),
  (:share(0), "to read lock accounts"),
  (:send(0), "to send on channel requests"),
  (:receive(0), "to receive from channel requests"),
  (:join(0), "for #0 to exit"),
  (:io(0), "for input or output on descriptor 0"),
  (:io(1), "for input or output on descriptor 1"),
]

test "threads share their lines just when their waits differ only in order, and get the first's" (
  seed: u64,
) {
  var rng = random.new(seed)
  kinds = List.filled_by(3, _ => wait_kinds[rng.below(wait_kinds.size)].0)
  choices = List.filled_by(1 + rng.below(7), _ => {
    List.filled_by(1 + rng.below(4), _ => kinds[rng.below(kinds.size)])
  })

  workers = List.filled_by(pool_size, _ => {
    var waits = copy choices[rng.below(choices.size)]
    rng.shuffle(edit waits)
    Fiber { waits }
  })

  owner = Fiber { phase: :ready, holds: [:own(0), :own(1), :send(0), :receive(0)] }
  world = World { fibers: [owner] + workers }
  groups = groups_among(List.filled_by(pool_size, at => at + 1), world).first_items(5)
  block = blocks_of(world)[0]
  expect block.groups.map(group => group.threads) == groups.map(group => names_of(group))
  expect block.left_out == pool_size - groups.sum(group => group.size)
  for group in block.groups {
    printed =
      group.lines.filter_map(line => wait_kinds.first_where(kind => line.contains(kind.1))?.0)
    expect printed == world.fibers[group.threads.named[0]].waits
  }
}
