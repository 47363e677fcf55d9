import random
import ./deadlines { earliest_near_ms, is_near, last_near_ms, timeout_text }
import ./diagnosis { DeadEnd }
import ./loading { with_decoded }
import ./spindle
import ./worlds { Fiber, Memory, World }

fn report_of(memory: Memory) -> Text {
  with_decoded(memory, (dump, program) => of(dump, program, diagnosis.diagnose(program)))
}

test "every wait in a knot is spelled out, but not every wait behind it" {
  ring = List.filled_by(8, id => Fiber { waits: [:join((id + 1) % 8)] })
  tail = List.filled_by(8, id => Fiber { waits: [:join(id)] })
  text = report_of(World { fibers: ring + tail }.memory())
  (knot, some(behind)) = text.cut_text("== Stuck behind") else panic("no second section")
  expect knot.count("    waits for #") == 8 and not knot.contains("other waits")
  expect behind.count("    waits for #") == 5
  expect behind.ends_with(
    "  and 3 threads with other waits\n  stack of these 8 threads:\n    spindle.park\n"
  )
}

test "the commonest stack comes first, with its earliest timeout" {
  fibers = [
    Fiber { deadline_ms: 1, stack: [0x1100] },
    Fiber { deadline_ms: 59_000 },
    Fiber { deadline_ms: 53_000 },
  ]

  expect report_of(World { fibers }.memory()).ends_with("""
    == Asleep with a timeout: 3 threads ==

      #1 and #2
        wait for timeouts, the first due in 3.000s
      stack of these 2 threads:
        spindle.park

      #0
        waits for a timeout, overdue
      stack:
        main

    """)
}

test "a stack that's cut short says so" {
  var memory = World { fibers: [Fiber { phase: :ready }] }.memory()
  memory.set(worlds.heap + 32, 0x41)
  expect report_of(memory).ends_with("    spindle.park\n    (the rest is unreadable)\n")
}

test "a bad pointer into another thread's stack doesn't take that stack away" {
  fibers = [
    Fiber { name: "smashed", phase: each(worlds.Phase.ready, :exited), stack: [0x1400, 0x1410] },
    Fiber { name: "audit", waits: [:join(1)], stack: [0x1000, 0x1310, 0x1110] },
  ]

  var memory = World { fibers }.memory()
  memory.set(memory.get(worlds.heap + 32), memory.get(worlds.thread_address(1) + 32))
  (knot, _) = report_of(memory).cut_text("\n== Running")
  expect knot.ends_with("    audit_accounts+0x10\n    main+0x10\n")
}

test "an exited thread's stale frame pointer parts a sound stack from an identical one" {
  sound = Fiber { phase: :ready, stack: [0x1400, 0x1110] }
  var memory = World { fibers: [sound, sound, Fiber { phase: :exited }] }.memory()
  expect report_of(memory).contains("  stack of these 2 threads:\n")

  memory.set(worlds.thread_address(2) + 32, memory.get(worlds.heap + 32))
  text = report_of(memory)
  expect text.count("  stack:\n") == 2 and text.count("may be another thread's") == 1
}

test "stacks that run into one loop both end" {
  var memory = World {
    fibers: [
      Fiber { phase: :ready, stack: [0x1100, 0x1200] },
      Fiber { phase: :ready, stack: [0x1400] },
    ],
  }.memory()

  frame = memory.get(worlds.heap + 32)
  memory.set(frame, frame)
  memory.set(worlds.thread_address(1) + 32, frame)
  expect report_of(memory).ends_with("""
      #0
      stack:
        main
        (the rest, from the frame at 0x7f00000004a0, may be another thread's)
        reload_config
        (the rest, from the frame at 0x7f00000004a0, may be another thread's, and is shown above)

      #1
      stack:
        serve
        (the rest, from the frame at 0x7f00000004a0, may be another thread's, and is shown above)

    """)
}

// Returns where each of a thread's pointers to a frame is kept. The last of them is null.
fn frame_links(memory: Memory, thread: Int) -> List<u64> {
  var links: List<u64> = [worlds.thread_address(thread) + 32]
  while memory.get(links[links.size - 1]) != 0 { links.push(memory.get(links[links.size - 1])) }
  links
}

// Returns the lines of the stack that has this line, from there on. Where a note says that the rest
// is shown above, it goes on there, as a reader would.
fn stack_from(text: Str, first: Str) -> List<Text> {
  (_, some(rest)) = text.cut_text("\n    {first}\n") else panic("the report lacks {first}")
  var lines: List<Text> = [first]
  for line in rest.lines() {
    entry = line.strip_prefix("    ") else break
    if entry.strip_suffix(", and is shown above)") is some(note) {
      return lines + stack_from(text, "{note})")
    }

    lines.push(entry)
  }

  lines
}

// A bad pointer that's null, skips some of its own frames or leads to memory that nothing else uses
// can't be told from a good one, so those aren't drawn.
test "whatever is smashed, a sound stack is shown whole, and a damaged one has a warning" (
  seed: u64,
) {
  var rng = random.new(seed)
  fibers = List.filled_by(6, id => Fiber {
    phase: if rng.below(4) == 0 { :exited } else { :ready },
    stack: List.filled_by(1 + rng.below(6), depth => u64(0xa00 + 0x10 * id + depth)),
  })

  sound = World { fibers }.memory()
  is_smashed = fibers.map(_ => rng.below(2) == 0)
  var targets: List<u64> = [0x40, 0x41, worlds.heap]
  for id in 0..fibers.size {
    if not is_smashed[id] { targets.extend(frame_links(sound, id)[1..]) }
  }

  var memory = copy sound
  for id in 0..fibers.size {
    if not is_smashed[id] { continue }
    links = frame_links(sound, id)
    depth = rng.below(links.size)
    choices = targets + links[1..depth + 1]
    memory.set(links[depth], choices[rng.below(choices.size)])
  }

  text = report_of(memory)
  for id, fiber in fibers {
    if fiber.phase is :exited { continue }
    own = fiber.stack.map(address => "0x{address.hex(1)}")
    shown = stack_from(text, own[0])
    if is_smashed[id] {
      expect shown.find_where(line => line.starts_with("(")) is some(warning)
        and shown[..warning] == own.first_items(warning)
    } else {
      expect shown.filter(line => not line.contains("may be another thread's")) == own
    }
  }
}

// Returns a report with every use of a symbol in it, where all the symbols have one name.
fn report_naming(name: [u8]) -> Text {
  waits: List<worlds.Aim> = [:own(0), :share(0), :share(1), :send(0), :receive(0)]
  fibers = [Fiber { waits, stack: [0x1000, 0x1110] }, Fiber { waits, stack: [0x1000, 0x1210] }]
  with_decoded(World { fibers }.memory(), (dump, program) => {
    symbols = dump.symbols.map(symbol => image.Symbol { ..symbol, name })
    of(Image { ..dump, symbols }, program, diagnosis.diagnose(program))
  })
}

// Some bytes of a name, and the one character that they're printed as.
const name_pieces: List<(List<u8>, Text)> = [
  ([0x61], "a"),
  ([0xc3, 0xa9], "é"),
  ([0xcc, 0x81], "\u{301}"),
  ([0xe2, 0x82, 0xac], "€"),
  ([0xf0, 0x9f, 0x98, 0x80], "😀"),
  ([0x1b], "�"),
  ([0xe2, 0x80, 0xae], "�"),
  ([0xff], "�"),
  ([0xf0, 0x9f, 0x98], "�"),
]

test "wherever a name is printed, it has its first 256 characters, and dots if there are more" (
  seed: u64,
) {
  var rng = random.new(seed)
  alphabet = List.filled_by(1 + rng.below(3), _ => name_pieces[rng.below(name_pieces.size)])
  short = report_naming("NAME")
  for count in [0, rng.below(256), 255, 256, 257, 258, 259 + rng.below(2000)] {
    pieces = List.filled_by(count, _ => alphabet[rng.below(alphabet.size)])
    var shown = pieces.first_items(256).map(piece => piece.1).join("")
    if count > 256 { shown.add("...") }
    expect report_naming(pieces.flat_map(piece => piece.0)) == short.replace("NAME", shown)
  }
}

test "each thread that hasn't exited is in exactly one group" {
  for seed in 0..600 {
    var rng = random.new(u64(seed))
    var world = spindle.random_world(edit rng)
    for id in 0..world.fibers.size { world.fibers[id].stack = [u64(0xa0 + id)] }
    text = report_of(world.memory())
    for id, fiber in world.fibers {
      expect text.count("  stack:\n    0xa{id}\n") == Int(fiber.phase is not :exited)
    }
  }
}

fn threads(count: Int) -> Text {
  if count == 1 { "1 thread" } else { "{count} threads" }
}

// Draws a deadline that's overdue, soon, on either side of a year away, or as late as can be.
fn random_deadline(edit rng: random.Rng) -> u64 {
  now = worlds.clock_ms
  starts = [0, now - 1, now + 5000, last_near_ms - 1, u64(1) << 63, u64.max_value() - 2]
  starts[rng.below(starts.size)] + u64(rng.below(3))
}

fn with_random_deadlines(take world: World, edit rng: random.Rng) -> World {
  for edit fiber in world.fibers {
    if fiber.deadline_ms is not none { fiber.deadline_ms = random_deadline(edit rng) }
  }

  world
}

// Returns the heading that a thread has to be under. Its counts are taken from the verdicts, or
// from the diagnosis where that's what is proved.
fn heading_of(world: World, found: Diagnosis, at: Int) -> Text? {
  verdict = found.verdicts[at]
  alike = threads(found.verdicts.count(other => other == verdict))
  match verdict {
    :deadlocked(knot) => {
      held_up = found.knots[knot].held_up
      others = if held_up == 1 { "1 other" } else { "{held_up} others" }
      "DEADLOCK: knot {knot + 1} has {alike}, and holds up {others}"
    }
    :behind(some(knot)) => "Stuck behind knot {knot + 1} alone: {alike}"
    :behind(none) => "Stuck behind a knot, and also another knot or an exited thread: {alike}"
    :stranded(some(place)) => dead_end_heading(world, found.dead_ends[place])
    :stranded(none) => "Stranded by several exited threads: {alike}"
    :frozen => "Frozen: {alike}"
    :wakeable => {
      timed = world.fibers.count(fiber => fiber.phase is :asleep and is_near(fiber))
      if not is_near(world.fibers[at]) {
        wakeable = found.verdicts.count(other => other is :wakeable)
        "Asleep, but might be woken: {threads(wakeable - timed)}"
      } else {
        "Asleep with a timeout: {threads(timed)}"
      }
    }
    :running => "Running: {alike}"
    :exited => none
  }
}

fn dead_end_heading(world: World, dead_end: DeadEnd) -> Text {
  id = world.fibers[dead_end.thread].id else dead_end.thread
  "DEAD END: #{id} (exited) holds up {threads(dead_end.held_up)}"
}

fn summary_of(found: Diagnosis) -> Text {
  knots = if found.knots.size == 1 { "1 knot" } else { "{found.knots.size} knots" }
  var text = "{threads(found.verdicts.size)} in the dump\n"
  for (count, meaning) in [
    (found.verdicts.count(verdict => verdict is :deadlocked(_)), "deadlocked, in {knots}"),
    (found.verdicts.count(verdict => verdict is :behind(_)), "behind a deadlock"),
    (found.verdicts.count(verdict => verdict is :stranded(_)), "stranded by a thread that exited"),
    (found.verdicts.count(verdict => verdict is :frozen), "frozen, as no thread can run"),
    (found.verdicts.count(verdict => verdict is :wakeable), "wakeable"),
    (found.verdicts.count(verdict => verdict is :running), "running"),
    (found.verdicts.count(verdict => verdict is :exited), "exited"),
  ] {
    padding = if found.verdicts.size >= 10 and count < 10 { " " } else { "" }
    if count > 0 { text.add("  {padding}{count} {meaning}\n") }
  }

  if found.knots.is_empty() and not found.verdicts.has(:frozen) {
    text + "No deadlock was found.\n"
  } else {
    text
  }
}

// The proofs end at the diagnosis, so this is what ties them to the report.
test "each thread is under its own verdict's heading, and every count is the diagnosis's" {
  var has_two_knots = false, has_two_dead_ends = false, has_frozen = false
  for seed in 0..1500 {
    var rng = random.new(u64(seed))
    var world = with_random_deadlines(spindle.random_untidy_world(edit rng), edit rng)
    for at in 0..world.fibers.size { world.fibers[at].stack = [u64(0xa0 + at)] }
    (text, found) = with_decoded(world.memory(), (dump, program) => {
      diagnosed = diagnosis.diagnose(program)
      (of(dump, program, diagnosed), diagnosed)
    })

    parts = text.split_text("\n== ").list()
    expect parts[0] == summary_of(found)

    var headings = Set.of(found.dead_ends.map(dead_end => dead_end_heading(world, dead_end)))
    for at, fiber in world.fibers {
      heading = heading_of(world, found, at)
      sections = parts.filter(part => part.contains("  stack:\n    0xa{at}\n"))
      expect sections.size == Int(heading is not none)
      if heading is some(title) {
        expect sections[0].starts_with("{title} ==\n")
        expect sections[0].contains("\n  #{fiber.id else 0}\n")
        headings.add(title)
      }
    }

    expect parts.size - 1 == headings.size
    expect headings.all(title => text.contains("\n== {title} ==\n"))
    if found.verdicts.has(:behind(1)) { has_two_knots = true }
    if found.verdicts.has(:stranded(1)) { has_two_dead_ends = true }
    if found.verdicts.has(:frozen) { has_frozen = true }
  }

  expect has_two_knots and has_two_dead_ends and has_frozen
}

fn stalls_and_report(world: World) -> (Stalls, Text) {
  with_decoded(world.memory(), (dump, program) => {
    found = diagnosis.diagnose(program)
    stalled = stalls.find(program, found.verdicts)
    text = of_stalls(dump, program, found, stalled)
    (stalled, text)
  })
}

test "every wait in a loop is spelled out, but not every wait of heads or of those they delay" {
  ring = List.filled_by(8, id => Fiber { waits: [:join((id + 1) % 8)], deadline_ms: 1 })
  heads = List.filled_by(8, id => Fiber { waits: [:io(id)] })
  tail = List.filled_by(8, id => Fiber { waits: [:join(8 + id)] })
  (_, text) = stalls_and_report(World { fibers: ring + heads + tail })
  sections = text.split_text("\n== ").list()[1..]
  expect sections.map(section => (section.lines()[0], section.count("    waits for "))) == [
    ("STALL 1: 8 wakeable threads delay 8 others ==", 5),
    ("STALL 2: a loop of 8 threads delays 0 others ==", 8),
    ("Delayed by stall 1 alone: 8 threads ==", 5),
  ]
}

fn stall_heading(number: Int, stall: Stall) -> Text {
  size = stall.threads.size
  subject = match stall.kind {
    :loop => "a loop of {threads(size)} delays"
    :heads(kind) if size == 1 => "1 {kind.name} thread delays"
    :heads(kind) => "{size} {kind.name} threads delay"
  }

  "STALL {number}: {subject} {stall.delayed} {if stall.delayed == 1 { "other" } else { "others" }}"
}

// The threads have stacks of their own here, so that each can be found in the report.
test "each thread is under its own role's heading, and the stalls come first, in order" {
  var has_second_section = false, has_several = false
  for seed in 0..1500 {
    var rng = random.new(u64(seed))
    var world = spindle.random_slow_world(edit rng)
    for at in 0..world.fibers.size { world.fibers[at].stack = [u64(0xa0 + at)] }
    (stalled, text) = stalls_and_report(world)

    var expected = List<(Role, Text)>()
    for at, stall in stalled.stalls { expected.push((:member(at), stall_heading(at + 1, stall))) }
    for at in 0..=stalled.stalls.size {
      (role, title) = if at < stalled.stalls.size {
        (Role.delayed(at), "Delayed by stall {at + 1} alone")
      } else {
        (Role.delayed(none), "Delayed by several stalls")
      }

      count = stalled.roles.count(other => other == role)
      if count > 0 { expected.push((role, "{title}: {threads(count)}")) }
    }

    parts = text.split_text("\n== ").list()
    expect parts[0].ends_with("No stall was found.\n") == stalled.stalls.is_empty()
    expect parts.size - 1 == expected.size
    for place, (role, title) in expected {
      section = parts[place + 1]
      expect section.starts_with("{title} ==\n")
      for at, own in stalled.roles {
        expect section.count("  stack:\n    0x{(0xa0 + at).hex(1)}\n") == Int(own == role)
      }
    }

    if stalled.roles.has(:delayed(1)) { has_second_section = true }
    if stalled.roles.has(:delayed(none)) { has_several = true }
  }

  expect has_second_section and has_several
}

fn without_far_off_lines(text: Str) -> Text {
  text.split('\n').filter(line => not line.ends_with(" for a far-off timeout")).join("\n")
}

test "given the same verdicts, far-off timeouts change nothing in a report but their own lines" {
  var changed = 0
  for seed in 0..1000 {
    var rng = random.new(u64(seed))
    world = with_random_deadlines(spindle.random_slow_world(edit rng), edit rng)
    with_decoded(world.memory(), (dump, program) => {
      found = diagnosis.diagnose(program)
      stalled = stalls.find(program, found.verdicts)

      var without = copy program
      for at, fiber in world.fibers {
        if not is_near(fiber) { without.threads[at].deadline_ms = none }
      }

      expect without_far_off_lines(of(dump, program, found)) == of(dump, without, found)
      expect without_far_off_lines(of_stalls(dump, program, found, stalled))
        == of_stalls(dump, without, found, stalled)
      if without != program { changed += 1 }
    })
  }

  expect changed > 100
}

test "a crowd's first timeout is shown, whichever of the others are far off" (seed: u64) {
  var rng = random.new(seed)
  crowd = List.filled_by(1 + rng.below(6), _ => Fiber {
    waits: [:own(0)],
    deadline_ms: if rng.below(4) == 0 { none } else { random_deadline(edit rng) },
  })

  var endings = List<Text>()
  if earliest_near_ms(crowd) is some(first) { endings.push(timeout_text(first)) }

  world = World { fibers: crowd + [Fiber { phase: :ready, holds: [:own(0)] }] }
  for text in [report_of(world.memory()), stalls_and_report(world).1] {
    shown = text.lines().filter_map(line => {
      line.strip_prefix("    or for a timeout, ")
        else line.strip_prefix("    or for timeouts, the first ")
    })

    expect shown.map(ending => copy ending) == endings
  }
}
