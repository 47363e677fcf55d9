import random
import ./dump_files { DumpFile, sealed }

fn counting(size: Size) -> List<u8> { List.filled_by(size, i => u8(i)) }

fn sample() -> List<u8> {
  file = DumpFile {
    clock_ms: 99,
    first_thread: 0x100,
    segments: [(0x100, counting(32)), (0x120, counting(16)), (0x200, counting(16))],
    symbols: [(0x10, 8, "main"), (0x20, 8, "work")],
  }

  file.bytes()
}

test "memory is found by its address, within one segment" {
  file = sample()
  image = read(file)
  expect image.clock_ms == 99 and image.first_thread == 0x100
  expect image.memory(0x11e, 2) == Segment { address: 0x11e, bytes: [30, 31], offset: 86 }
  expect image.memory(0x200, 16)?.bytes == counting(16)[..]
  expect image.memory(each(u64(0), 0xff, 0x11f, 0x130, 0x20f, u64.max_value()), 2) is none
}

test "a symbol covers just its own addresses" {
  file = sample()
  image = read(file)
  expect image.symbol_at(0x10) is some((first, 0)) and first.name == "main".bytes
  expect image.symbol_at(0x27) is some((second, 7)) and second.name == "work".bytes
  expect image.symbol_at(each(u64(0xf), 0x18, 0x28)) is none
}

test "a change to any byte is noticed" {
  for at in 0..sample().size {
    var file = sample()
    file[at] ^= 2
    expected: BadFile = match at {
      0..=7 => :not_a_dump
      8..=11 => :unknown_version(file.load_le32(8))
      else => :bad_checksum
    }

    expect read(file) fails e and e == expected
  }
}

test "a file of the wrong length is refused, even with the right checksum" {
  file = sample()
  for size in 16..file.size { expect read(sealed(file[..size])) fails :truncated(_) }
  expect read(sealed(file + [0])) fails :trailing_bytes(188)
}

test "a count or a size that the file can't back is refused" {
  var file = DumpFile { segments: [(0x100, [])] }.bytes()
  file.store_le32(32, u32.max_value())
  expect read(sealed(file)) fails :truncated(56)
  file.store_le64(48, 1 << 62)
  expect read(sealed(file)) fails :truncated(56)
}

test "segments and symbols have to be in their places" {
  (address, size) = each((u64(0x110), 16), (0x208, 16), (0x200, 8), (u64.max_value() - 15, 16))
  segments = [(u64(0x100), counting(32)), (address, counting(size))]
  expect read(DumpFile { segments }.bytes()) fails :misplaced_segment(88)
  expect read(DumpFile { segments: [(0, counting(16))] }.bytes()) fails :misplaced_segment(40)
  expect read(DumpFile { symbols: [(16, 8, "a"), (23, 8, "b")] }.bytes()) fails :misplaced_symbol(
    55
  )
}

test "an empty segment's address still has to be a multiple of 16, and not 0" {
  segments = [(u64(0x100), counting(32)), (each(u64(0), 8, 0x108, u64.max_value()), counting(0))]
  expect read(DumpFile { segments }.bytes()) fails :misplaced_segment(88)
}

// The place of a segment or a symbol.
data Span { address: u64, size: u32 }

// Draws a few spans that are mostly in order, with empty ones anywhere among them.
fn random_spans(edit rng: random.Rng) -> List<Span> {
  var spans = List.filled_by(rng.below(4), at => Span {
    address: u64(16 * (1 + 2 * at + rng.below(4))),
    size: u32(16 * (1 + rng.below(2))),
  })

  for _ in 0..rng.below(5) {
    address = if rng.below(8) == 0 { u64.max_value() - 15 } else { u64(16 * (1 + rng.below(10))) }
    spans.insert(rng.below(spans.size + 1), Span { address, size: 0 })
  }

  spans
}

fn covers(span: Span, address: u64) -> Bool { span.address <= address < span.address + span.size }

// Whether each address that a span covers is below all those that later ones do.
fn are_in_order(spans: [Span]) -> Bool {
  covered = spans.flat_map(span => List.filled_by(span.size, at => span.address + u64(at)))
  covered.is_sorted() and Set.of(covered).size == covered.size
}

test "segments are judged and found by just the addresses that they cover" (seed: u64) {
  var rng = random.new(seed)
  spans = random_spans(edit rng)
  segments =
    List.filled_by(spans.size, at => (spans[at].address, List.filled(spans[at].size, u8(at))))
  file = DumpFile { segments }.bytes()
  if not are_in_order(spans) {
    expect read(file) fails :misplaced_segment(_)
    return
  }

  image = read(file)
  for address in u64(0)..192 {
    expect image.memory(address, 1).map(found => Int(found.bytes[0]))
      == spans.find_where(span => covers(span, address))
  }
}

test "symbols are judged and found by just the addresses that they cover" (seed: u64) {
  var rng = random.new(seed)
  spans = random_spans(edit rng)
  symbols = List.filled_by(spans.size, at => (spans[at].address, spans[at].size, "{at}"))
  file = DumpFile { symbols }.bytes()
  if not are_in_order(spans) {
    expect read(file) fails :misplaced_symbol(_)
    return
  }

  image = read(file)
  for address in u64(0)..192 {
    found = if image.symbol_at(address) is some((symbol, _)) { symbol.name.to_int() } else { none }
    expect found == spans.find_where(span => covers(span, address))
  }
}
