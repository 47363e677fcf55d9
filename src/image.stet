// Reads the file that holds a dump: its segments of memory, and its symbols. See FORMAT.md.
must not panic

import crc
import cursor

// Segments and the records in them start and end at multiples of this.
pub const alignment = 16

pub const magic = "SPINDUMP"
const version = 1

pub data Segment {
  address: u64,
  bytes: [u8],
  offset: Size,  // Where the bytes are in the file.
}

pub data Symbol { address: u64, size: u32, name: [u8] }

pub data Image { clock_ms: u64, first_thread: u64, segments: List<Segment>, symbols: List<Symbol> }

// A Size is the offset in the file at which the problem was found.
pub type BadFile =
  | not_a_dump
  | unknown_version(u32)
  | bad_checksum
  | truncated(Size)
  | misplaced_segment(Size)
  | misplaced_symbol(Size)
  | trailing_bytes(Size)

BadFile is Shown {
  fn text(self) -> Text {
    match self {
      :not_a_dump => "this isn't a Spindle dump"
      :unknown_version(found) => "the dump has version {found}, and only {version} is known"
      :bad_checksum => "the checksum is wrong, so the dump is damaged or incomplete"
      :truncated(at) => "the dump ends inside the field at byte {at}"
      :misplaced_segment(at) =>
        "the segment at byte {at} is misaligned, or overlaps or is out of order"
      :misplaced_symbol(at) => "the symbol at byte {at} overlaps or is out of order"
      :trailing_bytes(at) => "there's more data after the last symbol, at byte {at}"
    }
  }
}

pub fn read(file: [u8]) -> Image fails BadFile {
  if not file.starts_with(magic) { fail BadFile.not_a_dump }

  var input = cursor.new(file)
  read_fields(edit input) catch cursor.Error(e) { fail BadFile.truncated(e.offset) }
}

fn read_fields(edit input: cursor.Cursor) -> Image {
  _ = input.bytes(magic.size)
  found_version = input.le32()
  if found_version != version { fail BadFile.unknown_version(found_version) }
  checksum = input.le32()
  if checksum != crc.crc32(0, input.rest) { fail BadFile.bad_checksum }

  clock_ms = input.le64()
  first_thread = input.le64()
  segment_count = input.le32()
  symbol_count = input.le32()
  segments = read_segments(edit input, segment_count)
  symbols = read_symbols(edit input, symbol_count)
  if not input.is_at_end() { fail BadFile.trailing_bytes(input.position()) }
  Image { clock_ms, first_thread, segments, symbols }
}

fn read_segments(edit input: cursor.Cursor, count: u32) -> List<Segment> {
  var segments = List<Segment>(), lowest_free = u64(0)
  for _ in 0..count {
    misplaced = BadFile.misplaced_segment(input.position())
    address = input.le64()
    size = input.le64()
    if address == 0 or address % alignment != 0 or size % alignment != 0 { fail misplaced }
    if size == 0 { continue }
    if address < lowest_free { fail misplaced }
    lowest_free = address.checked_add(size) else fail misplaced

    offset = input.position()
    bytes = input.bytes(Size.of(size) else fail BadFile.truncated(offset))
    segments.push(Segment { address, bytes, offset })
  }

  segments
}

fn read_symbols(edit input: cursor.Cursor, count: u32) -> List<Symbol> {
  var symbols = List<Symbol>(), lowest_free = u64(0)
  for _ in 0..count {
    misplaced = BadFile.misplaced_symbol(input.position())
    address = input.le64()
    size = input.le32()
    if size == 0 {
      _ = read_name(edit input)
      continue
    }

    if address < lowest_free { fail misplaced }
    lowest_free = address.checked_add(size) else fail misplaced
    symbols.push(Symbol { address, size, name: read_name(edit input) })
  }

  symbols
}

fn read_name(edit input: cursor.Cursor) -> [u8] {
  size = input.le16()
  input.bytes(size)
}

// Returns the `size` bytes at an address, if one segment has them all.
pub fn Image.memory(self, address: u64, size: Size) -> Segment? {
  claim if result is some(found) { found.address == address and found.bytes.size == size }

  segment = try @segments.get(@segments.partition_point(each => each.address <= address) - 1)
  start = try Size.of(try address.checked_sub(segment.address))
  bytes = try segment.bytes.slice(start, start + size)
  Segment { address, bytes, offset: try Size.of(segment.offset + start) }
}

// Returns the symbol that covers an address, and how far into it the address is.
pub fn Image.symbol_at(self, address: u64) -> (Symbol, u64)? {
  symbol = try @symbols.get(@symbols.partition_point(each => each.address <= address) - 1)
  offset = try address.checked_sub(symbol.address)
  if offset < symbol.size { (symbol, offset) } else { none }
}
