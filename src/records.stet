// Hands out the runtime's records from a dump's memory, and each byte only once.
//
// That one rule catches a list that loops, two lists that merge and a pointer to the wrong kind of
// record. It also means that decoding can't do more work than the dump has bytes for.
must only panic explicitly

import bitset { BitSet }
import ./image { Image, alignment }

pub const null: u64 = 0

pub table Kind | size: Size {
  thread       | 80
  frame        | 16
  waiter       | 32
  hold         | 16
  lock         | 16
  channel      | 32
}

pub table Problem  | text: Str {
  misaligned       | "isn't at a multiple of 16"
  missing          | "isn't in the dump"
  overlaps         | "is reached twice, or overlaps another record"
  bad_word         | "has a word that the runtime never writes"
  repeated_id      | "has the same id as another"
  no_such_thread   | "points to a thread that isn't in the list"
  wrong_thread     | "belongs to a different thread than the one that lists it"
  idle_sleep       | "is asleep, with no waiter and no timer"
  waits_after_exit | "has exited, but still has a waiter or a timer"
  not_queued       | "isn't in its target's queue"
  stray            | "is in a queue that it doesn't belong in, or is there twice"
  wrong_queue_bit  | "disagrees with its queue about whether anyone waits"
  overfull         | "buffers more than its capacity"
  too_many_holds   | "is listed as held more times than it counts"
}

pub data BadRecord { kind: Kind, address: u64, problem: Problem }

BadRecord is Shown {
  fn text(self) -> Text { "the {@kind.name} at 0x{@address.hex(1)} {@problem.text}" }
}

pub data Record { kind: Kind, address: u64, bytes: [u8] } where bytes.size == kind.size

// Returns one of the record's 8-byte fields.
pub fn Record.word(self, field: Size) -> u64 {
  require 8 * field + 8 <= @kind.size

  @bytes.load_le64(8 * field)
}

pub fn Record.error(self, problem: Problem) -> BadRecord {
  BadRecord { kind: @kind, address: @address, problem }
}

// `used` has a bit for each *unit*, which is 16 bytes of the file.
pub type Records { dump: read Image, used: BitSet }

pub fn Records.new(dump: Image) -> Records { Records { dump, used: BitSet.new() } }

// An offset in the file is a Size, which is at most 2^56, so every unit's number is below this.
// Only proofs count up to it, and it spares them from knowing the size of the file.
const unit_limit = 1 << 56

// This falls with each record that's read, so a loop that reads one each time has to end.
pub spec fn Records.unread(self) -> Int {
  range_list(0, unit_limit).count(each => not @used.has(each))
}

pub fn Records.read(edit self, kind: Kind, address: u64) -> Record fails BadRecord {
  claim if succeeds { result.kind == kind and result.address == address }
  claim if succeeds { @unread() < (old self).unread() } else { @unread() <= (old self).unread() }

  if address % alignment != 0 { fail BadRecord { kind, address, problem: :misaligned } }
  found = @dump.memory(address, kind.size) else fail BadRecord { kind, address, problem: :missing }

  first = found.offset / alignment
  for unit in first..first + kind.size / alignment {
    invariant @unread() <= (old self).unread() - (unit - first)

    spec before = @used
    is_new = @used.add(unit)
    proof count_differs_at(
      range_list(0, unit_limit),
      unit,
      each => not before.has(each),
      each => not @used.has(each),
    )
    if not is_new { fail BadRecord { kind, address, problem: :overlaps } }
  }

  Record { kind, address, bytes: found.bytes }
}
