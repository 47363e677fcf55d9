// Unpacks the runtime's lock words, status words and target words. See FORMAT.md.
//
// Each function returns none for a word that the runtime never writes. The claims restate the
// layouts in arithmetic, as a check on the masks.
must not panic

const tag_bits = 4
const tag_mask: u64 = 0b1111

pub type Holder = nobody | owner(u64) | readers(u64)
pub data LockWord { holder: Holder, has_queue: Bool }

pub fn lock_word(word: u64) -> LockWord? {
  claim (result is not none) == (word is 0 | 4 or (word >= 16 and word % 16 is 1 | 2 | 5 | 6))
  claim if result is some(lock) {
    word
      == 4 * Int(lock.has_queue) + match lock.holder {
        :nobody => 0
        :owner(address) => address + 1
        :readers(count) => 16 * count + 2
      }
  }

  claim if result is some(lock) and lock.holder is :owner(address) { address % 16 == 0 }

  rest = word & ~tag_mask
  holder: Holder = match word & 0b1011 {
    0 if rest == 0 => :nobody
    1 if rest != 0 => :owner(rest)
    2 if rest != 0 => :readers(rest >> tag_bits)
    else => return none
  }

  LockWord { holder, has_queue: (word & 0b100) != 0 }
}

// A thread that's only waiting for a processor counts as running.
pub type State = running | asleep | exited
pub data Status { id: u32, state: State, has_timer: Bool }

pub fn status(word: u64) -> Status? {
  claim (result is not none) == (word % (1 << 32) < 8)
  claim if result is some(found) {
    found.id == word / (1 << 32)
      and found.has_timer == (word % 8 >= 4)
      and (found.state is :asleep) == (word % 4 == 2)
      and (found.state is :exited) == (word % 4 == 3)
  }

  if (word & 0xffff_fff8) != 0 { return none }
  state: State = match word & 0b11 {
    2 => :asleep
    3 => :exited
    else => :running
  }

  Status { id: u32(word >> 32), state, has_timer: (word & 0b100) != 0 }
}

// Each holds an address, apart from `io`, which holds a file descriptor.
pub type Target = own(u64) | share(u64) | send(u64) | receive(u64) | join(u64) | io(u64)

pub fn target(word: u64) -> Target? {
  claim (result is not none) == (1 <= word % 16 <= 6)
  claim if result is some(found) {
    match found {
      :own(address) => word % 16 == 1 and address == word - 1
      :share(address) => word % 16 == 2 and address == word - 2
      :send(address) => word % 16 == 3 and address == word - 3
      :receive(address) => word % 16 == 4 and address == word - 4
      :join(address) => word % 16 == 5 and address == word - 5
      :io(descriptor) => word == 16 * descriptor + 6
    }
  }

  address = word & ~tag_mask
  match word & tag_mask {
    1 => :own(address)
    2 => :share(address)
    3 => :send(address)
    4 => :receive(address)
    5 => :join(address)
    6 => :io(word >> tag_bits)
    else => none
  }
}
