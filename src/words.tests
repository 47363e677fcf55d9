test "lock words are unpacked, unless the runtime never writes them" {
  expect lock_word(0) == LockWord { holder: :nobody, has_queue: false }
  expect lock_word(0x7f00_1235) == LockWord { holder: :owner(0x7f00_1230), has_queue: true }
  expect lock_word(0x32) == LockWord { holder: :readers(3), has_queue: false }
  expect lock_word(each(u64(1), 2, 0x10, 0x13, 0x19)) is none
}

test "status words are unpacked, unless the runtime never writes them" {
  expect status(0x2a_0000_0006) == Status { id: 42, state: :asleep, has_timer: true }
  expect status(each(u64(0), 1)) == Status { id: 0, state: :running, has_timer: false }
  expect status(3) == Status { id: 0, state: :exited, has_timer: false }
  expect status(each(u64(8), 0x8000_0000)) is none
}

test "target words are unpacked, unless the runtime never writes them" {
  expect target(0x1231) == :own(0x1230) and target(0x1234) == :receive(0x1230)
  expect target(0x96) == :io(9)
  expect target(each(u64(0x1230), 0x1237, 0x123f)) is none
}
