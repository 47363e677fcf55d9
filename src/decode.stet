// Follows the runtime's pointers through a dump, and builds a Snapshot. See FORMAT.md.
must only panic explicitly

import ./image { Image }
import ./queues
import ./records { BadRecord, Record, Records, null }
import ./snapshot { Snapshot, Stack, Thread }
import ./decode_waits
import ./well_formed { is_well_formed }
import ./words

// The fields of a thread's record.
const next_thread = 0
const status_word = 1
const deadline = 2
const program_counter = 3
const first_frame = 4
const name_offset = 64

// The fields of a frame.
const caller_frame = 0
const caller_code = 1

pub fn decode(dump: Image) -> Snapshot fails BadRecord {
  claim if succeeds { is_well_formed(result) }
  claim terminates

  var memory = Records.new(dump), found = Snapshot {}
  thread_records = read_threads(edit memory, dump.first_thread, edit found.threads)
  decode_waits.read(edit memory, thread_records, edit found)
  queues.note_writers(edit found)

  // Stacks come last, so that a wild frame pointer can't take the place of a real record.
  shared = read_shared_frames(edit memory, thread_records)
  found.stacks = read_stacks(edit memory, thread_records, shared, edit found.threads)
  found.shared_stacks = read_shared_stacks(edit memory, shared)
  found
}

// Adds each thread but for its waits and its stack, and returns their records.
fn read_threads(edit memory: Records, first: u64, edit threads: List<Thread>) -> List<Record> {
  proved require threads.size == 0
  claim if succeeds {
    result.size == threads.size and every record in result { record.kind is :thread }
  }

  claim every thread in threads { thread.waits.size == 0 }

  var thread_records = List<Record>(), ids = Set<u32>(), address = first
  while address != null {
    decreases memory.unread()

    record = memory.read(:thread, address)
    status = words.status(record.word(status_word)) else fail record.error(:bad_word)
    if not ids.add(status.id) { fail record.error(:repeated_id) }

    threads.push(Thread {
      id: status.id,
      name: record.bytes[name_offset..].cut(0).0,
      state: status.state,
      deadline_ms: if status.has_timer { record.word(deadline) } else { none },
    })

    thread_records.push(record)
    address = record.word(next_thread)
  }

  thread_records
}

// The fields that a stack is unwound from, in a thread or a frame.
data Call { code: u64, caller_frame: u64 }

fn read_frame(edit memory: Records, address: u64) -> Call? {
  claim if result is not none { memory.unread() < (old memory).unread() }

  frame = memory.read(:frame, address) catch _ { return none }
  Call { code: frame.word(caller_code), caller_frame: frame.word(caller_frame) }
}

// Returns the frames at which one thread's stack runs into another's. The dump doesn't say which of
// the two has the bad pointer, so these are read first, and neither stack gets them as its own.
fn read_shared_frames(edit memory: Records, thread_records: [Record]) -> Map<u64, Call> {
  proved require every record in thread_records { record.kind is :thread }

  var trial = copy memory, shared = Map<u64, Call>(), own = List<u64>()
  for record in thread_records {
    own.clear()
    var address = record.word(first_frame)
    while address != null {
      decreases trial.unread()

      call = read_frame(edit trial, address) else break
      own.push(address)
      address = call.caller_frame
    }

    // What only the trial couldn't read is a frame that it had already been through.
    if address != null and not own.has(address) and read_frame(edit memory, address) is some(call) {
      shared[address] = call
    }
  }

  shared
}

// Returns the distinct stacks, and notes in each thread which one it has.
fn read_stacks(
  edit memory: Records,
  thread_records: [Record],
  shared: Map<u64, Call>,
  edit threads: [Thread],
) -> List<Stack> {
  proved require thread_records.size == threads.size,
    every record in thread_records { record.kind is :thread }
  claim every at, thread in threads {
    thread == Thread { ..(old threads)[at], stack: thread.stack }
  }

  var stacks = Set<Stack>(), stack = Stack { frames: [], ending: :complete }
  for at, record in thread_records {
    innermost = Call { code: record.word(program_counter), caller_frame: record.word(first_frame) }
    unwind(edit memory, innermost, shared, edit stack)
    threads[at].stack = u32(stacks.position(stack) else {
      stacks.add(stack)
      stacks.size - 1
    })
  }

  stacks.into_list()
}

fn read_shared_stacks(edit memory: Records, shared: Map<u64, Call>) -> Map<u64, Stack> {
  var stacks = Map<u64, Stack>()
  for address, call in shared {
    var stack = Stack { frames: [], ending: :complete }
    unwind(edit memory, call, shared, edit stack)
    stacks[address] = stack
  }

  stacks
}

fn unwind(edit memory: Records, innermost: Call, shared: Map<u64, Call>, edit stack: Stack) {
  stack.frames.clear()
  stack.frames.push(innermost.code)
  var address = innermost.caller_frame
  while address != null {
    decreases memory.unread()

    call = read_frame(edit memory, address) else break
    stack.frames.push(call.code)
    address = call.caller_frame
  }

  stack.ending = if address == null {
    :complete
  } else if shared.has(address) {
    :shared(address)
  } else {
    :unreadable
  }
}
