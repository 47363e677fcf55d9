// Follows the runtime's pointers through a dump, and builds a Snapshot. See FORMAT.md.
must only panic explicitly

import ./image { Image }
import ./queues
import ./records { BadRecord, Record, Records, null }
import ./snapshot { Snapshot, Stack, Thread }
import ./waits
import ./well_formed { is_well_formed }
import ./words

// The fields of a thread's record.
const next_thread = 0
const status_word = 1
const deadline = 2
const program_counter = 3
const first_frame = 4
const name_offset = 64

pub fn decode(dump: Image) -> Snapshot fails BadRecord {
  claim if succeeds { is_well_formed(result) }
  claim terminates

  var memory = Records.new(dump), found = Snapshot {}
  thread_records = read_threads(edit memory, dump.first_thread, edit found.threads)
  waits.read(edit memory, thread_records, edit found)
  queues.note_writers(edit found)

  // Stacks come last, so that a wild frame pointer can't take the place of a real record.
  found.stacks = read_stacks(edit memory, thread_records, edit found.threads)
  found
}

// Adds each thread but for its waits and its stack, and returns their records.
fn read_threads(edit memory: Records, first: u64, edit threads: List<Thread>) -> List<Record> {
  proved require threads.size == 0
  claim if succeeds {
    result.size == threads.size and every record in result { record.kind is :thread }
  }

  claim every thread in threads { thread.waits.size == 0 }

  var thread_records = List<Record>(), ids = Set<u32>(), address = first
  while address != null {
    decreases memory.unread()

    record = memory.read(:thread, address)
    status = words.status(record.word(status_word)) else fail record.error(:bad_word)
    if not ids.add(status.id) { fail record.error(:repeated_id) }

    threads.push(Thread {
      id: status.id,
      name: record.bytes[name_offset..].cut(0).0,
      state: status.state,
      deadline_ms: if status.has_timer { record.word(deadline) } else { none },
    })

    thread_records.push(record)
    address = record.word(next_thread)
  }

  thread_records
}

// Returns the distinct stacks, and notes in each thread which one it has.
fn read_stacks(
  edit memory: Records,
  thread_records: [Record],
  edit threads: [Thread],
) -> List<Stack> {
  proved require thread_records.size == threads.size,
    every record in thread_records { record.kind is :thread }
  claim every at, thread in threads {
    thread == Thread { ..(old threads)[at], stack: thread.stack }
  }

  var stacks = Set<Stack>(), stack = Stack { frames: [], is_cut_short: false }
  for at, record in thread_records {
    unwind(edit memory, record, edit stack)
    threads[at].stack = u32(stacks.position(stack) else {
      stacks.add(stack)
      stacks.size - 1
    })
  }

  stacks.into_list()
}

fn unwind(edit memory: Records, thread: Record, edit stack: Stack) {
  require thread.kind is :thread

  stack.frames.clear()
  stack.frames.push(thread.word(program_counter))
  var address = thread.word(first_frame)
  while address != null {
    decreases memory.unread()

    frame = memory.read(:frame, address) catch _ { break }
    stack.frames.push(frame.word(1))
    address = frame.word(0)
  }

  stack.is_cut_short = address != null
}
