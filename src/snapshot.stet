// What a dump says about a program, with every pointer replaced by a position in a list.
import ./words { State }

pub data Snapshot {
  threads: List<Thread> = [],
  stacks: List<Stack> = [],
  shared_stacks: Map<u64, Stack> = Map(),  // From each frame at which two threads' stacks meet.
  locks: List<Lock> = [],
  writers: List<Writer> = [],  // Each lock's are together, in the order of its queue.
  channels: List<Channel> = [],
}

pub data Thread {
  id: u32,
  name: [u8],
  state: State,
  deadline_ms: u64?,
  waits: List<Wait> = [],  // Any one of them can wake it.
  stack: u32 = 0,          // Threads with identical stacks have the same number here.
}

// Code addresses, innermost first.
pub data Stack { frames: List<u64>, ending: Ending }

pub type Ending =
  | complete
  | unreadable
  | shared(frame: u64)  // The rest is in `shared_stacks`.

pub type Wait =
  | own(lock: u32)
  | share(lock: u32)  // To read a lock that has an owner, or has no writer queued ahead.
  | share_after(lock: u32, writer: u32)  // To read any other. That writer is the nearest ahead.
  | send(channel: u32)
  | receive(channel: u32)
  | join(thread: u32)
  | io(descriptor: u64)

pub data Lock {
  address: u64,
  owner: u32? = none,
  read_holds: u64 = 0,
  readers: List<u32> = [],  // The thread for each read hold that a thread lists.
  queue: List<Queued> = [],
}

// A waiter in a lock's queue. `slot` is its position among its thread's waits.
pub data Queued { thread: u32, slot: u32, is_writer: Bool }

// A thread that's queued to own a lock. `first` is the first such writer in the same queue.
pub data Writer { thread: u32, first: u32 }

pub data Channel { address: u64, buffered: u32, capacity: u32, sending: Side, receiving: Side }

pub data Side {
  ends: u32,
  holders: List<u32> = [],  // The thread for each end that a thread lists.
  queue: List<u32> = [],    // The thread for each waiter.
}
