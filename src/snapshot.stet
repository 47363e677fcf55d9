// What a dump says about a program, with every pointer replaced by a position in a list.
import ./words { State }

pub data Snapshot { threads: List<Thread> = [], stacks: List<Stack> = [] }

pub data Thread {
  id: u32,
  name: [u8],
  state: State,
  deadline_ms: u64?,
  stack: u32 = 0,  // Threads with identical stacks have the same number here.
}

// Code addresses, innermost first.
pub data Stack { frames: List<u64>, is_cut_short: Bool }
