// Arranges the threads under one heading: by their stacks, and then in groups by their waits.
import ./far_off { unless_far_off }
import ./snapshot { Snapshot, Wait }

// Outside a knot or a loop, a stack shows this many of its largest groups.
const max_large_groups = 5

// Threads that have the same waits, and their earliest timeout that isn't far off.
pub data WaitGroup { threads: List<u32>, deadline_ms: u64? }

pub fn by_stack(program: Snapshot, threads: [u32]) -> List<List<u32>> {
  largest_first(threads.group_by(at => program.threads[at].stack).values())
}

// The order of a thread's waits makes no difference.
pub fn by_waits(program: Snapshot, clock_ms: u64, threads: [u32]) -> List<WaitGroup> {
  alike = threads.group_by(at => program.threads[at].waits.sorted_by(wait => sort_key(wait)))
  var groups = List<WaitGroup>()
  for own in take largest_first(alike.values()) {
    deadlines = own.filter_map(at => unless_far_off(program.threads[at].deadline_ms, clock_ms))
    groups.push(WaitGroup { deadline_ms: deadlines.min(), threads: own })
  }

  groups
}

// Keeps the largest groups, and also the first with the earliest timeout if that isn't among them.
pub fn abridge(edit groups: List<WaitGroup>) {
  if first_earliest(groups) is some(urgent) and urgent >= max_large_groups {
    groups.swap(max_large_groups, urgent)
    groups.truncate(max_large_groups + 1)
  } else {
    groups.truncate(max_large_groups)
  }
}

fn first_earliest(groups: [WaitGroup]) -> Int? {
  earliest = try groups.filter_map(group => group.deadline_ms).min()
  groups.find_where(group => group.deadline_ms == earliest)
}

fn largest_first(take lists: List<List<u32>>) -> List<List<u32>> {
  lists.sort_by_int(threads => -threads.size)
  lists
}

// Any order would do, so long as no two different waits tie.
fn sort_key(wait: Wait) -> (Int, u64, u32) {
  match wait {
    :own(lock) => (0, lock, 0)
    :share(lock) => (1, lock, 0)
    :share_after(lock, writer) => (2, lock, writer)
    :send(channel) => (3, channel, 0)
    :receive(channel) => (4, channel, 0)
    :join(thread) => (5, thread, 0)
    :io(descriptor) => (6, descriptor, 0)
  }
}

claim every a: Wait, b: Wait { (sort_key(a) == sort_key(b)) == (a == b) }
