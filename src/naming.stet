// Chooses whom a line names. wording.stet puts that into words.
//
// A *cycle* is a knot or a loop that has a heading in the report. Its threads' lines name one
// another first, so that a reader can follow it around. Next come the threads that will never let
// go, so that they aren't lost among "and 500 more".
import ./diagnosis { Verdict }
import ./snapshot { Snapshot, Wait, Writer }

// A longer list of threads ends with a count of the rest.
const max_named_threads = 3

// Some threads, and the few of them that are named.
pub data Crowd { size: Int = 0, named: List<u32> = [] }

pub fn first_of(threads: [u32]) -> Crowd {
  Crowd { size: threads.size, named: threads.first_items(max_named_threads) }
}

// A thread that a line might name, and its place in a lineup.
data Candidate { thread: u32, place: u32, urgency: u8 }

// A *lineup* is the threads that may be in a wait's way, once each, in the order that they're named
// in. Any number of lines may share one, so this keeps just the few that a line could choose.
type Lineup {
  size: Int,
  by_urgency: List<Candidate> = [],  // The first few of each urgency, the most urgent first.
  by_cycle: Map<u32, List<Candidate>> = Map(),  // The first few of each cycle.
}

// Chooses among a lineup's first `size` threads, for a line under this cycle's heading, if any.
fn Lineup.choose(self, size: Int, cycle: u32?) -> Crowd {
  var named = List<u32>()
  if cycle is some(own) and @by_cycle.get(own) is some(members) {
    for member in members {
      if member.place < size { named.push(member.thread) }
    }
  }

  var others = @by_urgency.filter(other => other.place < size and not named.has(other.thread))
  others.truncate(max_named_threads - named.size)
  others.sort_by(other => other.place)
  for other in others { named.push(other.thread) }

  Crowd { size, named }
}

pub type Naming {
  program: read Snapshot,
  verdicts: [Verdict],
  // For each thread, the cycle that it will be listed in, if any.
  cycle_of: List<u32?>,
  // For each queued writer, how many threads a reader just behind it waits for.
  writer_counts: List<u32>,
  // The lineups that lines have needed so far. A queue's is kept under its first writer.
  holders: Map<Wait, Lineup> = Map(),
  queues: Map<u32, Lineup> = Map(),
}

pub fn Naming.new(program: Snapshot, verdicts: [Verdict], take cycle_of: List<u32?>) -> Naming {
  Naming { program, verdicts, cycle_of, writer_counts: count_writers(program.writers) }
}

// A thread that's in one queue twice counts once.
fn count_writers(writers: [Writer]) -> List<u32> {
  var counts = List<u32>(), count = u32(0), counted = Set<Writer>()
  for at, writer in writers {
    if writer.first == at { count = 0 }
    if counted.add(writer) { count += 1 }
    counts.push(count)
  }

  counts
}

pub fn Naming.is_in_cycle(self, thread: u32) -> Bool { @cycle_of[thread] is not none }

// Returns the readers, the holders of ends or the writers ahead that a wait's line lists.
pub fn Naming.in_the_way(edit self, waiter: u32, wait: Wait) -> Crowd {
  cycle = @cycle_of[waiter]
  (held, listed): (Held, [u32]) = match wait {
    :own(at) | :share(at) => (:lock, @program.locks[at].readers)
    :send(at) => (:channel, @program.channels[at].receiving.holders)
    :receive(at) => (:channel, @program.channels[at].sending.holders)
    :share_after(_, nearest) => return @writers_up_to(nearest, cycle)
    :join(_) | :io(_) => return Crowd {}
  }

  // Most locks have no readers, and most sides have one holder, so there's nothing to choose.
  if listed.size <= 1 { return first_of(listed) }
  if not @holders.has(wait) {
    var threads = listed.sorted_by(thread => (urgency(held, @verdicts[thread]), thread))
    threads.dedup()
    @holders[wait] = @line_up(threads, held)
  }

  lineup = @holders[wait]
  lineup.choose(lineup.size, cycle)
}

// A queue's readers share one lineup of its writers, and each waits for the start of that.
fn Naming.writers_up_to(edit self, nearest: u32, cycle: u32?) -> Crowd {
  first = @program.writers[nearest].first
  size = @writer_counts[nearest]
  if size == 1 { return first_of([@program.writers[first].thread]) }
  if not @queues.has(first) {
    var threads = List<u32>()
    for at, writer in @program.writers[first..] {
      if writer.first != first { break }
      is_new = @writer_counts[first + at] > threads.size
      if is_new { threads.push(writer.thread) }
    }

    @queues[first] = @line_up(threads, :lock)
  }

  @queues[first].choose(size, cycle)
}

fn Naming.line_up(self, threads: [u32], held: Held) -> Lineup {
  var lineup = Lineup { size: threads.size }
  for place, thread in threads {
    candidate = Candidate { thread, place: u32(place), urgency: urgency(held, @verdicts[thread]) }
    as_urgent = lineup.by_urgency.count(other => other.urgency == candidate.urgency)
    if as_urgent < max_named_threads { lineup.by_urgency.push(candidate) }

    cycle = @cycle_of[thread] else continue
    edit members = lineup.by_cycle.get_or_insert(cycle, [])
    if members.size < max_named_threads { members.push(candidate) }
  }

  lineup.by_urgency.sort_by(candidate => candidate.urgency)
  lineup
}

type Held = lock | channel

// An exited thread blocks a lock by itself, but its end of a channel counts for nothing beside a
// stuck thread's. A frozen thread is no cause of anything, so it comes last.
table urgency(held: Held, verdict: Verdict) -> u8 {
  _        | :deadlocked(_)                   => 0
  :lock    | :exited                          => 0
  _        | :behind(_) or :stranded(_)       => 1
  :channel | :exited                          => 2
  _        | :frozen or :wakeable or :running => 3
}
