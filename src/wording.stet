// Puts threads, waits and stack frames into words.
//
// A *cycle* is a knot or a loop that has a heading in the report. Its threads' lines name one
// another first, so that a reader can follow it around.
import printf
import ./diagnosis { Verdict }
import ./image { Image }
import ./snapshot { Channel, Lock, Side, Snapshot, Wait, Writer }

// A longer list of threads ends with a count of the rest.
const max_named_threads = 3

// A symbol's name is cut after this many characters.
const max_name_chars = 256

// Some threads, and the few of them that are named.
data Crowd { size: Int = 0, named: List<u32> = [] }

// Those that hold a lock or a side of a channel, and the first few of them in each cycle.
data Holders { crowd: Crowd, by_cycle: Map<u32, List<u32>> }

pub type Wording {
  dump: read Image,
  program: read Snapshot,
  verdicts: [Verdict],
  cycle_of: List<u32?>,        // For each thread.
  writers_ahead: List<Crowd>,  // For each queued writer, what a reader just behind it waits for.
  // By a queue's first writer and a cycle, where that cycle's first few are among the writers.
  cycle_writers: Map<(u32, u32), List<u32>>,
  // These take a step for each holder to find, and any number of threads and cycles may share them.
  known_holders: Map<Wait, Holders>,
}

pub fn Wording.new(
  dump: Image,
  program: Snapshot,
  verdicts: [Verdict],
  take cycle_of: List<u32?>,
) -> Wording {
  writers_ahead = crowds_of(program.writers, verdicts)
  cycle_writers = first_in_cycles(program.writers, cycle_of)
  Wording { dump, program, verdicts, cycle_of, writers_ahead, cycle_writers, known_holders: Map() }
}

// Keeps the names of the writers that will never leave a queue, in the queue's order. Each crowd is
// made from the one before, since a long queue may have a reader behind every writer.
fn crowds_of(writers: [Writer], verdicts: [Verdict]) -> List<Crowd> {
  var crowds = List<Crowd>(), crowd = Crowd {}, counted = Set<Writer>()
  for at, writer in writers {
    if writer.first == at { crowd = Crowd {} }
    if counted.add(writer) {
      crowd.size += 1
      crowd.named.push(writer.thread)
    }

    keep_most_urgent(edit crowd.named, max_named_threads, :lock, verdicts)
    crowds.push(crowd)
  }

  crowds
}

fn keep_most_urgent(edit threads: List<u32>, count: Int, held: Held, verdicts: [Verdict]) {
  if threads.size <= count { return }
  by_urgency = threads.sorted_by(thread => urgency(held, verdicts[thread]))
  threads.retain(thread => by_urgency[..count].has(thread))
}

fn first_in_cycles(writers: [Writer], cycle_of: [u32?]) -> Map<(u32, u32), List<u32>> {
  var found = Map<(u32, u32), List<u32>>()
  for at, writer in writers {
    cycle = cycle_of[writer.thread] else continue
    edit places = found.get_or_insert((writer.first, cycle), [])
    if places.size < max_named_threads and places.all(place => writers[place] != writer) {
      places.push(u32(at))
    }
  }

  found
}

// Names come from the dump, so they could hold anything, such as a terminal's escape codes.
pub fn printable(name: [u8]) -> Text { printf.replace_control_chars(name.utf8_lossy()) }

// A name is printed for each frame, so this decodes no more of it than might be shown, at up to
// four bytes for a character, and one byte more to tell whether it goes on.
fn symbol_name(name: [u8]) -> Text {
  if name.size <= max_name_chars { return printable(name) }

  start = name.first_items(4 * max_name_chars + 1).utf8_lossy()
  shown = start.first_chars(max_name_chars)
  if shown.size < start.size { printable(shown) + "..." } else { printable(shown) }
}

pub fn Wording.thread(self, at: u32) -> Text {
  thread = @program.threads[at]
  var text = "#{thread.id}"
  if not thread.name.is_empty() { text.add(" {printable(thread.name)}") }
  if thread.state is :exited { text.add(" (exited)") }
  text
}

pub fn Wording.threads(self, threads: [u32]) -> Text { @crowd(first_of(threads)) }

fn first_of(threads: [u32]) -> Crowd {
  Crowd { size: threads.size, named: threads.first_items(max_named_threads) }
}

fn Wording.crowd(self, crowd: Crowd) -> Text {
  var names = crowd.named.map(at => @thread(at))
  if crowd.size > names.size { names.push("{(crowd.size - names.size).with_commas()} more") }
  last = names.pop() else return "no thread"
  if names.is_empty() { last } else { "{names.join(", ")} and {last}" }
}

// Names a piece of code, a lock or a channel.
pub fn Wording.address(self, address: u64) -> Text {
  (symbol, offset) = @dump.symbol_at(address) else return "0x{address.hex(1)}"
  name = symbol_name(symbol.name)
  if offset == 0 { name } else { "{name}+0x{offset.hex(1)}" }
}

pub fn Wording.timeout(self, deadline_ms: u64) -> Text {
  left = deadline_ms.checked_sub(@dump.clock_ms) else return "overdue"
  "due in {left / 1000}.{Int(left % 1000).zero_pad(3)}s"
}

// Returns the words that follow "waits".
pub fn Wording.wait(edit self, waiter: u32, wait: Wait) -> Text {
  crowd = @in_the_way(wait, @cycle_of[waiter])
  match wait {
    :own(lock) => "to own {@lock(@program.locks[lock], crowd)}"
    :share(lock) => "to read {@lock(@program.locks[lock], crowd)}"
    :share_after(lock, _) =>
      "to read lock {@address(@program.locks[lock].address)}, queued behind {@crowd(crowd)}"
    :send(at) => {
      channel = @program.channels[at]
      "to send on {@channel(channel)}, {@side(channel.receiving, "receiving", crowd)}"
    }
    :receive(at) => {
      channel = @program.channels[at]
      "to receive from {@channel(channel)}, {@side(channel.sending, "sending", crowd)}"
    }
    :join(thread) => "for {@thread(thread)} to exit"
    :io(descriptor) => "for input or output on descriptor {descriptor}"
  }
}

// Returns the readers, the holders of ends or the writers ahead that a wait's line lists.
fn Wording.in_the_way(edit self, wait: Wait, cycle: u32?) -> Crowd {
  (held, listed): (Held, [u32]) = match wait {
    :own(lock) | :share(lock) => (:lock, @program.locks[lock].readers)
    :send(at) => (:channel, @program.channels[at].receiving.holders)
    :receive(at) => (:channel, @program.channels[at].sending.holders)
    :share_after(_, nearest) => return @writers_up_to(nearest, cycle)
    :join(_) | :io(_) => return Crowd {}
  }

  // Most locks have no readers, and most sides have one holder, so there's nothing to remember.
  if listed.size <= 1 { return first_of(listed) }
  if not @known_holders.has(wait) { @known_holders[wait] = @rank(held, listed) }
  holders = @known_holders[wait]
  own = cycle else return holders.crowd
  @led_by(holders.by_cycle.get(own) else [], holders.crowd, held)
}

// Names the holders that will never let go first, so that they aren't lost among "and 500 more".
fn Wording.rank(self, held: Held, listed: [u32]) -> Holders {
  var threads = listed.sorted_by(thread => (urgency(held, @verdicts[thread]), thread))
  threads.dedup()
  var by_cycle = Map<u32, List<u32>>()
  for thread in threads {
    edit own = by_cycle.get_or_insert(@cycle_of[thread] else continue, [])
    if own.size < max_named_threads { own.push(thread) }
  }

  Holders { crowd: first_of(threads), by_cycle }
}

fn Wording.writers_up_to(self, nearest: u32, cycle: u32?) -> Crowd {
  crowd = @writers_ahead[nearest]
  own = cycle else return crowd
  places = @cycle_writers.get((@program.writers[nearest].first, own)) else return crowd
  ahead = places.filter(at => at <= nearest).map(at => @program.writers[at].thread)
  @led_by(ahead, crowd, :lock)
}

// Names a cycle's own threads, and then as many of the crowd's others as there's room for.
fn Wording.led_by(self, own: [u32], crowd: Crowd, held: Held) -> Crowd {
  var others = crowd.named.filter(thread => not own.has(thread))
  keep_most_urgent(edit others, max_named_threads - own.size, held, @verdicts)
  Crowd { size: crowd.size, named: own + others }
}

fn Wording.lock(self, lock: Lock, readers: Crowd) -> Text {
  name = "lock {@address(lock.address)}"
  if lock.owner is some(owner) { return "{name}, held by {@thread(owner)}" }
  if lock.read_holds == 0 { return "{name}, which is free" }
  "{name}, read by {@holders(readers, Int(lock.read_holds) - lock.readers.size)}"
}

fn Wording.channel(self, channel: Channel) -> Text {
  buffer = if channel.capacity == 0 {
    "unbuffered"
  } else {
    "{channel.buffered} of {channel.capacity} full"
  }

  "channel {@address(channel.address)} ({buffer})"
}

fn Wording.side(self, side: Side, kind: Str, holders: Crowd) -> Text {
  if side.ends == 0 { return "which has no {kind} end left" }
  ends = if side.ends == 1 { "end is" } else { "ends are" }
  "whose {kind} {ends} with {@holders(holders, side.ends - side.holders.size)}"
}

fn Wording.holders(self, listed: Crowd, unlisted_count: Int) -> Text {
  if unlisted_count == 0 { return @crowd(listed) }

  unlisted = unlisted_count.with_noun("unlisted holder")
  if listed.size == 0 { unlisted } else { "{@crowd(listed)}, and {unlisted}" }
}

type Held = lock | channel

// An exited thread blocks a lock by itself, but its end of a channel counts for nothing beside a
// stuck thread's. A frozen thread is no cause of anything, so it comes last.
table urgency(held: Held, verdict: Verdict) -> Int {
  _        | :deadlocked(_)                   => 0
  :lock    | :exited                          => 0
  _        | :behind(_) or :stranded(_)       => 1
  :channel | :exited                          => 2
  _        | :frozen or :wakeable or :running => 3
}
