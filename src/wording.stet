// Puts threads, waits and stack frames into words.
import printf
import ./diagnosis { Verdict }
import ./image { Image }
import ./snapshot { Channel, Lock, Side, Snapshot, Wait, Writer }

// A longer list of threads ends with a count of the rest.
const max_named_threads = 3

// A symbol's name is cut after this many characters.
const max_name_chars = 256

// Some threads, and the few of them that are named.
data Crowd { size: Int = 0, named: List<u32> = [] }

pub type Wording {
  dump: read Image,
  program: read Snapshot,
  verdicts: [Verdict],
  writers_ahead: List<Crowd>,  // For each queued writer, what a reader just behind it waits for.
  // A wait takes a step for each holder to describe, and any number of threads may share it.
  known_waits: Map<Wait, Text>,
}

pub fn Wording.new(dump: Image, program: Snapshot, verdicts: [Verdict]) -> Wording {
  writers_ahead = crowds_of(program.writers, verdicts)
  Wording { dump, program, verdicts, writers_ahead, known_waits: Map() }
}

// Keeps the names of the writers that will never leave a queue, in the queue's order. Each crowd is
// made from the one before, since a long queue may have a reader behind every writer.
fn crowds_of(writers: [Writer], verdicts: [Verdict]) -> List<Crowd> {
  var crowds = List<Crowd>(), crowd = Crowd {}, counted = Set<Writer>()
  for at, writer in writers {
    if writer.first == at { crowd = Crowd {} }
    if counted.add(writer) {
      crowd.size += 1
      crowd.named.push(writer.thread)
    }

    if crowd.named.size > max_named_threads {
      by_urgency = crowd.named.sorted_by(thread => urgency(:lock, verdicts[thread]))
      crowd.named.retain(thread => thread != by_urgency[max_named_threads])
    }

    crowds.push(crowd)
  }

  crowds
}

// Names come from the dump, so they could hold anything, such as a terminal's escape codes.
pub fn printable(name: [u8]) -> Text { printf.replace_control_chars(name.utf8_lossy()) }

// A name is printed for each frame, so this decodes no more of it than might be shown, at up to
// four bytes for a character, and one byte more to tell whether it goes on.
fn symbol_name(name: [u8]) -> Text {
  if name.size <= max_name_chars { return printable(name) }

  start = name.first_items(4 * max_name_chars + 1).utf8_lossy()
  shown = start.first_chars(max_name_chars)
  if shown.size < start.size { printable(shown) + "..." } else { printable(shown) }
}

pub fn Wording.thread(self, at: u32) -> Text {
  thread = @program.threads[at]
  var text = "#{thread.id}"
  if not thread.name.is_empty() { text.add(" {printable(thread.name)}") }
  if thread.state is :exited { text.add(" (exited)") }
  text
}

pub fn Wording.threads(self, threads: [u32]) -> Text {
  @crowd(Crowd { size: threads.size, named: threads.first_items(max_named_threads) })
}

fn Wording.crowd(self, crowd: Crowd) -> Text {
  var names = crowd.named.map(at => @thread(at))
  if crowd.size > names.size { names.push("{(crowd.size - names.size).with_commas()} more") }
  last = names.pop() else return "no thread"
  if names.is_empty() { last } else { "{names.join(", ")} and {last}" }
}

// Names a piece of code, a lock or a channel.
pub fn Wording.address(self, address: u64) -> Text {
  (symbol, offset) = @dump.symbol_at(address) else return "0x{address.hex(1)}"
  name = symbol_name(symbol.name)
  if offset == 0 { name } else { "{name}+0x{offset.hex(1)}" }
}

pub fn Wording.timeout(self, deadline_ms: u64) -> Text {
  left = deadline_ms.checked_sub(@dump.clock_ms) else return "overdue"
  "due in {left / 1000}.{Int(left % 1000).zero_pad(3)}s"
}

// Returns the words that follow "waits".
pub fn Wording.wait(edit self, wait: Wait) -> Text {
  if @known_waits.get(wait) is some(known) { return known }

  text = match wait {
    :own(lock) => "to own {@lock(@program.locks[lock])}"
    :share(lock) => "to read {@lock(@program.locks[lock])}"
    :share_after(lock, writer) =>
      "to read lock {@address(@program.locks[lock].address)}, queued behind "
        + @crowd(@writers_ahead[writer])
    :send(at) => {
      channel = @program.channels[at]
      "to send on {@channel(channel)}, {@side(channel.receiving, "receiving")}"
    }
    :receive(at) => {
      channel = @program.channels[at]
      "to receive from {@channel(channel)}, {@side(channel.sending, "sending")}"
    }
    :join(thread) => "for {@thread(thread)} to exit"
    :io(descriptor) => "for input or output on descriptor {descriptor}"
  }

  @known_waits[wait] = text
  text
}

fn Wording.lock(self, lock: Lock) -> Text {
  name = "lock {@address(lock.address)}"
  if lock.owner is some(owner) { return "{name}, held by {@thread(owner)}" }
  if lock.read_holds == 0 { return "{name}, which is free" }
  "{name}, read by {@holders(:lock, lock.readers, Int(lock.read_holds))}"
}

fn Wording.channel(self, channel: Channel) -> Text {
  buffer = if channel.capacity == 0 {
    "unbuffered"
  } else {
    "{channel.buffered} of {channel.capacity} full"
  }

  "channel {@address(channel.address)} ({buffer})"
}

fn Wording.side(self, side: Side, kind: Str) -> Text {
  if side.ends == 0 { return "which has no {kind} end left" }
  ends = if side.ends == 1 { "end is" } else { "ends are" }
  "whose {kind} {ends} with {@holders(:channel, side.holders, side.ends)}"
}

type Held = lock | channel

// Names the holders that will never let go first, so that they aren't lost among "and 500 more".
fn Wording.holders(self, held: Held, listed: [u32], total: Int) -> Text {
  var threads = listed.sorted_by(thread => (urgency(held, @verdicts[thread]), thread))
  threads.dedup()
  if listed.size == total { return @threads(threads) }

  unlisted = (total - listed.size).with_noun("unlisted holder")
  if listed.is_empty() { unlisted } else { "{@threads(threads)}, and {unlisted}" }
}

// An exited thread blocks a lock by itself, but its end of a channel counts for nothing beside a
// stuck thread's. A frozen thread is no cause of anything, so it comes last.
table urgency(held: Held, verdict: Verdict) -> Int {
  _        | :deadlocked(_)                   => 0
  :lock    | :exited                          => 0
  _        | :behind(_) or :stranded(_)       => 1
  :channel | :exited                          => 2
  _        | :frozen or :wakeable or :running => 3
}
