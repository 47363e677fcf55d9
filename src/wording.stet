// Puts threads, waits and stack frames into words. naming.stet chooses whom a line names.
import printf
import ./image { Image }
import ./naming { Crowd }
import ./snapshot { Channel, Lock, Side, Snapshot, Wait }

// A symbol's name is cut after this many characters.
const max_name_chars = 256

pub data Wording { dump: read Image, program: read Snapshot }

// Names come from the dump, so they could hold anything, such as a terminal's escape codes.
pub fn printable(name: [u8]) -> Text { printf.replace_control_chars(name.utf8_lossy()) }

// A name is printed for each frame, so this decodes no more of it than might be shown, at up to
// four bytes for a character, and one byte more to tell whether it goes on.
fn symbol_name(name: [u8]) -> Text {
  if name.size <= max_name_chars { return printable(name) }

  start = name.first_items(4 * max_name_chars + 1).utf8_lossy()
  shown = start.first_chars(max_name_chars)
  if shown.size < start.size { printable(shown) + "..." } else { printable(shown) }
}

pub fn Wording.thread(self, at: u32) -> Text {
  thread = @program.threads[at]
  var text = "#{thread.id}"
  if not thread.name.is_empty() { text.add(" {printable(thread.name)}") }
  if thread.state is :exited { text.add(" (exited)") }
  text
}

pub fn Wording.crowd(self, crowd: Crowd) -> Text {
  var names = crowd.named.map(at => @thread(at))
  if crowd.size > names.size { names.push("{(crowd.size - names.size).with_commas()} more") }
  last = names.pop() else return "no thread"
  if names.is_empty() { last } else { "{names.join(", ")} and {last}" }
}

// Names a piece of code, a lock or a channel.
pub fn Wording.address(self, address: u64) -> Text {
  (symbol, offset) = @dump.symbol_at(address) else return "0x{address.hex(1)}"
  name = symbol_name(symbol.name)
  if offset == 0 { name } else { "{name}+0x{offset.hex(1)}" }
}

pub fn Wording.timeout(self, deadline_ms: u64) -> Text {
  left = deadline_ms.checked_sub(@dump.clock_ms) else return "overdue"
  "due in {left / 1000}.{Int(left % 1000).zero_pad(3)}s"
}

// Returns the words that follow "waits". The crowd is the threads that are in the wait's way.
pub fn Wording.wait(self, wait: Wait, crowd: Crowd) -> Text {
  match wait {
    :own(lock) => "to own {@lock(@program.locks[lock], crowd)}"
    :share(lock) => "to read {@lock(@program.locks[lock], crowd)}"
    :share_after(lock, _) =>
      "to read lock {@address(@program.locks[lock].address)}, queued behind {@crowd(crowd)}"
    :send(at) => {
      channel = @program.channels[at]
      "to send on {@channel(channel)}, {@side(channel.receiving, "receiving", crowd)}"
    }
    :receive(at) => {
      channel = @program.channels[at]
      "to receive from {@channel(channel)}, {@side(channel.sending, "sending", crowd)}"
    }
    :join(thread) => "for {@thread(thread)} to exit"
    :io(descriptor) => "for input or output on descriptor {descriptor}"
  }
}

fn Wording.lock(self, lock: Lock, readers: Crowd) -> Text {
  name = "lock {@address(lock.address)}"
  if lock.owner is some(owner) { return "{name}, held by {@thread(owner)}" }
  if lock.read_holds == 0 { return "{name}, which is free" }
  "{name}, read by {@holders(readers, Int(lock.read_holds) - lock.readers.size)}"
}

fn Wording.channel(self, channel: Channel) -> Text {
  buffer = if channel.capacity == 0 {
    "unbuffered"
  } else {
    "{channel.buffered} of {channel.capacity} full"
  }

  "channel {@address(channel.address)} ({buffer})"
}

fn Wording.side(self, side: Side, kind: Str, holders: Crowd) -> Text {
  if side.ends == 0 { return "which has no {kind} end left" }
  ends = if side.ends == 1 { "end is" } else { "ends are" }
  "whose {kind} {ends} with {@holders(holders, side.ends - side.holders.size)}"
}

fn Wording.holders(self, listed: Crowd, unlisted_count: Int) -> Text {
  if unlisted_count == 0 { return @crowd(listed) }

  unlisted = unlisted_count.with_noun("unlisted holder")
  if listed.size == 0 { unlisted } else { "{@crowd(listed)}, and {unlisted}" }
}
