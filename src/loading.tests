// Takes a world's memory through the real reader and decoder, for tests of the later stages.
import ./decode
import ./image { Image }
import ./snapshot { Snapshot }
import ./worlds { Memory }

// Returns what `look` makes of the dump. Both of its arguments borrow from the file, so they can't
// be returned themselves.
pub fn with_decoded<R: Owned>(memory: Memory, look: fn(Image, Snapshot) -> R) -> R {
  file = memory.dump()
  dump = image.read(file)
  look(dump, decode.decode(dump))
}
