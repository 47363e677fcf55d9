// Positions are kept in 32 bits, which halves the memory that a large dump takes.

pub fn too_large() -> never { panic("the dump has too many threads, waits or holds") }

pub fn position(at: Int) -> u32 { u32.of(at) else too_large() }

// The most items that a Stet list can hold. This isn't a limit on dumps. A list in a claim may be
// of any size, so a proof that builds one has to show that it fits, before it can use what's known
// of every `List`.
pub const max_list_size = 1 << 48
