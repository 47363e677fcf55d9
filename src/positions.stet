// Positions are kept in 32 bits, which halves the memory that a large dump takes.

pub fn too_large() -> never { panic("the dump has too many threads, waits or holds") }

pub fn position(at: Int) -> u32 { u32.of(at) else too_large() }
