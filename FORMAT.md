# Spindle dumps, version 1
Spindle is the invented runtime whose dumps `knots` reads. It stops every thread at a safe point,
and writes out its memory. Numbers are unsigned and little-endian, sizes and offsets are in bytes,
and a pointer is an 8-byte address, or 0 for none.

## The file
| Offset | Size | Field |
|-:|-:|-|
| 0 | 8 | `SPINDUMP` |
| 8 | 4 | The version, 1 |
| 12 | 4 | The CRC-32 (as in zlib) of everything from offset 16 on |
| 16 | 8 | The runtime's clock, in milliseconds |
| 24 | 8 | A pointer to the first thread |
| 32 | 4 | The number of segments |
| 36 | 4 | The number of symbols |
| 40 | | The segments, then the symbols, and nothing more |

A **segment** is a piece of memory: its address (8), its size (8), and its bytes. The address and the
size are multiples of 16, and the address isn't 0.

A **symbol** names a function, a lock or a channel: its address (8), its size (4), the size of its
name (2), and the name in UTF-8. What it names needn't be in a segment.

Segments are in order of address, don't overlap, and end below 2^64. The same goes for symbols.

A segment or a symbol of size 0 is ignored, wherever it lies and wherever it's listed. It holds
nothing and names nothing. An empty segment's address still has to be a multiple of 16, and not 0.
The others still have to be in order, without overlapping, even with an empty one listed between them.

## Words
Every record's address is a multiple of 16, so a word can keep a tag in the low four bits of one.
Values and bits that aren't listed here never occur.

A **lock word** says who holds a lock. A mutex is a lock that nobody takes for reading. Bit 2 is set
exactly when the lock's queue isn't empty.

| Bits 0-1 | The lock is | Bits 4-63 |
|-:|-|-|
| 0 | free | 0 |
| 1 | held by one thread | those of the owner's address |
| 2 | held for reading | the number of read holds, at least 1 |

A **status word** has a thread's state in bits 0-1 (0 on a processor, 1 ready for one, 2 asleep,
3 exited), whether its timer is armed in bit 2, and its id in bits 32-63.

A **target word** says what a thread waits for. With tags 2 to 4, it also says what a thread holds.

| Bits 0-3 | Bits 4-63 | A wait | A hold |
|-:|-|-|-|
| 1 | those of a lock's address | to own it | |
| 2 | those of a lock's address | to read it | a read hold |
| 3 | those of a channel's address | to send | a sending end |
| 4 | those of a channel's address | to receive | a receiving end |
| 5 | those of a thread's address | for it to exit | |
| 6 | a file descriptor | for input or output | |

## Records
Each record lies inside one segment, and no two overlap. Fields have 8 bytes unless a size is given.

| Record | Size | Fields, in order |
|-|-:|-|
| Thread | 80 | next thread, status word, deadline, program counter, first frame, first waiter, first hold, unused, name (16, padded with zeros) |
| Frame | 16 | the caller's frame, an address in the caller's code |
| Waiter | 32 | target word, its thread, that thread's next waiter, the next waiter in the queue |
| Hold | 16 | target word, its thread's next hold |
| Lock | 16 | lock word, first waiter in the queue |
| Channel | 32 | messages buffered (4), capacity (4), sending ends (4), receiving ends (4), first waiter to send, first waiter to receive |

No two threads have the same id. A deadline is a time on the runtime's clock, and only counts if the
timer is armed. A thread that's asleep has a waiter or an armed timer, and one that has exited has
neither. One that was just woken may still have them.

A waiter for a lock or a channel is in that target's queue, and any other is in no queue. A channel
never buffers more than its capacity. Threads may list fewer read holds or ends than a lock or a
channel counts, as when an end is kept in a global or a message, but never more.

A program can overwrite its own stack, so a bad pointer to a frame only cuts that stack short. Any
other departure from this page is a reason to refuse the dump.

## What wakes a thread
A sleeping thread wakes when its timer is due, or when any one of its waits is satisfied. A thread
does nothing while it's asleep, and what it still holds when it exits is held for good.

- **Owning a lock** needs its owner, or every one of its readers, to release it. The queue is served
  in order.
- **Reading a lock** needs its owner to release it, and each writer that's queued ahead to have had
  its turn or left the queue.
- **Sending** needs room in the buffer, another thread waiting to receive, or no receiving end to be
  left. Only the holder of a receiving end can bring one of those about.
- **Receiving** needs a message in the buffer, another thread waiting to send, or no sending end to
  be left. Only the holder of a sending end can bring one of those about.
- **A join** needs the thread to exit.
- **Input or output** may be ready at any time.

A dump may catch a wait that's satisfied, but whose thread hasn't been woken yet.
