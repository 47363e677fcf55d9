# Spindle dumps, version 1
Spindle is the invented runtime whose dumps `knots` reads. It stops every thread at a safe point,
and writes out its memory. Numbers are unsigned and little-endian, sizes and offsets are in bytes,
and a pointer is an 8-byte address, or 0 for none.

## The file
| Offset | Size | Field |
|-:|-:|-|
| 0 | 8 | `SPINDUMP` |
| 8 | 4 | The version, 1 |
| 12 | 4 | The CRC-32 (as in zlib) of everything from offset 16 on |
| 16 | 8 | The runtime's clock, in milliseconds |
| 24 | 8 | A pointer to the first thread |
| 32 | 4 | The number of segments |
| 36 | 4 | The number of symbols |
| 40 | | The segments, then the symbols, and nothing more |

A **segment** is a piece of memory: its address (8), its size (8), and its bytes. The address and the
size are multiples of 16, and the address isn't 0.

A **symbol** names a function, a lock or a channel: its address (8), its size (4), the size of its
name (2), and the name in UTF-8. What it names needn't be in a segment.

Segments are in order of address, don't overlap, and end below 2^64. The same goes for symbols.
