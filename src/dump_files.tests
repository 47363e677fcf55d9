// Writes the file around a dump's memory, for tests. It follows FORMAT.md, and shares nothing with
// the reader.
import crc

pub data DumpFile {
  clock_ms: u64 = 0,
  first_thread: u64 = 0,
  segments: List<(u64, List<u8>)> = [],
  symbols: List<(u64, u32, Text)> = [],
}

pub fn DumpFile.bytes(self) -> List<u8> {
  var file = copy "SPINDUMP".bytes
  file.put_le32(1)
  file.put_le32(0)
  file.put_le64(@clock_ms)
  file.put_le64(@first_thread)
  file.put_le32(u32(@segments.size))
  file.put_le32(u32(@symbols.size))
  for (address, bytes) in @segments {
    file.put_le64(address)
    file.put_le64(u64(bytes.size))
    file.extend(bytes)
  }

  for (address, size, name) in @symbols {
    file.put_le64(address)
    file.put_le32(size)
    file.put_le16(u16(name.size))
    file.extend(name)
  }

  sealed(file)
}

// Makes the checksum right, so that damage gets past it.
pub fn sealed(take file: List<u8>) -> List<u8> {
  file.store_le32(12, crc.crc32(0, file[16..]))
  file
}
