// Ways to give a download to the reader.

import arriving { ByteRange }

import ./model { has_byte }

// Returns the bytes with junk outside the ranges.
pub fn with_gaps(bytes: [u8], held: [ByteRange]) -> List<u8> {
  var download = List.filled(bytes.size, u8(0xa5))
  for range in held {
    end = min(range.end, bytes.size)
    if range.start < end {
      download[range.start..end].copy_from(bytes[range.start..end])
    }
  }

  download
}

// A `fetch` that fails the test if it's asked for a byte in a gap.
pub fn fetch_held(download: [u8], held: [ByteRange], at: Size, edit into: [u8]) {
  for offset in at..at + into.size { expect has_byte(held, offset) }
  into.copy_from(download[at..at + into.size])
}
