// The fixed titles that tests use, and ways to write down ranges of them.

import arriving { BlockSize, ByteRange, File, Rate }

import ./samples { Sample, of_files }

// The bytes of a title that has one file, which is needed from the start.
pub fn title_of(
  path: Str,
  contents: List<u8>,
  rate: Rate? = 64_000,
  block_size: BlockSize = 4_096,
) -> List<u8> {
  file = File { path, size: contents.size, first_needed: 0s, rate }
  arriving.plan([file], [], block_size).write([contents])
}

// A short book, whose only index is block 0. The cover is blocks 1 and 2, one.opus is 3 to 7 and 9
// to 13, the map is 8, and two.opus is 14 to 23.
pub fn title_b() -> Sample {
  files = [
    File { path: "cover.jpg", size: 5_000, first_needed: 0s, rate: none },
    File { path: "one.opus", size: 40_960, first_needed: 0s, rate: 32_768 },
    File { path: "map.png", size: 4_096, first_needed: 4s, rate: none },
    File { path: "two.opus", size: 40_000, first_needed: 10s, rate: 32_768 },
  ]

  of_files(files, [], 4_096)
}

// Ranges of that book, which overlap, end within blocks, are empty, and go past its end.
pub fn scattered() -> List<ByteRange> {
  byte_ranges([
    (40_960, 50_000),
    (0, 4_096),
    (45_000, 57_344),
    (12_288, 20_479),
    (9_000, 9_000),
    (94_208, 1_000_000),
  ])
}

// One long file in 1,203 blocks, of which 0, 502 and 1,014 are indexes.
pub fn title_l() -> Sample {
  of_files([File { path: "long.opus", size: 4_915_200, first_needed: 0s, rate: 32_768 }], [], 4_096)
}

pub fn indexes_of_l() -> List<ByteRange> { block_ranges([(0, 0), (502, 502), (1_014, 1_014)]) }

// Two chapters of 20 minutes that average 64,000 bit/s, with their peak as their rate.
pub fn title_v() -> Sample {
  files = [
    File { path: "1.opus", size: 9_600_000, first_needed: 0s, rate: 128_000 },
    File { path: "2.opus", size: 9_600_000, first_needed: 1_200s, rate: 128_000 },
  ]

  of_files(files, [], 4_096)
}

pub fn byte_ranges(pairs: [(Size, Size)]) -> List<ByteRange> {
  pairs.map(((start, end)) => ByteRange { start, end })
}

// Each pair is the first and the last of some blocks of 4,096 bytes.
pub fn block_ranges(pairs: [(Size, Size)]) -> List<ByteRange> {
  pairs.map(((first, last)) => ByteRange { start: first * 4_096, end: (last + 1) * 4_096 })
}
