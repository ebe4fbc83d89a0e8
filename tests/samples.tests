// Generated folder trees, and what each prefix of their volumes makes ready.

import random

import arriving { BlockSize, ByteRange, File, Layout }

// Few folders, starts and rates are possible, so that sharing and ties are common. The ranges are
// small enough to try every prefix, and large enough for directories and maps to span blocks.
pub data Recipe { files: FileRecipes, has_empty_folders: Bool, block_size: SmallBlockSize }

pub data FileRecipe {
  folder: Choice,
  name_size: NameSize,
  size: SmallSize,
  start: Choice,
  rate: Choice,
}

pub type FileRecipes = List<FileRecipe> where it.size <= 10
pub type SmallBlockSize = Int where 64 <= it <= 160
pub type SmallSize = Int where 0 <= it <= 900
pub type NameSize = Int where 0 <= it <= 90
pub type Choice = Int where 0 <= it <= 5

const folders = ["", "part/", "part/b/", "part/b/c/", "part b/", "é/deep/"]
const starts = [0s, 1us, 1s, 1s + 1us, 2.5s, 40s]
const rates: [Int?; 6] = [none, 7, 512, 1_024, 3_001, 1_000_000_007]

pub data Sample {
  files: List<File>,
  empty_folders: List<Text>,
  contents: List<List<u8>>,
  layout: Layout,
  bytes: List<u8>,
}

pub fn make(recipe: Recipe, seed: Int = 1) -> Sample {
  var files = List<File>()
  for i, file in recipe.files {
    // The numbers count down, so that the list's order isn't the names' order.
    path = "{folders[file.folder]}{20 - i}{"x".repeat(file.name_size)}"
    files.push(File {
      path,
      size: file.size,
      first_needed: starts[file.start],
      rate: rates[file.rate],
    })
  }

  empty_folders: List<Text> = if recipe.has_empty_folders { ["part/none", "spare/a/b"] } else { [] }
  of_files(files, empty_folders, recipe.block_size, seed)
}

// The recipe's tree in blocks of another size, with up to four of them in each file.
pub fn scaled(recipe: Recipe, block_size: BlockSize) -> Sample {
  small = make(recipe)
  files = small.files.map(file => File { ..file, size: file.size * block_size / 256 })
  of_files(files, small.empty_folders, block_size)
}

// Gives the files random contents, and writes their volume.
pub fn of_files(
  files: [File],
  empty_folders: [Text],
  block_size: BlockSize,
  seed: Int = 1,
) -> Sample {
  var rng = random.new(seed)
  contents = files.map(file => rng.bytes(file.size))
  layout = arriving.plan(files, empty_folders.map(path => path[..]), block_size)
  bytes = layout.write(contents)
  Sample { files, empty_folders, contents, layout, bytes }
}

pub fn Sample.prefix(self, block_count: Size) -> [u8] { @bytes[..block_count * @layout.block_size] }

// Follows the chain of index blocks, and returns each one's position and unused bytes.
pub fn Sample.index_blocks(self) -> Map<Int, Int> {
  block_size = @layout.block_size
  var unused = Map<Int, Int>(), block = 0
  while block * block_size < @bytes.size {
    start = if block == 0 { 20 } else { block * block_size }
    records_size = Int(@bytes.load_le16(start))
    entry_count = Int(@bytes.load_le16(start + 2))
    unused[block] = (block + 1) * block_size - start - 8 - records_size - 8 * entry_count
    block += 1 + entry_count
  }

  unused
}

// Returns each folder's path, with the names that it should list.
pub fn Sample.listings(self) -> Map<Text, Set<Text>> {
  var listings = Map<Text, Set<Text>>()
  for path in [""] + @empty_folders { listings[path] = Set() }
  for path in @files.map(file => file.path) + @empty_folders {
    var folder = ""
    for name in path.split('/') {
      listings.get_or_insert(folder, Set()).add(name)
      folder = join(folder, name)
    }
  }

  listings
}

pub fn join(folder: Str, name: Str) -> Text {
  if folder.is_empty() { name } else { "{folder}/{name}" }
}

// When the byte at `offset` is played, in whole microseconds.
pub fn played_at(file: File, offset: Int) -> Int {
  file.first_needed.micros() + if file.rate is some(rate) { offset * 8_000_000 / rate } else { 0 }
}

// For each number of leading blocks, how many bytes of each file are ready. That's none if the file
// can't be found yet.
pub fn Sample.readiness(self) -> List<List<Int?>> {
  var volume = arriving.mount(@prefix(1)), rows = List<List<Int?>>()
  for block_count in 0..=@layout.block_count() {
    if block_count == 0 {
      rows.push(@files.map(_ => none))
      continue
    }

    volume.catch_up(@prefix(block_count))
    rows.push(@files.map(file => ready_size(volume, file.path)))
  }

  rows
}

pub fn ready_size(volume: arriving.Volume, path: Str) -> Int? {
  volume.ready(path).end catch :not_ready { none }
}

// ## Downloads with gaps

// A short book, whose only index is block 0. The cover is blocks 1 and 2, one.opus is 3 to 7 and 9
// to 13, the map is 8, and two.opus is 14 to 23.
pub fn title_b() -> Sample {
  files = [
    File { path: "cover.jpg", size: 5_000, first_needed: 0s, rate: none },
    File { path: "one.opus", size: 40_960, first_needed: 0s, rate: 32_768 },
    File { path: "map.png", size: 4_096, first_needed: 4s, rate: none },
    File { path: "two.opus", size: 40_000, first_needed: 10s, rate: 32_768 },
  ]

  of_files(files, [], 4_096)
}

// Ranges of that book, which overlap, end within blocks, are empty, and go past its end.
pub fn scattered() -> List<ByteRange> {
  byte_ranges([
    (40_960, 50_000),
    (0, 4_096),
    (45_000, 57_344),
    (12_288, 20_479),
    (9_000, 9_000),
    (94_208, 1_000_000),
  ])
}

// One long file in 1,203 blocks, of which 0, 502 and 1,014 are indexes.
pub fn title_l() -> Sample {
  of_files([File { path: "long.opus", size: 4_915_200, first_needed: 0s, rate: 32_768 }], [], 4_096)
}

pub fn indexes_of_l() -> List<ByteRange> { block_ranges([(0, 0), (502, 502), (1_014, 1_014)]) }

// Two chapters of 20 minutes that average 64,000 bit/s, with their peak as their rate.
pub fn title_v() -> Sample {
  files = [
    File { path: "1.opus", size: 9_600_000, first_needed: 0s, rate: 128_000 },
    File { path: "2.opus", size: 9_600_000, first_needed: 1_200s, rate: 128_000 },
  ]

  of_files(files, [], 4_096)
}

pub fn byte_ranges(pairs: [(Size, Size)]) -> List<ByteRange> {
  pairs.map(((start, end)) => ByteRange { start, end })
}

// Each pair is the first and the last of some blocks of 4,096 bytes.
pub fn block_ranges(pairs: [(Size, Size)]) -> List<ByteRange> {
  pairs.map(((first, last)) => ByteRange { start: first * 4_096, end: (last + 1) * 4_096 })
}

// Returns the bytes with junk outside the ranges.
pub fn with_gaps(bytes: [u8], held: [ByteRange]) -> List<u8> {
  var download = List.filled(bytes.size, u8(0xa5))
  for range in held {
    end = min(range.end, bytes.size)
    if range.start < end {
      download[range.start..end].copy_from(bytes[range.start..end])
    }
  }

  download
}

pub fn has_byte(held: [ByteRange], at: Int) -> Bool {
  held.any(range => range.start <= at < range.end)
}

// A `fetch` that fails the test if it's asked for a byte in a gap.
pub fn fetch_held(download: [u8], held: [ByteRange], at: Size, edit into: [u8]) {
  for offset in at..at + into.size { expect has_byte(held, offset) }
  into.copy_from(download[at..at + into.size])
}

// Generated ranges seldom have every index block, so a Holding may add those.
pub data Holding { pieces: Pieces, has_indexes: Bool }
pub data Piece { start: u16, size: SmallSize, is_aligned: Bool }
pub type Pieces = List<Piece> where it.size <= 8

pub fn Sample.ranges(self, holding: Holding) -> List<ByteRange> {
  block_size = @layout.block_size
  var held = holding.pieces.map(piece => {
    step = if piece.is_aligned { block_size } else { 1 }
    start = (Int(piece.start) * step % @bytes.size)
    ByteRange { start, end: start + piece.size.round_up(step) }
  })

  if holding.has_indexes {
    for block, _ in @index_blocks() {
      held.push(ByteRange { start: block * block_size, end: (block + 1) * block_size })
    }
  }

  held
}

// Whether each block is wholly within the ranges.
pub fn Sample.held_blocks(self, held: [ByteRange]) -> List<Bool> {
  var flags = List.filled(@layout.block_count(), true)
  for at in 0..@bytes.size {
    if not has_byte(held, at) { flags[at / @layout.block_size] = false }
  }

  flags
}

// Returns the index blocks that are held, and are newly held or beside a block that is.
pub fn Sample.indexes_by_new(self, before: [ByteRange], held: [ByteRange]) -> List<Int> {
  (was_held, is_held) = (@held_blocks(before), @held_blocks(held))
  is_new = List.filled_by(is_held.size, block => is_held[block] and not was_held[block])
  @index_blocks().keys().filter(block => {
    is_held[block] and [block - 1, block, block + 1].any(near => is_new.get(near) == true)
  })
}

// The block that has a file's bytes from `start` up to `end`.
pub data DataBlock { block: Size, file: Size, start: Size, end: Size }

// Returns the data blocks in the volume's order, which is by deadline and then by file.
pub fn Sample.data_blocks(self) -> List<DataBlock> {
  var needs = List<(Int, Size, Size)>()
  for i, file in @files {
    for start in 0..file.size by @layout.block_size {
      needs.push((played_at(file, start), i, start))
    }
  }

  needs.sort()
  indexes = @index_blocks()
  var block = 0, found = List<DataBlock>()
  for (_, file, start) in needs {
    while indexes.has(block) { block += 1 }
    end = min(start + @layout.block_size, @files[file].size)
    found.push(DataBlock { block, file, start, end })
    block += 1
  }

  found
}

// Adds a range to a rising list, and joins it to a neighbor.
pub fn append(edit list: List<ByteRange>, start: Size, end: Size) {
  if edit list.last() is some(last) and last.end == start {
    last.end = end
  } else {
    list.push(ByteRange { start, end })
  }
}
