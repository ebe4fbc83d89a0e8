// A title together with the files that it was made from, and what each prefix of it makes ready.

import random

import arriving { BlockSize, File, Layout }

pub data Sample {
  files: List<File>,
  empty_folders: List<Text>,
  contents: List<List<u8>>,
  layout: Layout,
  bytes: List<u8>,
}

// Gives the files random contents, and writes their volume.
pub fn of_files(
  files: [File],
  empty_folders: [Text],
  block_size: BlockSize,
  seed: Int = 1,
) -> Sample {
  var rng = random.new(seed)
  contents = files.map(file => rng.bytes(file.size))
  layout = arriving.plan(files, empty_folders.map(path => path[..]), block_size)
  bytes = layout.write(contents)
  Sample { files, empty_folders, contents, layout, bytes }
}

pub fn Sample.prefix(self, block_count: Size) -> [u8] { @bytes[..block_count * @layout.block_size] }

// Follows the chain of index blocks, and returns each one's position and unused bytes.
pub fn Sample.index_blocks(self) -> Map<Int, Int> {
  block_size = @layout.block_size
  var unused = Map<Int, Int>(), block = 0
  while block * block_size < @bytes.size {
    start = if block == 0 { 20 } else { block * block_size }
    records_size = Int(@bytes.load_le16(start))
    entry_count = Int(@bytes.load_le16(start + 2))
    unused[block] = (block + 1) * block_size - start - 8 - records_size - 8 * entry_count
    block += 1 + entry_count
  }

  unused
}

// Returns each folder's path, with the names that it should list.
pub fn Sample.listings(self) -> Map<Text, Set<Text>> {
  var listings = Map<Text, Set<Text>>()
  for path in [""] + @empty_folders { listings[path] = Set() }
  for path in @files.map(file => file.path) + @empty_folders {
    var folder = ""
    for name in path.split('/') {
      listings.get_or_insert(folder, Set()).add(name)
      folder = join(folder, name)
    }
  }

  listings
}

pub fn join(folder: Str, name: Str) -> Text {
  if folder.is_empty() { name } else { "{folder}/{name}" }
}

// When the byte at `offset` is played, in whole microseconds.
pub fn played_at(file: File, offset: Int) -> Int {
  file.first_needed.micros() + if file.rate is some(rate) { offset * 8_000_000 / rate } else { 0 }
}

// For each number of leading blocks, how many bytes of each file are ready. That's none if the file
// can't be found yet.
pub fn Sample.readiness(self) -> List<List<Int?>> {
  var volume = arriving.mount(@prefix(1)), rows = List<List<Int?>>()
  for block_count in 0..=@layout.block_count() {
    if block_count == 0 {
      rows.push(@files.map(_ => none))
      continue
    }

    volume.catch_up(@prefix(block_count))
    rows.push(@files.map(file => ready_size(volume, file.path)))
  }

  rows
}

pub fn ready_size(volume: arriving.Volume, path: Str) -> Int? {
  volume.ready(path).end catch :not_ready { none }
}
