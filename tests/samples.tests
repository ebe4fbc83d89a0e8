// Generated folder trees, and what each prefix of their volumes makes ready.

import random

import arriving { BlockSize, File, Layout }

// Few folders, starts and rates are possible, so that sharing and ties are common. The ranges are
// small enough to try every prefix, and large enough for directories and maps to span blocks.
pub data Recipe { files: FileRecipes, has_empty_folders: Bool, block_size: SmallBlockSize }

pub data FileRecipe {
  folder: Choice,
  name_size: NameSize,
  size: SmallSize,
  start: Choice,
  rate: Choice,
}

pub type FileRecipes = List<FileRecipe> where it.size <= 10
pub type SmallBlockSize = Int where 64 <= it <= 160
pub type SmallSize = Int where 0 <= it <= 900
pub type NameSize = Int where 0 <= it <= 90
pub type Choice = Int where 0 <= it <= 5

const folders = ["", "part/", "part/b/", "part/b/c/", "part b/", "é/deep/"]
const starts = [0s, 1us, 1s, 1s + 1us, 2.5s, 40s]
const rates: [Int?; 6] = [none, 7, 512, 1_024, 3_001, 1_000_000_007]

pub data Sample {
  files: List<File>,
  empty_folders: List<Text>,
  contents: List<List<u8>>,
  layout: Layout,
  bytes: List<u8>,
}

pub fn make(recipe: Recipe, seed: Int = 1) -> Sample {
  var files = List<File>()
  for i, file in recipe.files {
    // The numbers count down, so that the list's order isn't the names' order.
    path = "{folders[file.folder]}{20 - i}{"x".repeat(file.name_size)}"
    files.push(File {
      path,
      size: file.size,
      first_needed: starts[file.start],
      rate: rates[file.rate],
    })
  }

  empty_folders: List<Text> = if recipe.has_empty_folders { ["part/none", "spare/a/b"] } else { [] }
  of_files(files, empty_folders, recipe.block_size, seed)
}

// The recipe's tree in blocks of another size, with up to four of them in each file.
pub fn scaled(recipe: Recipe, block_size: BlockSize) -> Sample {
  small = make(recipe)
  files = small.files.map(file => File { ..file, size: file.size * block_size / 256 })
  of_files(files, small.empty_folders, block_size)
}

// Gives the files random contents, and writes their volume.
pub fn of_files(
  files: [File],
  empty_folders: [Text],
  block_size: BlockSize,
  seed: Int = 1,
) -> Sample {
  var rng = random.new(seed)
  contents = files.map(file => rng.bytes(file.size))
  layout = arriving.plan(files, empty_folders.map(path => path[..]), block_size)
  bytes = layout.write(contents)
  Sample { files, empty_folders, contents, layout, bytes }
}

pub fn Sample.prefix(self, block_count: Size) -> [u8] { @bytes[..block_count * @layout.block_size] }

// Follows the chain of index blocks, and returns each one's position and unused bytes.
pub fn Sample.index_blocks(self) -> Map<Int, Int> {
  block_size = @layout.block_size
  var unused = Map<Int, Int>(), block = 0
  while block * block_size < @bytes.size {
    start = if block == 0 { 20 } else { block * block_size }
    records_size = Int(@bytes.load_le16(start))
    entry_count = Int(@bytes.load_le16(start + 2))
    unused[block] = (block + 1) * block_size - start - 8 - records_size - 8 * entry_count
    block += 1 + entry_count
  }

  unused
}

// Returns each folder's path, with the names that it should list.
pub fn Sample.listings(self) -> Map<Text, Set<Text>> {
  var listings = Map<Text, Set<Text>>()
  for path in [""] + @empty_folders { listings[path] = Set() }
  for path in @files.map(file => file.path) + @empty_folders {
    var folder = ""
    for name in path.split('/') {
      listings.get_or_insert(folder, Set()).add(name)
      folder = join(folder, name)
    }
  }

  listings
}

pub fn join(folder: Str, name: Str) -> Text {
  if folder.is_empty() { name } else { "{folder}/{name}" }
}

// When the byte at `offset` is played, in whole microseconds.
pub fn played_at(file: File, offset: Int) -> Int {
  file.first_needed.micros() + if file.rate is some(rate) { offset * 8_000_000 / rate } else { 0 }
}

// For each number of leading blocks, how many bytes of each file are ready. That's none if the file
// can't be found yet.
pub fn Sample.readiness(self) -> List<List<Int?>> {
  var volume = arriving.mount(@prefix(1)), rows = List<List<Int?>>()
  for block_count in 0..=@layout.block_count() {
    if block_count == 0 {
      rows.push(@files.map(_ => none))
      continue
    }

    volume.catch_up(@prefix(block_count))
    rows.push(@files.map(file => ready_size(volume, file.path)))
  }

  rows
}

pub fn ready_size(volume: arriving.Volume, path: Str) -> Int? {
  volume.ready(path).end catch :not_ready { none }
}
