// What generated tests draw: folder trees, the ranges that are held of them, and speeds.

import arriving { BlockSize, ByteRange, File }

import ./samples { Sample, of_files }

// Few folders, starts and rates are possible, so that sharing and ties are common. The ranges are
// small enough to try every prefix, and large enough for directories and maps to span blocks.
pub data Recipe { files: FileRecipes, has_empty_folders: Bool, block_size: SmallBlockSize }

pub data FileRecipe {
  folder: Choice,
  name_size: NameSize,
  size: SmallSize,
  start: Choice,
  rate: Choice,
}

pub type FileRecipes = List<FileRecipe> where it.size <= 10
pub type SmallBlockSize = Int where 64 <= it <= 160
pub type SmallSize = Int where 0 <= it <= 900
pub type NameSize = Int where 0 <= it <= 90
pub type Choice = Int where 0 <= it <= 5

const folders = ["", "part/", "part/b/", "part/b/c/", "part b/", "é/deep/"]
const starts = [0s, 1us, 1s, 1s + 1us, 2.5s, 40s]
const rates: [Int?; 6] = [none, 7, 512, 1_024, 3_001, 1_000_000_007]

pub fn make(recipe: Recipe, seed: Int = 1) -> Sample {
  var files = List<File>()
  for i, file in recipe.files {
    // The numbers count down, so that the list's order isn't the names' order.
    path = "{folders[file.folder]}{20 - i}{"x".repeat(file.name_size)}"
    files.push(File {
      path,
      size: file.size,
      first_needed: starts[file.start],
      rate: rates[file.rate],
    })
  }

  empty_folders: List<Text> = if recipe.has_empty_folders { ["part/none", "spare/a/b"] } else { [] }
  of_files(files, empty_folders, recipe.block_size, seed)
}

// The recipe's tree in blocks of another size, with up to four of them in each file.
pub fn scaled(recipe: Recipe, block_size: BlockSize) -> Sample {
  small = make(recipe)
  files = small.files.map(file => File { ..file, size: file.size * block_size / 256 })
  of_files(files, small.empty_folders, block_size)
}

// Generated ranges seldom have every index block, so a Holding may add those.
pub data Holding { pieces: Pieces, has_indexes: Bool }
pub data Piece { start: u16, size: SmallSize, is_aligned: Bool }
pub type Pieces = List<Piece> where it.size <= 8

pub fn ranges_of(title: Sample, holding: Holding) -> List<ByteRange> {
  block_size = title.layout.block_size
  var held = holding.pieces.map(piece => {
    step = if piece.is_aligned { block_size } else { 1 }
    start = (Int(piece.start) * step % title.bytes.size)
    ByteRange { start, end: start + piece.size.round_up(step) }
  })

  if holding.has_indexes {
    for block, _ in title.index_blocks() {
      held.push(ByteRange { start: block * block_size, end: (block + 1) * block_size })
    }
  }

  held
}

pub type Speed = Int where 1 <= it <= 20_000
