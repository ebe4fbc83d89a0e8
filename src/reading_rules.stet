// Why a read gives a file's own bytes.

part of volume

internal spec fn Volume.is_reading(
  self,
  title: Title,
  download: [u8],
  path: Str,
  file: Int,
) -> Bool {
  @follows(title) and title.has_file_at(path, file) and every block: u32 {
    if @is_in(block) { title.shows_damage_at(download, block) }
  }
}

// Whether a range of a file is all in mounted blocks, and the caller has those undamaged.
internal spec fn Volume.has_arrived(
  self,
  title: Title,
  download: [u8],
  file: Int,
  at: Int,
  size: Int,
) -> Bool {
  size > 0 and @has_bytes(title, file, at, at + size) and @is_undamaged_in(download, title)
}

// Whether a download has the title's own bytes in each block that's in.
internal spec fn Volume.is_undamaged_in(self, download: [u8], title: Title) -> Bool {
  every block in 0..@next_index {
    if @is_in(block) {
      (block + 1) * @header.block_size <= download.size
        and block_at(download, @header.block_size, block) == title.block(block)
    }
  }
}

// Whether these are the places of a file's blocks from its block `first` on, and are all mounted.
spec fn Volume.are_places(self, places: [Place], title: Title, file: Int, first: Int) -> Bool {
  every i, place in places {
    is_place(place, title, file, first + i) and @is_in(place.block)
  }
}

// Each checksum is of a whole block.
spec fn have_checksums(bytes: [u8], places: [Place], block_size: Int) -> Bool {
  every i, place in places {
    blocks.data_checksum_of(block_at(bytes, block_size, i)) == place.checksum
  }
}

spec fn are_blocks_of(download: [u8], bytes: [u8], places: [Place], block_size: Int) -> Bool {
  every i, place in places {
    (place.block + 1) * block_size <= download.size
      and block_at(bytes, block_size, i) == block_at(download, block_size, place.block)
  }
}

spec fn are_intact(download: [u8], places: [Place], block_size: Int) -> Bool {
  every place in places {
    (place.block + 1) * block_size <= download.size
      and blocks.data_checksum_of(block_at(download, block_size, place.block)) == place.checksum
  }
}

// Whether these are whole blocks of a file, from its block `first` on.
spec fn are_blocks_from(bytes: [u8], block_size: BlockSize, contents: [u8], first: Int) -> Bool {
  bytes.size % block_size == 0 and every i in 0..bytes.size / block_size {
    block_at(bytes, block_size, i) == padded(contents, (first + i) * block_size, block_size)
  }
}

spec fn are_neighbors(places: [Place]) -> Bool {
  every i, place in places { place.block == places[0].block + i }
}

proof fn one_more_run(before: [u8], bytes: [u8], block_size: BlockSize, first: Int, end: Int) {
  require 0 <= first < end and end * block_size <= bytes.size and first * block_size <= before.size
  require before[..first * block_size] == bytes[..first * block_size]
  claim every i in 0..first {
    block_at(bytes, block_size, i) == block_at(before, block_size, i)
  }

  claim every i in first..end {
    block_at(bytes, block_size, i)
      == block_at(bytes[first * block_size..end * block_size], block_size, i - first)
  }
}

proof fn places_hold_file(volume: Volume, places: [Place], first: Int) {
  claim every title: Title {
    every file: Size {
      if volume.follows(title)
          and file < title.contents.size
          and volume.are_places(places, title, file, first) {
        every i, place in places {
          volume.is_in(place.block) and holds(title, place, file, first + i)
        }
      }
    }
  } by {
    prove every i, place in places {
      volume.is_in(place.block) and holds(title, place, file, first + i)
    } by {
      titles.has_data(title, place.block)
    }
  }
}

// Whether a place has a file's block `n`, and its checksum.
spec fn holds(title: Title, place: Place, file: Int, n: Int) -> Bool {
  block =
    padded(title.contents.get(file) else [], n * title.layout.block_size, title.layout.block_size)
  title.block(place.block) == block and place.checksum == blocks.data_checksum_of(block)
}

proof fn blocks_join(bytes: [u8], block_size: BlockSize, contents: [u8], first: Int, count: Size) {
  require count * block_size <= bytes.size
  require every i in 0..count {
    block_at(bytes, block_size, i) == padded(contents, (first + i) * block_size, block_size)
  }

  claim bytes[..count * block_size] == padded(contents, first * block_size, count * block_size)

  if count > 0 { blocks_join(bytes, block_size, contents, first, count - 1) }
}
