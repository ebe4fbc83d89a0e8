// Fills a layout's blocks with the files' bytes.

part of layout

// The contents of the file at this position in the list aren't the size that was planned.
pub data WrongSize { file: Size }

WrongSize is Shown {
  fn text(self) -> Text { "file {@file} isn't the size that was planned" }
}

// Returns the whole volume. `contents` has each file's bytes, in the order given to `plan`.
pub fn Layout.write(self, contents: [List<u8>]) -> List<u8> fails WrongSize {
  require contents.size == @catalog.tracks.size

  for file, track in @catalog.tracks {
    if contents[file].size != track.size { fail WrongSize { file } }
  }

  var volume = List<u8>()
  volume.reserve(@size())
  @write_with(
    (file, at, edit into) => into.copy_from(contents[file][at..at + into.size]),
    bytes => volume.extend(bytes),
  )

  volume
}

// Passes the volume to `add` from front to back, at most 513 blocks at a time.
//
// `fetch(file, at, edit into)` has to fill `into` from offset `at` of a file, or else fail. `file`
// is a position in the list given to `plan`. Each file is fetched once, from start to end.
pub fn Layout.write_with<E>(self, fetch: fn(Size, Size, edit [u8]) fails E, add: fn([u8]) fails E)
    fails E {
  var buffer = List<u8>(), fetched = List<Size>.filled(@catalog.tracks.size, 0)
  var checksum = u32(0)
  for segment in @packing.segments {
    owners = @packing.owners[segment.block + 1..segment.end]
    size = (1 + owners.size) * @block_size
    buffer.grow_to(size, 0)

    // The data is fetched first, since the index that goes ahead of it has its checksums.
    map = @fetch_data(owners, edit buffer[@block_size..size], edit fetched, fetch)
    if segment.block == 0 {
      header = Header { block_size: @block_size, block_count: u32(@block_count()) }
      checksum = blocks.write_header(edit buffer, header)
    }

    index = Index { records: @catalog.records[segment.records_start..segment.records_end], map }
    checksum = blocks.write_index(
      edit buffer[blocks.index_start(segment.block)..@block_size],
      index,
      checksum,
    )
    add(buffer[..size])
  }
}

// Fills `data` with the next block of each owner, and returns their map. `fetched` has how much of
// each file has been fetched.
fn Layout.fetch_data<E>(
  self,
  owners: [u32],
  edit data: [u8],
  edit fetched: [Size],
  fetch: fn(Size, Size, edit [u8]) fails E,
) -> List<MapEntry> fails E {
  var map = List<MapEntry>()
  for run in owners.chunks_by(owner => owner) {
    file = run[0]
    edit space = data[map.size * @block_size..(map.size + run.size) * @block_size]
    size = min(space.size, @catalog.tracks[file].size - fetched[file])
    fetch(file, fetched[file], edit space[..size])
    fetched[file] += size
    space[size..].fill(0)

    number = @catalog.listings[file].number
    for block in space.chunks(@block_size) {
      map.push(MapEntry { file: number, checksum: blocks.data_checksum(block) })
    }
  }

  map
}
