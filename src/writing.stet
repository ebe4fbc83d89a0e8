// Fills a layout's blocks with the files' bytes.

part of layout

// The contents of the file at this position in the list aren't the size that was planned.
pub data WrongSize { file: Size }

WrongSize is Shown {
  fn text(self) -> Text { "file {@file} isn't the size that was planned" }
}

// Returns the whole volume. `contents` has each file's bytes, in the order given to `plan`.
pub fn Layout.write(self, contents: [List<u8>]) -> List<u8> fails WrongSize {
  require contents.size == @catalog.tracks.size
  claim succeeds == @has_sizes_of(contents)
  claim if succeeds { @is_written(result, contents) }

  for file, track in @catalog.tracks {
    if contents[file].size != track.size { fail WrongSize { file } }
  }

  var volume = List<u8>(), fetched = List<Size>.filled(contents.size, 0), checksum = u32(0)
  volume.reserve(@size())
  for number in 0..@packing.segments.size {
    invariant @has_fetched(fetched, @packing.blocks_before(number))

    // The segments so far are right, and appending another leaves them alone.
    invariant @has_segments(volume, number, contents, checksum)

    spec (before, previous) = (volume, checksum)
    start = volume.size
    volume.grow_by(@block_size, 0)
    @append_data(number, contents, edit volume, edit fetched)
    checksum = @seal(number, edit volume[start..], checksum)
    proof segments_stay(self, before, volume, number, contents, previous)
    proof one_more_segment(self, volume, volume[start..], number, contents, previous)
  }

  volume
}

// Passes the volume to `add` from front to back, at most 513 blocks at a time.
//
// `fetch(file, at, edit into)` has to fill `into` from offset `at` of a file, or else fail. `file`
// is a position in the list given to `plan`. Each file is fetched once, from start to end.
//
// Careful: only the planned bytes are asked for, so a longer file is cut short. Check that each
// file has the planned size and didn't change, as README.md's example does.
pub fn Layout.write_with<E>(self, fetch: fn(Size, Size, edit [u8]) fails E, add: fn([u8]) fails E)
    fails E {
  // If each fetch gives what's in `contents`, then what's added is their volume.
  claim every contents: List<List<u8>> {
    every volume: List<u8> {
      if succeeds
          and @is_fetched_from(contents)
          and is_added_to(volume)
          and volume.size == @packing.owners.size * @block_size {
        @is_written(volume, contents)
      }
    }
  }

  var buffer = List<u8>(), fetched = List<Size>.filled(@catalog.tracks.size, 0)
  var checksum = u32(0), added: Size = 0
  for number, segment in @packing.segments {
    invariant added == @packing.blocks_before(number) * @block_size
    invariant @has_fetched(fetched, @packing.blocks_before(number))

    spec previous = checksum
    size = (segment.end - segment.block) * @block_size
    buffer.grow_to(size, 0)
    edit space = buffer[..size]

    // The data is fetched first, since the index that goes ahead of it has its checksums.
    map = @fetch_data(number, edit space[@block_size..], edit fetched, fetch)
    checksum = @fill_index(number, map, edit space[..@block_size], checksum)
    call_add(space, edit added, add)
    prove every contents: List<List<u8>> {
      every volume: List<u8> {
        if @is_fetched_from(contents) and is_added_to(volume) {
          @has_segments(volume, number + 1, contents, checksum)
        }
      }
    } by {
      one_more_segment(self, volume, space, number, contents, previous)
    }
  }
}

// Appends a segment's data blocks.
fn Layout.append_data(
  self,
  number: Size,
  contents: [List<u8>],
  edit volume: List<u8>,
  edit fetched: [Size],
) {
  proved require @can_start(number, fetched) and @has_sizes_of(contents)
  claim (old volume).is_prefix_of(volume)
    and @is_data_of(volume[old volume.size..], number, contents)
  claim @has_fetched(fetched, @packing.blocks_before(number + 1))

  first = @packing.segments[number].block + 1
  spec var data = List<u8>()
  for block in first..@packing.segments[number].end {
    invariant @has_fetched(fetched, block)
    invariant volume == old volume + data and @is_data(data, first, block, contents)

    file = @packing.owners[block]
    piece = contents[file][fetched[file]..].first_items(@block_size)
    volume.extend(piece)
    volume.grow_by(@block_size - piece.size, 0)
    fetched[file] += piece.size

    spec added = @data_block(block, contents)
    proof run_is_data(self, added, block, block + 1, contents)
    proof data_joins(self, data, added, first, block, block + 1)
    spec data += added
  }
}

// Fills in the index block that `space` starts with, for the data blocks that follow it.
fn Layout.seal(self, number: Size, edit space: [u8], previous: u32) -> u32 {
  proved require number < @packing.segments.size and space.size >= @block_size
  claim result == blocks.final_checksum(space[..@block_size])
  claim every contents: List<List<u8>> {
    if @is_data_of((old space)[@block_size..], number, contents) {
      @is_segment(space, number, contents, previous)
    }
  }

  segment = @packing.segments[number]
  map = @map_of(segment.block + 1, segment.end, space[@block_size..])
  @fill_index(number, map, edit space[..@block_size], previous)
}

// Fills `data` with a segment's data blocks, and returns their map. Each run's checksums are worked
// out as soon as it's fetched, while it's still in the cache.
fn Layout.fetch_data<E>(
  self,
  number: Size,
  edit data: [u8],
  edit fetched: [Size],
  fetch: fn(Size, Size, edit [u8]) fails E,
) -> List<MapEntry> fails E {
  proved require @can_start(number, fetched)
    and data.size == @packing.segments[number].data_blocks() * @block_size
  claim if succeeds { @has_fetched(fetched, @packing.blocks_before(number + 1)) }
  claim every contents: List<List<u8>> {
    if succeeds and @is_fetched_from(contents) {
      @is_data_of(data, number, contents) and result == @map(@packing.segments[number], contents)
    }
  }

  (first, end) = (@packing.segments[number].block + 1, @packing.segments[number].end)
  var map = List<MapEntry>(), block = first
  while block < end {
    invariant first <= block <= end and @has_fetched(fetched, block)
    invariant every contents: List<List<u8>> {
      if @is_fetched_from(contents) {
        @is_data(data[..(block - first) * @block_size], first, block, contents)
          and map == @map_between(first, block, contents)
      }
    }

    owners = @packing.owners[block..end]
    next = block + (owners.find_where(owner => owner != owners[0]) else owners.size)
    (start, stop) = ((block - first) * @block_size, (next - first) * @block_size)
    @fetch_run(block, next, edit data[start..stop], edit fetched, fetch)
    map.append(@map_of(block, next, data[start..stop]))
    proof data_joins(self, data[..start], data[start..stop], first, block, next)
    block = next
  }

  map
}

// Fetches the blocks from `first` up to `end`, which are all of one file.
fn Layout.fetch_run<E>(
  self,
  first: Size,
  end: Size,
  edit space: [u8],
  edit fetched: [Size],
  fetch: fn(Size, Size, edit [u8]) fails E,
) fails E {
  proved require @is_run(first, end)
    and space.size == (end - first) * @block_size
    and @has_fetched(fetched, first)
  claim if succeeds { @has_fetched(fetched, end) }
  claim every contents: List<List<u8>> {
    if succeeds and @is_fetched_from(contents) { @is_data(space, first, end, contents) }
  }

  file = @packing.owners[first]
  size = min((end - first) * @block_size, @catalog.tracks[file].size - fetched[file])
  call_fetch(file, fetched[file], edit space[..size], fetch)
  space[size..].fill(0)
  prove every contents: List<List<u8>> {
    if @is_fetched_from(contents) { @is_data(space, first, end, contents) }
  } by {
    run_is_data(self, space, first, end, contents)
  }

  fetched[file] += size
}

// `fetch` and `add` are only called by these two, so that claims can name the calls.
fn call_fetch<E>(file: Size, at: Size, edit into: [u8], fetch: fn(Size, Size, edit [u8]) fails E)
    fails E {
  fetch(file, at, edit into)
}

fn call_add<E>(bytes: [u8], edit added: Size, add: fn([u8]) fails E) fails E {
  add(bytes)
  added += bytes.size
}

// Returns the entries of the data blocks from `first` up to `end`.
fn Layout.map_of(self, first: Size, end: Size, data: [u8]) -> List<MapEntry> {
  claim every contents: List<List<u8>> {
    if @is_data(data, first, end, contents) { result == @map_between(first, end, contents) }
  }

  List.filled_by(end - first, i => MapEntry {
    file: @catalog.listings[@packing.owners[first + i]].number,
    checksum: blocks.data_checksum(data[i * @block_size..(i + 1) * @block_size]),
  })
}

// Returns the index's checksum. The first block gets the header too.
fn Layout.fill_index(
  self,
  number: Size,
  take map: List<MapEntry>,
  edit block: [u8],
  previous: u32,
) -> u32 {
  proved require number < @packing.segments.size and block.size == @block_size
  claim @is_index(block, @packing.segments[number], map, previous)
    and result == blocks.final_checksum(block)

  segment = @packing.segments[number]
  index = Index { records: @catalog.records[segment.records_start..segment.records_end], map }
  if segment.block > 0 { return blocks.write_index(edit block, index, previous) }

  checksum = blocks.write_header(edit block[..blocks.header_size], @header())
  blocks.write_index(edit block[blocks.header_size..], index, checksum)
}

internal fn Layout.header(self) -> Header {
  Header { block_size: @block_size, block_count: u32(@block_count()) }
}
