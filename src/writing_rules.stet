// FORMAT.md, as claims use it: what a layout's bytes have to be.

part of layout

internal spec fn Layout.is_written(self, volume: [u8], contents: [List<u8>]) -> Bool {
  @has_sizes_of(contents)
    and volume.size == @packing.owners.size * @block_size
    and every number in 0..@packing.segments.size { @has_segment(volume, number, contents) }
}

internal spec fn Layout.has_sizes_of(self, contents: [List<u8>]) -> Bool {
  contents.size == @catalog.tracks.size
    and every file, track in @catalog.tracks { contents[file].size == track.size }
}

spec fn Layout.has_segment(self, volume: [u8], number: Int, contents: [List<u8>]) -> Bool {
  opaque

  @packing.segments.get(number) is some(segment)
    and segment.end * @block_size <= volume.size
    and @is_segment(
      blocks_between(volume, @block_size, segment.block, segment.end),
      number,
      contents,
      @checksum_before(volume, number),
    )
}

// The checksum that a segment's index continues.
internal spec fn Layout.checksum_before(self, volume: [u8], number: Int) -> u32 {
  previous = @packing.segments.get(number - 1)
    else return blocks.final_checksum(volume[..min(20, volume.size)])
  blocks.final_checksum(block_at(volume, @block_size, previous.block))
}

spec fn Layout.is_segment(
  self,
  space: [u8],
  number: Int,
  contents: [List<u8>],
  previous: u32,
) -> Bool {
  @packing.segments.get(number) is some(segment)
    and space.size >= @block_size
    and @is_index(space[..@block_size], segment, @map(segment, contents), previous)
    and @is_data_of(space[@block_size..], number, contents)
}

spec fn Layout.is_index(
  self,
  block: [u8],
  segment: Segment,
  map: [MapEntry],
  previous: u32,
) -> Bool {
  if segment.block > 0 {
    return blocks.spells_index(block, @records_of(segment), map, previous)
  }

  block.size >= 20
    and blocks.spells_header(block[..20], @header())
    and blocks.spells_index(
      block[20..],
      @records_of(segment),
      map,
      blocks.final_checksum(block[..20]),
    )
}

internal spec fn Layout.records_of(self, segment: Segment) -> [u8] {
  @catalog.records.slice(segment.records_start, segment.records_end) else []
}

internal spec fn Layout.map(self, segment: Segment, contents: [List<u8>]) -> List<MapEntry> {
  @map_between(segment.block + 1, segment.end, contents)
}

spec fn Layout.map_between(self, first: Int, end: Int, contents: [List<u8>]) -> List<MapEntry> {
  range_list(first, end).map(block => @map_entry(block, contents))
}

internal spec fn Layout.map_entry(self, block: Int, contents: [List<u8>]) -> MapEntry {
  MapEntry {
    file: @catalog.listings.get(@packing.owners.get(block) else no_file)?.number else 0,
    checksum: blocks.data_checksum_of(@data_block(block, contents)),
  }
}

spec fn Layout.is_data_of(self, data: [u8], number: Int, contents: [List<u8>]) -> Bool {
  @packing.segments.get(number) is some(segment)
    and data.size == segment.data_blocks() * @block_size
    and @is_data(data, segment.block + 1, segment.end, contents)
}

// Whether these are the data blocks from `first` up to `end`.
spec fn Layout.is_data(self, data: [u8], first: Int, end: Int, contents: [List<u8>]) -> Bool {
  opaque

  data.size == (end - first) * @block_size and every block in first..end {
    block_at(data, @block_size, block - first) == @data_block(block, contents)
  }
}

// A data block has the next part of its file, after those that earlier blocks have.
internal spec fn Layout.data_block(self, block: Int, contents: [List<u8>]) -> List<u8> {
  file = @packing.owners.get(block) else no_file
  padded(
    contents.get(file) else [],
    blocks_among(@packing.owners, block, file) * @block_size,
    @block_size,
  )
}

// Some of a file's bytes, with zeros for any that are past its end.
pub spec fn padded(bytes: [u8], start: Int, size: Int) -> List<u8> {
  range_list(start, start + size).map(at => if 0 <= at < bytes.size { bytes[at] } else { u8(0) })
}

// ## While it's being written

spec fn Layout.is_fetched_from(self, contents: [List<u8>]) -> Bool {
  @has_sizes_of(contents) and every call_fetch(file, at, into, _) returned _ {
    file < contents.size and appears_at(contents[file], into, at)
  }
}

spec fn is_added_to(volume: [u8]) -> Bool {
  every call_add(bytes, end, _) returned _ { appears_at(volume, bytes, end - bytes.size) }
}

// Whether the first `count` segments are right, and the next one has to continue `checksum`.
spec fn Layout.has_segments(
  self,
  volume: [u8],
  count: Int,
  contents: [List<u8>],
  checksum: u32,
) -> Bool {
  (count == 0 or checksum == @checksum_before(volume, count))
    and every number in 0..count { @has_segment(volume, number, contents) }
}

// Whether `fetched` has how many of each file's bytes are in the first `count` blocks.
spec fn Layout.has_fetched(self, fetched: [Size], count: Int) -> Bool {
  fetched.size == @catalog.tracks.size and every file, track in @catalog.tracks {
    fetched[file] == min(track.size, blocks_among(@packing.owners, count, file) * @block_size)
  }
}

spec fn Layout.can_start(self, number: Int, fetched: [Size]) -> Bool {
  @packing.segments.get(number) is some(segment) and @has_fetched(fetched, segment.block)
}

spec fn Layout.is_run(self, first: Int, end: Int) -> Bool {
  0 <= first < end <= @packing.owners.size
    and @packing.owners[first] < @catalog.tracks.size
    and every block in first..end { @packing.owners[block] == @packing.owners[first] }
}

proof fn run_counts(owners: [u32], first: Int, end: Int) {
  require 0 <= first < owners.size and first <= end <= owners.size
  require every block in first..end { owners[block] == owners[first] }
  claim every file: Int {
    blocks_among(owners, end, file)
      == blocks_among(owners, first, file) + if file == owners[first] { end - first } else { 0 }
  }

  if end > first { run_counts(owners, first, end - 1) }
}

proof fn run_is_data(layout: Layout, space: [u8], first: Int, end: Int, contents: [List<u8>]) {
  require layout.is_run(first, end) and layout.has_sizes_of(contents)

  spec owners = layout.packing.owners
  spec size = layout.block_size

  require space == padded(
    contents[owners[first]],
    blocks_among(owners, first, owners[first]) * size,
    (end - first) * size,
  )

  claim layout.is_data(space, first, end, contents)

  prove every block in first..end {
    block_at(space, size, block - first) == layout.data_block(block, contents)
  } by {
    run_counts(owners, first, block)
  }
}

proof fn data_joins(layout: Layout, a: [u8], b: [u8], first: Int, middle: Int, end: Int) {
  require first <= middle <= end
  claim every contents: List<List<u8>> {
    if layout.is_data(a, first, middle, contents) and layout.is_data(b, middle, end, contents) {
      layout.is_data(a + b, first, end, contents)
    }
  }
}

proof fn segments_stay(
  layout: Layout,
  before: [u8],
  volume: [u8],
  count: Int,
  contents: [List<u8>],
  checksum: u32,
) {
  require 0 <= count <= layout.packing.segments.size and before.is_prefix_of(volume)
  require before.size == layout.packing.blocks_before(count) * layout.block_size
  require layout.has_segments(before, count, contents, checksum)
  claim layout.has_segments(volume, count, contents, checksum)
}

proof fn one_more_segment(
  layout: Layout,
  volume: [u8],
  space: [u8],
  number: Int,
  contents: [List<u8>],
  previous: u32,
) {
  require layout.has_segments(volume, number, contents, previous)
  require layout.is_segment(space, number, contents, previous)
  require appears_at(volume, space, layout.packing.blocks_before(number) * layout.block_size)
  claim layout.has_segments(
    volume,
    number + 1,
    contents,
    blocks.final_checksum(space[..layout.block_size]),
  )
}

// ## What a reader finds in it

proof fn has_index_block(layout: Layout, volume: [u8], contents: [List<u8>], number: Int) {
  require layout.is_written(volume, contents) and 0 <= number < layout.packing.segments.size

  spec segment = layout.packing.segments[number]
  spec block = block_at(volume, layout.block_size, segment.block)
  claim block.size == layout.block_size
  claim layout.is_index(
    block,
    segment,
    layout.map(segment, contents),
    layout.checksum_before(volume, number),
  )

  prove layout.has_segment(volume, number, contents)
}

pub proof fn has_header(layout: Layout, volume: [u8], contents: [List<u8>]) {
  require layout.is_written(volume, contents)
  claim volume.size >= 64 and blocks.spells_header(volume[..20], layout.header())

  has_index_block(layout, volume, contents, 0)
}

internal spec fn Layout.has_index_of(
  self,
  volume: [u8],
  number: Int,
  contents: [List<u8>],
) -> Bool {
  segment = @packing.segments.get(number) else return false
  block = block_at(volume, @block_size, segment.block)
  if block.size != @block_size { return false }

  space = block[if segment.block == 0 { 20 } else { 0 }..]
  previous = @checksum_before(volume, number)
  blocks.spells_index(space, @records_of(segment), @map(segment, contents), previous)
    and blocks.final_checksum(space) == @checksum_before(volume, number + 1)
}

pub proof fn has_index(layout: Layout, volume: [u8], contents: [List<u8>], number: Int) {
  require layout.is_written(volume, contents) and 0 <= number < layout.packing.segments.size
  claim layout.has_index_of(volume, number, contents)

  has_index_block(layout, volume, contents, number)
}

// This goes back through the segments from `number`, to the one that has the block.
pub proof fn has_data(layout: Layout, volume: [u8], contents: [List<u8>], block: Int, number: Int) {
  require layout.is_written(volume, contents) and 0 <= number < layout.packing.segments.size
  require 0 <= block < layout.packing.segments[number].end
    and layout.packing.owners[block] != no_file
  decreases number
  claim block_at(volume, layout.block_size, block) == layout.data_block(block, contents)

  segment = layout.packing.segments[number]
  if block < segment.block {
    has_data(layout, volume, contents, block, number - 1)
  } else {
    prove layout.has_segment(volume, number, contents)
    prove layout.is_data_of(
      blocks_between(volume, layout.block_size, segment.block + 1, segment.end),
      number,
      contents,
    )
    blocks.block_of_run(volume, layout.block_size, segment.block + 1, segment.end, block)
  }
}
