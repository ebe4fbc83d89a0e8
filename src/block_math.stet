// Where blocks are, and which of them are held or in.

part of volume

fn Volume.offset_of(self, block: u32) -> Size { block * @header.block_size }

fn Volume.range_of(self, block: u32) -> ByteRange {
  ByteRange { start: @offset_of(block), end: (Int(block) + 1) * @header.block_size }
}

// Returns the first and the end of the blocks that are wholly within a range. There may be none.
fn Volume.whole_blocks_in(self, range: ByteRange) -> (Size, Size) {
  end = min(range.end / @header.block_size, Int(@header.block_count))
  (range.start.ceil_div(@header.block_size), end)
}

// The same, for those of them that are in.
fn Volume.blocks_in(self, range: ByteRange) -> (Size, Size) {
  (first, end) = @whole_blocks_in(range)
  (first, min(end, @next_index))
}

// Returns the first unread index block, if there is one and all of it is held.
fn Volume.next_index_in(self, held: [ByteRange]) -> u32? {
  proved require are_apart(held)
  claim (result is not none)
    == (@next_index < @header.block_count and @has_block(held, @next_index))
  claim if result is some(block) { block == @next_index }

  if @next_index >= @header.block_count { return none }

  block = u32(@next_index)
  offset = @offset_of(block)
  if ranges.reach(held, offset) - offset >= @header.block_size { block } else { none }
}

// Returns the first block that isn't in, from `block` on.
fn Volume.end_of_run(self, block: u32) -> Size {
  claim result >= block and not @is_in(result)
  claim every each in Int(block)..result { @is_in(each) }

  end = ranges.reach(@held, @offset_of(block)) / @header.block_size
  max(min(end, @next_index), Int(block))
}

// Returns how many of the index blocks that have been read come before `block`.
fn Volume.indexes_before(self, block: Int) -> Size {
  @indexes.partition_point(index => index.block < block)
}
