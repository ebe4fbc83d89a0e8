// Checks an index block again when it may have been downloaded again.
//
// A joined range overwrites the index blocks within it. The Volume has no more use for their bytes,
// but the next mount does. The ranges can't show that a held block was overwritten, so the sign is
// that it or a block beside it is newly held.

part of volume

// Fails at the first of these index blocks that's damaged.
inline fn Volume.recheck<E>(self, indexes: [IndexBlock], get_block: fn(u32) -> Block fails E)
    fails E | ReadError {
  for index in indexes {
    if not @is_unchanged(index, get_block(index.block).bytes()) {
      fail ReadError.damaged(@offset_of(index.block))
    }
  }
}

// Returns those of `indexes` that are held, and are newly held or beside a block that is.
fn Volume.indexes_to_recheck(self, held: [ByteRange]) -> List<IndexBlock> {
  claim @are_held_indexes(result, held)

  var found = List<IndexBlock>()
  for range in held {
    if ranges.reach(@held, range.start) >= range.end { continue }

    (first, end) = @whole_blocks_in(range)
    var number = @indexes_before(first)
    while @indexes.get(number) is some(index) and first <= index.block < end {
      decreases @indexes.size - number

      // This is the first block that wasn't held, from the one before the index block on.
      start = max(Int(index.block) - 1, first) * @header.block_size
      new_block = ranges.reach(@held, start) / @header.block_size
      if new_block < min(Int(index.block) + 2, end) {
        found.push(index)
        number += 1
      } else {
        // Skipping ahead keeps a long range that was held before from costing by its length.
        number = max(@indexes_before(new_block - 1), number + 1)
      }
    }
  }

  found
}

// The same, for a prefix. Until there has been a gap, catching up with one rechecks nothing.
inline fn Volume.indexes_to_recheck_in_prefix(self, held: [ByteRange]) -> List<IndexBlock> {
  claim @are_held_indexes(result, held)

  if @has_had_gap { @indexes_to_recheck(held) } else { [] }
}

// Whether an index block passes its checksum, and that's the one that was read there.
fn Volume.is_unchanged(self, index: IndexBlock, block: [u8]) -> Bool {
  require block.size == @header.block_size
  claim every title: Title {
    if @follows(title) and @indexes.has(index) and block == title.block(index.block) { result }
  }

  number = @indexes_before(index.block)
  proof indexes_rise(self)
  prove every title: Title {
    if @follows(title) and @indexes.has(index) { @indexes.get(number) == index }
  }

  proof titles.has_index(number)
  proof titles.starts_with_header()
  previous = @indexes.get(number - 1)?.crc else blocks.index_checksum(@header_bytes)
  @checksum_of_index(index.block, block, previous) == index.crc
}

// Returns an index block's checksum, or none unless it's a sound one that continues `previous`.
fn Volume.checksum_of_index(self, block: u32, bytes: [u8], previous: u32) -> u32? {
  require bytes.size == @header.block_size

  space = bytes[blocks.index_start(block)..]
  blocks.read_index(space, previous, @offset_of(block)).1 catch _ { none }
}
