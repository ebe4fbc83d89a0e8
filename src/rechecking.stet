// Checks an index block again when it may have been downloaded again.
//
// A joined range overwrites the index blocks within it. The Volume has no more use for their bytes,
// but the next mount does. The ranges can't show that a held block was overwritten, so the sign is
// that it or a block beside it is newly held.

part of volume

// Fails at the first damaged one of `indexes_to_recheck(held)`.
fn Volume.recheck(self, download: [u8], held: [ByteRange]) fails ReadError {
  proved require are_apart(held) and every range in held { range.end <= download.size }
  claim never fails :replaced
  claim every title: Title {
    if @follows(title) and title.is_held(download, held) { succeeds }
  }

  for index in @indexes_to_recheck(held) {
    offset = index.block * @header.block_size
    proof titles.held_bytes_are_right(held, offset, offset + @header.block_size)
    if not @is_unchanged(index, @block_in(download, offset)) { fail :damaged(offset) }
  }
}

// The same, for a download that's kept elsewhere.
fn Volume.recheck_with<E>(self, held: [ByteRange], fetch: fn(Size, edit [u8]) fails E)
    fails E | ReadError {
  proved require are_apart(held)
  claim every title: Title {
    every download: List<u8> {
      if @follows(title) and title.is_held(download, held) and is_fetched_from(download) {
        succeeds
      }
    }
  }

  for index in @indexes_to_recheck(held) {
    offset = index.block * @header.block_size
    proof titles.held_bytes_are_right(held, offset, offset + @header.block_size)
    if not @is_unchanged(index, @fetch_block(offset, fetch)) { fail ReadError.damaged(offset) }
  }
}

// Returns those of `indexes` that are held, and are newly held or beside a block that is.
fn Volume.indexes_to_recheck(self, held: [ByteRange]) -> List<Place> {
  claim every index in result { @indexes.has(index) and @has_block(held, index.block) }

  var found = List<Place>()
  for range in held {
    if ranges.reach(@held, range.start) >= range.end { continue }

    (first, end) = @whole_blocks_in(range)
    var number = @indexes_before(first)
    while @indexes.get(number) is some(index) and first <= index.block < end {
      decreases @indexes.size - number

      // This is the first block that wasn't held, from the one before the index block on.
      start = max(Int(index.block) - 1, first) * @header.block_size
      new_block = ranges.reach(@held, start) / @header.block_size
      if new_block < min(Int(index.block) + 2, end) {
        found.push(index)
        number += 1
      } else {
        // Skipping ahead keeps a long range that was held before from costing by its length.
        number = max(@indexes_before(new_block - 1), number + 1)
      }
    }
  }

  found
}

// Returns how many of the index blocks that have been read come before `block`.
fn Volume.indexes_before(self, block: Int) -> Size {
  @indexes.partition_point(index => index.block < block)
}

// Whether an index block passes its checksum, and that's the one that was read there.
fn Volume.is_unchanged(self, index: Place, block: [u8]) -> Bool {
  require block.size == @header.block_size
  claim every title: Title {
    if @follows(title) and @indexes.has(index) and block == title.block(index.block) { result }
  }

  number = @indexes_before(index.block)
  proof indexes_rise(self)
  prove every title: Title {
    if @follows(title) and @indexes.has(index) { @indexes.get(number) == index }
  }

  proof titles.has_index(number)
  proof titles.starts_with_header()
  previous = @indexes.get(number - 1)?.checksum else blocks.index_checksum(@header_bytes)
  (_, checksum) = blocks.read_index(block[blocks.index_start(index.block)..], previous, 0) catch _ {
    return false
  }

  checksum == index.checksum
}
