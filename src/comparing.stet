// Notices when a download is no longer of the title that a Volume has read.
//
// Each index's checksum continues the one before, so the latest that a prefix has stands for them
// all. If that or the header differs, mounting the prefix afresh tells another title from damage.

part of volume

// Fails unless the prefix agrees with what has been read.
fn Volume.check_title(self, prefix: [u8]) fails ReadError {
  claim if fails :replaced { mount(prefix) succeeds }
  claim every title: Title {
    if @follows(title) and title.bytes.starts_with(prefix) { succeeds }
  }

  if prefix.size < blocks.header_size { return }

  var header = [u8(0); blocks.header_size], is_index_same: Bool? = none
  header.copy_from(prefix[..blocks.header_size])
  if @latest_index_in(prefix.size) is some(index) {
    block = prefix[index.block * @header.block_size..][..@header.block_size]
    is_index_same = blocks.index_checksum(block) == index.checksum
  }

  proof titles.starts_with_header()
  var other = @other_title(header, is_index_same, prefix.size) else return
  other.take_in(prefix, ranges.of_prefix(prefix.size))
  fail :replaced
}

// The same, for a prefix that's kept elsewhere.
fn Volume.check_title_with<E>(self, size: Size, fetch: fn(Size, edit [u8]) fails E)
    fails E | ReadError {
  claim every title: Title {
    every prefix: List<u8> {
      if @follows(title)
          and prefix.size == size
          and title.bytes.starts_with(prefix)
          and is_fetched_from(prefix) {
        succeeds
      }
    }
  }

  if size < blocks.header_size { return }

  var header = [u8(0); blocks.header_size], is_index_same: Bool? = none
  call_fetch(0, edit header, fetch)
  if @latest_index_in(size) is some(index) {
    var block = List.filled(@header.block_size, u8(0))
    call_fetch(index.block * @header.block_size, edit block, fetch)
    is_index_same = blocks.index_checksum(block) == index.checksum
  }

  proof titles.starts_with_header()
  var other = @other_title(header, is_index_same, size) else return
  other.take_in_with(ranges.of_prefix(size), fetch)
  fail ReadError.replaced
}

// Returns the last index block that has been read, of those within the first `size` bytes.
fn Volume.latest_index_in(self, size: Size) -> Place? {
  claim if result is some(index) { @indexes.has(index) and index.block < @whole_blocks_in(size) }

  whole_blocks = @whole_blocks_in(size)
  @indexes.get(@indexes.partition_point(index => index.block < whole_blocks) - 1)
}

// Returns none if a prefix of `size` bytes agrees with this volume, and otherwise starts the one
// that it may be of. `is_index_same` is none if it has no index block to compare.
fn Volume.other_title(
  self,
  header: [u8; blocks.header_size],
  is_index_same: Bool?,
  size: Size,
) -> Volume? fails ReadError {
  claim (succeeds and result is none)
    == (blocks.spells_header(header, @header) and is_index_same != false)

  var own = [u8(0); blocks.header_size]
  _ = blocks.write_header(edit own, @header)
  if header == own and is_index_same != false { return none }

  // The first block may be a stray, as from a volume that's inside this one. That shows if this
  // title's index is still there, or if its blocks go on past the other's end.
  if is_index_same == true { fail :damaged(0) }
  other = of_header(header) catch :not_a_volume { fail :damaged(0) }
  if other.size() < @whole_blocks_in(size) * @header.block_size { fail :damaged(0) }
  other
}
