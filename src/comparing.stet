// Notices when a download is no longer of the title that a Volume has read.
//
// Each index's checksum continues the one before, so the latest that's held stands for them all. If
// that or the header differs, mounting the download afresh tells another title from damage.

part of volume

// Whether the index block at `offset` still ends with the checksum that was read there.
data Comparison { offset: Size, is_same: Bool }

// Fails unless what's held agrees with what has been read.
fn Volume.check_title(self, download: [u8], held: [ByteRange], should_recheck: Bool)
    fails ReadError {
  proved require are_apart(held) and every range in held { range.end <= download.size }
  claim if fails :replaced { mount_held(download, held) succeeds }
  claim if succeeds and spans(held, 0, 20) { blocks.spells_header(download[..20], @header) }
  claim every title: Title {
    if @follows(title) and title.is_held(download, held) { succeeds }
  }

  var header = [u8(0); blocks.header_size], is_header_same: Bool? = none, index: Comparison? = none
  if has_header(held) {
    header.copy_from(download[..blocks.header_size])
    proof titles.starts_with_header()
    is_header_same = header == @header_bytes
  }

  if @latest_index_in(held) is some(place) {
    proof index_is_held(self, held, place)
    index = @compare(place, @block_in(download, place.block * @header.block_size))
  }

  // An undamaged download stops here. Saying so makes the proof much quicker.
  prove every title: Title {
    if @follows(title) and title.is_held(download, held) {
      is_header_same != false and index?.is_same != false
    }
  }

  suspect = difference(is_header_same, index)
  if suspect is not none
      and is_header_same is not none
      and @is_other_title(download, header, held) {
    fail :replaced
  }

  // Another title would fail this too, so it comes second. It may find damage before the suspect,
  // unless that's the first block.
  if should_recheck and suspect != 0 { @recheck(download, held) }
  if suspect is some(offset) { fail :damaged(offset) }
}

// Mounts a download that differs from what was read. Returns false if a gap hides why it does.
fn Volume.is_other_title(
  self,
  download: [u8],
  header: [u8; blocks.header_size],
  held: [ByteRange],
) -> Bool fails ReadError {
  proved require are_apart(held) and every range in held { range.end <= download.size }
  proved require spans(held, 0, 20) and header == download[..20]
  claim never fails :replaced
  claim if succeeds { mount_held(download, held) succeeds }

  var other = @other_title(header, held)
  other.take_in(download, held)
  if @agrees_with(other) { return false }

  offset = @next_index_past(other, held) else return true
  not @continues_with(@block_in(download, offset))
}

// The same, for a download that's kept elsewhere.
fn Volume.check_title_with<E>(
  self,
  held: [ByteRange],
  should_recheck: Bool,
  fetch: fn(Size, edit [u8]) fails E,
) fails E | ReadError {
  proved require are_apart(held)
  claim every title: Title {
    every download: List<u8> {
      if @follows(title) and title.is_held(download, held) and is_fetched_from(download) {
        succeeds
      }
    }
  }

  var header = [u8(0); blocks.header_size], is_header_same: Bool? = none, index: Comparison? = none
  if has_header(held) {
    call_fetch(0, edit header, fetch)
    proof titles.starts_with_header()
    proof titles.held_bytes_are_right(held, 0, 20)
    is_header_same = header == @header_bytes
  }

  if @latest_index_in(held) is some(place) {
    proof index_is_held(self, held, place)
    index = @compare(place, @fetch_block(place.block * @header.block_size, fetch))
  }

  // An undamaged download stops here. Saying so makes the proof much quicker.
  prove every title: Title {
    every download: List<u8> {
      if @follows(title) and title.is_held(download, held) and is_fetched_from(download) {
        is_header_same != false and index?.is_same != false
      }
    }
  }

  suspect = difference(is_header_same, index)
  if suspect is not none
      and is_header_same is not none
      and @is_other_title_with(header, held, fetch) {
    fail ReadError.replaced
  }

  if should_recheck and suspect != 0 { @recheck_with(held, fetch) }
  if suspect is some(offset) { fail ReadError.damaged(offset) }
}

fn Volume.is_other_title_with<E>(
  self,
  header: [u8; blocks.header_size],
  held: [ByteRange],
  fetch: fn(Size, edit [u8]) fails E,
) -> Bool fails E | ReadError {
  proved require are_apart(held)

  var other = @other_title(header, held)
  other.take_in_with(held, fetch)
  if @agrees_with(other) { return false }

  offset = @next_index_past(other, held) else return true
  not @continues_with(@fetch_block(offset, fetch))
}

// Returns the last index block that has been read, of those that are held.
fn Volume.latest_index_in(self, held: [ByteRange]) -> Place? {
  claim if result is some(index) { @indexes.has(index) and @has_block(held, index.block) }

  for range in reverse held {
    (first, end) = @whole_blocks_in(range)
    latest = @indexes.get(@indexes_before(end) - 1) else break
    if latest.block >= first { return latest }
  }

  none
}

fn Volume.compare(self, index: Place, block: [u8]) -> Comparison {
  require block.size == @header.block_size

  Comparison {
    offset: index.block * @header.block_size,
    is_same: blocks.index_checksum(block) == index.checksum,
  }
}

// Returns where the first block starts that isn't what was read, of the two that were compared.
// Either is none if it isn't held.
fn difference(is_header_same: Bool?, index: Comparison?) -> Size? fails ReadError {
  claim (succeeds and result is none) == (is_header_same != false and index?.is_same != false)

  if is_header_same == false {
    // The first block may be a stray, as from a volume that's inside this one. That shows if this
    // title's index is still there.
    if index?.is_same == true { fail :damaged(0) }
    return 0
  }

  if index is some(compared) and not compared.is_same { compared.offset } else { none }
}

// Starts the volume that the download may be of. Its header is a stray if this title's blocks go on
// past that volume's end.
fn Volume.other_title(self, header: [u8; blocks.header_size], held: [ByteRange]) -> Volume
    fails ReadError {
  other = of_header(header) catch :not_a_volume { fail :damaged(0) }
  for range in held {
    (first, end) = @whole_blocks_in(range)
    if first < end and other.size() < end * @header.block_size { fail :damaged(0) }
  }

  other
}

// Whether a fresh mount has read nothing but what this volume did. Then a gap stopped it short of
// the block that differs, and hides whether that one is sound.
fn Volume.agrees_with(self, other: Volume) -> Bool {
  other.header == @header and other.indexes == @indexes.first_items(other.indexes.size)
}

// Returns where this title's next index block starts, if it's held beyond the gap that stopped a
// fresh mount. With no gap, that mount might have failed there, so the block needs a look.
fn Volume.next_index_past(self, other: Volume, held: [ByteRange]) -> Size? {
  proved require are_apart(held)
  claim if result is some(offset) { spans(held, offset, offset + @header.block_size) }

  offset = try @next_index_in(held)
  if ranges.reach(held, other.next_index * other.header.block_size) < offset {
    offset
  } else {
    none
  }
}

// Whether this is the title's own next index block.
fn Volume.continues_with(self, block: [u8]) -> Bool {
  require block.size == @header.block_size

  _ = blocks.read_index(block[blocks.index_start(@next_index)..], @checksum, 0) catch _ {
    return false
  }

  true
}
