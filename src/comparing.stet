// Tells a download that's now of another title from one that's damaged.
//
// Each index's checksum continues the one before, so the latest that's held stands for them all. If
// that or the header differs, mounting the download afresh shows which of the two it is.

part of volume

// Where a download isn't what was read, going by its header and its latest index block. A stray
// header is damage, as when the first block is that of a volume that's inside this one.
type Difference =
  | nowhere
  | stray_header      // In the header, though this title's latest index block is still there.
  | first_block       // Otherwise in the header, or in the index that shares its block.
  | later_index(u32)  // In this index block.

// Fails unless what's held agrees with what has been read, and each of `to_recheck` is sound.
//
// This and its twin only gather the evidence, and `judge` decides. They're a pair because the fresh
// mount has to go through the right one of `take_in` and `take_in_with`.
fn Volume.check_download(self, download: [u8], held: [ByteRange], to_recheck: [IndexBlock])
    fails ReadError {
  proved require are_apart(held) and every range in held { range.end <= download.size }
  proved require @are_held_indexes(to_recheck, held)
  claim if fails :replaced { mount_held(download, held) succeeds }
  claim if succeeds and spans(held, 0, 20) { blocks.spells_header(download[..20], @header) }
  claim every title: Title {
    if @follows(title) and title.is_held(download, held) { succeeds }
  }

  proof titles.starts_with_header()
  header = header_in(download, held)
  difference = @find_difference(held, header, n => @borrow_block(download, held, n))

  // An undamaged download has no difference. Saying so makes the proof much quicker.
  prove every title: Title {
    if @follows(title) and title.is_held(download, held) { difference is :nowhere }
  }

  var other = @other_title(difference, header, held)
  if edit other is some(volume) { volume.take_in(download, held) }
  @judge(difference, other, held, to_recheck, n => @borrow_block(download, held, n))
}

// The same, for a download that's kept elsewhere.
fn Volume.check_download_with<E>(
  self,
  held: [ByteRange],
  to_recheck: [IndexBlock],
  fetch: fn(Size, edit [u8]) fails E,
) fails E | ReadError {
  proved require are_apart(held) and @are_held_indexes(to_recheck, held)
  claim every title: Title {
    every download: List<u8> {
      if @follows(title) and title.is_held(download, held) and is_fetched_from(download) {
        succeeds
      }
    }
  }

  header = fetch_header(held, fetch)
  proof titles.starts_with_header()
  proof titles.held_bytes_are_right(held, 0, 20)
  difference = @find_difference(held, header, n => @fetch_block(held, n, fetch))
  prove every title: Title {
    every download: List<u8> {
      if @follows(title) and title.is_held(download, held) and is_fetched_from(download) {
        difference is :nowhere
      }
    }
  }

  var other = @other_title(difference, header, held)
  if edit other is some(volume) { volume.take_in_with(held, fetch) }
  @judge(difference, other, held, to_recheck, n => @fetch_block(held, n, fetch))
}

// Fails if the download is replaced, or else at its first block that's known to be damaged. `other`
// is the fresh mount, if there was one.
//
// Each function that takes `get_block` is inline, so that its caller can prove that block is held.
inline fn Volume.judge<E>(
  self,
  difference: Difference,
  other: read Volume?,
  held: [ByteRange],
  to_recheck: [IndexBlock],
  get_block: fn(u32) -> Block fails E,
) fails E | ReadError {
  proved require are_apart(held)

  // This comes first, since another title's index blocks would fail a recheck too.
  if other is some(volume) and @is_other_title(volume, held, get_block) { fail ReadError.replaced }

  match difference {
    :nowhere => @recheck(to_recheck, get_block)
    :stray_header | :first_block => fail ReadError.damaged(0)
    :later_index(block) => {
      // The recheck may find damage that comes before this block.
      @recheck(to_recheck, get_block)
      fail ReadError.damaged(@offset_of(block))
    }
  }
}

// `header` is none if it isn't held. Only the index block's last 4 bytes are looked at.
inline fn Volume.find_difference<E>(
  self,
  held: [ByteRange],
  header: HeaderBytes?,
  get_block: fn(u32) -> Block fails E,
) -> Difference fails E {
  is_other_header = header is some(bytes) and bytes != @header_bytes
  latest = @latest_index_in(held) else return if is_other_header { :first_block } else { :nowhere }

  if blocks.index_checksum(get_block(latest.block).bytes()) == latest.crc {
    if is_other_header { :stray_header } else { :nowhere }
  } else {
    if is_other_header or latest.block == 0 { :first_block } else { :later_index(latest.block) }
  }
}

// Whether a fresh mount shows that the download is of another title. A gap may hide that.
inline fn Volume.is_other_title<E>(
  self,
  other: Volume,
  held: [ByteRange],
  get_block: fn(u32) -> Block fails E,
) -> Bool fails E {
  proved require are_apart(held)

  if @agrees_with(other) { return false }

  // This title's own next index block would show that the difference is only damage.
  block = @next_index_past(other, held) else return true
  @checksum_of_index(block, get_block(block).bytes(), @checksum) is none
}

// Returns the last index block that has been read, of those that are held.
fn Volume.latest_index_in(self, held: [ByteRange]) -> IndexBlock? {
  claim if result is some(index) { @indexes.has(index) and @has_block(held, index.block) }

  for range in reverse held {
    (first, end) = @whole_blocks_in(range)
    latest = @indexes.get(@indexes_before(end) - 1) else break
    if latest.block >= first { return latest }
  }

  none
}

// Starts the volume that the download may be of, unless there's no reason to suspect one, or no
// header to start from. That header is a stray if this title's blocks go on past that volume's end.
inline fn Volume.other_title(
  self,
  difference: Difference,
  header: HeaderBytes?,
  held: [ByteRange],
) -> Volume? fails ReadError {
  claim if difference is :nowhere { succeeds and result is none }
  claim never fails :replaced

  if difference is :nowhere | :stray_header { return none }

  other = of_header(try header) catch :not_a_volume { fail :damaged(0) }
  for range in held {
    (first, end) = @whole_blocks_in(range)
    if first < end and other.size() < end * @header.block_size { fail :damaged(0) }
  }

  other
}

// Whether a fresh mount has read nothing but what this volume did. Then a gap stopped it short of
// the block that differs, and hides whether that one is sound.
fn Volume.agrees_with(self, other: Volume) -> Bool {
  other.header == @header and other.indexes == @indexes.first_items(other.indexes.size)
}

// Returns this title's next index block, if it's held beyond the gap that stopped a fresh mount.
// With no gap, that mount might have failed there, so the block needs a look.
fn Volume.next_index_past(self, other: Volume, held: [ByteRange]) -> u32? {
  proved require are_apart(held)
  claim if result is some(block) { @has_block(held, block) }

  block = try @next_index_in(held)
  reached = ranges.reach(held, other.next_index * other.header.block_size)
  if reached < @offset_of(block) { block } else { none }
}
