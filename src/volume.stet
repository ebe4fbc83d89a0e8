// Mounts the part of a volume that has arrived. A Volume keeps the directories and maps, and the
// caller keeps the bytes.

part comparing, indexing, lookup, reading, rechecking, resuming
part reading_rules, resuming_rules, volume_rules

// `must not panic` would cover a caller's `fetch` too, and refuse their program unless they proved
// it. So the calls that take a prefix in memory claim that for themselves.
must only panic explicitly

import cursor { Cursor }

import ./blocks { BlockSize, Header, Index, MapEntry, block_at }
import ./curve
import ./directory { Directory }
import ./layout { padded }
import ./outline { Child, Node, Outline, exists }
import ./packing
import ./ranges { ByteRange, are_apart, covers, spans }
import ./read_error { ReadError }
import ./timing { Demand, Micros, Rate, Track }
import ./title as titles { Title }

pub type Volume {
  header: Header,
  header_bytes: HeaderBytes,
  held: List<ByteRange> = [],      // What the caller holds. Only what's before `next_index` is in.
  next_index: Size = 0,            // The first index block that hasn't been read.
  checksum: u32,                   // The one that the next index's continues.
  indexes: List<IndexBlock> = [],  // Each index block that has been read, in order.
  unread_records: List<u8> = [],   // The start of a record whose end hasn't arrived.
  corners: List<Demand>? = none,   // The delay curve, once it has arrived.
  tree: Tree = Tree {},
  fault: Fault? = none,  // Why the next index was refused as malformed, if it was.

  // Whether `held` has ever had a gap. Until then, catching up with a prefix rechecks nothing.
  has_had_gap: Bool = false,
  progress: ProofOnly<Progress> = proof_only(Progress { records: 0 }),
}
  claim @next_index <= @header.block_count and are_apart(@held)
  claim blocks.spells_header(@header_bytes, @header)
  claim @tree.is_within(@header.block_count)

// How an index block that passes its checksum can be malformed.
type Fault =
  // Its sizes overran it when it was last tried. That added nothing, so it may be mended.
  | overrun
  | broken_rule  // It may have been added in part, so it mustn't be tried again.

// An index block that has been read, and the CRC that it ended with.
type IndexBlock { block: u32, crc: u32 }

// How many whole records have been read.
spec data Progress { records: Int }

// Folders and files are at their numbers. A folder is none until its directory arrives.
type Tree { folders: List<List<Child>?> = [none], files: List<MappedFile> = [] }
  claim @folders.size > 0
  claim every folder in @folders {
    if folder is some(children) {
      outline.is_sorted(children)
        and every child in children { exists(child.node, @folders.size, @files.size) }
    }
  }

spec fn Tree.outline(self) -> Outline {
  Outline { folders: @folders, tracks: @files.map(file => file.track) }
}

spec fn Tree.is_within(self, block_count: Int) -> Bool {
  opaque

  every file in @files {
    every place in file.places { place.block < block_count }
  }
}

// `places` has the file's blocks that have been mapped, in order, whether or not they're in.
type MappedFile { track: Track, places: List<Place> = [] }

// Where a data block is, and the start of its SHA-256.
type Place { block: u32, checksum: u32 }

pub fn mount(prefix: [u8]) -> Volume fails ReadError {
  claim if succeeds { result.has_just(prefix.size) }
  claim every title: Title {
    if title.is_written() and prefix.size >= 20 and title.bytes.starts_with(prefix) {
      succeeds and result.follows(title)
    }
  }

  mount_held(prefix, ranges.of_prefix(prefix.size))
}

pub fn mount_ranges(download: [u8], held: [ByteRange]) -> Volume fails ReadError {
  claim if succeeds { result.has_ranges(held, download.size) }
  claim every title: Title {
    if title.is_written() and ranges.covers_all(held, 0, 20) and title.is_held(download, held) {
      succeeds and result.follows(title)
    }
  }

  joined = ranges.join(held, download.size)
  proof ranges.no_gap_is_covered(joined, 0, 20)
  mount_held(download, joined)
}

// This and `mount_held_with` are a pair because `take_in` and `take_in_with` are.
fn mount_held(download: [u8], held: [ByteRange]) -> Volume fails ReadError {
  proved require are_apart(held) and every range in held { range.end <= download.size }
  claim if succeeds { result.is_up_to(held) }
  claim every title: Title {
    if title.is_written() and spans(held, 0, 20) and title.is_held(download, held) {
      succeeds and result.follows(title)
    }
  }

  var volume = of_header(header_in(download, held) else fail :not_ready)
  volume.take_in(download, held)
  volume
}

pub fn mount_with<E>(size: Size, fetch: fn(Size, edit [u8]) fails E) -> Volume fails E | ReadError {
  claim if succeeds { result.has_just(size) }
  claim every title: Title {
    every prefix: List<u8> {
      if title.is_written()
          and size >= 20
          and prefix.size == size
          and title.bytes.starts_with(prefix)
          and is_fetched_from(prefix) {
        succeeds and result.follows(title)
      }
    }
  }

  mount_held_with(ranges.of_prefix(size), fetch)
}

pub fn mount_ranges_with<E>(held: [ByteRange], fetch: fn(Size, edit [u8]) fails E) -> Volume
    fails E | ReadError {
  claim if succeeds { result.has_ranges(held, Size.largest()) }
  claim every title: Title {
    every download: List<u8> {
      if title.is_written()
          and ranges.covers_all(held, 0, 20)
          and title.is_held(download, held)
          and is_fetched_from(download) {
        succeeds and result.follows(title)
      }
    }
  }

  joined = ranges.join(held)
  proof ranges.no_gap_is_covered(joined, 0, 20)
  mount_held_with(joined, fetch)
}

fn mount_held_with<E>(held: [ByteRange], fetch: fn(Size, edit [u8]) fails E) -> Volume
    fails E | ReadError {
  proved require are_apart(held)
  claim if succeeds { result.is_up_to(held) }
  claim every title: Title {
    every download: List<u8> {
      if title.is_written()
          and spans(held, 0, 20)
          and title.is_held(download, held)
          and is_fetched_from(download) {
        succeeds and result.follows(title)
      }
    }
  }

  bytes = fetch_header(held, fetch) else fail ReadError.not_ready
  proof titles.starts_with_header()
  proof titles.held_bytes_are_right(held, 0, 20)
  var volume = of_header(bytes)
  volume.take_in_with(held, fetch)
  volume
}

fn has_header(held: [ByteRange]) -> Bool {
  proved require are_apart(held)
  claim result == spans(held, 0, 20)

  ranges.reach(held, 0) >= blocks.header_size
}

fn of_header(bytes: HeaderBytes) -> Volume fails ReadError {
  claim every title: Title {
    if title.is_written() and title.bytes.starts_with(bytes) { succeeds and result.follows(title) }
  }

  proof titles.starts_with_header()
  (header, checksum) = blocks.read_header(bytes)
  Volume { header, header_bytes: bytes, checksum }
}

// `fetch` is only called here, so that claims can name its calls.
fn call_fetch<E>(at: Size, edit into: [u8], fetch: fn(Size, edit [u8]) fails E) fails E {
  fetch(at, edit into)
}

// Takes in what has arrived since the last call. `prefix` is all that has arrived so far.
//
// If it's now of another title, this fails with `replaced`, and leaves the volume as it was.
pub fn Volume.catch_up(edit self, prefix: [u8]) fails ReadError {
  claim never panics
  claim terminates
  claim if succeeds { @has_just(prefix.size) }
  claim every title: Title {
    if (old self).follows(title) and title.bytes.starts_with(prefix) {
      succeeds and @follows(title)
    }
  }

  // A download is only called replaced if it's sound enough to mount, and nothing is lost by that.
  claim if fails :replaced { mount(prefix) succeeds and identical(self, old self) }

  // One that has another header is never taken in.
  claim if succeeds and prefix.size >= 20 { blocks.spells_header(prefix[..20], @header) }

  held = ranges.of_prefix(prefix.size)
  @check_download(prefix, held, @indexes_to_recheck_in_prefix(held))
  @take_in(prefix, held)
}

// The same, for a download that has gaps. `held` is all that's held now, and not just what's new,
// so what it leaves out is no longer in. Index blocks that have been read stay known.
//
// One that's held is checked again if it or a block beside it is newly held. If it's damaged, this
// fails and leaves the volume as it was.
pub fn Volume.catch_up_ranges(edit self, download: [u8], held: [ByteRange]) fails ReadError {
  claim never panics
  claim terminates
  claim if succeeds { @has_ranges(held, download.size) }
  claim @next_index >= old @next_index
  claim every title: Title {
    if (old self).follows(title) and title.is_held(download, held) { succeeds and @follows(title) }
  }

  claim if fails :replaced {
    mount_ranges(download, held) succeeds and identical(self, old self)
  }

  claim if succeeds and download.size >= 20 and ranges.covers_all(held, 0, 20) {
    blocks.spells_header(download[..20], @header)
  }

  joined = ranges.join(held, download.size)
  proof ranges.no_gap_is_covered(joined, 0, 20)
  @check_download(download, joined, @indexes_to_recheck(joined))
  @take_in(download, joined)
}

// Reads the new index blocks that are held, and takes it on trust that the rest are this volume's.
//
// `take_in_with` has the same loop, since the invariant of each speaks of its own kind of download.
fn Volume.take_in(edit self, download: [u8], held: [ByteRange]) fails ReadError {
  proved require are_apart(held) and every range in held { range.end <= download.size }
  claim never fails :replaced
  claim if succeeds { @is_up_to(held) }
  claim @next_index >= old @next_index
  claim every title: Title {
    if (old self).follows(title) and title.is_held(download, held) { succeeds and @follows(title) }
  }

  @record_held(held)
  while @next_index_in(held) is some(block) {
    invariant every title: Title {
      if (old self).follows(title) and title.is_held(download, held) { @follows(title) }
    }

    if @fault == :broken_rule { fail :malformed(@offset_of(block)) }
    @read_next_index(@borrow_block(download, held, block).bytes())
  }
}

// The same, for a prefix of `size` bytes that's kept elsewhere. It fetches the header, one index
// block that it has read, and the new ones. If those first two have changed, it fetches them all.
// If the download has had a gap, it also fetches those that `catch_up_ranges` would check again.
//
// If it fails at a new block, all that's before that block stays readable. A smaller size than last
// time is allowed, for a download that was cut back to mend some damage.
pub fn Volume.catch_up_with<E>(edit self, size: Size, fetch: fn(Size, edit [u8]) fails E)
    fails E | ReadError {
  claim if succeeds { @bytes_in() == min(size - size % @block_size(), @size()) }
  claim if succeeds { @has_just(size) }
  claim every title: Title {
    every prefix: List<u8> {
      if (old self).follows(title)
          and prefix.size == size
          and title.bytes.starts_with(prefix)
          and is_fetched_from(prefix) {
        succeeds and @follows(title)
      }
    }
  }

  held = ranges.of_prefix(size)
  @check_download_with(held, @indexes_to_recheck_in_prefix(held), fetch)
  @take_in_with(held, fetch)
}

// The same, for a download that has gaps. `fetch` is never asked for a byte in one.
pub fn Volume.catch_up_ranges_with<E>(
  edit self,
  held: [ByteRange],
  fetch: fn(Size, edit [u8]) fails E,
) fails E | ReadError {
  claim if succeeds { @has_ranges(held, Size.largest()) }
  claim @next_index >= old @next_index
  claim every title: Title {
    every download: List<u8> {
      if (old self).follows(title) and title.is_held(download, held) and is_fetched_from(download) {
        succeeds and @follows(title)
      }
    }
  }

  joined = ranges.join(held)
  @check_download_with(joined, @indexes_to_recheck(joined), fetch)
  @take_in_with(joined, fetch)
}

fn Volume.take_in_with<E>(edit self, held: [ByteRange], fetch: fn(Size, edit [u8]) fails E)
    fails E | ReadError {
  proved require are_apart(held)
  claim if succeeds { @is_up_to(held) }
  claim @next_index >= old @next_index
  claim every title: Title {
    every download: List<u8> {
      if (old self).follows(title) and title.is_held(download, held) and is_fetched_from(download) {
        succeeds and @follows(title)
      }
    }
  }

  @record_held(held)
  while @next_index_in(held) is some(block) {
    invariant every title: Title {
      every download: List<u8> {
        if (old self).follows(title)
            and title.is_held(download, held)
            and is_fetched_from(download) {
          @follows(title)
        }
      }
    }

    if @fault == :broken_rule { fail ReadError.malformed(@offset_of(block)) }
    @read_next_index(@fetch_block(held, block, fetch).bytes())
  }
}

type HeaderBytes = [u8; blocks.header_size]

// Returns the header's bytes, if they're held.
inline fn header_in(download: [u8], held: [ByteRange]) -> HeaderBytes? {
  proved require are_apart(held) and every range in held { range.end <= download.size }
  claim (result is not none) == spans(held, 0, 20)
  claim if result is some(bytes) { bytes == download[..20] }

  if not has_header(held) { return none }

  var bytes = [u8(0); blocks.header_size]
  bytes.copy_from(download[..blocks.header_size])
  bytes
}

fn fetch_header<E>(held: [ByteRange], fetch: fn(Size, edit [u8]) fails E) -> HeaderBytes? fails E {
  proved require are_apart(held)

  if not has_header(held) { return none }

  var bytes = [u8(0); blocks.header_size]
  call_fetch(0, edit bytes, fetch)
  bytes
}

// One block of either kind of download, so that the code which looks at blocks is written once.
// Copying one from memory would make a `catch_up` that finds nothing new four times as slow.
type Block = borrowed([u8]) | fetched(List<u8>)

fn Block.bytes(self) -> [u8] {
  match self {
    :borrowed(bytes) => bytes
    :fetched(bytes) => bytes
  }
}

fn Volume.borrow_block(self, download: [u8], held: [ByteRange], block: u32) -> Block {
  from download
  require (Int(block) + 1) * @header.block_size <= download.size
  claim result.bytes().size == @header.block_size
  claim every title: Title {
    if @holds_block_of(title, held, block) and title.is_held(download, held) {
      result.bytes() == title.block(block)
    }
  }

  offset = @offset_of(block)
  proof titles.held_bytes_are_right(held, offset, offset + @header.block_size)
  :borrowed(download[offset..offset + @header.block_size])
}

fn Volume.fetch_block<E>(
  self,
  held: [ByteRange],
  block: u32,
  fetch: fn(Size, edit [u8]) fails E,
) -> Block fails E {
  from constants
  claim if succeeds { result.bytes().size == @header.block_size }
  claim every title: Title {
    every download: List<u8> {
      if @holds_block_of(title, held, block)
          and title.is_held(download, held)
          and is_fetched_from(download) {
        succeeds and result.bytes() == title.block(block)
      }
    }
  }

  offset = @offset_of(block)
  proof titles.held_bytes_are_right(held, offset, offset + @header.block_size)
  var bytes = List.filled(@header.block_size, u8(0))
  call_fetch(offset, edit bytes, fetch)
  :fetched(bytes)
}

fn Volume.offset_of(self, block: u32) -> Size { block * @header.block_size }

// Records what's held now, and remembers if that has a gap. This reuses the list, so that catching
// up with a prefix needn't allocate.
fn Volume.record_held(edit self, held: [ByteRange]) {
  proved require are_apart(held)
  claim @has_had_gap == (old @has_had_gap or ranges.has_gap(held))

  @held.clear()
  @held.extend(held)
  if ranges.has_gap(held) { @has_had_gap = true }
}

pub fn Volume.block_size(self) -> Size { @header.block_size }

// The size of the whole volume, in bytes.
pub fn Volume.size(self) -> Int { @header.block_count * @header.block_size }

// How much of the volume is mounted, which is a whole number of blocks.
pub fn Volume.bytes_in(self) -> Int {
  var count = 0
  for done, range in @held {
    invariant 0 <= count <= @next_index
      and count * @header.block_size <= (@held.get(done - 1)?.end else 0)

    (first, end) = @blocks_in(range)
    count += max(end - first, 0)
  }

  count * @header.block_size
}

pub fn Volume.is_complete(self) -> Bool { @end_of_run(0) == @header.block_count }

// Returns what `Layout.starting_delay` does. It's known before any folder is listed, which is
// usually from the first block.
pub fn Volume.starting_delay(self, speed: Rate) -> Duration? fails ReadError {
  claim never panics
  claim terminates

  corners = @corners else fail :not_ready
  (try timing.shortest_delay(corners, speed)) * 1us
}

// Returns the first and the end of the blocks that are wholly within a range. There may be none.
fn Volume.whole_blocks_in(self, range: ByteRange) -> (Size, Size) {
  end = min(range.end / @header.block_size, Int(@header.block_count))
  (range.start.ceil_div(@header.block_size), end)
}

// The same, for those of them that are in.
fn Volume.blocks_in(self, range: ByteRange) -> (Size, Size) {
  (first, end) = @whole_blocks_in(range)
  (first, min(end, @next_index))
}

// Returns the first unread index block, if there is one and all of it is held.
fn Volume.next_index_in(self, held: [ByteRange]) -> u32? {
  proved require are_apart(held)
  claim (result is not none)
    == (@next_index < @header.block_count and @has_block(held, @next_index))
  claim if result is some(block) { block == @next_index }

  if @next_index >= @header.block_count { return none }

  offset = @next_index * @header.block_size
  if ranges.reach(held, offset) - offset >= @header.block_size { u32(@next_index) } else { none }
}

// Returns the first block that isn't in, from `block` on.
fn Volume.end_of_run(self, block: u32) -> Size {
  claim result >= block and not @is_in(result)
  claim every each in Int(block)..result { @is_in(each) }

  end = ranges.reach(@held, block * @header.block_size) / @header.block_size
  max(min(end, @next_index), Int(block))
}
