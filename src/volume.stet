// Mounts the part of a volume that has arrived. A Volume keeps the directories and maps, and the
// caller keeps the bytes.

part lookup, reading, reading_rules, volume_rules

// `must not panic` would cover a caller's `fetch` too, and refuse their program unless they proved
// it. So the calls that take a prefix in memory claim that for themselves.
must only panic explicitly

import cursor { Cursor }

import ./blocks { BlockSize, Header, Index, MapEntry, block_at }
import ./curve
import ./directory { Directory }
import ./layout { padded }
import ./outline { Child, Node, Outline, exists }
import ./packing
import ./read_error { ReadError }
import ./timing { Demand, Rate, Track }
import ./title as titles { Title }

pub type Volume {
  header: Header,
  blocks_in: Size = 0,
  next_index: Size = 0,           // The first index block that hasn't been read.
  checksum: u32,                  // The one that the next index's continues.
  unread_records: List<u8> = [],  // The start of a record whose end hasn't arrived.
  corners: List<Demand>? = none,  // The delay curve, once it has arrived.
  tree: Tree = Tree {},

  // A malformed index may have been added in part, so it mustn't be tried again.
  is_malformed: Bool = false,
  progress: ProofOnly<Progress> = proof_only(Progress { indexes: 0, records: 0 }),
}
  claim @blocks_in <= @header.block_count

// How many index blocks and whole records have been read.
spec data Progress { indexes: Int, records: Int }

// Folders and files are at their numbers. A folder is none until its directory arrives.
type Tree { folders: List<List<Child>?> = [none], files: List<MappedFile> = [] }
  claim @folders.size > 0
  claim every folder in @folders {
    if folder is some(children) {
      outline.is_sorted(children)
        and every child in children { exists(child.node, @folders.size, @files.size) }
    }
  }

spec fn Tree.outline(self) -> Outline {
  Outline { folders: @folders, tracks: @files.map(file => file.track) }
}

// `places` has the file's blocks that have been mapped, in order. The last few may not be in yet.
type MappedFile { track: Track, places: List<Place> = [] }
type Place { block: u32, checksum: u32 }

pub fn mount(prefix: [u8]) -> Volume fails ReadError {
  claim if succeeds { result.has_just(prefix.size) }
  claim every title: Title {
    if title.is_written() and prefix.size >= 20 and title.bytes.starts_with(prefix) {
      succeeds and result.follows(title)
    }
  }

  var bytes = [u8(0); blocks.header_size]
  bytes.copy_from(prefix.slice(0, blocks.header_size) else fail :not_ready)
  var volume = of_header(bytes)
  volume.catch_up(prefix)
  volume
}

pub fn mount_with<E>(size: Size, fetch: fn(Size, edit [u8]) fails E) -> Volume fails E | ReadError {
  claim if succeeds { result.has_just(size) }
  claim every title: Title {
    every prefix: List<u8> {
      if title.is_written()
          and size >= 20
          and prefix.size == size
          and title.bytes.starts_with(prefix)
          and is_fetched_from(prefix) {
        succeeds and result.follows(title)
      }
    }
  }

  if size < blocks.header_size { fail ReadError.not_ready }

  var bytes = [u8(0); blocks.header_size]
  call_fetch(0, edit bytes, fetch)
  var volume = of_header(bytes)
  volume.catch_up_with(size, fetch)
  volume
}

fn of_header(bytes: [u8; blocks.header_size]) -> Volume fails ReadError {
  claim every title: Title {
    if title.is_written() and title.bytes.starts_with(bytes) { succeeds and result.follows(title) }
  }

  proof titles.starts_with_header()
  (header, checksum) = blocks.read_header(bytes)
  Volume { header, checksum }
}

// `fetch` is only called here, so that claims can name its calls.
fn call_fetch<E>(at: Size, edit into: [u8], fetch: fn(Size, edit [u8]) fails E) fails E {
  fetch(at, edit into)
}

// Takes in what has arrived since the last call. `prefix` is all that has arrived so far.
pub fn Volume.catch_up(edit self, prefix: [u8]) fails ReadError {
  claim never panics
  claim terminates
  claim if succeeds { @has_just(prefix.size) }
  claim every title: Title {
    if (old self).follows(title) and title.bytes.starts_with(prefix) {
      succeeds and @follows(title)
    }
  }

  whole_blocks = @whole_blocks_in(prefix.size)
  while @next_index < whole_blocks {
    invariant every title: Title {
      if (old self).follows(title) and title.bytes.starts_with(prefix) { @follows(title) }
    }

    offset = @reach_next_index()
    @read_next_index(prefix[offset..offset + @header.block_size])
  }

  @blocks_in = whole_blocks
}

// The same, for a prefix of `size` bytes that's kept elsewhere. Only new index blocks are fetched.
//
// If it fails at a block, all that's before that block stays readable. A smaller size than last
// time is allowed, for a download that was cut back to mend some damage.
pub fn Volume.catch_up_with<E>(edit self, size: Size, fetch: fn(Size, edit [u8]) fails E)
    fails E | ReadError {
  claim if succeeds { @bytes_in() == min(size - size % @block_size(), @size()) }
  claim if succeeds { @has_just(size) }
  claim every title: Title {
    every prefix: List<u8> {
      if (old self).follows(title)
          and prefix.size == size
          and title.bytes.starts_with(prefix)
          and is_fetched_from(prefix) {
        succeeds and @follows(title)
      }
    }
  }

  whole_blocks = @whole_blocks_in(size)
  while @next_index < whole_blocks {
    invariant every title: Title {
      every prefix: List<u8> {
        if (old self).follows(title)
            and prefix.size == size
            and title.bytes.starts_with(prefix)
            and is_fetched_from(prefix) {
          @follows(title)
        }
      }
    }

    offset = @reach_next_index()
    var block = List.filled(@header.block_size, u8(0))
    call_fetch(offset, edit block, fetch)
    @read_next_index(block)
  }

  @blocks_in = whole_blocks
}

pub fn Volume.block_size(self) -> Size { @header.block_size }

// The size of the whole volume, in bytes.
pub fn Volume.size(self) -> Int { @header.block_count * @header.block_size }

// How much of the volume is mounted, which is a whole number of blocks.
pub fn Volume.bytes_in(self) -> Int { @blocks_in * @header.block_size }

pub fn Volume.is_complete(self) -> Bool { @blocks_in == @header.block_count }

// Returns what `Layout.starting_delay` does. It's known before any folder is listed, which is
// usually from the first block.
pub fn Volume.starting_delay(self, speed: Rate) -> Duration? fails ReadError {
  claim never panics
  claim terminates

  corners = @corners else fail :not_ready
  (try timing.shortest_delay(corners, speed)) * 1us
}

fn Volume.whole_blocks_in(self, size: Size) -> Size {
  min(size / @header.block_size, Int(@header.block_count))
}

// Mounts all that's before the next index block, and returns where that starts.
fn Volume.reach_next_index(edit self) -> Size fails ReadError {
  require @next_index < @header.block_count

  @blocks_in = @next_index
  offset = @next_index * @header.block_size
  if @is_malformed { fail :malformed(offset) }
  offset
}

fn Volume.read_next_index(edit self, block: [u8]) fails ReadError {
  require @next_index < @header.block_count and block.size == @header.block_size
  claim @header == old @header
  claim if succeeds { @next_index > old @next_index }
  claim every title: Title {
    if (old self).follows(title) and block == title.block(old @next_index) {
      succeeds and @follows(title)
    }
  }

  proof titles.has_index(@progress.indexes)
  offset = @next_index * @header.block_size
  (index, checksum) = blocks.read_index(block[blocks.index_start(@next_index)..], @checksum, offset)
  if not @add_index(index) {
    @is_malformed = true
    fail ReadError.malformed(offset)
  }

  @checksum = checksum
  @next_index += 1 + index.map.size
  @progress = proof_only(Progress { ..@progress, indexes: @progress.indexes + 1 })
}

// This and the other functions that add to a volume return false if the format's rules are broken.
fn Volume.add_index(edit self, index: Index) -> Bool {
  claim if result { @next_index + 1 + index.map.size <= @header.block_count }
  claim @progress.indexes == old @progress.indexes
  claim every title: Title {
    if (old self).follows(title) and (old self).is_next_index(index, title) {
      result
        and @has_received(title, title.layout.packing.records_before(@progress.indexes + 1))
        and has_places(@tree.files, title, @next_index + 1 + index.map.size)
    }
  }

  first_data_block = @next_index + 1
  end = first_data_block + index.map.size
  proof next_index_fits(self, index)
  if end > @header.block_count or not @add_records(index.records) { return false }

  prove every title: Title {
    if (old self).follows(title) and (old self).is_next_index(index, title) {
      @tree.is_next_map(index.map, title, first_data_block)
    }
  } by {
    map_can_follow(old self, self, index, title)
  }

  if not @tree.add_places(index.map, first_data_block, @header.block_size) { return false }
  if end < @header.block_count { return true }

  prove every title: Title {
    if @has_received(title, title.layout.catalog.records.size)
        and has_places(@tree.files, title, title.layout.packing.owners.size) {
      @unread_records.is_empty() and @tree.is_whole(title.layout.block_size)
    }
  } by {
    ends_whole(self, title)
  }

  // If anything is missing after the last index, a player would wait for it forever.
  @unread_records.is_empty() and @tree.is_whole(@header.block_size)
}

fn Volume.add_records(edit self, piece: [u8]) -> Bool {
  claim has_same_places(old @tree.files, @tree.files) and @progress.indexes == old @progress.indexes
  claim every title: Title {
    if (old self).is_next_piece(piece, title) {
      result and @has_received(title, (old self).received(title) + piece.size)
    }
  }

  var unread = replace(edit @unread_records, [])
  unread.extend(piece)
  var input = cursor.new(unread)
  loop {
    decreases input.remaining()
    invariant has_same_places(old @tree.files, @tree.files)
      and @progress.indexes == old @progress.indexes
    invariant unread.ends_with(input.rest)
    invariant every title: Title {
      if (old self).is_next_piece(piece, title) {
        @has_read_records(title)
          and title.is_unread(
            input.rest,
            @progress.records,
            (old self).received(title) + piece.size,
          )
      }
    }

    proof titles.next_record_comes_first(input.rest, @progress.records)
    record = (next_record(edit input) catch _ { return false }) else break
    if not @add_record(record) { return false }
  }

  unread.remove_range(0, unread.size - input.remaining())
  @unread_records = unread
  true
}

// Returns none if the record's end hasn't arrived.
fn next_record(edit input: Cursor) -> [u8]? fails cursor.Error {
  from input
  claim if (old input.rest).is_empty() { succeeds and result is none }
  claim if succeeds {
    if result is none {
      input.rest == old input.rest
    } else {
      input.remaining() < old input.remaining() and (old input.rest).ends_with(input.rest)
    }
  }

  claim every record: List<u8> {
    whole = outline.with_size(record)
    if (old input.rest).starts_with(whole) {
      succeeds and result == record and old input.rest == whole + input.rest
    } else if whole.starts_with(old input.rest) {
      succeeds and result is none
    } else {
      true
    }
  }

  input.length_prefixed() catch e {
    if e.kind is :truncated { none } else { fail e }
  }
}

fn Volume.add_record(edit self, record: [u8]) -> Bool {
  claim has_same_places(old @tree.files, @tree.files)
  claim @progress == Progress { ..old @progress, records: old @progress.records + 1 }
  claim every title: Title {
    if (old self).has_read_records(title)
        and old @progress.records < title.layout.catalog.stages.size
        and record == title.record(old @progress.records) {
      result and @has_read_records(title)
    }
  }

  @progress = proof_only(Progress { ..@progress, records: @progress.records + 1 })
  if @corners is none {
    @corners = curve.decode(record) else return false
    return true
  }

  added = directory.decode(record) else return false
  is_added = @tree.add_directory(added)
  prove every expected: Outline {
    if outline.adds((old @tree).outline(), added, expected) {
      is_added and @tree.outline() == expected
    }
  } by {
    outline.adds_one_way((old @tree).outline(), added, @tree.outline(), expected)
  }

  is_added
}

fn Tree.add_directory(edit self, added: Directory) -> Bool {
  proved require added.is_valid()
  claim result == (added.folder < old @folders.size and (old @folders)[added.folder] is none)
  claim if result { outline.adds((old self).outline(), added, @outline()) }
  claim has_same_places(old @files, @files)

  // Each folder is named once and then listed once, so the tree can't have a cycle.
  if added.folder >= @folders.size or @folders[added.folder] is not none { return false }

  var children = List<Child>()
  for done, entry in added.entries {
    invariant outline.are_numbered(
      children,
      added.entries[..done],
      old @folders.size,
      old @files.size,
    )
    invariant every child in children { exists(child.node, @folders.size, @files.size) }
    invariant @folders.size == old @folders.size + outline.folders_in(added.entries[..done])
    invariant every number, listing in @folders { listing == (old self).outline().listing(number) }
    invariant @files.map(file => file.track)
      == (old self).outline().tracks + outline.tracks_in(added.entries[..done])
    invariant has_same_places(old @files, @files)

    match entry.kind {
      :folder => {
        children.push(Child { name: entry.name, node: :folder(@folders.size) })
        @folders.push(none)
      }
      :file(track) => {
        children.push(Child { name: entry.name, node: :file(@files.size) })
        @files.push(MappedFile { track })
      }
    }
  }

  @folders[added.folder] = children
  true
}

spec fn has_same_places(before: [MappedFile], after: [MappedFile]) -> Bool {
  before.size <= after.size and every number, file in after {
    if number < before.size { file.places == before[number].places } else { file.places.is_empty() }
  }
}

fn Tree.add_places(edit self, map: [MapEntry], first: Size, block_size: BlockSize) -> Bool {
  require first + map.size <= u32.max_value()
  claim @outline() == (old self).outline()
  claim every title: Title {
    if block_size == title.layout.block_size and (old self).is_next_map(map, title, first) {
      result and has_places(@files, title, first + map.size)
    }
  }

  for i, entry in map {
    invariant @outline() == (old self).outline()
    invariant every title: Title {
      if block_size == title.layout.block_size and (old self).is_next_map(map, title, first) {
        has_places(@files, title, first + i)
      }
    }

    if not @add_place(entry, u32(first + i), block_size) { return false }
  }

  true
}

fn Tree.add_place(edit self, entry: MapEntry, block: u32, block_size: BlockSize) -> Bool {
  claim @outline() == (old self).outline()
  claim every title: Title {
    if block_size == title.layout.block_size
        and has_places(old @files, title, block)
        and is_entry(entry, (old self).outline().tracks, title, block) {
      result and has_places(@files, title, block + 1)
    }
  }

  proof titles.counts_block(block)
  edit file = @files.get(entry.file) else return false
  if file.is_fully_mapped(block_size) { return false }

  file.places.push(Place { block, checksum: entry.checksum })
  true
}

fn Tree.is_whole(self, block_size: BlockSize) -> Bool {
  @folders.all(folder => folder is not none)
    and @files.all(file => file.is_fully_mapped(block_size))
}

fn MappedFile.is_fully_mapped(self, block_size: BlockSize) -> Bool {
  i128(@places.size) * block_size >= @track.size
}
