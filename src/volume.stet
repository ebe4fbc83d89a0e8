// What a reader knows of a volume that's arriving. A Volume keeps the directories and maps, and the
// caller keeps the bytes. Each job that's done with one is in a part of its own.

part mounting, catching_up, comparing, rechecking, indexing, lookup, reading, resuming
part block_math, fetching
part reading_rules, resuming_rules, volume_rules

// `must not panic` would cover a caller's `fetch` too, and refuse their program unless they proved
// it. So the calls that take a download in memory claim that for themselves.
must only panic explicitly

import cursor { Cursor }

import ./blocks { BlockSize, Header, Index, MapEntry, block_at }
import ./curve
import ./directory { Directory }
import ./layout { padded }
import ./outline { Child, Node, Outline, exists }
import ./packing
import ./ranges { ByteRange, are_apart, covers, spans }
import ./read_error { ReadError }
import ./timing { Demand, Micros, Rate, Track }
import ./title as titles { Title }

pub type Volume {
  header: Header,
  header_bytes: HeaderBytes,
  held: List<ByteRange> = [],      // What the caller holds. Only what's before `next_index` is in.
  next_index: Size = 0,            // The first index block that hasn't been read.
  checksum: u32,                   // The one that the next index's continues.
  indexes: List<IndexBlock> = [],  // Each index block that has been read, in order.
  unread_records: List<u8> = [],   // The start of a record whose end hasn't arrived.
  corners: List<Demand>? = none,   // The delay curve, once it has arrived.
  fault: Fault? = none,            // Why the next index was refused as malformed, if it was.
  tree: Tree = Tree {},

  // Whether `held` has ever had a gap. Until then, catching up with a prefix rechecks nothing.
  has_had_gap: Bool = false,
  progress: ProofOnly<Progress> = proof_only(Progress { records: 0 }),
}
  claim @next_index <= @header.block_count and are_apart(@held)
  claim blocks.spells_header(@header_bytes, @header)
  claim @tree.is_within(@header.block_count)

// How an index block that passes its checksum can be malformed.
type Fault =
  | overrun      // Its sizes overran it at the last try. That added nothing, so it may be mended.
  | broken_rule  // It may have been added in part, so it mustn't be tried again.

// An index block that has been read, and the CRC that it ended with.
type IndexBlock { block: u32, crc: u32 }

// How many whole records have been read.
spec data Progress { records: Int }

// Folders and files are at their numbers. A folder is none until its directory arrives.
type Tree { folders: List<List<Child>?> = [none], files: List<MappedFile> = [] }
  claim @folders.size > 0
  claim every folder in @folders {
    if folder is some(children) {
      outline.is_sorted(children)
        and every child in children { exists(child.node, @folders.size, @files.size) }
    }
  }

spec fn Tree.outline(self) -> Outline {
  Outline { folders: @folders, tracks: @files.map(file => file.track) }
}

spec fn Tree.is_within(self, block_count: Int) -> Bool {
  opaque

  every file in @files {
    every place in file.places { place.block < block_count }
  }
}

// `places` has the file's blocks that have been mapped, in order, whether or not they're in.
type MappedFile { track: Track, places: List<Place> = [] }

// Where a data block is, and the start of its SHA-256.
type Place { block: u32, checksum: u32 }

pub fn Volume.block_size(self) -> Size { @header.block_size }

// The size of the whole volume, in bytes.
pub fn Volume.size(self) -> Int { @header.block_count * @header.block_size }

// How much of the volume is mounted, which is a whole number of blocks.
pub fn Volume.bytes_in(self) -> Int {
  var count = 0
  for done, range in @held {
    invariant 0 <= count <= @next_index
      and count * @header.block_size <= (@held.get(done - 1)?.end else 0)

    (first, end) = @blocks_in(range)
    count += max(end - first, 0)
  }

  count * @header.block_size
}

pub fn Volume.is_complete(self) -> Bool { @end_of_run(0) == @header.block_count }

// Returns what `Layout.starting_delay` does. It's known before any folder is listed, which is
// usually from the first block.
pub fn Volume.starting_delay(self, speed: Rate) -> Duration? fails ReadError {
  claim never panics
  claim terminates

  corners = @corners else fail :not_ready
  (try timing.shortest_delay(corners, speed)) * 1us
}
