// The header, and the index blocks that carry records and maps. FORMAT.md describes their bytes.

must not panic

import crc
import sha256

import ./read_error { ReadError }

// The smallest has room for the header and a short map. The largest has sizes that fit in 16 bits.
pub type BlockSize = Int where 64 <= it <= 65_536

pub const header_size = 20
pub const map_entry_size = 8

// This bounds what a writer has to hold while it works out a map's checksums.
pub const max_map_entries = 512

const magic = "ARRV"
const version = 2

// An index starts with two 16-bit sizes, and ends with a checksum.
const sizes_size = 4
const checksum_size = 4

pub data Header { block_size: BlockSize, block_count: u32 }

// Returns where a block's index starts, since the first block has the header too.
pub fn index_start(block: Size) -> Size {
  if block == 0 { header_size } else { 0 }
}

// Returns how many bytes of records and map entries an index block holds.
pub fn index_room(block: Size, block_size: BlockSize) -> Size {
  block_size - index_start(block) - sizes_size - checksum_size
}

pub spec fn blocks_between(bytes: [u8], block_size: Int, first: Int, end: Int) -> [u8] {
  if 0 <= first * block_size <= end * block_size <= bytes.size {
    bytes[first * block_size..end * block_size]
  } else {
    []
  }
}

pub spec fn block_at(bytes: [u8], block_size: Int, block: Int) -> [u8] {
  blocks_between(bytes, block_size, block, block + 1)
}

pub proof fn block_of_run(bytes: [u8], block_size: Int, first: Int, end: Int, block: Int) {
  require block_size > 0 and 0 <= first <= block < end and end * block_size <= bytes.size
  claim block_at(blocks_between(bytes, block_size, first, end), block_size, block - first)
    == block_at(bytes, block_size, block)
  claim block_at(bytes, block_size, block).size == block_size
}

pub spec fn data_checksum_of(block: [u8]) -> u32 { sha256.sha256_of(block).load_le32(0) }

// A CRC won't do here, since all blocks that end with their own CRC would share a checksum.
pub fn data_checksum(block: [u8]) -> u32 {
  claim result == data_checksum_of(block)

  sha256.sha256(block).load_le32(0)
}

pub spec fn spells_header(bytes: [u8], header: Header) -> Bool {
  bytes.size == 20
    and bytes[..4] == "ARRV".bytes
    and bytes.load_le32(4) == 2
    and bytes.load_le32(8) == header.block_size
    and bytes.load_le32(12) == header.block_count
    and bytes.load_le32(16) == crc.crc32c_of(0, bytes[..16])
}

// Returns the header's checksum, which the first index's continues.
pub fn write_header(edit block: [u8], header: Header) -> u32 {
  require block.size >= header_size
  claim spells_header(block[..header_size], header) and result == block.load_le32(16)

  block[..4].copy_from(magic)
  block.store_le32(4, version)
  block.store_le32(8, u32(header.block_size))
  block.store_le32(12, header.block_count)
  checksum = crc.crc32c(0, block[..16])
  block.store_le32(16, checksum)
  checksum
}

// Returns the header and its checksum.
pub fn read_header(bytes: [u8; header_size]) -> (Header, u32) fails ReadError {
  claim if succeeds {
    spells_header(bytes, result.0) and result.1 == bytes.load_le32(16)
  }

  claim every header: Header {
    if spells_header(bytes, header) and header.block_count > 0 { succeeds }
  }

  if not bytes.starts_with(magic) { fail :not_a_volume }

  checksum = bytes.load_le32(16)
  if crc.crc32c(0, bytes[..16]) != checksum { fail :damaged(0) }
  if bytes.load_le32(4) != version { fail :unknown_version(bytes.load_le32(4)) }

  block_size = BlockSize.of(bytes.load_le32(8)) else fail :malformed(0)
  block_count = bytes.load_le32(12)
  if block_count == 0 { fail :malformed(0) }
  (Header { block_size, block_count }, checksum)
}

// Says which file a data block is the next block of.
pub data MapEntry { file: u32, checksum: u32 }

// `records` is the next piece of the volume's records, and `map` has an entry for each of the data
// blocks that follow the index block.
pub data Index { records: [u8], map: List<MapEntry> }

// Whether `space` holds these records and this map, and ends with a checksum of all the rest.
pub spec fn spells_index(space: [u8], records: [u8], map: [MapEntry], previous: u32) -> Bool {
  opaque

  map_start = 4 + records.size
  map_start + 8 * map.size + 4 <= space.size <= 65_536
    and space.load_le16(0) == records.size
    and space.load_le16(2) == map.size
    and space[4..map_start] == records
    and (every i, entry in map { has_entry(space, map_start + 8 * i, entry) })
    and space.load_le32(space.size - 4) == crc.crc32c_of(previous, space[..space.size - 4])
}

spec fn has_entry(space: [u8], at: Int, entry: MapEntry) -> Bool {
  0 <= at
    and at + 8 <= space.size <= 65_536
    and space.load_le32(at) == entry.file
    and space.load_le32(at + 4) == entry.checksum
}

// The checksum that a header or an index ends with.
pub spec fn final_checksum(bytes: [u8]) -> u32 {
  if 4 <= bytes.size <= 65_536 { bytes.load_le32(bytes.size - 4) } else { 0 }
}

// Returns the checksum that an index block ends with, whether or not it's right.
pub fn index_checksum(block: [u8]) -> u32 {
  require block.size >= checksum_size

  block.load_le32(block.size - checksum_size)
}

// Fills `space`, and returns its checksum. That continues `previous`, so an index from another
// volume, or from elsewhere in this one, doesn't pass.
pub fn write_index(edit space: [u8], index: Index, previous: u32) -> u32 {
  require space.size <= 65_536
  require sizes_size + index.records.size + index.map.size * map_entry_size + checksum_size
    <= space.size
  claim spells_index(space, index.records, index.map, previous) and result == final_checksum(space)

  map_start = sizes_size + index.records.size
  end = space.size - checksum_size
  space.fill(0)
  space.store_le16(0, u16(index.records.size))
  space.store_le16(2, u16(index.map.size))
  space[sizes_size..map_start].copy_from(index.records)
  for i, entry in index.map {
    invariant space.load_le16(0) == index.records.size and space.load_le16(2) == index.map.size
    invariant space[sizes_size..map_start] == index.records
    invariant every n in 0..i { has_entry(space, map_start + 8 * n, index.map[n]) }

    space.store_le32(map_start + i * map_entry_size, entry.file)
    space.store_le32(map_start + i * map_entry_size + 4, entry.checksum)
  }

  checksum = crc.crc32c(previous, space[..end])
  space.store_le32(end, checksum)
  checksum
}

// Returns the index and its checksum. `offset` is where its block starts, for a failure to name.
pub fn read_index(space: [u8], previous: u32, offset: Size) -> (Index, u32) fails ReadError {
  require space.size >= sizes_size + checksum_size
  claim never fails :replaced
  claim if succeeds and space.size <= 65_536 {
    spells_index(space, result.0.records, result.0.map, previous)
      and result.1 == final_checksum(space)
  }

  claim every records: List<u8> {
    every map: List<MapEntry> {
      if spells_index(space, records, map, previous) {
        succeeds and result.0.records == records and result.0.map == map
      }
    }
  }

  end = space.size - checksum_size
  checksum = space.load_le32(end)
  if crc.crc32c(previous, space[..end]) != checksum { fail :damaged(offset) }

  map_start = sizes_size + Int(space.load_le16(0))
  entry_count = Int(space.load_le16(2))
  if map_start + entry_count * map_entry_size > end { fail :malformed(offset) }

  var map = List<MapEntry>()
  map.reserve(entry_count)
  for i in 0..entry_count {
    at = map_start + i * map_entry_size
    map.push(MapEntry { file: space.load_le32(at), checksum: space.load_le32(at + 4) })
  }

  (Index { records: space[sizes_size..map_start], map }, checksum)
}
