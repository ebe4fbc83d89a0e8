fn header_bytes(header: Header) -> [u8; header_size] {
  var bytes = [u8(0); header_size]
  _ = write_header(edit bytes, header)
  bytes
}

// Returns a header that has one field changed, and a checksum to match.
fn header_with(at: Size, value: u32) -> [u8; header_size] {
  var bytes = header_bytes(Header { block_size: 64, block_count: 1 })
  bytes.store_le32(at, value)
  bytes.store_le32(16, crc.crc32c(0, bytes[..16]))
  bytes
}

test "a header, worked by hand" {
  bytes = header_bytes(Header { block_size: 4_096, block_count: 258 })
  expect bytes[..16] == ['A', 'R', 'R', 'V', 2, 0, 0, 0, 0, 16, 0, 0, 2, 1, 0, 0]
  expect read_header(bytes) == (Header { block_size: 4_096, block_count: 258 }, bytes.load_le32(16))
}

// FIPS 180-4's example of SHA-256 starts with ba 78 16 bf.
expect data_checksum("abc") == 0xbf16_78ba

test "an impossible header is refused" {
  expect read_header(header_with(0, 0)) fails :not_a_volume
  expect read_header(header_with(4, 3)) fails :unknown_version(3)
  expect read_header(header_with(8, each(0, 63, 65_537))) fails :malformed(0)
  expect read_header(header_with(12, 0)) fails :malformed(0)
}

test "a damaged header is refused" {
  var bytes = header_bytes(Header { block_size: 64, block_count: 1 })
  bytes[each(4..header_size)] ^= 0x10
  expect read_header(bytes) fails :damaged(0)
}

test "an index, worked by hand" {
  index = Index { records: "abc", map: [MapEntry { file: 7, checksum: 0x0403_0201 }] }
  var space = [u8(0xff); 21]
  checksum = write_index(edit space, index, 99)
  expect space[..17] == [3, 0, 1, 0, 'a', 'b', 'c', 7, 0, 0, 0, 1, 2, 3, 4, 0, 0]
  expect space.load_le32(17) == checksum and checksum == crc.crc32c(99, space[..17])
  expect read_index(space, 99, 640) == (index, checksum)

  expect read_index(space, 98, 640) fails :damaged(640)
  space[each(0..21)] ^= 1
  expect read_index(space, 99, 640) fails :damaged(640)
}

test "an index that says it holds more than fits is refused" {
  var space = [u8(0); 16]
  (records_size, entry_count) = each((9, 0), (1, 1), (0, 2))
  space.store_le16(0, u16(records_size))
  space.store_le16(2, u16(entry_count))
  space.store_le32(12, crc.crc32c(0, space[..12]))
  expect read_index(space, 0, 64) fails :malformed(64)
}
