// A block in the wrong place has to be refused, even if the files hold checksums of their own.

import crc
import random
import sha256
import xxh

import arriving { BlockSize }

import ./downloads { read_whole }
import ./titles

// A title of one file, which is needed all at once.
fn notes(contents: List<u8>, block_size: BlockSize) -> List<u8> {
  titles.title_of("notes.db", contents, none, block_size)
}

fn page(value: u8) -> List<u8> {
  var bytes = List.filled(4_092, value)
  bytes.put_le32(crc.crc32c(0, bytes))
  bytes
}

fn database(values: [u8]) -> List<u8> { notes(values.flat_map(page), 4_096) }

fn read_page(download: [u8], number: Size) -> List<u8> {
  arriving.mount(download).read(download, "notes.db", number * 4_096, 4_096)
}

test "pages that end with their own CRC-32C can't be swapped" {
  title = database([1, 2, 3])
  expect title.size == 4 * 4_096

  download = concat([title[..4_096], title[8_192..12_288], title[4_096..8_192], title[12_288..]])
  expect read_page(download, 0) fails :damaged(4_096)
  expect read_page(download, 1) fails :damaged(8_192)
  expect read_page(download, 2) == page(3)
}

test "nor can one be repeated, or come from another edition" {
  (title, edition) = (database([1, 2, 3]), database([1, 9, 3]))
  wrong = each(title[4_096..8_192], edition[8_192..12_288])
  download = concat([title[..8_192], wrong, title[12_288..]])
  expect read_page(download, 0) == page(1)
  expect read_page(download, 1) fails :damaged(8_192)
  expect read_page(download, 2) == page(3)
}

type Checksum = crc32c | crc32 | crc64 | xxh32 | xxh64 | sha256 | short_sha256 | sum | parity

fn checksum_of(kind: Checksum, bytes: [u8]) -> List<u8> {
  match kind {
    :crc32c => concat([crc.crc32c(0, bytes).le_bytes()])
    :crc32 => concat([crc.crc32(0, bytes).le_bytes()])
    :crc64 => concat([crc.crc64(0, bytes).le_bytes()])
    :xxh32 => concat([xxh.xxh32(bytes).le_bytes()])
    :xxh64 => concat([xxh.xxh64(bytes).le_bytes()])
    :sha256 => concat([sha256.sha256(bytes)])
    :short_sha256 => concat([sha256.sha256(bytes)[..4]])
    :sum => [u8.wrap(-bytes.sum(byte => Int(byte)))]
    :parity => {
      var parity = u8(0)
      for byte in bytes { parity ^= byte }
      [parity]
    }
  }
}

// These are small enough to try every pair of blocks, and the first index always maps some data.
type PageSize = Int where 96 <= it <= 128

const page_count = 12

// Random pages, each of which ends with its own checksum.
fn pages(kind: Checksum, size: PageSize, seed: Int) -> List<u8> {
  var rng = random.new(seed), bytes = List<u8>()
  for _ in 0..page_count {
    body = rng.bytes(size - checksum_of(kind, []).size)
    bytes.extend(body + checksum_of(kind, body))
  }

  bytes
}

// Puts each block of both editions in each place of the first. Block 0 is left alone, since it's
// what says which title this is.
fn expect_misplaced_blocks_named(contents: List<u8>, revised: List<u8>, block_size: BlockSize) {
  title = notes(contents, block_size)
  both = title + notes(revised, block_size)
  for start in block_size..title.size by block_size {
    var download = copy title
    for block in both.chunks(block_size) {
      download[start..start + block_size].copy_from(block)
      if download == title {
        expect read_whole(download, "notes.db", contents.size) == contents
      } else {
        expect read_whole(download, "notes.db", contents.size) fails :damaged(offset)
          and offset == start
      }
    }
  }
}

test "a misplaced block is named, whatever checksum the pages have" (
  kind: Checksum,
  size: PageSize,
  seed: u16,
) {
  expect_misplaced_blocks_named(pages(kind, size, seed), pages(kind, size, Int(seed) + 1), size)
}

test "and so it is when the file is a row of volumes" (size: PageSize, seed: u16) {
  var rng = random.new(seed)
  row = List.filled_by(4, _ => notes(rng.bytes(2 * size), size))
  expect_misplaced_blocks_named(row.join([]), row.reversed().join([]), size)
}

test "or a volume that has several index blocks" (size: PageSize, seed: u16) {
  var rng = random.new(seed)
  inner = List.filled_by(2, _ => notes(rng.bytes(page_count * size), size))
  expect_misplaced_blocks_named(inner[0], inner[1], size)
}
