import codec
import crc

import ../tests/downloads { fetch_from }
import ./catalog { File }

const long_name = "n".repeat(99)

fn sample_bytes(size: Size) -> List<u8> { List.filled_by(size, i => u8.wrap(i * 7 + size)) }

// In blocks of 64 bytes, this is an index, two blocks of a, two indexes, and z's one file.
fn sample() -> List<u8> {
  files = [
    File { path: "a", size: 100, first_needed: 0s, rate: none },
    File { path: "z/{long_name}", size: 10, first_needed: 1us, rate: none },
  ]

  layout.plan(files, [], 64).write([sample_bytes(100), sample_bytes(10)])
}

test "nothing mounts until the header is in" {
  expect mount(sample()[..each(0, 19)]) fails :not_ready

  volume = mount(sample()[..each(20, 63)])
  expect volume.size() == 6 * 64 and volume.block_size() == 64 and volume.bytes_in() == 0
  expect volume.list("") fails :not_ready
  expect volume.starting_delay(512) fails :not_ready
}

test "a volume that was written in version 1 is refused" {
  index = try codec.from_hex(
    "415252560100000040000000020000001bc2505a0c0001000380010007000161"
      + "01050000000000007922d7fc00000000000000000000000000000000cfaf3f0b"
  )

  expect mount(concat([index, "hello", [u8(0); 59]])) fails :unknown_version(1)
  expect "{ReadError.unknown_version(1)}"
    == "the volume is in version 1 of the format, not version 2"
}

test "the first block lists the root" {
  volume = mount(sample()[..64])
  status = FileStatus {
    size: 100,
    first_needed: 0s,
    rate: none,
    ready: ByteRange { start: 0, end: 0 },
  }

  expect volume.list("")
    == [Entry { name: "a", kind: :file(status) }, Entry { name: "z", kind: :folder }]
  expect volume.stat("a") == :file(status)
  expect volume.stat("") == :folder and volume.stat("z") == :folder
}

test "only whole blocks are ready" {
  bytes = sample()
  var volume = mount(bytes[..64])
  for (size, ready) in [(127, 0), (128, 64), (191, 64), (192, 100), (384, 100)] {
    volume.catch_up(bytes[..size])
    expect volume.ready("a") == ByteRange { start: 0, end: ready }
    expect volume.is_complete() == (size == 384)
  }
}

test "a name isn't called missing until its folder's whole directory is in" {
  bytes = sample()
  var volume = mount(bytes[..4 * 64])
  expect volume.stat("b") fails :missing
  expect volume.list("z") fails :not_ready
  expect volume.stat("z/b") fails :not_ready

  volume.catch_up(bytes[..5 * 64])
  expect volume.stat(each("z/b", "z/x", "z/", "/a", "z/../a")) fails :missing
  expect volume.list("z").map(entry => entry.name) == [long_name]
}

test "a file isn't a folder, and a folder isn't a file" {
  volume = mount(sample())
  expect volume.list("a") fails :not_folder
  expect volume.stat("a/b") fails :not_folder
  expect volume.ready(each("", "z")) fails :is_folder
}

test "bytes after the volume's end are ignored" {
  volume = mount(sample() + List.filled(200, u8(0xff)))
  expect volume.is_complete() and volume.bytes_in() == volume.size()
}

test "a damaged index leaves what's before it, and can be downloaded again" {
  bytes = sample()
  var damaged = copy bytes, volume = mount(bytes[..64])
  damaged[4 * 64 + 9] ^= 1
  expect volume.catch_up(damaged) fails :damaged(256)
  expect volume.bytes_in() == 256 and volume.ready("a").end == 100

  volume.catch_up(bytes[..128])
  expect volume.ready("a").end == 64

  volume.catch_up(bytes)
  expect volume.ready("z/{long_name}").end == 10
}

test "catching up fetches the header, the latest index that was read, and each new one" {
  bytes = sample()
  var volume = mount(bytes[..64])
  for size in 64..=bytes.size {
    var fetches = List<(Int, Int)>()
    volume.catch_up_with(size, (at, edit into) => {
      fetches.push((at, into.size))
      fetch_from(bytes[..size], at, edit into)
    })

    offsets: List<Int> = match size {
      0..256 => [0]
      256 => [0, 192]
      257..320 => [192]
      320 => [192, 256]
      else => [256]
    }

    expect fetches == [(0, 20)] + offsets.map(at => (at, 64))
  }
}

test "every range of a file reads back" {
  bytes = sample()
  volume = mount(bytes)
  for at in 0..=100 {
    for end in at..=100 {
      expect volume.read(bytes, "a", at, end - at) == sample_bytes(100)[at..end]
    }
  }
}

test "a read is all or nothing" {
  bytes = sample()
  volume = mount(bytes[..128])
  expect volume.read(bytes, "a", 60, 4) == sample_bytes(100)[60..64]
  expect volume.read(bytes, "a", 60, 5) fails :not_ready
  expect volume.read(bytes, "a", 60, 41) fails :past_end
  expect volume.read(bytes, "a", 101, 0) fails :past_end
  expect volume.read(bytes, "a", 100, 0) == []
  expect volume.read(bytes, "z", 0, 0) fails :is_folder
  expect volume.read(bytes[..127], "a", 0, 1) fails :not_ready
}

test "a damaged data block is named, and its neighbors still read" {
  var bytes = sample()
  bytes[each(128..192)] ^= 0x80
  volume = mount(bytes)
  expect volume.read(bytes, "a", 0, 65) fails :damaged(128)
  expect volume.read(bytes, "a", 0, 64) == sample_bytes(100)[..64]
}

test "neighboring blocks are fetched together" {
  file = File { path: "a", size: 5 * 64, first_needed: 0s, rate: none }
  bytes = layout.plan([file], [], 64).write([sample_bytes(file.size)])
  var fetches = List<(Int, Int)>()
  got = mount(bytes).read_with("a", 1, 300, (at, edit into) => {
    fetches.push((at, into.size))
    fetch_from(bytes, at, edit into)
  })

  // The first index maps two blocks, and the second comes between those and the last three.
  expect fetches == [(64, 2 * 64), (4 * 64, 3 * 64)]
  expect got == sample_bytes(file.size)[1..301]
}

// Returns a volume's first block with a possible curve, and then whatever it's given.
fn forged(block_count: u32, directories: [u8], mapped_files: [u32]) -> List<u8> {
  sealed(block_count, concat([[2, 64, 0], directories]), mapped_files)
}

// Returns a volume's first block with the right checksums, whatever it holds.
fn sealed(block_count: u32, records: [u8], mapped_files: [u32]) -> List<u8> {
  var block = List.filled(256, u8(0))
  checksum = blocks.write_header(edit block, Header { block_size: 256, block_count })
  map = mapped_files.map(file => MapEntry { file, checksum: 0 })
  _ = blocks.write_index(edit block[blocks.header_size..], Index { records, map }, checksum)
  block
}

// Returns the record of a folder that has one entry.
fn record_of(folder: Size, kind: directory.Kind) -> List<u8> {
  var record = List<u8>()
  entries: List<directory.Entry> = [directory.Entry { name: "a", kind }]
  cursor.put_length_prefixed(edit record, directory.encode(Directory { folder, entries }))
  record
}

const one_block_file = directory.Kind.file(Track { size: 256, first_needed: 0, rate: none })

test "a map can't name an unknown file, or run past its file or the volume" {
  root = record_of(0, one_block_file)
  expect mount(forged(2, root, [0])) succeeds
  expect mount(forged(9, root, [1])) fails :malformed(0)
  expect mount(forged(9, root, [0, 0])) fails :malformed(0)
  expect mount(forged(1, root, [0])) fails :malformed(0)
}

test "a directory has to be of a folder that's been named and not yet listed" {
  root = record_of(0, :folder)
  expect mount(forged(9, root + record_of(1, :folder), [])) succeeds
  expect mount(forged(9, root + record_of(each(0, 2), :folder), [])) fails :malformed(0)
}

test "a record has to have a possible size and contents" {
  expect mount(sealed(9, [1, 64], [])) fails :malformed(0)
  expect mount(forged(9, [2, 0, 0], [])) fails :malformed(0)
  expect mount(forged(9, [u8(0xff); 11], [])) fails :malformed(0)
}

test "a volume can't end with a folder, a file or a record unfinished" {
  expect mount(forged(1, [1, 0], [])) succeeds
  expect mount(forged(1, record_of(0, :folder), [])) fails :malformed(0)
  expect mount(forged(1, record_of(0, one_block_file), [])) fails :malformed(0)
  expect mount(forged(1, [1, 0, 5], [])) fails :malformed(0)
}

test "a malformed index stays refused" {
  bad = forged(9, record_of(0, one_block_file), [1])
  var volume = mount(bad[..20])
  expect volume.catch_up(bad) fails :malformed(0)
  expect volume.catch_up(sealed(9, [], [0])) fails :malformed(0)
}

test "there's nothing to download past a malformed index" {
  bad = forged(9, record_of(0, one_block_file), [1])
  var volume = mount(bad[..20])
  expect volume.catch_up(bad) fails :malformed(0)
  volume.catch_up(bad[..20])
  expect volume.to_download(0s) fails :malformed(0)
  expect volume.resuming_delay(0s, 512) fails :malformed(0)
}

test "nor past one whose sizes overrun it, until it's mended" {
  good = forged(2, record_of(0, one_block_file), [0])
  var bad = copy good, volume = mount(good[..20])
  bad.store_le16(20, 300)
  bad.store_le32(252, crc.crc32c(bad.load_le32(16), bad[20..252]))
  expect volume.catch_up(bad) fails :malformed(0)
  expect volume.to_download(0s) fails :malformed(0)
  expect volume.resuming_delay(0s, 512) fails :malformed(0)

  volume.catch_up(good)
  expect volume.to_download(0s) == [ByteRange { start: 256, end: 512 }]
}

test "and if it then arrives damaged, it's listed again" {
  var bad = forged(2, record_of(0, one_block_file), [0]), volume = mount(bad[..20])
  bad.store_le16(20, 300)
  damaged = copy bad
  bad.store_le32(252, crc.crc32c(bad.load_le32(16), bad[20..252]))
  expect volume.catch_up(bad) fails :malformed(0)
  expect volume.catch_up(damaged) fails :damaged(0)
  expect volume.to_download(0s) == [ByteRange { start: 0, end: 256 }]
}

test "a file that's said to play past the end of time is still needed" {
  track = Track { size: 256, first_needed: timing.end_of_time, rate: 1 }
  volume = mount(forged(2, record_of(0, :file(track)), [0]))
  expect volume.to_download(each(0s, forever)) == [ByteRange { start: 256, end: 512 }]
}

test "a title that's reissued without its malformed index is called replaced" {
  bad = forged(9, record_of(0, one_block_file), [1])
  var volume = mount(bad[..20])
  expect volume.catch_up(bad) fails :malformed(0)
  expect volume.catch_up(forged(9, record_of(0, one_block_file), [0])) fails :replaced
}

test "a title that's reissued in an unknown version is refused as that" {
  var volume = mount(sample()), header = copy sample()[..20]
  header.store_le32(4, 3)
  header.store_le32(16, crc.crc32c(0, header[..16]))
  expect volume.catch_up(header) fails :unknown_version(3)
}

test "a file that's said to be huge takes no memory" {
  bytes = forged(9, record_of(0, :file(Track { size: 1 << 48, first_needed: 0, rate: none })), [0])
  expect mount(bytes).read(bytes, "a", 0, 1 << 48) fails :not_ready
}

test "a wait that's too long to state is none" {
  // This is 150 GB, which takes 38,000 years at one bit per second.
  count = 2_300_000
  file = MappedFile {
    track: Track { size: count * 65_536, first_needed: 0, rate: none },
    places: List.filled_by(count, n => Place { block: u32(n + 1), checksum: 0 }),
  }

  var header = [u8(0); blocks.header_size]
  _ = blocks.write_header(edit header, Header { block_size: 65_536, block_count: u32(count + 1) })
  volume = Volume { ..of_header(header), next_index: count + 1, tree: Tree { files: [file] } }
  expect volume.resuming_delay(0s, 1) is none
  expect volume.resuming_delay(0s, 2) == count * 65_536 * 4s
}
