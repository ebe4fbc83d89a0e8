// Runs sizes that are too slow for a plain test: a file of over 4 GiB, and 200,000 files.

import arriving { ByteRange, File }

fn check(is_true: Bool, what: Str) {
  if not is_true { panic("expected that {what}") }
}

// Each block of the big file is its own offset and then zeros. So the volume fits in memory, with
// all but the first 8 bytes of those blocks left out.
fn check_big_file() {
  block_size = 65_536
  file = File { path: "book.flac", size: 5 << 30, first_needed: 0s, rate: 1_411_200 }
  layout = arriving.plan([file], block_size: 65_536)

  zeros = List.filled(block_size - 8, u8(0))
  var kept = List<List<u8>>()
  layout.write_with(
    (_, at, edit into) => {
      into.fill(0)
      for start in 0..into.size by block_size { into.store_le64(start, u64(at + start)) }
    },
    bytes => for block in bytes.chunks(block_size) {
      kept.push(if block[8..] == zeros { copy block[..8] } else { copy block })
    },
  )

  var volume = arriving.mount(kept[0])
  check(volume.starting_delay(1_000_000) == layout.starting_delay(1_000_000), "the delays agree")

  var position = 0
  for block_count in 1..=kept.size {
    volume.catch_up_with(
      block_count * block_size,
      (at, edit into) => restore(kept[..block_count], at, edit into),
    )
    ready = volume.ready(file.path).end
    if ready == position { continue }

    bytes = volume.read_with(
      file.path,
      position,
      ready - position,
      (at, edit into) => restore(kept[..block_count], at, edit into),
    )
    check(bytes.size == block_size and bytes.load_le64(0) == position, "byte {position} is right")
    position = ready
  }

  check(position == file.size and volume.is_complete(), "all of the file was read")
  check_resuming(kept, file)
}

// Resumes the big file at 7 hours, which is past 4 GiB, after its index blocks alone.
fn check_resuming(kept: [List<u8>], file: File) {
  var held: List<ByteRange> = [ByteRange { start: 0, end: 65_536 }]
  var volume = arriving.mount_ranges_with(held, (at, edit into) => restore(kept, at, edit into))
  while (volume.resuming_delay(7h, 1_000_000) catch :not_ready { none }) is none {
    held.extend(volume.to_download(7h))
    volume.catch_up_ranges_with(held, (at, edit into) => restore(kept, at, edit into))
  }

  check(volume.bytes_in() == volume.size() - file.size, "just the index blocks are in")
  check(volume.to_download(7h).size == 2, "the first block and the rest are a range each")
  held.extend(volume.to_download(7h))
  volume.catch_up_ranges_with(held, (at, edit into) => restore(kept, at, edit into))

  start = 7 * 3_600 * 1_411_200 / 8 / 65_536 * 65_536
  ready: List<ByteRange> = [
    ByteRange { start: 0, end: 65_536 },
    ByteRange { start, end: file.size },
  ]
  check(volume.ready_ranges(file.path) == ready, "the first block and the rest are ready")
  bytes = volume.read_with(file.path, start, 8, (at, edit into) => restore(kept, at, edit into))
  check(bytes.load_le64(0) == start, "byte {start} is right")
}

fn restore(kept: [List<u8>], at: Size, edit into: [u8]) {
  block = kept[at / into.size].first_items(into.size)
  into.fill(0)
  into[..block.size].copy_from(block)
}

// Counts the requests for README.md's book, which is 10 hours at 64 kbit/s, once its index is in.
fn check_requests() {
  files = List.filled_by(30, n => File {
    path: "{n}.opus",
    size: 9_600_000,
    first_needed: 20m * n,
    rate: 64_000,
  })

  bytes = arriving.plan(files).write(files.map(file => List.filled(file.size, u8(0))))
  var held: List<ByteRange> = [ByteRange { start: 0, end: 4_096 }]
  var volume = arriving.mount_ranges(bytes, held)
  while (volume.resuming_delay(0s, 1_000_000) catch :not_ready { none }) is none {
    held.extend(volume.to_download(0s))
    volume.catch_up_ranges(bytes, held)
  }

  check(held.size == 138, "the index is 138 blocks")
  check(volume.to_download(0s).size == 1, "starting takes one request")
  check(volume.to_download(5h).size == 1, "so does resuming at hour 5, where a chapter starts")
  check(volume.to_download(5h + 7m).size == 2, "resuming within a chapter takes two")
}

// Catches up after each of the million blocks of a joined range, of which one in eight is an index.
// That would take many minutes if a call cost by all that's held, and not by what's new.
fn check_rechecking() {
  file = File { path: "a", size: 56_000_000, first_needed: 0s, rate: 64_000 }
  var bytes = arriving.plan([file], block_size: 64).write([List.filled(file.size, u8(1))])
  var volume = arriving.mount(bytes)
  volume.catch_up_ranges(bytes, [])
  check(volume.to_download(0s).size == 1, "the list is one range")

  // Only an index block has a byte that isn't 1. The last one stays sound.
  damaged = (bytes[..bytes.size - 6_400].find_last_where(byte => byte != 1) else panic("no index"))
    / 64 * 64
  bytes[damaged + 9] ^= 1
  for end in 64..=bytes.size by 64 {
    volume.catch_up_ranges(bytes, [ByteRange { start: 0, end }]) catch :damaged(at) {
      check(at == damaged and end == at + 64, "the damaged block is named as soon as it arrives")
      return
    }
  }

  panic("expected that the damaged index block is noticed")
}

// The files are spread over `folder_count` folders, and all play at once, at many rates.
fn check_many_files(folder_count: Size) {
  files = List.filled_by(200_000, n => File {
    path: "{n % folder_count}/{n}",
    size: 600,
    first_needed: (n % 1_000) * 1ms,
    rate: 1 + n % 5_000,
  })

  var contents = List.filled_by(files.size, n => copy "{n}".pad_start(600).bytes)
  layout = arriving.plan(files, block_size: 256)
  bytes = layout.write(contents)
  var volume = arriving.mount(bytes)
  check(volume.list("").size == folder_count, "the root lists every folder")
  check(volume.starting_delay(9_600) == layout.starting_delay(9_600), "the delays agree")
  for n, file in files {
    check(volume.read(bytes, file.path, 0, file.size) == contents[n], "{file.path} is right")
  }

  check_many_gaps(volume, bytes, files, contents)
  contents[0][0] ^= 1
  edition = layout.write(contents)
  volume.catch_up(edition) catch :replaced { return }
  panic("expected that an edition with one other byte is called replaced")
}

// Drops every other block, and then downloads what's listed, which makes over 600,000 ranges.
fn check_many_gaps(take volume: arriving.Volume, bytes: [u8], files: [File], contents: [List<u8>]) {
  var held = List.filled_by(bytes.size / 512, n => ByteRange { start: n * 512, end: n * 512 + 256 })
  held.reverse()
  volume.catch_up_ranges(bytes, held)
  check(volume.bytes_in() == held.size * 256, "half of the blocks are in")
  check(volume.resuming_delay(0s, 9_600) is some(wait) and wait > 0s, "there's a wait")

  held.extend(volume.to_download(0s))
  volume.catch_up_ranges(bytes, held)
  check(volume.resuming_delay(0s, 9_600) == 0s, "there's nothing more to wait for")
  for n, file in files {
    check(volume.read(bytes, file.path, 0, file.size) == contents[n], "{file.path} is right")
  }

  check(volume.ready_ranges(files[0].path).size == 1, "a file's neighboring ranges are joined")
}

fn main() {
  check_big_file()
  check_requests()
  check_rechecking()
  check_many_files(1)
  check_many_files(200_000)
}
