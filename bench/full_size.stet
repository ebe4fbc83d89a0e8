// Runs sizes that are too slow for a plain test: a file of over 4 GiB, and 200,000 files.

import arriving { File }

fn check(is_true: Bool, what: Str) {
  if not is_true { panic("expected that {what}") }
}

// Each block of the big file is its own offset and then zeros. So the volume fits in memory, with
// all but the first 8 bytes of those blocks left out.
fn check_big_file() {
  block_size = 65_536
  file = File { path: "book.flac", size: 5 << 30, first_needed: 0s, rate: 1_411_200 }
  layout = arriving.plan([file], block_size: 65_536)

  zeros = List.filled(block_size - 8, u8(0))
  var kept = List<List<u8>>()
  layout.write_with(
    (_, at, edit into) => {
      into.fill(0)
      for start in 0..into.size by block_size { into.store_le64(start, u64(at + start)) }
    },
    bytes => for block in bytes.chunks(block_size) {
      kept.push(if block[8..] == zeros { copy block[..8] } else { copy block })
    },
  )

  var volume = arriving.mount(kept[0])
  check(volume.starting_delay(1_000_000) == layout.starting_delay(1_000_000), "the delays agree")

  var position = 0
  for block_count in 1..=kept.size {
    volume.catch_up_with(
      block_count * block_size,
      (at, edit into) => restore(kept[..block_count], at, edit into),
    )
    ready = volume.ready(file.path).end
    if ready == position { continue }

    bytes = volume.read_with(
      file.path,
      position,
      ready - position,
      (at, edit into) => restore(kept[..block_count], at, edit into),
    )
    check(bytes.size == block_size and bytes.load_le64(0) == position, "byte {position} is right")
    position = ready
  }

  check(position == file.size and volume.is_complete(), "all of the file was read")
}

fn restore(kept: [List<u8>], at: Size, edit into: [u8]) {
  block = kept[at / into.size].first_items(into.size)
  into.fill(0)
  into[..block.size].copy_from(block)
}

// The files are spread over `folder_count` folders, and all play at once, at many rates.
fn check_many_files(folder_count: Size) {
  files = List.filled_by(200_000, n => File {
    path: "{n % folder_count}/{n}",
    size: 600,
    first_needed: (n % 1_000) * 1ms,
    rate: 1 + n % 5_000,
  })

  var contents = List.filled_by(files.size, n => copy "{n}".pad_start(600).bytes)
  layout = arriving.plan(files, block_size: 256)
  bytes = layout.write(contents)
  var volume = arriving.mount(bytes)
  check(volume.list("").size == folder_count, "the root lists every folder")
  check(volume.starting_delay(9_600) == layout.starting_delay(9_600), "the delays agree")
  for n, file in files {
    check(volume.read(bytes, file.path, 0, file.size) == contents[n], "{file.path} is right")
  }

  contents[0][0] ^= 1
  edition = layout.write(contents)
  volume.catch_up(edition) catch :replaced { return }
  panic("expected that an edition with one other byte is called replaced")
}

fn main() {
  check_big_file()
  check_many_files(1)
  check_many_files(200_000)
}
