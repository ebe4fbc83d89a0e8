// An index block that has been read can be downloaded again, and arrive damaged.

import arriving { ByteRange, ReadError, Volume }

import ./samples { block_ranges, indexes_of_l }

// Returns the bytes with a bit flipped in byte 100 of each of these blocks.
fn with_flips(bytes: [u8], blocks: [Size]) -> List<u8> {
  var download = copy bytes
  for block in blocks { download[block * 4_096 + 100] ^= 1 }
  download
}

test "a damaged index block in a joined range is refused until it's mended" {
  bytes = samples.title_l().bytes
  all = block_ranges([(0, 1_202)])
  var volume = arriving.mount_ranges(bytes, indexes_of_l())
  for _ in 0..2 {
    expect volume.catch_up_ranges(with_flips(bytes, [502]), all) fails :damaged(2_056_192)
    expect volume.bytes_in() == 12_288
  }

  expect volume.catch_up_ranges(with_flips(bytes, [1_014]), all) fails :damaged(4_153_344)
  expect volume.catch_up_ranges(with_flips(bytes, [502, 1_014]), all) fails :damaged(2_056_192)

  volume.catch_up_ranges(bytes, all)
  expect volume.is_complete() and arriving.mount_ranges(bytes, all).is_complete()
}

test "so it is if the gaps that were filled are then given as a prefix" {
  bytes = samples.title_l().bytes
  download = with_flips(bytes, [502])
  var volume = arriving.mount_ranges(bytes, indexes_of_l())
  expect volume.catch_up(download) fails :damaged(2_056_192)
  expect volume.bytes_in() == 12_288

  volume.catch_up(download[..100 * 4_096])
  expect volume.catch_up(download) fails :damaged(2_056_192)
  expect volume.catch_up_with(download.size, (at, edit into) => {
    into.copy_from(download[at..at + into.size])
  }) fails :damaged(2_056_192)
}

test "an index block is rechecked when the block after it arrives" {
  bytes = samples.title_l().bytes
  var volume = arriving.mount_ranges(bytes, indexes_of_l())
  held = indexes_of_l() + block_ranges([(1, 501)])
  volume.catch_up_ranges(bytes, held)
  expect volume.catch_up_ranges(
    with_flips(bytes, [502]),
    held + block_ranges([(502, 503)]),
  ) fails :damaged(2_056_192)
}

test "and when it's held again after it was dropped" {
  bytes = samples.title_l().bytes
  var volume = arriving.mount_ranges(bytes, indexes_of_l())
  volume.catch_up_ranges(bytes, block_ranges([(0, 0)]))
  expect volume.catch_up_ranges(
    with_flips(bytes, [502]),
    block_ranges([(0, 0), (502, 502)]),
  ) fails :damaged(2_056_192)
  expect volume.bytes_in() == 4_096
}
