// An index block that has been read can be downloaded again, and arrive damaged.

import arriving { ByteRange }

import ./downloads { Fetch, Twins }
import ./model
import ./recipes { Holding, Recipe }
import ./samples { Sample }
import ./titles { block_ranges, indexes_of_l }

// Returns the bytes with a bit flipped in byte 100 of each of these blocks.
fn with_flips(bytes: [u8], blocks: [Size]) -> List<u8> {
  var download = copy bytes
  for block in blocks { download[block * 4_096 + 100] ^= 1 }
  download
}

test "a damaged index block in a joined range is refused until it's mended" {
  bytes = titles.title_l().bytes
  all = block_ranges([(0, 1_202)])
  var volume = arriving.mount_ranges(bytes, indexes_of_l())
  for _ in 0..2 {
    expect volume.catch_up_ranges(with_flips(bytes, [502]), all) fails :damaged(2_056_192)
    expect volume.bytes_in() == 12_288
  }

  expect volume.catch_up_ranges(with_flips(bytes, [1_014]), all) fails :damaged(4_153_344)
  expect volume.catch_up_ranges(with_flips(bytes, [502, 1_014]), all) fails :damaged(2_056_192)

  volume.catch_up_ranges(bytes, all)
  expect volume.is_complete() and arriving.mount_ranges(bytes, all).is_complete()
}

test "so it is if the gaps that were filled are then given as a prefix" {
  bytes = titles.title_l().bytes
  download = with_flips(bytes, [502])
  var volume = arriving.mount_ranges(bytes, indexes_of_l())
  expect volume.catch_up(download) fails :damaged(2_056_192)
  expect volume.bytes_in() == 12_288

  volume.catch_up(download[..100 * 4_096])
  expect Twins(volume).after_prefix(download).error == :damaged(2_056_192)
}

test "a single range is a gap, if it starts after the first byte" {
  bytes = titles.title_l().bytes
  download = with_flips(bytes, [502])
  var volume = arriving.mount(bytes)
  volume.catch_up_ranges(bytes, block_ranges([(600, 1_202)]))
  after = Twins(volume).after_prefix(download)
  expect after.error == :damaged(2_056_192) and after.plain.bytes_in() == 2_469_888
}

test "a prefix that's cut back isn't a gap, so nothing is rechecked" {
  bytes = titles.title_l().bytes
  after = Twins(arriving.mount(bytes)).after_prefix(bytes[..100 * 4_096]).after_prefix(bytes)
  expect after.error is none
  expect after.fetched == [Fetch { at: 0, size: 20 }, Fetch { at: 1_014 * 4_096, size: 4_096 }]
}

test "a damaged index block that's dropped is only sent for by a fresh mount" {
  title = titles.title_l()
  download = with_flips(title.bytes, [502])
  var volume = arriving.mount_ranges(title.bytes, indexes_of_l())
  expect volume.catch_up_ranges(download, block_ranges([(0, 1_202)])) fails :damaged(2_056_192)

  held = block_ranges([(0, 501), (503, 1_202)])
  volume.catch_up_ranges(download, held)
  expect volume.bytes_in() == 4_923_392 and not volume.is_complete()
  expect volume.read(download, "long.opus", 0, 4_915_200) == title.contents[0]
  expect volume.to_download(0s) == [] and volume.resuming_delay(0s, 32_768) == 0s
  expect arriving.mount_ranges(download, held).to_download(0s) == block_ranges([(502, 502)])
}

test "a fresh mount names a damaged index block, and the prefix before it mounts" {
  download = with_flips(titles.title_l().bytes, [502])
  expect arriving.mount(download) fails :damaged(2_056_192)
  expect arriving.mount(download[..2_056_192]).ready("long.opus")
    == ByteRange { start: 0, end: 2_052_096 }
}

test "an index block is rechecked when the block after it arrives" {
  bytes = titles.title_l().bytes
  var volume = arriving.mount_ranges(bytes, indexes_of_l())
  held = indexes_of_l() + block_ranges([(1, 501)])
  volume.catch_up_ranges(bytes, held)
  expect volume.catch_up_ranges(
    with_flips(bytes, [502]),
    held + block_ranges([(502, 503)]),
  ) fails :damaged(2_056_192)
}

test "and when it's held again after it was dropped" {
  bytes = titles.title_l().bytes
  var volume = arriving.mount_ranges(bytes, indexes_of_l())
  volume.catch_up_ranges(bytes, block_ranges([(0, 0)]))
  expect volume.catch_up_ranges(
    with_flips(bytes, [502]),
    block_ranges([(0, 0), (502, 502)]),
  ) fails :damaged(2_056_192)
  expect volume.bytes_in() == 4_096
}

// ## Any tree, ranges and damage

// A flip in a block's last 4 bytes is in its checksum, so those are drawn more often.
type Damage = flipped(u8) | flipped_checksum | zeroed | misplaced(u8) | none_at_all

// Returns the title with some blocks damaged, by each of `damages` in turn.
fn with_damage(title: Sample, blocks: [Int], damages: [Damage]) -> List<u8> {
  size = title.layout.block_size
  var download = copy title.bytes
  for i, block in blocks {
    edit bytes = download[block * size..(block + 1) * size]
    match damages[i % damages.size] {
      :flipped(at) => bytes[Int(at) % size] ^= 1
      :flipped_checksum => bytes[size - 1] ^= 1
      :zeroed => bytes.fill(0)
      :misplaced(other) =>
        bytes.copy_from(title.bytes[Int(other) * size % title.bytes.size..][..size])
      :none_at_all => {}
    }
  }

  download
}

// Returns where the first block starts that isn't the title's.
fn first_damaged(title: Sample, download: [u8]) -> Size? {
  at = try List.filled_by(download.size, n => n).first_where(n => download[n] != title.bytes[n])
  at - at % title.layout.block_size
}

type Step = Int where 30 <= it <= 2_000

test "a listed range brings no index block that would fail after a restart, unless we're told" (
  recipe: Recipe,
  holding: Holding,
  step: Step,
  damages: [Damage; 3],
) {
  title = recipes.make(recipe)
  sent = with_damage(title, title.index_blocks().keys(), damages)
  var held = recipes.ranges_of(title, Holding { ..holding, has_indexes: true })
  var download = copy title.bytes
  var volume = arriving.mount_ranges(download, held)
  for range in volume.to_download(each(0s, 1.5s)) {
    for start in range.start..range.end by step {
      end = min(start + step, range.end)
      download[start..end].copy_from(sent[start..end])
      held.push(ByteRange { start, end })
      volume.catch_up_ranges(download, held) catch :damaged(at) {
        expect at == first_damaged(title, download)
        return
      }
    }

    expect arriving.mount_ranges(download, held).bytes_in() == volume.bytes_in()
  }
}

test "the first damaged one of those that are new or beside a new block is named" (
  recipe: Recipe,
  holdings: [Holding; 2],
  damages: [Damage; 3],
) {
  title = recipes.make(recipe)
  (before, held) = (recipes.ranges_of(title, holdings[0]), recipes.ranges_of(title, holdings[1]))
  var volume = arriving.mount(title.bytes)
  volume.catch_up_ranges(title.bytes, before)

  sent = with_damage(title, model.indexes_by_new(title, before, held), damages)
  first = first_damaged(title, sent) else return
  after = Twins(volume).after_ranges(sent, held)
  expect after.error == :damaged(first) and after.plain.bytes_in() == volume.bytes_in()
}
