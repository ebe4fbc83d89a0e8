// Tries the block sizes that real titles have. The trees in rules.tests have tiny blocks, so they
// never have a long map, or a byte that's far into its block.

import arriving { BlockSize, File }

import ./downloads { read_whole }
import ./recipes { Recipe }
import ./samples { Sample }

test "damage to any byte of a block of the default size is noticed" {
  sample =
    samples.of_files([File { path: "a", size: 4_096, first_needed: 0s, rate: none }], [], 4_096)
  expect sample.bytes == arriving.plan(sample.files).write(sample.contents)

  volume = arriving.mount(sample.bytes)
  var download = copy sample.bytes
  for at in 20..2 * 4_096 {
    download[at] ^= u8(1) << (at % 8)
    if at < 4_096 {
      expect arriving.mount(download) fails :damaged(0)
    } else {
      expect volume.read(download, "a", 0, 4_096) fails :damaged(4_096)
    }

    download[at] = sample.bytes[at]
  }
}

test "damage is noticed in each block of a long read, whatever the block size" (
  block_size: BlockSize,
  position: u16,
) {
  file = File { path: "a", size: 4 * block_size, first_needed: 0s, rate: none }
  sample = samples.of_files([file], [], block_size)
  for start in block_size..sample.bytes.size by block_size {
    for at in [Int(position) % block_size, block_size - 1] {
      var download = copy sample.bytes
      download[start + at] ^= 1
      expect read_whole(download, "a", file.size) fails :damaged(offset) and offset == start
    }
  }
}

// Takes in a block at a time, and reads whatever that makes ready. Returns the blocks that made
// nothing ready, which should be just the index blocks.
fn follow_download(sample: Sample) -> List<Int> {
  var volume = arriving.mount(sample.bytes[..20]), idle_blocks = List<Int>()
  var heard = sample.files.map(_ => List<u8>())
  for block in 0..sample.layout.block_count() {
    prefix = sample.prefix(block + 1)
    volume.catch_up(prefix)
    var grown_files = 0
    for i, file in sample.files {
      ready = samples.ready_size(volume, file.path) else continue
      if ready == heard[i].size { continue }

      heard[i].append(volume.read(prefix, file.path, heard[i].size, ready - heard[i].size))
      grown_files += 1
    }

    expect grown_files <= 1
    if grown_files == 0 { idle_blocks.push(block) }
  }

  expect heard == sample.contents
  idle_blocks
}

test "a tree reads back as it arrives, whatever the block size" (
  recipe: Recipe,
  block_size: BlockSize,
) {
  sample = recipes.scaled(recipe, block_size)
  data_blocks = sample.files.sum(file => file.size.ceil_div(block_size))
  expect follow_download(sample).size == sample.layout.block_count() - data_blocks
}

test "full maps read back as they arrive" {
  // The first has no room for 512 entries, the second has exactly that, and the third has more.
  (block_size, longest_map) = each((4_096, 511), (4_104, 512), (5_000, 512))
  files = [
    File { path: "sound", size: 1_000 * block_size + 1, first_needed: 0s, rate: 64_000 },
    File { path: "text/captions", size: 40 * block_size - 1, first_needed: 0.5s, rate: 2_600 },
  ]

  sample = samples.of_files(files, [], block_size)
  expect follow_download(sample) is [0, second, third] and third - second == 1 + longest_map

  volume = arriving.mount(sample.bytes)
  expect volume.read(sample.bytes, "sound", 0, files[0].size) == sample.contents[0]
  for speed in [9_600, 64_000, 66_700, 1_000_000] {
    expect volume.starting_delay(speed) == sample.layout.starting_delay(speed)
  }
}
