// The `_with` calls get their bytes in their own way, so they're compared with the calls on memory.

import arriving { BlockSize }

import ./downloads { Twins, fetch_from, outcome }
import ./recipes { Recipe }
import ./samples { Sample }
import ./titles { block_ranges, byte_ranges, indexes_of_l }

fn expect_same_writing(sample: Sample) {
  var streamed = List<u8>()
  sample.layout.write_with(
    (file, at, edit into) => into.copy_from(sample.contents[file][at..at + into.size]),
    bytes => streamed.extend(bytes),
  )

  expect streamed == sample.bytes
}

fn expect_same_reading(sample: Sample, download: [u8]) {
  Twins { plain, streamed, .. } = Twins {
    plain: arriving.mount(download[..20]),
    streamed: arriving.mount_with(20, (at, edit into) => fetch_from(download, at, edit into)),
  }.after_prefix(download)

  for file in sample.files {
    ready = samples.ready_size(plain, file.path) else 0
    for (start, size) in [(0, file.size), (0, ready), (ready / 3, ready / 2), (ready, 1)] {
      expect outcome(
        () => streamed.read_with(
          file.path,
          start,
          size,
          (at, edit into) => fetch_from(download, at, edit into),
        )
      ) == outcome(() => plain.read(download, file.path, start, size))
    }
  }
}

fn expect_same_answers(sample: Sample, position: u32) {
  expect_same_writing(sample)

  at = 20 + Int(position) % (sample.bytes.size - 20)
  var damaged = copy sample.bytes
  damaged[at] ^= 1
  for download in [sample.bytes[..], sample.bytes[..at], damaged[..]] {
    expect_same_reading(sample, download)
  }
}

test "streaming gives the same answers, on a whole, partial or damaged download" (
  recipe: Recipe,
  position: u32,
) {
  expect_same_answers(recipes.make(recipe), position)
}

test "and so it does with large blocks" (recipe: Recipe, block_size: BlockSize, position: u32) {
  expect_same_answers(recipes.scaled(recipe, block_size), position)
}

test "and with full maps" {
  file = arriving.File { path: "a", size: 600 * 5_000 + 1, first_needed: 0s, rate: 64_000 }
  expect_same_answers(samples.of_files([file], [], 5_000), 513 * 5_000 - 1)
}

// ## A fetch that fails

type LinkDown { block: Size }

// Catches up with all of the title as one range, by a fetch that fails at `bad_block`.
fn catch_up_but_for(edit volume: arriving.Volume, bytes: [u8], bad_block: Size?) {
  volume.catch_up_ranges_with(byte_ranges([(0, bytes.size)]), (at, edit into) => {
    if at / 4_096 == bad_block { fail LinkDown { block: at / 4_096 } }
    fetch_from(bytes, at, edit into)
  })
}

test "a fetch that fails in a recheck leaves the volume as it was" {
  bytes = titles.title_l().bytes
  var volume = arriving.mount_ranges(bytes, indexes_of_l())
  expect catch_up_but_for(edit volume, bytes, 502) fails LinkDown { block: 502 }
  expect volume.bytes_in() == 12_288

  catch_up_but_for(edit volume, bytes, none)
  expect volume.is_complete()
}

test "one that fails at a new index block leaves what's before it readable" {
  bytes = titles.title_l().bytes
  var volume = arriving.mount(bytes[..4_096])
  expect catch_up_but_for(edit volume, bytes, 1_014) fails LinkDown { block: 1_014 }
  expect volume.bytes_in() == 4_153_344
  expect volume.ready_ranges("long.opus") == byte_ranges([(0, 4_145_152)])
  expect volume.to_download(0s) == block_ranges([(1_014, 1_014)])

  catch_up_but_for(edit volume, bytes, none)
  expect volume.is_complete()
}
