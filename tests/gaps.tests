// Downloads that have gaps, with junk in them.

import arriving { ByteRange, File, Volume }

import ./downloads { Twins, fetch_held, with_gaps }
import ./model
import ./recipes { Holding, Recipe }
import ./samples { Sample }
import ./titles { block_ranges, byte_ranges }

test "ranges are joined, and then only whole blocks count" {
  title = titles.title_b()
  download = with_gaps(title.bytes, titles.scattered())
  volume = arriving.mount_ranges(download, titles.scattered())
  expect volume.bytes_in() == 28_672

  expect volume.ready_ranges("one.opus") == byte_ranges([(0, 4_096), (24_576, 40_960)])
  expect volume.read(download, "one.opus", 0, 4_096) == title.contents[1][..4_096]
  expect volume.read(download, "one.opus", 24_576, 16_384) == title.contents[1][24_576..]
  expect volume.read(download, "one.opus", 4_095, 2) fails :not_ready

  expect volume.ready_ranges("two.opus") == byte_ranges([(36_864, 40_000)])
  expect volume.ready("two.opus") == ByteRange { start: 0, end: 0 }
}

test "catching up drops what it isn't given, but for what the index said" {
  title = titles.title_b()
  var volume = arriving.mount_ranges(title.bytes, titles.scattered())
  held = block_ranges([(7, 7), (9, 9)])
  volume.catch_up_ranges(with_gaps(title.bytes, held), held)
  expect volume.list("").size == 4 and volume.bytes_in() == 8_192
  expect volume.ready_ranges("one.opus") == byte_ranges([(16_384, 24_576)])

  volume.catch_up_ranges(title.bytes, block_ranges([(1, 23)]))
  expect not volume.is_complete()
  volume.catch_up_ranges(title.bytes, block_ranges([(0, 23)]))
  expect volume.is_complete()
}

test "mounting needs the header, which may come in pieces" {
  bytes = titles.title_b().bytes
  expect arriving.mount_ranges(
    bytes,
    titles.scattered().filter(range => range.start > 0),
  ) fails :not_ready
  expect arriving.mount_ranges(bytes, byte_ranges([(0, 9), (10, 4_096)])) fails :not_ready
  expect arriving.mount_ranges(bytes, byte_ranges([(10, 20), (0, 10)])).size() == 24 * 4_096
}

test "a range counts only as far as the bytes in memory go" {
  bytes = titles.title_b().bytes
  held = byte_ranges([(0, Size.largest())])
  expect arriving.mount_ranges(bytes[..19], held) fails :not_ready
  expect arriving.mount_ranges(bytes[..10_000], held).bytes_in() == 8_192
  expect arriving.mount_ranges(bytes, held).is_complete()
}

test "nothing beyond the first unread index block is in" {
  title = titles.title_l()
  held = block_ranges([(0, 0), (600, 1_202)])
  var volume = arriving.mount_ranges(with_gaps(title.bytes, held), held)
  expect volume.bytes_in() == 4_096 and volume.ready_ranges("long.opus") == []

  more = held + block_ranges([(502, 502)])
  volume.catch_up_ranges(with_gaps(title.bytes, more), more)
  expect volume.bytes_in() == 2_478_080
  expect volume.ready_ranges("long.opus") == byte_ranges([(2_449_408, 4_915_200)])
}

test "a damaged index leaves what's held before it" {
  var download = titles.title_l().bytes, volume = arriving.mount(download[..8_192])
  download[502 * 4_096] ^= 1
  expect volume.catch_up_ranges(download, block_ranges([(500, 600)])) fails :damaged(502 * 4_096)
  expect volume.bytes_in() == 8_192
  expect volume.ready_ranges("long.opus") == block_ranges([(499, 500)])
}

test "a damaged block is named, and others in its range still read" {
  title = titles.title_b()
  held = block_ranges([(0, 0), (10, 13)])
  var download = with_gaps(title.bytes, held)
  download[11 * 4_096 + 7] ^= 4
  volume = arriving.mount_ranges(download, held)
  expect volume.read(download, "one.opus", 28_672, 4_096) fails :damaged(45_056)
  expect volume.read(download, "one.opus", 32_768, 8_192) == title.contents[1][32_768..]
}

test "names are just bytes, even those that are special on Windows" {
  files = [("C:x", 1), (`..\x`, 1), ("c:x", 0)].map(((path, size)) => {
    File { path, size, first_needed: 0s, rate: none }
  })

  volume = arriving.mount(samples.of_files(files, [], 4_096).bytes)
  expect volume.list("").map(entry => entry.name) == [`..\x`, "C:x", "c:x"]
  expect volume.ready_ranges("C:x") == byte_ranges([(0, 1)])
  expect volume.ready_ranges("c:x") == []
  expect volume.ready_ranges("C:X") fails :missing
  expect volume.ready_ranges("") fails :is_folder
}

// ## Any tree, and any ranges

// Returns the first index block that's unread after these ranges, if `unread` was before.
fn next_unread(title: Sample, held: [ByteRange], unread: Size) -> Size {
  is_held = model.held_blocks(title, held)
  title.index_blocks().keys().first_where(block => block >= unread and not is_held[block])
    else title.layout.block_count()
}

// Compares every answer with what follows from the ranges and the first unread index block.
fn expect_just(volume: Volume, title: Sample, held: [ByteRange], unread: Size) {
  is_in = copy model.held_blocks(title, held)[..unread]
  count = is_in.count(flag => flag)
  expect volume.bytes_in() == count * title.layout.block_size
  expect volume.is_complete() == (count == title.layout.block_count())

  // The folders that are known are those of the prefix that has the same index blocks.
  known = arriving.mount(title.bytes[..max(20, unread * title.layout.block_size)])
  for folder, names in title.listings() {
    listed = volume.list(folder) catch :not_ready {
      expect known.list(folder) fails :not_ready
      continue
    }

    expect listed.map(entry => entry.name) == names.keys().sorted()
  }

  data_blocks = model.data_blocks(title)
  for i, file in title.files {
    var ready = List<ByteRange>()
    for each in data_blocks {
      if each.file == i and is_in.get(each.block) == true {
        model.append(edit ready, each.start, each.end)
      }
    }

    if samples.ready_size(known, file.path) is none {
      expect ready == [] and volume.ready_ranges(file.path) fails :not_ready
    } else {
      expect_file(volume, title, held, i, ready)
    }
  }
}

fn expect_file(volume: Volume, title: Sample, held: [ByteRange], file: Size, ready: [ByteRange]) {
  (path, contents) = (title.files[file].path, title.contents[file])
  expect volume.ready_ranges(path) == ready

  leading = ready.first_where(range => range.start == 0) else ByteRange { start: 0, end: 0 }
  expect volume.ready(path) == leading
  expect volume.stat(path) is :file(status) and status.ready == leading

  download = with_gaps(title.bytes, held)
  for range in ready {
    (start, size) = (range.start, range.end - range.start)
    expect volume.read(download, path, start, size) == contents[start..range.end]
    expect volume.read_with(
      path,
      start,
      size,
      (at, edit into) => fetch_held(download, held, at, edit into),
    ) == contents[start..range.end]

    // These have the right bytes in the gaps, so only the ranges can say that they aren't in.
    if start > 0 {
      expect volume.read(title.bytes, path, start - 1, 2) fails :not_ready
    }

    if range.end < contents.size {
      expect volume.read(title.bytes, path, start, size + 1) fails :not_ready
    }
  }
}

test "any ranges that have the header mount, and give just what's in them" (
  recipe: Recipe,
  holding: Holding,
) {
  title = recipes.make(recipe)
  held = recipes.ranges_of(title, holding) + byte_ranges([(0, 20)])
  download = with_gaps(title.bytes, held)
  plain = arriving.mount_ranges(download, held)
  streamed =
    arriving.mount_ranges_with(held, (at, edit into) => fetch_held(download, held, at, edit into))
  expect_just(plain, title, held, next_unread(title, held, 0))
  expect_just(streamed, title, held, next_unread(title, held, 0))
}

test "and so does catching up, whatever was held before" (recipe: Recipe, holdings: [Holding; 3]) {
  title = recipes.make(recipe)
  var twins = Twins(arriving.mount(title.bytes[..20])), before = List<ByteRange>(), unread = 0
  for holding in holdings {
    held = recipes.ranges_of(title, holding)
    twins = twins.after_ranges(title.bytes, held)
    expect twins.error is none
    fetched = twins.fetched.map(fetch => fetch.at / title.layout.block_size)

    // Beside the new index blocks and those that it has to recheck, it may fetch the header and one
    // that it has read.
    rechecked = model.indexes_by_new(title, before, held).filter(block => block < unread)
    expect fetched.all(block => title.index_blocks().has(block))
    expect rechecked.all(block => fetched.has(block))
    expect fetched.count(block => block < unread) <= rechecked.size + 2

    before = held
    unread = next_unread(title, held, unread)
    expect_just(twins.plain, title, held, unread)
    expect_just(twins.streamed, title, held, unread)
  }
}
