// `catch_up` has to notice that a title was replaced, and never mistake damage for that.

import arriving { ByteRange, File, ReadError, Volume }

import ./downloads { Twins, outcome }
import ./model
import ./recipes { Holding, Recipe }
import ./samples { Sample }
import ./titles { block_ranges, byte_ranges, title_of }

const old_sound = List.filled(40_960, u8(1))

fn old_title() -> List<u8> { title_of("old.opus", old_sound) }

test "a longer title is called replaced, and the volume still works with its own" {
  (title, reissue) = (old_title(), title_of("new.opus", List.filled(81_920, u8(1))))
  expect title.size == 11 * 4_096

  var volume = arriving.mount(title[..8_192])
  expect volume.catch_up(reissue) fails :replaced
  expect volume.catch_up(reissue[..20]) fails :replaced
  expect volume.bytes_in() == 8_192 and not volume.is_complete()

  volume.catch_up(title)
  expect volume.read(title, "old.opus", 0, 40_960) == old_sound
}

expect "{arriving.ReadError.replaced}" == "the title has been replaced"

test "so is an edition that differs only in a file's bytes" {
  var volume = arriving.mount(old_title())
  expect volume.catch_up(title_of("old.opus", List.filled(40_960, u8(101)))) fails :replaced
}

fn long_sound(last: u8) -> List<u8> { List.filled(5_999_999, u8(1)) + [last] }

test "an edition that agrees with all that's been read is followed" {
  (first, second) = (title_of("a", long_sound(1)), title_of("a", long_sound(2)))
  var volume = arriving.mount(first[..8_192])
  volume.catch_up(second)
  expect volume.read(second, "a", 0, 6_000_000) == long_sound(2)
}

test "a download that began again is called replaced once it reaches a difference" {
  (first, second) = (title_of("a", long_sound(1)), title_of("a", long_sound(2)))
  var volume = arriving.mount(first)
  volume.catch_up(second[..8_192])
  expect volume.catch_up(second) fails :replaced
}

test "a flipped bit in the first block isn't called replaced" {
  title = old_title()
  var volume = arriving.mount(title), download = copy title
  for at in 0..4_096 {
    for bit in 0..8 {
      download[at] = title[at] ^ (u8(1) << bit)
      volume.catch_up(download) catch :damaged(0) {}
      expect volume.catch_up(title) succeeds
    }

    download[at] = title[at]
  }
}

// ## Any two editions, and any damage

type Revision = one_byte | renamed | resized | retimed | removed | other_block_size

// Returns an edition with one change, to the file at `position` if there are any.
fn revised(sample: Sample, revision: Revision, position: u16) -> Sample {
  var files = copy sample.files, contents = copy sample.contents
  if not files.is_empty() {
    i = Int(position) % files.size
    match revision {
      :one_byte => if files[i].size > 0 { contents[i][Int(position) % files[i].size] ^= 1 }
      :renamed => files[i].path += "!"
      :resized => {
        files[i].size += 1 + Int(position) % 100
        contents[i].grow_to(files[i].size, 0)
      }
      :retimed => files[i].first_needed += 1s
      :removed => {
        _ = files.remove(i)
        _ = contents.remove(i)
      }
      :other_block_size => {}
    }
  }

  block_size = sample.layout.block_size + Int(revision is :other_block_size)
  layout = arriving.plan(files, sample.empty_folders.map(path => path[..]), block_size)
  Sample { ..sample, bytes: layout.write(contents), files, contents, layout }
}

// Where each index block starts that's wholly within the title's first `size` bytes.
fn indexes_within(title: Sample, size: Size) -> List<Int> {
  block_size = title.layout.block_size
  title.index_blocks().keys().map(block => block * block_size).filter(at => at + block_size <= size)
}

// Whether a prefix of `second` has a header or an index block that isn't what was read of `first`.
fn disagrees(first: Sample, size_read: Size, second: Sample, size: Size) -> Bool {
  if size < 20 { return false }
  if first.bytes[..20] != second.bytes[..20] { return true }

  (block_size, known) = (first.layout.block_size, indexes_within(first, size_read))
  indexes_within(second, size).any(
    at => known.has(at) and first.bytes[at..at + block_size] != second.bytes[at..at + block_size]
  )
}

fn expect_whole_title(take volume: Volume, title: Sample) {
  volume.catch_up(title.bytes)
  expect volume.is_complete()
  for folder, names in title.listings() {
    expect volume.list(folder).map(entry => entry.name) == names.keys().sorted()
  }

  for i, file in title.files {
    expect volume.read(title.bytes, file.path, 0, file.size) == title.contents[i]
  }
}

// A size from the header's to the whole title's. A small position gives a large size.
fn size_within(title: Sample, position: u16) -> Size {
  title.bytes.size - Int(position) % (title.bytes.size - 19)
}

test "an undamaged download is called replaced just when it disagrees with what was read" (
  recipe: Recipe,
  revision: Revision,
  positions: [u16; 3],
) {
  first = recipes.make(recipe)
  second = revised(first, revision, positions[0])
  size_read = size_within(first, positions[1])
  var volume = arriving.mount(first.bytes[..size_read])
  volume.catch_up(first.bytes[..min(size_read, size_within(first, positions[2]))])

  // This has the whole download, and others that stop at and just before the end of a block.
  var sizes: List<Int> = [0, 19, 20]
  for count in 1..=second.layout.block_count() {
    sizes.extend([second.prefix(count).size - 1, second.prefix(count).size])
  }

  for size in sizes {
    after = Twins(volume).after_prefix(second.bytes[..size])
    if disagrees(first, size_read, second, size) {
      expect after.error == :replaced and after.plain.bytes_in() == volume.bytes_in()
      if size == second.bytes.size { expect_whole_title(after.plain, first) }
    } else {
      expect after.error is none and after.plain.is_complete() == (size == second.bytes.size)
      if after.plain.is_complete() { expect_whole_title(after.plain, second) }

      // Beside the new index blocks, it may fetch the header and one that it has read.
      indexes = indexes_within(second, size)
      new_indexes = indexes.count(at => at + volume.block_size() > size_read)
      expect after.fetched.size <= new_indexes + 2
      expect after.fetched.all(fetch => fetch.at == 0 or indexes.has(fetch.at))
    }
  }
}

test "a new edition's damaged index is named, so that mending it leads to the answer" (
  recipe: Recipe,
  position: u16,
) {
  first = recipes.make(recipe)
  second =
    revised(first, if first.files.is_empty() { :other_block_size } else { :resized }, position)
  volume = arriving.mount(first.bytes)
  for at in indexes_within(second, second.bytes.size) {
    var download = copy second.bytes
    download[at + second.layout.block_size - 1] ^= 1
    expect Twins(volume).after_prefix(download).error == :damaged(at)
  }
}

// The download either passes, or is refused for a block that really is wrong.
fn expect_only_damaged(volume: Volume, title: Sample, download: [u8]) {
  after = Twins(volume).after_prefix(download)
  error = after.error else return
  :damaged(at) = error else panic("damage was reported as: {error}")
  expect download[at..][..volume.block_size()] != title.bytes[at..][..volume.block_size()]
  expect after.plain.bytes_in() >= min(volume.bytes_in(), at)
}

test "damage to any block isn't called replaced" (recipe: Recipe, positions: [u16; 3]) {
  title = recipes.make(recipe)
  block_size = title.layout.block_size
  volume = arriving.mount(title.bytes[..size_within(title, positions[0])])
  blocks = title.bytes.chunks(block_size).list()
  for n, block in blocks {
    var flipped = copy block, download = copy title.bytes
    flipped[Int(positions[1]) % block_size] ^= 1
    zeros = List.filled(block_size, u8(0))
    for wrong in [flipped[..], zeros[..], blocks[Int(positions[2]) % blocks.size]] {
      download[n * block_size..][..block_size].copy_from(wrong)
      expect_only_damaged(volume, title, download)
    }
  }
}

test "nor is a download that's resumed from another edition" (
  recipe: Recipe,
  revision: Revision,
  positions: [u16; 2],
) {
  first = recipes.make(recipe)
  second = revised(first, revision, positions[0])
  volume = arriving.mount(first.bytes[..size_within(first, positions[1])])
  for join in 1..min(first.bytes.size, second.bytes.size) by 29 {
    if first.bytes[..join] == second.bytes[..join] { continue }

    after = Twins(volume).after_prefix(first.bytes[..join] + second.bytes[join..])
    expect after.error is none | some(:damaged(_))
  }
}

test "nor is a title whose first block is that of a volume inside it" (recipe: Recipe) {
  inner = recipes.make(recipe)
  block_size = inner.layout.block_size
  file = File { path: "inner", size: inner.bytes.size, first_needed: 0s, rate: none }
  layout = arriving.plan([file], [], block_size)
  contents: List<List<u8>> = [inner.bytes]
  title = Sample {
    files: [file],
    empty_folders: [],
    bytes: layout.write(contents),
    contents,
    layout,
  }

  download = inner.prefix(1) + title.bytes[block_size..]
  expect_only_damaged(arriving.mount(title.bytes), title, download)
  expect Twins(arriving.mount(title.prefix(1))).after_prefix(download).error is none
    | some(:damaged(_))
}

// ## With gaps

fn with_other_byte(title: Sample, at: Size) -> List<u8> {
  var contents = copy title.contents
  contents[0][at] ^= 1
  title.layout.write(contents)
}

test "an edition is called damaged where a gap keeps its difference from being checked" {
  title = titles.title_l()
  edition = with_other_byte(title, 3_000_000)
  var volume =
    arriving.mount_ranges(title.bytes, block_ranges([(0, 0), (502, 502), (1_014, 1_014)]))
  for (held, error) in [
    (block_ranges([(0, 0), (502, 502)]), ReadError.replaced),
    (block_ranges([(0, 0), (1_014, 1_014)]), ReadError.damaged(4_153_344)),
    (block_ranges([(502, 502)]), ReadError.damaged(502 * 4_096)),
  ] {
    expect Twins(volume).after_ranges(edition, held).error == error
    expect outcome(() => volume.catch_up_ranges(edition, held)) == :refusal(error)
    expect volume.bytes_in() == 12_288
  }

  volume.catch_up_ranges(title.bytes, block_ranges([(0, 1_202)]))
  expect volume.is_complete()
}

test "a difference before the gap is enough to call it replaced" {
  title = titles.title_l()
  volume = arriving.mount(title.bytes[..each(4_096, 600 * 4_096, title.bytes.size)])
  held = block_ranges([(0, 0), (1_014, 1_014)])
  expect Twins(volume).after_ranges(with_other_byte(title, 0), held).error == :replaced
}

test "another volume's first block is a stray if this title's index is beyond the gap" {
  title = titles.title_l()
  other = title_of("n".repeat(100), long_sound(1))
  download = other[..4_096] + title.bytes[4_096..]
  volume = arriving.mount(title.bytes[..each(4_096, 600 * 4_096)])
  held = block_ranges([(0, 0), (502, 502)])
  expect Twins(volume).after_ranges(download, held).error == :damaged(0)
  expect Twins(volume).after_ranges(other, held).error == :replaced
}

test "or if this title's blocks are held past that volume's end" {
  title = titles.title_l()
  download = old_title()[..4_096] + title.bytes[4_096..]
  volume = arriving.mount(title.prefix(1))
  expect Twins(volume).after_ranges(download, block_ranges([(0, 0), (11, 11)])).error == :damaged(0)
  expect Twins(volume).after_ranges(download, byte_ranges([(0, 4_096), (50_000, 55_000)])).error
    == :replaced
}

test "a stray first block is named ahead of a later index block that's rechecked" {
  title = titles.title_l()
  var download = title_of("n".repeat(100), long_sound(1))[..4_096] + title.bytes[4_096..]
  download[503 * 4_096 - 1] ^= 1
  volume = arriving.mount_ranges(title.bytes, block_ranges([(0, 0), (502, 502)]))
  held = block_ranges([(0, 0), (502, 503), (1_014, 1_014)])
  expect Twins(volume).after_ranges(download, held).error == :damaged(0)
}

test "another edition's index block is damage, if this title's follows it" {
  title = titles.title_l()
  download = with_other_byte(title, 3_000_000)[..503 * 4_096] + title.bytes[503 * 4_096..]
  volume = arriving.mount_ranges(title.bytes, titles.indexes_of_l())
  held = titles.indexes_of_l() + block_ranges([(501, 503)])
  expect Twins(volume).after_ranges(download, held).error == :damaged(502 * 4_096)
}

test "an undamaged edition with gaps is called replaced just when it mounts and disagrees" (
  recipe: Recipe,
  revision: Revision,
  positions: [u16; 2],
  holding: Holding,
  mounted_size: u8,
) {
  first = recipes.make(recipe)
  second = revised(first, revision, positions[0])
  size_read = size_within(first, positions[1])
  held = (recipes.ranges_of(second, holding) + byte_ranges([(0, Int(mounted_size))])).map(
    range => ByteRange { ..range, end: min(range.end, second.bytes.size) }
  )

  error = Twins(arriving.mount(first.bytes[..size_read])).after_ranges(second.bytes, held).error

  // A fresh mount reads the index blocks that a prefix of `reached` bytes has.
  is_held = model.held_blocks(second, held)
  unread = second.index_blocks().keys().first_where(block => not is_held[block]) else is_held.size
  has_header = List.filled_by(20, at => at).all(at => model.has_byte(held, at))
  reached = if has_header { max(20, unread * second.layout.block_size) } else { 0 }
  if disagrees(first, size_read, second, reached) {
    expect error == :replaced
  } else if reached == second.bytes.size or first.bytes == second.bytes {
    expect error is none
  } else {
    expect error is none | some(:damaged(_))
  }
}

test "damage to any block isn't called replaced, whatever the gaps" (
  recipe: Recipe,
  positions: [u16; 3],
  holding: Holding,
) {
  title = recipes.make(recipe)
  block_size = title.layout.block_size
  volume = arriving.mount(title.bytes[..size_within(title, positions[0])])
  held = recipes.ranges_of(title, holding)
  blocks = title.bytes.chunks(block_size).list()
  for n, block in blocks {
    var flipped = copy block, download = copy title.bytes
    flipped[block_size - 1 - Int(positions[1]) % block_size] ^= 1
    for wrong in [flipped[..], blocks[Int(positions[2]) % blocks.size]] {
      download[n * block_size..][..block_size].copy_from(wrong)
      if Twins(volume).after_ranges(download, held).error is some(error) {
        expect error == :damaged(n * block_size)
      }
    }
  }
}
