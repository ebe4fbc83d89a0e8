// What to download, and how long to wait, to start listening anywhere.

import arriving { ByteRange, File, Volume }

import ./downloads
import ./model { DataBlock }
import ./recipes { Holding, Recipe, Speed }
import ./samples { Sample, played_at }
import ./titles { block_ranges, byte_ranges, indexes_of_l }

// A listener's download of a title, with junk in its gaps, and the volume that follows it.
type Player { title: read Sample, held: List<ByteRange>, download: List<u8>, volume: Volume }

fn Player.new(title: Sample, held: [ByteRange]) -> Player {
  from title

  download = downloads.with_gaps(title.bytes, held)
  Player { title, held, volume: arriving.mount_ranges(download, held), download }
}

// Downloads these ranges as well, and catches up.
fn Player.get(edit self, ranges: [ByteRange]) {
  @held.extend(ranges)
  @download = downloads.with_gaps(@title.bytes, @held)
  @volume.catch_up_ranges(@download, @held)
}

fn Player.get_list(edit self, position: Duration) { @get(@volume.to_download(position)) }

// Returns false if some of a file's bytes aren't ready, and otherwise expects the right ones.
fn Player.can_read(self, file: Size, at: Size, size: Size) -> Bool {
  path = @title.files[file].path
  bytes = @volume.read(@download, path, at, size) catch :not_ready { return false }
  expect bytes == @title.contents[file][at..at + size]
  true
}

test "the list has the cover, a chapter's first block, and what's played from the position on" {
  volume = arriving.mount(titles.title_b().prefix(1))
  expect volume.to_download(6.5s) == byte_ranges([(4_096, 16_384), (40_960, 98_304)])
  for (speed, wait) in [(32_768, 4.5s), (16_384, 21.5s), (70_000, 1.872458s)] {
    expect volume.resuming_delay(6.5s, speed) == wait
  }
}

test "a block is needed until its last byte has finished" {
  volume = arriving.mount(titles.title_b().prefix(1))
  for (position, list, wait) in [
    (-1s, block_ranges([(1, 23)]), 4s),
    (0s, block_ranges([(1, 23)]), 4s),
    (4s, block_ranges([(1, 3), (7, 23)]), 5s),
    (4.000001s, block_ranges([(1, 3), (7, 7), (9, 23)]), 4.000001s),
    (9.999755s, block_ranges([(1, 3), (13, 23)]), 4.999755s),
    (9.999756s, block_ranges([(1, 3), (13, 23)]), 4.999756s),
    (9.999999s, block_ranges([(1, 3), (13, 23)]), 4.999999s),
    (10s, block_ranges([(1, 2), (14, 23)]), 3s),
    (19.76538s, block_ranges([(1, 2), (14, 14), (23, 23)]), 4s),
    (19.765381s, block_ranges([(1, 2), (14, 14), (23, 23)]), 4s),
    (19.765624s, block_ranges([(1, 2), (14, 14), (23, 23)]), 4s),
    (19.765625s, block_ranges([(1, 2)]), 2s),
  ] {
    expect volume.to_download(position) == list
    expect volume.resuming_delay(position, 32_768) == wait
  }
}

test "the byte that's playing is listed, even if it's the last of its block" {
  title = titles.title_l()
  var player = Player(title, indexes_of_l())
  expect player.volume.to_download(499.9999s) == block_ranges([(1, 1), (500, 1_202)])
  expect player.volume.resuming_delay(499.9999s, 65_536) == 1.4999s

  player.get_list(499.9999s)
  expect player.can_read(0, 2_047_999, 1)
}

test "the list leaves out what's held, and has what's been dropped" {
  bytes = titles.title_b().bytes
  var volume = arriving.mount_ranges(bytes, titles.scattered())
  expect volume.to_download(6.5s) == block_ranges([(1, 2), (14, 22)])
  expect volume.resuming_delay(6.5s, 32_768) == 2s

  volume.catch_up_ranges(bytes, block_ranges([(7, 7), (9, 9)]))
  expect volume.to_download(0s) == block_ranges([(1, 6), (8, 8), (10, 23)])
  expect volume.resuming_delay(0s, 32_768) == 3s

  volume.catch_up_ranges(bytes, block_ranges([(1, 23)]))
  expect volume.to_download(0s) == []
  expect volume.resuming_delay(0s, 32_768) == 0s
}

test "the index blocks come first, one at a time" {
  title = titles.title_l()
  var player = Player(title, byte_ranges([(0, 20)]))
  for block in [0, 502, 1_014] {
    expect player.volume.to_download(1_100s) == block_ranges([(block, block)])
    expect player.volume.resuming_delay(1_100s, 32_768) fails :not_ready
    player.get_list(1_100s)
  }

  expect player.volume.to_download(1_100s) == block_ranges([(1, 1), (1_103, 1_202)])
  expect player.volume.resuming_delay(1_100s, 32_768) == 2s
}

test "a book with no files is just its index block" {
  bytes = arriving.plan([]).write([])
  expect bytes.size == 4_096

  var volume = arriving.mount_ranges(bytes, byte_ranges([(0, 20)]))
  expect volume.to_download(0s) == block_ranges([(0, 0)])
  expect volume.resuming_delay(0s, 1) fails :not_ready

  volume.catch_up_ranges(bytes, block_ranges([(0, 0)]))
  expect volume.is_complete() and volume.list("") == [] and volume.to_download(0s) == []
  expect volume.resuming_delay(0s, 1) == 0s
}

test "what's held beyond an unread index block isn't asked for again" {
  bytes = titles.title_l().bytes
  held = block_ranges([(0, 0), (600, 1_202)])
  var volume = arriving.mount_ranges(bytes, held)
  expect volume.to_download(1_100s) == block_ranges([(502, 502)])

  volume.catch_up_ranges(bytes, held + block_ranges([(502, 502)]))
  expect volume.to_download(1_100s) == block_ranges([(1, 1)])
  expect volume.resuming_delay(1_100s, 32_768) == 1s
}

test "a damaged data block is listed once it's dropped" {
  var download = titles.title_b().bytes
  download[11 * 4_096] ^= 1
  var volume = arriving.mount_ranges(download, block_ranges([(0, 0), (10, 13)]))
  volume.catch_up_ranges(download, block_ranges([(0, 0), (10, 10), (12, 13)]))
  expect volume.to_download(6.5s) == block_ranges([(1, 3), (11, 11), (14, 23)])
}

test "a damaged index block is listed again" {
  var download = titles.title_l().bytes, volume = arriving.mount(download[..20])
  download[502 * 4_096] ^= 1
  expect volume.catch_up(download) fails :damaged(502 * 4_096)
  expect volume.to_download(0s) == block_ranges([(502, 502)])
}

// ## Joining ranges across an index block

test "a row of ranges with index blocks between them is one range, which completes the volume" {
  title = titles.title_l()
  var player = Player(title, indexes_of_l())
  expect player.volume.to_download(0s) == byte_ranges([(4_096, 4_927_488)])
  expect player.volume.resuming_delay(0s, 65_536) == 0.5s

  player.get_list(0s)
  expect player.volume.is_complete() and player.volume.to_download(0s) == []
  expect player.can_read(0, 0, 4_915_200)
}

test "an index block is only listed between two ranges" {
  volume = arriving.mount_ranges(titles.title_l().bytes, indexes_of_l())
  for (position, first) in [(500s, 501), (501s, 503), (1_100s, 1_103)] {
    expect volume.to_download(position) == block_ranges([(1, 1), (first, 1_202)])
    expect volume.resuming_delay(position, 65_536) == 1s
  }
}

test "ranges that are two blocks apart stay apart, and nothing is added at either end" {
  bytes = titles.title_l().bytes
  for (held, list) in [
    (block_ranges([(0, 0), (501, 502), (1_014, 1_014)]), block_ranges([(1, 500), (503, 1_202)])),
    (block_ranges([(0, 0), (502, 503), (1_014, 1_014)]), block_ranges([(1, 501), (504, 1_202)])),
    (block_ranges([(0, 0), (502, 502), (1_014, 1_202)]), block_ranges([(1, 1_013)])),
    (block_ranges([(0, 502), (1_014, 1_014)]), block_ranges([(503, 1_202)])),
  ] {
    expect arriving.mount_ranges(bytes, held).to_download(0s) == list
  }
}

test "an index block that has been dropped joins ranges too" {
  bytes = titles.title_l().bytes
  var volume = arriving.mount_ranges(bytes, indexes_of_l())
  volume.catch_up_ranges(bytes, block_ranges([(0, 0)]))
  expect volume.to_download(0s) == block_ranges([(1, 1_202)])
}

test "nothing is joined while an index block is unread" {
  volume = arriving.mount(titles.title_l().prefix(1))
  expect volume.to_download(0s) == block_ranges([(502, 502)])
  expect volume.resuming_delay(0s, 65_536) fails :not_ready
}

test "the wait counts the time that the joining blocks take" {
  // At the rate of playing, the first block takes 1 s, and each index block puts the rest 1 s
  // later.
  volume = arriving.mount_ranges(titles.title_l().bytes, indexes_of_l())
  expect volume.resuming_delay(0s, 32_768) == 3s
}

test "a data block that's held or isn't needed doesn't join ranges" {
  held = indexes_of_l() + block_ranges([(700, 700)])
  volume = arriving.mount_ranges(titles.title_l().bytes, held)
  expect volume.to_download(0s) == block_ranges([(1, 699), (701, 1_202)])
  expect volume.to_download(2s) == block_ranges([(1, 1), (3, 699), (701, 1_202)])
}

// ## Sending for a byte by its own position

test "a chapter of variable bit rate is resumed by its byte, where the clock misses it" {
  title = titles.title_v()
  var player = Player(title, recipes.ranges_of(title, Holding { pieces: [], has_indexes: true }))
  expect player.volume.to_download(660s) == block_ranges([(2_349, 4_697)])
  expect player.volume.to_download(330s) == block_ranges([(1, 1), (1_292, 4_697)])
  expect player.volume.resuming_delay(330s, 1_000_000) == 65.536ms

  player.get_list(330s)
  expect player.can_read(0, 5_280_000, 1)
}

test "a picture that was first needed before the position is listed for its own" {
  title = titles.title_b()
  var player = Player(title, block_ranges([(0, 0)]))
  player.get_list(6.5s)
  expect player.volume.read(title.bytes, "map.png", 0, 4_096) fails :not_ready
  expect player.volume.to_download(4s) == block_ranges([(7, 9)])

  player.get(block_ranges([(7, 8)]))
  expect player.can_read(2, 0, 4_096)
}

// ## Any tree, ranges and position

// A position that's within a microsecond of when some byte is played, or else any at all.
data Start { file: u8, offset: u16, nudge: Nudge, other: Duration? }
type Nudge = Int where -1 <= it <= 1

fn position_of(title: Sample, start: Start) -> Duration {
  if start.other is some(position) { return position }
  if title.files.is_empty() { return 0s }

  // Three in four are the first or the last byte of a block, or its end.
  (file, block_size) = (title.files[Int(start.file) % title.files.size], title.layout.block_size)
  at = Int(start.offset) % (file.size + 1)
  end = min(at - at % block_size + block_size, file.size)
  edges = [at, at - at % block_size, end - 1, end]
  (played_at(file, max(edges[Int(start.offset) % 4], 0)) + start.nudge) * 1us
}

// Whether a listener who starts at `position` is played any of the byte at `at`.
fn is_played(file: File, at: Size, position: Int) -> Bool {
  elapsed = position - file.first_needed.micros()
  rate = file.rate else return elapsed <= 0 or file.first_needed == 0s
  at >= i128(elapsed) * rate / 8_000_000
}

// Returns the blocks that have a byte that's played, and the first of each file that has any.
fn needed_blocks(title: Sample, position: Int) -> List<DataBlock> {
  all = model.data_blocks(title)
  played = all.filter(each => is_played(title.files[each.file], each.end - 1, position))
  all.filter(
    each => played.has(each) or (each.start == 0 and played.any(it => it.file == each.file))
  )
}

// Joins each two ranges that are exactly one block apart, unless that's a data block.
fn with_fewer_requests(title: Sample, list: [ByteRange]) -> List<ByteRange> {
  block_size = title.layout.block_size
  data_starts = model.data_blocks(title).map(each => each.block * block_size)
  var fewer = List<ByteRange>()
  for range in list {
    if edit fewer.last() is some(last)
        and range.start - last.end == block_size
        and not data_starts.has(last.end) {
      last.end = range.end
    } else {
      fewer.push(range)
    }
  }

  fewer
}

test "the list is just the needed blocks that aren't held, and the index blocks that join them" (
  recipe: Recipe,
  holding: Holding,
  start: Start,
) {
  title = recipes.make(recipe)
  (position, block_size) = (position_of(title, start), title.layout.block_size)
  held = recipes.ranges_of(title, holding) + byte_ranges([(0, 20)])
  is_held = model.held_blocks(title, held)
  volume = arriving.mount_ranges(downloads.with_gaps(title.bytes, held), held)

  var list = List<ByteRange>()
  if title.index_blocks().keys().first_where(block => not is_held[block]) is some(block) {
    model.append(edit list, block * block_size, (block + 1) * block_size)
  } else {
    for each in needed_blocks(title, max(position.micros(), 0)) {
      if not is_held[each.block] {
        model.append(edit list, each.block * block_size, (each.block + 1) * block_size)
      }
    }
  }

  expect volume.to_download(position) == with_fewer_requests(title, list)
}

// Downloads the list in order, and returns whether a needed block can't be read when it's due.
fn stalls(title: Sample, held: [ByteRange], position: Duration, speed: Int, wait: Int) -> Bool {
  start = max(position.micros(), 0)
  var player = Player(title, held)
  list = player.volume.to_download(position)
  for each in needed_blocks(title, start) {
    file = title.files[each.file]
    due = max(played_at(file, each.start) - start, 0)
    var left = Int(min(i128(wait + due) * speed / 8_000_000, title.bytes.size))
    var sent = List<ByteRange>()

    // A listed block is in when all of it has been sent, even if part of it was held before.
    left -= left % title.layout.block_size
    for range in list {
      sent.push(ByteRange { ..range, end: min(range.end, range.start + left) })
      left = max(left - (range.end - range.start), 0)
    }

    // Blocks come in order of their deadlines, so this is never less than was sent before.
    player.get(sent)
    if not player.can_read(each.file, each.start, each.end - each.start) { return true }
  }

  false
}

// Downloads what's listed for a position, and expects that a file's byte then reads rightly.
fn expect_brought(title: Sample, holding: Holding, position: Duration, file: Size, at: Size) {
  var player = Player(title, recipes.ranges_of(title, Holding { ..holding, has_indexes: true }))
  player.get_list(position)
  expect player.can_read(file, at, 1)
}

test "any byte can be sent for by its own position" (recipe: Recipe, holding: Holding) {
  title = recipes.make(recipe)
  for each in model.data_blocks(title) {
    for at in [each.start, each.end - 1] {
      expect_brought(title, holding, played_at(title.files[each.file], at) * 1us, each.file, at)
    }
  }
}

test "the list brings the byte that's playing" (recipe: Recipe, holding: Holding) {
  title = recipes.make(recipe)
  for each in model.data_blocks(title) {
    file = title.files[each.file]
    rate = file.rate else continue
    for nudge in -1..=1 {
      time = played_at(file, each.end) + nudge
      at = max(time - file.first_needed.micros(), 0) * rate / 8_000_000
      if 0 <= at < file.size { expect_brought(title, holding, time * 1us, each.file, at) }
    }
  }
}

test "playing never stalls after the wait, and a block would be late a microsecond sooner" (
  recipe: Recipe,
  holding: Holding,
  start: Start,
  speed: Speed,
) {
  title = recipes.make(recipe)
  position = position_of(title, start)
  held = recipes.ranges_of(title, Holding { ..holding, has_indexes: true })
  wait = (try arriving.mount_ranges(title.bytes, held).resuming_delay(position, speed)).micros()
  expect not stalls(title, held, position, speed, wait)
  if wait > 0 { expect stalls(title, held, position, speed, wait - 1) }
}
