// Tries the rules in NOTES.md on generated trees, through the calls that a user has. What's
// expected is worked out here in a plain way, from the list of files and from FORMAT.md.

import arriving { File, Volume }

import ./recipes { Recipe, Speed }
import ./samples { Sample }

test "every prefix mounts, and gives only right listings and right bytes" (recipe: Recipe) {
  sample = recipes.make(recipe)
  listings = sample.listings()
  for block_count in 1..=sample.layout.block_count() {
    prefix = sample.prefix(block_count)
    volume = arriving.mount(prefix)
    expect volume.is_complete() == (prefix.size == sample.bytes.size)

    for folder, names in listings {
      listed = volume.list(folder) catch :not_ready {
        expect not volume.is_complete()
        continue
      }

      expect listed.map(entry => entry.name) == names.keys().sorted()
      for entry in listed {
        expect entry.kind == volume.stat(samples.join(folder, entry.name))
      }
    }

    for i, file in sample.files { expect_right_file(volume, prefix, file, sample.contents[i]) }
  }
}

fn expect_right_file(volume: Volume, prefix: [u8], file: File, contents: [u8]) {
  ready = samples.ready_size(volume, file.path)
  if volume.is_complete() { expect ready == file.size }
  end = ready else return

  expect volume.stat(file.path) is :file(status)
    and (status.size, status.first_needed, status.rate) == (file.size, file.first_needed, file.rate)
    and (status.ready.start, status.ready.end) == (0, end)

  expect volume.read(prefix, file.path, 0, end) == contents[..end]
  expect volume.read(prefix, file.path, end / 3, end / 2) == contents[end / 3..end / 3 + end / 2]
  if end < file.size {
    expect volume.read(prefix, file.path, end, 1) fails :not_ready
  }
}

test "data blocks come by earliest deadline, and each is ready once it's in" (recipe: Recipe) {
  sample = recipes.make(recipe)
  var expected = List<(Int, Int, Int)>()
  for i, file in sample.files {
    for offset in 0..file.size by recipe.block_size {
      expected.push(
        (samples.played_at(file, offset), i, min(offset + recipe.block_size, file.size))
      )
    }
  }

  expected.sort()
  indexes = sample.index_blocks()
  data_blocks = List
    .filled_by(sample.layout.block_count(), block => block)
    .filter(block => not indexes.has(block))
  expect data_blocks.size == expected.size

  readiness = sample.readiness()
  for n, (deadline, file, end) in expected {
    block = data_blocks[n]
    expect readiness[block + 1][file] == end and readiness[block][file] != end
    expect sample.layout.deadline(block) == deadline * 1us
  }
}

test "an index block is started only when the one before has no room for an entry" (
  recipe: Recipe,
) {
  unused = recipes.make(recipe).index_blocks().values()
  expect unused[..unused.size - 1].all(size => 0 <= size < 8)
}

test "a file doesn't wait behind a directory that's needed later, however slightly" {
  (later, delay) = each((0.9s, 16ms), (1us, 56ms - 1us))
  files = [
    File { path: "b/{"n".repeat(200)}", size: 10, first_needed: later, rate: none },
    File { path: "a/x", size: 10, first_needed: 0s, rate: none },
  ]

  // A block takes 8 ms. The second is a/x, and the seventh is the other file.
  sample = samples.of_files(files, [], 64)
  expect arriving.mount(sample.prefix(2)).ready("a/x").end == 10
  expect sample.layout.starting_delay(64_000) == delay
}

// Plays every byte of every file, and returns whether one isn't ready in time. An empty file only
// has to be found.
fn stalls(sample: Sample, speed: Int, delay: Int) -> Bool {
  readiness = sample.readiness()
  for i, file in sample.files {
    for offset in 0..max(file.size, 1) {
      bytes_in = i128(delay + samples.played_at(file, offset)) * speed / 8_000_000
      blocks_in = Int(min(bytes_in / sample.layout.block_size, sample.layout.block_count()))
      ready = readiness[blocks_in][i] else return true
      if ready <= offset and file.size > 0 { return true }
    }
  }

  false
}

test "playing never stalls after the delay, and would a microsecond sooner" (
  recipe: Recipe,
  speed: Speed,
) {
  sample = recipes.make(recipe)
  delay = (try sample.layout.starting_delay(speed)).micros()
  expect not stalls(sample, speed, delay)
  if delay > 0 { expect stalls(sample, speed, delay - 1) }
}

test "the reader gives the layout's delay, by the time that it lists the root" (
  recipe: Recipe,
  speed: Speed,
  any_speed: arriving.Rate,
) {
  sample = recipes.make(recipe)
  for block_count in 1..=sample.layout.block_count() {
    volume = arriving.mount(sample.prefix(block_count))
    delay = volume.starting_delay(speed) catch :not_ready {
      expect volume.list("") fails :not_ready
      continue
    }

    expect delay == sample.layout.starting_delay(speed)
    expect volume.starting_delay(any_speed) == sample.layout.starting_delay(any_speed)
  }
}

test "a curve with many corners can span blocks" {
  // Each file is needed after a longer gap than the one before, so each is a corner.
  files = List.filled_by(60, i => File {
    path: "{i}/a",
    size: 6_400,
    first_needed: i * i * 1s,
    rate: none,
  })

  layout = arriving.plan(files, block_size: 64)
  bytes = layout.write(files.map(file => List.filled(file.size, u8(1))))
  expect arriving.mount(bytes[..5 * 64]).starting_delay(1) fails :not_ready

  volume = arriving.mount(bytes[..10 * 64])
  for speed in 1..60_000 by 97 {
    expect volume.starting_delay(speed) == layout.starting_delay(speed)
  }
}

// Reads each block of each file that it can, and returns whether any was refused.
fn refuses_something(sample: Sample, download: [u8]) -> Bool {
  var volume = arriving.mount(sample.bytes[..20]), has_refused = false
  volume.catch_up(download) catch :damaged(_) { has_refused = true }
  for i, file in sample.files {
    for at in 0..(samples.ready_size(volume, file.path) else 0) by sample.layout.block_size {
      size = min(sample.layout.block_size, file.size - at)
      bytes = volume.read(download, file.path, at, size) catch :damaged(_) {
        has_refused = true
        continue
      }

      expect bytes == sample.contents[i][at..at + size]
    }
  }

  has_refused
}

test "a flipped bit is noticed, and gives no wrong byte" (recipe: Recipe, position: u16, bit: u8) {
  sample = recipes.make(recipe)
  expect not refuses_something(sample, sample.bytes)

  var download = copy sample.bytes
  download[20 + Int(position) % (download.size - 20)] ^= u8(1) << (bit % 8)
  expect refuses_something(sample, download)
}

test "a download that's resumed from another edition gives none of that one's bytes" {
  file = recipes.FileRecipe { folder: 1, name_size: 9, size: 900, start: 0, rate: 2 }
  recipe = Recipe { files: [file, file], has_empty_folders: false, block_size: 64 }
  (first, second) = (recipes.make(recipe, seed: 1), recipes.make(recipe, seed: 2))

  // The first map is in the second block, and until then the editions are the same.
  for block_count in 2..first.layout.block_count() {
    prefix = first.prefix(block_count)
    expect refuses_something(first, prefix + second.bytes[prefix.size..])
  }
}
