// The `_with` calls have loops of their own, so they're compared with the calls on bytes in memory.

import arriving { BlockSize, ReadError }

import ./samples { Recipe, Sample }

fn fetch_from(download: [u8], at: Size, edit into: [u8]) fails ReadError {
  into.copy_from(download.slice(at, at + into.size) else fail :not_ready)
}

type Outcome<T> = answer(T) | refusal(ReadError)

fn outcome<T>(call: fn() -> T fails ReadError) -> Outcome<T> {
  :answer(call() catch error { return :refusal(error) })
}

fn expect_same_writing(sample: Sample) {
  var streamed = List<u8>()
  sample.layout.write_with(
    (file, at, edit into) => into.copy_from(sample.contents[file][at..at + into.size]),
    bytes => streamed.extend(bytes),
  )

  expect streamed == sample.bytes
}

fn expect_same_reading(sample: Sample, download: [u8]) {
  var plain = arriving.mount(download[..20])
  var streamed = arriving.mount_with(20, (at, edit into) => fetch_from(download, at, edit into))
  expect outcome(
    () => streamed.catch_up_with(
      download.size,
      (at, edit into) => fetch_from(download, at, edit into),
    )
  ) == outcome(() => plain.catch_up(download))
  expect streamed.bytes_in() == plain.bytes_in()

  for file in sample.files {
    ready = samples.ready_size(plain, file.path) else 0
    for (start, size) in [(0, file.size), (0, ready), (ready / 3, ready / 2), (ready, 1)] {
      expect outcome(
        () => streamed.read_with(
          file.path,
          start,
          size,
          (at, edit into) => fetch_from(download, at, edit into),
        )
      ) == outcome(() => plain.read(download, file.path, start, size))
    }
  }
}

fn expect_same_answers(sample: Sample, position: u32) {
  expect_same_writing(sample)

  at = 20 + Int(position) % (sample.bytes.size - 20)
  var damaged = copy sample.bytes
  damaged[at] ^= 1
  for download in [sample.bytes[..], sample.bytes[..at], damaged[..]] {
    expect_same_reading(sample, download)
  }
}

test "streaming gives the same answers, on a whole, partial or damaged download" (
  recipe: Recipe,
  position: u32,
) {
  expect_same_answers(samples.make(recipe), position)
}

test "and so it does with large blocks" (recipe: Recipe, block_size: BlockSize, position: u32) {
  expect_same_answers(samples.scaled(recipe, block_size), position)
}

test "and with full maps" {
  file = arriving.File { path: "a", size: 600 * 5_000 + 1, first_needed: 0s, rate: 64_000 }
  expect_same_answers(samples.of_files([file], [], 5_000), 513 * 5_000 - 1)
}
