// The proofs start from a plan that succeeded. This tries that it does, over the whole range of
// times and rates, where the trees in rules.tests only have a few of each.

import arriving { File, Rate }

import ./samples

type Shift = Int where 0 <= it <= 62
data Timing { size: u8, start: u64, start_shift: Shift, rate: u64, rate_shift: Shift }

// Spreads a number over its bits and then shifts it down, so that every magnitude is common.
fn magnitude(seed: u64, shift: Shift) -> Int { Int((seed *% 0x9e37_79b9_7f4a_7c15) >> (shift + 1)) }

fn file_of(timing: Timing, path: Str) -> File {
  first_needed = min(magnitude(timing.start, timing.start_shift), 1 << 60) * 1us
  File {
    path,
    size: timing.size,
    first_needed,
    rate: Rate.of(magnitude(timing.rate, timing.rate_shift)),
  }
}

test "a book is refused only if it plays past the longest Duration" (
  first: Timing,
  second: Timing,
) {
  files = [file_of(first, "a/b"), file_of(second, "c")]
  if files.any(file => samples.played_at(file, file.size) >= 1 << 60) {
    expect arriving.plan(files) fails :bad_time(_)
    return
  }

  sample = samples.of_files(files, [], 64)
  volume = arriving.mount(sample.bytes)
  for i, file in files {
    expect volume.read(sample.bytes, file.path, 0, file.size) == sample.contents[i]
    expect volume.stat(file.path) is :file(status)
      and (status.first_needed, status.rate) == (file.first_needed, file.rate)
  }
}
