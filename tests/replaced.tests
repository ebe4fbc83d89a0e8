// `catch_up` has to notice that a title was replaced, and never mistake damage for that.

import arriving { File }

fn title_of(path: Str, contents: List<u8>) -> List<u8> {
  arriving.plan([File { path, size: contents.size, first_needed: 0s, rate: 64_000 }])
    .write([contents])
}

const old_sound = List.filled(40_960, u8(1))

fn old_title() -> List<u8> { title_of("old.opus", old_sound) }

test "a longer title is called replaced, and the volume still works with its own" {
  (title, reissue) = (old_title(), title_of("new.opus", List.filled(81_920, u8(1))))
  expect title.size == 11 * 4_096

  var volume = arriving.mount(title[..8_192])
  expect volume.catch_up(reissue) fails :replaced
  expect volume.catch_up(reissue[..20]) fails :replaced
  expect volume.bytes_in() == 8_192 and not volume.is_complete()

  volume.catch_up(title)
  expect volume.read(title, "old.opus", 0, 40_960) == old_sound
}

expect "{arriving.ReadError.replaced}" == "the title has been replaced"

test "so is an edition that differs only in a file's bytes" {
  var volume = arriving.mount(old_title())
  expect volume.catch_up(title_of("old.opus", List.filled(40_960, u8(101)))) fails :replaced
}

fn long_sound(last: u8) -> List<u8> { List.filled(5_999_999, u8(1)) + [last] }

test "an edition that agrees with all that's been read is followed" {
  (first, second) = (title_of("a", long_sound(1)), title_of("a", long_sound(2)))
  var volume = arriving.mount(first[..8_192])
  volume.catch_up(second)
  expect volume.read(second, "a", 0, 6_000_000) == long_sound(2)
}

test "a download that began again is called replaced once it reaches a difference" {
  (first, second) = (title_of("a", long_sound(1)), title_of("a", long_sound(2)))
  var volume = arriving.mount(first)
  volume.catch_up(second[..8_192])
  expect volume.catch_up(second) fails :replaced
}

test "a flipped bit in the first block isn't called replaced" {
  title = old_title()
  var volume = arriving.mount(title), download = copy title
  for at in 0..4_096 {
    for bit in 0..8 {
      download[at] = title[at] ^ (u8(1) << bit)
      volume.catch_up(download) catch :damaged(0) {}
      expect volume.catch_up(title) succeeds
    }

    download[at] = title[at]
  }
}
