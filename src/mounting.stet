// Makes a Volume from a download. arriving.stet describes the public calls.

part of volume

pub fn mount(prefix: [u8]) -> Volume fails ReadError {
  claim if succeeds { result.has_just(prefix.size) }
  claim every title: Title {
    if title.is_written() and prefix.size >= 20 and title.bytes.starts_with(prefix) {
      succeeds and result.follows(title)
    }
  }

  mount_held(prefix, ranges.of_prefix(prefix.size))
}

pub fn mount_ranges(download: [u8], held: [ByteRange]) -> Volume fails ReadError {
  claim if succeeds { result.has_ranges(held, download.size) }
  claim every title: Title {
    if title.is_written() and ranges.covers_all(held, 0, 20) and title.is_held(download, held) {
      succeeds and result.follows(title)
    }
  }

  joined = ranges.join(held, download.size)
  proof ranges.no_gap_is_covered(joined, 0, 20)
  mount_held(download, joined)
}

// This and `mount_held_with` are a pair because `take_in` and `take_in_with` are.
fn mount_held(download: [u8], held: [ByteRange]) -> Volume fails ReadError {
  proved require are_apart(held) and every range in held { range.end <= download.size }
  claim if succeeds { result.is_up_to(held) }
  claim every title: Title {
    if title.is_written() and spans(held, 0, 20) and title.is_held(download, held) {
      succeeds and result.follows(title)
    }
  }

  var volume = of_header(header_in(download, held) else fail :not_ready)
  volume.take_in(download, held)
  volume
}

pub fn mount_with<E>(size: Size, fetch: fn(Size, edit [u8]) fails E) -> Volume fails E | ReadError {
  claim if succeeds { result.has_just(size) }
  claim every title: Title {
    every prefix: List<u8> {
      if title.is_written()
          and size >= 20
          and prefix.size == size
          and title.bytes.starts_with(prefix)
          and is_fetched_from(prefix) {
        succeeds and result.follows(title)
      }
    }
  }

  mount_held_with(ranges.of_prefix(size), fetch)
}

pub fn mount_ranges_with<E>(held: [ByteRange], fetch: fn(Size, edit [u8]) fails E) -> Volume
    fails E | ReadError {
  claim if succeeds { result.has_ranges(held, Size.largest()) }
  claim every title: Title {
    every download: List<u8> {
      if title.is_written()
          and ranges.covers_all(held, 0, 20)
          and title.is_held(download, held)
          and is_fetched_from(download) {
        succeeds and result.follows(title)
      }
    }
  }

  joined = ranges.join(held)
  proof ranges.no_gap_is_covered(joined, 0, 20)
  mount_held_with(joined, fetch)
}

fn mount_held_with<E>(held: [ByteRange], fetch: fn(Size, edit [u8]) fails E) -> Volume
    fails E | ReadError {
  proved require are_apart(held)
  claim if succeeds { result.is_up_to(held) }
  claim every title: Title {
    every download: List<u8> {
      if title.is_written()
          and spans(held, 0, 20)
          and title.is_held(download, held)
          and is_fetched_from(download) {
        succeeds and result.follows(title)
      }
    }
  }

  bytes = fetch_header(held, fetch) else fail ReadError.not_ready
  proof titles.starts_with_header()
  proof titles.held_bytes_are_right(held, 0, 20)
  var volume = of_header(bytes)
  volume.take_in_with(held, fetch)
  volume
}

fn of_header(bytes: HeaderBytes) -> Volume fails ReadError {
  claim every title: Title {
    if title.is_written() and title.bytes.starts_with(bytes) { succeeds and result.follows(title) }
  }

  proof titles.starts_with_header()
  (header, checksum) = blocks.read_header(bytes)
  Volume { header, header_bytes: bytes, checksum }
}
