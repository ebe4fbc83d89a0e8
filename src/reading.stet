// Reads a file's bytes, and checks every block that they come from.

part of volume

// Returns exactly `size` bytes of a file, from offset `at`. `download` has what has arrived, with
// each byte at its offset in the volume. Its gaps, if it has any, aren't looked at.
pub fn Volume.read(self, download: [u8], path: Str, at: Size, size: Size) -> List<u8>
    fails ReadError {
  claim never panics
  claim terminates
  claim if succeeds { result.size == size }

  // A title's files give only their own bytes, and all of those that have arrived.
  claim every title: Title {
    every file: Size {
      if @is_reading(title, download, path, file) {
        if succeeds {
          appears_at(title.contents[file], result, at)
        } else {
          not @has_arrived(title, download, file, at, size)
        }
      }
    }
  }

  // If nothing is damaged, a range that's within a file is only refused for now.
  claim every title: Title {
    every file: Size {
      if @is_reading(title, download, path, file)
          and @is_undamaged_in(download, title)
          and at + size <= title.contents[file].size {
        succeeds or fails :not_ready
      }
    }
  }

  places = @places_of(path, at, size)
  if size == 0 { return [] }

  proof places_hold_file(self, places, at / @header.block_size)
  trim(copy_blocks(download, places, @header.block_size), @header.block_size, at, size)
}

// The same, for a download that's kept elsewhere. `fetch` is asked once for each run of neighboring
// blocks.
pub fn Volume.read_with<E>(
  self,
  path: Str,
  at: Size,
  size: Size,
  fetch: fn(Size, edit [u8]) fails E,
) -> List<u8> fails E | ReadError {
  claim if succeeds { result.size == size }
  claim every title: Title {
    every file: Size {
      every download: List<u8> {
        if @is_reading(title, download, path, file) and is_fetched_from(download) {
          if succeeds {
            appears_at(title.contents[file], result, at)
          } else {
            not @has_arrived(title, download, file, at, size)
          }
        }
      }
    }
  }

  places = @places_of(path, at, size)
  if size == 0 { return [] }

  proof places_hold_file(self, places, at / @header.block_size)
  trim(fetch_blocks(places, @header.block_size, fetch), @header.block_size, at, size)
}

// Cuts whole blocks down to the range of a file that they were read for.
fn trim(take bytes: List<u8>, block_size: BlockSize, at: Size, size: Size) -> List<u8> {
  require at % block_size + size <= bytes.size
  claim result.size == size
  claim every contents: List<u8> {
    if at + size <= contents.size
        and are_blocks_from(old bytes, block_size, contents, at / block_size) {
      appears_at(contents, result, at)
    }
  } by {
    blocks_join(old bytes, block_size, contents, at / block_size, old bytes.size / block_size)
  }

  skipped = at % block_size
  bytes.truncate(skipped + size)
  bytes.remove_range(0, skipped)
  bytes
}

// Returns where the blocks are that hold a range of a file. A directory can state any size, so this
// comes before anything is allocated.
fn Volume.places_of(self, path: Str, at: Size, size: Size) -> [Place] fails ReadError {
  from self
  claim if succeeds { result.size * @header.block_size <= 2 * timing.max_file_size }
  claim if succeeds and size > 0 {
    result.size * @header.block_size >= at % @header.block_size + size
  }

  claim every title: Title {
    every index: Size {
      if @follows(title) and title.has_file_at(path, index) {
        if succeeds {
          at + size <= title.contents[index].size
            and @are_places(result, title, index, at / @header.block_size)
        } else {
          (size == 0 or not @has_bytes(title, index, at, at + size))
            and (at + size > title.contents[index].size or fails :not_ready)
        }
      }
    }
  }

  prove every title: Title {
    every index: Size {
      if @follows(title) and @has_nothing_of(title, index) { not @has_byte(title, index, at) }
    }
  } by {
    nothing_is_in(self, title, index, at)
  }

  file = @find_file(path)
  if at + size > file.track.size { fail :past_end }
  if size == 0 { return file.places[..0] }
  @places_in(file, at, size) else fail :not_ready
}

// Returns the places of some of a file's bytes, if all of those are in.
fn Volume.places_in(self, file: MappedFile, at: Size, size: Size) -> [Place]? {
  from file
  require size > 0 and at + size <= file.track.size
  claim if result is some(places) {
    places.size == (at + size).ceil_div(@header.block_size) - at / @header.block_size
  }

  claim every title: Title {
    every index: Size {
      if @is_mapping_of(file, title, index) {
        if result is some(places) {
          @are_places(places, title, index, at / @header.block_size)
        } else {
          not @has_bytes(title, index, at, at + size)
        }
      }
    }
  } by {
    map_is_right(self, file, title, index)
  }

  (first, end) = (at / @header.block_size, (at + size).ceil_div(@header.block_size))
  if end > file.places.size {
    prove not @has_mapped_byte(file, at + size - 1)
    return none
  }

  count = @count_in(file.places[first..end])
  if first + count < end {
    spec missing = max(at, (first + count) * @header.block_size)
    prove at <= missing < at + size and not @has_mapped_byte(file, missing)
    return none
  }

  file.places[first..end]
}

// Returns whole blocks, and only if each has its checksum.
fn copy_blocks(download: [u8], places: [Place], block_size: BlockSize) -> List<u8> fails ReadError {
  require places.size * block_size <= 2 * timing.max_file_size
  claim succeeds == are_intact(download, places, block_size)
  claim if succeeds {
    result.size == places.size * block_size and are_blocks_of(download, result, places, block_size)
  }

  var bytes = List<u8>()
  bytes.reserve(places.size * block_size)
  for i, place in places {
    // The bytes so far are the download's own, from the places that are done.
    invariant bytes.size == i * block_size
      and are_blocks_of(download, bytes, places[..i], block_size)

    start = place.block * block_size
    block = download.slice(start, start + block_size) else fail :not_ready
    if blocks.data_checksum(block) != place.checksum { fail :damaged(start) }
    bytes.extend(block)
  }

  bytes
}

// The same, for a download that's kept elsewhere.
fn fetch_blocks<E>(
  places: [Place],
  block_size: BlockSize,
  fetch: fn(Size, edit [u8]) fails E,
) -> List<u8> fails E | ReadError {
  require places.size * block_size <= 2 * timing.max_file_size
  claim if succeeds { result.size == places.size * block_size }
  claim if succeeds { have_checksums(result, places, block_size) }

  claim every download: List<u8> {
    if is_fetched_from(download) {
      if succeeds {
        are_blocks_of(download, result, places, block_size)
      } else {
        not are_intact(download, places, block_size)
      }
    }
  }

  var bytes = List.filled(places.size * block_size, u8(0)), run_start = 0
  for i, place in places {
    // The blocks from `run_start` on are neighbors that are still to be fetched.
    invariant 0 <= run_start <= i and (i < places.size or run_start == i)
    invariant are_neighbors(places[run_start..min(i + 1, places.size)])
    invariant have_checksums(bytes, places[..run_start], block_size)
    invariant every download: List<u8> {
      if is_fetched_from(download) {
        are_blocks_of(download, bytes, places[..run_start], block_size)
      }
    }

    if places.get(i + 1) is some(next) and next.block == Int(place.block) + 1 { continue }

    spec before = bytes
    fetch_run(
      places[run_start..i + 1],
      block_size,
      edit bytes[run_start * block_size..(i + 1) * block_size],
      fetch,
    )

    // Fetching a run leaves the blocks before it as they were.
    proof one_more_run(before, bytes, block_size, run_start, i + 1)
    run_start = i + 1
  }

  bytes
}

fn fetch_run<E>(
  places: [Place],
  block_size: BlockSize,
  edit run: [u8],
  fetch: fn(Size, edit [u8]) fails E,
) fails E | ReadError {
  require places.size > 0 and run.size == places.size * block_size
  proved require are_neighbors(places)
  claim if succeeds { have_checksums(run, places, block_size) }
  claim every download: List<u8> {
    if is_fetched_from(download) {
      if succeeds {
        are_blocks_of(download, run, places, block_size)
      } else {
        not are_intact(download, places, block_size)
      }
    }
  }

  call_fetch(places[0].block * block_size, edit run, fetch)
  check_blocks(run, places, block_size)
}

fn check_blocks(bytes: [u8], places: [Place], block_size: BlockSize) fails ReadError {
  require bytes.size == places.size * block_size
  claim succeeds == have_checksums(bytes, places, block_size)

  for i, place in places {
    checksum = blocks.data_checksum(bytes[i * block_size..(i + 1) * block_size])
    if checksum != place.checksum { fail :damaged(place.block * block_size) }
  }
}
