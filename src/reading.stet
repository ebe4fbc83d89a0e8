// Reads a file's bytes, and checks every block that they come from.

part of volume

// Returns exactly `size` bytes of a file, from offset `at`. `prefix` is all that has arrived.
pub fn Volume.read(self, prefix: [u8], path: Str, at: Size, size: Size) -> List<u8>
    fails ReadError {
  claim never panics
  claim terminates
  claim if succeeds { result.size == size }

  @read_with(path, at, size, (offset, edit into) => fetch_from(prefix, offset, edit into))
}

// The same, for a prefix that's kept elsewhere. `fetch` is asked once for each run of neighboring
// blocks.
pub fn Volume.read_with<E>(
  self,
  path: Str,
  at: Size,
  size: Size,
  fetch: fn(Size, edit [u8]) fails E,
) -> List<u8> fails E | ReadError {
  claim if succeeds { result.size == size }

  places = @places_of(path, at, size)
  if size == 0 { return [] }

  var bytes = fetch_blocks(places, @header.block_size, fetch)
  skipped = at % @header.block_size
  bytes.truncate(skipped + size)
  bytes.remove_range(0, skipped)
  bytes
}

// Returns where the blocks are that hold a range of a file. A directory can state any size, so this
// comes before anything is allocated.
fn Volume.places_of(self, path: Str, at: Size, size: Size) -> [Place] fails ReadError {
  from self
  claim if succeeds { result.size * @header.block_size <= 2 * timing.max_file_size }
  claim if succeeds and size > 0 {
    result.size * @header.block_size >= at % @header.block_size + size
  }

  file = @find_file(path)
  if at + size > file.track.size { fail :past_end }
  if size == 0 { return file.places[..0] }
  if at + size > @ready_range(file).end { fail :not_ready }
  file.places[at / @header.block_size..(at + size).ceil_div(@header.block_size)]
}

// Returns whole blocks, and only if each has its checksum.
fn fetch_blocks<E>(
  places: [Place],
  block_size: BlockSize,
  fetch: fn(Size, edit [u8]) fails E,
) -> List<u8> fails E | ReadError {
  require places.size * block_size <= 2 * timing.max_file_size
  claim if succeeds { result.size == places.size * block_size }

  var bytes = List.filled(places.size * block_size, u8(0)), run_start = 0
  for i, place in places {
    if places.get(i + 1) is some(next) and next.block == Int(place.block) + 1 { continue }

    edit run = bytes[run_start * block_size..(i + 1) * block_size]
    fetch(places[run_start].block * block_size, edit run)
    check_blocks(run, places[run_start..i + 1], block_size)
    run_start = i + 1
  }

  bytes
}

fn check_blocks(bytes: [u8], places: [Place], block_size: BlockSize) fails ReadError {
  require bytes.size == places.size * block_size

  for i, place in places {
    checksum = blocks.data_checksum(bytes[i * block_size..(i + 1) * block_size])
    if checksum != place.checksum { fail :damaged(place.block * block_size) }
  }
}
