// Ways to give a download to the reader.

import arriving { ByteRange, ReadError, Volume }

import ./model { has_byte }

// Returns the bytes with junk outside the ranges.
pub fn with_gaps(bytes: [u8], held: [ByteRange]) -> List<u8> {
  var download = List.filled(bytes.size, u8(0xa5))
  for range in held {
    end = min(range.end, bytes.size)
    if range.start < end {
      download[range.start..end].copy_from(bytes[range.start..end])
    }
  }

  download
}

// A `fetch` for a download that's in memory.
pub fn fetch_from(download: [u8], at: Size, edit into: [u8]) fails ReadError {
  into.copy_from(download.slice(at, at + into.size) else fail :not_ready)
}

// A `fetch` that fails the test if it's asked for a byte in a gap.
pub fn fetch_held(download: [u8], held: [ByteRange], at: Size, edit into: [u8]) {
  for offset in at..at + into.size { expect has_byte(held, offset) }
  into.copy_from(download[at..at + into.size])
}

// Mounts a download, and reads a file's first `size` bytes.
pub fn read_whole(download: [u8], path: Str, size: Size) -> List<u8> {
  arriving.mount(download).read(download, path, 0, size)
}

// ## Catching up in both ways

// How a call ended, as a value that can be compared.
pub type Outcome<T> = answer(T) | refusal(ReadError)

pub fn outcome<T>(call: fn() -> T fails ReadError) -> Outcome<T> {
  :answer(call() catch error { return :refusal(error) })
}

// Two volumes that are given the same downloads, one from memory and one by a `fetch`, and have to
// agree. `error` and `fetched` are of the last time that they caught up.
pub data Twins {
  plain: Volume,
  streamed: Volume,
  error: ReadError? = none,
  fetched: List<Fetch> = [],
}

pub data Fetch { at: Size, size: Size }

pub fn Twins.new(volume: Volume) -> Twins { Twins { plain: volume, streamed: volume } }

pub fn Twins.after_prefix(self, prefix: [u8]) -> Twins {
  var fetched = List<Fetch>()
  after = @after(
    (edit volume) => volume.catch_up(prefix),
    (edit volume) => volume.catch_up_with(prefix.size, (at, edit into) => {
      fetched.push(Fetch { at, size: into.size })
      fetch_from(prefix, at, edit into)
    }),
  )

  Twins { ..after, fetched }
}

// The gaps are filled with junk.
pub fn Twins.after_ranges(self, bytes: [u8], held: [ByteRange]) -> Twins {
  download = with_gaps(bytes, held)
  var fetched = List<Fetch>()
  after = @after(
    (edit volume) => volume.catch_up_ranges(download, held),
    (edit volume) => volume.catch_up_ranges_with(held, (at, edit into) => {
      fetched.push(Fetch { at, size: into.size })
      fetch_held(download, held, at, edit into)
    }),
  )

  Twins { ..after, fetched }
}

fn Twins.after(
  self,
  from_memory: fn(edit Volume) fails ReadError,
  by_fetch: fn(edit Volume) fails ReadError,
) -> Twins {
  var plain = copy @plain, streamed = copy @streamed
  ended = outcome(() => from_memory(edit plain))
  expect ended == outcome(() => by_fetch(edit streamed))
  expect streamed.bytes_in() == plain.bytes_in()
  if ended is :refusal(:replaced) { expect plain.bytes_in() == @plain.bytes_in() }

  Twins { plain, streamed, error: if ended is :refusal(error) { error } else { none } }
}
