// The spec's promises, from a publisher's files to a listener's calls. Each is proved for every
// tree, block size, prefix and speed, and those in gap_promises.stet for any ranges and position.

part gap_promises

import ../arriving { BlockSize, ByteRange, File, Rate, ReadError, Volume }
import ./catalog
import ./layout
import ./outline { names_in }
import ./packing
import ./ranges
import ./timing
import ./title as titles { Title }
import ./volume as volumes

// What a publisher gives to `plan`.
pub data Book { files: [File], empty_folders: [Str], block_size: BlockSize }

// Whether a title is what `plan` and `write` make of a book and the title's contents.
pub spec fn is_published(book: Book, title: Title) -> Bool {
  title.is_written() and title.layout.catalog.describes(book.files, book.empty_folders)
}

// Whether a volume is up to date with a prefix of a title.
pub spec fn is_mounted(volume: Volume, title: Title, prefix: [u8]) -> Bool {
  title.bytes.starts_with(prefix) and volume.follows(title) and volume.has_just(prefix.size)
}

// ## Any prefix mounts, once the header is in
// These three show that the real calls meet the two conditions above, which the rest start from.

pub proof fn writing_publishes(book: Book, contents: List<List<u8>>) {
  require contents.size == book.files.size
  claim if arriving.plan(book.files, book.empty_folders, book.block_size) returns layout {
    if layout.write(contents) returns bytes {
      is_published(book, Title { layout, contents, bytes })
    }
  }
}

pub proof fn every_prefix_mounts(book: Book, title: Title, prefix: [u8]) {
  require is_published(book, title) and title.bytes.starts_with(prefix) and prefix.size >= 20
  claim is_mounted(arriving.mount(prefix), title, prefix)
}

// The later prefix may be shorter, if the download was cut back.
pub proof fn every_prefix_catches_up(title: Title, volume: Volume, prefix: [u8], later: [u8]) {
  require is_mounted(volume, title, prefix) and title.bytes.starts_with(later)
  claim is_mounted(caught_up(volume, later), title, later)
}

fn caught_up(take volume: Volume, prefix: [u8]) -> Volume {
  volume.catch_up(prefix)
  volume
}

// ## It gives only right answers

pub proof fn bytes_are_right(
  book: Book,
  title: Title,
  volume: Volume,
  prefix: [u8],
  file: Size,
  at: Size,
  size: Size,
) {
  require is_published(book, title) and is_mounted(volume, title, prefix) and file < book.files.size
  claim if volume.read(prefix, book.files[file].path, at, size) returns bytes {
    bytes == title.contents[file][at..at + size]
  }

  prove volume.is_reading(title, prefix, book.files[file].path, file)
}

// A listener who asks too soon is told to ask again, and never that the file is missing or damaged.
pub proof fn early_read_is_told_to_wait(
  book: Book,
  title: Title,
  volume: Volume,
  prefix: [u8],
  file: Size,
  at: Size,
  size: Size,
) {
  require is_published(book, title) and is_mounted(volume, title, prefix) and file < book.files.size
  require at + size <= book.files[file].size

  spec path = book.files[file].path
  claim volume.read(prefix, path, at, size) succeeds
    or volume.read(prefix, path, at, size) fails :not_ready
  claim volume.ready(path) succeeds or volume.ready(path) fails :not_ready
  claim volume.stat(path) succeeds or volume.stat(path) fails :not_ready

  prove volume.is_reading(title, prefix, path, file)
  volumes.prefix_is_in(volume, title, prefix, file)
  volumes.answer_is_final(volume, title, names_in(path))
}

// If the bytes are damaged after that, a wrong one takes a whole block with the same checksum.
pub proof fn damage_gives_no_wrong_byte(
  book: Book,
  title: Title,
  volume: Volume,
  download: [u8],
  file: Size,
  at: Size,
  size: Size,
) {
  require is_published(book, title) and volume.follows(title) and file < book.files.size
  require title.shows_damage_in(download)
  claim if volume.read(download, book.files[file].path, at, size) returns bytes {
    bytes == title.contents[file][at..at + size]
  }
}

pub proof fn listings_are_right(book: Book, title: Title, volume: Volume, folder: Str, name: Str) {
  require is_published(book, title) and volume.follows(title)
  claim if volume.list(folder) returns entries {
    entries.any(entry => entry.name == name)
      == catalog.is_given(names_in(folder) + [name.bytes], book.files, book.empty_folders)
  }

  answers_by_book(book, title, volume, names_in(folder) + [name.bytes])
}

// A folder can be listed as soon as anything in it can be found, and until then it isn't ready.
pub proof fn folders_are_listed_in_time(
  book: Book,
  title: Title,
  volume: Volume,
  folder: Str,
  name: Str,
  path: Str,
) {
  require is_published(book, title) and volume.follows(title)
  require names_in(path) == names_in(folder) + [name.bytes]
  require catalog.is_given(names_in(path), book.files, book.empty_folders)
  claim volume.list(folder) succeeds
    or (volume.list(folder) fails :not_ready and volume.stat(path) fails :not_ready)

  answers_by_book(book, title, volume, names_in(path))
}

// The ready range is exactly the bytes whose blocks have arrived.
pub proof fn statuses_are_right(
  book: Book,
  title: Title,
  volume: Volume,
  prefix: [u8],
  file: Size,
) {
  require is_published(book, title) and is_mounted(volume, title, prefix) and file < book.files.size

  spec given = book.files[file]
  spec arrived = title.bytes_of(file, prefix.size / title.layout.block_size)
  claim if volume.ready(given.path) returns ready { ready.start == 0 and ready.end == arrived }
  claim if volume.stat(given.path) returns kind {
    kind is :file(status)
      and (status.size, status.first_needed, status.rate)
        == (given.size, given.first_needed, given.rate)
      and status.ready.start == 0
      and status.ready.end == arrived
  }

  prove title.has_file_at(given.path, file)
  volumes.prefix_is_in(volume, title, prefix, file)
  prove not volume.has_byte(title, file, arrived)
}

// A path is only called missing if it is, and only called a file if it's one of the book's.
pub proof fn paths_are_right(book: Book, title: Title, volume: Volume, path: Str) {
  require is_published(book, title) and volume.follows(title)
  claim if volume.stat(path) fails :missing {
    not catalog.is_given(names_in(path), book.files, book.empty_folders)
  }

  claim if volume.list(path) fails :missing {
    not catalog.is_given(names_in(path), book.files, book.empty_folders)
  }

  claim if volume.stat(path) returns :file(_) {
    any file in book.files { file.path.parts('/') == path.parts('/') }
  }

  answers_by_book(book, title, volume, names_in(path))
}

proof fn answers_by_book(book: Book, title: Title, volume: Volume, names: List<List<u8>>) {
  require is_published(book, title) and volume.follows(title)

  spec answer = volume.answer(names)
  claim answer == :refused(:not_ready)
    or (answer is :found(_)) == catalog.is_given(names, book.files, book.empty_folders)
  claim if answer is :found(:file(_)) {
    any file in book.files { file.path.parts('/') == names }
  }

  volumes.answer_is_final(volume, title, names)
}

// ## No data block precedes the records that find it

// So each byte can be read as soon as its block is in.
pub proof fn what_has_arrived_can_be_read(
  book: Book,
  title: Title,
  volume: Volume,
  prefix: [u8],
  file: Size,
  at: Size,
  size: Size,
) {
  require is_published(book, title) and is_mounted(volume, title, prefix) and file < book.files.size
  require size > 0 and at + size <= title.bytes_of(file, prefix.size / title.layout.block_size)
  claim volume.read(prefix, book.files[file].path, at, size) == title.contents[file][at..at + size]
  claim volume.ready(book.files[file].path).end >= at + size

  prove volume.is_reading(title, prefix, book.files[file].path, file)

  volumes.prefix_is_in(volume, title, prefix, file)
  prove volume.has_arrived(title, prefix, file, at, size)
}

// ## At the stated speed and the calculated delay, every block arrives by its deadline

// `Layout.starting_delay` claims that its delay is long enough for each block, and is the shortest.
pub proof fn reader_has_the_layouts_delay(title: Title, volume: Volume, prefix: [u8], speed: Rate) {
  require is_mounted(volume, title, prefix)
  claim if volume.starting_delay(speed) returns delay {
    delay == title.layout.starting_delay(speed)
  }

  claim if volume.list("") succeeds { volume.starting_delay(speed) succeeds }

  layout.curve_gives_delay(title.layout, speed)
}

// Whether a download has at least the whole bytes that `speed` brings in `micros`.
pub spec fn has_kept_up(prefix: [u8], title: Title, speed: Int, micros: Int) -> Bool {
  prefix.size == title.bytes.size or prefix.size >= micros * speed / (8 * 1_000_000)
}

// The microsecond in which a file's byte is played, counted from the start of playing.
pub spec fn playing_time(file: File, at: Int) -> Int {
  file.first_needed.micros() + if file.rate is some(rate) { at * 8 * 1_000_000 / rate } else { 0 }
}

// A listener who waits for the delay can read each byte by the time that it's played.
pub proof fn playing_never_stalls(
  book: Book,
  title: Title,
  volume: Volume,
  prefix: [u8],
  speed: Rate,
  delay: Duration,
  file: Size,
  at: Size,
) {
  require is_published(book, title) and is_mounted(volume, title, prefix)
  require file < book.files.size and at < book.files[file].size
  require title.layout.starting_delay(speed) == delay
  require has_kept_up(prefix, title, speed, delay.micros() + playing_time(book.files[file], at))
  claim volume.read(prefix, book.files[file].path, at, 1) == [title.contents[file][at]]

  (packed, count) = (title.layout.packing, prefix.size / title.layout.block_size)
  packing.due_blocks_are_in(
    packed,
    speed,
    delay.micros(),
    playing_time(book.files[file], at),
    prefix.size,
  )
  packing.played_byte_is_in(packed, title.layout.catalog, file, at, count)
  what_has_arrived_can_be_read(book, title, volume, prefix, file, at, 1)
}

// And each file can be found by the time that it's first needed, even if it's empty.
pub proof fn files_are_found_in_time(
  book: Book,
  title: Title,
  volume: Volume,
  prefix: [u8],
  speed: Rate,
  delay: Duration,
  file: Size,
) {
  require is_published(book, title) and is_mounted(volume, title, prefix) and file < book.files.size
  require title.layout.starting_delay(speed) == delay
  require has_kept_up(prefix, title, speed, delay.micros() + book.files[file].first_needed.micros())
  claim volume.ready(book.files[file].path) succeeds

  needed = book.files[file].first_needed.micros()
  packing.due_blocks_are_in(title.layout.packing, speed, delay.micros(), needed, prefix.size)
  volumes.prefix_is_in(volume, title, prefix, file)
  prove title.lists_in(file, prefix.size / title.layout.block_size)
}

// ## No download crashes the reader

// The calls on bytes in memory claim this for themselves. The `_with` calls can't, since that would
// ask it of every caller's `fetch`, so it's proved here for one that can't panic or hang.
pub fn stream_from(
  download: [u8],
  mounted: Size,
  arrived: Size,
  path: Str,
  start: Size,
  size: Size,
) -> List<u8> {
  claim never panics
  claim terminates

  var volume = arriving.mount_with(mounted, (at, edit into) => fetch_from(download, at, edit into))
  volume.catch_up_with(arrived, (at, edit into) => fetch_from(download, at, edit into)) catch _ {}
  volume.read_with(path, start, size, (at, edit into) => fetch_from(download, at, edit into))
}

// The tests have one like this, but a claim can't use theirs.
fn fetch_from(download: [u8], at: Size, edit into: [u8]) fails ReadError {
  into.copy_from(download.slice(at, at + into.size) else fail :not_ready)
}
