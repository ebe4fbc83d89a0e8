// The promises about a download that has gaps. Those about listings and paths in promises.stet hold
// for one too, since they don't depend on what's held.

part of promises

// Whether a volume is up to date with some ranges of a title. The gaps may hold anything.
pub spec fn is_mounted_in(volume: Volume, title: Title, download: [u8], held: [ByteRange]) -> Bool {
  title.is_held(download, held) and volume.follows(title) and volume.has_ranges(held, download.size)
}

// ## Any ranges mount, once they have the header

pub proof fn any_ranges_mount(book: Book, title: Title, download: [u8], held: [ByteRange]) {
  require is_published(book, title) and title.is_held(download, held)
  require ranges.covers_all(held, 0, 20)
  claim is_mounted_in(arriving.mount_ranges(download, held), title, download, held)
}

// The ranges needn't have anything that was held before, and no index block is forgotten.
pub proof fn any_ranges_catch_up(title: Title, volume: Volume, download: [u8], held: [ByteRange]) {
  require volume.follows(title) and title.is_held(download, held)

  spec later = caught_up_with_ranges(volume, download, held)
  claim is_mounted_in(later, title, download, held)
  claim every block: Size {
    if volume.has_index_for(block) { later.has_index_for(block) }
  }
}

fn caught_up_with_ranges(take volume: Volume, download: [u8], held: [ByteRange]) -> Volume {
  volume.catch_up_ranges(download, held)
  volume
}

// A block is in just when all of it is held, unless an index block up to it is unread and missing.
pub proof fn held_blocks_are_in(
  title: Title,
  volume: Volume,
  download: [u8],
  held: [ByteRange],
  block: Size,
) {
  require is_mounted_in(volume, title, download, held) and block < title.layout.block_count()
  claim volume.is_in(block) == (volume.has_index_for(block) and title.is_covered(block, held))
  claim volume.has_index_for(block) or any segment in title.layout.packing.segments {
    segment.block <= block
      and not volume.has_index_for(segment.block)
      and not title.is_covered(segment.block, held)
  }

  volumes.ranges_are_in(volume, title, download, held)
}

// ## Whatever the gaps hold, no byte is wrong, and all that's in can be read

pub proof fn reads_give_just_what_is_in(
  book: Book,
  title: Title,
  volume: Volume,
  download: [u8],
  held: [ByteRange],
  file: Size,
  at: Size,
  size: Size,
) {
  require is_published(book, title) and is_mounted_in(volume, title, download, held)
  require file < book.files.size

  spec path = book.files[file].path
  claim if volume.read(download, path, at, size) returns bytes {
    bytes == title.contents[file][at..at + size]
  }

  claim if size > 0 and volume.has_bytes(title, file, at, at + size) {
    volume.read(download, path, at, size) == title.contents[file][at..at + size]
  }

  claim if at + size <= book.files[file].size {
    volume.read(download, path, at, size) succeeds
      or volume.read(download, path, at, size) fails :not_ready
  }

  volumes.ranges_are_in(volume, title, download, held)
  prove volume.is_reading(title, download, path, file)
}

// A file's ready ranges are exactly the bytes whose blocks are in.
pub proof fn ready_ranges_are_right(
  book: Book,
  title: Title,
  volume: Volume,
  file: Size,
  at: Size,
) {
  require is_published(book, title) and volume.follows(title) and file < book.files.size

  spec path = book.files[file].path
  claim if volume.ready_ranges(path) returns ready {
    ranges.are_joined(ready) and ranges.covers(ready, at) == volume.has_byte(title, file, at)
  }

  claim if volume.ready(path) returns ready { volume.is_ready_range(ready, title, file) }
  claim volume.ready_ranges(path) succeeds
    or (volume.ready_ranges(path) fails :not_ready and not volume.has_byte(title, file, at))

  prove title.has_file_at(path, file)
  volumes.nothing_is_in(volume, title, file, at)
}

// ## Playing from a position never stalls
// `to_download` claims that it lists just the blocks that the volume `wants`, and the index blocks
// that join those. `resuming_delay` claims that its wait is the shortest with which no wanted block
// is late, when all of that is sent.

// Which of a file's bytes is playing at `time`. It's 0 until the file begins, and may be past the
// end.
pub spec fn playing_byte(file: File, rate: Rate, time: Int) -> Int {
  max(time - file.first_needed.micros(), 0) * rate / (8 * 1_000_000)
}

// Whether a listener who begins at `start` needs a file's byte: because it's playing then or later,
// or is of a cover, or is in the block where a decoder starts.
pub spec fn listener_needs(file: File, at: Int, block_size: Int, start: Int) -> Bool {
  if at < 0 or at >= file.size { return false }

  rate = file.rate else return file.first_needed.micros() >= start or file.first_needed == 0s
  playing = playing_byte(file, rate, start)
  playing <= at or (at < block_size and playing < file.size)
}

// A listener who waits as they're told can read each byte by the time that it's played. Of what
// `volume` had in and what has been sent since, they only have to keep what's still needed.
pub proof fn resuming_never_stalls(
  book: Book,
  title: Title,
  volume: Volume,
  position: Duration,
  speed: Rate,
  delay: Duration,
  later: Volume,
  download: [u8],
  held: [ByteRange],
  file: Size,
  at: Size,
) {
  require is_published(book, title) and volume.follows(title) and file < book.files.size
  require volume.resuming_delay(position, speed) returns some(wait) and wait == delay
  require is_mounted_in(later, title, download, held) and later.has_all_indexes()

  spec start = max(position.micros(), 0)
  spec now = max(playing_time(book.files[file], at), start)

  require listener_needs(book.files[file], at, title.layout.block_size, start)
  require every block in 0..title.layout.block_count() {
    if title.needs(block, now)
        and (volume.is_in(block)
          or (volume.wants(title, block, start)
            and volume.is_sent(title, block, start, speed, delay.micros() + now - start))) {
      title.is_covered(block, held)
    }
  }

  claim later.read(download, book.files[file].path, at, 1) == [title.contents[file][at]]

  block = title.block_of(file, at / title.layout.block_size)
  needed_byte_is_in_needed_block(book, title, file, at, start)
  needed_byte_is_in_needed_block(book, title, file, at, now)
  prove volume.is_on_time(title, start, speed, delay.micros())
  prove title.due(block, start) <= now - start
  prove title.is_covered(block, held)

  held_blocks_are_in(title, later, download, held, block)

  // The byte's block was due by now, so it's held, and so it's in.
  prove later.has_bytes(title, file, at, at + 1)
  reads_give_just_what_is_in(book, title, later, download, held, file, at, 1)
}

proof fn needed_byte_is_in_needed_block(
  book: Book,
  title: Title,
  file: Size,
  at: Size,
  start: Int,
) {
  require is_published(book, title) and file < book.files.size
  require listener_needs(book.files[file], at, title.layout.block_size, start)

  spec block = title.block_of(file, at / title.layout.block_size)
  claim 0 <= block < title.layout.block_count() and title.needs(block, start)
  claim title.layout.packing.deadlines[block] <= playing_time(book.files[file], at)

  (track, block_size) = (title.layout.catalog.tracks[file], title.layout.block_size)
  n = at / block_size
  titles.block_has_owner(title, file, n)
  timing.plays_in_order(track, n * block_size, at)
}

// ## Nobody is sent for a data block that they hold or don't need

// This goes by the publisher's files, and holds while an index block is unread too.
pub proof fn listed_block_is_needed_data_or_an_index(
  book: Book,
  title: Title,
  volume: Volume,
  download: [u8],
  held: [ByteRange],
  position: Duration,
  at: Size,
) {
  require is_published(book, title) and is_mounted_in(volume, title, download, held)
  require volume.to_download(position) returns list and ranges.covers(list, at)

  spec block_size = title.layout.block_size
  spec block = at / block_size
  spec is_joining = volume.has_all_indexes() and title.is_index(block)
  claim block < title.layout.block_count() and (is_joining or not title.is_covered(block, held))

  // It's an index block that joins two ranges or is the first unread one, or else the listener
  // needs its last byte.
  spec file = title.layout.packing.owners[block]
  claim if is_joining {
    file == packing.no_file
  } else if volume.has_all_indexes() {
    file < book.files.size
      and listener_needs(
        book.files[file],
        min((title.blocks_of(file, block) + 1) * block_size, book.files[file].size) - 1,
        block_size,
        max(position.micros(), 0),
      )
  } else {
    file == packing.no_file
      and not volume.has_index_for(block)
      and (block == 0 or volume.has_index_for(block - 1))
  }

  volumes.ranges_are_in(volume, title, download, held)
}

// ## Once the index is read, the list is just what's lacking and the index blocks that join it

// Whether a listener needs a block, and doesn't hold all of it.
pub spec fn is_lacking(title: Title, held: [ByteRange], block: Int, position: Duration) -> Bool {
  title.needs(block, max(position.micros(), 0)) and not title.is_covered(block, held)
}

// So no needed block is left out, and nothing of a gap of two or more blocks is listed.
pub proof fn list_is_just_lacking_and_joining_blocks(
  title: Title,
  volume: Volume,
  download: [u8],
  held: [ByteRange],
  position: Duration,
  at: Size,
) {
  require is_mounted_in(volume, title, download, held) and volume.has_all_indexes()

  spec block = at / title.layout.block_size
  spec is_lone_gap =
    is_lacking(title, held, block - 1, position) and is_lacking(title, held, block + 1, position)

  claim volume.to_download(position) returns list
    and ranges.are_joined(list)
    and ranges.covers(list, at)
      == (is_lacking(title, held, block, position) or (is_lone_gap and title.is_index(block)))

  volumes.ranges_are_in(volume, title, download, held)
}

// ## Any byte can be sent for by its own position

// This doesn't depend on when the byte is really played, so it serves a variable bit rate too.
pub proof fn any_byte_can_be_sent_for(
  book: Book,
  title: Title,
  volume: Volume,
  file: Size,
  at: Size,
  position: Duration,
) {
  require is_published(book, title) and volume.follows(title) and volume.has_all_indexes()
  require file < book.files.size and at < book.files[file].size
  require not volume.has_byte(title, file, at)
  require position.micros() == playing_time(book.files[file], at)

  spec block = title.block_of(file, at / title.layout.block_size)
  claim volume.to_download(position) returns list and title.is_covered(block, list)

  needed_byte_is_in_needed_block(book, title, file, at, position.micros())
}

// ## The list brings the byte that's playing

// `later` holds what `volume` had in, and what was listed.
pub proof fn playing_byte_can_be_read(
  book: Book,
  title: Title,
  volume: Volume,
  position: Duration,
  later: Volume,
  download: [u8],
  held: [ByteRange],
  file: Size,
  at: Size,
) {
  require is_published(book, title) and volume.follows(title) and volume.has_all_indexes()
  require is_mounted_in(later, title, download, held) and later.has_all_indexes()
  require volume.to_download(position) returns list
    and every block in 0..title.layout.block_count() {
      if volume.is_in(block) or title.is_covered(block, list) { title.is_covered(block, held) }
    }

  require file < book.files.size and at < book.files[file].size
  require book.files[file].rate is some(rate)
    and at == playing_byte(book.files[file], rate, position.micros())

  claim later.read(download, book.files[file].path, at, 1) == [title.contents[file][at]]

  block = title.block_of(file, at / title.layout.block_size)
  needed_byte_is_in_needed_block(book, title, file, at, max(position.micros(), 0))
  prove title.is_covered(block, held)

  held_blocks_are_in(title, later, download, held, block)
  prove later.has_bytes(title, file, at, at + 1)
  reads_give_just_what_is_in(book, title, later, download, held, file, at, 1)
}

// ## No ranges crash the reader

// This is `stream_from`, for ranges.
pub fn stream_ranges_from(download: [u8], mounted: [ByteRange], arrived: [ByteRange]) -> Volume {
  claim never panics
  claim terminates

  var volume =
    arriving.mount_ranges_with(mounted, (at, edit into) => fetch_from(download, at, edit into))
  volume.catch_up_ranges_with(
    arrived,
    (at, edit into) => fetch_from(download, at, edit into),
  ) catch _ {}
  volume
}
