// The promises about a download that has gaps. Those about listings and paths in promises.stet hold
// for one too, since they don't depend on what's held.

part of promises

// Whether a volume is up to date with some ranges of a title. The gaps may hold anything.
pub spec fn is_mounted_in(volume: Volume, title: Title, download: [u8], held: [ByteRange]) -> Bool {
  title.is_held(download, held) and volume.follows(title) and volume.has_ranges(held, download.size)
}

// ## Any ranges mount, once they have the header

pub proof fn any_ranges_mount(book: Book, title: Title, download: [u8], held: [ByteRange]) {
  require is_published(book, title) and title.is_held(download, held)
  require ranges.covers_all(held, 0, 20)
  claim is_mounted_in(arriving.mount_ranges(download, held), title, download, held)
}

// The ranges needn't have anything that was held before, and no index block is forgotten.
pub proof fn any_ranges_catch_up(title: Title, volume: Volume, download: [u8], held: [ByteRange]) {
  require volume.follows(title) and title.is_held(download, held)

  spec later = caught_up_with_ranges(volume, download, held)
  claim is_mounted_in(later, title, download, held)
  claim every block: Size {
    if volume.has_index_for(block) { later.has_index_for(block) }
  }
}

fn caught_up_with_ranges(take volume: Volume, download: [u8], held: [ByteRange]) -> Volume {
  volume.catch_up_ranges(download, held)
  volume
}

// A block is in just when all of it is held, unless an index block up to it is unread and missing.
pub proof fn held_blocks_are_in(
  title: Title,
  volume: Volume,
  download: [u8],
  held: [ByteRange],
  block: Size,
) {
  require is_mounted_in(volume, title, download, held) and block < title.layout.block_count()
  claim volume.is_in(block) == (volume.has_index_for(block) and title.is_covered(block, held))
  claim volume.has_index_for(block) or any segment in title.layout.packing.segments {
    segment.block <= block
      and not volume.has_index_for(segment.block)
      and not title.is_covered(segment.block, held)
  }

  volumes.ranges_are_in(volume, title, download, held)
}

// ## Whatever the gaps hold, no byte is wrong, and all that's in can be read

pub proof fn reads_give_just_what_is_in(
  book: Book,
  title: Title,
  volume: Volume,
  download: [u8],
  held: [ByteRange],
  file: Size,
  at: Size,
  size: Size,
) {
  require is_published(book, title) and is_mounted_in(volume, title, download, held)
  require file < book.files.size

  spec path = book.files[file].path
  claim if volume.read(download, path, at, size) returns bytes {
    bytes == title.contents[file][at..at + size]
  }

  claim if size > 0 and volume.has_bytes(title, file, at, at + size) {
    volume.read(download, path, at, size) == title.contents[file][at..at + size]
  }

  claim if at + size <= book.files[file].size {
    volume.read(download, path, at, size) succeeds
      or volume.read(download, path, at, size) fails :not_ready
  }

  volumes.ranges_are_in(volume, title, download, held)
  prove volume.is_reading(title, download, path, file)
}

// A file's ready ranges are exactly the bytes whose blocks are in.
pub proof fn ready_ranges_are_right(
  book: Book,
  title: Title,
  volume: Volume,
  file: Size,
  at: Size,
) {
  require is_published(book, title) and volume.follows(title) and file < book.files.size

  spec path = book.files[file].path
  claim if volume.ready_ranges(path) returns ready {
    ranges.are_joined(ready) and ranges.covers(ready, at) == volume.has_byte(title, file, at)
  }

  claim if volume.ready(path) returns ready { volume.is_ready_range(ready, title, file) }
  claim volume.ready_ranges(path) succeeds
    or (volume.ready_ranges(path) fails :not_ready and not volume.has_byte(title, file, at))

  prove title.has_file_at(path, file)
  volumes.nothing_is_in(volume, title, file, at)
}

// ## No ranges crash the reader

// This is `stream_from`, for ranges.
pub fn stream_ranges_from(download: [u8], mounted: [ByteRange], arrived: [ByteRange]) -> Volume {
  claim never panics
  claim terminates

  var volume =
    arriving.mount_ranges_with(mounted, (at, edit into) => fetch_from(download, at, edit into))
  volume.catch_up_ranges_with(
    arrived,
    (at, edit into) => fetch_from(download, at, edit into),
  ) catch _ {}
  volume
}
