// The spec's promises, from a publisher's files to a listener's calls. Each is proved for every
// tree, block size, prefix and speed.

import ../arriving { BlockSize, File, Rate, Volume }
import ./catalog
import ./outline { names_in }
import ./title as titles { Title }
import ./volume as volumes

// What a publisher gives to `plan`.
pub data Book { files: [File], empty_folders: [Str], block_size: BlockSize }

// Whether a title is what `plan` and `write` make of a book and the title's contents.
pub spec fn is_published(book: Book, title: Title) -> Bool {
  title.is_written() and title.layout.catalog.describes(book.files, book.empty_folders)
}

// Whether a volume is up to date with a prefix of a title.
pub spec fn is_mounted(volume: Volume, title: Title, prefix: [u8]) -> Bool {
  title.bytes.starts_with(prefix) and volume.follows(title) and volume.has_just(prefix.size)
}

// ## Any prefix mounts, once the header is in
// These three show that the real calls meet the two conditions above, which the rest start from.

pub proof fn writing_publishes(book: Book, contents: List<List<u8>>) {
  require contents.size == book.files.size
  claim if arriving.plan(book.files, book.empty_folders, book.block_size) returns layout {
    if layout.write(contents) returns bytes {
      is_published(book, Title { layout, contents, bytes })
    }
  }
}

pub proof fn every_prefix_mounts(book: Book, title: Title, prefix: [u8]) {
  require is_published(book, title) and title.bytes.starts_with(prefix) and prefix.size >= 20
  claim is_mounted(arriving.mount(prefix), title, prefix)
}

// The later prefix may be shorter, if the download was cut back.
pub proof fn every_prefix_catches_up(title: Title, volume: Volume, prefix: [u8], later: [u8]) {
  require is_mounted(volume, title, prefix) and title.bytes.starts_with(later)
  claim is_mounted(caught_up(volume, later), title, later)
}

fn caught_up(take volume: Volume, prefix: [u8]) -> Volume {
  volume.catch_up(prefix)
  volume
}

// ## It gives only right answers

pub proof fn bytes_are_right(
  book: Book,
  title: Title,
  volume: Volume,
  prefix: [u8],
  file: Size,
  at: Size,
  size: Size,
) {
  require is_published(book, title) and is_mounted(volume, title, prefix) and file < book.files.size
  claim if volume.read(prefix, book.files[file].path, at, size) returns bytes {
    bytes == title.contents[file][at..at + size]
  }

  prove volume.is_reading(title, prefix, book.files[file].path, file)
}

pub proof fn listings_are_right(
  book: Book,
  title: Title,
  volume: Volume,
  prefix: [u8],
  folder: Str,
  name: Str,
) {
  require is_published(book, title) and is_mounted(volume, title, prefix)
  claim if volume.list(folder) returns entries {
    entries.any(entry => entry.name == name)
      == catalog.is_given(names_in(folder) + [name.bytes], book.files, book.empty_folders)
  }

  answers_by_book(book, title, volume, names_in(folder) + [name.bytes])
}

// A path is only called missing if it is, and only called a file if it's one of the book's.
pub proof fn paths_are_right(book: Book, title: Title, volume: Volume, prefix: [u8], path: Str) {
  require is_published(book, title) and is_mounted(volume, title, prefix)
  claim if volume.stat(path) fails :missing {
    not catalog.is_given(names_in(path), book.files, book.empty_folders)
  }

  claim if volume.stat(path) returns :file(_) {
    any file in book.files { file.path.parts('/') == path.parts('/') }
  }

  answers_by_book(book, title, volume, names_in(path))
}

proof fn answers_by_book(book: Book, title: Title, volume: Volume, names: List<List<u8>>) {
  require is_published(book, title) and volume.follows(title)

  spec answer = volume.answer(names)
  claim answer == :refused(:not_ready)
    or (answer is :found(_)) == catalog.is_given(names, book.files, book.empty_folders)
  claim if answer is :found(:file(_)) {
    any file in book.files { file.path.parts('/') == names }
  }

  volumes.answer_is_final(volume, title, names)
  catalog.has_route(title.layout.catalog, book.files, book.empty_folders, catalog.Route { names })
}

// ## No data block precedes the records that find it

// So each byte can be read as soon as its block is in.
pub proof fn what_has_arrived_can_be_read(
  book: Book,
  title: Title,
  volume: Volume,
  prefix: [u8],
  file: Size,
  at: Size,
  size: Size,
) {
  require is_published(book, title) and is_mounted(volume, title, prefix) and file < book.files.size
  require size > 0 and at + size <= title.bytes_of(file, prefix.size / title.layout.block_size)
  claim volume.read(prefix, book.files[file].path, at, size) == title.contents[file][at..at + size]
  claim volume.ready(book.files[file].path).end >= at + size

  prove volume.is_reading(title, prefix, book.files[file].path, file)
  prove volume.has_arrived(title, prefix, file, at, size)
}
