// Writes a folder tree's directories in the order that they're needed.

import cursor

import ./directory { Directory, Entry }
import ./folders { Tree, root }
import ./plan_error { PlanError }
import ./timing { Micros, Rate, Track }

pub data File {
  path: Text,  // Names joined by slashes, as in "part 1/chapter 1.opus".
  size: Size,
  first_needed: Duration,  // This counts from the start of playing.
  rate: Rate?,  // With no rate, all of the file is needed at once, as a cover picture is.
}

// `tracks` and `listings` have an item for each file, in the order that the files were given.
pub data Catalog { tracks: List<Track>, listings: List<Listing>, records: List<u8> }

// Maps refer to a file by `number`. It can be found once the first `records_end` bytes of the
// records are in.
pub data Listing { number: u32, records_end: Size }

pub spec fn Catalog.lists_every_file(self) -> Bool {
  @listings.size == @tracks.size
    and @tracks.size <= u32.max_value()
    and every listing in @listings { listing.records_end <= @records.size }
}

pub spec fn are_tracks_of(tracks: [Track], files: [File]) -> Bool {
  tracks.size == files.size and every index, file in files {
    track = tracks[index]
    track.size == file.size
      and track.first_needed == file.first_needed.micros()
      and track.rate == file.rate
  }
}

pub fn build(files: [File], empty_folders: [Str]) -> Catalog fails PlanError {
  claim if succeeds {
    result.lists_every_file() and are_tracks_of(result.tracks, files)
  }

  if files.size > u32.max_value() { fail :too_large }

  (tree, tracks) = tree_of(files, empty_folders)

  // The sort is stable, so ties go the same way as in the schedule.
  var by_need = List.filled_by(files.size, index => index)
  by_need.sort_by_int(index => tracks[index].first_needed)

  var writer = Writer(tree)
  var listings = List.filled(files.size, Listing { number: 0, records_end: 0 })
  for index in by_need {
    writer.write_down_to(tree.files[index].parent, tree, tracks)
    number = writer.files.numbers[index] else panic("a file's directory gives it a number")
    listings[index] = Listing { number: u32(number), records_end: writer.records.size }
  }

  // What's left are the folders with no file below them, which nobody needs.
  for folder in 0..tree.folders.size { writer.write_down_to(folder, tree, tracks) }

  Catalog { tracks, listings, records: writer.records }
}

fn tree_of(files: [File], empty_folders: [Str]) -> (Tree, List<Track>) fails PlanError {
  claim if succeeds {
    is_tree_of(result.0, files, empty_folders) and are_tracks_of(result.1, files)
  }

  var tree = Tree(), tracks = List<Track>()
  for done, file in files {
    invariant is_tree_of(tree, files[..done], []) and are_tracks_of(tracks, files[..done])

    if file.size > timing.max_file_size { fail :too_large }
    tree.add_file(file.path)
    tracks.push(track_of(file) else fail :bad_time(file.path))
  }

  for done, path in empty_folders {
    invariant is_tree_of(tree, files, empty_folders[..done])

    _ = tree.add_folders(path, path)
  }

  (tree, tracks)
}

// Whether a tree has all that it was given, and nothing else.
spec fn is_tree_of(tree: Tree, files: [File], empty_folders: [Str]) -> Bool {
  tree.files.size == files.size
    and (every index, file in files { tree.files[index].path == file.path.parts('/') })
    and (every path in empty_folders {
      any folder in tree.folders { folder.position.path == path.parts('/') }
    })
    and every folder in tree.folders { is_given(folder.position.path, files, empty_folders) }
}

// Whether some names lead to the root, or along the path of a file or an empty folder.
pub spec fn is_given(names: [List<u8>], files: [File], empty_folders: [Str]) -> Bool {
  names.is_empty()
    or (any file in files { names.is_prefix_of(file.path.parts('/')) })
    or any path in empty_folders { names.is_prefix_of(path.parts('/')) }
}

// Returns the catalog with one more record, ahead of its directories.
pub fn Catalog.with_first_record(self, record: [u8]) -> Catalog {
  var records = List<u8>()
  cursor.put_length_prefixed(edit records, record)
  listings =
    @listings.map(listing => Listing { ..listing, records_end: records.size + listing.records_end })
  records.extend(@records)
  Catalog { tracks: @tracks, listings, records }
}

// Returns none unless all of the file is played between the start and the end of time.
fn track_of(file: File) -> Track? {
  first_needed = try Micros.of(file.first_needed.micros())
  track = Track { size: file.size, first_needed, rate: file.rate }
  _ = try track.deadline(file.size)
  track
}

// `numbers` has an item for each folder or file of the tree, which gets its number when its
// parent's directory is written. `order` has them by those numbers.
type Numbering { numbers: List<Size?>, order: List<Size> = [] }

fn Numbering.add(edit self, at: Size) {
  @numbers[at] = @order.size
  @order.push(at)
}

type Writer { folders: Numbering, files: Numbering, is_written: List<Bool>, records: List<u8> = [] }

fn Writer.new(tree: Tree) -> Writer {
  var writer = Writer {
    folders: Numbering { numbers: List.filled(tree.folders.size, none) },
    files: Numbering { numbers: List.filled(tree.files.size, none) },
    is_written: List.filled(tree.folders.size, false),
  }

  writer.folders.add(root)
  writer
}

// Writes the directories that lead to a folder and then its own, apart from those already written.
fn Writer.write_down_to(edit self, folder: Size, tree: Tree, tracks: [Track]) {
  var unwritten = List<Size>(), at = folder
  while not @is_written[at] {
    unwritten.push(at)
    if at == root { break }
    at = tree.folders[at].position.parent
  }

  for each in reverse unwritten { @write_directory(each, tree, tracks) }
}

fn Writer.write_directory(edit self, folder: Size, tree: Tree, tracks: [Track]) {
  var children = tree.folders[folder].children.entry_list(), entries = List<Entry>()
  children.sort_by(child => child.key[..])
  for child in take children {
    match child.value {
      :folder(inner) => {
        @folders.add(inner)
        entries.push(Entry { name: child.key, kind: :folder })
      }
      :file(index) => {
        @files.add(index)
        entries.push(Entry { name: child.key, kind: :file(tracks[index]) })
      }
    }
  }

  number = @folders.numbers[folder] else panic("a parent is written before its children")
  record = directory.encode(Directory { folder: number, entries })
  cursor.put_length_prefixed(edit @records, record)
  @is_written[folder] = true
}
