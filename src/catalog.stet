// Writes a folder tree's directories in the order that they're needed.

import cursor

import ./directory_writer { Writer }
import ./folders { Tree }
import ./plan_error { PlanError }
import ./timing { Micros, Rate, Track }

pub data File {
  path: Text,  // Names joined by slashes, as in "part 1/chapter 1.opus".
  size: Size,
  first_needed: Duration,  // This counts from the start of playing.
  rate: Rate?,  // With no rate, all of the file is needed at once, as a cover picture is.
}

// `tracks` and `listings` have an item for each file, in the order that the files were given.
pub data Catalog { tracks: List<Track>, listings: List<Listing>, records: List<u8> }

// Maps refer to a file by `number`. It can be found once the first `records_end` bytes of the
// records are in.
pub data Listing { number: u32, records_end: Size }

pub spec fn Catalog.lists_every_file(self) -> Bool {
  @listings.size == @tracks.size
    and @tracks.size <= u32.max_value()
    and every listing in @listings { listing.records_end <= @records.size }
}

pub spec fn are_tracks_of(tracks: [Track], files: [File]) -> Bool {
  tracks.size == files.size and every index, file in files {
    track = tracks[index]
    track.size == file.size
      and track.first_needed == file.first_needed.micros()
      and track.rate == file.rate
  }
}

pub fn build(files: [File], empty_folders: [Str]) -> Catalog fails PlanError {
  claim if succeeds {
    result.lists_every_file() and are_tracks_of(result.tracks, files)
  }

  if files.size > u32.max_value() { fail :too_large }

  (tree, tracks) = tree_of(files, empty_folders)

  // The sort is stable, so ties go the same way as in the schedule.
  var by_need = List.filled_by(files.size, index => index)
  by_need.sort_by_int(index => tracks[index].first_needed)

  var writer = Writer(tree, tracks)
  var listings = List.filled(files.size, Listing { number: 0, records_end: 0 })
  for index in by_need {
    writer.write_down_to(writer.tree.files[index].parent)
    number = writer.numbers.files.of[index] else panic("a file's directory gives it a number")
    listings[index] = Listing { number: u32(number), records_end: writer.records.size }
  }

  // What's left are the folders with no file below them, which nobody needs.
  for folder in 0..writer.tree.folders.size { writer.write_down_to(folder) }

  Catalog { tracks, listings, records: writer.records }
}

fn tree_of(files: [File], empty_folders: [Str]) -> (Tree, List<Track>) fails PlanError {
  claim if succeeds {
    is_tree_of(result.0, files, empty_folders) and are_tracks_of(result.1, files)
  }

  var tree = Tree(), tracks = List<Track>()
  for done, file in files {
    invariant is_tree_of(tree, files[..done], []) and are_tracks_of(tracks, files[..done])

    if file.size > timing.max_file_size { fail :too_large }
    tree.add_file(file.path)
    tracks.push(track_of(file) else fail :bad_time(file.path))
  }

  for done, path in empty_folders {
    invariant is_tree_of(tree, files, empty_folders[..done])

    _ = tree.add_folders(path, path)
  }

  (tree, tracks)
}

// Whether a tree has all that it was given, and nothing else.
spec fn is_tree_of(tree: Tree, files: [File], empty_folders: [Str]) -> Bool {
  tree.files.size == files.size
    and (every index, file in files { tree.files[index].path == file.path.parts('/') })
    and (every path in empty_folders {
      any folder in tree.folders { folder.position.path == path.parts('/') }
    })
    and every folder in tree.folders { is_given(folder.position.path, files, empty_folders) }
}

// Whether some names lead to the root, or along the path of a file or an empty folder.
pub spec fn is_given(names: [List<u8>], files: [File], empty_folders: [Str]) -> Bool {
  names.is_empty()
    or (any file in files { names.is_prefix_of(file.path.parts('/')) })
    or any path in empty_folders { names.is_prefix_of(path.parts('/')) }
}

// Returns the catalog with one more record, ahead of its directories.
pub fn Catalog.with_first_record(self, record: [u8]) -> Catalog {
  var records = List<u8>()
  cursor.put_length_prefixed(edit records, record)
  listings =
    @listings.map(listing => Listing { ..listing, records_end: records.size + listing.records_end })
  records.extend(@records)
  Catalog { tracks: @tracks, listings, records }
}

// Returns none unless all of the file is played between the start and the end of time.
fn track_of(file: File) -> Track? {
  first_needed = try Micros.of(file.first_needed.micros())
  track = Track { size: file.size, first_needed, rate: file.rate }
  _ = try track.deadline(file.size)
  track
}
