// Writes a folder tree's directories in the order that they're needed.

part catalog_rules

import cursor
import leb128

import ./directory_writer { Writer }
import ./folders { Tree }
import ./outline { Outline, Stage }
import ./plan_error { PlanError }
import ./timing { Micros, Rate, Track }

pub data File {
  path: Text,  // Names joined by slashes, as in "part 1/chapter 1.opus".
  size: Size,
  first_needed: Duration,  // This counts from the start of playing.
  rate: Rate?,  // With no rate, all of the file is needed at once, as a cover picture is.
}

// `tracks` and `listings` have an item for each file, in the order that the files were given.
pub data Catalog {
  tracks: List<Track>,
  listings: List<Listing>,
  records: List<u8>,
  stages: ProofOnly<List<Stage>>,
  by_number: ProofOnly<List<Size>>,  // Each file's position in those lists, at its number.
}

// Maps refer to a file by `number`. It can be found once the first `records_end` bytes of the
// records are in.
pub data Listing { number: u32, records_end: Size }

pub fn build(files: [File], empty_folders: [Str]) -> Catalog fails PlanError {
  claim if succeeds {
    result.is_readable()
      and result.describes(files, empty_folders)
      and result.is_by_need()
      and result.has_only_directories()
  }

  if files.size > u32.max_value() { fail :too_large }

  (tree, tracks) = tree_of(files, empty_folders)
  var writer = Writer(tree, tracks)
  listings = write_by_need(edit writer)

  // What's left are the folders with no file below them, which nobody needs.
  spec needed = writer
  for folder in 0..writer.tree.folders.size {
    invariant writer.continues(needed) and every done in 0..folder { writer.is_written[done] }

    writer.write_down_to(folder)
  }

  proof finds_what_was_given(writer, files, empty_folders, listings)
  Catalog {
    tracks: writer.tracks,
    listings,
    records: writer.records,
    stages: proof_only(writer.stages),
    by_number: proof_only(writer.numbers.files.order),
  }
}

// Writes the directories that lead to each file, starting with the file that's needed first.
fn write_by_need(edit writer: Writer) -> List<Listing> {
  proved require writer.tracks.size <= u32.max_value()
  claim writer.continues(old writer) and result.size == writer.tracks.size
  claim every index, listing in result { is_listed(writer, index, listing) }
  claim are_by_need(writer.tracks, result)

  order = by_need(writer.tracks)
  var listings = List.filled(order.size, Listing { number: 0, records_end: 0 })
  for done, index in order {
    invariant writer.continues(old writer)
    invariant every later in 0..done {
      is_listed(writer, order[later], listings[order[later]]) and every i in 0..later {
        listings[order[i]].records_end <= listings[order[later]].records_end
      }
    }

    writer.write_down_to(writer.tree.files[index].parent)
    number = writer.numbers.files.of[index] else panic("a file's directory gives it a number")
    listings[index] = Listing { number: u32(number), records_end: writer.records.size }
  }

  listings
}

// The sort is stable, so ties go the same way as in the schedule.
fn by_need(tracks: [Track]) -> List<Size> {
  claim result.size == tracks.size and every index in result { index < tracks.size }
  claim every index in 0..tracks.size { result.has(index) }
  claim every later, index in result {
    every i in 0..later {
      result[i] != index and tracks[result[i]].first_needed <= tracks[index].first_needed
    }
  }

  var order = List<Size>.filled_by(tracks.size, index => index)
  order.sort_by_int(index => tracks[index].first_needed)
  order
}

fn tree_of(files: [File], empty_folders: [Str]) -> (Tree, List<Track>) fails PlanError {
  claim if succeeds {
    is_tree_of(result.0, files, empty_folders) and are_tracks_of(result.1, files)
  }

  var tree = Tree(), tracks = List<Track>()
  for done, file in files {
    invariant is_tree_of(tree, files[..done], []) and are_tracks_of(tracks, files[..done])

    if file.size > timing.max_file_size { fail :too_large }
    tree.add_file(file.path)
    tracks.push(track_of(file) else fail :bad_time(file.path))
  }

  for done, path in empty_folders {
    invariant is_tree_of(tree, files, empty_folders[..done])

    _ = tree.add_folders(path, path)
  }

  (tree, tracks)
}

// Returns the catalog with one more record, ahead of its directories.
internal fn Catalog.with_first_record(self, record: [u8]) -> Catalog {
  proved require @is_readable() and @has_only_directories()
  spec added = leb128.encoding(record.size).size + record.size
  claim result.is_readable() and result.starts_with(record) and result.is_moved_from(self, added)

  var records = List<u8>()
  cursor.put_length_prefixed(edit records, record)
  listings =
    @listings.map(listing => Listing { ..listing, records_end: records.size + listing.records_end })
  proof outline.stages_move(records, @records, @stages)
  spec stages = outline.moved(@stages, records.size)
  records.extend(@records)
  Catalog { tracks: @tracks, listings, records, stages: proof_only(stages), by_number: @by_number }
}

// Returns none unless all of the file is played between the start and the end of time.
fn track_of(file: File) -> Track? {
  first_needed = try Micros.of(file.first_needed.micros())
  track = Track { size: file.size, first_needed, rate: file.rate }
  _ = try track.deadline(file.size)
  track
}
