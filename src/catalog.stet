// Turns a list of paths into a folder tree, and writes its directories in the order that they're
// needed.

import cursor

import ./directory { Directory, Entry }
import ./timing { Micros, Rate, Track }

pub data File {
  path: Text,  // Names joined by slashes, as in "part 1/chapter 1.opus".
  size: Size,
  first_needed: Duration,  // This counts from the start of playing.
  rate: Rate?,  // With no rate, all of the file is needed at once, as a cover picture is.
}

pub type PlanError = bad_path(Text) | path_taken(Text) | bad_time(Text) | too_large

PlanError is Shown {
  fn text(self) -> Text {
    match self {
      :bad_path(path) => "the path \"{path}\" has a NUL, or a name that's empty, . or .."
      :path_taken(path) => "the path \"{path}\" clashes with another file or folder"
      :bad_time(path) => "\"{path}\" is needed before playing starts, or plays for 36,000 years"
      :too_large => "a volume can't have more than 4,294,967,295 blocks or files"
    }
  }
}

// `tracks` and `listings` have an item for each file, in the order that the files were given.
pub data Catalog { tracks: List<Track>, listings: List<Listing>, records: List<u8> }

// Maps refer to a file by `number`. It can be found once the first `records_end` bytes of the
// records are in.
pub data Listing { number: u32, records_end: Size }

pub spec fn Catalog.lists_every_file(self) -> Bool {
  @listings.size == @tracks.size
    and @tracks.size <= u32.max_value()
    and every listing in @listings { listing.records_end <= @records.size }
}

pub spec fn Catalog.has_tracks_of(self, files: [File]) -> Bool {
  @tracks.size == files.size and every index, file in files {
    track = @tracks[index]
    track.size == file.size
      and track.first_needed == file.first_needed.micros()
      and track.rate == file.rate
  }
}

pub fn build(files: [File], empty_folders: [Str]) -> Catalog fails PlanError {
  claim if succeeds { result.lists_every_file() and result.has_tracks_of(files) }

  if files.size > u32.max_value() { fail :too_large }

  var tree = Tree { folders: [Folder { parent: root, number: 0 }] }
  var tracks = List<Track>(), homes = List<Size>()
  for index, file in files {
    if file.size > timing.max_file_size { fail :too_large }
    homes.push(tree.add_file(file.path, index))
    tracks.push(track_of(file) else fail :bad_time(file.path))
  }

  for path in empty_folders { _ = tree.add_folders(path, path) }

  // The sort is stable, so ties go the same way as in the schedule.
  var by_need = List.filled_by(files.size, index => index)
  by_need.sort_by_int(index => tracks[index].first_needed)

  var catalog = Catalog {
    tracks,
    listings: List.filled(files.size, Listing { number: 0, records_end: 0 }),
    records: [],
  }

  for index in by_need {
    tree.write_down_to(homes[index], edit catalog)
    catalog.listings[index].records_end = catalog.records.size
  }

  // What's left are the folders with no file below them, which nobody needs.
  for folder in 0..tree.folders.size { tree.write_down_to(folder, edit catalog) }

  catalog
}

// Returns the catalog with one more record, ahead of its directories.
pub fn Catalog.with_first_record(self, record: [u8]) -> Catalog {
  var records = List<u8>()
  cursor.put_length_prefixed(edit records, record)
  listings =
    @listings.map(listing => Listing { ..listing, records_end: records.size + listing.records_end })
  records.extend(@records)
  Catalog { tracks: @tracks, listings, records }
}

// Returns none unless all of the file is played between the start and the end of time.
fn track_of(file: File) -> Track? {
  first_needed = try Micros.of(file.first_needed.micros())
  track = Track { size: file.size, first_needed, rate: file.rate }
  _ = try track.deadline(file.size)
  track
}

const root = 0

// The counts are of the folders and files that have been given numbers.
type Tree { folders: List<Folder>, folder_count: Size = 1, file_count: u32 = 0 }

// A folder has its `number` once its parent's directory is written.
type Folder {
  parent: Size,
  number: Size?,
  children: Map<Text, Child> = Map(),
  is_written: Bool = false,
}

// These are positions in the tree's folders, and in the caller's files.
type Child = folder(Size) | file(Size)

// Returns the folder that the file is in.
fn Tree.add_file(edit self, path: Str, index: Size) -> Size fails PlanError {
  (before, after) = path.cut_last('/')
  home = if after is none { root } else { @add_folders(before, path) }
  name = after else before
  if not directory.is_name(name) { fail :bad_path(path) }
  if @folders[home].children.has(name) { fail :path_taken(path) }

  @folders[home].children[name] = :file(index)
  home
}

// Adds each folder on `path` that's missing, and returns the last. A failure names `whole_path`.
fn Tree.add_folders(edit self, path: Str, whole_path: Str) -> Size fails PlanError {
  var at: Size = root
  for name in path.split('/') {
    if not directory.is_name(name) { fail :bad_path(whole_path) }

    unused = @folders.size
    :folder(next) = copy @folders[at].children.get_or_insert(name, :folder(unused))
      else fail :path_taken(whole_path)

    if next == unused { @folders.push(Folder { parent: at, number: none }) }
    at = next
  }

  at
}

// Writes the directories that lead to a folder and then its own, apart from those already written.
fn Tree.write_down_to(edit self, folder: Size, edit catalog: Catalog) {
  var unwritten = List<Size>(), at = folder
  while not @folders[at].is_written {
    @folders[at].is_written = true
    unwritten.push(at)
    at = @folders[at].parent
  }

  for each in reverse unwritten { @write_directory(each, edit catalog) }
}

fn Tree.write_directory(edit self, folder: Size, edit catalog: Catalog) {
  var children = @folders[folder].children.entry_list(), entries = List<Entry>()
  children.sort_by(child => child.key[..])
  for child in take children {
    match child.value {
      :folder(inner) => {
        @folders[inner].number = @folder_count
        @folder_count += 1
        entries.push(Entry { name: child.key, kind: :folder })
      }
      :file(index) => {
        catalog.listings[index].number = @file_count
        @file_count += 1
        entries.push(Entry { name: child.key, kind: :file(catalog.tracks[index]) })
      }
    }
  }

  number = @folders[folder].number else panic("a parent is written before its children")
  record = directory.encode(Directory { folder: number, entries })
  cursor.put_length_prefixed(edit catalog.records, record)
}
