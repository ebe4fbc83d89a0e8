// The record that lists one folder. FORMAT.md describes its bytes.

must not panic

import cursor { Cursor }
import leb128

import ./timing { FileSize, Micros, Rate, Track }

// The root is folder 0, and the others are numbered in the order that directories list them. The
// entries are sorted by name.
pub data Directory { folder: Size, entries: List<Entry> }

pub data Entry { name: Text, kind: Kind }
pub type Kind = folder | file(Track)

const folder_tag = 0
const file_tag = 1

// Refuses only what can't be one name in a Unix path. Careful: `C:x` and `..\x` are allowed, so a
// program that unpacks a volume has to check names against its own system's rules.
pub fn is_name(name: Str) -> Bool {
  not (name.is_empty() or name == "." or name == ".." or name.has('/') or name.has(0))
}

// Whether the names are allowed, and are in rising order.
pub spec fn Directory.is_valid(self) -> Bool {
  every later, entry in @entries {
    is_name(entry.name) and every i in 0..later { @entries[i].name < entry.name }
  }
}

pub spec fn Directory.bytes(self) -> List<u8> {
  leb128.encoding(@folder) + @entries.flat_map(entry_bytes)
}

spec fn entry_bytes(entry: Entry) -> List<u8> {
  leb128.encoding(entry.name.size) + entry.name.bytes + kind_bytes(entry.kind)
}

spec fn kind_bytes(kind: Kind) -> List<u8> {
  if kind is :file(track) { [u8(1)] + track_bytes(track) } else { [u8(0)] }
}

spec fn track_bytes(track: Track) -> List<u8> {
  leb128.encoding(track.size)
    + leb128.encoding(track.first_needed)
    + leb128.encoding(if track.rate is some(rate) { rate } else { 0 })
}

pub fn encode(directory: Directory) -> List<u8> {
  claim result == directory.bytes()

  var record = List<u8>()
  leb128.put(edit record, u64(directory.folder))
  for done, entry in directory.entries {
    invariant record
      == leb128.encoding(directory.folder) + directory.entries[..done].flat_map(entry_bytes)

    cursor.put_length_prefixed(edit record, entry.name)
    match entry.kind {
      :folder => record.push(folder_tag)
      :file(track) => {
        record.push(file_tag)
        leb128.put(edit record, u64(track.size))
        leb128.put(edit record, u64(track.first_needed))
        leb128.put(edit record, if track.rate is some(rate) { u64(rate) } else { 0 })
      }
    }
  }

  record
}

// Returns none if the record breaks a rule of the format.
pub fn decode(record: [u8]) -> Directory? {
  claim if result is some(directory) { directory.is_valid() }
  claim every written: Directory {
    if written.is_valid() and record == written.bytes() { result == written }
  }

  var input = cursor.new(record), entries = List<Entry>()
  folder = input.varint_size() catch _ { return none }
  while not input.is_at_end() {
    invariant Directory { folder, entries }.is_valid()
    invariant every written: Directory {
      if written.is_valid() and record == written.bytes() {
        folder == written.folder
          and entries.is_prefix_of(written.entries)
          and input.rest == written.entries[entries.size..].flat_map(entry_bytes)
      }
    }

    entry = try (read_entry(edit input) catch _ { return none })
    if not is_name(entry.name) { return none }

    // Names are looked up by binary search, which could miss one that's out of order.
    if entries.last() is some(previous) and previous.name >= entry.name { return none }
    entries.push(entry)
  }

  Directory { folder, entries }
}

fn read_entry(edit input: Cursor) -> Entry? fails cursor.Error {
  claim if succeeds { input.remaining() < old input.remaining() }
  claim every entry: Entry {
    if (old input.rest).starts_with(entry_bytes(entry)) {
      succeeds and result == entry and old input.rest == entry_bytes(entry) + input.rest
    }
  }

  name = try input.length_prefixed().utf8()
  match input.u8() {
    directory.folder_tag => Entry { name, kind: :folder }
    directory.file_tag => Entry { name, kind: :file(try read_track(edit input)) }
    else => none
  }
}

fn read_track(edit input: Cursor) -> Track? fails cursor.Error {
  claim input.remaining() <= old input.remaining()
  claim every track: Track {
    if (old input.rest).starts_with(track_bytes(track)) {
      succeeds and result == track and old input.rest == track_bytes(track) + input.rest
    }
  }

  size = try FileSize.of(input.varint_size())
  first_needed = try Micros.of(try Int.of(input.varint()))
  rate = try Int.of(input.varint())
  Track { size, first_needed, rate: Rate.of(rate) }
}
