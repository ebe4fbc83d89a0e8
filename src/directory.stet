// The record that lists one folder. FORMAT.md describes its bytes.

must not panic

import cursor { Cursor }
import leb128

import ./timing { FileSize, Micros, Rate, Track }

// The root is folder 0, and the others are numbered in the order that directories list them. The
// entries are sorted by name.
pub data Directory { folder: Size, entries: List<Entry> }

pub data Entry { name: Text, kind: Kind }
pub type Kind = folder | file(Track)

const folder_tag = 0
const file_tag = 1

// The names that are refused would let a program that unpacks a volume write outside its folder, or
// under another name.
pub fn is_name(name: Str) -> Bool {
  not (name.is_empty() or name == "." or name == ".." or name.has('/') or name.has(0))
}

pub fn encode(directory: Directory) -> List<u8> {
  var record = List<u8>()
  leb128.put(edit record, u64(directory.folder))
  for entry in directory.entries {
    cursor.put_length_prefixed(edit record, entry.name)
    match entry.kind {
      :folder => record.push(folder_tag)
      :file(track) => {
        record.push(file_tag)
        leb128.put(edit record, u64(track.size))
        leb128.put(edit record, u64(track.first_needed))
        leb128.put(edit record, if track.rate is some(rate) { u64(rate) } else { 0 })
      }
    }
  }

  record
}

// Returns none if the record breaks a rule of the format.
pub fn decode(record: [u8]) -> Directory? {
  claim if result is some(directory) { directory.entries.all(entry => is_name(entry.name)) }

  var input = cursor.new(record), entries = List<Entry>()
  folder = input.varint_size() catch _ { return none }
  while not input.is_at_end() {
    entry = try (read_entry(edit input) catch _ { return none })
    if not is_name(entry.name) { return none }

    // Names are looked up by binary search, which could miss one that's out of order.
    if entries.last() is some(previous) and previous.name >= entry.name { return none }
    entries.push(entry)
  }

  Directory { folder, entries }
}

fn read_entry(edit input: Cursor) -> Entry? fails cursor.Error {
  claim if succeeds { input.remaining() < old input.remaining() }

  name = try input.length_prefixed().utf8()
  match input.u8() {
    directory.folder_tag => Entry { name, kind: :folder }
    directory.file_tag => Entry { name, kind: :file(try read_track(edit input)) }
    else => none
  }
}

fn read_track(edit input: Cursor) -> Track? fails cursor.Error {
  claim input.remaining() <= old input.remaining()

  size = try FileSize.of(input.varint_size())
  first_needed = try Micros.of(try Int.of(input.varint()))
  rate = try Int.of(input.varint())
  Track { size, first_needed, rate: Rate.of(rate) }
}
