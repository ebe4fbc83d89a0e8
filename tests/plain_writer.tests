// A slow writer that follows FORMAT.md and NOTES.md, and shares no code with the package. It
// settles what no reader would notice, such as a directory that's sent before it's needed.

import crc
import leb128
import sha256

import arriving { BlockSize, File }

import ./recipes { Recipe }
import ./samples { Sample }

// A volume as a row of parts, before they're put in blocks.
type Part = record_byte(u8) | data_block(u32, List<u8>)
data DuePart { deadline: Duration?, item: Part }

// `folders` and `files` have the paths that have been given numbers, at those numbers.
type Writer {
  listings: Map<Text, Set<Text>>,
  folders: List<Text> = [""],
  files: List<Text> = [],
  parts: List<DuePart> = [],
}

fn parts_of(sample: Sample) -> List<DuePart> {
  block_size = sample.layout.block_size
  var needs = List<(Int, Int, Int)>()
  for i, file in sample.files {
    for at in 0..max(file.size, 1) by block_size {
      needs.push((samples.played_at(file, at), i, at))
    }
  }

  var writer = Writer { listings: sample.listings() }
  writer.add_record(curve_record(sample), needs.min().map(need => need.0 * 1us))
  for (micros, i, at) in needs.sorted() {
    file = sample.files[i]
    writer.add_directories(sample, file.path, micros * 1us)
    if file.size == 0 { continue }

    var block = copy sample.contents[i][at..].first_items(block_size)
    block.grow_to(block_size, 0)
    number = writer.files.find(file.path) else panic("the file's directory lists it")
    writer.parts.push(DuePart { deadline: micros * 1us, item: :data_block(u32(number), block) })
  }

  for path in [""] + sample.empty_folders { writer.add_directories(sample, path, none) }
  writer.parts
}

// Adds the directories on a path that haven't been added yet, from the root down.
fn Writer.add_directories(edit self, sample: Sample, path: Str, deadline: Duration?) {
  var folder = ""
  @add_directory(sample, folder, deadline)
  for name in path.split('/') {
    folder = samples.join(folder, name)
    @add_directory(sample, folder, deadline)
  }
}

fn Writer.add_directory(edit self, sample: Sample, folder: Str, deadline: Duration?) {
  names = @listings.swap_remove(folder) else return
  var record = List<u8>()
  leb128.put(edit record, u64(@folders.find(folder) else panic("its parent lists it")))
  for name in names.keys().sorted() {
    path = samples.join(folder, name)
    leb128.put(edit record, u64(name.size))
    record.extend(name)
    if sample.files.first_where(each => each.path == path) is some(file) {
      @files.push(path)
      record.push(1)
      for number in [file.size, file.first_needed.micros(), file.rate else 0] {
        leb128.put(edit record, u64(number))
      }
    } else {
      @folders.push(path)
      record.push(0)
    }
  }

  @add_record(record, deadline)
}

fn Writer.add_record(edit self, record: [u8], deadline: Duration?) {
  var bytes = List<u8>()
  leb128.put(edit bytes, u64(record.size))
  for byte in bytes + record { @parts.push(DuePart { deadline, item: :record_byte(byte) }) }
}

// The format lets a writer choose the curve's padding, so this record is taken from the real
// volume.
fn curve_record(sample: Sample) -> List<u8> {
  var records = List<u8>(), start = 20
  loop {
    records.extend(sample.bytes[start + 4..][..sample.bytes.load_le16(start)])
    var at = 0
    if leb128.read(records, edit at) is some(size) and at + Int(size) <= records.size {
      return copy records[at..at + Int(size)]
    }

    start = (start + 1).round_up(sample.layout.block_size)
  }
}

// An index block and its data blocks, with the deadline of each.
type Group {
  room: Int,
  deadlines: List<Duration?>,
  records: List<u8> = [],
  map: List<u8> = [],
  blocks: List<u8> = [],
}

// Starts a group only for a part that doesn't fit in the last.
fn groups_of(parts: [DuePart], block_size: Int) -> List<Group> {
  var groups: List<Group> = [Group { room: block_size - 28, deadlines: [parts[0].deadline] }]
  for due in parts {
    last = groups[groups.size - 1]
    unused = last.room - last.records.size - last.map.size
    fits = if due.item is :record_byte(_) {
      unused >= 1
    } else {
      unused >= 8 and last.map.size < 512 * 8
    }

    if not fits {
      groups.push(Group { room: block_size - 8, deadlines: [due.deadline] })
    }

    edit group = groups[groups.size - 1]
    match due.item {
      :record_byte(byte) => group.records.push(byte)
      :data_block(number, block) => {
        group.map.put_le32(number)
        group.map.extend(sha256.sha256(block)[..4])
        group.blocks.extend(block)
        group.deadlines.push(due.deadline)
      }
    }
  }

  groups
}

fn bytes_of(groups: [Group], block_size: Int) -> List<u8> {
  var bytes = copy "ARRV".bytes
  for field in [2, block_size, groups.sum(group => group.deadlines.size)] {
    bytes.put_le32(u32(field))
  }

  var checksum = crc.crc32c(0, bytes)
  bytes.put_le32(checksum)
  for group in groups {
    var index = List<u8>()
    index.put_le16(u16(group.records.size))
    index.put_le16(u16(group.map.size / 8))
    index.extend(group.records + group.map)
    index.grow_to(4 + group.room, 0)
    checksum = crc.crc32c(checksum, index)
    index.put_le32(checksum)
    bytes.extend(index + group.blocks)
  }

  bytes
}

fn expect_plain_volume(sample: Sample) {
  layout = sample.layout
  groups = groups_of(parts_of(sample), layout.block_size)
  expect List.filled_by(layout.block_count(), block => layout.deadline(block))
    == groups.flat_map(group => group.deadlines)
  expect sample.bytes == bytes_of(groups, layout.block_size)
}

test "each byte and each deadline is the plain writer's" (recipe: Recipe) {
  expect_plain_volume(recipes.make(recipe))
}

test "large blocks are the plain writer's too" (recipe: Recipe, block_size: BlockSize) {
  expect_plain_volume(recipes.scaled(recipe, block_size))
}

test "full maps and long directories are the plain writer's too" {
  block_size: BlockSize = each(4_096, 4_104, 5_000)
  var files: List<File> = [
    File { path: "sound", size: 1_100 * block_size, first_needed: 0s, rate: 64_000 },
  ]
  for n in 0..120 {
    path = "notes {n % 2}/{"n".repeat(200)}{n}"
    files.push(File { path, size: n, first_needed: 550s - n * 1us, rate: none })
  }

  expect_plain_volume(samples.of_files(files, ["spare"], block_size))
}
