import crc
import sha256

// Draws an index block as #, and a data block as its file's position in the list.
fn Layout.picture(self) -> Text {
  @packing.owners.map(owner => if owner == packing.no_file { "#" } else { "{owner}" }).join("")
}

fn Layout.all_deadlines(self) -> List<Duration?> {
  List.filled_by(@block_count(), block => @deadline(block))
}

// At this rate, a block of 64 bytes plays for a second.
const block_a_second = 512

fn chapter(path: Str, block_count: Size, first_needed: Duration) -> File {
  File { path, size: block_count * 64, first_needed, rate: block_a_second }
}

// Lays out 64-byte blocks with no delay curve, whose size would be hard to follow by hand.
fn packed(files: [File], empty_folders: [Str] = []) -> Layout {
  directories = catalog.build(files, empty_folders)
  Layout { block_size: 64, packing: pack(directories, 64), catalog: directories }
}

test "a map is just ahead of its blocks, and is due with the first of them" {
  // The root's directory takes 21 of the first index's 36 bytes, which leaves room for one entry.
  layout = packed([chapter("b", 2, 4s), chapter("a", 4, 0s)])
  expect layout.picture() == "#1#11100"
  expect layout.all_deadlines() == [0s, 0s, 1s, 1s, 2s, 3s, 4s, 5s]
  expect layout.size() == 8 * 64
}

test "a long directory waits until its first file is needed" {
  // Its 111 bytes fill the first index's last 7, and with a map entry, two more indexes of 56.
  layout = packed([chapter("a", 2, 0s), chapter("z/" + "n".repeat(100), 1, 9s)])
  expect layout.picture() == "#00##1"
  expect layout.all_deadlines() == [0s, 0s, 1s, 9s, 9s, 9s]
}

test "an empty file's directory has a deadline, and an empty folder's doesn't" {
  long_name = "n".repeat(50)
  layout = packed([chapter("a", 1, 0s), chapter("b/{long_name}", 0, 5s)], ["c/{long_name}"])
  expect layout.picture() == "#0##"
  expect layout.all_deadlines() == [0s, 0s, 5s, none]
}

test "an empty tree is one block, with nothing to wait for" {
  layout = plan([], [], 64)
  expect layout.picture() == "#"
  expect layout.starting_delay(1) == 0s
}

test "a map has at most 512 entries, however large its block is" {
  layout =
    plan([File { path: "a", size: 1_025 * 65_536, first_needed: 0s, rate: none }], [], 65_536)
  expect layout.packing.segments.map(segment => segment.data_blocks()) == [512, 512, 1]
}

test "the starting delay, worked by hand" {
  layout = packed([chapter("b", 2, 4s), chapter("a", 4, 0s)])

  // On a fast link, the wait is for the first two blocks.
  expect layout.starting_delay(4 * block_a_second) == 500ms

  // On a slow one, the eighth block is in after 16 seconds, and is played after 5.
  expect layout.starting_delay(block_a_second / 2) == 11s
}

test "a volume with too many blocks is refused at once" {
  huge = File { path: "a", size: each(64 * 0xffff_ffff, 1 << 56), first_needed: 0s, rate: none }
  expect plan([huge], [], 64) fails :too_large
}

test "a volume, worked by hand" {
  layout = plan([File { path: "a", size: 66, first_needed: 0s, rate: 8 }], [], 64)
  contents = List.filled_by(66, i => u8(i + 1))
  volume = layout.write([contents])
  expect volume.size == 3 * 64 and volume.load_le32(12) == 3

  // There are 19 bytes of records, and 2 map entries.
  expect volume[20..24] == [19, 0, 2, 0]

  // The curve has 128 bytes due at once, 192 due after 64,000,000 microseconds, and some padding.
  expect volume[24..35] == [10, 0x80, 1, 0, 0xc0, 1, 0x80, 0xa0, 0xc2, 0x1e, 0]

  // Then come the root's directory and the map.
  expect volume[35..43] == [7, 0, 1, 'a', 1, 66, 0, 8]
  expect volume.load_le32(43) == 0 and volume[47..51] == sha256.sha256(volume[64..128])[..4]
  expect volume.load_le32(51) == 0 and volume[55..59] == sha256.sha256(volume[128..])[..4]
  expect volume.load_le32(60) == crc.crc32c(volume.load_le32(16), volume[20..60])
  expect volume[64..130] == contents and volume[130..].all(byte => byte == 0)
}

test "each file is fetched once, in order, in runs as long as the layout allows" {
  layout = packed([chapter("b", 2, 4s), File { ..chapter("a", 4, 0s), size: 250 }])
  var fetches = List<(Int, Int, Int)>(), volume = List<u8>()
  layout.write_with(
    (file, at, edit into) => {
      fetches.push((file, at, into.size))
      into.fill(0xff)
    },
    bytes => volume.extend(bytes),
  )

  expect fetches == [(1, 0, 64), (1, 64, 186), (0, 0, 128)]

  // The padding has nothing left over from the blocks that were written before it.
  expect volume[6 * 64 - 7..6 * 64] == [0xff, 0, 0, 0, 0, 0, 0]
}

test "contents of the wrong size are refused" {
  layout = plan([chapter("a", 0, 0s), chapter("b", 1, 0s)], [], 64)
  expect layout.write([[], List.filled(each(63, 65), u8(0))]) fails WrongSize { file: 1 }
}

type DiskFull {}

test "the caller's failure stops the writing" {
  layout = packed([chapter("a", 40, 0s)])
  var fetch_count = 0
  expect layout.write_with(
    (_, _, edit _into) => { fetch_count += 1 },
    _ => fail DiskFull {},
  ) fails DiskFull {}
  expect fetch_count == 1
}
