// Draws an index block as #, and a data block as its file's position in the list.
fn Layout.picture(self) -> Text {
  var picture = "", next = 0
  for segment in @segments {
    picture.add("#")
    for owner in @owners[next..next + segment.data_blocks] { picture.add("{owner}") }
    next += segment.data_blocks
  }

  picture
}

fn Layout.all_deadlines(self) -> List<Duration?> {
  List.filled_by(@block_count(), block => @deadline(block))
}

// At this rate, a block of 64 bytes plays for a second.
const block_a_second = 512

fn chapter(path: Str, block_count: Size, first_needed: Duration) -> File {
  File { path, size: block_count * 64, first_needed, rate: block_a_second }
}

test "a map is just ahead of its blocks, and is due with the first of them" {
  // The root's directory takes 21 of the first index's 36 bytes, which leaves room for one entry.
  layout = plan([chapter("b", 2, 4s), chapter("a", 4, 0s)], [], 64)
  expect layout.picture() == "#1#11100"
  expect layout.all_deadlines() == [0s, 0s, 1s, 1s, 2s, 3s, 4s, 5s]
  expect layout.size() == 8 * 64
}

test "a long directory waits until its first file is needed" {
  // Its 111 bytes fill the first index's last 7, and with a map entry, two more indexes of 56.
  layout = plan([chapter("a", 2, 0s), chapter("z/" + "n".repeat(100), 1, 9s)], [], 64)
  expect layout.picture() == "#00##1"
  expect layout.all_deadlines() == [0s, 0s, 1s, 9s, 9s, 9s]
}

test "an empty file's directory has a deadline, and an empty folder's doesn't" {
  long_name = "n".repeat(50)
  layout = plan([chapter("a", 1, 0s), chapter("b/{long_name}", 0, 5s)], ["c/{long_name}"], 64)
  expect layout.picture() == "#0##"
  expect layout.all_deadlines() == [0s, 0s, 5s, none]
}

test "an empty tree is one block, with nothing to wait for" {
  layout = plan([], [], 64)
  expect layout.picture() == "#"
  expect layout.starting_delay(1) == 0s
}

test "a map has at most 512 entries, however large its block is" {
  layout =
    plan([File { path: "a", size: 1_025 * 65_536, first_needed: 0s, rate: none }], [], 65_536)
  expect layout.segments.map(segment => segment.data_blocks) == [512, 512, 1]
}

test "the starting delay, worked by hand" {
  layout = plan([chapter("b", 2, 4s), chapter("a", 4, 0s)], [], 64)

  // On a fast link, the wait is for the first two blocks.
  expect layout.starting_delay(4 * block_a_second) == 500ms

  // On a slow one, the eighth block is in after 16 seconds, and is played after 5.
  expect layout.starting_delay(block_a_second / 2) == 11s
}

test "a volume with too many blocks is refused at once" {
  huge = File { path: "a", size: each(64 * 0xffff_ffff, 1 << 56), first_needed: 0s, rate: none }
  expect plan([huge], [], 64) fails :too_large
}
