import ./directory

fn file_at(path: Str, first_needed: Duration = 0s) -> File {
  File { path, size: 10, first_needed, rate: 8 }
}

// Returns each directory's folder number and names, as in "0: a b".
fn directories_in(records: [u8]) -> List<Text> {
  var input = cursor.new(records), lines = List<Text>()
  while not input.is_at_end() {
    decoded = directory.decode(input.length_prefixed()) else panic("a directory is malformed")
    lines.push("{decoded.folder}: {decoded.entries.map(entry => entry.name).join(" ")}")
  }

  lines
}

test "directories are in the order that they're needed, and the unneeded ones are last" {
  files = [file_at("a/late", 9s), file_at("c/d/early", 1s), file_at("top", 5s)]
  catalog = build(files, ["b/empty", "c"])
  all: List<Text> = ["0: a b c top", "3: d", "4: early", "1: late", "2: empty", "5: "]
  expect directories_in(catalog.records) == all

  expect catalog.listings.map(listing => listing.number) == [2, 1, 0]
  for index, needed in [4, 3, 3] {
    expect directories_in(catalog.records[..catalog.listings[index].records_end]) == all[..needed]
  }
}

test "an empty tree still has a root" { expect directories_in(build([], []).records) == ["0: "] }

test "a path has to be plain names" {
  path = each("", "/", "/a", "a/", "a//b", ".", "a/./b", "../a", "a/..", "a\0")
  expect build([file_at(path)], []) fails :bad_path(_)
  expect build([], [path]) fails :bad_path(_)
}

test "a path can't be used twice" {
  expect build([file_at("a/b"), file_at("a/b")], []) fails :path_taken("a/b")
  expect build([file_at("a"), file_at("a/b")], []) fails :path_taken("a/b")
  expect build([file_at("a/b"), file_at("a")], []) fails :path_taken("a")
  expect build([file_at("a")], ["a"]) fails :path_taken("a")
}

test "a file is played between the start and the end of time" {
  expect build([file_at("a", -1us)], []) fails :bad_time("a")
  expect build([File { ..file_at("a", timing.end_of_time * 1us), rate: none }], []) fails :bad_time(
    "a"
  )
  expect build([file_at("a", timing.end_of_time * 1us - 10s)], []) fails :bad_time("a")
  expect build([file_at("a", timing.end_of_time * 1us - 11s)], []) succeeds
  expect build([File { ..file_at("a"), size: 1 << 48 }], []) fails :bad_time("a")
}

expect build([File { ..file_at("a"), size: (1 << 48) + 1 }], []) fails :too_large

test "a very deep path needs no deep stack" {
  catalog = build([file_at("d/".repeat(50_000) + "file")], [])
  expect directories_in(catalog.records).size == 50_001
}
