test "a directory, worked by hand" {
  directory = Directory {
    folder: 3,
    entries: [
      Entry { name: "a", kind: :file(Track { size: 300, first_needed: 5, rate: 64 }) },
      Entry { name: "bc", kind: :folder },
      Entry { name: "d", kind: :file(Track { size: 0, first_needed: 0, rate: none }) },
    ],
  }

  record: List<u8> = [3, 1, 'a', 1, 0xac, 0x02, 5, 64, 2, 'b', 'c', 0, 1, 'd', 1, 0, 0, 0]
  expect encode(directory) == record
  expect decode(record) == directory
}

test "decoding undoes encoding" (folder: Size, kinds: List<Kind>) {
  entries = List.filled_by(kinds.size, i => Entry { name: "é {i.zero_pad(6)}", kind: kinds[i] })
  directory = Directory { folder, entries }
  expect decode(encode(directory)) == directory
}

fn with_folders(names: [Str]) -> List<u8> {
  encode(Directory { folder: 0, entries: names.map(name => Entry { name, kind: :folder }) })
}

test "a name that could leave its folder is refused" {
  expect decode(with_folders([each("", ".", "..", "a/b", "/", "a\0b")])) is none
  expect decode(with_folders(["...", ".hidden", "a..b"])) is not none
}

test "names that are repeated or out of order are refused" {
  expect decode(with_folders(["a", "a"])) is none
  expect decode(with_folders(["b", "a"])) is none
}

test "impossible fields are refused" {
  expect decode([]) is none
  expect decode([0, 1, 0xff, 0]) is none       // The name isn't UTF-8.
  expect decode([0, 1, 'a', 2]) is none        // There's no such kind.
  expect decode([0, 1, 'a', 1, 5, 5]) is none  // The rate is missing.

  // Each of a file's three numbers is too large in turn.
  too_large = each(0..3)
  var record: List<u8> = [0, 1, 'a', 1]
  for field in 0..3 {
    leb128.put(edit record, if field == too_large { 1 << 63 } else { 1 })
  }

  expect decode(record) is none
}
