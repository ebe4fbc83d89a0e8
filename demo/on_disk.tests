import server/scenarios { read_file_bytes, run_command }

const last_title = "the title that was published last"

// The two files play together, so their blocks alternate, and each is fetched in pieces.
fn publish_book(size: Size) -> u8 {
  files = ["a", "b"].map(path => File { path, size, first_needed: 0s, rate: 64_000 })
  publish("book", files, "title") catch _ { return 1 }
  0
}

// Runs a scene on a disk whose file a has `contents`, where the command plans for `size` bytes.
fn with_book(size: Size, contents: [u8], scene: fn()) {
  other = List.filled(size, u8(0))
  files: [(Str, [u8])] = [("book/a", contents), ("book/b", other), ("title", last_title)]
  scenarios.run(() => publish_book(size), autostart: false, files: files, scene)
}

// Runs the command, and returns the new title's file a. If it fails, the last title has to be kept.
fn published() -> List<u8>? {
  exit_code = run_command("").exit_code
  title = read_file_bytes("title") else panic("a title is only ever replaced")
  if exit_code != 0 {
    expect exit_code == 1 and title == last_title.bytes
    return none
  }

  volume = arriving.mount(title)
  volume.read(title, "a", 0, volume.ready("a").end)
}

test "a folder's files are published" with scenarios {
  contents = List.filled_by(each(0, 5, 5_000), i => u8.wrap(i * 7))
  with_book(contents.size, contents, () => { expect published() == contents })
}

test "a file that's shorter than was planned isn't published" with scenarios {
  with_book(10, "short", () => { expect published() is none })
}

test "a file that's longer than was planned isn't published" with scenarios {
  with_book(each(0, 5), "the whole chapter", () => { expect published() is none })
}
