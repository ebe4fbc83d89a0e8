import sim
import system { FakeDisk }
import server/scenarios { read_file_bytes, remove_file, run_command, write_file }

const last_title = "the title that was published last"

// The two files play together, so their blocks alternate, and each is fetched in pieces.
fn publish_book(size: Size) -> u8 {
  files = ["a", "b"].map(path => File { path, size, first_needed: 0s, rate: 64_000 })
  publish("book", files, "title") catch _ { return 1 }
  0
}

// Runs a scene on a disk whose file a has `contents`, where the command plans for `size` bytes.
fn with_book(size: Size, contents: [u8], scene: fn()) {
  other = List.filled(size, u8(0))
  files: [(Str, [u8])] = [("book/a", contents), ("book/b", other), ("title", last_title)]
  scenarios.run(() => publish_book(size), autostart: false, files: files, scene)
}

fn published() -> List<u8>? { published_by(run_command("").exit_code) }

// Returns the new title's file a. If the command failed, the last title has to be kept.
fn published_by(exit_code: Int) -> List<u8>? {
  title = read_file_bytes("title") else panic("a title is only ever replaced")
  if exit_code != 0 {
    expect exit_code == 1 and title == last_title.bytes
    return none
  }

  volume = arriving.mount(title)
  volume.read(title, "a", 0, volume.ready("a").end)
}

test "a folder's files are published" with scenarios {
  contents = List.filled_by(each(0, 5, 5_000), i => u8.wrap(i * 7))
  with_book(contents.size, contents, () => { expect published() == contents })
}

test "a file that's shorter than was planned isn't published" with scenarios {
  with_book(10, "short", () => { expect published() is none })
}

test "a file that's longer than was planned isn't published" with scenarios {
  with_book(each(0, 5), "the whole chapter", () => { expect published() is none })
}

// Changes file a just before one of the command's file operations. Returns whether it had that
// many.
fn publish_during_change(operation: Int, before: [u8], after: [u8], is_new_file: Bool) -> Bool {
  (run, change) = sim.pause_at_file_operation(
    operation,
    1m,
    () => run_command(""),
    _ => {
      if is_new_file { remove_file("book/a") }
      write_file("book/a", after)
    },
  )

  contents = published_by(run.exit_code)
  expect contents == before or (change is not none and (contents is none or contents == after))
  change is not none
}

test "whenever a file changes, one whole version of it is published, or nothing" with scenarios {
  (size, new_size) = each((5_000, 5_000), (5_000, 5_001), (5_000, 4_999), (0, 1))
  (before, after) = (List.filled(size, u8(1)), List.filled(new_size, u8(2)))
  (is_new_file, operation) = (each(false, true), each(1..=50))
  with_book(size, before, () => {
    has_changed = publish_during_change(operation, before, after, is_new_file)

    // So the pauses cover the whole run.
    if operation is 1 | 50 { expect has_changed == (operation == 1) }
  })
}

test "what's ready is read from a download that stops inside a block"
    with Fs, Disk, FileInfo, FileControl = FakeDisk.new() {
  contents = List.filled_by(10_000, i => u8.wrap(i * 7))
  file = File { path: "a", size: contents.size, first_needed: 0s, rate: 64_000 }
  Fs.write_file("download", arriving.plan([file]).write([contents])[..3 * 4_096 - 1])
  expect read_ready(io.open("download"), "a") == contents[..4_096]
}
