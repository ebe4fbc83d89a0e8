// A publisher lays out a short audiobook, and a listener plays it over a link that's slower than
// the audio.

import arriving { File, Volume }

// Each chapter is two minutes at 64 kbit/s.
fn chapter(path: Str, first_needed: Duration) -> File {
  File { path, size: 960_000, first_needed, rate: 64_000 }
}

fn book() -> List<File> {
  [
    File { path: "cover.jpg", size: 40_000, first_needed: 0s, rate: none },
    File { path: "captions.vtt", size: 36_000, first_needed: 0s, rate: 800 },
    chapter("part 1/chapter 1.opus", 0m),
    chapter("part 1/chapter 2.opus", 2m),
    chapter("part 2/chapter 3.opus", 4m),
  ]
}

fn print_tree(volume: Volume, folder: Str) {
  entries = volume.list(folder) catch :not_ready {
    Console.print("  {folder.pad_end(23)} not listed yet")
    return
  }

  for entry in entries {
    path = if folder.is_empty() { entry.name } else { "{folder}/{entry.name}" }
    match entry.kind {
      // allow(may-not-terminate): each call goes one folder down, and this book is two deep.
      :folder => print_tree(volume, path)
      :file(status) => {
        bar = "#".repeat(20 * status.ready.end / status.size).pad_end(20, '.')
        Console.print("  {path.pad_end(23)} {bar} {status.ready.start}..{status.ready.end}")
      }
    }
  }
}

fn main() {
  // The publisher's side. Each file is filled with a letter of its own, in place of real sound.
  files = book()
  layout = arriving.plan(files)
  title = layout.write(List.filled_by(files.size, i => List.filled(files[i].size, u8('a' + i))))

  // The listener's side. The first block says how long to wait.
  var volume = arriving.mount(title[..4_096])
  for speed in [1_000_000, 64_000, 56_000] {
    delay = volume.starting_delay(speed) else panic("this book takes minutes to download")
    Console.print("At {speed / 1_000} kbit/s, start playing after {delay}")
  }

  for elapsed in [1m, 3m, 5m] {
    arrived = title[..elapsed.seconds() * 56_000 / 8]
    volume.catch_up(arrived)
    Console.print(
      "\nAfter {elapsed} at 56 kbit/s, {100 * volume.bytes_in() / volume.size()}% is in"
    )
    print_tree(volume, "")

    start = volume.read(arrived, "part 1/chapter 2.opus", 0, 8).utf8_lossy() catch e { "{e}" }
    Console.print("  The start of chapter 2: {start}")
  }
}
