// Times the package on a long audiobook, through real files. It needs a folder with 1.2 GB free.

import io
import random

import arriving { ByteRange, File }

// This is 40 hours at 64 kbit/s, in 8 parts, with captions and a picture for each chapter.
fn book() -> List<File> {
  var files = List<File>()
  for n in 0..120 {
    (name, first_needed) = ("part {n / 15}/chapter {n}", 20m * n)
    files.push(File { path: "{name}.opus", size: 9_600_000, first_needed, rate: 64_000 })
    files.push(File { path: "{name}.vtt", size: 45_000, first_needed, rate: 300 })
    files.push(File { path: "{name}.jpg", size: 80_000, first_needed, rate: none })
  }

  files
}

fn timed<T, E>(name: Str, work: fn() -> T fails E) -> T fails E {
  start = Clock.monotonic()
  answer = work()
  Console.print("{name.pad_end(36)} {Clock.monotonic() - start}")
  answer
}

fn fetch_from(file: io.File, at: Size, edit into: [u8]) {
  if file.read_at(at, edit into) < into.size { fail file.error(:changed) }
}

fn time_resuming(saved: io.File, position: Duration) {
  var held: List<ByteRange> = [ByteRange { start: 0, end: 4_096 }]
  var volume = arriving.mount_ranges_with(held, (at, edit into) => fetch_from(saved, at, edit into))
  timed("catch up after every index block", () => {
    while (volume.resuming_delay(position, 1_000_000) catch :not_ready { none }) is none {
      held.extend(volume.to_download(position))
      volume.catch_up_ranges_with(held, (at, edit into) => fetch_from(saved, at, edit into))
    }
  })

  timed("catch up with those ranges again", () => {
    volume.catch_up_ranges_with(held, (at, edit into) => fetch_from(saved, at, edit into))
  })

  Console.print("the index is {held.size} blocks")
  _ = timed("list what to download", () => volume.to_download(position))
  _ = timed("calculate the wait", () => volume.resuming_delay(position, 1_000_000))
  held.extend(volume.to_download(position))
  timed("catch up with the joined list", () => {
    volume.catch_up_ranges_with(held, (at, edit into) => fetch_from(saved, at, edit into))
  })
}

fn main() -> u8 {
  [folder] = Env.args() else return io.report(2, "usage: bench FOLDER")
  path: Path = "{folder}/bench.volume"
  files = book()
  var rng = random.new(1)
  sound = rng.bytes(9_600_000)

  layout = timed("plan", () => arriving.plan(files))
  delay = timed("calculate the delay", () => layout.starting_delay(96_000))
  timed("write, to nowhere", () => {
    layout.write_with((_, at, edit into) => into.copy_from(sound[at..at + into.size]), _ => {})
  })

  timed("write, to a file", () => io.save_with(path, durable: false, add => {
    layout.write_with(
      (_, at, edit into) => into.copy_from(sound[at..at + into.size]),
      bytes => add(bytes),
    )
  }))

  saved = io.open(path)
  volume = timed("mount all of it", () => {
    arriving.mount_with(layout.size(), (at, edit into) => fetch_from(saved, at, edit into))
  })

  timed("catch up after every block", () => {
    var growing = arriving.mount_with(4_096, (at, edit into) => fetch_from(saved, at, edit into))
    for size in 4_096..=layout.size() by 4_096 {
      growing.catch_up_with(size, (at, edit into) => fetch_from(saved, at, edit into))
    }
  })

  time_resuming(saved, 20h)
  for piece in [65_536, 10_000] {
    timed("read every file, {piece} at a time", () => {
      for file in files {
        for start in 0..file.size by piece {
          size = min(piece, file.size - start)
          _ = volume.read_with(
            file.path,
            start,
            size,
            (at, edit into) => fetch_from(saved, at, edit into),
          )
        }
      }
    })
  }

  io.remove(path, durable: false)
  Console.print(
    "{layout.size()} bytes hold {files.sum(file => file.size)}, and start after {delay else forever}"
  )
  0
}
