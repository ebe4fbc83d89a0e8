// README.md's example of titles that don't fit in memory. test/examples.sh keeps the two the same.

import io

import arriving { File }

fn fill(file: io.File, at: Size, edit into: [u8]) {
  if file.read_at(at, edit into) < into.size { fail file.error(:changed) }
}

fn publish(folder: Path, files: [File], title: Path) {
  layout = arriving.plan(files)
  sources = io.Folder.open_to_read(folder)
  stats = files.map(file => sources.open(file.path).stat())
  io.save_with(title, add => {
    layout.write_with((n, at, edit into) => fill(sources.open(files[n].path), at, edit into), add)

    // `write_with` only asks for the planned bytes, so it can't see a file grow or change.
    for n, file in files {
      if stats[n].size != file.size or sources.stat(file.path) != stats[n] {
        fail sources.error(file.path, :changed)
      }
    }
  })
}

// Returns what's ready of a file, from a download that's still being appended to.
fn read_ready(download: io.File, path: Str) -> List<u8> {
  volume = arriving.mount_with(download.size(), (at, edit into) => fill(download, at, edit into))
  volume.read_with(
    path,
    0,
    volume.ready(path).end,
    (at, edit into) => fill(download, at, edit into),
  )
}
