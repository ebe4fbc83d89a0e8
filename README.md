# arriving
This package lets a listener start an audiobook long before all of it has downloaded. It writes a folder tree as one read-only volume, in which every downloaded prefix is a working file system.

You give it each file's playing rate and the time that the file is first needed, and it lays out the blocks by earliest deadline. Its reader says which bytes are ready, and how long to wait so that playing never stalls. The package does no input or output itself.

## Playing from the start
Add the package to a program with `stet add PATH/TO/THIS/FOLDER you/arriving`, which takes about two minutes the first time. Then save this as src/main.stet, and run it with `stet run src/main.stet`.

```stet
import you/arriving { File }

fn main() {
  // The publisher's side. Rates are in bits per second, and a file with none is needed all at once.
  files = [
    File { path: "cover.jpg", size: 20_000, first_needed: 0s, rate: none },
    File { path: "part 1/one.opus", size: 480_000, first_needed: 0s, rate: 64_000 },
    File { path: "part 1/two.opus", size: 480_000, first_needed: 1m, rate: 64_000 },
  ]

  layout = arriving.plan(files)
  title = layout.write(files.map(file => List.filled(file.size, u8(7))))

  // The listener's side, with one block in, and then with a tenth of the title.
  var volume = arriving.mount(title[..4_096])
  if volume.starting_delay(128_000) is some(delay) { Console.print("wait {delay}") }  // wait 1.792s

  arrived = title[..100_000]
  volume.catch_up(arrived)
  ready = volume.ready("part 1/one.opus")
  sound = volume.read(arrived, "part 1/one.opus", ready.start, ready.end - ready.start)
  Console.print("{sound.size} bytes can be played")  // 73728 bytes can be played
}
```

demo/main.stet follows a download over a slow link. Run it here with `stet build demo/main.stet -o tmp/demo && tmp/demo`.

## Terms
- A volume is a row of blocks, and starts with a 20-byte header. A *data block* has part of one file. An *index block* has directories, and a map of the data blocks that follow it. Together those are *the index*. FORMAT.md describes the bytes.
- The bytes that you've downloaded and still have are *held*. If some are missing before others that are held, the download has a *gap*.
- To *mount* a download is to make a Volume of it, and to *catch up* is to tell the Volume what's held now. Both read the index blocks in order, up to the first unread one that isn't held. The Volume remembers those that it has read, and you keep the bytes.
- A block is *in* when all of it is held, and it comes before the first unread index block. A file's bytes are *ready* when their blocks are in.
- A *position* is a time from the start of the book. *The list* is what has to be downloaded to play from there.

## Starting anywhere
A listener who resumes in the middle needn't download what they've heard. Keep each byte at its offset in the volume, and say which ranges you hold. The gaps may hold anything, and are never looked at. Get the index first, and then the list.

```stet
import you/arriving { ByteRange, File, Volume }

type Download { bytes: List<u8> = [], held: List<ByteRange> = [] }

// This stands for a request to a server for each range.
fn Download.get(edit self, title: [u8], ranges: [ByteRange]) {
  for range in ranges {
    @bytes.grow_to(max(@bytes.size, range.end), 0)
    @bytes[range.start..range.end].copy_from(title[range.start..range.end])
    @held.push(range)
  }
}

// Gets the header and then the index, which is listed a block at a time, whatever the position.
fn Download.mount(edit self, title: [u8]) -> Volume {
  @get(title, [ByteRange { start: 0, end: 20 }])
  var volume = arriving.mount_ranges(@bytes, @held)
  loop {
    _ = volume.resuming_delay(0s, 1_000_000) catch :not_ready {
      @get_list(title, edit volume, 0s)
      continue
    }

    return volume
  }
}

// A real player asks for a long range in pieces, and catches up after each.
fn Download.get_list(edit self, title: [u8], edit volume: Volume, position: Duration) {
  @get(title, volume.to_download(position))
  volume.catch_up_ranges(@bytes, @held)
}

fn main() {
  files = List.filled_by(10, n => File {
    path: "{n}.opus",
    size: 960_000,
    first_needed: 2m * n,
    rate: 64_000,
  })

  title = arriving.plan(files).write(files.map(file => List.filled(file.size, u8(7))))

  var download = Download {}, volume = download.mount(title)
  wait = volume.resuming_delay(11m, 1_000_000) else forever
  Console.print("index {volume.bytes_in()}, wait {wait}")  // index 20480, wait 65.536ms

  // A real player starts after the wait, while the rest of the list is still coming.
  download.get_list(title, edit volume, 11m)

  // The decoder gets the chapter's first block, and then all from a minute into it.
  for ready in volume.ready_ranges("5.opus") {
    sound = volume.read(download.bytes, "5.opus", ready.start, ready.end - ready.start)

    // 4096 bytes from 0, 480768 bytes from 479232
    Console.print("{sound.size} bytes from {ready.start}")
  }
}
```

### Resuming by a byte
Positions go by the stated rates, and one rate can't say where the bytes of a variable bit rate fall. So a player that knows its byte, as from a bookmark, resumes at that byte's *own position*, which `position_of` works out. A picture that's still on show is sent for in the same way. To run this, put it in place of the `main` above.

```stet
// Returns a byte's own position, which needn't be when it's really played.
fn position_of(volume: Volume, path: Str, at: Size) -> Duration {
  :file(file) = volume.stat(path) else fail arriving.ReadError.is_folder
  rate = file.rate else return file.first_needed
  micros = at.mul_div(8_000_000, rate, :floor) else return forever
  file.first_needed + micros * 1us
}

fn main() {
  // The chapters last 20 minutes, so they average 64 kbit/s. Their peak is given as their rate.
  files = [
    File { path: "1.opus", size: 9_600_000, first_needed: 0s, rate: 128_000 },
    File { path: "2.opus", size: 9_600_000, first_needed: 20m, rate: 128_000 },
    File { path: "map.png", size: 20_000, first_needed: 5m, rate: none },
  ]

  title = arriving.plan(files).write(files.map(file => List.filled(file.size, u8(7))))
  var download = Download {}, volume = download.mount(title)

  // The listener stopped 11 minutes in, where the decoder had reached this byte.
  bookmark = 5_280_000
  position = position_of(volume, "1.opus", bookmark)
  download.get_list(title, edit volume, position)
  sound = volume.read(download.bytes, "1.opus", bookmark, 1_000)
  Console.print("1.opus from {position}: {sound.size} bytes")  // 1.opus from 330s: 1000 bytes

  // The map is still on show, but was first needed before that position, so it wasn't listed.
  shown = position_of(volume, "map.png", 0)
  download.get_list(title, edit volume, shown)
  map = volume.read(download.bytes, "map.png", 0, 20_000)
  Console.print("map.png from {shown}: {map.size} bytes")  // map.png from 300s: 20000 bytes
}
```

## Titles that don't fit in memory
`write_with`, `mount_with`, `mount_ranges_with`, `catch_up_with`, `catch_up_ranges_with` and `read_with` take a function that fetches bytes from wherever you keep them. Its failures pass through to you.

```stet
import io

import you/arriving { File }

fn fill(file: io.File, at: Size, edit into: [u8]) {
  if file.read_at(at, edit into) < into.size { fail file.error(:changed) }
}

fn publish(folder: Path, files: [File], title: Path) {
  layout = arriving.plan(files)
  sources = io.Folder.open_to_read(folder)
  stats = files.map(file => sources.open(file.path).stat())
  io.save_with(title, add => {
    layout.write_with((n, at, edit into) => fill(sources.open(files[n].path), at, edit into), add)

    // `write_with` only asks for the planned bytes, so it can't see a file grow or change.
    for n, file in files {
      if stats[n].size != file.size or sources.stat(file.path) != stats[n] {
        fail sources.error(file.path, :changed)
      }
    }
  })
}

// Returns what's ready of a file, from a download that's still being appended to.
fn read_ready(download: io.File, path: Str) -> List<u8> {
  volume = arriving.mount_with(download.size(), (at, edit into) => fill(download, at, edit into))
  volume.read_with(
    path,
    0,
    volume.ready(path).end,
    (at, edit into) => fill(download, at, edit into),
  )
}
```

## The calls
| Call | What it does |
|-|-|
| `plan(files, empty_folders = [], block_size = 4096)` | Returns a Layout, or fails with a PlanError. A block is 64 to 65,536 bytes. |
| `layout.write(contents)` | Returns the volume's bytes, or fails with WrongSize. It panics unless `contents` has one item for each file. |
| `layout.size()`, `.block_count()`, `.deadline(block)` | Describe the layout. |
| `layout.starting_delay(speed)`, `volume.starting_delay(speed)` | Return the shortest wait, from the start of a steady download, with which no block is late. |
| `mount(prefix)`, `volume.catch_up(prefix)` | Mount what has arrived, and take in more. |
| `mount_ranges(download, held)`, `volume.catch_up_ranges(download, held)` | Do the same for a download with gaps. |
| `volume.to_download(position)` | Returns the list, as ranges of the volume's bytes. |
| `volume.resuming_delay(position, speed)` | Returns the shortest wait, from now, with which no needed block is late, if all of the list is downloaded. |
| `volume.list(path)`, `.stat(path)` | Return a folder's entries, or one of them. A file's has its size, timing and ready range. The root is `""`. |
| `volume.ready(path)`, `.ready_ranges(path)` | Return the ready range from a file's start, which may be empty, or all of its ready ranges. |
| `volume.read(download, path, at, size)` | Returns all of those bytes, or fails. |
| `volume.size()`, `.bytes_in()`, `.block_size()`, `.is_complete()` | Describe the download. It's complete only while every block is in. |

A delay or a wait is none if it's over 36,000 years. The reader fails with a ReadError, of which `:not_ready` means "ask again when more has arrived", while `:missing` is final.

## Warnings and limits
### Publishing and unpacking
- A path is names joined by `/`. A name can be anything but empty, `.` or `..`, so long as it has no NUL. That allows `C:x` and `..\x`, which lead out of a folder on Windows, so **a program that unpacks a volume has to check each name.**
- A folder is listed whole, ahead of its first file, so put thousands of files in subfolders. At 128 kbit/s, 1,000 chapters in one folder start after 2.3 s, and 10,000 after 19 s.
- `write_with` leaves it to you to check that each file has the planned size and doesn't change. `publish` above goes by each file's size, time and identity, so it misses a change that keeps all three.
- This is version 2 of the format, and version 1 is refused with `:unknown_version(1)`.

### Resuming
- **Each call gives all that's held,** so leave out what you've dropped. Ranges may come in any order, and touch or overlap, since they're joined first.
- **The whole index comes first,** and the wait doesn't include it. It's about 0.2% of a long title, in blocks that have to be asked for one after another. A 10-hour book at 64 kbit/s has about 140, which take 4.6 s at 1 Mbit/s, and 7 s more in round trips of 50 ms. Larger blocks mean fewer round trips, and playing from a prefix avoids the cost.
- **The list joins ranges, to save requests.** Two that are exactly one index block apart are listed as one, even if you hold that block, and the wait counts it. So that book is 1 range from the start and not 138, and 2 from within a chapter.
- The byte that's playing is (position − first needed) × rate ÷ 8, rounded down. A file with a rate needs that byte's block and all later ones, and with any of those its first block. A file with no rate is needed whole, if it's first needed at or after the position, or at 0.
- So the list leaves out an earlier picture. That picture's own list has all that you lack from its time on, but the picture comes ahead of what's due later, so you can stop as soon as it reads.
- **The wait has no time to spare** for round trips. It assumes that you catch up with all that has arrived before each read, even in the middle of a range.

### A variable bit rate
- **Giving the peak as the rate is only safe from the start.** Even there, it can make the delay much longer.
- **Resuming by the clock can miss the byte.** At its stated rate, the first chapter above is over after 10 minutes. So the list for 11 minutes has none of it, and the read would stay `:not_ready`.
- **Resuming by the byte can give a wait that's too short for later files.** Above, the wait takes the second chapter to be 14½ minutes away, when the listener reaches it in 9.

### Damage
- `:damaged(offset)` names a block to download again. If that doesn't mend it, the download probably joins two editions, so download the title from the start and mount that.
- Ready only means arrived. A damaged data block is found when it's read, and other blocks still read. To have it listed again, leave it out of what's held.
- A joined range overwrites index blocks, and the next mount needs those. So catching up *rechecks* a held index block that has been read, whenever it or a block beside it is newly held. `catch_up` only does so once the Volume has had a gap.
- A recheck fails as `:damaged` at the first bad block and leaves the Volume as it was, so it keeps failing until you download that block again. If you only drop the block, the list may never send for it.
- **Damage to an index block at other times can go unnoticed** until the next mount, as when you download a range again that you already hold.
- The checksums catch accidents, and not forgery. Whatever the files hold, a damaged or misplaced block passes only by chance, about once in four billion.

### Other titles and editions
- Catching up fails with `:replaced` if the download is now an undamaged start of another title or edition, whose header or index blocks aren't the ones that were read. Mount the new download to go on with it. The old Volume is left as it was, and still works with its own title's bytes.
- Another title is only noticed in the header and index blocks that are held, so keep those. Editions that only differ further on aren't told apart until the download gets there.
- An edition that's plain before a gap is `:replaced`, unless this title's own index is found beyond the gap. Where a gap hides whether a block is damaged or of another edition, it's `:damaged`.
- Nothing but the header and the index says which title a download is, since mounting and catching up never look at a data block. So a download passes for another volume if those that can be reached are that volume's, even with this title's data between them. That's the only damage that's called `:replaced`.

## Speed
bench/main.stet times a 40-hour book of 1.17 GB in 360 files, to which the layout adds 0.23%. On one core, with the volume in the page cache, planning took 30 ms, writing 1.5 s apart from the disk, mounting 3 ms, and reading every byte 1.6 s. Most of that is SHA-256, which is slower on a processor that has no instructions for it. A Volume keeps 8 bytes for each block, and a Layout 12.

Catching up fetches the header, one index block that it has read, and those that are new or rechecked. If either of the first two has changed, it may fetch all that are held. It took 1.3 µs with nothing new, 30 µs with that book's 561 index blocks as separate ranges, and 0.4 ms when its second half arrived at once. `bytes_in` and `ready_ranges` look at each range too. `to_download` and `resuming_delay` look at every block, and took 16 ms each, so call them when the listener seeks and not after every range.

## What's proved
src/promises.stet proves these for an undamaged prefix of every book that `plan` accepts, at every block size and speed.
- **Every prefix mounts** once it has the header, and `catch_up` takes a Volume to any other prefix, even a shorter one.
- **The answers are right.** A read returns exactly that range of the file. A listing has just the names that were given for that folder, once each and in order. `stat` gives a file's own size and timing.
- **What hasn't arrived is `:not_ready`.** A path that was given is never called missing, and a read that's within a file is refused for no other reason. A folder can be listed as soon as anything in it can be found.
- **No data block precedes the records that find it.** A file's ready range is exactly the bytes whose blocks have arrived, and reading those succeeds.
- **Playing never stalls** after the delay. While the download keeps up, every block arrives by its deadline, each file can be found when it's first needed, and each byte can be read when it's played. No shorter delay would do, to the microsecond. The Volume gives the Layout's delay, by the time that the root can be listed.

src/gap_promises.stet proves these for any undamaged ranges of such a book, whatever the gaps hold, and for any position.
- **Any ranges mount** once they cover the header, and `catch_up_ranges` takes a Volume to any others. What's in is just as the terms above say.
- **No byte or listing is wrong, and all that's in can be read.** A file's ready ranges are exactly its bytes that are in, and a read that's within a file is refused only as `:not_ready`.
- **Once the index is read, the list is exact.** It has each needed block that isn't held, each index block that has such a block on both sides, and nothing else, once and in rising order. Each of its data blocks has a byte that the listener needs.
- **The list then brings what's asked for.** Any byte that isn't in is listed for its own position, and downloading the list makes the byte that's playing readable.
- **Playing from the position never stalls** after the wait, while the list is downloaded in order at that speed. A cover, and the first block of a chapter that's under way, can be read as soon as the wait ends. The player may drop what it no longer needs.

These are proved beside the code that keeps them.
- Blocks come in order of their deadlines. A data block is due when its first byte is played, and an index block when something first needs it. An index block is only started when the last can't map another block, and no file needs more of the directories than one that's needed later.
- While an index block is unread, the list is just the first such block, and the wait is `:not_ready`. After that, the wait is the shortest with which no listed data block is late, to the microsecond.
- If a download is damaged after it was mounted or caught up with, a read gives a wrong byte only if a whole block has the same checksum as the right one.
- `catch_up` and `catch_up_ranges` never succeed on a download that holds another header. They only say `:replaced` of one that mounts, which they check on every such call, and then they leave the Volume as it was.
- No download, however damaged or hostile, makes the reader panic or loop forever, short of running out of memory. A read that succeeds returns exactly as many bytes as were asked for.

### Where the proofs stop
- They start from a `plan` and a `write` that returned. Those two keep Stet's ordinary guards on their indexes and arithmetic.
- They take each file to play at its stated rate, so the delay, the wait and the byte that's playing aren't proved for a variable bit rate.
- The `_with` calls are proved to write the same format and read the right bytes, provided that each fetch gives the right bytes. Stet proves that for the functions that this repository passes them, and not for yours. That they never panic or hang is proved only of the reader's, with a fetch from memory.
- Once you mount or catch up with a damaged or forged block, even a data block, or with another title's bytes, only the last two rules above are proved. Each index block's checksum is checked before it's used, and each data block's at every read.
- They assume the claims of Stet's own libraries, such as its CRC, SHA-256, varints, heap and sorts.

## What's only tested
The tests in tests/ try the proved rules too, on generated trees with blocks of every size. These have tests alone:
- `plan` accepts a good book, and neither it nor `write` panics or hangs. It and the reader refuse the paths that they should.
- The volume's bytes and deadlines are those of a plain writer that follows FORMAT.md, and borrows only the real curve of delays. That covers the order of ties, the padding, and that no directory is sent before it's needed. The curve is small.
- Each entry of a listing is what `stat` gives, and a complete volume lists even its empty folders. `size`, `bytes_in` and `is_complete` are right, and a malformed index fails the list and the wait.
- A flipped bit is noticed, and `:damaged` names its block. So is a wrong block in any place after the first, even if the file is made of volumes, or of pages with checksums of their own. A damaged index leaves what's before it readable, and a damaged data block leaves the others. How rarely a wrong block passes rests on the hashes.
- An edition is called `:replaced` just when the header and index blocks that can be reached disagree with what was read, and otherwise a complete volume gives that edition's listings and bytes. Flipped, zeroed or misplaced blocks aren't called `:replaced`. Nor is a download that's resumed from another edition, which on one sample is shown to be noticed.
- A recheck names the first damaged block, and after a listed range that it accepts, the bytes mount afresh.
- The `_with` calls give the same answers and failures as the calls on memory. They never fetch from a gap, and catching up fetches no more than is said above.
- `publish` saves one whole version of each file or else fails, whenever a file changes.

`stet test --scripts` also runs two scripts. test/full_size.sh tries a 5 GiB file, trees of 200,000 files, the 10-hour book and a range of a million blocks. test/examples.sh runs this page's examples, and checks what they print. slow/importing.sh tries them in a new program that adds the package, and takes minutes, so run it by hand.
