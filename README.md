# arriving
A read-only volume layout in which every downloaded prefix is a working file system, so that a listener can start an audiobook long before all of it has downloaded.

You give it a folder tree, with each file's playing rate and the time that it's first needed. It lays out the blocks by earliest deadline, with directories and maps just ahead of what they describe. The reader mounts any prefix, says which bytes are ready, and calculates the shortest starting delay at a given download speed. To start anywhere else, it mounts a download with gaps, and says what to download and how long to wait. The package does no input or output itself.

Add it to a program with `stet add PATH/TO/THIS/FOLDER you/arriving`. That proves part of it again, which takes about two minutes the first time.

```stet
import you/arriving { File }

fn main() {
  // The publisher's side. Rates are in bits per second, and a file with none is needed all at once.
  files = [
    File { path: "cover.jpg", size: 20_000, first_needed: 0s, rate: none },
    File { path: "part 1/one.opus", size: 480_000, first_needed: 0s, rate: 64_000 },
    File { path: "part 1/two.opus", size: 480_000, first_needed: 1m, rate: 64_000 },
  ]

  layout = arriving.plan(files)
  title = layout.write(files.map(file => List.filled(file.size, u8(7))))

  // The listener's side, with one block in, and then with a tenth of the title.
  var volume = arriving.mount(title[..4_096])
  if volume.starting_delay(128_000) is some(delay) { Console.print("wait {delay}") }  // wait 1.792s

  arrived = title[..100_000]
  volume.catch_up(arrived)
  ready = volume.ready("part 1/one.opus")
  sound = volume.read(arrived, "part 1/one.opus", ready.start, ready.end - ready.start)
  Console.print("{sound.size} bytes can be played")  // 73728 bytes can be played
}
```

demo/main.stet follows a download over a slow link: `stet build demo/main.stet -o tmp/demo && tmp/demo`. FORMAT.md describes the bytes.

## The calls
| Call | What it does |
|-|-|
| `plan(files, empty_folders = [], block_size = 4096)` | Returns a Layout, or fails with a PlanError. |
| `layout.write(contents)` | Returns the volume's bytes, or fails with WrongSize. It panics unless `contents` has one item for each file. |
| `layout.starting_delay(speed)`, `volume.starting_delay(speed)` | The shortest wait, from the start of the download, with which no block is late. It's none if that's over 36,000 years. |
| `layout.size()`, `.block_count()`, `.deadline(block)` | Describe the layout. |
| `mount(prefix)`, `volume.catch_up(prefix)` | Mount what has arrived, and take in more. |
| `mount_ranges(download, held)`, `volume.catch_up_ranges(download, held)` | The same, for a download with gaps. `held` is all the byte ranges that you hold now. |
| `volume.to_download(position)` | The volume's byte ranges that are needed to play from there and aren't held, joined across single index blocks. |
| `volume.resuming_delay(position, speed)` | The shortest wait, from now, with which no needed block is late, if all of that list is downloaded. It's none if that's over 36,000 years. |
| `volume.list(path)`, `.stat(path)` | A folder's entries, or one of them. A file's has its size, timing and ready range. The root is `""`. |
| `volume.ready(path)` | The range from a file's start that can be read now. It may be empty. |
| `volume.ready_ranges(path)` | All of a file's ranges that can be read now. |
| `volume.read(prefix, path, at, size)` | Exactly those bytes. `prefix` may be a download with gaps. |
| `volume.size()`, `.bytes_in()`, `.block_size()`, `.is_complete()` | Describe the download. It's complete only while every block is in. |

The reader fails with a ReadError. `:not_ready` means "ask again when more has arrived", while `:missing` is final. `:damaged(offset)` names a block to download again. If that doesn't mend it, the download probably joins two editions, as when it was resumed after the title was reissued. Throw it away, download the title from the start, and `mount` that.

`catch_up` fails with `:replaced` if the download is now an undamaged start of another title or edition, whose header or index blocks aren't the ones that the Volume read. `mount` the new download to go on with it. The old Volume is left as it was, and still works with its own title's bytes. Editions that only differ further on aren't told apart until the download gets there. Damage isn't called `:replaced`, with one limit: `catch_up` never looks at a data block, so another volume's header and index blocks, with this title's data between them, can pass for that volume. With gaps, only the index blocks that can be reached have to be that volume's.

The checksums catch accidents, and not forgery. Whatever the files hold, a damaged or misplaced block passes only by chance, about once in four billion. But a download that starts with another volume's index blocks is taken for that volume, as nothing else says which title it should be. This is version 2 of the format, and version 1 is refused with `:unknown_version(1)`.

A name can be anything but empty, `.` or `..`, so long as it has no `/` or NUL. That allows "Chapter 1: Loomings", and also `C:x` and `..\x`, which lead out of a folder on Windows. **A program that unpacks a volume has to check each name** against its own system's rules.

A folder is listed whole, ahead of its first file, so put thousands of files in subfolders. At 128 kbit/s, 1,000 chapters in one folder start after 2.3 s, and 10,000 after 19 s.

## Starting anywhere
A listener who resumes in the middle needn't download what they've heard. Keep each byte at its offset in the volume, and say which ranges you hold. The gaps may hold anything, and are never looked at.

```stet
import you/arriving { ByteRange, File }

type Download { bytes: List<u8> = [], held: List<ByteRange> = [] }

// This stands for a request to a server for each range.
fn Download.get(edit self, title: [u8], ranges: [ByteRange]) {
  for range in ranges {
    @bytes.grow_to(max(@bytes.size, range.end), 0)
    @bytes[range.start..range.end].copy_from(title[range.start..range.end])
    @held.push(range)
  }
}

fn main() {
  files = List.filled_by(10, n => File {
    path: "{n}.opus",
    size: 960_000,
    first_needed: 2m * n,
    rate: 64_000,
  })

  title = arriving.plan(files).write(files.map(file => List.filled(file.size, u8(7))))

  var download = Download {}
  download.get(title, [ByteRange { start: 0, end: 20 }])
  var volume = arriving.mount_ranges(download.bytes, download.held)

  // The wait isn't known until the index is in, which is listed a block at a time.
  position = 11m
  loop {
    wait = volume.resuming_delay(position, 1_000_000) catch :not_ready {
      download.get(title, volume.to_download(position))
      volume.catch_up_ranges(download.bytes, download.held)
      continue
    }

    // index 20480, wait 65.536ms
    Console.print("index {volume.bytes_in()}, wait {wait else forever}")
    break
  }

  // A real player starts after the wait, and asks for a long range in pieces.
  for range in volume.to_download(position) {
    download.get(title, [range])
    volume.catch_up_ranges(download.bytes, download.held)
  }

  // The decoder gets the chapter's first block, and then all from a minute into it.
  for ready in volume.ready_ranges("5.opus") {
    sound = volume.read(download.bytes, "5.opus", ready.start, ready.end - ready.start)

    // 4096 bytes from 0, 480768 bytes from 479232
    Console.print("{sound.size} bytes from {ready.start}")
  }
}
```

**The whole index comes first,** and the wait doesn't include it. It's about 0.2% of a long title, in blocks that have to be asked for one after another, since each says where the next is. A 10-hour book at 64 kbit/s has about 140, or 570 KB. That's 4.6 s at 1 Mbit/s, and their round trips add 7 s at 50 ms each, where downloading the first five hours takes 19 minutes. Larger blocks mean fewer round trips. To listen from the start, a prefix and `starting_delay` avoid that cost.

**The list joins ranges, to save requests.** Where two are exactly one index block apart, they're listed as one, with that block, even if you hold it. That goes for a whole row of them. At 1 Mbit/s the block takes 33 ms, which is less than a round trip, and the wait counts it. So once its index is in, that 10-hour book, in 30 chapters, is 1 range from the start and not 138. At hour 5, where a chapter starts, it's 1 and not 70. Further into a chapter it's 2, since the chapter's first block is a range of its own. Ranges stay apart if there are two or more blocks between them, or one data block, since you're never sent for data that you hold or don't need. Nothing is added before the first range or after the last.

- Ranges may come in any order, and touch or overlap. They're joined, and then only whole blocks count. Nothing beyond the first unread index block is in.
- Each call gives all that's held, so leave out what you've dropped. To be sent for a damaged data block again, leave it out too. An index block that has been read stays known to that Volume.
- The byte that's playing is (position − first needed) × rate ÷ 8, rounded down. A file with a rate needs that byte's block and all later ones, and with any of those its first block. So a block is needed until its last byte, padding aside, has finished. A file with no rate is needed whole, if it's first needed at or after the position, or at 0.
- A joined range overwrites index blocks, and the next mount needs those. So catching up rechecks a held index block that has been read, whenever it or a block beside it is newly held. It fails as `:damaged` at the first bad one and leaves the Volume as it was, so the call keeps failing until you download that block again. `catch_up` does this too, but only if the Volume has had a gap. **Damage at other times can go unnoticed** until the next mount, as when you download a range again that you already hold.
- Another title is only noticed in the header and index blocks that are held, so keep those. Another edition that's plain before a gap is `:replaced`, unless this title's own index is found beyond the gap. Where a gap hides whether a block is damaged or of another edition, it's `:damaged`.

### Resuming by a byte
**Positions go by the stated rates, and any byte can be sent for by its own position.** That's its file's first-needed time, plus its offset × 8 ÷ the rate, rounded down to a microsecond. With no rate, it's the first-needed time. One rate can't say where the bytes of a variable bit rate fall, so a player that knows its byte, as from a bookmark, resumes at that byte's position and not by the clock.

```stet
import you/arriving { ByteRange, File, ReadError, Volume }

type Download { bytes: List<u8> = [], held: List<ByteRange> = [] }

// This stands for a request to a server for each range.
fn Download.get(edit self, title: [u8], ranges: [ByteRange]) {
  for range in ranges {
    @bytes.grow_to(max(@bytes.size, range.end), 0)
    @bytes[range.start..range.end].copy_from(title[range.start..range.end])
    @held.push(range)
  }
}

// Returns a byte's own position, which needn't be when it's really played.
fn position_of(volume: Volume, path: Str, at: Size) -> Duration {
  :file(file) = volume.stat(path) else fail ReadError.is_folder
  rate = file.rate else return file.first_needed
  micros = at.mul_div(8_000_000, rate, :floor) else return forever
  file.first_needed + micros * 1us
}

fn main() {
  // The chapters last 20 minutes, so they average 64 kbit/s. Their peak is given as their rate.
  files = [
    File { path: "1.opus", size: 9_600_000, first_needed: 0s, rate: 128_000 },
    File { path: "2.opus", size: 9_600_000, first_needed: 20m, rate: 128_000 },
    File { path: "map.png", size: 20_000, first_needed: 5m, rate: none },
  ]

  title = arriving.plan(files).write(files.map(file => List.filled(file.size, u8(7))))

  // The index comes first, whatever the position.
  var download = Download {}
  download.get(title, [ByteRange { start: 0, end: 20 }])
  var volume = arriving.mount_ranges(download.bytes, download.held)
  loop {
    _ = volume.resuming_delay(0s, 1_000_000) catch :not_ready {
      download.get(title, volume.to_download(0s))
      volume.catch_up_ranges(download.bytes, download.held)
      continue
    }

    break
  }

  // The listener stopped 11 minutes in, where the decoder had reached this byte.
  bookmark = 5_280_000
  position = position_of(volume, "1.opus", bookmark)
  download.get(title, volume.to_download(position))
  volume.catch_up_ranges(download.bytes, download.held)
  sound = volume.read(download.bytes, "1.opus", bookmark, 1_000)
  Console.print("1.opus from {position}: {sound.size} bytes")  // 1.opus from 330s: 1000 bytes

  // The map is still on show, but was first needed before that position, so it wasn't listed.
  shown = position_of(volume, "map.png", 0)
  download.get(title, volume.to_download(shown))
  volume.catch_up_ranges(download.bytes, download.held)
  map = volume.read(download.bytes, "map.png", 0, 20_000)
  Console.print("map.png from {shown}: {map.size} bytes")  // map.png from 300s: 20000 bytes
}
```

**A picture that's still on show is sent for in the same way,** by its first-needed time. Nothing says how long a picture lasts, so the list for a later position leaves it out, unless it's first needed at 0. Its own list also has whatever else you lack from that time on, such as the sound up to your position. The picture comes ahead of all that's due later, so you can stop as soon as it reads.

A variable bit rate has these limits:
- **Giving the peak as its rate is only safe from the start.** Even there, it can make the delay much longer.
- **Resuming such a file by the clock can miss the byte.** At the stated rate, the first chapter above is over after 10 minutes. So the list for 11 minutes has none of it, and the read would stay `:not_ready`.
- **Resuming by its byte can give a wait that's too short for later files.** Above, the wait takes the second chapter to be 14½ minutes away, when the listener reaches it in 9.

## Titles that don't fit in memory
`write_with`, `mount_with`, `mount_ranges_with`, `catch_up_with`, `catch_up_ranges_with` and `read_with` take a function that fills a buffer from wherever you keep the bytes. Its failures pass through to you. `catch_up_with` fetches the header, one index block that it has already read, and any new ones. If either of the first two has changed, it may fetch all of the download's index blocks. `catch_up_ranges_with` does the same with those that are held. It also fetches those that it rechecks, as `catch_up_with` does once the Volume has had a gap. No call fetches from a gap. `write_with` leaves it to you to check that each file has the planned size and doesn't change, as `publish` does here.

```stet
import io

import you/arriving { File }

fn fill(file: io.File, at: Size, edit into: [u8]) {
  if file.read_at(at, edit into) < into.size { fail file.error(:changed) }
}

fn publish(folder: Path, files: [File], title: Path) {
  layout = arriving.plan(files)
  sources = io.Folder.open_to_read(folder)
  stats = files.map(file => sources.open(file.path).stat())
  io.save_with(title, add => {
    layout.write_with((n, at, edit into) => fill(sources.open(files[n].path), at, edit into), add)

    // `write_with` only asks for the planned bytes, so it can't see a file grow or change.
    for n, file in files {
      if stats[n].size != file.size or sources.stat(file.path) != stats[n] {
        fail sources.error(file.path, :changed)
      }
    }
  })
}

// Returns what's ready of a file, from a download that's still being appended to.
fn read_ready(download: io.File, path: Str) -> List<u8> {
  volume = arriving.mount_with(download.size(), (at, edit into) => fill(download, at, edit into))
  volume.read_with(
    path,
    0,
    volume.ready(path).end,
    (at, edit into) => fill(download, at, edit into),
  )
}
```

## Speed
bench/main.stet times a 40-hour book of 1.17 GB in 360 files, to which the layout adds 0.23%. On one core, with the volume in the page cache, planning took 30 ms, writing 1.5 s apart from the disk, mounting all of it 3 ms, and reading and checking every byte 1.6 s. Most of the writing and reading is SHA-256, which is slower on a processor that has no instructions for it. A `catch_up_with` that finds nothing new takes 1.3 µs. A Volume keeps 8 bytes for each block, and a Layout 12.

Catching up with gaps costs by the ranges that it's given, and the index blocks that are new or rechecked: 30 µs with that book's 561 index blocks as separate ranges, and 0.4 ms when its second half arrives at once. `bytes_in` and `ready_ranges` look at each range too. `to_download` and `resuming_delay` look at every block of the title once the index is in, and took 16 ms each, so call them when the listener seeks and not after every range.

## What's proved
These hold for an undamaged download of every book that `plan` accepts, at every block size and speed. src/promises.stet states them, from the publisher's `plan` and `write` to the listener's calls.
- **Every prefix mounts** once the header is in, and `catch_up` takes a volume to any other prefix, even a shorter one.
- **It gives only right answers.** A read returns exactly that range of the file. A listing has just the names that were given for that folder, once each and in order. `stat` gives a file's own size and timing.
- **What hasn't arrived is `:not_ready`.** A path that was given is never called missing, and a read that's within a file is refused for no other reason. A folder can be listed as soon as anything in it can be found.
- **No data block precedes the records that find it.** A file's ready range is exactly the bytes whose blocks have arrived, and reading those succeeds.
- **With the calculated delay, every block arrives by its deadline,** and no shorter delay would do, to the microsecond. `volume.starting_delay` gives the same answer as `layout.starting_delay`, and has it by the time that the root can be listed.
- **So playing never stalls.** While the download keeps up with that speed, each file can be found when it's first needed, and each byte can be read when it's played.

src/gap_promises.stet states these, for any ranges of such a book that are undamaged, whatever the gaps hold, and any position:
- **Any ranges mount** once they cover the header, and `catch_up_ranges` takes a volume to any others. Both read the index blocks in order, up to the first unread one that isn't held, and none is forgotten. A block is in just when all of it is held and it comes before that one.
- **No byte or listing is wrong, and all that's in can be read.** A file's ready ranges are exactly its bytes that are in, and a read that's within a file is refused only as `:not_ready`.
- **No listed data block is held, and each has a byte that the listener reads.**
- **Once the index is read, each needed block that isn't held is listed,** once and in rising order. Nothing else is listed, except each index block that has such a block on both sides. So you're never sent for any part of a gap of two or more blocks.
- **Once the index is read, any byte that isn't in is listed for its own position,** whatever the file's real bit rate.
- **Once the index is read and the list is downloaded, the byte that's playing at the position can be read,** if its file plays at its stated rate.
- **Playing from the position never stalls,** if each file plays at its stated rate. After the wait, while the list is downloaded in order at that speed, each byte can be read when it's played. A cover, and the first block of a chapter that's under way, can be read as soon as the wait ends. The player may drop what it no longer needs.

These are proved too, beside the code that keeps them:
- Blocks come in order of their deadlines. A data block is due when its first byte is played, and an index block when something first needs it. An index block is only started when the last can't map another block, and no file needs more of the directories than one that's needed later.
- While an index block is unread, `to_download` lists just the first such block. `resuming_delay` is the shortest wait with which no listed data block is late, to the microsecond, counting the time that the joining index blocks take. It's `:not_ready` while an index block is unread.
- If a download is damaged after it was mounted or caught up with, a read gives a wrong byte only if a whole block has the same checksum as the right one.
- `catch_up` only says `:replaced` of a download that `mount` accepts, and then leaves the Volume as it was. It never succeeds on a download that has another header. The same goes for `catch_up_ranges`, where the header is held.
- No prefix or ranges, however damaged or hostile, make the reader panic or loop forever, short of running out of memory. A read that succeeds returns exactly as many bytes as were asked for.

### Where the proofs stop
- They start from a `plan` and a `write` that returned. That `plan` accepts a good book is only tested, and so is that neither panics or hangs.
- A byte is taken to be played at its own position, so the delay and the wait aren't proved for a variable bit rate.
- "Never stalls" is for a player that catches up with all that has arrived before each read, even in the middle of a range. The wait has no time to spare for round trips, or for catching up only when a request ends.
- The `_with` calls are proved to write the same format and read the right bytes, provided that each fetch gives the right bytes. Stet proves that for the functions that this repository passes them, and not for yours. That they never panic or hang is proved only of the reader's, with a fetch from memory.
- Once you mount or catch up with a damaged or forged block, or with another title's bytes, only the last two rules above are proved. That goes for a data block that arrives damaged too: every read checks its blocks, but it's only tested that the download still mounts and its other blocks read rightly.
- The proofs assume the claims of Stet's own libraries, such as its CRC, SHA-256, varints, heap and sorts.

## What's checked as it runs
Every index block is checked against its checksum before it's used, and so is every data block at each read. Before `catch_up` says `:replaced`, it checks that the download mounts. The planner and the writer keep Stet's ordinary guards on their indexes and arithmetic.

## What's only tested
The tests in tests/ try the proved rules too, on generated trees with blocks of 64 to 65,536 bytes, and on full maps. These have tests alone:
- The volume's bytes, and what `layout.deadline` returns, are those of a plain writer that follows FORMAT.md. That covers the order of ties, the zeros that pad an index, and that no directory is sent before it's needed. The plain writer borrows the real curve.
- The curve is small. What's proved is that it gives the right delay.
- Each entry of a listing has the kind and status that `stat` gives, and a complete volume lists even its empty folders.
- What `size`, `bytes_in` and `is_complete` return, that a malformed index fails the list and the wait, and which paths `plan` and the reader refuse.
- A flipped bit is noticed, `:damaged` names its block, and a damaged index leaves what's before it readable. On one sample, a download that's resumed from another edition is noticed too.
- A wrong block in any place after the first is named too, even if the file is made of volumes, or of pages with checksums of their own. How rarely one passes rests on the hashes, and isn't proved.
- Another edition is called `:replaced` just when it disagrees with what was read, and otherwise a complete volume gives that edition's listings and bytes. A title's flipped, zeroed or misplaced blocks aren't called `:replaced`, and nor is a download that's resumed from another edition. `catch_up_with` fetches no more than is said above.
- With gaps, an edition is called `:replaced` just when the index blocks that can be reached disagree with what was read, and a flipped or misplaced block never is. No gap is fetched, and nor is a data block when catching up.
- Catching up names the first damaged block of those that it has to recheck, and after a listed range that it accepts, the bytes mount afresh.
- The `_with` calls give the same answers and failures as the calls on bytes in memory.
- The example's `publish` saves one whole version of each file or else fails, whenever a file changes. It goes by each file's size, time and identity, so it misses a change that keeps all three.

test/full_size.sh runs a 5 GiB file, and trees of 200,000 files, and resumes both with gaps. It also counts the 10-hour book's ranges, and catches up after each block of a range that has a million. test/examples.sh runs this page's examples, and checks what they print. `stet test --scripts` runs both. slow/importing.sh adds the package to a new program, and tries the examples there. It takes minutes, so run it by hand.
