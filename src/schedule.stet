// Puts the blocks of all the files in order of their deadlines.

import ./timing { Micros, Track }

// The block that starts at `offset` in a file is needed at `deadline`. An empty file has one of
// these too, since its name is needed.
pub data Need { deadline: Micros, file: Size, offset: Size }

// Calls `visit` with every need, earliest first. A tie goes to the file that's listed first. Each
// track has to finish before the end of time.
pub inline fn each_need(tracks: [Track], block_size: Size, visit: fn(Need)) {
  require block_size > 0

  // The heap has each unfinished file's next need. While one chapter plays alone, its need stays on
  // top, so a block takes constant time however many chapters there are.
  var waiting = Heap<Need>()
  for file, track in tracks {
    waiting.push(Need { deadline: track.first_needed, file, offset: 0 }, is_sooner)
  }

  while waiting.peek() is some(top) {
    need = top
    visit(need)

    track = tracks[need.file]
    offset = need.offset + block_size
    if offset < track.size {
      deadline = track.deadline(offset) else panic("each track finishes before the end of time")
      waiting.replace_first(Need { deadline, file: need.file, offset }, is_sooner)
    } else {
      waiting.pop(is_sooner)
    }
  }
}

fn is_sooner(a: Need, b: Need) -> Bool { (a.deadline, a.file) < (b.deadline, b.file) }
