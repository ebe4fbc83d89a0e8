// Puts the blocks of all the files in order of their deadlines.

import ./timing { Micros, Track }

// The block that starts at `offset` in a file is needed at `deadline`. An empty file has one of
// these too, since its name is needed.
pub data Need { deadline: Micros, file: Size, offset: Size }

// The heap has each unfinished file's next need. While one chapter plays alone, its need stays on
// top, so a block takes constant time however many chapters there are.
pub type Schedule {
  pub readonly tracks: [Track],
  pub readonly block_size: Size,
  waiting: Heap<Need>,
  pub readonly offsets: ProofOnly<List<Int>>,  // For each file, where its next need starts.
}
  claim @offsets.size == @tracks.size
  claim is_heap(@waiting.items(), is_sooner)
  claim every need in @waiting.items() {
    need.file < @tracks.size
      and need.offset == @offsets[need.file]
      and need.deadline == @tracks[need.file].played_at(need.offset)
  }
  claim every file, track in @tracks {
    @waiting.items().count(need => need.file == file)
      == if has_need(track, @offsets[file]) { 1 } else { 0 }
  }

pub spec fn has_need(track: Track, offset: Int) -> Bool { offset == 0 or offset < track.size }

// Each track has to finish before the end of time.
pub fn Schedule.new(tracks: [Track], block_size: Size) -> Schedule {
  claim result.tracks == tracks and result.block_size == block_size
  claim every offset in result.offsets { offset == 0 }

  var waiting = Heap<Need>()
  for file, track in tracks {
    invariant every need in waiting.items() {
      need.file < file and need.offset == 0 and need.deadline == tracks[need.file].first_needed
    }

    waiting.push(Need { deadline: track.first_needed, file, offset: 0 }, is_sooner)
  }

  Schedule { tracks, block_size, waiting, offsets: proof_only(tracks.map(_ => 0)) }
}

// Returns each need once, earliest first. A tie goes to the file that's listed first.
pub fn Schedule.next(edit self) -> Need? {
  require @block_size > 0
  claim @tracks == old @tracks and @block_size == old @block_size
  claim if result is some(need) {
    need.file < @tracks.size
      and need.offset == (old @offsets)[need.file]
      and has_need(@tracks[need.file], need.offset)
      and need.deadline == @tracks[need.file].played_at(need.offset)
      and @offsets == (old @offsets).with_item_at(need.file, need.offset + @block_size)
  } else {
    @offsets == old @offsets
  }

  claim every file, offset in old @offsets {
    if has_need(@tracks[file], offset) {
      result is some(need) and need.deadline <= @tracks[file].played_at(offset)
    }
  }

  need = copy try @waiting.peek()
  track = @tracks[need.file]
  offset = need.offset + @block_size
  if offset < track.size {
    deadline = track.deadline(offset) else panic("each track finishes before the end of time")
    @waiting.replace_first(Need { deadline, file: need.file, offset }, is_sooner)
  } else {
    @waiting.pop(is_sooner)
  }

  @offsets = proof_only(@offsets.with_item_at(need.file, offset))
  need
}

fn is_sooner(a: Need, b: Need) -> Bool { (a.deadline, a.file) < (b.deadline, b.file) }
