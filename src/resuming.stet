// Says what to download, and how long to wait, to start listening at any position.

part of volume

// Returns the volume's bytes that are needed to play from `position` on, and aren't held. They're
// whole blocks, in rising order, with neighbors joined.
//
// While an index block is unread, that's just the first such block, so catch up and ask again.
pub fn Volume.to_download(self, position: Duration) -> List<ByteRange> fails ReadError {
  claim never panics
  claim terminates

  if @unread_index() is some(block) { return [@range_of(block)] }

  var list = List<ByteRange>()
  for block, due in @due_times(position) {
    if due is not none { ranges.add(edit list, @range_of(u32(block))) }
  }

  list
}

// Returns the shortest wait with which no block of `to_download(position)` is late, if that's
// downloaded in order from now. It's none if that's over 36,000 years.
//
// It fails with `not_ready` while an index block is unread.
pub fn Volume.resuming_delay(self, position: Duration, speed: Rate) -> Duration? fails ReadError {
  claim never panics
  claim terminates

  if @unread_index() is not none { fail :not_ready }

  var demands = List<Demand>()
  for due in @due_times(position) {
    if due is some(deadline) {
      demands.push(Demand { bytes: (demands.size + 1) * @header.block_size, deadline })
    }
  }

  (try timing.shortest_delay(demands, speed)) * 1us
}

// Returns the first index block that hasn't been read, or fails if it can't be.
fn Volume.unread_index(self) -> u32? fails ReadError {
  if @is_malformed or @is_overrun { fail :malformed(@next_index * @header.block_size) }
  if @next_index < @header.block_count { u32(@next_index) } else { none }
}

fn Volume.range_of(self, block: u32) -> ByteRange {
  ByteRange { start: block * @header.block_size, end: (Int(block) + 1) * @header.block_size }
}

// Returns how long after playing starts each block is due, or none if it's in or isn't needed.
fn Volume.due_times(self, position: Duration) -> List<Micros?> {
  // A header can state any count, so this waits until the maps have borne it out.
  require @next_index == @header.block_count

  start = max(position, 0s).micros()
  var times = List<Micros?>.filled(@next_index, none)
  for file in @tree.files {
    for n, place in file.places {
      if @end_of_run(place.block) == place.block {
        times[place.block] = file.track.due(n, @header.block_size, start)
      }
    }
  }

  times
}
