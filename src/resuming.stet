// Says what to download, to start listening at any position.

part of volume

// A data block that has to be downloaded, and how long after playing starts it's due.
data Wanted { block: u32, due: Micros }

// Returns the volume's bytes that are needed to play from `position` on, and aren't held. They're
// whole blocks, in rising order, with neighbors joined.
//
// While an index block is unread, that's just the first such block, so catch up and ask again.
pub fn Volume.to_download(self, position: Duration) -> List<ByteRange> fails ReadError {
  claim never panics
  claim terminates

  if @unread_index() is some(block) { return [@range_of(block)] }

  var list = List<ByteRange>()
  for wanted in @wanted_from(position) { ranges.add(edit list, @range_of(wanted.block)) }
  list
}

// Returns the first index block that hasn't been read, or fails if it can't be.
fn Volume.unread_index(self) -> u32? fails ReadError {
  if @is_malformed or @is_overrun { fail :malformed(@next_index * @header.block_size) }
  if @next_index < @header.block_count { u32(@next_index) } else { none }
}

fn Volume.range_of(self, block: u32) -> ByteRange {
  ByteRange { start: block * @header.block_size, end: (Int(block) + 1) * @header.block_size }
}

// Returns the mapped blocks that are needed and aren't in, in the volume's order.
fn Volume.wanted_from(self, position: Duration) -> List<Wanted> {
  start = max(position, 0s).micros()
  var wanted = List<Wanted>()
  for file in @tree.files {
    for n, place in file.places {
      if @end_of_run(place.block) > place.block { continue }
      if file.track.due(n, @header.block_size, start) is some(due) {
        wanted.push(Wanted { block: place.block, due })
      }
    }
  }

  wanted.sort_by_int(each => each.block)
  wanted
}
