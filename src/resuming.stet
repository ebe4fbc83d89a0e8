// Says what to download, and how long to wait, to start listening at any position.

part of volume

// Returns the volume's bytes that are needed to play from `position` on, and aren't held. They're
// whole blocks, in rising order, with neighbors joined. To save a request, two ranges that have
// only an index block between them are joined too, with that block.
//
// While an index block is unread, that's just the first such block, so catch up and ask again.
//
// Positions go by the stated rates. So to resume a file of variable bit rate, pass the position at
// which its stated rate puts the byte that you want, and not the time on the clock.
pub fn Volume.to_download(self, position: Duration) -> List<ByteRange> fails ReadError {
  claim never panics
  claim terminates
  claim if succeeds { ranges.are_joined(result) }
  claim every title: Title {
    if @follows(title) {
      succeeds and every at: Size {
        block = at / @header.block_size
        covers(result, at)
          == if @has_all_indexes() {
            @lists(title, block, max(position.micros(), 0))
          } else {
            block == @next_index
          }
      }
    }
  }

  if @unread_index() is some(block) { return [@range_of(block)] }
  @ranges_of(@listed_times(position))
}

// Returns the shortest wait with which no block of `to_download(position)` is late, if that's
// downloaded in order from now. It's none if that's over 36,000 years. An index block that joins
// two ranges takes time to send, but is never late itself.
//
// It fails with `not_ready` while an index block is unread.
pub fn Volume.resuming_delay(self, position: Duration, speed: Rate) -> Duration? fails ReadError {
  claim never panics
  claim terminates
  claim every title: Title {
    start = max(position.micros(), 0)
    if not @follows(title) {
      true
    } else if not @has_all_indexes() {
      fails :not_ready
    } else {
      succeeds
        and if result is some(delay) {
          delay >= 0s
            and @is_on_time(title, start, speed, delay.micros())
            and (delay == 0s or not @is_on_time(title, start, speed, delay.micros() - 1))
        } else {
          not @is_on_time(title, start, speed, timing.end_of_time)
        }
    }
  }

  if @unread_index() is not none { fail :not_ready }

  times = @listed_times(position)
  demands = demands_of(times, @header.block_size)
  prove every title: Title {
    if @follows(title) {
      every delay: Micros {
        timing.are_met(demands, speed, delay)
          == @is_on_time(title, max(position.micros(), 0), speed, delay)
      }
    }
  } by {
    times_give_delay(self, times, title, max(position.micros(), 0))
  }

  (try timing.shortest_delay(demands, speed)) * 1us
}

// Returns the first index block that hasn't been read, or fails if it can't be.
fn Volume.unread_index(self) -> u32? fails ReadError {
  if @fault is not none { fail :malformed(@next_index * @header.block_size) }
  if @next_index < @header.block_count { u32(@next_index) } else { none }
}

// Returns `due_times`, with each index block that joins two ranges due at the end of time. The list
// and the wait both go by this, so the wait counts all that's sent.
fn Volume.listed_times(self, position: Duration) -> List<Micros?> {
  require @next_index == @header.block_count
  claim result.size == @header.block_count
  claim every title: Title {
    if @follows(title) { @are_listed_times(result, title, max(position.micros(), 0)) }
  }

  // A data block never joins two ranges, since nobody is sent for one that they hold or don't need.
  var times = @due_times(position)
  proof indexes_are_known(self)
  for done, index in @indexes {
    invariant every title: Title {
      if @follows(title) {
        @has_joined(times, @indexes[..done], title, max(position.micros(), 0))
      }
    }

    block = Int(index.block)
    if has_time(times, block - 1) and has_time(times, block + 1) {
      times[block] = timing.end_of_time
    }
  }

  times
}

fn has_time(times: [Micros?], block: Int) -> Bool {
  0 <= block < times.size and times[block] is not none
}

// Returns how long after playing starts each block is due, or none if it's in or isn't needed.
fn Volume.due_times(self, position: Duration) -> List<Micros?> {
  // A header can state any count, so this waits until the maps have borne it out.
  require @next_index == @header.block_count
  claim result.size == @header.block_count
  claim every title: Title {
    if @follows(title) { @are_due_times(result, title, max(position.micros(), 0)) }
  }

  start = max(position, 0s).micros()
  var times = List<Micros?>.filled(@next_index, none)
  for number, file in @tree.files {
    invariant every title: Title {
      if @follows(title) {
        @has_no_wrong_time(times, title, start) and every done in @tree.files[..number] {
          @has_times_of(times, done.places, title, start)
        }
      }
    }

    for n, place in file.places {
      invariant every title: Title {
        if @follows(title) {
          @has_no_wrong_time(times, title, start)
            and (every done in @tree.files[..number] {
              @has_times_of(times, done.places, title, start)
            })
            and @has_times_of(times, file.places[..n], title, start)
        }
      }

      proof place_is_timed(self, number, n, start)
      is_in = @end_of_run(place.block) > place.block
      times[place.block] = if is_in { none } else { file.track.due(n, @header.block_size, start) }
    }
  }

  prove every title: Title {
    every block, time in times {
      if @follows(title) and title.needs(block, start) { @is_due_time(time, title, block, start) }
    }
  } by {
    needed_block_is_mapped(self, title, block, start)
  }

  times
}

// Returns the bytes of the blocks that have a time.
fn Volume.ranges_of(self, times: [Micros?]) -> List<ByteRange> {
  require times.size == @header.block_count
  claim ranges.are_joined(result)
  claim every at: Size {
    covers(result, at)
      == (at / @header.block_size < times.size and times[at / @header.block_size] is not none)
  }

  var list = List<ByteRange>()
  for block, time in times {
    if time is not none { ranges.add(edit list, @range_of(u32(block))) }
  }

  list
}

// Returns what a download of just the blocks that have a time has to meet.
fn demands_of(times: [Micros?], block_size: BlockSize) -> List<Demand> {
  require times.size <= u32.max_value()
  claim every speed: Rate {
    every delay: Micros {
      timing.are_met(result, speed, delay)
        == are_on_time(times, times.size, block_size, speed, delay)
    }
  }

  var demands = List<Demand>()
  for block, time in times {
    invariant demands.size == timed_among(times, block) and demands.size <= block
    invariant every speed: Rate {
      every delay: Micros {
        timing.are_met(demands, speed, delay) == are_on_time(times, block, block_size, speed, delay)
      }
    }

    if time is some(deadline) {
      demands.push(Demand { bytes: (demands.size + 1) * block_size, deadline })
    }
  }

  demands
}
