// Says what to download, and how long to wait, to start listening at any position.

part of volume

// Why a block is in the list to download, if it is.
type Role =
  | unlisted
  | wanted(Micros)  // It's needed and isn't in, and is due this long after playing starts.
  | joining         // It's an index block between two that are wanted, and has no deadline.

// Returns the volume's bytes that are needed to play from `position` on, and aren't held. They're
// whole blocks, in rising order, with neighbors joined. To save a request, two ranges that have
// only an index block between them are joined too, with that block.
//
// While an index block is unread, that's just the first such block, so catch up and ask again.
//
// Positions go by the stated rates. So to resume a file of variable bit rate, pass the position at
// which its stated rate puts the byte that you want, and not the time on the clock.
pub fn Volume.to_download(self, position: Duration) -> List<ByteRange> fails ReadError {
  claim never panics
  claim terminates
  claim if succeeds { ranges.are_joined(result) }
  claim every title: Title {
    if @follows(title) {
      succeeds and every at: Size {
        block = at / @header.block_size
        covers(result, at)
          == if @has_all_indexes() {
            @lists(title, block, max(position.micros(), 0))
          } else {
            block == @next_index
          }
      }
    }
  }

  if @unread_index() is some(block) { return [@range_of(block)] }
  @listed_ranges(@roles(position))
}

// Returns the shortest wait with which no block of `to_download(position)` is late, if that's
// downloaded in order from now. It's none if that's over 36,000 years. An index block that joins
// two ranges takes time to send, but is never late itself.
//
// It fails with `not_ready` while an index block is unread.
pub fn Volume.resuming_delay(self, position: Duration, speed: Rate) -> Duration? fails ReadError {
  claim never panics
  claim terminates
  claim every title: Title {
    start = max(position.micros(), 0)
    if not @follows(title) {
      true
    } else if not @has_all_indexes() {
      fails :not_ready
    } else {
      succeeds
        and if result is some(delay) {
          delay >= 0s
            and @is_on_time(title, start, speed, delay.micros())
            and (delay == 0s or not @is_on_time(title, start, speed, delay.micros() - 1))
        } else {
          not @is_on_time(title, start, speed, timing.end_of_time)
        }
    }
  }

  if @unread_index() is not none { fail :not_ready }

  roles = @roles(position)
  demands = demands_of(roles, @header.block_size)
  prove every title: Title {
    if @follows(title) {
      every delay: Micros {
        timing.are_met(demands, speed, delay)
          == @is_on_time(title, max(position.micros(), 0), speed, delay)
      }
    }
  } by {
    roles_give_delay(self, roles, title, max(position.micros(), 0))
  }

  (try timing.shortest_delay(demands, speed)) * 1us
}

// Returns the first index block that hasn't been read, or fails if it can't be.
fn Volume.unread_index(self) -> u32? fails ReadError {
  if @fault is not none { fail :malformed(@offset_of(u32(@next_index))) }
  if @next_index < @header.block_count { u32(@next_index) } else { none }
}

// Returns each block's role. The list and the wait both go by this, so the wait counts all that's
// sent.
fn Volume.roles(self, position: Duration) -> List<Role> {
  require @next_index == @header.block_count
  claim result.size == @header.block_count
  claim every title: Title {
    if @follows(title) { @are_roles(result, title, max(position.micros(), 0)) }
  }

  // A data block never joins two ranges, since nobody is sent for one that they hold or don't need.
  var roles = @data_roles(position)
  proof indexes_are_known(self)
  for done, index in @indexes {
    invariant every title: Title {
      if @follows(title) {
        @has_joined(roles, @indexes[..done], title, max(position.micros(), 0))
      }
    }

    block = Int(index.block)
    if is_wanted(roles, block - 1) and is_wanted(roles, block + 1) { roles[block] = :joining }
  }

  roles
}

fn is_wanted(roles: [Role], block: Int) -> Bool {
  0 <= block < roles.size and roles[block] is :wanted(_)
}

// Returns the roles before any ranges are joined, when each block is either wanted or unlisted.
fn Volume.data_roles(self, position: Duration) -> List<Role> {
  // A header can state any count, so this waits until the maps have borne it out.
  require @next_index == @header.block_count
  claim result.size == @header.block_count
  claim every title: Title {
    if @follows(title) { @are_data_roles(result, title, max(position.micros(), 0)) }
  }

  start = max(position, 0s).micros()
  var roles = List.filled(@next_index, Role.unlisted)
  for number, file in @tree.files {
    invariant every title: Title {
      if @follows(title) {
        @has_no_wrong_role(roles, title, start) and every done in @tree.files[..number] {
          @has_roles_of(roles, done.places, title, start)
        }
      }
    }

    for n, place in file.places {
      invariant every title: Title {
        if @follows(title) {
          @has_no_wrong_role(roles, title, start)
            and (every done in @tree.files[..number] {
              @has_roles_of(roles, done.places, title, start)
            })
            and @has_roles_of(roles, file.places[..n], title, start)
        }
      }

      proof place_is_timed(self, number, n, start)
      is_in = @end_of_run(place.block) > place.block
      if not is_in and file.track.due(n, @header.block_size, start) is some(due) {
        roles[place.block] = :wanted(due)
      }
    }
  }

  prove every title: Title {
    every block, role in roles {
      if @follows(title) and title.needs(block, start) { @is_data_role(role, title, block, start) }
    }
  } by {
    needed_block_is_mapped(self, title, block, start)
  }

  roles
}

// Returns the bytes of the blocks that are listed.
fn Volume.listed_ranges(self, roles: [Role]) -> List<ByteRange> {
  require roles.size == @header.block_count
  claim ranges.are_joined(result)
  claim every at: Size {
    covers(result, at)
      == (at / @header.block_size < roles.size and roles[at / @header.block_size] is not :unlisted)
  }

  var list = List<ByteRange>()
  for block, role in roles {
    if role is not :unlisted { ranges.add(edit list, @range_of(u32(block))) }
  }

  list
}

// Returns what a download of the listed blocks has to meet. A joining block asks nothing itself,
// but its bytes are sent ahead of each later block.
fn demands_of(roles: [Role], block_size: BlockSize) -> List<Demand> {
  require roles.size <= u32.max_value()
  claim every speed: Rate {
    every delay: Micros {
      timing.are_met(result, speed, delay)
        == meets_deadlines(roles, roles.size, block_size, speed, delay)
    }
  }

  var demands = List<Demand>(), sent = 0
  for block, role in roles {
    invariant sent == sent_among(roles, block) and 0 <= sent <= block
    invariant every speed: Rate {
      every delay: Micros {
        timing.are_met(demands, speed, delay)
          == meets_deadlines(roles, block, block_size, speed, delay)
      }
    }

    if role is not :unlisted { sent += 1 }
    if role is :wanted(deadline) { demands.push(Demand { bytes: sent * block_size, deadline }) }
  }

  demands
}
