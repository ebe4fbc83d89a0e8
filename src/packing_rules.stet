// What's proved of a packing, in terms that don't depend on how it was found.

part of packing

pub spec fn Packing.keeps_rules(self, catalog: Catalog) -> Bool {
  catalog.lists_every_file()
    and @is_row_of_segments()
    and @records_placed() <= catalog.records.size
    and @has_records_first(catalog)
    and @has_data_due_when_played(catalog)
    and @has_indexes_due_when_needed(catalog)
    and @has_full_indexes()
    and @is_by_deadline()
}

// Every record has a place, and each file has just enough blocks.
pub spec fn Packing.has_all_of(self, catalog: Catalog) -> Bool {
  @records_placed() == catalog.records.size and every file, track in catalog.tracks {
    track.size <= @blocks_of(file) * @block_size < track.size + @block_size
  }
}

// Whether all of the bits up to a block's end can be downloaded by the time that it's due.
pub spec fn Packing.is_on_time(self, block: Int, speed: Int, delay: Int) -> Bool {
  0 <= block < @deadlines.size
    and (block + 1) * @block_size * 8 * 1_000_000 <= (delay + @deadlines[block]) * speed
}

pub spec fn Packing.is_all_on_time(self, speed: Int, delay: Int) -> Bool {
  every block in 0..@deadlines.size { @is_on_time(block, speed, delay) }
}

// How many blocks the first `count` segments have.
pub spec fn Packing.blocks_before(self, count: Int) -> Int { @segments.get(count - 1)?.end else 0 }

// How many bytes of the records they have.
pub spec fn Packing.records_before(self, count: Int) -> Int {
  @segments.get(count - 1)?.records_end else 0
}

pub spec fn Packing.blocks_of(self, file: Int) -> Int { @owners.count(owner => owner == file) }

// How many of a file's blocks are among the volume's first `count`.
pub spec fn blocks_among(owners: [u32], count: Int, file: Int) -> Int {
  owners[..count.clamp(0, owners.size)].count(owner => owner == file)
}

// The most leading blocks, up to `count`, that have no more than `n` of a file's.
pub spec fn position(owners: [u32], file: Int, n: Int, count: Int) -> Int {
  if count <= 0 { return 0 }
  if blocks_among(owners, count, file) <= n { count } else { position(owners, file, n, count - 1) }
}

pub proof fn counts_rise(owners: [u32], block: Int, later: Int, file: Int) {
  require 0 <= block <= later

  spec own = Int(block < owners.size and owners[block] == file)
  claim blocks_among(owners, block + 1, file) == blocks_among(owners, block, file) + own
  claim block == later or blocks_among(owners, block + 1, file) <= blocks_among(owners, later, file)
}

pub proof fn position_splits(owners: [u32], file: Int, n: Int, count: Int) {
  require n >= 0 and count >= 0

  spec found = position(owners, file, n, count)
  claim 0 <= found <= count
  claim every end in 0..count + 1 { (found < end) == (n < blocks_among(owners, end, file)) }

  if count > 0 { position_splits(owners, file, n, count - 1) }
}

// The segments cover the blocks and the records with no gap, and each index fits in its block.
spec fn Packing.is_row_of_segments(self) -> Bool {
  @owners.size == @deadlines.size
    and @owners.size == (@segments.last()?.end else 0)
    and every n, segment in @segments {
      segment.block == (if n == 0 { 0 } else { @segments[n - 1].end })
        and segment.records_start == (if n == 0 { 0 } else { @segments[n - 1].records_end })
        and segment.block < segment.end <= @owners.size
        and segment.records_start <= segment.records_end <= @records_placed()
        and segment.room(@block_size) >= 0
        and segment.data_blocks() <= 512
    }
}

// No data block precedes its map, or the records that find its file.
spec fn Packing.has_records_first(self, catalog: Catalog) -> Bool {
  require @is_row_of_segments()

  every segment in @segments {
    @owners[segment.block] == no_file and every block in segment.block + 1..segment.end {
      catalog.listings.get(@owners[block]) is some(listing)
        and listing.records_end <= segment.records_end
    }
  }
}

// A data block is due when its first byte is played.
spec fn Packing.has_data_due_when_played(self, catalog: Catalog) -> Bool {
  require @is_row_of_segments()

  every block, file in @owners {
    file == no_file
      or (catalog.tracks.get(file) is some(track)
        and @deadlines[block] == track.played_at(blocks_among(@owners, block, file) * @block_size))
  }
}

// An index block is due in time for each file that needs its records. It's no sooner than one of
// those, or its first data block, asks for.
spec fn Packing.has_indexes_due_when_needed(self, catalog: Catalog) -> Bool {
  require @is_row_of_segments() and catalog.lists_every_file()

  every segment in @segments {
    deadline = @deadlines[segment.block]
    can_wait(catalog, segment.records_start, deadline)
      and (deadline == timing.end_of_time
        or needs_records(catalog, segment.records_start + 1, deadline)
        or (segment.data_blocks() > 0 and deadline == @deadlines[segment.block + 1]))
  }
}

// An index block is only started when the one before can't map another block.
spec fn Packing.has_full_indexes(self) -> Bool {
  every n in 0..@segments.size - 1 {
    @segments[n].room(@block_size) < 8 or @segments[n].data_blocks() == 512
  }
}

spec fn Packing.is_by_deadline(self) -> Bool {
  every later in 0..@deadlines.size {
    every block in 0..later { @deadlines[block] <= @deadlines[later] }
  }
}

// Whether a file that's first needed at `time` needs the first `size` bytes of the records.
spec fn needs_records(catalog: Catalog, size: Int, time: Int) -> Bool {
  require catalog.lists_every_file()

  any file, track in catalog.tracks {
    track.first_needed == time and catalog.listings[file].records_end >= size
  }
}

// Whether the records from `start` on aren't needed before `time`.
spec fn can_wait(catalog: Catalog, start: Int, time: Int) -> Bool {
  require catalog.lists_every_file()

  every file, track in catalog.tracks {
    catalog.listings[file].records_end <= start or time <= track.first_needed
  }
}

// ## What follows from those rules

// Whether each block that's due by `time` is among the first `count`.
pub spec fn Packing.has_due_blocks_in(self, count: Int, time: Int) -> Bool {
  every block, deadline in @deadlines { block < count or deadline > time }
}

pub proof fn due_blocks_are_in(packing: Packing, speed: Int, delay: Int, time: Int, size: Size) {
  require speed > 0 and packing.is_all_on_time(speed, delay)
  require size == packing.deadlines.size * packing.block_size
    or size >= (delay + time) * speed / (8 * 1_000_000)
  claim packing.has_due_blocks_in(size / packing.block_size, time)
}

// If the byte weren't in, the file's next block would be due already.
pub proof fn played_byte_is_in(
  packing: Packing,
  catalog: Catalog,
  file: Size,
  at: Size,
  count: Int,
) {
  require packing.keeps_rules(catalog) and packing.has_all_of(catalog)
  require file < catalog.tracks.size and at < catalog.tracks[file].size and count >= 0
  require packing.has_due_blocks_in(count, catalog.tracks[file].played_at(at))
  decreases max(packing.owners.size - count, 0)
  claim at < blocks_among(packing.owners, count, file) * packing.block_size

  if count < packing.owners.size {
    played_byte_is_in(packing, catalog, file, at, count + 1)
    timing.plays_in_order(
      catalog.tracks[file],
      blocks_among(packing.owners, count, file) * packing.block_size,
      at,
    )
  }
}

// ## A packing that isn't finished

spec fn Packing.can_place(self, catalog: Catalog, deadline: Int) -> Bool {
  @keeps_rules(catalog)
    and @latest_deadline() <= deadline
    and can_wait(catalog, @records_placed(), deadline)
}

// Whether all that a file needs before `offset` is placed, and it isn't too late for the rest.
spec fn Packing.has_reached(self, catalog: Catalog, file: Int, offset: Int) -> Bool {
  require catalog.lists_every_file() and 0 <= file < catalog.tracks.size

  track = catalog.tracks[file]
  (if track.size == 0 {
    @blocks_of(file) == 0 and offset >= 0
  } else {
    0 <= offset < track.size + @block_size and offset == @blocks_of(file) * @block_size
  })
    and (offset == 0 or catalog.listings[file].records_end <= @records_placed())
    and (not schedule.has_need(track, offset) or @latest_deadline() <= track.played_at(offset))
}

spec fn Packing.latest_deadline(self) -> Int { @deadlines.last() else 0 }
