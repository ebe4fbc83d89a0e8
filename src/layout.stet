// Decides what goes in each block of a volume, and when each block is due.

part writing

import ./blocks { BlockSize, Header, Index, MapEntry }
import ./catalog { Catalog, File, PlanError }
import ./curve
import ./schedule { Schedule }
import ./timing { Demand, Micros, Rate }

pub type Layout {
  pub readonly block_size: BlockSize,
  catalog: Catalog,
  segments: List<Segment> = [],
  owners: List<u32> = [],        // For each data block, its file's position in the caller's list.
  deadlines: List<Micros> = [],  // For each block of either kind.
}

// An index block, which holds a range of the records, and the data blocks that it maps.
type Segment { records_start: Size, records_end: Size, data_blocks: Size = 0 }

pub fn plan(files: [File], empty_folders: [Str], block_size: BlockSize) -> Layout fails PlanError {
  // This is tested first so that a huge file is refused before any memory is spent on its blocks.
  data_blocks = files.sum(file => i128(file.size.ceil_div(block_size)))
  if data_blocks >= u32.max_value() { fail :too_large }

  // The curve describes the layout and is also part of it, so its size can move the blocks. Room is
  // kept for it, and grown until it fits. That's usually at the second try.
  directories = catalog.build(files, empty_folders)
  var curve_room: Size = 0
  loop {
    var layout = pack(directories.with_first_record(List.filled(curve_room, u8(0))), block_size)
    if layout.block_count() > u32.max_value() { fail :too_large }

    var record = curve.encode(curve.corners(layout.demands()))
    if record.size <= curve_room {
      record.grow_to(curve_room, 0)
      layout.catalog = directories.with_first_record(record)
      return layout
    }

    curve_room = record.size + record.size / 8
  }
}

pub fn Layout.block_count(self) -> Size { @deadlines.size }

// The size of the whole volume, in bytes.
pub fn Layout.size(self) -> Size { @block_count() * @block_size }

// Returns when a block has to be in, counted from the start of playing. It's none for a block that
// only lists folders with no file below them.
pub fn Layout.deadline(self, block: Size) -> Duration? {
  require block < @block_count()

  if @deadlines[block] < timing.end_of_time { @deadlines[block] * 1us } else { none }
}

// Returns the shortest time from the start of the download to the start of playing with which every
// block arrives by its deadline. It's none if that's over 36,000 years.
pub fn Layout.starting_delay(self, speed: Rate) -> Duration? {
  claim if result is some(delay) {
    delay >= 0s and every block in 0..@block_count() { @is_on_time(block, speed, delay.micros()) }
  }

  claim if result is some(delay) and delay > 0s {
    any block in 0..@block_count() { not @is_on_time(block, speed, delay.micros() - 1) }
  }

  claim if result is none {
    any block in 0..@block_count() { not @is_on_time(block, speed, timing.end_of_time) }
  }

  (try timing.shortest_delay(@demands(), speed)) * 1us
}

// Whether all of the bits up to a block's end can be downloaded by the time that it's due.
spec fn Layout.is_on_time(self, block: Int, speed: Int, delay: Int) -> Bool {
  0 <= block < @deadlines.size
    and (block + 1) * @block_size * 8 * 1_000_000 <= (delay + @deadlines[block]) * speed
}

fn Layout.demands(self) -> List<Demand> {
  List.filled_by(@block_count(), block => Demand {
    bytes: (block + 1) * @block_size,
    deadline: @deadlines[block],
  })
}

// Places the data blocks in order of need. The records and the map entry that find each one go in
// the latest index block, and a new one is started only when that's full. So an index block comes
// just ahead of the first thing that needs it, and shares its deadline.
fn pack(catalog: Catalog, block_size: BlockSize) -> Layout {
  var layout = Layout { block_size, catalog }, room: Size = 0
  var needs = Schedule(catalog.tracks, block_size)
  while needs.next() is some(need) {
    if need.offset == 0 {
      layout.place_records(catalog.listings[need.file].records_end, need.deadline, edit room)
    }

    if need.offset < catalog.tracks[need.file].size {
      layout.place_data(u32(need.file), need.deadline, edit room)
    }
  }

  layout.place_records(catalog.records.size, timing.end_of_time, edit room)
  layout
}

// Places the records up to `end` that aren't placed yet. `room` is what's left in the latest index.
fn Layout.place_records(edit self, end: Size, deadline: Micros, edit room: Size) {
  while @records_placed() < end {
    if room == 0 { room = @start_index(deadline) }
    size = min(room, end - @records_placed())
    @latest_segment().records_end += size
    room -= size
  }
}

fn Layout.place_data(edit self, file: u32, deadline: Micros, edit room: Size) {
  if room < blocks.map_entry_size or @latest_segment().data_blocks == blocks.max_map_entries {
    room = @start_index(deadline)
  }

  room -= blocks.map_entry_size
  @latest_segment().data_blocks += 1
  @owners.push(file)
  @deadlines.push(deadline)
}

// Returns the room in the new index block.
fn Layout.start_index(edit self, deadline: Micros) -> Size {
  room = blocks.index_room(@block_count(), @block_size)
  placed = @records_placed()
  @segments.push(Segment { records_start: placed, records_end: placed })
  @deadlines.push(deadline)
  room
}

fn Layout.latest_segment(self) -> edit Segment { @segments[@segments.size - 1] }

fn Layout.records_placed(self) -> Size { @segments.last()?.records_end else 0 }
