// Plans a volume, and calculates its starting delay.

part writing, writing_rules

import ./blocks { BlockSize, Header, Index, MapEntry, block_at, blocks_between }
import ./catalog { Catalog, File }
import ./curve
import ./packing { Packing, Segment, blocks_among, no_file, pack }
import ./plan_error { PlanError }
import ./timing { Demand, Micros, Rate }

pub type Layout {
  pub readonly block_size: BlockSize,
  internal readonly catalog: Catalog,
  internal readonly packing: Packing,
  internal readonly corners: ProofOnly<List<Demand>> = proof_only([]),
  internal readonly curve_record: ProofOnly<List<u8>> = proof_only([]),
}
  claim @packing.block_size == @block_size and 0 < @packing.deadlines.size <= u32.max_value()
  claim @catalog.is_readable() and @catalog.is_by_need()
  claim @packing.keeps_rules(@catalog) and @packing.has_all_of(@catalog)

  // The first record is a curve that asks for just what the blocks do.
  claim @catalog.starts_with(@curve_record) and curve.spells(@curve_record, @corners)
  claim @corners.size <= @packing.deadlines.size
  claim every speed: Rate {
    every delay: Micros {
      timing.are_met(@corners, speed, delay) == @packing.is_all_on_time(speed, delay)
    }
  }

pub fn plan(files: [File], empty_folders: [Str], block_size: BlockSize) -> Layout fails PlanError {
  claim if succeeds {
    result.block_size == block_size and result.catalog.describes(files, empty_folders)
  }

  // This is tested first so that a huge file is refused before any memory is spent on its blocks.
  data_blocks = files.sum(file => i128(file.size.ceil_div(block_size)))
  if data_blocks >= u32.max_value() { fail :too_large }

  // The curve describes the layout and is also part of it, so its size can move the blocks. Room is
  // kept for it, and grown until it fits. That's usually at the second try.
  directories = catalog.build(files, empty_folders)
  var curve_room: Size = 0
  loop {
    packing = pack(directories.with_first_record(List.filled(curve_room, u8(0))), block_size)
    if packing.deadlines.size > u32.max_value() { fail :too_large }

    corners = curve.corners(demands_of(packing))
    var record = curve.encode(corners)
    if record.size <= curve_room {
      record.grow_to(curve_room, 0)
      return Layout {
        block_size,
        catalog: directories.with_first_record(record),
        packing,
        corners: proof_only(corners),
        curve_record: proof_only(record),
      }
    }

    curve_room = record.size + record.size / 8
  }
}

pub fn Layout.block_count(self) -> Size { @packing.deadlines.size }

// The size of the whole volume, in bytes.
pub fn Layout.size(self) -> Size { @block_count() * @block_size }

// Returns when a block has to be in, counted from the start of playing. It's none for a block that
// only lists folders with no file below them.
pub fn Layout.deadline(self, block: Size) -> Duration? {
  require block < @block_count()

  if @packing.deadlines[block] < timing.end_of_time {
    @packing.deadlines[block] * 1us
  } else {
    none
  }
}

// Returns the shortest time from the start of the download to the start of playing with which every
// block arrives by its deadline. It's none if that's over 36,000 years.
pub fn Layout.starting_delay(self, speed: Rate) -> Duration? {
  claim if result is some(delay) {
    delay >= 0s
      and every block in 0..@block_count() { @packing.is_on_time(block, speed, delay.micros()) }
  }

  claim if result is some(delay) and delay > 0s {
    any block in 0..@block_count() { not @packing.is_on_time(block, speed, delay.micros() - 1) }
  }

  claim if result is none {
    any block in 0..@block_count() { not @packing.is_on_time(block, speed, timing.end_of_time) }
  }

  (try timing.shortest_delay(demands_of(@packing), speed)) * 1us
}

pub proof fn curve_gives_delay(layout: Layout, speed: Rate) {
  claim layout.starting_delay(speed)
    == timing.shortest_delay(layout.corners, speed).map(delay => delay * 1us)

  timing.same_delay(layout.corners, demands_of(layout.packing), speed)
}

fn demands_of(packing: Packing) -> List<Demand> {
  claim every speed: Rate {
    every delay: Micros {
      timing.are_met(result, speed, delay) == packing.is_all_on_time(speed, delay)
    }
  }

  List.filled_by(packing.deadlines.size, block => Demand {
    bytes: (block + 1) * packing.block_size,
    deadline: packing.deadlines[block],
  })
}
