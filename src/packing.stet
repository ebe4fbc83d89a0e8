// Decides what goes in each block of a volume, and when each block is due.

part packing_rules

import ./blocks { BlockSize }
import ./catalog { Catalog }
import ./schedule { Schedule }
import ./timing { Micros }

// `owners` and `deadlines` have an item for each block. An owner is a file's position in the
// caller's list.
pub type Packing {
  pub readonly block_size: BlockSize,
  pub readonly segments: List<Segment> = [],
  pub readonly owners: List<u32> = [],
  pub readonly deadlines: List<Micros> = [],
}

// The owner of an index block. A catalog never has enough files to reach it.
pub const no_file: u32 = 0xffff_ffff

// An index block, which holds a range of the records, and the data blocks that it maps. Those run
// up to the block `end`.
pub data Segment { block: Size, end: Size, records_start: Size, records_end: Size }

// Places the data blocks in order of need. The records and the map entry that find each one go in
// the latest index block, and a new one is started only when that's full. So an index block comes
// just ahead of the first thing that needs it, and shares its deadline.
internal fn pack(catalog: Catalog, block_size: BlockSize) -> Packing {
  proved require catalog.lists_every_file()
  claim result.block_size == block_size
  claim result.keeps_rules(catalog) and result.has_all_of(catalog)

  var packing = Packing { block_size }, needs = Schedule(catalog.tracks, block_size)
  while needs.next() is some(need) {
    invariant packing.keeps_rules(catalog)
    invariant every file, offset in needs.offsets { packing.has_reached(catalog, file, offset) }

    if need.offset == 0 {
      packing.place_records(
        catalog.listings[need.file].records_end,
        need.deadline,
        proof_only(catalog),
      )
    }

    if need.offset < catalog.tracks[need.file].size {
      packing.place_data(u32(need.file), need.deadline, proof_only(catalog))
    }
  }

  packing.place_records(catalog.records.size, timing.end_of_time, proof_only(catalog))
  packing
}

// Places the records up to `end` that aren't placed yet.
fn Packing.place_records(edit self, end: Size, deadline: Micros, catalog: ProofOnly<Catalog>) {
  proved require @can_place(catalog, deadline) and end <= catalog.records.size
  proved require deadline == timing.end_of_time or needs_records(catalog, end, deadline)
  claim @can_place(catalog, deadline) and @block_size == old @block_size
  claim @records_placed() == max(end, old @records_placed())
  claim every file in 0..catalog.tracks.size { @blocks_of(file) == (old self).blocks_of(file) }

  while @records_placed() < end {
    invariant @can_place(catalog, deadline)
    invariant old @records_placed() <= @records_placed() <= max(end, old @records_placed())

    if @room() == 0 { @start_index(deadline) }
    @latest_segment().records_end = min(end, @records_placed() + @room())
  }
}

fn Packing.place_data(edit self, file: u32, deadline: Micros, catalog: ProofOnly<Catalog>) {
  proved require @can_place(catalog, deadline) and file < catalog.tracks.size
  proved require catalog.listings[file].records_end <= @records_placed()
  proved require deadline == catalog.tracks[file].played_at(@blocks_of(file) * @block_size)
  claim @can_place(catalog, deadline) and @block_size == old @block_size
  claim @records_placed() == old @records_placed()
  claim every each in 0..catalog.tracks.size {
    @blocks_of(each) == (old self).blocks_of(each) + if each == file { 1 } else { 0 }
  }

  if not @can_map_more() { @start_index(deadline) }
  @latest_segment().end += 1
  @owners.push(file)
  @deadlines.push(deadline)
}

fn Packing.start_index(edit self, deadline: Micros) {
  (block, placed) = (@owners.size, @records_placed())
  @segments.push(Segment { block, end: block + 1, records_start: placed, records_end: placed })
  @owners.push(no_file)
  @deadlines.push(deadline)
}

fn Packing.can_map_more(self) -> Bool {
  latest = @segments.last() else return false
  latest.room(@block_size) >= blocks.map_entry_size
    and latest.data_blocks() < blocks.max_map_entries
}

// How many bytes are left in the latest index block.
fn Packing.room(self) -> Int { @segments.last()?.room(@block_size) else 0 }

fn Packing.latest_segment(self) -> edit Segment { @segments[@segments.size - 1] }

fn Packing.records_placed(self) -> Size { @segments.last()?.records_end else 0 }

pub fn Segment.data_blocks(self) -> Int { @end - @block - 1 }

fn Segment.room(self, block_size: BlockSize) -> Int {
  used = @records_end - @records_start + @data_blocks() * blocks.map_entry_size
  blocks.index_room(@block, block_size) - used
}
