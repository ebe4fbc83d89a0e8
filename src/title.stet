// A volume as it was published, for proofs about the reader.

import ./blocks { block_at }
import ./layout { Layout }
import ./outline { Outline }
import ./packing { Segment, blocks_among }
import ./ranges { ByteRange, covers, spans }

pub spec data Title { layout: Layout, contents: List<List<u8>>, bytes: List<u8> }

pub spec fn Title.is_written(self) -> Bool { @layout.is_written(@bytes, @contents) }

pub spec fn Title.block(self, block: Int) -> [u8] { block_at(@bytes, @layout.block_size, block) }

// Whether a download has the title's own bytes in these ranges. It may have anything in the gaps.
pub spec fn Title.is_held(self, download: [u8], held: [ByteRange]) -> Bool {
  every at, byte in @bytes {
    if covers(held, at) { download.get(at) == byte }
  }
}

// Whether each byte of a block is in one range or another.
pub spec fn Title.is_covered(self, block: Int, held: [ByteRange]) -> Bool {
  ranges.covers_all(held, block * @layout.block_size, (block + 1) * @layout.block_size)
}

// Whether each block of a download is either right, or has a different checksum from the right one.
pub spec fn Title.shows_damage_in(self, download: [u8]) -> Bool {
  every block: u32 { @shows_damage_at(download, block) }
}

pub spec fn Title.shows_damage_at(self, download: [u8], block: Int) -> Bool {
  found = block_at(download, @layout.block_size, block)
  (block + 1) * @layout.block_size > download.size
    or found == @block(block)
    or blocks.data_checksum_of(found) != blocks.data_checksum_of(@block(block))
}

// How many of a file's blocks are among the first `count`.
pub spec fn Title.blocks_of(self, file: Int, count: Int) -> Int {
  blocks_among(@layout.packing.owners, count, file)
}

// Which block of the volume is a file's block `n`. It's the block count if there's no such block.
pub spec fn Title.block_of(self, file: Int, n: Int) -> Int {
  packing.position(@layout.packing.owners, file, n, @layout.packing.owners.size)
}

pub spec fn Title.is_index(self, block: Int) -> Bool {
  any segment in @layout.packing.segments { segment.block == block }
}

// Whether this is a data block that a listener needs, to play from `start` on.
pub spec fn Title.needs(self, block: Int, start: Int) -> Bool {
  @layout.packing.owners.get(block) is some(file)
    and @layout.catalog.tracks.get(file) is some(track)
    and track.needs(@blocks_of(file, block), @layout.block_size, start)
}

// How long after playing begins at `start` a block is due.
pub spec fn Title.due(self, block: Int, start: Int) -> Int {
  max((@layout.packing.deadlines.get(block) else 0) - start, 0)
}

// Whether this is the path of the file at that position in the publisher's list.
pub spec fn Title.has_file_at(self, path: Str, file: Int) -> Bool {
  @layout.catalog.listings.get(file) is some(listing)
    and @layout.catalog.outline().find(outline.names_in(path)) == :found(:file(listing.number))
}

// How many of a file's bytes are in the first `count` blocks.
pub spec fn Title.bytes_of(self, file: Int, count: Int) -> Int {
  min(@blocks_of(file, count) * @layout.block_size, @layout.catalog.tracks.get(file)?.size else 0)
}

// Whether each index block that has records which lead to a file is among the first `count` blocks.
pub spec fn Title.lists_in(self, file: Int, count: Int) -> Bool {
  @layout.catalog.listings.get(file) is some(listing)
    and every segment in @layout.packing.segments {
      segment.records_start >= listing.records_end or segment.block < count
    }
}

// How many bytes the first `count` records have.
pub spec fn Title.records_end(self, count: Int) -> Int {
  @layout.catalog.stages.get(count - 1)?.end else 0
}

pub spec fn Title.record(self, number: Int) -> List<u8> {
  if number == 0 { return @layout.curve_record }
  (@layout.catalog.stages.get(number) else outline.first_stage()).added.bytes()
}

// What the first `count` records say. The first of them is the curve.
pub spec fn Title.outline_after(self, count: Int) -> Outline {
  (@layout.catalog.stages.get(count - 1) else outline.first_stage()).outline
}

// Whether the first `size` bytes of the records hold just `count` whole ones.
pub spec fn Title.has_records_in(self, size: Int, count: Int) -> Bool {
  stages = @layout.catalog.stages
  0 <= count <= stages.size
    and 0 <= @records_end(count) <= size <= @layout.catalog.records.size
    and (count == stages.size or size < stages[count].end)
}

// Whether `rest` is what follows the first `count` records, in the first `size` bytes of them.
pub spec fn Title.is_unread(self, rest: [u8], count: Int, size: Int) -> Bool {
  records = @layout.catalog.records
  0 <= count <= @layout.catalog.stages.size
    and 0 <= @records_end(count) <= size <= records.size
    and rest == records[@records_end(count)..size]
}

pub proof fn next_record_comes_first(rest: [u8], count: Int) {
  claim every title: Title {
    (size, next) = (title.records_end(count) + rest.size, outline.with_size(title.record(count)))
    if not title.is_unread(rest, count, size) {
      true
    } else if count == title.layout.catalog.stages.size {
      rest.is_empty()
    } else {
      title.records_end(count + 1) == title.records_end(count) + next.size
        and next.size <= title.layout.catalog.records.size
        and (rest.starts_with(next) or next.starts_with(rest))
    }
  }
}

// The records that are in list each file that should be listed by then.
pub proof fn lists_enough(title: Title, size: Int, count: Int) {
  require title.has_records_in(size, count)

  spec catalog = title.layout.catalog
  claim title.outline_after(count).grows_to(catalog.outline())
  claim every listing in catalog.listings {
    listing.records_end > size or listing.number < title.outline_after(count).tracks.size
  }

  claim size < catalog.records.size or count == catalog.stages.size

  last = catalog.stages.size - 1
  outline.stages_grow(catalog.records, catalog.stages, max(count - 1, 0), last)

  prove every n, stage in catalog.stages {
    stage.end > size or stage.outline.tracks.size <= title.outline_after(count).tracks.size
  } by {
    if n < count {
      outline.stages_grow(catalog.records, catalog.stages, n, count - 1)
    } else {
      outline.stages_grow(catalog.records, catalog.stages, count, n)
    }
  }
}

pub proof fn starts_with_header() {
  claim every title: Title {
    if title.is_written() {
      title.bytes.size >= 64 and blocks.spells_header(title.bytes[..20], title.layout.header())
    }
  } by {
    layout.has_header(title.layout, title.bytes, title.contents)
  }
}

pub proof fn held_bytes_are_right(held: [ByteRange], start: Int, end: Int) {
  claim every title: Title {
    every download: List<u8> {
      if title.is_held(download, held)
          and spans(held, start, end)
          and 0 <= start < end <= title.bytes.size {
        end <= download.size and download[start..end] == title.bytes[start..end]
      }
    }
  } by {
    prove every at in start..end { covers(held, at) and download.get(at) == title.bytes[at] }
  }
}

pub proof fn has_index(number: Int) {
  claim every title: Title {
    if title.is_written() and 0 <= number < title.layout.packing.segments.size {
      title.layout.has_index_of(title.bytes, number, title.contents)
    }
  } by {
    layout.has_index(title.layout, title.bytes, title.contents, number)
  }
}

// A block adds one to its own file's count, which wasn't complete without it.
pub proof fn counts_block(block: Size) {
  claim every title: Title {
    if title.layout.packing.owners.get(block) is some(owner) {
      every file, track in title.layout.catalog.tracks {
        title.blocks_of(file, block + 1) == title.blocks_of(file, block) + Int(owner == file)
          and (owner != file or title.blocks_of(file, block) * title.layout.block_size < track.size)
      }
    }
  } by {
    owners = title.layout.packing.owners
    prove every file in 0..title.layout.catalog.tracks.size {
      title.blocks_of(file, block) + Int(owners[block] == file) == title.blocks_of(file, block + 1)
        and title.blocks_of(file, block + 1) <= title.layout.packing.blocks_of(file)
    }
  }
}

// A file's block `n` is among the first `count` just when more than `n` of its blocks are.
pub proof fn finds_block(title: Title, file: Int, n: Int, count: Int) {
  require n >= 0 and 0 <= count <= title.layout.packing.owners.size
  claim 0 <= title.block_of(file, n) <= title.layout.packing.owners.size
  claim (title.block_of(file, n) < count) == (n < title.blocks_of(file, count))

  packing.position_splits(title.layout.packing.owners, file, n, title.layout.packing.owners.size)
}

// A data block is where its own file is looked for.
pub proof fn finds_owner(title: Title, file: Int, block: Int) {
  require title.layout.packing.owners.get(block) is some(owner) and owner == file
  claim title.block_of(file, title.blocks_of(file, block)) == block

  finds_block(title, file, title.blocks_of(file, block), block)
  finds_block(title, file, title.blocks_of(file, block), block + 1)
}

// And where it's looked for, there's a block of that file.
pub proof fn block_has_owner(title: Title, file: Int, n: Int) {
  require 0 <= n < title.layout.packing.blocks_of(file)

  spec block = title.block_of(file, n)
  claim title.layout.packing.owners.get(block) is some(owner) and owner == file
  claim title.blocks_of(file, block) == n

  finds_block(title, file, n, title.layout.packing.owners.size)
  finds_block(title, file, n, block)
  finds_block(title, file, n, block + 1)
}

pub proof fn has_data(title: Title, block: Int) {
  require title.is_written()
    and title.layout.packing.owners.get(block) is some(owner)
    and owner != packing.no_file
  claim title.block(block) == title.layout.data_block(block, title.contents)

  layout.has_data(
    title.layout,
    title.bytes,
    title.contents,
    block,
    title.layout.packing.segments.size - 1,
  )
}
