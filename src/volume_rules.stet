// What it means for a Volume to be right about a title.

part of volume

// Whether this is what mounting some of the title gives.
internal spec fn Volume.follows(self, title: Title) -> Bool {
  (layout, count) = (title.layout, @indexes.size)
  title.is_written()
    and @header == layout.header()
    and @fault is none
    and count <= layout.packing.segments.size
    and are_indexes_of(@indexes, title)
    and @next_index == layout.packing.blocks_before(count)
    and @checksum == layout.checksum_before(title.bytes, count)
    and @has_received(title, layout.packing.records_before(count))
    and has_places(@tree.files, title, @next_index)
}

// Whether these are the title's leading index blocks.
spec fn are_indexes_of(indexes: [IndexBlock], title: Title) -> Bool {
  every n, index in indexes {
    title.layout.packing.segments.get(n)?.block == Int(index.block)
      and index.crc == blocks.final_checksum(title.block(index.block))
  }
}

// What the directories that have arrived say of a path.
internal spec fn Volume.answer(self, names: [List<u8>]) -> outline.Answer {
  @tree.outline().find(names)
}

// Whether it has taken in the first `size` bytes of the records.
spec fn Volume.has_received(self, title: Title, size: Int) -> Bool {
  title.has_records_in(size, @progress.records)
    and @has_read_records(title)
    and @unread_records == title.layout.catalog.records[title.records_end(@progress.records)..size]
}

spec fn Volume.received(self, title: Title) -> Int {
  title.records_end(@progress.records) + @unread_records.size
}

spec fn Volume.is_next_piece(self, piece: [u8], title: Title) -> Bool {
  @has_received(title, @received(title))
    and appears_at(title.layout.catalog.records, piece, @received(title))
}

spec fn Volume.has_read_records(self, title: Title) -> Bool {
  0 <= @progress.records <= title.layout.catalog.stages.size
    and @tree.outline() == title.outline_after(@progress.records)
    and if @progress.records == 0 { @corners is none } else { @corners == title.layout.corners }
}

// Whether each file has the places of just those of its blocks that are among the first `count`.
spec fn has_places(files: [MappedFile], title: Title, count: Int) -> Bool {
  opaque

  every number, file in title.layout.catalog.by_number {
    places = files.get(number)?.places else []
    places.size == title.blocks_of(file, count)
      and every n, place in places { is_place(place, title, file, n) }
  }
}

// Whether this is the place of a file's block `n`.
spec fn is_place(place: Place, title: Title, file: Int, n: Int) -> Bool {
  title.layout.packing.owners.get(place.block) is some(owner)
    and owner == file
    and title.blocks_of(file, place.block) == n
    and place.checksum == title.layout.map_entry(place.block, title.contents).checksum
}

spec fn Volume.is_mapping_of(self, mapped: MappedFile, title: Title, file: Int) -> Bool {
  @header == title.layout.header()
    and title.layout.catalog.tracks.get(file) == mapped.track
    and mapped.places.size == title.blocks_of(file, @next_index)
    and every n, place in mapped.places { is_place(place, title, file, n) }
}

// Whether a file's records haven't all arrived, and nor has any of its data.
internal spec fn Volume.has_nothing_of(self, title: Title, file: Int) -> Bool {
  not title.lists_in(file, @next_index) and title.blocks_of(file, @next_index) == 0
}

spec fn Volume.is_next_index(self, index: Index, title: Title) -> Bool {
  title.layout.packing.segments.get(@indexes.size) is some(segment)
    and index.records == title.layout.records_of(segment)
    and index.map == title.layout.map(segment, title.contents)
}

// Whether this is the entry of a data block, whose file has been listed.
spec fn is_entry(entry: MapEntry, tracks: [Track], title: Title, block: Int) -> Bool {
  title.layout.packing.owners.get(block) is some(file)
    and title.layout.catalog.tracks.get(file) is some(track)
    and entry == title.layout.map_entry(block, title.contents)
    and tracks.get(entry.file) == track
}

// Whether each fetch so far gave what's in `download`, or failed because it went past the end.
pub spec fn is_fetched_from(download: [u8]) -> Bool {
  (every call_fetch(at, into, _) returned _ { appears_at(download, into, at) })
    and every call_fetch(at, into, _) failed _ { at + into.size > download.size }
}

internal spec fn Volume.has_block(self, held: [ByteRange], block: Int) -> Bool {
  spans(held, block * @header.block_size, (block + 1) * @header.block_size)
}

// Whether this is one of the title's blocks, and all of it is held.
spec fn Volume.holds_block_of(self, title: Title, held: [ByteRange], block: Int) -> Bool {
  @follows(title) and 0 <= block < @header.block_count and @has_block(held, block)
}

// Whether each of these index blocks has been read, and is held.
spec fn Volume.are_held_indexes(self, indexes: [IndexBlock], held: [ByteRange]) -> Bool {
  every index in indexes { @indexes.has(index) and @has_block(held, index.block) }
}

// Whether no index block up to this block is unread.
internal spec fn Volume.has_index_for(self, block: Int) -> Bool { 0 <= block < @next_index }

internal spec fn Volume.is_in(self, block: Int) -> Bool {
  @has_index_for(block) and @has_block(@held, block)
}

// Whether it has these ranges, and has read all the index blocks that can be reached in them.
internal spec fn Volume.is_up_to(self, held: [ByteRange]) -> Bool {
  @held == held and (@next_index == @header.block_count or not @has_block(held, @next_index))
}

// The same, for what a caller's ranges have before `limit`.
internal spec fn Volume.has_ranges(self, given: [ByteRange], limit: Int) -> Bool {
  @is_up_to(@held) and every at: Size { covers(@held, at) == (at < limit and covers(given, at)) }
}

// Whether just the whole blocks among the volume's first `size` bytes are mounted.
internal spec fn Volume.has_just(self, size: Size) -> Bool {
  @is_up_to([ByteRange { start: 0, end: size }])
}

// Whether a file has a byte at this offset, and the block that holds it is in.
internal spec fn Volume.has_byte(self, title: Title, file: Int, at: Int) -> Bool {
  0 <= at < (title.layout.catalog.tracks.get(file)?.size else 0)
    and @is_in(title.block_of(file, at / title.layout.block_size))
}

internal spec fn Volume.has_bytes(self, title: Title, file: Int, start: Int, end: Int) -> Bool {
  every at in start..end { @has_byte(title, file, at) }
}

// Whether this is a file's bytes from its start, up to the first that isn't in.
internal spec fn Volume.is_ready_range(self, range: ByteRange, title: Title, file: Int) -> Bool {
  opaque

  range.start == 0
    and @has_bytes(title, file, 0, range.end)
    and not @has_byte(title, file, range.end)
}

// What `has_byte` comes to for a reader, which goes by the file's map.
spec fn Volume.has_mapped_byte(self, file: MappedFile, at: Int) -> Bool {
  0 <= at < file.track.size
    and file.places.get(at / @header.block_size) is some(place)
    and @is_in(place.block)
}

spec fn are_rising(places: [Place]) -> Bool {
  every later, place in places {
    every i in 0..later { places[i].block < place.block }
  }
}

spec fn Tree.is_next_map(self, map: [MapEntry], title: Title, first: Int) -> Bool {
  has_places(@files, title, first)
    and every i, entry in map { is_entry(entry, @outline().tracks, title, first + i) }
}

proof fn indexes_rise(volume: Volume) {
  claim every title: Title {
    if volume.follows(title) {
      every later, index in volume.indexes {
        every i in 0..later { volume.indexes[i].block < index.block }
      }
    }
  }
}

proof fn next_index_fits(volume: Volume, index: Index) {
  claim every title: Title {
    if volume.follows(title) and volume.is_next_index(index, title) {
      (packing, count) = (title.layout.packing, volume.indexes.size + 1)
      volume.is_next_piece(index.records, title)
        and volume.received(title) + index.records.size == packing.records_before(count)
        and volume.next_index + 1 + index.map.size == packing.blocks_before(count)
        and packing.blocks_before(count) <= volume.header.block_count
        and (packing.blocks_before(count) < volume.header.block_count
          or packing.records_before(count) == title.layout.catalog.records.size)
    }
  }
}

// Once an index's records are in, each file that its map names has been listed.
proof fn map_can_follow(before: Volume, volume: Volume, index: Index, title: Title) {
  spec size = title.layout.packing.records_before(before.indexes.size + 1)

  require before.follows(title) and before.is_next_index(index, title)
  require volume.has_received(title, size) and has_same_places(before.tree.files, volume.tree.files)

  claim volume.tree.is_next_map(index.map, title, before.next_index + 1)

  titles.lists_enough(title, size, volume.progress.records)
  titles.counts_block(before.next_index)
}

proof fn finds_file(volume: Volume, title: Title, path: Str, file: Size) {
  require volume.follows(title) and title.has_file_at(path, file)

  spec number = title.layout.catalog.listings[file].number
  spec answer = volume.tree.outline().find(outline.names_in(path))
  claim if volume.tree.files.get(number) is some(mapped) {
    answer == :found(:file(number)) and volume.is_mapping_of(mapped, title, file)
  } else {
    answer == :refused(:not_ready) and volume.has_nothing_of(title, file)
  }

  size = title.layout.packing.records_before(volume.indexes.size)
  titles.lists_enough(title, size, volume.progress.records)
  outline.answers_are_final(
    volume.tree.outline(),
    title.layout.catalog.outline(),
    outline.names_in(path),
  )
}

proof fn map_is_right(volume: Volume, mapped: MappedFile, title: Title, file: Int) {
  require volume.is_mapping_of(mapped, title, file)
  claim are_rising(mapped.places)
  claim every at: Size {
    volume.has_byte(title, file, at) == volume.has_mapped_byte(mapped, at)
  }

  prove every n, place in mapped.places { place.block == title.block_of(file, n) } by {
    titles.finds_owner(title, file, place.block)
  }

  prove every at: Size {
    volume.has_byte(title, file, at) == volume.has_mapped_byte(mapped, at)
  } by {
    titles.finds_block(title, file, at / title.layout.block_size, volume.next_index)
  }
}

pub proof fn nothing_is_in(volume: Volume, title: Title, file: Int, at: Int) {
  require volume.follows(title)
  claim if volume.has_nothing_of(title, file) { not volume.has_byte(title, file, at) }

  if at >= 0 {
    titles.finds_block(title, file, at / title.layout.block_size, volume.next_index)
  }
}

pub proof fn held_blocks_are_right(volume: Volume, title: Title, download: [u8]) {
  require volume.follows(title) and title.is_held(download, volume.held)
  claim volume.is_undamaged_in(download, title)

  block_size = title.layout.block_size
  prove every block in 0..volume.next_index {
    if volume.is_in(block) {
      (block + 1) * block_size <= download.size
        and block_at(download, block_size, block) == title.block(block)
    }
  } by {
    titles.held_bytes_are_right(volume.held, block * block_size, (block + 1) * block_size)
  }
}

// What's in, by the ranges that the caller gave.
pub proof fn ranges_are_in(volume: Volume, title: Title, download: [u8], held: [ByteRange]) {
  require volume.follows(title) and title.is_held(download, held)
  require volume.has_ranges(held, download.size)
  claim volume.is_undamaged_in(download, title)
  claim every block in 0..title.layout.block_count() {
    volume.is_in(block) == (volume.has_index_for(block) and title.is_covered(block, held))
  }

  claim every block in 0..title.layout.block_count() {
    volume.has_index_for(block) or any segment in title.layout.packing.segments {
      segment.block <= block
        and not volume.has_index_for(segment.block)
        and not title.is_covered(segment.block, held)
    }
  }

  block_size = title.layout.block_size
  held_blocks_are_right(volume, title, download)
  prove every block in 0..title.layout.block_count() {
    volume.has_block(volume.held, block) == title.is_covered(block, held)
  } by {
    ranges.no_gap_is_covered(volume.held, block * block_size, (block + 1) * block_size)
  }

  prove if volume.next_index < title.layout.block_count() {
    title.layout.packing.segments[volume.indexes.size].block == volume.next_index
  }
}

// With no gaps, what's in is the leading whole blocks, and so the start of each file.
pub proof fn prefix_is_in(volume: Volume, title: Title, prefix: [u8], file: Size) {
  require volume.follows(title) and title.bytes.starts_with(prefix) and volume.has_just(prefix.size)

  spec count = prefix.size / title.layout.block_size
  claim volume.is_undamaged_in(prefix, title)
  claim every at: Size {
    volume.has_byte(title, file, at) == (at < title.bytes_of(file, count))
  }

  claim if volume.has_nothing_of(title, file) { not title.lists_in(file, count) }

  held_blocks_are_right(volume, title, prefix)
  prove count <= volume.next_index
  prove every at: Size {
    volume.has_byte(title, file, at) == (at < title.bytes_of(file, count))
  } by {
    titles.finds_block(title, file, at / title.layout.block_size, count)
  }
}

pub proof fn answer_is_final(volume: Volume, title: Title, names: [List<u8>]) {
  require volume.follows(title)

  spec answer = volume.answer(names)
  claim answer == title.layout.catalog.outline().find(names) or answer == :refused(:not_ready)

  size = title.layout.packing.records_before(volume.indexes.size)
  titles.lists_enough(title, size, volume.progress.records)

  // The directories that have arrived grow into the whole outline, and growing keeps each answer.
  outline.answers_are_final(volume.tree.outline(), title.layout.catalog.outline(), names)
}
