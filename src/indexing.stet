// Takes in an index block: its piece of the records, and then its map.

part of volume

fn Volume.read_next_index(edit self, block: [u8]) fails ReadError {
  require @next_index < @header.block_count and block.size == @header.block_size
  claim never fails :replaced
  claim @header == old @header
  claim if succeeds { @next_index > old @next_index }
  claim every title: Title {
    if (old self).follows(title) and block == title.block(old @next_index) {
      succeeds and @follows(title)
    }
  }

  proof titles.has_index(@indexes.size)
  offset = @next_index * @header.block_size
  space = block[blocks.index_start(@next_index)..]
  (index, checksum) = blocks.read_index(space, @checksum, offset) catch error {
    @fault = if error is :malformed(_) { :overrun } else { none }
    fail error
  }

  @fault = none
  is_added = @add_index(index)

  // A malformed one is kept too, so that a title that's reissued to mend it is called replaced.
  @indexes.push(IndexBlock { block: u32(@next_index), crc: checksum })
  if not is_added {
    @fault = :broken_rule
    fail ReadError.malformed(offset)
  }

  @checksum = checksum
  @next_index += 1 + index.map.size
}

// This and the other functions that add to a volume return false if the format's rules are broken.
fn Volume.add_index(edit self, index: Index) -> Bool {
  claim if result { @next_index + 1 + index.map.size <= @header.block_count }
  claim every title: Title {
    if (old self).follows(title) and (old self).is_next_index(index, title) {
      result
        and @has_received(title, title.layout.packing.records_before(@indexes.size + 1))
        and has_places(@tree.files, title, @next_index + 1 + index.map.size)
    }
  }

  first_data_block = @next_index + 1
  end = first_data_block + index.map.size
  proof next_index_fits(self, index)
  if end > @header.block_count or not @add_records(index.records) { return false }

  prove every title: Title {
    if (old self).follows(title) and (old self).is_next_index(index, title) {
      @tree.is_next_map(index.map, title, first_data_block)
    }
  } by {
    map_can_follow(old self, self, index, title)
  }

  if not @tree.add_places(index.map, first_data_block, @header.block_size) { return false }
  if end < @header.block_count { return true }

  prove every title: Title {
    if @has_received(title, title.layout.catalog.records.size)
        and has_places(@tree.files, title, title.layout.packing.owners.size) {
      @unread_records.is_empty() and @tree.is_whole(title.layout.block_size)
    }
  }

  // If anything is missing after the last index, a player would wait for it forever.
  @unread_records.is_empty() and @tree.is_whole(@header.block_size)
}

fn Volume.add_records(edit self, piece: [u8]) -> Bool {
  claim has_same_places(old @tree.files, @tree.files)
  claim every title: Title {
    if (old self).is_next_piece(piece, title) {
      result and @has_received(title, (old self).received(title) + piece.size)
    }
  }

  var unread = replace(edit @unread_records, [])
  unread.extend(piece)
  var input = cursor.new(unread)
  loop {
    decreases input.remaining()
    invariant every title: Title {
      if (old self).is_next_piece(piece, title) {
        @has_read_records(title)
          and title.is_unread(
            input.rest,
            @progress.records,
            (old self).received(title) + piece.size,
          )
      }
    }

    proof titles.next_record_comes_first(input.rest, @progress.records)
    record = (next_record(edit input) catch _ { return false }) else break
    if not @add_record(record) { return false }
  }

  unread.remove_range(0, unread.size - input.remaining())
  @unread_records = unread
  true
}

// Returns none if the record's end hasn't arrived.
fn next_record(edit input: Cursor) -> [u8]? fails cursor.Error {
  from input
  claim if (old input.rest).is_empty() { succeeds and result is none }
  claim if succeeds {
    if result is none {
      input.rest == old input.rest
    } else {
      input.remaining() < old input.remaining() and (old input.rest).ends_with(input.rest)
    }
  }

  claim every record: List<u8> {
    whole = outline.with_size(record)
    if (old input.rest).starts_with(whole) {
      succeeds and result == record and old input.rest == whole + input.rest
    } else if whole.starts_with(old input.rest) {
      succeeds and result is none
    } else {
      true
    }
  }

  input.length_prefixed() catch e {
    if e.kind is :truncated { none } else { fail e }
  }
}

fn Volume.add_record(edit self, record: [u8]) -> Bool {
  claim has_same_places(old @tree.files, @tree.files)
  claim @progress.records == old @progress.records + 1
  claim every title: Title {
    if (old self).has_read_records(title)
        and old @progress.records < title.layout.catalog.stages.size
        and record == title.record(old @progress.records) {
      result and @has_read_records(title)
    }
  }

  @progress = proof_only(Progress { records: @progress.records + 1 })
  if @corners is none {
    @corners = curve.decode(record) else return false
    return true
  }

  added = directory.decode(record) else return false
  is_added = @tree.add_directory(added)
  prove every expected: Outline {
    if outline.adds((old @tree).outline(), added, expected) {
      is_added and @tree.outline() == expected
    }
  }

  is_added
}

fn Tree.add_directory(edit self, added: Directory) -> Bool {
  proved require added.is_valid()
  claim result == (added.folder < old @folders.size and (old @folders)[added.folder] is none)
  claim if result { outline.adds((old self).outline(), added, @outline()) }
  claim has_same_places(old @files, @files)

  // Each folder is named once and then listed once, so the tree can't have a cycle.
  if added.folder >= @folders.size or @folders[added.folder] is not none { return false }

  var children = List<Child>()
  for done, entry in added.entries {
    invariant outline.are_numbered(
      children,
      added.entries[..done],
      old @folders.size,
      old @files.size,
    )
    invariant @folders.size == old @folders.size + outline.folders_in(added.entries[..done])
    invariant every number, listing in @folders { listing == (old self).outline().listing(number) }
    invariant @files.map(file => file.track)
      == (old self).outline().tracks + outline.tracks_in(added.entries[..done])

    match entry.kind {
      :folder => {
        children.push(Child { name: entry.name, node: :folder(@folders.size) })
        @folders.push(none)
      }
      :file(track) => {
        children.push(Child { name: entry.name, node: :file(@files.size) })
        @files.push(MappedFile { track })
      }
    }
  }

  @folders[added.folder] = children
  true
}

spec fn has_same_places(before: [MappedFile], after: [MappedFile]) -> Bool {
  before.size <= after.size and every number, file in after {
    if number < before.size { file.places == before[number].places } else { file.places.is_empty() }
  }
}

fn Tree.add_places(edit self, map: [MapEntry], first: Size, block_size: BlockSize) -> Bool {
  require first + map.size <= u32.max_value()
  claim every count: u32 {
    if (old self).is_within(count) and first + map.size <= count { @is_within(count) }
  }

  claim @outline() == (old self).outline()
  claim every title: Title {
    if block_size == title.layout.block_size and (old self).is_next_map(map, title, first) {
      result and has_places(@files, title, first + map.size)
    }
  }

  for i, entry in map {
    invariant every title: Title {
      if block_size == title.layout.block_size and (old self).is_next_map(map, title, first) {
        has_places(@files, title, first + i)
      }
    }

    if not @add_place(entry, u32(first + i), block_size) { return false }
  }

  true
}

fn Tree.add_place(edit self, entry: MapEntry, block: u32, block_size: BlockSize) -> Bool {
  claim every count: u32 {
    if (old self).is_within(count) and block < count { @is_within(count) }
  }

  claim @outline() == (old self).outline()
  claim every title: Title {
    if block_size == title.layout.block_size
        and has_places(old @files, title, block)
        and is_entry(entry, (old self).outline().tracks, title, block) {
      result and has_places(@files, title, block + 1)
    }
  }

  proof titles.counts_block(block)
  edit file = @files.get(entry.file) else return false
  if file.is_fully_mapped(block_size) { return false }

  file.places.push(Place { block, checksum: entry.checksum })
  true
}

fn Tree.is_whole(self, block_size: BlockSize) -> Bool {
  @folders.all(folder => folder is not none)
    and @files.all(file => file.is_fully_mapped(block_size))
}

fn MappedFile.is_fully_mapped(self, block_size: BlockSize) -> Bool {
  i128(@places.size) * block_size >= @track.size
}
