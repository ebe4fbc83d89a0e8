// A slow, plain model of which blocks a download holds. It shares no code with the reader.

import arriving { ByteRange }

import ./samples { Sample, played_at }

pub fn has_byte(held: [ByteRange], at: Int) -> Bool {
  held.any(range => range.start <= at < range.end)
}

// Whether each block is wholly within the ranges.
pub fn held_blocks(title: Sample, held: [ByteRange]) -> List<Bool> {
  var flags = List.filled(title.layout.block_count(), true)
  for at in 0..title.bytes.size {
    if not has_byte(held, at) { flags[at / title.layout.block_size] = false }
  }

  flags
}

// Returns the index blocks that are held, and are newly held or beside a block that is.
pub fn indexes_by_new(title: Sample, before: [ByteRange], held: [ByteRange]) -> List<Int> {
  (was_held, is_held) = (held_blocks(title, before), held_blocks(title, held))
  is_new = List.filled_by(is_held.size, block => is_held[block] and not was_held[block])
  title.index_blocks().keys().filter(block => {
    is_held[block] and [block - 1, block, block + 1].any(near => is_new.get(near) == true)
  })
}

// The block that has a file's bytes from `start` up to `end`.
pub data DataBlock { block: Size, file: Size, start: Size, end: Size }

// Returns the data blocks in the volume's order, which is by deadline and then by file.
pub fn data_blocks(title: Sample) -> List<DataBlock> {
  var needs = List<(Int, Size, Size)>()
  for i, file in title.files {
    for start in 0..file.size by title.layout.block_size {
      needs.push((played_at(file, start), i, start))
    }
  }

  needs.sort()
  indexes = title.index_blocks()
  var block = 0, found = List<DataBlock>()
  for (_, file, start) in needs {
    while indexes.has(block) { block += 1 }
    end = min(start + title.layout.block_size, title.files[file].size)
    found.push(DataBlock { block, file, start, end })
    block += 1
  }

  found
}

// Adds a range to a rising list, and joins it to a neighbor.
pub fn append(edit list: List<ByteRange>, start: Size, end: Size) {
  if edit list.last() is some(last) and last.end == start {
    last.end = end
  } else {
    list.push(ByteRange { start, end })
  }
}
