// Finds files and folders by their paths, and says how much of each file is ready.

part of volume

pub data Entry { name: Text, kind: Kind }
pub type Kind = folder | file(FileStatus)
pub data FileStatus { size: Size, first_needed: Duration, rate: Rate?, ready: ByteRange }

// Returns all of a folder's entries, in order of their names' bytes. The root's path is "".
pub fn Volume.list(self, path: Str) -> List<Entry> fails ReadError {
  claim never panics
  claim terminates
  claim every name: Text {
    if succeeds {
      result.any(entry => entry.name == name)
        == (@answer(outline.names_in(path) + [name.bytes]) is :found(_))
    }
  }

  claim every name: Text {
    if succeeds {
      @answer(outline.names_in(path) + [name.bytes]) != :refused(:not_ready)
    }
  }

  claim if succeeds {
    every later, entry in result {
      every i in 0..later { result[i].name < entry.name }
    }
  }

  // It's only refused for what would refuse any path in that folder.
  claim every error: ReadError {
    every name: Text {
      if fails error {
        @answer(outline.names_in(path) + [name.bytes]) == :refused(error)
      }
    }
  }

  @entries_of(@tree.children(@tree.find(path)))
}

fn Volume.entries_of(self, children: [Child]) -> List<Entry> {
  proved require every child in children {
    exists(child.node, @tree.folders.size, @tree.files.size)
  }

  claim result.size == children.size and every i, entry in result { entry.name == children[i].name }

  // A `map` takes far longer to prove.
  var entries = List<Entry>()
  entries.reserve(children.size)
  for child in children {
    entries.push(Entry { name: child.name, kind: @kind_of(child.node) })
  }

  entries
}

pub fn Volume.stat(self, path: Str) -> Kind fails ReadError {
  claim never panics
  claim terminates
  claim match @answer(outline.names_in(path)) {
    :found(:folder(_)) => succeeds and result is :folder
    :found(:file(_)) => succeeds and result is :file(_)
    :refused(error) => fails error
  }

  claim every title: Title {
    every file: Size {
      if succeeds and @follows(title) and title.has_file_at(path, file) {
        track = title.layout.catalog.tracks[file]
        result is :file(status)
          and status.size == track.size
          and status.first_needed.micros() == track.first_needed
          and status.rate == track.rate
          and @is_ready_range(status.ready, title, file)
      }
    }
  } by {
    finds_file(self, title, path, file)
  }

  @kind_of(@tree.find(path))
}

// Returns the bytes from a file's start that can be read now. A file's blocks are sent in order, so
// in a prefix no others can.
pub fn Volume.ready(self, path: Str) -> ByteRange fails ReadError {
  claim never panics
  claim terminates

  // Just what has arrived of a file is ready.
  claim every title: Title {
    every file: Size {
      if @follows(title) and title.has_file_at(path, file) {
        if succeeds {
          @is_ready_range(result, title, file)
        } else {
          fails :not_ready and @has_nothing_of(title, file)
        }
      }
    }
  }

  @ready_range(@find_file(path))
}

// Returns all the bytes of a file that can be read now, in rising order, with neighbors joined.
pub fn Volume.ready_ranges(self, path: Str) -> List<ByteRange> fails ReadError {
  claim never panics
  claim terminates
  claim if succeeds { ranges.are_joined(result) }
  claim every title: Title {
    every file: Size {
      if @follows(title) and title.has_file_at(path, file) {
        if succeeds {
          every at: Size { covers(result, at) == @has_byte(title, file, at) }
        } else {
          fails :not_ready and @has_nothing_of(title, file)
        }
      }
    }
  }

  @ranges_in(@find_file(path))
}

fn Volume.ranges_in(self, file: MappedFile) -> List<ByteRange> {
  claim ranges.are_joined(result)
  claim every title: Title {
    every index: Size {
      if @is_mapping_of(file, title, index) {
        every at: Size { covers(result, at) == @has_byte(title, index, at) }
      }
    }
  } by {
    map_is_right(self, file, title, index)
  }

  parts = @held.map(range => @part_in(file, range))
  prove every at: Size {
    if are_rising(file.places) { covers(parts, at) == @has_mapped_byte(file, at) }
  }

  ranges.join(parts)
}

// Returns the bytes of a file that a held range brings in.
fn Volume.part_in(self, file: MappedFile, range: ByteRange) -> ByteRange {
  claim every at: Size {
    if are_rising(file.places) {
      (result.start <= at < result.end)
        == (at < file.track.size
          and file.places.get(at / @header.block_size) is some(place)
          and place.block < @next_index
          and range.start <= place.block * @header.block_size
          and (place.block + 1) * @header.block_size <= range.end)
    }
  }

  (first, end) = @blocks_in(range)
  ByteRange { start: @bytes_before(file, first), end: @bytes_before(file, end) }
}

fn Volume.bytes_before(self, file: MappedFile, block: Size) -> Size {
  claim result <= file.track.size
  claim every at: Size {
    if are_rising(file.places) and at < file.track.size {
      (at < result)
        == (file.places.get(at / @header.block_size) is some(place) and place.block < block)
    }
  }

  file.bytes_in(file.places.partition_point(place => place.block < block), @header.block_size)
}

fn Volume.find_file(self, path: Str) -> read MappedFile fails ReadError {
  from self
  claim every title: Title {
    every file: Size {
      if @follows(title) and title.has_file_at(path, file) {
        if succeeds {
          @is_mapping_of(result, title, file)
        } else {
          fails :not_ready and @has_nothing_of(title, file)
        }
      }
    }
  } by {
    finds_file(self, title, path, file)
  }

  :file(number) = @tree.find(path) else fail :is_folder
  @tree.files[number]
}

fn Volume.ready_range(self, file: MappedFile) -> ByteRange {
  claim every title: Title {
    every index: Size {
      if @is_mapping_of(file, title, index) { @is_ready_range(result, title, index) }
    }
  } by {
    map_is_right(self, file, title, index)
  }

  ByteRange { start: 0, end: file.bytes_in(@count_in(file.places), @header.block_size) }
}

// Returns how many of a file's bytes are in its first `count` blocks.
fn MappedFile.bytes_in(self, count: Size, block_size: BlockSize) -> Size {
  Int(min(i128(count) * block_size, @track.size))
}

// Returns how many of these blocks are in, up to the first that isn't.
fn Volume.count_in(self, places: [Place]) -> Size {
  claim result <= places.size and (result == places.size or not @is_in(places[result].block))
  claim if are_rising(places) {
    every i in 0..result { @is_in(places[i].block) }
  }

  var count = 0
  while places.get(count) is some(first) {
    end = @end_of_run(first.block)
    if end == first.block { break }
    count += 1 + places[count + 1..].partition_point(place => place.block < end)
  }

  count
}

fn Volume.kind_of(self, node: Node) -> Kind {
  proved require exists(node, @tree.folders.size, @tree.files.size)

  :file(number) = node else return :folder
  file = @tree.files[number]
  :file(FileStatus {
    size: file.track.size,
    first_needed: file.track.first_needed * 1us,
    rate: file.track.rate,
    ready: @ready_range(file),
  })
}

fn Tree.find(self, path: Str) -> Node fails ReadError {
  claim if succeeds { exists(result, @folders.size, @files.size) }
  spec answer = @outline().find(outline.names_in(path))
  claim if answer is :found(node) { succeeds and result == node }
  claim if answer is :refused(error) { fails error }

  var node = Node.folder(0)
  if path.is_empty() { return node }

  spec names = path.parts('/')
  spec var done = 0
  for name in path.split('/') {
    invariant 0 <= done <= names.size and _rest.remaining() == names[done..]
    invariant @outline().find(names[..done]) == :found(node)

    spec done += 1
    proof outline.refusal_is_kept(@outline(), names, done)
    node = @find_child(node, name)
  }

  node
}

fn Tree.find_child(self, parent: Node, name: Str) -> Node fails ReadError {
  proved require exists(parent, @folders.size, @files.size)
  claim if succeeds { exists(result, @folders.size, @files.size) }
  claim if @outline().step(parent, name) is :found(node) { succeeds and result == node }
  claim if @outline().step(parent, name) is :refused(error) { fails error }

  children = @children(parent)
  child = children.get(children.partition_point(each => each.name < name)) else fail :missing
  if child.name != name { fail :missing }
  child.node
}

fn Tree.children(self, node: Node) -> [Child] fails ReadError {
  proved require exists(node, @folders.size, @files.size)

  :folder(number) = node else fail :not_folder
  @folders[number] else fail :not_ready
}
