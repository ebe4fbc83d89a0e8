// How a Writer's numbers and records match its tree.

part of directory_writer

pub spec fn Writer.continues(self, before: Writer) -> Bool {
  identical(@tree, before.tree)
    and @tracks == before.tracks
    and before.stages.is_prefix_of(@stages)
    and before.records.size <= @records.size
    and @numbers.continue_from(before.numbers)
    and every folder, was_written in before.is_written {
      @is_written.get(folder) == true or not was_written
    }
}

// Whether each folder is unwritten, and is followed by its parent.
spec fn Writer.is_unwritten_chain(self, chain: [Size]) -> Bool {
  every i, link in chain {
    link < @tree.folders.size
      and not @is_written[link]
      and (i + 1 == chain.size or chain[i + 1] == @tree.folders[link].position.parent)
      and every earlier in 0..i { chain[earlier] > link }
  }
}

// Whether each list undoes the other.
spec fn Numbering.is_two_way(self) -> Bool {
  (every number, at in @order { at < @of.size and @of[at] is some(found) and found == number })
    and every at, found in @of {
      if found is some(number) { number < @order.size and @order[number] == at }
    }
}

pub spec fn Numbers.fit(self, tree: Tree) -> Bool {
  @folders.of.size == tree.folders.size
    and @files.of.size == tree.files.size
    and @folders.is_two_way()
    and @files.is_two_way()
    and @folders.order.first() == root
}

pub spec fn Numbers.continue_from(self, before: Numbers) -> Bool {
  before.folders.order.is_prefix_of(@folders.order)
    and before.files.order.is_prefix_of(@files.order)
}

pub spec fn Numbers.node_of(self, item: Item) -> Node? {
  match item {
    :folder(at) => :folder(try (try @folders.of.get(at)))
    :file(index) => :file(try (try @files.of.get(index)))
  }
}

spec fn Numbers.are_of_written(self, tree: Tree, is_written: [Bool]) -> Bool {
  require @fit(tree)

  (every at in 1..tree.folders.size {
    is_written.get(tree.folders[at].position.parent) == (@folders.of[at] is not none)
  })
    and (every index, position in tree.files {
      is_written.get(position.parent) == (@files.of[index] is not none)
    })
    and every at, number in @folders.of { number is not none or is_written.get(at) == false }
}

spec fn Numbers.match_outline(
  self,
  tree: Tree,
  tracks: [Track],
  is_written: [Bool],
  written: Outline,
) -> Bool {
  require @fit(tree)

  written.folders.size == @folders.order.size
    and written.tracks.size == @files.order.size
    and (every number, index in @files.order { tracks.get(index) == written.tracks[number] })
    and every number, at in @folders.order {
      is_written.get(at) == (written.folders[number] is not none)
        and if written.folders[number] is some(listing) {
          @list(listing, tree.folders[at].children)
        }
    }
}

// Whether a listing has just these children, under their numbers.
spec fn Numbers.list(self, listing: [Child], children: Map<Text, Item>) -> Bool {
  (every child in listing {
    children.get(child.name) is some(item) and @node_of(item) == child.node
  })
    and every name, _ in children {
      any child in listing { child.name == name }
    }
}

spec fn Numbers.have_added(
  self,
  before: Numbers,
  children: [MapEntry<Text, Item>],
  entries: [Entry],
  tracks: [Track],
) -> Bool {
  (folder_count, file_count) = (before.folders.order.size, before.files.order.size)
  added_tracks = outline.tracks_in(entries)
  @continue_from(before)
    and entries.size == children.size
    and @folders.order.size == folder_count + outline.folders_in(entries)
    and @files.order.size == file_count + added_tracks.size
    and (every number in file_count..@files.order.size {
      tracks.get(@files.order[number]) == added_tracks[number - file_count]
    })
    and (every item: Item {
      @node_of(item) == before.node_of(item) or any child in children { child.value == item }
    })
    and every i, child in children {
      entries[i].name == child.key
        and @node_of(child.value) is some(node)
        and outline.is_node_of(node, entries, i, folder_count, file_count)
    }
}

// ## Paths in a finished outline

pub spec fn Writer.is_finished(self) -> Bool {
  every is_written in @is_written { is_written }
}

pub spec fn Writer.find(self, names: [List<u8>]) -> outline.Answer {
  outline.last_of(@stages).find(names)
}

pub spec fn Writer.path_of(self, node: Node) -> List<List<u8>>? {
  match node {
    :folder(number) => (try @tree.folders.get(try @numbers.folders.order.get(number))).position.path
    :file(number) => (try @tree.files.get(try @numbers.files.order.get(number))).path
  }
}

pub proof fn finds_folder(writer: Writer, at: Size) {
  require writer.is_finished() and at < writer.tree.folders.size
  decreases at

  spec position = writer.tree.folders[at].position
  claim writer.numbers.folders.of[at] is some(number)
    and writer.find(position.path) == :found(:folder(number))

  if at != root {
    finds_folder(writer, position.parent)
    finds_child(writer, position.parent, position.name, :folder(at))
  }
}

pub proof fn finds_file(writer: Writer, index: Size) {
  require writer.is_finished() and index < writer.tree.files.size

  spec position = writer.tree.files[index]
  claim writer.numbers.files.of[index] is some(number)
    and writer.find(position.path) == :found(:file(number))

  finds_folder(writer, position.parent)
  finds_child(writer, position.parent, position.name, :file(index))
}

proof fn finds_child(writer: Writer, parent: Size, name: Text, item: Item) {
  require writer.is_finished() and parent < writer.tree.folders.size
  require writer.tree.folders[parent].children.get(name) == item
  claim writer.numbers.folders.of[parent] is some(number)
    and writer.numbers.node_of(item) is some(node)
    and outline.last_of(writer.stages).step(:folder(number), name) == :found(node)
}

pub proof fn finds_nothing_else(writer: Writer, names: [List<u8>]) {
  claim if writer.find(names) is :found(node) {
    writer.path_of(node) is some(path) and path == names
  }

  if names.size > 0 { finds_nothing_else(writer, names[..names.size - 1]) }
}
