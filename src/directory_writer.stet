// Writes a folder tree's directories as they're asked for, and numbers what they list.

part directory_writer_rules

import cursor

import ./directory { Directory, Entry }
import ./folders { Item, Tree, root }
import ./outline { Child, Node, Outline, Stage }
import ./timing { Track }

pub type Writer {
  pub readonly tree: Tree,
  pub readonly tracks: List<Track>,
  pub readonly numbers: Numbers,
  pub readonly is_written: List<Bool>,
  pub readonly records: List<u8> = [],
  pub readonly stages: ProofOnly<List<Stage>>,
}
  claim @is_written.size == @tree.folders.size and @tracks.size == @tree.files.size
  claim @numbers.fit(@tree) and @numbers.are_of_written(@tree, @is_written)
  claim outline.spells(@records, @stages)
  claim @numbers.match_outline(@tree, @tracks, @is_written, outline.last_of(@stages))

// A folder or a file gets its number when its parent's directory is written.
pub data Numbers { folders: Numbering, files: Numbering }

// `of` goes from a position in the tree to its number, and `order` goes back.
pub data Numbering { of: List<Size?>, order: List<Size> = [] }

internal fn Writer.new(take tree: Tree, take tracks: List<Track>) -> Writer {
  proved require tracks.size == tree.files.size
  claim identical(result.tree, tree) and result.tracks == tracks

  var numbers = Numbers {
    folders: Numbering { of: List.filled(tree.folders.size, none) },
    files: Numbering { of: List.filled(tree.files.size, none) },
  }

  numbers.folders.add(root)
  is_written = List.filled(tree.folders.size, false)
  Writer { tree, tracks, numbers, is_written, stages: proof_only([outline.first_stage()]) }
}

// Writes the directories that lead to a folder and then its own, apart from those already written.
internal fn Writer.write_down_to(edit self, folder: Size) {
  proved require folder < @tree.folders.size
  claim @continues(old self) and @is_written[folder]

  var unwritten = List<Size>(), at = folder
  while not @is_written[at] {
    invariant at < @tree.folders.size and @is_unwritten_chain(unwritten)
    invariant if unwritten.last() is some(last) {
      unwritten[0] == folder and last != root and at == @tree.folders[last].position.parent
    } else {
      at == folder
    }

    unwritten.push(at)
    if at == root { break }
    at = @tree.folders[at].position.parent
  }

  for left, each in reverse unwritten {
    invariant @continues(old self)
    invariant every i, link in unwritten { @is_written[link] == (i >= left) }

    @write_directory(each)
  }
}

fn Writer.write_directory(edit self, folder: Size) {
  proved require folder < @tree.folders.size and not @is_written[folder]
  proved require folder == root or @is_written[@tree.folders[folder].position.parent]
  claim @continues(old self) and @is_written == (old @is_written).with_item_at(folder, true)

  number = @numbers.folders.of[folder] else panic("a parent is written before its children")
  children = sorted_children(@tree, folder)
  added = Directory { folder: number, entries: @numbers.add_all(children, @tree, @tracks) }
  cursor.put_length_prefixed(edit @records, directory.encode(added))
  @is_written[folder] = true

  spec before = outline.last_of(@stages)
  spec listing = children.map(child => Child {
    name: child.key,
    node: @numbers.node_of(child.value) else :folder(0),
  })

  spec after = outline.with_listing(before, added, listing)
  prove outline.adds(before, added, after)
  prove @numbers.list(listing, @tree.folders[folder].children)
  proof outline.one_more_stage(old @records, @stages, added, after)
  @stages = proof_only(@stages + [Stage { added, end: @records.size, outline: after }])
}

fn sorted_children(tree: Tree, folder: Size) -> List<MapEntry<Text, Item>> {
  proved require folder < tree.folders.size
  spec all = tree.folders[folder].children
  claim every child in result { all.get(child.key) == child.value }
  claim every name, _ in all {
    any child in result { child.key == name }
  }

  claim every later, child in result {
    every i in 0..later { result[i].key < child.key }
  }

  var children = tree.folders[folder].children.entry_list()
  children.sort_by(child => child.key[..])
  children
}

// Gives a folder's children the next numbers, and returns their entries.
fn Numbers.add_all(
  edit self,
  children: [MapEntry<Text, Item>],
  tree: Tree,
  tracks: [Track],
) -> List<Entry> {
  proved require @fit(tree) and tracks.size == tree.files.size
  proved require every later, child in children {
    folders.position_of(tree.folders, tree.files, child.value) is not none
      and @node_of(child.value) is none
      and every i in 0..later { children[i].value != child.value }
  }

  claim @fit(tree) and @have_added(old self, children, result, tracks)

  var entries = List<Entry>()
  for done, child in children {
    invariant @fit(tree) and @have_added(old self, children[..done], entries, tracks)

    match child.value {
      :folder(inner) => {
        @folders.add(inner)
        entries.push(Entry { name: child.key, kind: :folder })
      }
      :file(index) => {
        @files.add(index)
        entries.push(Entry { name: child.key, kind: :file(tracks[index]) })
      }
    }
  }

  entries
}

fn Numbering.add(edit self, at: Size) {
  @of[at] = @order.size
  @order.push(at)
}
