// Turns a list of paths into a folder tree.

import ./directory
import ./plan_error { PlanError }

pub const root = 0

// `files` are in the order that they were added.
pub type Tree { pub readonly folders: List<Folder>, pub readonly files: List<Position> = [] }
  claim @folders.size > 0 and @folders[root].position.path.is_empty()

  // Each folder has just the items whose parent it is.
  claim every at, folder in @folders {
    every name, item in folder.children {
      directory.is_name(name)
        and item != :folder(root)
        and position_of(@folders, @files, item) is some(position)
        and position.parent == at
        and position.name == name
    }
  }
  claim every at in 1..@folders.size {
    @folders[at].position.parent < at and is_at(@folders, :folder(at), @folders[at].position)
  }
  claim every index, position in @files { is_at(@folders, :file(index), position) }

pub data Folder { position: Position, children: Map<Text, Item> = Map() }
pub data Position { parent: Size, name: ProofOnly<Text>, path: ProofOnly<List<List<u8>>> }

// These are positions in the tree's folders, and in its files.
pub type Item = folder(Size) | file(Size)

pub spec fn position_of(folders: [Folder], files: [Position], item: Item) -> Position? {
  match item {
    :folder(at) => folders.get(at)?.position
    :file(index) => files.get(index)
  }
}

spec fn is_at(folders: [Folder], item: Item, position: Position) -> Bool {
  folders.get(position.parent) is some(parent)
    and parent.children.get(position.name) == item
    and position.path == parent.position.path + [position.name.bytes]
}

pub fn Tree.new() -> Tree {
  claim result.folders.size == 1 and result.files.is_empty()

  Tree {
    folders: [
      Folder { position: Position { parent: root, name: proof_only(""), path: proof_only([]) } },
    ],
  }
}

// Whether a tree has the folders that it had, and any others are on the path `names`.
pub spec fn grew_along(before: [Folder], after: [Folder], names: [List<u8>]) -> Bool {
  before.size <= after.size and every at, folder in after {
    if at < before.size {
      folder.position.path == before[at].position.path
    } else {
      folder.position.path.is_prefix_of(names)
    }
  }
}

pub fn Tree.add_file(edit self, path: Str) fails PlanError {
  claim if succeeds {
    grew_along(old @folders, @folders, path.parts('/'))
      and not path.is_empty()
      and @files.last() is some(added)
      and added.path == path.parts('/')
      and identical(@files, old @files + [added])
  }

  (before, after) = path.cut_last('/')
  home = if after is none { root } else { @add_folders(before, path) }
  name = after else before
  if not directory.is_name(name) { fail :bad_path(path) }
  if @folders[home].children.has(name) { fail :path_taken(path) }

  position = @position_in(home, name)
  proof last_name(path)
  @folders[home].children[name] = :file(@files.size)
  @files.push(position)
}

// Adds each folder on `path` that's missing, and returns the last. A failure names `whole_path`.
pub fn Tree.add_folders(edit self, path: Str, whole_path: Str) -> Size fails PlanError {
  claim if succeeds {
    grew_along(old @folders, @folders, path.parts('/'))
      and result < @folders.size
      and @folders[result].position.path == path.parts('/')
  }

  var at: Size = root
  for name in path.split('/') {
    invariant at < @folders.size
      and @folders[at].position.path + _rest.remaining() == path.parts('/')

    if not directory.is_name(name) { fail :bad_path(whole_path) }
    at = @add_folder(at, name) else fail :path_taken(whole_path)
  }

  at
}

// Returns the folder that has this name, which may be new. It's none if a file has the name.
fn Tree.add_folder(edit self, parent: Size, name: Str) -> Size? {
  proved require parent < @folders.size and directory.is_name(name)
  spec path = (old @folders)[parent].position.path + [name.bytes]
  claim grew_along(old @folders, @folders, path)
  claim if result is some(at) { at < @folders.size and @folders[at].position.path == path }

  (unused, position) = (@folders.size, @position_in(parent, name))
  :folder(at) = copy @folders[parent].children.get_or_insert(name, :folder(unused)) else return none
  if at == unused { @folders.push(Folder { position }) }
  at
}

fn Tree.position_in(self, parent: Size, name: Str) -> Position {
  proved require parent < @folders.size

  Position {
    parent,
    name: proof_only(name),
    path: proof_only(@folders[parent].position.path + [name.bytes]),
  }
}

proof fn last_name(path: Str) {
  require path.size <= Size.max_items()

  spec cut = path.cut_last('/')
  claim path.parts('/')
    == if cut.1 is some(name) { cut.0.parts('/') + [name.bytes] } else { [path.bytes] }
}
