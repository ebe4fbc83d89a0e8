// What a volume's directories say, for proofs. The writer and the reader are each proved against
// this, and so they agree with each other.

import leb128

import ./directory { Directory, Entry }
import ./read_error { ReadError }
import ./timing { Track }

pub data Child { name: Text, node: Node }
pub type Node = folder(Size) | file(Size)

// Folders and files are at their numbers. A folder is none until its directory has come.
pub spec data Outline { folders: List<List<Child>?>, tracks: List<Track> }

pub spec fn exists(node: Node, folder_count: Int, file_count: Int) -> Bool {
  match node {
    :folder(number) => number < folder_count
    :file(number) => number < file_count
  }
}

pub spec fn Outline.has(self, node: Node) -> Bool { exists(node, @folders.size, @tracks.size) }

pub spec fn Outline.listing(self, folder: Int) -> List<Child>? {
  if 0 <= folder < @folders.size { @folders[folder] } else { none }
}

pub spec fn is_sorted(children: [Child]) -> Bool {
  every later, child in children {
    every i in 0..later { children[i].name < child.name }
  }
}

// ## Finding a path

pub type Answer = found(Node) | refused(ReadError)

pub spec fn names_in(path: Str) -> List<List<u8>> {
  if path.is_empty() { [] } else { path.parts('/') }
}

pub spec fn Outline.find(self, names: [List<u8>]) -> Answer {
  name = names.last() else return :found(:folder(0))
  match @find(names[..names.size - 1]) {
    :found(node) => @step(node, name)
    :refused(error) => :refused(error)
  }
}

pub spec fn Outline.step(self, node: Node, name: [u8]) -> Answer {
  :folder(number) = node else return :refused(:not_folder)
  children = @listing(number) else return :refused(:not_ready)
  child = children.first_where(each => each.name.bytes == name) else return :refused(:missing)
  :found(child.node)
}

pub proof fn refusal_is_kept(outline: Outline, names: [List<u8>], count: Int) {
  require 0 <= count <= names.size
  claim if outline.find(names[..count]) is :refused(_) {
    outline.find(names) == outline.find(names[..count])
  }

  if count < names.size { refusal_is_kept(outline, names[..names.size - 1], count) }
}

// ## Adding a directory

pub spec fn folders_in(entries: [Entry]) -> Int { entries.count(entry => entry.kind is :folder) }

// Whether `after` is `before` with this directory. Its entries take the next numbers.
pub spec fn adds(before: Outline, added: Directory, after: Outline) -> Bool {
  opaque

  added.folder < before.folders.size
    and before.folders[added.folder] is none
    and after.folders.size == before.folders.size + folders_in(added.entries)
    and after.tracks == before.tracks + tracks_in(added.entries)
    and (every number, listing in after.folders {
      number == added.folder or listing == before.listing(number)
    })
    and after.folders[added.folder] is some(children)
    and are_numbered(children, added.entries, before.folders.size, before.tracks.size)
}

pub spec fn tracks_in(entries: [Entry]) -> List<Track> { entries.flat_map(track_in) }

spec fn track_in(entry: Entry) -> List<Track> {
  if entry.kind is :file(track) { [track] } else { [] }
}

pub spec fn are_numbered(
  children: [Child],
  entries: [Entry],
  folder_count: Int,
  file_count: Int,
) -> Bool {
  children.size == entries.size and every i, child in children {
    child.name == entries[i].name and is_node_of(child.node, entries, i, folder_count, file_count)
  }
}

pub spec fn is_node_of(
  node: Node,
  entries: [Entry],
  i: Int,
  folder_count: Int,
  file_count: Int,
) -> Bool {
  require 0 <= i < entries.size

  match node {
    :folder(number) =>
      entries[i].kind is :folder and number == folder_count + folders_in(entries[..i])
    :file(number) =>
      entries[i].kind is :file(_) and number == file_count + tracks_in(entries[..i]).size
  }
}

pub spec fn with_listing(before: Outline, added: Directory, listing: List<Child>) -> Outline {
  Outline {
    folders: range_list(0, before.folders.size + folders_in(added.entries))
      .map(number => if number == added.folder { some(listing) } else { before.listing(number) }),
    tracks: before.tracks + tracks_in(added.entries),
  }
}

// Whether a later outline keeps all that this one has, and only lists new things in new places.
pub spec fn Outline.grows_to(self, later: Outline) -> Bool {
  @folders.size <= later.folders.size
    and @tracks.is_prefix_of(later.tracks)
    and every number, listing in later.folders {
      if @listing(number) is not none {
        listing == @listing(number)
      } else if listing is some(children) {
        every child in children { not @has(child.node) }
      } else {
        true
      }
    }
}

// An early answer is the final one, or else "not ready" for something that hasn't been listed.
pub proof fn answers_are_final(early: Outline, late: Outline, names: [List<u8>]) {
  require early.grows_to(late) and early.folders.size > 0
  claim early.find(names) == late.find(names) or early.find(names) == :refused(:not_ready)
  claim if late.find(names) is :found(node) and early.has(node) {
    early.find(names) == :found(node)
  }

  if names.size > 0 { answers_are_final(early, late, names[..names.size - 1]) }
}

// ## The records

// The outline once the first `end` bytes of the records are in. The first stage adds nothing.
pub spec data Stage { added: Directory, end: Int, outline: Outline }

pub spec fn first_stage() -> Stage {
  Stage {
    added: Directory { folder: 0, entries: [] },
    end: 0,
    outline: Outline { folders: [none], tracks: [] },
  }
}

pub spec fn last_of(stages: [Stage]) -> Outline { (stages.last() else first_stage()).outline }

pub spec fn has_record(records: [u8], start: Int, end: Int, record: [u8]) -> Bool {
  0 <= start < end <= records.size and records[start..end] == with_size(record)
}

pub spec fn with_size(record: [u8]) -> List<u8> { leb128.encoding(record.size) + record }

// Whether the records end with the directories of these stages.
pub spec fn spells(records: [u8], stages: [Stage]) -> Bool {
  stages.size > 0
    and stages[0].end >= 0
    and stages[stages.size - 1].end == records.size
    and stages[0].outline == first_stage().outline
    and every n in 1..stages.size { leads_to(records, stages[n - 1], stages[n]) }
}

pub spec fn leads_to(records: [u8], stage: Stage, next: Stage) -> Bool {
  next.added.is_valid()
    and has_record(records, stage.end, next.end, next.added.bytes())
    and adds(stage.outline, next.added, next.outline)
}

pub proof fn one_more_stage(records: [u8], stages: [Stage], added: Directory, outline: Outline) {
  require spells(records, stages) and added.is_valid() and adds(last_of(stages), added, outline)

  spec longer = records + leb128.encoding(added.bytes().size) + added.bytes()
  claim spells(longer, stages + [Stage { added, end: longer.size, outline }])
}

pub proof fn stages_grow(records: [u8], stages: [Stage], early: Int, late: Int) {
  require spells(records, stages) and 0 <= early <= late < stages.size
  claim stages[early].outline.grows_to(stages[late].outline)
  claim stages[early].end + late - early <= stages[late].end

  if early < late {
    stages_grow(records, stages, early, late - 1)
    keeps_growing(
      stages[early].outline,
      stages[late - 1].outline,
      stages[late].added,
      stages[late].outline,
    )
  }
}

proof fn keeps_growing(first: Outline, before: Outline, added: Directory, after: Outline) {
  require first.grows_to(before) and adds(before, added, after)
  claim first.grows_to(after)
}

pub spec fn moved(stages: [Stage], distance: Int) -> List<Stage> {
  stages.map(stage => Stage { ..stage, end: stage.end + distance })
}

pub proof fn stages_move(front: [u8], records: [u8], stages: [Stage]) {
  require spells(records, stages)
  claim spells(front + records, moved(stages, front.size))
}
