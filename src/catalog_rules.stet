// What's proved of a catalog.

part of catalog

// What a reader knows once all of the records are in.
pub spec fn Catalog.outline(self) -> Outline { outline.last_of(@stages) }

pub spec fn Catalog.lists_every_file(self) -> Bool {
  @listings.size == @tracks.size
    and @tracks.size <= u32.max_value()
    and every listing in @listings { listing.records_end <= @records.size }
}

// Whether the records list every folder, and number every file by the end that its listing gives.
pub spec fn Catalog.is_readable(self) -> Bool {
  @lists_every_file()
    and outline.spells(@records, @stages)
    and (every listing in @outline().folders { listing is not none })
    and @by_number.size == @outline().tracks.size
    and (every number, index in @by_number {
      index < @listings.size
        and @listings[index].number == number
        and @tracks[index] == @outline().tracks[number]
    })
    and every index, listing in @listings {
      @by_number.get(listing.number) == index and is_numbered_by_end(@stages, listing)
    }
}

pub spec fn is_numbered_by_end(stages: [Stage], listing: Listing) -> Bool {
  any stage in stages {
    stage.end <= listing.records_end and listing.number < stage.outline.tracks.size
  }
}

// Whether the records have these files and folders, and no others.
pub spec fn Catalog.describes(self, files: [File], empty_folders: [Str]) -> Bool {
  are_tracks_of(@tracks, files)
    and has_paths(@outline(), @listings.map(listing => listing.number), files, empty_folders)
}

// The names in a path. As a spec type, it covers paths of any length.
pub spec data Route { names: List<List<u8>> }

pub spec fn has_paths(whole: Outline, numbers: [u32], files: [File], empty_folders: [Str]) -> Bool {
  numbers.size == files.size
    and (every index, file in files {
      whole.find(outline.names_in(file.path)) == :found(:file(numbers[index]))
    })
    and (every route: Route {
      (whole.find(route.names) is :found(_)) == is_given(route.names, files, empty_folders)
    })
    and every route: Route {
      if whole.find(route.names) is :found(:file(_)) {
        any file in files { route.names == file.path.parts('/') }
      }
    }
}

pub spec fn are_tracks_of(tracks: [Track], files: [File]) -> Bool {
  tracks.size == files.size and every index, file in files {
    track = tracks[index]
    track.size == file.size
      and track.first_needed == file.first_needed.micros()
      and track.rate == file.rate
  }
}

// Whether some names lead to the root, or along the path of a file or an empty folder.
pub spec fn is_given(names: [List<u8>], files: [File], empty_folders: [Str]) -> Bool {
  names.is_empty()
    or (any file in files { names.is_prefix_of(file.path.parts('/')) })
    or any path in empty_folders { names.is_prefix_of(path.parts('/')) }
}

pub spec fn Catalog.is_by_need(self) -> Bool { are_by_need(@tracks, @listings) }

// Whether no file waits for more of the records than one that's needed later.
pub spec fn are_by_need(tracks: [Track], listings: [Listing]) -> Bool {
  tracks.size == listings.size and every a, sooner in tracks {
    every b, later in tracks {
      if sooner.first_needed < later.first_needed {
        listings[a].records_end <= listings[b].records_end
      }
    }
  }
}

pub spec fn Catalog.has_only_directories(self) -> Bool { @stages.first()?.end == 0 }

// Whether this is the one record that's ahead of the directories.
pub spec fn Catalog.starts_with(self, record: [u8]) -> Bool {
  @stages.first() is some(stage) and outline.has_record(@records, 0, stage.end, record)
}

pub spec fn Catalog.is_moved_from(self, before: Catalog, distance: Int) -> Bool {
  @tracks == before.tracks
    and @outline() == before.outline()
    and @records.size == before.records.size + distance
    and @listings.size == before.listings.size
    and every index, listing in before.listings {
      @listings[index].number == listing.number
        and @listings[index].records_end == listing.records_end + distance
    }
}

// ## Steps on the way

// Whether a tree has all that it was given, and nothing else.
spec fn is_tree_of(tree: Tree, files: [File], empty_folders: [Str]) -> Bool {
  tree.files.size == files.size
    and (every index, file in files {
      not file.path.is_empty() and tree.files[index].path == file.path.parts('/')
    })
    and (every path in empty_folders {
      any folder in tree.folders { folder.position.path == path.parts('/') }
    })
    and every folder in tree.folders { is_given(folder.position.path, files, empty_folders) }
}

spec fn is_listed(writer: Writer, index: Int, listing: Listing) -> Bool {
  writer.numbers.files.order.get(listing.number) is some(found)
    and found == index
    and listing.records_end <= writer.records.size
    and is_numbered_by_end(writer.stages, listing)
}

proof fn finds_what_was_given(
  writer: Writer,
  files: [File],
  empty_folders: [Str],
  listings: [Listing],
) {
  require writer.is_finished() and is_tree_of(writer.tree, files, empty_folders)
  require listings.size == files.size
    and every index, listing in listings { is_listed(writer, index, listing) }
  claim has_paths(
    outline.last_of(writer.stages),
    listings.map(listing => listing.number),
    files,
    empty_folders,
  )

  prove every index, file in files {
    writer.find(outline.names_in(file.path)) == :found(:file(listings[index].number))
  } by {
    directory_writer.finds_file(writer, index)
  }

  prove every at, folder in writer.tree.folders {
    writer.find(folder.position.path) is :found(_)
  } by {
    directory_writer.finds_folder(writer, at)
  }

  prove every route: Route {
    if is_given(route.names, files, empty_folders) { writer.find(route.names) is :found(_) }
  } by {
    whole = outline.last_of(writer.stages)
    if files.first_where(file => route.names.is_prefix_of(file.path.parts('/'))) is some(file) {
      outline.refusal_is_kept(whole, file.path.parts('/'), route.names.size)
    }

    if empty_folders.first_where(path => route.names.is_prefix_of(path.parts('/'))) is some(path) {
      outline.refusal_is_kept(whole, path.parts('/'), route.names.size)
    }
  }

  prove every route: Route {
    if writer.find(route.names) is :found(node) {
      is_given(route.names, files, empty_folders)
        and (node is :folder(_) or any file in files { route.names == file.path.parts('/') })
    }
  } by {
    directory_writer.finds_nothing_else(writer, route.names)
  }
}
