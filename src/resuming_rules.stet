// What a listener has to download, and when each block of that is due.

part of volume

internal spec fn Volume.has_all_indexes(self) -> Bool { @next_index == @header.block_count }

// Whether a block is needed to play from `start` on, and isn't in.
internal spec fn Volume.wants(self, title: Title, block: Int, start: Int) -> Bool {
  title.needs(block, start) and not @is_in(block)
}

// Whether this is an index block that's all there is between two wanted blocks.
internal spec fn Volume.joins(self, title: Title, block: Int, start: Int) -> Bool {
  title.is_index(block) and @wants(title, block - 1, start) and @wants(title, block + 1, start)
}

internal spec fn Volume.lists(self, title: Title, block: Int, start: Int) -> Bool {
  @wants(title, block, start) or @joins(title, block, start)
}

// How many of the first `count` blocks are listed.
internal spec fn Volume.listed_among(self, title: Title, count: Int, start: Int) -> Int {
  if count <= 0 { return 0 }
  @listed_among(title, count - 1, start) + Int(@lists(title, count - 1, start))
}

// Whether a listed block has been sent after `micros`, if they're all sent in order.
internal spec fn Volume.is_sent(
  self,
  title: Title,
  block: Int,
  start: Int,
  speed: Int,
  micros: Int,
) -> Bool {
  @listed_among(title, block + 1, start) * @header.block_size * 8 * 1_000_000 <= micros * speed
}

// Whether each wanted block has been sent by the time that it's due.
internal spec fn Volume.is_on_time(self, title: Title, start: Int, speed: Int, delay: Int) -> Bool {
  every block in 0..title.layout.block_count() {
    if @wants(title, block, start) {
      @is_sent(title, block, start, speed, delay + title.due(block, start))
    }
  }
}

// Whether this is a block's role before any ranges are joined.
spec fn Volume.is_data_role(self, role: Role, title: Title, block: Int, start: Int) -> Bool {
  match role {
    :wanted(due) => @wants(title, block, start) and due == title.due(block, start)
    :unlisted => not @wants(title, block, start)
    :joining => false
  }
}

spec fn Volume.are_data_roles(self, roles: [Role], title: Title, start: Int) -> Bool {
  roles.size == title.layout.block_count()
    and every block, role in roles { @is_data_role(role, title, block, start) }
}

spec fn Volume.are_roles(self, roles: [Role], title: Title, start: Int) -> Bool {
  roles.size == title.layout.block_count() and every block, role in roles {
    if @joins(title, block, start) {
      role is :joining
    } else {
      @is_data_role(role, title, block, start)
    }
  }
}

// Whether these are the data roles, but for some joining blocks, which include any of `indexes`.
spec fn Volume.has_joined(
  self,
  roles: [Role],
  indexes: [IndexBlock],
  title: Title,
  start: Int,
) -> Bool {
  roles.size == title.layout.block_count()
    and (every block, role in roles {
      @is_data_role(role, title, block, start) or (@joins(title, block, start) and role is :joining)
    })
    and every index in indexes {
      if @joins(title, index.block, start) {
        index.block < roles.size and roles[index.block] is :joining
      }
    }
}

// Whether each of these places has been given its role.
spec fn Volume.has_roles_of(
  self,
  roles: [Role],
  places: [Place],
  title: Title,
  start: Int,
) -> Bool {
  every place in places {
    place.block < roles.size and @is_data_role(roles[place.block], title, place.block, start)
  }
}

spec fn Volume.has_no_wrong_role(self, roles: [Role], title: Title, start: Int) -> Bool {
  every block, role in roles {
    role is :unlisted or @is_data_role(role, title, block, start)
  }
}

// How many of the first `count` blocks are sent, going by their roles.
spec fn sent_among(roles: [Role], count: Int) -> Int {
  if count <= 0 { return 0 }
  sent_among(roles, count - 1) + Int(count <= roles.size and roles[count - 1] is not :unlisted)
}

// Whether each of the first `count` roles that has a deadline meets it. This goes by the roles
// alone, and `roles_give_delay` ties it to a title.
spec fn meets_deadlines(
  roles: [Role],
  count: Int,
  block_size: Int,
  speed: Int,
  delay: Int,
) -> Bool {
  every block, role in roles {
    if block < count and role is :wanted(due) {
      sent_among(roles, block + 1) * block_size * 8 * 1_000_000 <= (delay + due) * speed
    }
  }
}

// A file's map gives each of its blocks the need and the deadline that the layout does.
proof fn place_is_timed(volume: Volume, number: Int, n: Int, start: Int) {
  require 0 <= number < volume.tree.files.size and 0 <= n < volume.tree.files[number].places.size

  spec track = volume.tree.files[number].track
  spec block = volume.tree.files[number].places[n].block
  spec block_size = volume.header.block_size
  claim every title: Title {
    if volume.follows(title) {
      title.needs(block, start) == track.needs(n, block_size, start)
        and title.layout.packing.deadlines.get(block) == track.played_at(n * block_size)
    }
  } by {
    maps_file(volume, title, number)
  }
}

proof fn maps_file(volume: Volume, title: Title, number: Int) {
  require volume.follows(title) and 0 <= number < volume.tree.files.size
  claim title.layout.catalog.by_number.get(number) is some(file)
    and volume.is_mapping_of(volume.tree.files[number], title, file)

  size = title.layout.packing.records_before(volume.indexes.size)
  titles.lists_enough(title, size, volume.progress.records)
}

// Once all the indexes are read, each needed block is in some file's map.
proof fn needed_block_is_mapped(volume: Volume, title: Title, block: Int, start: Int) {
  require volume.follows(title) and volume.has_all_indexes() and title.needs(block, start)
  claim any mapped in volume.tree.files {
    any place in mapped.places { place.block == block }
  }

  file = title.layout.packing.owners[block]
  (number, n) = (title.layout.catalog.listings[file].number, title.blocks_of(file, block))
  packing.counts_rise(title.layout.packing.owners, block, volume.next_index, file)
  prove number < volume.tree.files.size and n < volume.tree.files[number].places.size

  maps_file(volume, title, number)
  titles.finds_owner(title, file, block)
  titles.finds_owner(title, file, volume.tree.files[number].places[n].block)
  prove volume.tree.files[number].places[n].block == block
}

// Once all the indexes are read, the volume knows where each is, and no listener needs one.
proof fn indexes_are_known(volume: Volume) {
  require volume.has_all_indexes()
  claim every title: Title {
    if volume.follows(title) {
      (every index in volume.indexes {
        title.is_index(index.block) and every start: Int { not title.needs(index.block, start) }
      })
        and every segment in title.layout.packing.segments {
          any index in volume.indexes { index.block == segment.block }
        }
    }
  }
}

proof fn roles_give_delay(volume: Volume, roles: [Role], title: Title, start: Int) {
  require volume.are_roles(roles, title, start)
  claim every speed: Rate {
    every delay: Micros {
      meets_deadlines(roles, roles.size, volume.header.block_size, speed, delay)
        == volume.is_on_time(title, start, speed, delay)
    }
  }

  prove every block in 0..roles.size {
    sent_among(roles, block + 1) == volume.listed_among(title, block + 1, start)
  }
}
