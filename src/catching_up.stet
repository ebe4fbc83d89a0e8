// Brings a Volume up to date with a download. It checks what it has read, and then reads on.

part of volume

// Takes in what has arrived since the last call. `prefix` is all that has arrived so far.
//
// If it's now of another title, this fails with `replaced`, and leaves the volume as it was.
pub fn Volume.catch_up(edit self, prefix: [u8]) fails ReadError {
  claim never panics
  claim terminates
  claim if succeeds { @has_just(prefix.size) }
  claim every title: Title {
    if (old self).follows(title) and title.bytes.starts_with(prefix) {
      succeeds and @follows(title)
    }
  }

  // A download is only called replaced if it's sound enough to mount, and nothing is lost by that.
  claim if fails :replaced { mount(prefix) succeeds and identical(self, old self) }

  // One that has another header is never taken in.
  claim if succeeds and prefix.size >= 20 { blocks.spells_header(prefix[..20], @header) }

  held = ranges.of_prefix(prefix.size)
  @check_download(prefix, held, @indexes_to_recheck_in_prefix(held))
  @take_in(prefix, held)
}

// The same, for a download that has gaps. `held` is all that's held now, and not just what's new,
// so what it leaves out is no longer in. Index blocks that have been read stay known.
//
// One that's held is checked again if it or a block beside it is newly held. If it's damaged, this
// fails and leaves the volume as it was.
pub fn Volume.catch_up_ranges(edit self, download: [u8], held: [ByteRange]) fails ReadError {
  claim never panics
  claim terminates
  claim if succeeds { @has_ranges(held, download.size) }
  claim @next_index >= old @next_index
  claim every title: Title {
    if (old self).follows(title) and title.is_held(download, held) { succeeds and @follows(title) }
  }

  claim if fails :replaced {
    mount_ranges(download, held) succeeds and identical(self, old self)
  }

  claim if succeeds and download.size >= 20 and ranges.covers_all(held, 0, 20) {
    blocks.spells_header(download[..20], @header)
  }

  joined = ranges.join(held, download.size)
  proof ranges.no_gap_is_covered(joined, 0, 20)
  @check_download(download, joined, @indexes_to_recheck(joined))
  @take_in(download, joined)
}

// The same, for a prefix of `size` bytes that's kept elsewhere. It fetches the header, one index
// block that it has read, and the new ones. If those first two have changed, it fetches them all.
// If the download has had a gap, it also fetches those that `catch_up_ranges` would check again.
//
// If it fails at a new block, all that's before that block stays readable. A smaller size than last
// time is allowed, for a download that was cut back to mend some damage.
pub fn Volume.catch_up_with<E>(edit self, size: Size, fetch: fn(Size, edit [u8]) fails E)
    fails E | ReadError {
  claim if succeeds { @bytes_in() == min(size - size % @block_size(), @size()) }
  claim if succeeds { @has_just(size) }
  claim every title: Title {
    every prefix: List<u8> {
      if (old self).follows(title)
          and prefix.size == size
          and title.bytes.starts_with(prefix)
          and is_fetched_from(prefix) {
        succeeds and @follows(title)
      }
    }
  }

  held = ranges.of_prefix(size)
  @check_download_with(held, @indexes_to_recheck_in_prefix(held), fetch)
  @take_in_with(held, fetch)
}

// The same, for a download that has gaps. `fetch` is never asked for a byte in one.
pub fn Volume.catch_up_ranges_with<E>(
  edit self,
  held: [ByteRange],
  fetch: fn(Size, edit [u8]) fails E,
) fails E | ReadError {
  claim if succeeds { @has_ranges(held, Size.largest()) }
  claim @next_index >= old @next_index
  claim every title: Title {
    every download: List<u8> {
      if (old self).follows(title) and title.is_held(download, held) and is_fetched_from(download) {
        succeeds and @follows(title)
      }
    }
  }

  joined = ranges.join(held)
  @check_download_with(joined, @indexes_to_recheck(joined), fetch)
  @take_in_with(joined, fetch)
}

// Reads the new index blocks that are held, and takes it on trust that the rest are this volume's.
//
// `take_in_with` has the same loop, since the invariant of each speaks of its own kind of download.
// And it's because mounting and comparing both call this one that a download which is called
// `replaced` can be proved to mount.
fn Volume.take_in(edit self, download: [u8], held: [ByteRange]) fails ReadError {
  proved require are_apart(held) and every range in held { range.end <= download.size }
  claim never fails :replaced
  claim if succeeds { @is_up_to(held) }
  claim @next_index >= old @next_index
  claim every title: Title {
    if (old self).follows(title) and title.is_held(download, held) { succeeds and @follows(title) }
  }

  @record_held(held)
  while @next_index_in(held) is some(block) {
    invariant every title: Title {
      if (old self).follows(title) and title.is_held(download, held) { @follows(title) }
    }

    if @fault == :broken_rule { fail :malformed(@offset_of(block)) }
    @read_next_index(@borrow_block(download, held, block).bytes())
  }
}

// The same, for a download that's kept elsewhere.
fn Volume.take_in_with<E>(edit self, held: [ByteRange], fetch: fn(Size, edit [u8]) fails E)
    fails E | ReadError {
  proved require are_apart(held)
  claim if succeeds { @is_up_to(held) }
  claim @next_index >= old @next_index
  claim every title: Title {
    every download: List<u8> {
      if (old self).follows(title) and title.is_held(download, held) and is_fetched_from(download) {
        succeeds and @follows(title)
      }
    }
  }

  @record_held(held)
  while @next_index_in(held) is some(block) {
    invariant every title: Title {
      every download: List<u8> {
        if (old self).follows(title)
            and title.is_held(download, held)
            and is_fetched_from(download) {
          @follows(title)
        }
      }
    }

    if @fault == :broken_rule { fail ReadError.malformed(@offset_of(block)) }
    @read_next_index(@fetch_block(held, block, fetch).bytes())
  }
}

// Records what's held now, and remembers if that has a gap. This reuses the list, so that catching
// up with a prefix needn't allocate.
fn Volume.record_held(edit self, held: [ByteRange]) {
  proved require are_apart(held)
  claim @has_had_gap == (old @has_had_gap or ranges.has_gap(held))

  @held.clear()
  @held.extend(held)
  if ranges.has_gap(held) { @has_had_gap = true }
}
