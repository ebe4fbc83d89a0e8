// Sets of bytes, as lists of ranges.

must not panic

// The bytes from `start` up to `end`, which isn't included.
pub data ByteRange { start: Size, end: Size }

pub spec fn covers(ranges: [ByteRange], at: Int) -> Bool {
  any range in ranges { range.start <= at < range.end }
}

pub spec fn covers_all(ranges: [ByteRange], start: Int, end: Int) -> Bool {
  every at in start..end { covers(ranges, at) }
}

// Whether a single range has all of the bytes from `start` up to `end`.
pub spec fn spans(ranges: [ByteRange], start: Int, end: Int) -> Bool {
  any range in ranges { range.start <= start and end <= range.end }
}

// Whether the ranges rise, with a gap between any two.
pub spec fn are_apart(ranges: [ByteRange]) -> Bool {
  every later, range in ranges {
    range.start <= range.end and every i in 0..later { ranges[i].end < range.start }
  }
}

// The same, and none is empty. A set of bytes has only one such list.
pub spec fn are_joined(ranges: [ByteRange]) -> Bool {
  are_apart(ranges) and every range in ranges { range.start < range.end }
}

pub proof fn no_gap_is_covered(ranges: [ByteRange], start: Int, end: Int) {
  require are_apart(ranges) and start < end
  claim spans(ranges, start, end) == covers_all(ranges, start, end)

  prove every range in ranges { not covers(ranges, range.end) }
}

// The one range of a download that has no gaps.
pub fn of_prefix(size: Size) -> [ByteRange; 1] { [ByteRange { start: 0, end: size }] }

// Whether a byte is missing before some range. One range is enough for that, unless it starts at 0.
pub fn has_gap(ranges: [ByteRange]) -> Bool {
  proved require are_apart(ranges)
  claim result == any range in ranges { not covers_all(ranges, 0, range.start) }

  last = ranges.last() else return false
  last.start > 0
}

// Returns the bytes before `limit` that are in any of the ranges.
pub fn join(ranges: [ByteRange], limit: Size = Size.largest()) -> List<ByteRange> {
  claim are_joined(result) and every range in result { range.end <= limit }
  claim every at: Size { covers(result, at) == (at < limit and covers(ranges, at)) }

  var sorted = copy ranges, joined = List<ByteRange>()
  sorted.sort_by_int(range => range.start)
  for done, range in sorted {
    // What's left starts no sooner than what's joined, so it can only touch the last of that.
    invariant every each in joined {
      every later in sorted[done..] { each.start <= later.start }
    }

    invariant every at: Size {
      covers(joined, at) == (at < limit and covers(sorted[..done], at))
    }

    add(edit joined, ByteRange { start: range.start, end: min(range.end, limit) })
  }

  joined
}

// Adds a range that starts no sooner than the others do.
pub fn add(edit joined: List<ByteRange>, range: ByteRange) {
  proved require are_joined(joined) and every each in joined { each.start <= range.start }
  claim are_joined(joined) and every each in joined { each.start <= range.start }
  claim every at: Size {
    covers(joined, at) == (covers(old joined, at) or range.start <= at < range.end)
  }

  if range.start >= range.end { return }

  if edit joined.last() is some(last) and range.start <= last.end {
    last.end = max(last.end, range.end)
  } else {
    joined.push(range)
  }
}

// Returns where the range that has the byte `at` ends, or `at` if that byte is in a gap.
pub fn reach(ranges: [ByteRange], at: Size) -> Size {
  proved require are_apart(ranges)
  claim result >= at
  claim every end: Int {
    if end > at { spans(ranges, at, end) == (end <= result) }
  }

  range = ranges.get(ranges.partition_point(each => each.start <= at) - 1) else return at
  max(range.end, at)
}
