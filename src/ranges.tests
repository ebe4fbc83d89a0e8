fn of_pairs(pairs: [(Size, Size)]) -> List<ByteRange> {
  pairs.map(((start, end)) => ByteRange { start, end })
}

expect join([]) == []
expect join(of_pairs([(7, 9), (0, 3), (3, 5), (1, 2)])) == of_pairs([(0, 5), (7, 9)])
expect join(of_pairs([(0, 3), (4, 4), (9, 2), (5, 6)])) == of_pairs([(0, 3), (5, 6)])
expect join(of_pairs([(0, 3), (5, 9), (12, 20)]), 7) == of_pairs([(0, 3), (5, 7)])

type Offset = Int where 0 <= it <= 24

test "joining keeps just the bytes that were given" (pairs: List<(Offset, Offset)>, limit: Offset) {
  given = pairs.map(((start, end)) => ByteRange { start, end })
  joined = join(given, limit)
  for i, range in joined {
    expect range.start < range.end and (i == 0 or joined[i - 1].end < range.start)
  }

  for at in 0..=25 {
    var end = at
    while end < limit and given.any(range => range.start <= end < range.end) { end += 1 }
    expect reach(joined, at) == end
  }
}
