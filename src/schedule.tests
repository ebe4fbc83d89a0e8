fn needs_of(tracks: [Track], block_size: Size) -> List<(Int, Int, Int)> {
  var schedule = Schedule(tracks, block_size), needs = List<(Int, Int, Int)>()
  while schedule.next() is some(need) { needs.push((need.deadline, need.file, need.offset)) }
  needs
}

test "files that play together are interleaved by their rates" {
  // A block of 100 bytes lasts 1 second in the first file, and 2 seconds in the second.
  tracks = [
    Track { size: 400, first_needed: 0, rate: 800 },
    Track { size: 101, first_needed: 500_000, rate: 400 },
  ]

  expect needs_of(tracks, 100) == [
    (0, 0, 0),
    (500_000, 1, 0),
    (1_000_000, 0, 100),
    (2_000_000, 0, 200),
    (2_500_000, 1, 100),
    (3_000_000, 0, 300),
  ]
}

test "a file with no rate is needed all at once, and an empty one is needed once" {
  tracks = [
    Track { size: 0, first_needed: 7, rate: 800 },
    Track { size: 200, first_needed: 7, rate: none },
  ]

  expect needs_of(tracks, 100) == [(7, 0, 0), (7, 1, 0), (7, 1, 100)]
}

// Few starts and rates are possible, so that ties are common.
type Choice = Int where 0 <= it <= 3

test "the order is that of sorting every block" (files: List<(u8, Choice, Choice)>) {
  var tracks = List<Track>(), expected = List<(Int, Int, Int)>()
  for file, (size, start, pace) in files {
    first_needed = start * 1_000_000
    tracks.push(Track { size, first_needed, rate: if pace > 0 { 80 * pace } else { none } })
    for offset in 0..max(Int(size), 1) by 10 {
      played = if pace > 0 { offset * 1_000_000 / (10 * pace) } else { 0 }
      expected.push((first_needed + played, file, offset))
    }
  }

  expect needs_of(tracks, 10) == expected.sorted()
}
