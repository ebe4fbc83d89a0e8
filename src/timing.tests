test playing_time {
  0, 64_000, 0                  => 0
  0, 64_000, 8_000              => 1_000_000
  5_000_000, 64_000, 4_096      => 5_512_000
  0, 3, 1                       => 2_666_666
  0, Int.max_value(), 1 << 40   => 0
  end_of_time - 8_000_000, 1, 1 => none
  0, 1, 1 << 56                 => none
}

expect playing_time(end_of_time - 8_000_001, 1, 1) == end_of_time - 1

test "the delay is set by the demand that would be latest" {
  // At 8,000 bits a second these arrive after 1, 5 and 6 seconds.
  demands = [
    Demand { bytes: 1_000, deadline: 0 },
    Demand { bytes: 5_000, deadline: 2_000_000 },
    Demand { bytes: 6_000, deadline: 9_000_000 },
  ]

  expect shortest_delay(demands, 8_000) == 3_000_000
  expect shortest_delay(demands, 80_000) == 100_000
}

test "a delay is rounded up, and is never negative" {
  expect shortest_delay([Demand { bytes: 1, deadline: 0 }], 3) == 2_666_667
  expect shortest_delay([Demand { bytes: 1, deadline: 0 }], Int.max_value()) == 1
  expect shortest_delay([Demand { bytes: 1, deadline: end_of_time }], Int.max_value()) == 0
  expect shortest_delay([], 1) == 0
}

test "there's no delay if no Duration is long enough" {
  expect shortest_delay([Demand { bytes: 1 << 48, deadline: 0 }], 1) is none
}
