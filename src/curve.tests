import ./timing { Rate }

fn demands_of(points: [(Size, Micros)]) -> List<Demand> {
  points.map(((bytes, deadline)) => Demand { bytes, deadline })
}

test "steady playing has two corners, and each slowing down adds one" {
  expect corners(demands_of([(1, 0), (2, 0), (3, 10), (4, 20), (5, 30)]))
    == demands_of([(2, 0), (5, 30)])

  expect corners(demands_of([(1, 0), (2, 10), (3, 20), (4, 50), (5, 80)]))
    == demands_of([(1, 0), (3, 20), (5, 80)])
}

test "a burst hides the corners before it" {
  expect corners(demands_of([(1, 0), (2, 10), (3, 50), (90, 60)])) == demands_of([(1, 0), (90, 60)])
}

test "the corners give the same delay as all of the demands" (gaps: List<u8>, speed: u16) {
  var demands = List<Demand>(), deadline = 0
  for block, gap in gaps {
    deadline += Int(gap) * 10_000
    demands.push(Demand { bytes: (block + 1) * 64, deadline })
  }

  rate: Rate = Int(speed) + 1
  expect timing.shortest_delay(corners(demands), rate) == timing.shortest_delay(demands, rate)
}

test "a record, worked by hand" {
  demands = demands_of([(64, 0), (128, 5)])
  expect encode(demands) == [64, 0, 0x80, 1, 5]
  expect decode([64, 0, 0x80, 1, 5]) == demands
  expect decode([64, 0, 0x80, 1, 5, 0, 0]) == demands
}

test "the end of time reads back, and nothing later does" {
  demands = demands_of([(64, timing.end_of_time)])
  var record = encode(demands)
  expect decode(record) == demands

  record[1] += 1
  expect decode(record) is none
}

test "a record that's empty or cut short is refused" {
  expect decode([]) is none and decode([0, 0]) is none and decode([64]) is none
}
