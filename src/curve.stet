// The few demands that decide a volume's starting delay, whatever the speed. They're its first
// record, so a listener can calculate the delay long before the directories are all in.
//
// Plot each demand's bytes against its deadline. A download is a straight line, which has to stay
// on or above all of the points, and so can only touch a corner of their upper convex hull.

must not panic

import cursor
import leb128

import ./timing { Demand, Micros, Rate, ask_the_same, is_met }

// Returns the hull's corners. The demands have to be in the order of the volume's blocks.
internal fn corners(demands: [Demand]) -> List<Demand> {
  proved require is_rising(demands)
  claim ask_the_same(result, demands)
  claim result.is_empty() == demands.is_empty()
    and result.size <= demands.size
    and is_rising(result)

  var hull = List<Demand>()
  for done, demand in demands {
    // A corner is only dropped when the others ask for all that it does.
    invariant ask_the_same(hull, demands[..done])

    while is_last_covered(hull, demand) { _ = hull.pop() }
    hull.push(demand)
  }

  hull
}

pub spec fn is_rising(demands: [Demand]) -> Bool {
  every later, demand in demands {
    demand.bytes > 0 and every i in 0..later {
      demands[i].bytes < demand.bytes and demands[i].deadline <= demand.deadline
    }
  }
}

// Whether a download that meets `next` and the rest of the hull is sure to meet the hull's last.
fn is_last_covered(hull: [Demand], next: Demand) -> Bool {
  proved require is_rising(hull + [next])
  claim if result {
    hull.size > 0 and ask_the_same(hull[..hull.size - 1] + [next], hull + [next])
  }

  last = hull.last() else return false
  if last.deadline == next.deadline { return true }

  before = hull.get(hull.size - 2) else return false
  is_under = i128(last.bytes - before.bytes) * (next.deadline - before.deadline)
    <= i128(next.bytes - before.bytes) * (last.deadline - before.deadline)
  prove every speed: Rate {
    every delay: Micros {
      if is_under and is_met(before, speed, delay) and is_met(next, speed, delay) {
        is_met(last, speed, delay)
      }
    }
  } by {
    covers_middle(before, last, next, speed, delay)
  }

  is_under
}

// A line that's on or above two points is above any that's under the segment between them.
proof fn covers_middle(a: Demand, b: Demand, c: Demand, speed: Rate, delay: Micros) {
  require a.deadline <= b.deadline < c.deadline
  require (b.bytes - a.bytes) * (c.deadline - a.deadline)
    <= (c.bytes - a.bytes) * (b.deadline - a.deadline)
  require is_met(a, speed, delay) and is_met(c, speed, delay)
  claim is_met(b, speed, delay)

  (early, late) = (b.deadline - a.deadline, c.deadline - b.deadline)
  prove spare(b, speed, delay) * (early + late)
    >= spare(a, speed, delay) * late + spare(c, speed, delay) * early

  // Neither end is short of bytes, so the middle isn't.
  prove spare(b, speed, delay) >= 0
}

spec fn spare(demand: Demand, speed: Int, delay: Int) -> Int {
  (delay + demand.deadline) * speed - demand.bytes * 8 * 1_000_000
}

// Whether a record is these corners and then padding.
pub spec fn spells(record: [u8], demands: [Demand]) -> Bool {
  bytes = demands.flat_map(corner_bytes)
  demands.size > 0
    and (every demand in demands { demand.bytes > 0 })
    and record.starts_with(bytes)
    and (record.size == bytes.size or record[bytes.size] == 0)
}

pub spec fn corner_bytes(demand: Demand) -> List<u8> {
  leb128.encoding(demand.bytes) + leb128.encoding(demand.deadline)
}

// Each demand has to be for at least one byte, since a zero starts the padding.
pub fn encode(demands: [Demand]) -> List<u8> {
  claim result == demands.flat_map(corner_bytes)

  var record = List<u8>()
  for demand in demands {
    leb128.put(edit record, u64(demand.bytes))
    leb128.put(edit record, u64(demand.deadline))
  }

  record
}

// Returns none if the record breaks a rule of the format.
pub fn decode(record: [u8]) -> List<Demand>? {
  claim every written: List<Demand> {
    if spells(record, written) { result == written }
  }

  var input = cursor.new(record), demands = List<Demand>()
  while input.rest.first() is some(byte) and byte != 0 {
    invariant every written: List<Demand> {
      if spells(record, written) {
        demands.is_prefix_of(written) and record == demands.flat_map(corner_bytes) + input.rest
      }
    }

    prove every written: List<Demand> {
      if spells(record, written) {
        demands.size < written.size and input.rest.starts_with(corner_bytes(written[demands.size]))
      }
    } by {
      next_corner(record, written, demands, input.rest)
    }

    demands.push(try (read_corner(edit input) catch _ { return none }))
  }

  prove every written: List<Demand> {
    if spells(record, written) { demands.size == written.size }
  } by {
    next_corner(record, written, demands, input.rest)
  }

  // With no demands, every speed would seem to need no delay.
  if demands.is_empty() { none } else { demands }
}

fn read_corner(edit input: cursor.Cursor) -> Demand? fails cursor.Error {
  claim if succeeds { input.remaining() < old input.remaining() }
  claim every demand: Demand {
    if (old input.rest).starts_with(corner_bytes(demand)) {
      succeeds and result == demand and old input.rest == corner_bytes(demand) + input.rest
    }
  }

  bytes = input.varint_size()
  Demand { bytes, deadline: try Micros.of(try Int.of(input.varint())) }
}

// A corner never starts with a zero, so it can't be taken for padding.
proof fn next_corner(record: [u8], written: [Demand], done: [Demand], rest: [u8]) {
  require spells(record, written) and done.is_prefix_of(written)
  require record == done.flat_map(corner_bytes) + rest
  claim (done.size < written.size) == (rest.size > 0 and rest[0] != 0)
  claim if done.size < written.size { rest.starts_with(corner_bytes(written[done.size])) }

  if done.size < written.size {
    prove written == done + [written[done.size]] + written[done.size + 1..]
  } else {
    prove written == done
  }
}
