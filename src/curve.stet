// The few demands that decide a volume's starting delay, whatever the speed. They're its first
// record, so a listener can calculate the delay long before the directories are all in.
//
// Plot each demand's bytes against its deadline. A download is a straight line, which has to stay
// on or above all of the points, and so can only touch a corner of their upper convex hull.

must not panic

import cursor
import leb128

import ./timing { Demand, Micros }

// Returns the hull's corners. The demands have to be in the order of the volume's blocks.
pub fn corners(demands: [Demand]) -> List<Demand> {
  var hull = List<Demand>()
  for demand in demands {
    while is_last_covered(hull, demand) { _ = hull.pop() }
    hull.push(demand)
  }

  hull
}

// Whether a download that meets `next` and the rest of the hull is sure to meet the hull's last.
fn is_last_covered(hull: [Demand], next: Demand) -> Bool {
  last = hull.last() else return false
  if last.deadline == next.deadline { return true }

  before = hull.get(hull.size - 2) else return false
  i128(last.bytes - before.bytes) * (next.deadline - before.deadline)
    <= i128(next.bytes - before.bytes) * (last.deadline - before.deadline)
}

// Each demand has to be for at least one byte, since a zero starts the padding.
pub fn encode(demands: [Demand]) -> List<u8> {
  var record = List<u8>()
  for demand in demands {
    leb128.put(edit record, u64(demand.bytes))
    leb128.put(edit record, u64(demand.deadline))
  }

  record
}

// Returns none if the record breaks a rule of the format.
pub fn decode(record: [u8]) -> List<Demand>? {
  var input = cursor.new(record), demands = List<Demand>()
  while input.rest.first() is some(byte) and byte != 0 {
    bytes = input.varint_size() catch _ { return none }
    micros = input.varint() catch _ { return none }
    demands.push(Demand { bytes, deadline: try Micros.of(try Int.of(micros)) })
  }

  // With no demands, every speed would seem to need no delay.
  if demands.is_empty() { none } else { demands }
}
