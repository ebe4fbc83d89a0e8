// When a byte is needed, and how long a listener has to wait so that none is late.
//
// All of the arithmetic is on whole numbers, so a delay is exact, and is the same on every machine.

must not panic

import ./blocks { BlockSize }

// How fast a file plays or a volume downloads, in bits per second.
pub type Rate = Int where it >= 1

// The longest Duration, which is about 36,000 years. It's the deadline of what nobody needs.
pub const end_of_time = 1 << 60

// A time in microseconds. Deadlines count from the start of playing.
pub type Micros = Int where 0 <= it <= end_of_time

// The first `bytes` of the volume have to be in by `deadline`.
pub data Demand { bytes: Size, deadline: Micros }

// The microseconds that one byte takes, at one bit per second.
const micros_per_byte = 8_000_000

// No volume is as large as this, since it has under 2^32 blocks of at most 2^16 bytes.
pub const max_file_size = 1 << 48

pub type FileSize = Int where 0 <= it <= max_file_size

// A file, as far as timing goes. One with no rate is needed all at once.
pub data Track { size: FileSize, first_needed: Micros, rate: Rate? }

// The microsecond in which the byte at `offset` is played. Claims about deadlines go by this.
pub spec fn Track.played_at(self, offset: Int) -> Int {
  @first_needed + if @rate is some(rate) { offset * 8 * 1_000_000 / rate } else { 0 }
}

pub proof fn plays_in_order(track: Track, offset: Int, later: Int) {
  claim if 0 <= offset <= later { track.played_at(offset) <= track.played_at(later) }
}

// Returns when the byte at `offset` is needed, or none if that's not before the end of time.
pub fn Track.deadline(self, offset: Size) -> Micros? {
  claim if result is some(time) { time == @played_at(offset) }
  claim (result is none) == (@played_at(offset) >= end_of_time)

  if @rate is some(rate) { return playing_time(@first_needed, rate, offset) }
  if @first_needed < end_of_time { @first_needed } else { none }
}

// Whether a listener who starts at `position` needs the file's block `n`.
pub spec fn Track.needs(self, n: Int, block_size: Int, position: Int) -> Bool {
  if n * block_size >= @size { return false }

  rate = @rate else return @first_needed >= position or @first_needed == 0
  playing_byte = max(position - @first_needed, 0) * rate / (8 * 1_000_000)
  playing_byte < @size and (n == 0 or playing_byte < (n + 1) * block_size)
}

// Returns how long after playing starts at `position` the file's block `n` is due, or none if it
// isn't needed. Only a forged file plays past the end of time, and that part is due then.
pub fn Track.due(self, n: Size, block_size: BlockSize, position: Micros) -> Micros? {
  claim (result is not none) == @needs(n, block_size, position)
  claim if result is some(due) {
    due == max(min(@played_at(n * block_size), end_of_time) - position, 0)
  }

  if i128(n) * block_size >= @size { return none }

  // A decoder starts at the first block, so that's needed until the whole file has been played.
  start = n * block_size
  end = if n == 0 { @size } else { min(start + block_size, @size) }
  if @is_done_with(end, position) { return none }
  max((@deadline(start) else end_of_time) - position, 0)
}

// Whether a listener at `position` has no more use for the bytes before `end`. The last of them may
// finish within a microsecond, so nothing is rounded. A cover is always of use.
fn Track.is_done_with(self, end: FileSize, position: Micros) -> Bool {
  rate = @rate else return 0 < @first_needed < position
  i128(position - @first_needed) * rate >= i128(end) * micros_per_byte
}

// Returns when the byte at `offset` is played, or none if that's not before the end of time. It
// rounds down, since a deadline may be early but never late.
fn playing_time(start: Micros, rate: Rate, offset: Size) -> Micros? {
  claim (result is none) == (offset * 8 * 1_000_000 >= (end_of_time - start) * rate)
  claim if result is some(time) {
    (time - start) * rate <= offset * 8 * 1_000_000 < (time + 1 - start) * rate
  }

  time = start + i128(offset) * micros_per_byte / rate
  if time < end_of_time { Int(time) } else { none }
}

// Whether a download meets a demand, if playing starts `delay` microseconds after it does.
pub spec fn is_met(demand: Demand, speed: Int, delay: Int) -> Bool {
  demand.bytes * 8 * 1_000_000 <= (delay + demand.deadline) * speed
}

pub spec fn are_met(demands: [Demand], speed: Int, delay: Int) -> Bool {
  every demand in demands { is_met(demand, speed, delay) }
}

// Whether the downloads that meet one list are just those that meet the other.
pub spec fn ask_the_same(a: [Demand], b: [Demand]) -> Bool {
  every speed: Rate {
    every delay: Micros { are_met(a, speed, delay) == are_met(b, speed, delay) }
  }
}

// Returns the shortest delay that meets every demand, or none if no Duration is long enough.
pub fn shortest_delay(demands: [Demand], speed: Rate) -> Micros? {
  claim if result is some(delay) { demands.all(demand => is_met(demand, speed, delay)) }
  claim if result is some(delay) and delay > 0 {
    demands.any(demand => not is_met(demand, speed, delay - 1))
  }

  claim if result is none {
    demands.any(demand => not is_met(demand, speed, end_of_time))
  }

  // Times are multiplied by the speed here, so that there's only one division, at the end.
  var worst = i128(0)
  for demand in demands { worst = max(worst, scaled_lateness(demand, speed)) }

  delay = (worst + speed - 1) / speed
  if delay <= end_of_time { Int(delay) } else { none }
}

pub proof fn same_delay(a: [Demand], b: [Demand], speed: Rate) {
  require ask_the_same(a, b)
  claim shortest_delay(a, speed) == shortest_delay(b, speed)
}

// How late a demand would be with no delay, in microseconds, times the speed.
fn scaled_lateness(demand: Demand, speed: Rate) -> i128 {
  i128(demand.bytes) * micros_per_byte - i128(demand.deadline) * speed
}
