// The 14-bit packet counter, and how to compare two of them when it wraps.
//
// A *place* is a counter with its wraps put back: it goes on from 16383 to 16384, so places compare
// as ordinary numbers.

pub const range = 16384

// How many counters behind the newest one count as old. The other half of the range is newer.
pub const window = range / 2

pub type Counter = Int where 0 <= it < range

pub fn at(place: Int) -> Counter { place.floor_mod(range) }

// Returns how many packets `to` is ahead of `from`, which is negative if it's behind.
pub fn step(from: Counter, to: Counter) -> Int {
  claim -8192 <= result < 8192 and (from + result).floor_mod(16384) == to
  claim (result > 0) == (0 < (to - from).floor_mod(16384) < 8192)

  forward = (to - from).floor_mod(range)
  if forward < window { forward } else { forward - range }
}

// Returns the place that has this counter, and is ahead of `known` or in the window behind it.
pub fn place_near(known: Int, counter: Counter) -> Int {
  claim known - 8192 <= result < known + 8192 and result.floor_mod(16384) == counter

  known + step(at(known), counter)
}

// However often the counter has wrapped, a packet within half its range is put where it belongs.
// `Merger.place_of` can overrule this, and its own claims say when.
pub proof fn nearby_packets_are_placed_rightly(newest: Int, packet: Int) {
  require newest - 8192 <= packet < newest + 8192

  claim place_near(newest, at(packet)) == packet
}

test step {
  5, 5     => 0
  5, 6     => 1
  6, 5     => -1
  16383, 0 => 1
  0, 16383 => -1
  0, 8191  => 8191
  0, 8192  => -8192
  8192, 0  => -8192
}

test place_near {
  16383, 0     => 16384
  16384, 16383 => 16383
  0, 16383     => -1
  49151, 2     => 49154
}
