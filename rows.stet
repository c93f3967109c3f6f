// Compares a contest's 32 rivals side by side, in vectors.
//
// All of this is for narrow numbers (see scale.stet), which is why its arithmetic can't overflow.
// It's written with wrapping operators because the lanes that aren't in use may hold anything.

import arrays

import ./race { Side }
import ./results { Lane, lane_bits, width }

pub type Row = [Int; width]

// Comparing a bound with this row takes one instruction, and comparing it with a counter several.
const lanes: Row = arrays.filled_by(lane => lane)

pub inline fn is_between(lane: Lane, start: Int, end: Int) -> Bool {
  (lanes[lane] >= start) & (lanes[lane] < end)
}

pub data Rivals { values: Row, rates: Row }

// A rival's key is its value followed by its lane, in such a way that the leader has the highest.
pub inline fn key(side: Side, value: Int, lane: Int) -> Int {
  (if side == :max { value <<% lane_bits } else { ~value <<% lane_bits }) +% (width - 1 - lane)
}

pub fn lane_of_key(key: Int) -> Lane { ~key & (width - 1) }

pub fn value_of_key(side: Side, key: Int) -> Int {
  if side == :max { key >> lane_bits } else { ~(key >> lane_bits) }
}

pub inline fn Rivals.keys(self, side: Side) -> Row {
  var keys = [0; width]
  for lane in 0..width { keys[lane] = key(side, @values[lane], lanes[lane]) }
  keys
}

// Returns the lowest Int if there are no lanes from start to end.
pub inline fn highest(row: Row, start: Int, end: Int) -> Int {
  var so_far = Int.min_value()
  for lane in 0..width {
    so_far = max(so_far, if is_between(lane, start, end) { row[lane] } else { Int.min_value() })
  }

  so_far
}

// The highest of the first lanes for :max, and the lowest for :min.
pub inline fn best(side: Side, row: Row, count: Int) -> Int {
  flip = if side == :max { 0 } else { -1 }
  var flipped = [0; width]
  for lane in 0..width { flipped[lane] = row[lane] ^ flip }
  highest(flipped, 0, count) ^ flip
}

pub inline fn sum(row: Row, start: Int, end: Int) -> Int {
  var total = 0
  for lane in 0..width {
    total +%= if is_between(lane, start, end) { row[lane] } else { 0 }
  }

  total
}

// How far each rival's key is behind a leader's, and how much its value gains in a tick. A gap is
// 32 times the distance that the rival can gain without leading, plus less than 32. It's never 0,
// so a rival that doesn't gain counts as infinitely far behind.
pub type Chase<n> { gaps: [u64; n], gains: [u64; n] }

// Keeps the rival from each pair that has the lower gap / gain.
inline fn sooner_half<n>(chase: Chase<n + n>) -> Chase<n> {
  var gaps = [u64(0); n], gains = [u64(0); n]
  for k in 0..n {
    is_second = chase.gaps[k + n] *% chase.gains[k] < chase.gaps[k] *% chase.gains[k + n]
    gaps[k] = if is_second { chase.gaps[k + n] } else { chase.gaps[k] }
    gains[k] = if is_second { chase.gains[k + n] } else { chase.gains[k] }
  }

  Chase { gaps, gains }
}

// The rivals from `count` on count as never gaining.
pub inline fn Rivals.chase(
  self,
  side: Side,
  count: Int,
  leader_key: Int,
  leader_rate: Int,
) -> Chase<width> {
  keys = @keys(side)
  var gaps = [u64(0); width], gains = [u64(0); width]
  for lane in 0..width {
    gain = if side == :max { @rates[lane] -% leader_rate } else { leader_rate -% @rates[lane] }
    gaps[lane] = u64.wrap(if lanes[lane] < count { max(leader_key -% keys[lane], 1) } else { 1 })
    gains[lane] = u64.wrap(if lanes[lane] < count { max(gain, 0) } else { 0 })
  }

  Chase { gaps, gains }
}

// Whether one rival will lead after some ticks, which can't be more than a gap could be.
pub inline fn Chase.ends_within<n>(self, lane: Int, ticks: u64) -> Bool {
  require 0 <= lane < n

  @gaps[lane] >> lane_bits < @gains[lane] *% ticks
}

// The most ticks that can pass with no rival leading, or none if they never will.
pub inline fn lead_lasts(chase: Chase<width>) -> u64? {
  eight = sooner_half<8>(sooner_half<16>(chase))
  soonest = sooner_half<1>(sooner_half<2>(sooner_half<4>(eight)))
  if soonest.gains[0] == 0 { none } else { (soonest.gaps[0] >> lane_bits) / soonest.gains[0] }
}
