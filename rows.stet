// Compares a contest's 32 rivals side by side, in vectors.
//
// Keys, chases and sums are only for narrow numbers (see scale.stet), and so they can't overflow in
// the lanes that are in use. They're written with wrapping operators because the other lanes may
// hold anything.

import masks

import ./race { Side }
import ./results { Lane, lane_bits, longest_wait, width }

pub type Row = [Int; width]

// Comparing a bound with this row takes one instruction, and comparing it with a counter several.
const lanes: Row = row_of(lane => lane)

fn row_of(item: fn(Lane) -> Int) -> Row {
  var row = [0; width]
  for lane in 0..width { row[lane] = item(lane) }
  row
}

pub inline fn is_between(lane: Lane, start: Int, end: Int) -> Bool {
  (lanes[lane] >= start) & (lanes[lane] < end)
}

// Visits the lanes whose bits are set, in order.
pub inline fn each_lane(bits: u64, visit: fn(Lane)) {
  var left = bits
  while left != 0 {
    visit(masks.first_set_bit(left))
    left = masks.clear_first_set_bit(left)
  }
}

pub inline fn sum(row: Row, start: Int, end: Int) -> Int {
  var total = 0
  for lane in 0..width {
    total +%= if is_between(lane, start, end) { row[lane] } else { 0 }
  }

  total
}

pub inline fn highest(row: Row, start: Int, end: Int) -> Int {
  var so_far = Int.min_value()
  for lane in 0..width {
    so_far = max(so_far, if is_between(lane, start, end) { row[lane] } else { Int.min_value() })
  }

  so_far
}

// The highest of the first lanes for :max, and the lowest for :min.
pub inline fn best(side: Side, row: Row, count: Int) -> Int {
  flip = if side == :max { 0 } else { -1 }
  var flipped = [0; width]
  for lane in 0..width { flipped[lane] = row[lane] ^ flip }
  highest(flipped, 0, count) ^ flip
}

// A rival's key is its value followed by its lane, in such a way that the leader has the highest.
// The last bit is 0, which leaves room to keep a gap above 0.
pub const key_bits = lane_bits + 1

pub inline fn key(side: Side, value: Int, lane: Int) -> Int {
  tie_breaker = 2 * (width - 1 - lane)
  match side {
    :max => tie_breaker +% (value <<% key_bits)
    :min => tie_breaker -% (value <<% key_bits)
  }
}

pub fn lane_of_key(its_key: Int) -> Lane { (~its_key >> 1) & (width - 1) }

pub fn value_of_key(side: Side, its_key: Int) -> Int {
  if side == :max { its_key >> key_bits } else { -(its_key >> key_bits) }
}

pub data Rivals { values: Row, rates: Row }

pub inline fn Rivals.keys(self, side: Side) -> Row {
  var keys = [0; width]
  for lane in 0..width { keys[lane] = key(side, @values[lane], lanes[lane]) }
  keys
}

// How far each rival's key is behind a leader's, and how much its value gains in a tick. A gap is
// above 0. Without its low `key_bits`, it's the most that the rival can gain without leading.
pub type Chase<n> { gaps: [Int; n], gains: [Int; n] }

// The rivals from `count` on never gain.
pub inline fn Rivals.chase(
  self,
  side: Side,
  count: Int,
  leader_key: Int,
  leader_rate: Int,
) -> Chase<width> {
  keys = @keys(side)
  var gaps = [0; width], gains = [0; width]
  for lane in 0..width {
    gain = if side == :max { @rates[lane] -% leader_rate } else { leader_rate -% @rates[lane] }
    gaps[lane] = if lanes[lane] < count { (leader_key | 1) -% keys[lane] } else { 1 }
    gains[lane] = if lanes[lane] < count { gain } else { 0 }
  }

  Chase { gaps, gains }
}

// Whether one rival will lead after some ticks, which can't be more than a gap could be.
pub inline fn Chase.ends_within<n>(self, lane: Int, ticks: Int) -> Bool {
  require 0 <= lane < n

  @gaps[lane] >> key_bits < @gains[lane] *% ticks
}

// Keeps the rival from each pair of lanes that has the higher gain / gap, and so leads no later.
pub inline fn Chase.or_sooner<n>(self, other: Chase<n>) -> Chase<n> {
  var gaps = [0; n], gains = [0; n]
  for k in 0..n {
    is_other = other.gains[k] *% @gaps[k] > @gains[k] *% other.gaps[k]
    gaps[k] = if is_other { other.gaps[k] } else { @gaps[k] }
    gains[k] = if is_other { other.gains[k] } else { @gains[k] }
  }

  Chase { gaps, gains }
}

inline fn sooner_half<n>(chase: Chase<n + n>) -> Chase<n> {
  var gaps = [0; n], gains = [0; n], other_gaps = [0; n], other_gains = [0; n]
  for k in 0..n {
    (gaps[k], gains[k]) = (chase.gaps[k], chase.gains[k])
    (other_gaps[k], other_gains[k]) = (chase.gaps[k + n], chase.gains[k + n])
  }

  Chase { gaps, gains }.or_sooner(Chase { gaps: other_gaps, gains: other_gains })
}

// When a leader will first be beaten, and by whom.
pub data Challenge {
  // The most ticks that can pass before then, or the longest wait if it never will.
  lead_lasts: u64 = longest_wait,
  // How many lanes after the leader's the challenger's is, modulo 32, or 0 if there's none.
  distance: Lane = 0,
  is_coming: Bool = false,
}

pub inline fn first_challenge(chase: Chase<width>) -> Challenge {
  eight = sooner_half<8>(sooner_half<16>(chase))
  soonest = sooner_half<1>(sooner_half<2>(sooner_half<4>(eight)))
  (gap, gain) = (soonest.gaps[0], soonest.gains[0])

  // Whether any rival gains is hard to predict, and slow to find out, so this doesn't branch.
  is_coming = gain > 0
  Challenge {
    lead_lasts: (u64(gap >> key_bits) / u64(max(gain, 1))) | (u64(not is_coming) * longest_wait),
    distance: ((gap >> 1) & (width - 1)) * Int(is_coming),
    is_coming,
  }
}
