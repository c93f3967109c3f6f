// Compares a contest's 32 rivals side by side, in vectors.
//
// Keys, chases and sums are only for narrow numbers (see scale.stet), and so they can't overflow in
// the lanes that are in use. They're written with wrapping operators because the other lanes may
// hold anything.

import masks

import ./entry { fits }
import ./race { Contender, Side }
import ./results { Lane, lane_bits, longest_wait, width }
import ./scale { Scale }

pub type Row = [Int; width]

// Comparing a bound with this row takes one instruction, and comparing it with a counter several.
const lanes: Row = row_of(lane => lane)

fn row_of(item: fn(Lane) -> Int) -> Row {
  var row = [0; width]
  for lane in 0..width { row[lane] = item(lane) }
  row
}

pub inline fn is_between(lane: Lane, start: Int, end: Int) -> Bool {
  claim result == (start <= lane < end)

  (lanes[lane] >= start) & (lanes[lane] < end)
}

// Some lanes, as a bit for each.
pub type LaneSet { pub readonly bits: u64 }

pub fn LaneSet.empty() -> LaneSet {
  claim every lane: Int { not result.has(lane) }

  LaneSet { bits: 0 }
}

pub inline fn LaneSet.add(edit self, lane: Lane) {
  claim every other: Int { @has(other) == ((old self).has(other) or other == lane) }

  @bits |= u64(1) << lane
}

// The lanes that pass a test.
pub inline fn LaneSet.of(is_in: fn(Lane) -> Bool) -> LaneSet {
  claim every lane: Int { result.has(lane) == (0 <= lane < width and is_in(lane)) }

  LaneSet { bits: masks.bitmask_x32(lane => is_in(lane)) }
}

pub inline fn LaneSet.between(self, start: Int, end: Int) -> LaneSet {
  proved require 0 <= start <= end <= width
  claim every lane: Int { result.has(lane) == (start <= lane < end and @has(lane)) }

  range = (u64(1) << end) - (u64(1) << start)
  LaneSet { bits: @bits & range }
}

pub fn LaneSet.is_empty(self) -> Bool {
  claim if result {
    every lane: Int { not @has(lane) }
  }

  @bits == 0
}

// Removes the first lane, and returns it.
pub inline fn LaneSet.take_first(edit self) -> Lane? {
  proved require every lane: Int {
    if @has(lane) { lane < width }
  }

  claim if result is some(lane) {
    (every other: Int {
      if @has(other) { other > lane }
    })
      and (old self).has(lane)
      and @is_without(old self, lane)
      and @bits < old @bits
  } else {
    self == old self and every lane: Int { not @has(lane) }
  }

  if @bits == 0 { return none }

  lane = masks.first_set_bit(@bits)
  prove @has(lane)
  @bits = masks.clear_first_set_bit(@bits)
  lane
}

pub inline fn sum(row: Row, start: Int, end: Int) -> Int {
  proved require 0 <= start <= end <= width
  claim if fits(row[start..end].sum()) { result == row[start..end].sum() }

  var total = 0
  for lane in 0..width {
    invariant (total - row[start..lane.clamp(start, end)].sum()) % (1 << 64) == 0

    total +%= if is_between(lane, start, end) { row[lane] } else { 0 }
  }

  total
}

inline fn highest(row: Row, start: Int, end: Int) -> Int {
  proved require 0 <= start < end <= width
  claim every lane in start..end { row[lane] <= result }
  claim any lane in start..end { row[lane] == result }

  var so_far = Int.min_value()
  for lane in 0..width {
    invariant if lane <= start {
      so_far == Int.min_value()
    } else {
      any k in start..end { row[k] == so_far }
    }

    so_far = max(so_far, if is_between(lane, start, end) { row[lane] } else { Int.min_value() })
  }

  so_far
}

// The highest of the first lanes for :max, and the lowest for :min.
pub inline fn best(side: Side, row: Row, count: Int) -> Int {
  proved require 0 < count <= width
  claim every lane in 0..count { not side.prefers(row[lane], result) }
  claim any lane in 0..count { row[lane] == result }

  flip = if side == :max { 0 } else { -1 }
  var flipped = [0; width]
  for lane in 0..width { flipped[lane] = row[lane] ^ flip }
  highest(flipped, 0, count) ^ flip
}

// A rival's key is its value followed by its lane, in such a way that the leader has the highest.
// The last bit is 0, which leaves room to keep a gap above 0.
pub const key_bits = lane_bits + 1

pub inline fn key(side: Side, value: Int, lane: Int) -> Int {
  require 0 <= lane <= width
  claim if has_key(value) { result == exact_key(side, value, lane) }

  tie_breaker = 2 * (width - 1 - lane)
  match side {
    :max => tie_breaker +% (value <<% key_bits)
    :min => tie_breaker -% (value <<% key_bits)
  }
}

pub fn lane_of_key(its_key: Int) -> Lane { (~its_key >> 1) & (width - 1) }

pub fn value_of_key(side: Side, its_key: Int) -> Int {
  if side == :max { its_key >> key_bits } else { -(its_key >> key_bits) }
}

pub data Rivals { values: Row, rates: Row }

inline fn Rivals.keys(self, side: Side) -> Row {
  claim every lane in 0..width {
    if has_key(@values[lane]) { result[lane] == exact_key(side, @values[lane], lane) }
  }

  var keys = [0; width]
  for lane in 0..width { keys[lane] = key(side, @values[lane], lanes[lane]) }
  keys
}

// Returns the key of the leader among some lanes.
pub inline fn Rivals.best_key(self, side: Side, start: Int, end: Int) -> Int {
  spec winner = @in_lane(lane_of_key(result))

  proved require 0 <= start < end <= width, every lane in start..end { has_key(@values[lane]) }
  claim start <= winner.position < end and value_of_key(side, result) == winner.value
  claim result == exact_key(side, winner.value, winner.position)
  claim every lane in start..end { not side.beats_after(@in_lane(lane), winner, 0) }

  highest(@keys(side), start, end)
}

// How far each rival's key is behind a leader's, and how much its value gains in a tick. A gap is
// above 0. Without its low `key_bits`, it's the most that the rival can gain without leading.
pub type Chase<n> { pub readonly gaps: [Int; n], pub readonly gains: [Int; n] }

// The rivals from `count` on never gain.
pub inline fn Rivals.chase(
  self,
  side: Side,
  count: Int,
  leader: Contender,
  leader_key: Int,
  scale: ProofOnly<Scale>,
) -> Chase<width> {
  proved require 0 <= count <= width, scale.suits_lanes(), scale.covers(leader.value, leader.rate)
  proved require leader.position <= width,
    leader_key == exact_key(side, leader.value, leader.position)
  proved require every lane in 0..count {
    scale.covers(@values[lane], @rates[lane]) and not side.beats_after(@in_lane(lane), leader, 0)
  }

  claim result.is_within(scale)
  claim every lane in 0..count {
    (leader.position + distance_of(result.gaps[lane])) % width == lane
  }

  claim every lane in 0..width {
    every ticks: i128 {
      result.ends_after(lane, ticks)
        == (lane < count and ticks >= 0 and side.beats_after(@in_lane(lane), leader, ticks))
    }
  }

  keys = @keys(side)
  var gaps = [0; width], gains = [0; width]
  for lane in 0..width {
    invariant every k in 0..lane {
      if k < count {
        gaps[k] == leader_key + 1 - exact_key(side, @values[k], k)
          and gains[k] == side.margin(@rates[k], leader.rate)
      } else {
        gaps[k] == 1 and gains[k] == 0
      }
    }

    gain = if side == :max { @rates[lane] -% leader.rate } else { leader.rate -% @rates[lane] }
    gaps[lane] = if lanes[lane] < count { (leader_key | 1) -% keys[lane] } else { 1 }
    gains[lane] = if lanes[lane] < count { gain } else { 0 }
  }

  Chase { gaps, gains }
}

// Whether one rival will lead after some ticks, which can't be more than a gap could be.
pub inline fn Chase.ends_within<n>(self, lane: Int, ticks: Int, scale: ProofOnly<Scale>) -> Bool {
  require 0 <= lane < n
  claim if scale.suits_lanes() and @is_within(scale) and 0 <= ticks <= 2 * scale.value_limit() {
    result == @ends_after(lane, ticks)
  }

  @gaps[lane] >> key_bits < @gains[lane] *% ticks
}

// Keeps the rival from each pair of lanes that has the higher gain / gap, and so leads no later.
pub inline fn Chase.or_sooner<n>(self, other: Chase<n>, scale: ProofOnly<Scale>) -> Chase<n> {
  proved require scale.suits_lanes(), @is_within(scale), other.is_within(scale)
  claim result.is_within(scale)
  claim every ticks: i128 { result.ends(ticks) == (@ends(ticks) or other.ends(ticks)) }
  claim every challenge: Challenge {
    if result.makes(challenge) { @makes(challenge) or other.makes(challenge) }
  }

  var gaps = [0; n], gains = [0; n]
  for k in 0..n {
    invariant every i in 0..k {
      (gaps[i], gains[i])
        == if other.gains[i] * @gaps[i] > @gains[i] * other.gaps[i] {
          (other.gaps[i], other.gains[i])
        } else {
          (@gaps[i], @gains[i])
        }
    }

    proof product_fits(scale, other.gains[k], @gaps[k])
    is_other = other.gains[k] *% @gaps[k] > @gains[k] *% other.gaps[k]
    gaps[k] = if is_other { other.gaps[k] } else { @gaps[k] }
    gains[k] = if is_other { other.gains[k] } else { @gains[k] }
  }

  sooner = Chase { gaps, gains }
  prove every k in 0..n {
    every ticks: i128 {
      sooner.ends_after(k, ticks) == (@ends_after(k, ticks) or other.ends_after(k, ticks))
    }
  } by {
    higher_ratio_closes_first(@gaps[k], @gains[k], other.gaps[k], other.gains[k])
    higher_ratio_closes_first(other.gaps[k], other.gains[k], @gaps[k], @gains[k])
  }

  sooner
}

inline fn sooner_half<n>(chase: Chase<n + n>, scale: ProofOnly<Scale>) -> Chase<n> {
  proved require scale.suits_lanes(), chase.is_within(scale)
  claim result.is_within(scale)
  claim every ticks: i128 { result.ends(ticks) == chase.ends(ticks) }
  claim every challenge: Challenge {
    if result.makes(challenge) { chase.makes(challenge) }
  }

  var gaps = [0; n], gains = [0; n], other_gaps = [0; n], other_gains = [0; n]
  for k in 0..n {
    (gaps[k], gains[k]) = (chase.gaps[k], chase.gains[k])
    (other_gaps[k], other_gains[k]) = (chase.gaps[k + n], chase.gains[k + n])
  }

  (low, high) = (Chase { gaps, gains }, Chase { gaps: other_gaps, gains: other_gains })
  prove every k in 0..n + n {
    every ticks: i128 {
      chase.ends_after(k, ticks)
        == if k < n { low.ends_after(k, ticks) } else { high.ends_after(k - n, ticks) }
    }
  }

  low.or_sooner(high, scale)
}

// When a leader will first be beaten, and by whom.
pub data Challenge {
  // The most ticks that can pass before then, or the longest wait if it never will.
  lead_lasts: u64 = longest_wait,
  // How many lanes after the leader's the challenger's is, modulo 32, or 0 if there's none.
  distance: Lane = 0,
  is_coming: Bool = false,
}

pub inline fn first_challenge(chase: Chase<width>, scale: ProofOnly<Scale>) -> Challenge {
  proved require scale.suits_lanes(), chase.is_within(scale)
  claim if result.is_coming { chase.makes(result) } else { result == Challenge {} }
  claim every ticks: i128 { result.comes_within(ticks) == chase.ends(ticks) }

  eight = sooner_half<8>(sooner_half<16>(chase, scale), scale)
  soonest = sooner_half<1>(sooner_half<2>(sooner_half<4>(eight, scale), scale), scale)
  Challenge.of(soonest.gaps[0], soonest.gains[0])
}

inline fn Challenge.of(gap: Int, gain: Int) -> Challenge {
  proved require gap > 0
  claim if result.is_coming { result.is_from(gap, gain) } else { result == Challenge {} }
  claim every ticks: i128 { result.comes_within(ticks) == closes(gap, gain, ticks) }

  // Whether any rival gains is hard to predict, and slow to find out, so this doesn't branch.
  is_coming = gain > 0
  Challenge {
    lead_lasts: (u64(gap >> key_bits) / u64(max(gain, 1))) | (u64(not is_coming) * longest_wait),
    distance: ((gap >> 1) & (width - 1)) * Int(is_coming),
    is_coming,
  }
}

// The claims are written in terms of these definitions, whose arithmetic is exact.

pub spec fn LaneSet.has(self, lane: Int) -> Bool {
  opaque

  has_bit(@bits, lane)
}

pub spec fn LaneSet.is_without(self, before: LaneSet, removed: Int) -> Bool {
  every lane: Int { @has(lane) == (before.has(lane) and lane != removed) }
}

pub spec fn has_key(value: Int) -> Bool { -(1 << 55) <= value <= 1 << 55 }

pub spec fn exact_key(side: Side, value: Int, lane: Int) -> Int {
  2 * (width - 1 - lane) + (if side == :max { value } else { -value }) * (1 << key_bits)
}

pub spec fn Rivals.in_lane(self, lane: Lane) -> Contender {
  Contender { position: lane, value: @values[lane], rate: @rates[lane] }
}

// Whether a gap has been closed after some ticks.
pub spec fn closes(gap: Int, gain: Int, ticks: Int) -> Bool {
  ticks >= 0 and gap < (gain * ticks) * (1 << key_bits)
}

pub spec fn Chase.ends_after<n>(self, lane: Int, ticks: Int) -> Bool {
  0 <= lane < n and closes(@gaps[lane], @gains[lane], ticks)
}

// Whether any of the rivals leads after some ticks.
pub spec fn Chase.ends<n>(self, ticks: Int) -> Bool {
  any lane in 0..n { @ends_after(lane, ticks) }
}

// Whether its numbers are no larger than the differences between a scale's keys and rates.
pub spec fn Chase.is_within<n>(self, scale: Scale) -> Bool {
  every lane in 0..n {
    0 < @gaps[lane] <= scale.value_limit() * (2 << key_bits)
      and -2 * scale.rate_limit() < @gains[lane] < 2 * scale.rate_limit()
  }
}

// Whether the leader has been beaten after some ticks.
pub spec fn Challenge.comes_within(self, ticks: Int) -> Bool { @is_coming and ticks > @lead_lasts }

pub spec fn distance_of(gap: Int) -> Int { gap / 2 % width }

pub spec fn Challenge.is_from(self, gap: Int, gain: Int) -> Bool {
  @distance == distance_of(gap) and closes(gap, gain, @lead_lasts + 1)
}

// Whether one of its rivals really does make a challenge.
pub spec fn Chase.makes<n>(self, challenge: Challenge) -> Bool {
  any lane in 0..n { challenge.is_from(@gaps[lane], @gains[lane]) }
}

// This is why no product of narrow numbers wraps.
proof fn product_fits(scale: Scale, gain: Int, gap: Int) {
  claim if scale.suits_lanes()
      and -2 * scale.rate_limit() < gain < 2 * scale.rate_limit()
      and 0 <= gap <= scale.value_limit() * (2 << key_bits) {
    fits(gain * gap)
  }
}

proof fn higher_ratio_closes_first(gap: Int, gain: Int, other_gap: Int, other_gain: Int) {
  require gap > 0, other_gap > 0
  claim if gain * other_gap >= other_gain * gap {
    every ticks: i128 {
      if closes(other_gap, other_gain, ticks) { closes(gap, gain, ticks) }
    }
  }
}
