// Compares two entries: which one leads, and how long it will stay ahead.

import ./entry { Entry }

// Whether the highest value leads, or the lowest.
pub type Side = max | min

// A list has at most 2^56 items.
pub type Position = Int where 0 <= it < 1 << 56

// An entry, together with the position that settles its ties.
pub data Contender { position: Position, value: Int, rate: Int }

internal fn Contender.entry(self) -> Entry { Entry { value: @value, rate: @rate } }

internal fn Side.is_better(self, a: Int, b: Int) -> Bool {
  if self == :max { a > b } else { a < b }
}

// How far a is ahead of b, which is negative if it's behind.
internal fn Side.margin(self, a: Int, b: Int) -> i128 {
  match self {
    :max => i128(a) - b
    :min => i128(b) - a
  }
}

internal fn Side.beats(self, a: Contender, b: Contender) -> Bool {
  claim result == @beats_after(a, b, 0)

  if a.value == b.value { a.position < b.position } else { @is_better(a.value, b.value) }
}

// The most ticks that can pass without the rival beating the leader, or none if it never will.
internal fn Side.lead_lasts(self, leader: Contender, rival: Contender) -> u64? {
  require not @beats(rival, leader)
  claim if result is some(last) {
    not @beats_after(rival, leader, last) and @beats_after(rival, leader, last + 1)
  } else {
    not @prefers(rival.rate, leader.rate)
  }

  gain = @margin(rival.rate, leader.rate)
  if gain <= 0 { return none }

  // A rival at a lower position only has to draw level.
  slack = @margin(leader.value, rival.value) - Int(rival.position < leader.position)
  u64(slack) / u64(gain)
}

// Whether a rival that's behind will be ahead after some ticks. This takes no division, and no
// branch that depends on the rates.
internal inline fn Side.passes_within(
  self,
  leader: Contender,
  rival: Contender,
  ticks: u64,
) -> Bool {
  require not @beats(rival, leader)
  claim result == @beats_after(rival, leader, ticks)

  gain = @lead(rival.rate, leader.rate)
  slack = @lead(leader.value, rival.value) - u64(rival.position < leader.position)

  // These are the high and the low half of the product.
  (gain.mul_high(ticks) > 0) | (gain *% ticks > slack)
}

// How far a is ahead of b, or 0 if it isn't.
inline fn Side.lead(self, a: Int, b: Int) -> u64 {
  match self {
    :max => u64(i128(max(a, b)) - b)
    :min => u64(i128(b) - min(a, b))
  }
}

// No value is worse than this.
internal fn Side.worst(self) -> Int {
  if self == :max { Int.min_value() } else { Int.max_value() }
}

// The claims are written in terms of these definitions, whose arithmetic is exact.

internal spec fn Side.prefers(self, a: Int, b: Int) -> Bool {
  if self == :max { a > b } else { a < b }
}

// Whether value a at one position leads value b at another.
internal spec fn Side.ranks_above(self, a: Int, a_position: Int, b: Int, b_position: Int) -> Bool {
  @prefers(a, b) or (a == b and a_position < b_position)
}

internal spec fn placed(entry: Entry, position: Position) -> Contender {
  Contender { position, value: entry.value, rate: entry.rate }
}

internal spec fn Contender.value_after(self, ticks: Int) -> Int { @value + @rate * ticks }

internal spec fn Contender.is_after(self, before: Contender, ticks: Int) -> Bool {
  @position == before.position and @value == before.value_after(ticks) and @rate == before.rate
}

internal spec fn Side.beats_after(self, a: Contender, b: Contender, ticks: Int) -> Bool {
  @ranks_above(a.value_after(ticks), a.position, b.value_after(ticks), b.position)
}

// The rival is behind for as long as the lead lasts, and ahead from then on.
pub proof fn lead_is_exact(side: Side, leader: Contender, rival: Contender, ticks: Int) {
  require ticks >= 0, not side.beats_after(rival, leader, 0)
  claim side.beats_after(rival, leader, ticks)
    == (side.lead_lasts(leader, rival) is some(last) and ticks > last)
}

// Entries move in straight lines, so one that's behind at two times is behind between them.
pub proof fn stays_behind(side: Side, rival: Contender, leader: Contender, ticks: Int, until: Int) {
  claim if 0 <= ticks <= until
      and not side.beats_after(rival, leader, 0)
      and not side.beats_after(rival, leader, until) {
    not side.beats_after(rival, leader, ticks)
  }
}
