// What the tournament remembers about a span of entries, so that it needn't look at them again.

part proofs/summary

import ./entry { fits }
import ./race { Contender, Side }

// The positions from start up to, but not including, end.
pub data Span { start: Size, end: Size }

pub fn Span.has(self, position: Int) -> Bool { @start <= position < @end }

pub fn Span.covers(self, other: Span) -> Bool { @start <= other.start and other.end <= @end }

pub fn Span.overlaps(self, other: Span) -> Bool { max(@start, other.start) < min(@end, other.end) }

// The longest time that a summary records. It stands in for "forever", and counts down like any
// other, which at worst redoes a contest needlessly once in 2^64 ticks.
const longest_wait = u64.max_value()

// How the contest for one side stands.
pub data Standing {
  winner: Contender,
  // The ticks that can pass before this contest, or any below it, has a new winner.
  holds_for: u64,
  // The highest rate among its entries for :max, and the lowest for :min.
  best_rate: Int,
}

pub fn Standing.of(only: Contender) -> Standing {
  Standing { winner: only, holds_for: longest_wait, best_rate: only.rate }
}

inline fn play(side: Side, left: Standing, right: Standing) -> Standing {
  claim result.decides(side, left, right, 0)

  (winner, loser) = if side.beats(right.winner, left.winner) {
    (right.winner, left.winner)
  } else {
    (left.winner, right.winner)
  }

  lead_lasts = side.lead_lasts(winner, loser) else longest_wait
  is_right_faster = side.margin(right.best_rate, left.best_rate) > 0
  Standing {
    winner,
    holds_for: min(lead_lasts, min(left.holds_for, right.holds_for)),
    best_rate: if is_right_faster { right.best_rate } else { left.best_rate },
  }
}

pub fn Standing.after(self, ticks: u64) -> Standing {
  proved require ticks <= @holds_for and fits(@winner.value_after(ticks))

  Standing { ..self, winner: @winner.after(ticks), holds_for: @holds_for - ticks }
}

pub data Summary {
  span: Span,
  max: Standing,
  min: Standing,
  // The sums of the values and of the rates. No array has enough Ints to overflow an i128.
  total: i128,
  total_rate: i128,
  // The ticks that can pass with no value overflowing.
  headroom: u64,
}

pub fn Summary.of(only: Contender) -> Summary {
  claim result.is_safe()

  Summary {
    span: Span { start: only.position, end: only.position + 1 },
    max: Standing.of(only),
    min: Standing.of(only),
    total: only.value,
    total_rate: only.rate,
    headroom: only.entry().headroom() else longest_wait,
  }
}

// Plays the winners of two neighboring spans against each other.
pub fn Summary.join(self, right: Summary) -> Summary {
  proved require @span.end == right.span.start and @is_safe() and right.is_safe()
  claim result.joins(self, right, 0) and result.is_safe()

  proof fits_throughout(self, min(@headroom, right.headroom))
  proof fits_throughout(right, min(@headroom, right.headroom))
  Summary {
    span: Span { start: @span.start, end: right.span.end },
    max: play(:max, @max, right.max),
    min: play(:min, @min, right.min),
    total: @total + right.total,
    total_rate: @total_rate + right.total_rate,
    headroom: min(@headroom, right.headroom),
  }
}

pub fn Summary.standing(self, side: Side) -> Standing {
  match side {
    :max => @max
    :min => @min
  }
}

// The most ticks that the summary can follow without looking at its entries.
pub fn Summary.holds_for(self) -> u64 { min(@headroom, min(@max.holds_for, @min.holds_for)) }

pub fn Summary.total_after(self, ticks: u64) -> i128 {
  proved require @is_safe() and ticks <= @headroom

  proof fits_throughout(self, ticks)
  @total + @total_rate * ticks
}

// Returns the summary as it will be after some ticks, which it has to hold for.
pub fn Summary.after(self, ticks: u64) -> Summary {
  proved require @is_safe() and ticks <= @holds_for()
  claim result.is_safe()

  Summary {
    ..self,
    max: @max.after(ticks),
    min: @min.after(ticks),
    total: @total_after(ticks),
    headroom: @headroom - ticks,
  }
}
