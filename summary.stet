// What the tournament remembers about a span of entries, so that it needn't look at them again.

import ./entry { fits }
import ./race { Contender, Side }

// The positions from start up to, but not including, end.
pub data Span { start: Size, end: Size }

pub fn Span.has(self, position: Int) -> Bool { @start <= position < @end }

pub fn Span.covers(self, other: Span) -> Bool { @start <= other.start and other.end <= @end }

pub fn Span.overlaps(self, other: Span) -> Bool { max(@start, other.start) < min(@end, other.end) }

// The longest time that a summary records. It stands in for "forever", and counts down like any
// other, which at worst redoes a contest needlessly once in 2^64 ticks.
const longest_wait = u64.max_value()

// How the contest for one side stands.
pub data Standing {
  winner: Contender,
  // The ticks that can pass before this contest, or any below it, has a new winner.
  holds_for: u64,
  // The highest rate among its entries for :max, and the lowest for :min.
  best_rate: Int,
}

pub fn Standing.of(only: Contender) -> Standing {
  Standing { winner: only, holds_for: longest_wait, best_rate: only.rate }
}

inline fn play(side: Side, left: Standing, right: Standing) -> Standing {
  claim result.decides(side, left, right, 0)

  (winner, loser) = if side.beats(right.winner, left.winner) {
    (right.winner, left.winner)
  } else {
    (left.winner, right.winner)
  }

  lead_lasts = side.lead_lasts(winner, loser) else longest_wait
  is_right_faster = side.margin(right.best_rate, left.best_rate) > 0
  Standing {
    winner,
    holds_for: min(lead_lasts, min(left.holds_for, right.holds_for)),
    best_rate: if is_right_faster { right.best_rate } else { left.best_rate },
  }
}

pub fn Standing.after(self, ticks: u64) -> Standing {
  proved require ticks <= @holds_for and fits(@winner.value_after(ticks))

  Standing { ..self, winner: @winner.after(ticks), holds_for: @holds_for - ticks }
}

pub data Summary {
  span: Span,
  max: Standing,
  min: Standing,
  // The sums of the values and of the rates. No array has enough Ints to overflow an i128.
  total: i128,
  total_rate: i128,
  // The ticks that can pass with no value overflowing.
  headroom: u64,
}

pub fn Summary.of(only: Contender) -> Summary {
  claim result.is_safe()

  Summary {
    span: Span { start: only.position, end: only.position + 1 },
    max: Standing.of(only),
    min: Standing.of(only),
    total: only.value,
    total_rate: only.rate,
    headroom: only.entry().headroom() else longest_wait,
  }
}

// Plays the winners of two neighboring spans against each other.
pub fn Summary.join(self, right: Summary) -> Summary {
  proved require @span.end == right.span.start and @is_safe() and right.is_safe()
  claim result.joins(self, right, 0) and result.is_safe()

  proof fits_throughout(self, min(@headroom, right.headroom))
  proof fits_throughout(right, min(@headroom, right.headroom))
  Summary {
    span: Span { start: @span.start, end: right.span.end },
    max: play(:max, @max, right.max),
    min: play(:min, @min, right.min),
    total: @total + right.total,
    total_rate: @total_rate + right.total_rate,
    headroom: min(@headroom, right.headroom),
  }
}

pub fn Summary.standing(self, side: Side) -> Standing {
  match side {
    :max => @max
    :min => @min
  }
}

// The most ticks that the summary can follow without looking at its entries.
pub fn Summary.holds_for(self) -> u64 { min(@headroom, min(@max.holds_for, @min.holds_for)) }

pub fn Summary.total_after(self, ticks: u64) -> i128 {
  proved require @is_safe() and ticks <= @headroom

  proof fits_throughout(self, ticks)
  @total + @total_rate * ticks
}

// Returns the summary as it will be after some ticks, which it has to hold for.
pub fn Summary.after(self, ticks: u64) -> Summary {
  proved require @is_safe() and ticks <= @holds_for()
  claim result.is_safe()

  Summary {
    ..self,
    max: @max.after(ticks),
    min: @min.after(ticks),
    total: @total_after(ticks),
    headroom: @headroom - ticks,
  }
}

// Whether this could be the sum of so many Ints.
pub spec fn is_sum_of(count: Int, sum: Int) -> Bool {
  count * Int.min_value() <= sum <= count * Int.max_value()
}

pub spec fn Summary.fits_after(self, ticks: Int) -> Bool {
  fits(@max.winner.value_after(ticks))
    and fits(@min.winner.value_after(ticks))
    and is_sum_of(@span.end - @span.start, @total + @total_rate * ticks)
}

// None of the summary's own numbers overflows within its headroom.
pub spec fn Summary.is_safe(self) -> Bool {
  is_sum_of(@span.end - @span.start, @total_rate) and @fits_after(0) and @fits_after(@headroom)
}

pub proof fn fits_throughout(summary: Summary, ticks: Int) {
  require summary.is_safe(), 0 <= ticks <= summary.headroom
  claim summary.fits_after(ticks)
}

// These say how a contest's summary relates to those of its halves, which are `lag` ticks behind.

pub spec fn Summary.joins(self, left: Summary, right: Summary, lag: Int) -> Bool {
  @span.start == left.span.start
    and left.span.end == right.span.start
    and right.span.end == @span.end
    and @max.decides(:max, left.max, right.max, lag)
    and @min.decides(:min, left.min, right.min, lag)
    and @total_rate == left.total_rate + right.total_rate
    and @total == left.total + right.total + @total_rate * lag
    and @headroom + lag <= min(left.headroom, right.headroom)
}

pub spec fn Standing.decides(self, side: Side, left: Standing, right: Standing, lag: Int) -> Bool {
  (@winner.continues(left.winner, lag) or @winner.continues(right.winner, lag))
    and @outlasts(side, left, lag)
    and @outlasts(side, right, lag)
}

// The half's winner isn't ahead now, or at the last tick that the standing holds for.
pub spec fn Standing.outlasts(self, side: Side, half: Standing, lag: Int) -> Bool {
  @holds_for + lag <= half.holds_for
    and not side.prefers(half.best_rate, @best_rate)
    and not @is_passed(side, half.winner, lag, 0)
    and not @is_passed(side, half.winner, lag, @holds_for)
}

pub spec fn Standing.is_passed(self, side: Side, rival: Contender, lag: Int, ticks: Int) -> Bool {
  side.ranks_above(
    rival.value_after(lag + ticks),
    rival.position,
    @winner.value_after(ticks),
    @winner.position,
  )
}

// Two entries move in straight lines, so one that's behind at two times is behind between them.
pub proof fn outlasts_throughout(
  standing: Standing,
  side: Side,
  half: Standing,
  lag: Int,
  ticks: Int,
) {
  require standing.outlasts(side, half, lag), 0 <= ticks <= standing.holds_for
  claim not standing.is_passed(side, half.winner, lag, ticks)
}

// Whether this describes the same entries as an earlier summary, some ticks later.
pub spec fn Summary.continues(self, earlier: Summary, ticks: Int) -> Bool {
  @span == earlier.span
    and @max.continues(earlier.max, ticks)
    and @min.continues(earlier.min, ticks)
    and @total_rate == earlier.total_rate
    and @total == earlier.total + @total_rate * ticks
    and @headroom >= earlier.headroom - ticks
}

pub spec fn Standing.continues(self, earlier: Standing, ticks: Int) -> Bool {
  @winner.continues(earlier.winner, ticks)
    and @best_rate == earlier.best_rate
    and @holds_for >= earlier.holds_for - ticks
}

// A summary still joins its halves once they've caught up with it.
pub proof fn joins_caught_up(
  whole: Summary,
  left: Summary,
  right: Summary,
  lag: Int,
  new_left: Summary,
  new_right: Summary,
) {
  require whole.joins(left, right, lag),
    new_left.continues(left, lag),
    new_right.continues(right, lag)
  claim whole.joins(new_left, new_right, 0)
}

// And it still joins them when it moves ahead of them, for as long as it holds.
pub proof fn joins_later(whole: Summary, left: Summary, right: Summary, lag: Int, ticks: u64) {
  require whole.is_safe(), whole.joins(left, right, lag), ticks <= whole.holds_for()
  claim whole.after(ticks).joins(left, right, lag + ticks)

  outlasts_throughout(whole.max, :max, left.max, lag, ticks)
  outlasts_throughout(whole.max, :max, right.max, lag, ticks)
  outlasts_throughout(whole.min, :min, left.min, lag, ticks)
  outlasts_throughout(whole.min, :min, right.min, lag, ticks)
}
