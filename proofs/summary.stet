// What each contest claims of its summary, and why that stays true as time passes.

part of summary

// Whether this could be the sum of so many Ints.
pub spec fn is_sum_of(count: Int, sum: Int) -> Bool {
  count * Int.min_value() <= sum <= count * Int.max_value()
}

pub spec fn Summary.fits_after(self, ticks: Int) -> Bool {
  fits(@max.winner.value_after(ticks))
    and fits(@min.winner.value_after(ticks))
    and is_sum_of(@span.end - @span.start, @total + @total_rate * ticks)
}

// None of the summary's own numbers overflows within its headroom.
pub spec fn Summary.is_safe(self) -> Bool {
  is_sum_of(@span.end - @span.start, @total_rate) and @fits_after(0) and @fits_after(@headroom)
}

pub proof fn fits_throughout(summary: Summary, ticks: Int) {
  require summary.is_safe(), 0 <= ticks <= summary.headroom
  claim summary.fits_after(ticks)
}

// These say how a contest's summary relates to those of its halves, which are `lag` ticks behind.

pub spec fn Summary.joins(self, left: Summary, right: Summary, lag: Int) -> Bool {
  @span.start == left.span.start
    and left.span.end == right.span.start
    and right.span.end == @span.end
    and @max.decides(:max, left.max, right.max, lag)
    and @min.decides(:min, left.min, right.min, lag)
    and @total_rate == left.total_rate + right.total_rate
    and @total == left.total + right.total + @total_rate * lag
    and @headroom + lag <= min(left.headroom, right.headroom)
}

pub spec fn Standing.decides(self, side: Side, left: Standing, right: Standing, lag: Int) -> Bool {
  (@winner.continues(left.winner, lag) or @winner.continues(right.winner, lag))
    and @outlasts(side, left, lag)
    and @outlasts(side, right, lag)
}

// The half's winner isn't ahead now, or at the last tick that the standing holds for.
pub spec fn Standing.outlasts(self, side: Side, half: Standing, lag: Int) -> Bool {
  @holds_for + lag <= half.holds_for
    and not side.prefers(half.best_rate, @best_rate)
    and not @is_passed(side, half.winner, lag, 0)
    and not @is_passed(side, half.winner, lag, @holds_for)
}

pub spec fn Standing.is_passed(self, side: Side, rival: Contender, lag: Int, ticks: Int) -> Bool {
  side.ranks_above(
    rival.value_after(lag + ticks),
    rival.position,
    @winner.value_after(ticks),
    @winner.position,
  )
}

// Two entries move in straight lines, so one that's behind at two times is behind between them.
pub proof fn outlasts_throughout(
  standing: Standing,
  side: Side,
  half: Standing,
  lag: Int,
  ticks: Int,
) {
  require standing.outlasts(side, half, lag), 0 <= ticks <= standing.holds_for
  claim not standing.is_passed(side, half.winner, lag, ticks)
}

// Whether this describes the same entries as an earlier summary, some ticks later.
pub spec fn Summary.continues(self, earlier: Summary, ticks: Int) -> Bool {
  @span == earlier.span
    and @max.continues(earlier.max, ticks)
    and @min.continues(earlier.min, ticks)
    and @total_rate == earlier.total_rate
    and @total == earlier.total + @total_rate * ticks
    and @headroom >= earlier.headroom - ticks
}

pub spec fn Standing.continues(self, earlier: Standing, ticks: Int) -> Bool {
  @winner.continues(earlier.winner, ticks)
    and @best_rate == earlier.best_rate
    and @holds_for >= earlier.holds_for - ticks
}

// A summary still joins its halves once they've caught up with it.
pub proof fn joins_caught_up(
  whole: Summary,
  left: Summary,
  right: Summary,
  lag: Int,
  new_left: Summary,
  new_right: Summary,
) {
  require whole.joins(left, right, lag),
    new_left.continues(left, lag),
    new_right.continues(right, lag)
  claim whole.joins(new_left, new_right, 0)
}

// And it still joins them when it moves ahead of them, for as long as it holds.
pub proof fn joins_later(whole: Summary, left: Summary, right: Summary, lag: Int, ticks: u64) {
  require whole.is_safe(), whole.joins(left, right, lag), ticks <= whole.holds_for()
  claim whole.after(ticks).joins(left, right, lag + ticks)

  outlasts_throughout(whole.max, :max, left.max, lag, ticks)
  outlasts_throughout(whole.max, :max, right.max, lag, ticks)
  outlasts_throughout(whole.min, :min, left.min, lag, ticks)
  outlasts_throughout(whole.min, :min, right.min, lag, ticks)
}
