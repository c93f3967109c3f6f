// Lets time pass for a range, which mustn't be empty.

part of tournament

// Returns the lowest position in the range whose value would overflow after the ticks.
pub fn Tournament.first_overflow(self, range: Span, ticks: Ticks) -> Position? {
  @first_overflow_in(@final(), range, ticks)
}

// This opens only contests that expire, or that have an entry which would overflow.
fn Tournament.first_overflow_in(self, contest: Contest, range: Span, ticks: Ticks) -> Position? {
  if @surely_fits(contest, :max, ticks) and @surely_fits(contest, :min, ticks) { return none }

  (first, last) = contest.lanes_in(range)
  for lane in first..=last {
    if contest.level == 0 {
      rival = @rival(contest, :max, lane)
      if rival.entry().headroom() is some(room) and ticks > room { return rival.position }
    } else {
      // allow(deep-input): there are at most 12 levels.
      found = @first_overflow_in(@below(contest, lane), range, ticks)
      if found is not none { return found }
    }
  }

  none
}

// Whether a contest's results show that none of its values will pass one end of an Int's range.
fn Tournament.surely_fits(self, contest: Contest, side: Side, ticks: Ticks) -> Bool {
  winner = @winner(contest, side)
  rate = if ticks <= @holds_for(contest) { winner.rate } else { @best_rate(contest, side) }
  match side {
    :max => ticks * rate <= i128(Int.max_value()) - winner.value
    :min => ticks * rate >= i128(Int.min_value()) - winner.value
  }
}

// The first and last lanes that have entries in a range, which has to overlap the contest.
fn Contest.lanes_in(self, range: Span) -> (Lane, Lane) {
  (@lane_of(max(range.start, @start_of(0))), @lane_of(min(range.end, @start_of(width)) - 1))
}

// None of the range's values may overflow.
pub fn Tournament.advance(edit self, range: Span, ticks: u64) {
  final = @final()
  if range.end - range.start < @entries.size {
    _ = @advance_part(final, range, ticks)
    return
  }

  later = Contest { ..final, now: final.now +% ticks }
  @results[@home(final)].offsets[0] = later.now
  if ticks > @holds_for(final) { _ = @catch_up(later, ticks) }
}

// Advances a contest's entries that are in the range, and returns the sum of their rates.
fn Tournament.advance_part(edit self, contest: Contest, range: Span, ticks: u64) -> i128 {
  @redone +%= 1
  (first, last) = contest.lanes_in(range)
  var start: Int = first, end: Int = last + 1, rate: i128 = 0
  if contest.level == 0 {
    for edit entry in @entries[contest.start_of(start)..contest.start_of(end)] {
      entry = entry.after(ticks)
    }
  } else {
    // allow(deep-input): there are at most 12 levels.
    if range.start > contest.start_of(first) {
      rate += @advance_part(@below(contest, first), range, ticks)
      start += 1
    }

    if start < end and range.end < min(contest.start_of(end), @entries.size) {
      rate += @advance_part(@below(contest, last), range, ticks)
      end -= 1
    }

    for edit offset in @results[@home_below(contest)].offsets[start..end] { offset +%= ticks }
    _ = @catch_up_lanes(contest, start, end, ticks)
  }

  rate += @sum_of_lanes(contest, start, end).rate
  @add_to_sum(contest, Sum { value: rate * ticks })
  _ = @play_again(contest, Sides { max: true, min: true })
  rate
}

// Redoes a contest whose clock has just moved on by some ticks, and so passed its expiry. Returns
// the sides that have a new winner.
fn Tournament.catch_up(edit self, contest: Contest, ticks: u64) -> Sides {
  @redone +%= 1
  earlier = Contest { ..contest, now: contest.now -% ticks }
  var is_stale = Sides {
    max: ticks > @reign_left(earlier, :max),
    min: ticks > @reign_left(earlier, :min),
  }

  if contest.level > 0 {
    is_new = @catch_up_lanes(contest, 0, @rival_count(contest), ticks)
    is_stale = Sides { max: is_stale.max or is_new.max, min: is_stale.min or is_new.min }
  }

  @play_again(contest, is_stale)
}

// Redoes those that have expired of some contests below one, whose clocks have all just moved on.
fn Tournament.catch_up_lanes(
  edit self,
  contest: Contest,
  start: Int,
  end: Int,
  ticks: u64,
) -> Sides {
  var any_new = Sides { max: false, min: false }
  for lane in start..end {
    below = @below(contest, lane)
    if ticks > @holds_for(below) +% ticks {
      // allow(deep-input): there are at most 12 levels.
      is_new = @catch_up(below, ticks)
      any_new = Sides { max: any_new.max or is_new.max, min: any_new.min or is_new.min }
    }
  }

  any_new
}
