// Lets time pass for a range, which mustn't be empty.

part of tournament

// If a value would overflow, this changes nothing, and returns the lowest such position.
pub fn Tournament.advance(edit self, range: Span, ticks: Ticks) -> Position? {
  claim if result is not none { identical(self, old self) }

  // Only entries that never move can take 2^64 ticks without overflowing.
  short_ticks = u64.of(ticks) else return @first_overflow(@final(), range, ticks)

  is_narrow = Scale.of(@extremes()).through(short_ticks).is_narrow(@entries.size)
  if not is_narrow and @first_overflow(@final(), range, ticks) is some(position) { return position }

  @is_narrow = is_narrow
  if range.end - range.start == @entries.size {
    @advance_all(short_ticks)
  } else {
    if @is_large() {
      @prefetch_path(range.start)
      @prefetch_path(range.end - 1)
    }

    _ = @advance_part(@final(), range, short_ticks)
  }

  none
}

// Returns the lowest position in the range whose value would overflow. This opens only contests
// that expire, or that have an entry which would overflow.
fn Tournament.first_overflow(self, contest: Contest, range: Span, ticks: Ticks) -> Position? {
  spec node = contest.node()

  decreases contest.level
  proved require @is_sound(), @is_at(contest), range.end <= @size(), range.overlaps(node)
  claim @snapshot().overflows_first(result, range.start_in(node), range.end_in(node), ticks)

  if @surely_fits(contest, :max, ticks) and @surely_fits(contest, :min, ticks) { return none }

  proof has_lanes(self, node)
  (first, last) = contest.lanes_in(range)
  for lane in first..last + 1 {
    invariant @snapshot()
      .all_fit(range.start_in(node), min(node.child(lane).start(), range.end), ticks)

    if contest.level == 0 {
      proof fits_within_headroom(@snapshot().at(node.child(lane).index), ticks)
      room = @rival(contest, :max, lane).entry().headroom() else continue
      if ticks > room { return contest.start_of(lane) }
    } else {
      // allow(deep-input): there are at most 12 levels.
      found = @first_overflow(@below(contest, lane), range, ticks)
      if found is not none { return found }
    }
  }

  none
}

// Whether a contest's results show that none of its values will pass one end of an Int's range.
fn Tournament.surely_fits(self, contest: Contest, side: Side, ticks: Ticks) -> Bool {
  spec node = contest.node()

  proved require @is_sound(), @is_at(contest)
  claim every position in node.start()..@end_of(node) {
    value = @snapshot().value_after(position, ticks)
    if result {
      if side == :max { value <= Int.max_value() } else { value >= Int.min_value() }
    }
  } by {
    winner_is_entry(self, node, side)
    winner_leads(self, node, side, position, if ticks <= @race(node).holds_for { ticks } else { 0 })
    best_rate_is_best(self, node, side, position)
  }

  winner = @winner(contest, side)
  rate = if ticks <= @holds_for(contest) { winner.rate } else { @best_rate(contest, side) }
  match side {
    :max => ticks * rate <= i128(Int.max_value()) - winner.value
    :min => ticks * rate >= i128(Int.min_value()) - winner.value
  }
}

// The first and last lanes that have entries in a range, which has to overlap the contest.
inline fn Contest.lanes_in(self, range: Span) -> (Lane, Lane) {
  proved require @index >= 0, range.overlaps(@node())
  claim @node().child(result.0).spans(range.start_in(@node()))
  claim @node().child(result.1).spans(range.end_in(@node()) - 1)

  proof children_tile(@node())
  (@lane_of(max(range.start, @start_of(0))), @lane_of(min(range.end, @start_of(width)) - 1))
}

fn Tournament.advance_all(edit self, ticks: u64) {
  final = @final()
  later = Contest { ..final, now: final.now +% ticks }
  @results[final.home].offsets[0] = later.now
  if ticks > @holds_for(final) { _ = @catch_up(later, ticks) }
}

// Advances a contest's entries that are in the range, and returns the sum of their rates.
simd fn Tournament.advance_part(edit self, contest: Contest, range: Span, ticks: u64) -> i128 {
  decreases contest.level

  simd512.enable()
  @redone +%= 1
  (first, last) = contest.lanes_in(range)
  var start: Int = first, end: Int = last + 1, rate: i128 = 0
  if contest.level == 0 {
    @advance_entries(contest, start, end, ticks)
  } else {
    // allow(deep-input): there are at most 12 levels.
    if range.start > contest.start_of(first) {
      rate += @advance_part(@below(contest, first), range, ticks)
      start += 1
    }

    if start < end and range.end < min(contest.start_of(end), @entries.size) {
      rate += @advance_part(@below(contest, last), range, ticks)
      end -= 1
    }

    edit offsets = @results[@home_below(contest)].offsets
    for lane in 0..width {
      offsets[lane] +%= if is_between(lane, start, end) { ticks } else { 0 }
    }

    var late = @expired(contest, start, end, ticks)
    while late.take_first() is some(lane) { _ = @catch_up(@below(contest, lane), ticks) }
  }

  rate += @rate_of_lanes(contest, start, end)
  @add_to_sum(contest, Sum { value: rate * ticks })
  _ = @play(contest)
  @record_expiry(contest)
  rate
}

inline fn Tournament.advance_entries(
  edit self,
  contest: Contest,
  start: Int,
  end: Int,
  ticks: u64,
) {
  if not @has_rows(contest) {
    for edit entry in @entries[contest.start_of(start)..contest.start_of(end)] {
      entry = entry.after(ticks)
    }

    return
  }

  edit block = @entries.chunk(contest.index, width)
  var values = [0; width], rates = [0; width]
  for lane in 0..width {
    (values[lane], rates[lane]) = (block[lane].value, block[lane].rate)
  }

  for lane in 0..width {
    entry = Entry { value: values[lane], rate: rates[lane] }
    values[lane] = if is_between(lane, start, end) { entry.after(ticks).value } else { entry.value }
  }

  for lane in 0..width {
    block[lane] = Entry { value: values[lane], rate: rates[lane] }
  }
}

// Redoes a contest whose clock has just moved on by some ticks, and so passed its expiry. Returns
// whether it has a new winner.
simd fn Tournament.catch_up(edit self, contest: Contest, ticks: u64) -> Bool {
  spec top = contest.node()

  decreases contest.level
  proved require @is_at(contest), @is_scaled(), @all_played(top, ticks)
  claim @only_caught_up(old self, top) and @all_played(top, 0)
  claim result or @race(top).has_entries_of((old self).race(top))

  simd512.enable()
  @count_redone()
  if @is_large() and contest.level == 1 { @results[contest.index].prefetch_rows() }

  var is_stale = has_run_out(@reign_left(contest), ticks)
  proof has_lanes(self, top)
  prove @is_played(top, ticks)
  proof unfold @is_played(top, ticks)
  if contest.level > 0 {
    var late = @expired(contest, 0, @rival_count(contest), ticks)
    proof only_expired_lag(self, top, 0, @lanes_of(top), late, ticks)
    spec var was_late = late
    while late.take_first() is some(lane) {
      invariant @only_caught_up(old self, top) and @lags_in(top, late, ticks) and was_late == late
      invariant @race(top).has_entries_of((old self).race(top))
      invariant is_stale or @field(top).is_settled(@race(top))
      decreases late.bits

      spec before = self

      // allow(deep-input): there are at most 12 levels.
      has_new_rival = @catch_up(@below(contest, lane), ticks)
      proof one_lane_caught_up(self, before, top, lane, was_late, late, ticks)
      if has_new_rival and not is_stale {
        spec caught_up = self
        proof other_lanes_stay_settled(@field(top), before.field(top), @race(top), lane)
        is_stale = not @admit_both(contest, lane)
        proof below_is_kept(self, caught_up, top)
      }

      spec was_late = late
    }

    proof no_lane_lags(self, top, late, ticks)
  }

  spec unplayed = self
  proof rivals_are_narrow(self, top)
  has_new_winner = is_stale and @play(contest)
  @record_expiry(contest)
  proof below_is_kept(self, unplayed, top)
  has_new_winner
}

inline fn Tournament.admit_both(edit self, contest: Contest, lane: Lane) -> Bool {
  spec node = contest.node()

  proved require @is_at(contest), lane < @lanes_of(node)
  proved require @field(node).is_settled_but(@race(node), :max, lane, lane)
  claim @only_replayed(old self, node) and @race(node).has_entries_of((old self).race(node))
  claim if result { @field(node).is_settled(@race(node)) }

  if not @admit(contest, :max, lane) { return false }
  prove @field(node).is_settled_but(@race(node), :max, -1, lane)
  prove @field(node).is_settled_but(@race(node), :min, lane, -1)
  if not @admit(contest, :min, lane) { return false }
  prove @field(node).is_settled_but(@race(node), :min, -1, -1)
  proof unfold @field(node).is_settled(@race(node))
  true
}

inline fn Tournament.count_redone(edit self) {
  claim @is_like(old self) and @has_views_of(old self) by { all_is_kept(self, old self) }

  @redone +%= 1
}

// Whether the time that's left has gone below 0 in the last few ticks, and so round the clock.
inline fn has_run_out(left: u64, ticks: u64) -> Bool { left +% ticks < ticks }

// Returns the lanes that have expired of some contests below one, whose clocks have all just moved
// on by some ticks.
inline fn Tournament.expired(self, contest: Contest, start: Int, end: Int, ticks: u64) -> LaneSet {
  proved require @is_at(contest), contest.level > 0, 0 <= start <= end <= @lanes_of(contest.node())
  claim @has_expired(contest.node(), start, end, ticks, result)

  proof has_children(self, contest.node())
  holds_for = @results[@home_below(contest)].holds_for(contest.now)
  LaneSet.of(start, end, lane => has_run_out(holds_for[lane], ticks))
}
