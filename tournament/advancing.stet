// Lets time pass for a range, which mustn't be empty.

part of tournament

// If a value would overflow, this changes nothing, and returns the lowest such position.
pub fn Tournament.advance(edit self, range: Span, ticks: Ticks) -> Position? {
  spec was = (old self).snapshot()

  proved require @is_sound(), range.start < range.end <= @size()
  claim @is_sound() and @size() == (old self).size()
  claim was.overflows_first(result, range.start, range.end, ticks)
  claim if result is none {
    @snapshot().has_advanced(was, range.start, range.end, ticks)
  } else {
    identical(self, old self)
  }

  claim if result is none and range.end - range.start == @size() and ticks < 1 << 64 {
    @has_clocks_after(old self, u64(ticks))
  }

  // This only saves time, for a program that polls with `advance(0)`.
  if ticks == 0 { return none }

  proof root_spans_all(self)

  // Only entries that never move can take 2^64 ticks without overflowing.
  short_ticks = u64.of(ticks) else return @first_overflow_below(@final(), range, ticks)

  scale = @scale_through(short_ticks)
  is_narrow = scale.is_narrow(@entries.size)
  if not is_narrow and @first_overflow_below(@final(), range, ticks) is some(position) {
    return position
  }

  (@is_narrow, @scale) = (is_narrow, proof_only(scale))
  proof all_is_kept(self, old self)
  if range.end - range.start == @entries.size {
    @advance_all(short_ticks)
  } else {
    if @is_large() {
      @prefetch_path(range.start)
      @prefetch_path(range.end - 1)
    }

    _ = @advance_part(@final(), range, short_ticks)
  }

  none
}

// Returns what `advance` would, without advancing.
pub fn Tournament.first_overflow_in(self, range: Span, ticks: Ticks) -> Position? {
  proved require @is_sound(), range.start < range.end <= @size()
  claim @snapshot().overflows_first(result, range.start, range.end, ticks)

  proof root_spans_all(self)
  @first_overflow_below(@final(), range, ticks)
}

// Whether the final's results alone show that every entry can take some ticks.
pub fn Tournament.all_surely_fit(self, ticks: Ticks) -> Bool {
  proved require @is_sound(), @size() > 0
  claim if result { @snapshot().all_fit(0, @size(), ticks) }

  proof root_spans_all(self)
  @surely_fits(@final(), :max, ticks) and @surely_fits(@final(), :min, ticks)
}

// A scale that has every entry, both now and after some ticks.
inline fn Tournament.scale_through(self, ticks: u64) -> Scale {
  proved require @is_sound(), @size() > 0
  claim @snapshot().is_within(result)
  claim every position: Int {
    result.covers(@snapshot().value_after(position, ticks), @snapshot().at(position).rate)
  }

  extremes = @extremes()
  scale = Scale.of(extremes)
  scale.through(ticks)
}

// The same as first_overflow_in, for the part of a range that's below one contest. This opens only
// contests that expire, or that have an entry which would overflow.
fn Tournament.first_overflow_below(self, contest: Contest, range: Span, ticks: Ticks) -> Position? {
  spec node = contest.node()

  decreases contest.level
  proved require @is_sound(), @is_at(contest), range.end <= @size(), range.overlaps(node)
  claim @snapshot().overflows_first(result, range.start_in(node), range.end_in(node), ticks)

  if @surely_fits(contest, :max, ticks) and @surely_fits(contest, :min, ticks) { return none }

  proof has_lanes(self, node)
  (first, last) = contest.lanes_in(range)
  for lane in first..last + 1 {
    invariant @snapshot()
      .all_fit(range.start_in(node), min(node.child(lane).start(), range.end), ticks)

    if contest.level == 0 {
      proof fits_within_headroom(@snapshot().at(node.child(lane).index), ticks)
      room = @rival(contest, :max, lane).entry().headroom() else continue
      if ticks > room { return contest.start_of(lane) }
    } else {
      // allow(deep-input): there are at most 12 levels.
      found = @first_overflow_below(@below(contest, lane), range, ticks)
      if found is not none { return found }
    }
  }

  none
}

// Whether a contest's results show that none of its values will pass one end of an Int's range.
fn Tournament.surely_fits(self, contest: Contest, side: Side, ticks: Ticks) -> Bool {
  spec node = contest.node()

  proved require @is_sound(), @is_at(contest)
  claim every position in node.start()..@end_of(node) {
    value = @snapshot().value_after(position, ticks)
    if result {
      if side == :max { value <= Int.max_value() } else { value >= Int.min_value() }
    }
  } by {
    winner_is_entry(self, node, side)
    winner_leads(
      self,
      node,
      side,
      position,
      if ticks <= @verdict(node).holds_for { ticks } else { 0 },
    )
    best_rate_is_best(self, node, side, position)
  }

  winner = @winner(contest, side)
  rate = if ticks <= @holds_for(contest) { winner.rate } else { @best_rate(contest, side) }
  match side {
    :max => ticks * rate <= i128(Int.max_value()) - winner.value
    :min => ticks * rate >= i128(Int.min_value()) - winner.value
  }
}

// The first and last lanes that have entries in a range, which has to overlap the contest.
inline fn Contest.lanes_in(self, range: Span) -> (Lane, Lane) {
  proved require @index >= 0, range.overlaps(@node())
  claim @node().child(result.0).spans(range.start_in(@node()))
  claim @node().child(result.1).spans(range.end_in(@node()) - 1)

  (@lane_of(max(range.start, @start_of(0))), @lane_of(min(range.end, @start_of(width)) - 1))
}

fn Tournament.advance_all(edit self, ticks: u64) {
  proved require @is_sound(), @size() > 0, @can_advance(0, @size(), ticks)
  claim @is_sound() and @has_clocks_after(old self, ticks)
  claim @snapshot().has_advanced((old self).snapshot(), 0, @size(), ticks)

  proof root_spans_all(self)
  final = @final()
  later = Contest { ..final, now: final.now +% ticks }
  @results[final.home].offsets[0] = later.now
  spec shifted = self
  proof {
    children_tile(@root().parent())
    views_move(self, old self, @root().parent(), 0, 1, ticks)
    shifted_lanes_lag(self, old self, @root().parent(), 0, 1, ticks)
    stays_scaled(self, old self, 0, @size(), ticks)
    unexpired_is_played(self, @root(), ticks)
  }

  if has_run_out(@holds_for(later), ticks) { _ = @catch_up(later, ticks) }
  proof books_are_kept(self, shifted)
}

// Advances a contest's entries that are in the range, and returns the sum of their rates.
//
// The range may cut through one lane at each of its ends, and those two are advanced by recursion.
// It covers all of each lane between them, so those can be advanced together. Last, the contest's
// own records take in what the entries gained.
simd fn Tournament.advance_part(edit self, contest: Contest, range: Span, ticks: u64) -> i128 {
  spec top = contest.node()
  spec from = range.start_in(top)
  spec to = range.end_in(top)
  spec was = (old self).snapshot()

  decreases 2 * contest.level + 1
  proved require @is_at(contest), @all_sound(top), range.end <= @size(), range.overlaps(top)
  proved require @can_advance(from, to, ticks)
  claim @has_advanced_within(old self, top, from, to, ticks)
  claim result == was.total_rate(from, to) and -(1 << 119) <= result <= 1 << 119

  simd512.enable()
  @count_redone()
  (between, rate_of_ends) = @advance_cut_ends(contest, range, ticks)
  spec cut = self
  rate_between = @advance_whole_lanes(contest, between, ticks)
  proof parts_have_advanced(self, cut, old self, top, range, between, ticks)

  rate = rate_of_ends + rate_between
  spec advanced = self
  proof books_are_small(old self, top)
  @take_in_gain(contest, rate * ticks)
  proof gain_is_taken_in(self, advanced, old self, top, from, to, ticks)
  rate
}

// The lanes from start up to, but not including, end.
data LaneRange { start: Int, end: Int }

// Advances the entries in the lanes that a range's ends cut through. Returns the lanes between
// those, and the sum of the rates that it advanced.
inline fn Tournament.advance_cut_ends(
  edit self,
  contest: Contest,
  range: Span,
  ticks: u64,
) -> (LaneRange, i128) {
  spec top = contest.node()
  spec from = range.start_in(top)
  spec to = range.end_in(top)
  spec was = (old self).snapshot()

  decreases 2 * contest.level
  proved require @is_at(contest), @all_sound_below(top), range.end <= @size(), range.overlaps(top)
  proved require @can_advance(from, to, ticks)
  claim @has_advanced_around(old self, top, range, result.0, ticks)
  claim result.1 == (old self).rate_around(top, range, result.0)

  proof has_lanes(self, top)
  (first, last) = contest.lanes_in(range)
  var start: Int = first, end: Int = last + 1, rate: i128 = 0

  // A lane at level 0 is one entry, which can't be cut.
  if contest.level > 0 {
    // allow(deep-input): there are at most 12 levels.
    if range.start > contest.start_of(first) {
      spec cut_end = range.end_in(top.child(first))
      rate += @advance_part(@below(contest, first), range, ticks)
      start += 1
      proof child_has_advanced(self, old self, top, first, from, cut_end, ticks)
    }

    if start < end and range.end < min(contest.start_of(end), @entries.size) {
      spec before = self
      spec cut_start = top.child(last).start()
      proof rates_stay(@snapshot(), was, cut_start, to)
      rate += @advance_part(@below(contest, last), range, ticks)
      end -= 1
      proof child_has_advanced(self, before, top, last, cut_start, to, ticks)
    }
  }

  (LaneRange { start, end }, rate)
}

// Advances all of the entries in some lanes, and returns the sum of their rates.
inline fn Tournament.advance_whole_lanes(
  edit self,
  contest: Contest,
  lanes: LaneRange,
  ticks: u64,
) -> i128 {
  spec top = contest.node()
  spec from = (old self).edge_of(top, lanes.start)
  spec to = (old self).edge_of(top, lanes.end)

  proved require @is_at(contest), 0 <= lanes.start <= lanes.end <= @lanes_of(top)
  proved require @all_sound_below(top), @can_advance(from, to, ticks)
  claim @has_advanced_below(old self, top, from, to, ticks)
  claim result == @snapshot().total_rate(from, to)

  if contest.level == 0 {
    @advance_entries(contest, lanes.start, lanes.end, ticks)
  } else {
    @advance_by_clocks(contest, lanes.start, lanes.end, ticks)
  }

  proof has_lanes(self, top)
  @rate_of_lanes(contest, lanes.start, lanes.end)
}

// Brings a contest's own records up to date, once the entries below it have gained so much in all.
inline fn Tournament.take_in_gain(edit self, contest: Contest, gain: i128) {
  spec top = contest.node()

  proved require @is_at(contest),
    @is_scaled(),
    @all_sound_below(top),
    @books(top).is_small(),
    is_small(gain)
  claim @only_rewrote(old self, top) and @is_played(top, 0)
  claim @books(top) == (old self).books(top).plus(Sum { value: gain })

  @add_to_sum(contest, Sum { value: gain })
  proof below_is_kept(self, old self, top)
  proof rivals_are_narrow(self, top)
  _ = @play(contest)
  @record_expiry(contest)
}

// Advances all of the entries in some lanes, by their contests' clocks.
inline fn Tournament.advance_by_clocks(
  edit self,
  contest: Contest,
  start: Int,
  end: Int,
  ticks: u64,
) {
  spec top = contest.node()
  spec from = (old self).edge_of(top, start)
  spec to = (old self).edge_of(top, end)

  proved require @is_at(contest), contest.level > 0, 0 <= start <= end <= @lanes_of(top)
  proved require @all_sound_below(top), @can_advance(from, to, ticks)
  claim @has_advanced_below(old self, top, from, to, ticks)

  proof has_lanes(self, top)
  @add_to_offsets(contest, start, end, ticks)
  spec shifted = self
  proof {
    views_move(self, old self, top, start, end, ticks)
    shifted_lanes_lag(self, old self, top, start, end, ticks)
    stays_scaled(self, old self, from, to, ticks)
    prove @only_changed(old self, top) and @has_node_of(old self, top) and @has_rates_of(old self)
  }

  var late = @expired(contest, start, end, ticks)
  proof only_expired_lag(self, top, start, end, late, ticks)
  spec var was_late = late
  while late.take_first() is some(lane) {
    invariant @only_caught_up(shifted, top) and @verdict(top) == shifted.verdict(top)
    invariant @lags_in(top, late, ticks) and was_late == late
    decreases late.bits

    spec before = self
    _ = @catch_up(@below(contest, lane), ticks)
    proof one_lane_caught_up(self, before, top, lane, was_late, late, ticks)
    spec was_late = late
  }

  proof no_lane_lags(self, top, late, ticks)
  proof books_are_kept(self, shifted)
}

inline fn Tournament.add_to_offsets(edit self, contest: Contest, start: Int, end: Int, ticks: u64) {
  proved require @is_at(contest), contest.level > 0
  claim @has_added_to_offsets(old self, contest.node(), start, end, ticks)

  edit offsets = @results[@home_below(contest)].offsets
  for lane in 0..width {
    offsets[lane] +%= if is_between(lane, start, end) { ticks } else { 0 }
  }
}

inline fn Tournament.advance_entries(
  edit self,
  contest: Contest,
  start: Int,
  end: Int,
  ticks: u64,
) {
  spec node = contest.node()
  spec from = (old self).edge_of(node, start)
  spec to = (old self).edge_of(node, end)

  proved require @is_at(contest), contest.level == 0, 0 <= start <= end <= @lanes_of(node)
  proved require @can_advance(from, to, ticks)
  claim @has_advanced_below(old self, node, from, to, ticks) by {
    block_has_advanced(self, old self, node, start, end, ticks)
  }

  if not @has_rows(contest) {
    for edit entry in @entries[contest.start_of(start)..contest.start_of(end)] {
      entry = entry.after(ticks)
    }

    return
  }

  advance_block(edit @entries.chunk(contest.index, width), start, end, ticks)
}

inline fn advance_block(edit block: [Entry], start: Int, end: Int, ticks: u64) {
  require block.size == width
  claim every lane in 0..width {
    block[lane]
      == if start <= lane < end { (old block)[lane].after(ticks) } else { (old block)[lane] }
  }

  var values = [0; width], rates = [0; width]
  for lane in 0..width {
    (values[lane], rates[lane]) = (block[lane].value, block[lane].rate)
  }

  for lane in 0..width {
    entry = Entry { value: values[lane], rate: rates[lane] }
    values[lane] = if is_between(lane, start, end) { entry.after(ticks).value } else { entry.value }
  }

  for lane in 0..width {
    block[lane] = Entry { value: values[lane], rate: rates[lane] }
  }
}

// Redoes a contest whose clock has just moved on by some ticks, and so passed its expiry. Returns
// whether it has a new winner.
simd fn Tournament.catch_up(edit self, contest: Contest, ticks: u64) -> Bool {
  spec top = contest.node()

  decreases contest.level
  proved require @is_at(contest), @is_scaled(), @all_played(top, ticks)
  claim @only_caught_up(old self, top) and @all_played(top, 0)
  claim result or @verdict(top).has_entries_of((old self).verdict(top))

  simd512.enable()
  @count_redone()
  if @is_large() and contest.level == 1 { @results[contest.index].prefetch_rows() }

  var is_stale = has_run_out(@reign_left(contest), ticks)
  proof has_lanes(self, top)
  prove @is_played(top, ticks)
  if contest.level > 0 {
    var late = @expired(contest, 0, @rival_count(contest), ticks)
    proof only_expired_lag(self, top, 0, @lanes_of(top), late, ticks)
    spec var was_late = late
    while late.take_first() is some(lane) {
      invariant @only_caught_up(old self, top) and @lags_in(top, late, ticks) and was_late == late
      invariant @verdict(top).has_entries_of((old self).verdict(top))
      invariant is_stale or @field(top).is_settled(@verdict(top))
      decreases late.bits

      spec before = self

      // allow(deep-input): there are at most 12 levels.
      has_new_rival = @catch_up(@below(contest, lane), ticks)
      proof one_lane_caught_up(self, before, top, lane, was_late, late, ticks)
      if has_new_rival and not is_stale {
        spec caught_up = self
        proof other_lanes_stay_settled(@field(top), before.field(top), @verdict(top), lane)
        is_stale = not @admit_both(contest, lane)
        proof below_is_kept(self, caught_up, top)
      }

      spec was_late = late
    }

    proof no_lane_lags(self, top, late, ticks)
  }

  spec unplayed = self
  proof rivals_are_narrow(self, top)
  has_new_winner = is_stale and @play(contest)
  @record_expiry(contest)
  proof below_is_kept(self, unplayed, top)
  has_new_winner
}

inline fn Tournament.admit_both(edit self, contest: Contest, lane: Lane) -> Bool {
  spec node = contest.node()

  proved require @is_at(contest), lane < @lanes_of(node)
  proved require @field(node).is_settled_but(@verdict(node), :max, lane, lane)
  claim @only_replayed(old self, node) and @verdict(node).has_entries_of((old self).verdict(node))
  claim if result { @field(node).is_settled(@verdict(node)) }

  if not @admit(contest, :max, lane) { return false }
  prove @field(node).is_settled_but(@verdict(node), :min, lane, -1)
  if not @admit(contest, :min, lane) { return false }
  true
}

inline fn Tournament.count_redone(edit self) {
  claim @is_like(old self) and @has_views_of(old self) by { all_is_kept(self, old self) }

  @redone +%= 1
}

// Whether the time that's left has gone below 0 in the last few ticks, and so round the clock.
inline fn has_run_out(left: u64, ticks: u64) -> Bool { left +% ticks < ticks }

// Returns the lanes that have expired of some contests below one, whose clocks have all just moved
// on by some ticks.
inline fn Tournament.expired(self, contest: Contest, start: Int, end: Int, ticks: u64) -> LaneSet {
  proved require @is_at(contest), contest.level > 0, 0 <= start <= end <= @lanes_of(contest.node())
  claim @has_expired(contest.node(), start, end, ticks, result)

  proof has_children(self, contest.node())
  holds_for = @results[@home_below(contest)].holds_for(contest.now)
  LaneSet.of(lane => has_run_out(holds_for[lane], ticks)).between(start, end)
}
