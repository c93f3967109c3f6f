// The alarms of a run of positions, in a tree of halves that ends in short blocks.
//
// An advance brings all the changes in its range nearer by the same ticks, so unlike the leaders,
// they keep their order. Each part of the tree tallies its entries, and an advance only opens the
// parts that have a change in it or that the ends of its range cut through.
//
// A part of the tree is only made when one of its positions is first given an alarm. So no call has
// to visit the whole array, not even the one that gives the first.

part proofs/watchlist

import ./alarm { Alarm, Watch }
import ./race { Position }
import ./tally { Change, Tally, Wanted }

const longest_block = 32

// This many halvings cut the longest list into blocks.
const most_levels = 51

// Each recursion counts these down. That shows that it's shallow without any proof about the tree,
// as it has to be shown when a program adds this package.
type Levels = Int where 0 <= it <= most_levels

pub type Watchlist {
  pub readonly start: Size,
  pub readonly end: Size,
  tally: Tally = Tally {},
  // The ticks that the tally has taken in and the parts haven't. Nothing changed during them.
  lag: u64 = 0,
  parts: Parts = :unwatched,
}

type Parts = unwatched | block(List<Watch>) | halves(Watchlist, Watchlist)

pub fn Watchlist.new(start: Size, end: Size) -> Watchlist {
  proved require start < end
  claim result.is_sound() and result.start == start and result.end == end
  claim every position in start..end { result.at(position) == Watch {} }

  Watchlist { start, end }
}

pub fn Watchlist.alarm(self, position: Position, levels: Levels = most_levels) -> Alarm? {
  decreases levels
  proved require @is_sound(), @fits_in(levels), @start <= position < @end
  claim result == @at(position).alarm

  match @parts {
    :unwatched => none
    :block(watches) => watches[position - @start].alarm
    :halves(low, high) => {
      half = if position < low.end { low } else { high }
      half.alarm(position, levels - 1)
    }
  }
}

pub fn Watchlist.tally_in(self, start: Size, end: Size, levels: Levels = most_levels) -> Tally {
  decreases 2 * levels + 1
  proved require @is_sound(), @fits_in(levels), @has_range(start, end)
  claim @is_tally(result, start, end)

  if start == end { return Tally {} }
  if start == @start and end == @end { @tally } else { @tally_parts(start, end, levels) }
}

// Appends the wanted positions in a range, lowest first.
pub fn Watchlist.list(
  self,
  start: Size,
  end: Size,
  wanted: Wanted,
  edit found: List<Position>,
  levels: Levels = most_levels,
) {
  decreases levels
  proved require @is_sound(), @fits_in(levels), @has_range(start, end)
  claim found == old found + @listed(start, end, wanted)

  proof if not wanted.may_be_in(@tally) { nothing_is_listed(self, start, end, wanted) }
  if start == end or not wanted.may_be_in(@tally) { return }

  in_parts = wanted.before(@lag) else return
  match @parts {
    :unwatched => {}
    :block(watches) => for position in start..end {
      invariant found == old found + @listed(start, position, wanted)

      proof list_grows(self, start, position, wanted)
      if in_parts.matches(watches[position - @start].standing) { found.push(position) }
    }
    :halves(low, high) => {
      cut = low.end.clamp(start, end)
      low.list(start, cut, in_parts, edit found, levels - 1)
      high.list(cut, end, in_parts, edit found, levels - 1)
      proof {
        list_is_kept(self, low, start, cut, wanted, in_parts)
        list_is_kept(self, high, cut, end, wanted, in_parts)
        lists_join(self, start, cut, end, wanted)
      }
    }
  }
}

pub fn Watchlist.set(edit self, position: Position, watch: Watch, levels: Levels = most_levels) {
  decreases levels
  proved require @is_sound(), @fits_in(levels), @start <= position < @end
  claim @is_sound() and @has_ends_of(old self)
  claim every other in @start..@end {
    @at(other) == if other == position { watch } else { (old self).at(other) }
  }

  @catch_up()
  if @parts is :unwatched { @divide() }

  match edit @parts {
    :unwatched => never
    :block(watches) => watches[position - @start] = watch
    :halves(low, high) => {
      edit half = if position < low.end { low } else { high }
      half.set(position, watch, levels - 1)
    }
  }

  @tally = @tally_parts(@start, @end, levels)
}

pub fn Watchlist.advance(
  edit self,
  start: Size,
  end: Size,
  ticks: u64,
  levels: Levels = most_levels,
) {
  decreases levels
  proved require @is_sound(), @fits_in(levels), @has_range(start, end)
  claim @is_sound() and @has_advanced(old self, start, end, ticks)

  if start == end or @tally.is_final() { return }
  if start == @start and end == @end and @tally.outlasts(ticks) { return @fall_behind(ticks) }

  @catch_up()
  match edit @parts {
    :unwatched => {}
    :block(watches) => advance_block(edit watches[start - @start..end - @start], ticks)
    :halves(low, high) => {
      cut = low.end.clamp(start, end)
      low.advance(start, cut, ticks, levels - 1)
      high.advance(cut, end, ticks, levels - 1)
    }
  }

  @tally = @tally_parts(@start, @end, levels)
}

fn Watchlist.tally_parts(self, start: Size, end: Size, levels: Levels) -> Tally {
  decreases 2 * levels
  proved require @has_sound_parts(), @fits_in(levels), @start <= start < end <= @end
  claim @is_tally(result, start, end)

  spec earlier = Watchlist { ..self, lag: 0 }
  prove every position in start..end { earlier.at(position) == @in_parts(position) }
  var tally = Tally {}
  proof nothing_is_tallied(earlier, start, if @parts is :unwatched { end } else { start })
  match @parts {
    :unwatched => {}
    :block(watches) => for position in start..end {
      invariant earlier.is_tally(tally, start, position)

      own = Tally.of(position, watches[position - @start].standing)
      proof tallies_join(earlier, tally, own, start, position, position + 1)
      tally = tally.joined(own)
    }
    :halves(low, high) => {
      cut = low.end.clamp(start, end)
      (in_low, in_high) =
        (low.tally_in(start, cut, levels - 1), high.tally_in(cut, end, levels - 1))
      proof {
        tally_is_kept(earlier, low, in_low, start, cut)
        tally_is_kept(earlier, high, in_high, cut, end)
        tallies_join(earlier, in_low, in_high, start, cut, end)
      }

      tally = in_low.joined(in_high)
    }
  }

  proof tally_ages(self, earlier, tally, start, end, @lag)
  tally.after(@lag)
}

// Advances every entry by some ticks in which none changes, without touching the parts.
fn Watchlist.fall_behind(edit self, ticks: u64) {
  proved require @is_sound(), @tally.outlasts(ticks)
  claim @is_sound() and @has_advanced(old self, @start, @end, ticks)

  // Time means nothing to these, and with no change ahead their lag could grow without limit.
  if @tally.is_final() { return }

  @tally = @tally.after(ticks)
  @lag += ticks
}

// Hands the lag down to the parts.
fn Watchlist.catch_up(edit self) {
  proved require @is_sound()
  claim @has_sound_parts() and @lag == 0 and @has_advanced(old self, @start, @end, 0)

  if @lag == 0 { return }

  lag = replace(edit @lag, 0)
  match edit @parts {
    :unwatched => {}
    :block(watches) => advance_block(edit watches, lag)
    :halves(low, high) => {
      proof tally_outlasts(low, low.tally, low.start, low.end, lag)
      proof tally_outlasts(high, high.tally, high.start, high.end, lag)
      low.fall_behind(lag)
      high.fall_behind(lag)
    }
  }
}

fn Watchlist.divide(edit self) {
  proved require @has_sound_parts(), @parts is :unwatched
  claim @has_sound_parts() and @parts is not :unwatched and @lag == old @lag
  claim @has_advanced(old self, @start, @end, 0)

  (size, middle) = (@end - @start, (@start + @end) / 2)
  @parts = if size <= longest_block {
    :block(List.filled(size, Watch {}))
  } else {
    :halves(Watchlist(@start, middle), Watchlist(middle, @end))
  }
}

fn advance_block(edit watches: [Watch], ticks: u64) {
  claim every i, watch in watches { watch == (old watches)[i].after(ticks) }

  for edit watch in watches { watch.standing = watch.standing.after(ticks) }
}

// The claims above are written in terms of these definitions.

// A position's watch as it is now.
pub spec fn Watchlist.at(self, position: Int) -> Watch {
  opaque

  @in_parts(position).after(@lag)
}

// A position's watch as it was before the lag.
spec fn Watchlist.in_parts(self, position: Int) -> Watch {
  match @parts {
    :unwatched => Watch {}
    :block(watches) => if 0 <= position - @start < watches.size {
      watches[position - @start]
    } else {
      Watch {}
    }
    :halves(low, high) => if position < low.end { low.at(position) } else { high.at(position) }
  }
}

pub spec fn Watchlist.is_sound(self) -> Bool {
  opaque

  @has_sound_parts() and @is_tally(@tally, @start, @end)
}

spec fn Watchlist.has_sound_parts(self) -> Bool {
  @start < @end
    and (every position in @start..@end { @in_parts(position).standing.outlasts(@lag) })
    and match @parts {
      :unwatched => true
      :block(watches) => watches.size == @end - @start
      :halves(low, high) => {
        @start == low.start < low.end
          and low.end == high.start < high.end == @end
          and @end - @start > longest_block
          and low.end == (@start + @end) / 2
          and low.is_sound()
          and high.is_sound()
      }
    }
}

spec fn Watchlist.fits_in(self, levels: Levels) -> Bool {
  @end - @start <= longest_block * (1 << levels)
}

// An empty range may be anywhere.
pub spec fn Watchlist.has_range(self, start: Int, end: Int) -> Bool {
  start == end or @start <= start < end <= @end
}

pub spec fn Watchlist.has_ends_of(self, before: Watchlist) -> Bool {
  @start == before.start and @end == before.end
}

pub spec fn Watchlist.has_advanced(
  self,
  before: Watchlist,
  start: Int,
  end: Int,
  ticks: u64,
) -> Bool {
  @has_ends_of(before) and every position in @start..@end {
    @at(position)
      == if start <= position < end {
        before.at(position).after(ticks)
      } else {
        before.at(position)
      }
  }
}

pub spec fn Watchlist.listed(self, start: Int, end: Int, wanted: Wanted) -> [Int] {
  opaque

  range_list(start, end).filter(position => wanted.matches(@at(position).standing))
}

pub spec fn Watchlist.count_due(self, start: Int, end: Int) -> Int {
  opaque

  claim 0 <= result <= max(end - start, 0)

  range_list(start, end).count(position => @at(position).standing.is_due())
}

pub spec fn Watchlist.is_tally(self, tally: Tally, start: Int, end: Int) -> Bool {
  opaque

  tally.due == @count_due(start, end)
    and (if tally.arrival is some(first) {
      start <= first.position < end and @at(first.position).standing == :nearing(first.last)
    })
    and (if tally.departure is some(first) {
      start <= first.position < end and @at(first.position).standing == :leaving(first.last)
    })
    and every position in start..end {
      match @at(position).standing {
        :nearing(last) => is_no_later(tally.arrival, position, last)
        :leaving(last) => is_no_later(tally.departure, position, last)
        :never_due | :always_due => true
      }
    }
}

spec fn is_no_later(change: Change?, position: Int, last: Int) -> Bool {
  change is some(first) and (first.last < last or first.last == last and first.position <= position)
}
