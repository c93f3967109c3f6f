// A plain list of every entry as it is now, which is what a tournament stands for. This is only for
// claims.

import ../entry { Entry, fits }
import ../race { Contender, Position, Side }
import ../scale { Scale }

pub spec data Snapshot { entries: List<Entry> }

pub spec fn Snapshot.at(self, position: Int) -> Entry {
  if 0 <= position < @entries.size { @entries[position] } else { Entry { value: 0, rate: 0 } }
}

pub spec fn Snapshot.value_after(self, position: Int, ticks: Int) -> Int {
  @at(position).value + @at(position).rate * ticks
}

// Whether one entry would lead another after some ticks.
pub spec fn Snapshot.beats_after(self, side: Side, one: Int, other: Int, ticks: Int) -> Bool {
  side.ranks_above(@value_after(one, ticks), one, @value_after(other, ticks), other)
}

// Whether this is the range's best entry, and the first of any that are as good.
pub spec fn Snapshot.is_leader(self, leader: Contender, side: Side, start: Int, end: Int) -> Bool {
  start <= leader.position < end
    and @at(leader.position) == leader.entry()
    and every position in start..end { not @beats_after(side, position, leader.position, 0) }
}

// Whether the leader is passed after more than so many ticks and no sooner, or never if that's
// none.
pub spec fn Snapshot.lead_lasts(self, side: Side, last: u64?) -> Bool {
  every leader: Contender {
    if @is_leader(leader, side, 0, @entries.size) {
      every ticks: i128 {
        if ticks >= 0 {
          @is_passed(side, leader.position, ticks) == (last is some(until) and ticks > until)
        }
      }
    }
  }
}

pub spec fn Snapshot.is_passed(self, side: Side, leader: Int, ticks: Int) -> Bool {
  any position in 0..@entries.size { @beats_after(side, position, leader, ticks) }
}

// Whether the values in a range would all fit after some ticks, or did before them if it's
// negative.
pub spec fn Snapshot.all_fit(self, start: Int, end: Int, ticks: Int) -> Bool {
  every position in start..end { fits(@value_after(position, ticks)) }
}

// Whether this is the lowest position in a range whose value wouldn't fit, or none if they all
// would.
pub spec fn Snapshot.overflows_first(
  self,
  found: Position?,
  start: Int,
  end: Int,
  ticks: Int,
) -> Bool {
  position = found else return @all_fit(start, end, ticks)
  start <= position < end
    and @all_fit(start, position, ticks)
    and not fits(@value_after(position, ticks))
}

// Whether the entries in a range are those of another snapshot, some ticks later.
pub spec fn Snapshot.has_moved(self, before: Snapshot, start: Int, end: Int, ticks: Int) -> Bool {
  every position in start..end {
    @at(position).value == before.value_after(position, ticks)
      and @at(position).rate == before.at(position).rate
  }
}

// The same, and the other entries haven't changed.
pub spec fn Snapshot.has_advanced(
  self,
  before: Snapshot,
  start: Int,
  end: Int,
  ticks: Int,
) -> Bool {
  @entries.size == before.entries.size and every position: Int {
    (now, was) = (@at(position), before.at(position))
    now.rate == was.rate
      and now.value
        == if start <= position < end { before.value_after(position, ticks) } else { was.value }
  }
}

pub spec fn Snapshot.is_within(self, scale: Scale) -> Bool {
  every position: Int { scale.covers(@at(position).value, @at(position).rate) }
}

pub spec fn Snapshot.total(self, start: Int, end: Int) -> Int {
  opaque

  claim if end <= start { result == 0 }

  range_list(start, end).sum(position => @at(position).value)
}

pub spec fn Snapshot.total_rate(self, start: Int, end: Int) -> Int {
  opaque

  claim if end <= start { result == 0 }

  range_list(start, end).sum(position => @at(position).rate)
}

pub proof fn totals_split(now: Snapshot, start: Int, middle: Int, end: Int) {
  require start <= middle <= end
  claim now.total(start, end) == now.total(start, middle) + now.total(middle, end)
  claim now.total_rate(start, end) == now.total_rate(start, middle) + now.total_rate(middle, end)
}

pub proof fn totals_grow(now: Snapshot, start: Int, last: Int) {
  require start <= last
  claim now.total(start, last + 1) == now.total(start, last) + now.at(last).value
  claim now.total_rate(start, last + 1) == now.total_rate(start, last) + now.at(last).rate
}

pub proof fn totals_move(now: Snapshot, before: Snapshot, start: Int, end: Int, ticks: Int) {
  require now.has_moved(before, start, end, ticks)
  decreases max(end - start, 0)
  claim now.total(start, end) == before.total(start, end) + before.total_rate(start, end) * ticks
  claim now.total_rate(start, end) == before.total_rate(start, end)

  if start < end {
    totals_move(now, before, start, end - 1, ticks)
    totals_grow(now, start, end - 1)
  }
}

pub proof fn totals_differ_at(now: Snapshot, before: Snapshot, start: Int, end: Int, changed: Int) {
  require start <= changed < end
  require every position in start..end {
    position == changed or now.at(position) == before.at(position)
  }

  claim now.total(start, end) - now.at(changed).value
    == before.total(start, end) - before.at(changed).value
  claim now.total_rate(start, end) - now.at(changed).rate
    == before.total_rate(start, end) - before.at(changed).rate

  totals_move(now, before, start, changed, 0)
  totals_move(now, before, changed + 1, end, 0)
  totals_grow(now, start, changed)
  totals_grow(before, start, changed)
}

pub proof fn totals_are_bounded(now: Snapshot, start: Int, end: Int, ticks: Int) {
  spec most = (end - start) * (1 << 63)

  require start <= end, now.all_fit(start, end, ticks)
  decreases end - start

  claim -most <= now.total(start, end) <= most and -most <= now.total_rate(start, end) <= most
  claim -2 * most <= now.total_rate(start, end) * ticks <= 2 * most

  if start < end {
    totals_are_bounded(now, start, end - 1, ticks)
    totals_grow(now, start, end - 1)
  }
}

pub proof fn narrow_totals_fit(now: Snapshot, scale: Scale, start: Int, end: Int, size: Int) {
  require 0 <= start <= end <= size, now.is_within(scale), scale.suits_totals(size)
  claim fits(now.total(start, end)) and fits(now.total_rate(start, end))

  (values, rates) = (scale.value_limit(), scale.rate_limit())
  sum_bounds(range_list(start, end), position => now.at(position).value, -values, values)
  sum_bounds(range_list(start, end), position => now.at(position).rate, -rates, rates)
  prove (end - start) * values <= size * values and (end - start) * rates <= size * rates
}

pub proof fn rates_stay(now: Snapshot, before: Snapshot, start: Int, end: Int) {
  require every position in start..end { now.at(position).rate == before.at(position).rate }
  claim now.total_rate(start, end) == before.total_rate(start, end)
}

// What advancing the middle of a range does to its totals.
pub proof fn totals_advance(
  now: Snapshot,
  before: Snapshot,
  start: Int,
  from: Int,
  to: Int,
  end: Int,
  ticks: u64,
) {
  require 0 <= start <= from <= to <= end <= 1 << 56, now.has_advanced(before, from, to, ticks)
  claim now.total(start, end) == before.total(start, end) + before.total_rate(from, to) * ticks
  claim now.total_rate(start, end) == before.total_rate(start, end)

  totals_move(now, before, from, to, ticks)
  totals_move(now, before, to, end, 0)
}
