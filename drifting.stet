// An array whose entries each change at their own steady rate.
//
// A range runs from start up to, but not including, end. As with a List, it's a caller's mistake to
// give a position or a range that's outside the array.

pub module

must only panic explicitly

import ./alarm { Watch }
import ./entry
import ./outlook { Outlook }
import ./race
import ./tally { Wanted }
import ./tournament { Span, Tournament }
import ./watchlist { Watchlist }

pub type Entry = entry.Entry
pub type Ticks = entry.Ticks
pub type Position = race.Position
pub type Side = race.Side
pub type Leader = race.Contender
pub type Alarm = alarm.Alarm
pub type Direction = alarm.Direction

// The entry at this position will become due after so many ticks.
pub data NextAlarm { ticks: Ticks, position: Position }

// How far a stopping advance moved, and the positions that became due at that tick, lowest first.
pub data Stop { ticks: Ticks, positions: List<Position> }

// An advance was refused, because a value wouldn't fit in an Int. This is the lowest such position.
pub data Overflow { position: Position }

Overflow is Shown {
  fn text(self) -> Text { "the value at position {@position} would overflow" }
}

pub type DriftingArray {
  tournament: Tournament,
  outlook: Outlook,
  // This is none until the first alarm is given.
  watchlist: Box<Watchlist>? = none,
  pub readonly size: Size,
}
  claim @tournament.size() == @size and @tournament.is_sound() and @outlook.is_sound(@tournament)

pub fn DriftingArray.new(entries: [Entry]) -> DriftingArray {
  claim result.size == entries.size
  claim every i, entry in entries { result.holds(i, entry) }

  DriftingArray.from_list(entries)
}

// The same as new, but it keeps the list, which saves a copy if the caller has finished with it.
pub fn DriftingArray.from_list(take entries: List<Entry>) -> DriftingArray {
  claim result.size == entries.size
  claim every i, entry in entries { result.holds(i, entry) }

  size = entries.size
  tournament = Tournament.of(entries)
  outlook = if size == 0 { Outlook {} } else { Outlook.of(tournament) }
  DriftingArray { tournament, outlook, size }
}

// Returns a position's current value, and its rate.
pub fn DriftingArray.get(self, position: Int) -> Entry {
  require 0 <= position < @size
  claim @holds(position, result)

  @tournament.get(position)
}

// Gives a position a new value and rate, starting now. It keeps its alarm.
pub fn DriftingArray.set(edit self, position: Int, entry: Entry) {
  require 0 <= position < @size
  claim @size == old @size
  claim @holds(position, entry)
  claim every i in 0..@size { i == position or @has_moved(old self, i, 0) }

  @tournament.set(position, entry)
  @outlook.forget()
  if edit @watchlist is some(watchlist) and watchlist.alarm(position) is some(alarm) {
    watchlist.set(position, Watch.of(alarm, entry))
  }
}

// Returns the entry with the highest value for :max, or the lowest for :min. A tie goes to the
// lowest position. An empty array has no leader.
pub fn DriftingArray.leader(self, side: Side) -> Leader? {
  claim (result is none) == (@size == 0)
  claim if result is some(leader) { @is_leader(leader, side, 0, @size) }

  if @size == 0 { none } else { @tournament.leader(side) }
}

// The same as leader, for one range.
pub fn DriftingArray.leader_in(self, side: Side, start: Int, end: Int) -> Leader? {
  require 0 <= start <= end <= @size
  claim (result is none) == (start == end)
  claim if result is some(leader) { @is_leader(leader, side, start, end) }

  if start == end { none } else { @tournament.leader_in(side, Span { start, end }) }
}

// Returns the exact sum of the values, which may be too large for an Int.
pub fn DriftingArray.total(self) -> i128 {
  claim result == range_list(0, @size).sum(i => @value_at(i))

  if @size == 0 { 0 } else { @tournament.total() }
}

// The same as total, for one range.
pub fn DriftingArray.total_in(self, start: Int, end: Int) -> i128 {
  require 0 <= start <= end <= @size
  claim result == range_list(start, end).sum(i => @value_at(i))

  if start == end { 0 } else { @tournament.total_in(Span { start, end }) }
}

// Returns the fewest ticks that the whole array has to advance for another entry to lead, or none
// if the leader will never change. The answer is exact even if a value would overflow before then.
pub fn DriftingArray.next_change(self, side: Side) -> Ticks? {
  claim if @leader(side) is some(leader) {
    every ticks: i128 {
      if ticks >= 0 {
        @is_passed(leader, side, ticks) == (result is some(wait) and ticks >= wait)
      }
    }
  } else {
    result is none
  }

  if @size == 0 { none } else { i128(try @outlook.lead_lasts(@tournament, side)) + 1 }
}

// Adds rate × ticks to every value. If any would overflow, it fails and changes nothing.
pub fn DriftingArray.advance(edit self, ticks: Ticks) fails Overflow {
  claim succeeds == (old self).all_fit(0, @size, ticks)
  claim if fails Overflow { position } { @overflows_first(position, 0, @size, ticks) }
  claim @size == old @size
  claim if fails { identical(self, old self) }
  claim if succeeds {
    every i in 0..@size { @has_moved(old self, i, ticks) }
  }

  @advance_in(0, @size, ticks)
}

// The same as advance, for one range. Time stands still for the other entries.
pub fn DriftingArray.advance_in(edit self, start: Int, end: Int, ticks: Ticks) fails Overflow {
  require 0 <= start <= end <= @size
  claim succeeds == (old self).all_fit(start, end, ticks)
  claim if fails Overflow { position } { @overflows_first(position, start, end, ticks) }
  claim @size == old @size
  claim if fails { identical(self, old self) }
  claim if succeeds {
    every i in 0..@size {
      @has_moved(old self, i, if start <= i < end { ticks } else { 0 })
    }
  }

  if start == end { return }

  redone_before = @tournament.redone
  if @tournament.advance(Span { start, end }, ticks) is some(position) {
    fail Overflow { position }
  }

  // Only entries that never move can take 2^64 ticks, and their alarms don't change.
  if edit @watchlist is some(watchlist) and u64.of(ticks) is some(short_ticks) {
    watchlist.advance(start, end, short_ticks)
  }

  if end - start == @size and u64.of(ticks) is some(short_ticks) {
    @outlook.follow(
      @tournament,
      short_ticks,
      @tournament.redone -% redone_before,
      proof_only(old @tournament),
    )
  } else {
    @outlook.forget()
  }
}

// Returns a position's alarm, or none if it has none.
pub fn DriftingArray.alarm(self, position: Int) -> Alarm? {
  require 0 <= position < @size

  (try @watchlist).alarm(position)
}

// Gives a position an alarm, in place of any that it had.
pub fn DriftingArray.set_alarm(edit self, position: Int, alarm: Alarm) {
  require 0 <= position < @size

  watch = Watch.of(alarm, @get(position))
  if @watchlist is none { @watchlist = Box.of(Watchlist(0, @size)) }
  if edit @watchlist is some(watchlist) { watchlist.set(position, watch) }
}

// Takes away a position's alarm, if it has one.
pub fn DriftingArray.clear_alarm(edit self, position: Int) {
  require 0 <= position < @size

  if edit @watchlist is some(watchlist) and watchlist.alarm(position) is not none {
    watchlist.set(position, Watch {})
  }
}

// Returns how many entries are due: at or below the level of a falling alarm, or at or above that
// of a rising one.
pub fn DriftingArray.count_due(self) -> Size { @count_due_in(0, @size) }

// The same as count_due, for one range.
pub fn DriftingArray.count_due_in(self, start: Int, end: Int) -> Size {
  require 0 <= start <= end <= @size

  if @watchlist is some(watchlist) { watchlist.tally_in(start, end).due } else { 0 }
}

// Returns the positions that are due, lowest first.
pub fn DriftingArray.due(self) -> List<Position> { @due_in(0, @size) }

// The same as due, for one range.
pub fn DriftingArray.due_in(self, start: Int, end: Int) -> List<Position> {
  require 0 <= start <= end <= @size

  @positions_in(start, end, :due)
}

// Returns the fewest ticks that the array has to advance for an entry that isn't due to become due,
// or none if that never happens. A tie goes to the lowest position. The answer is exact even if a
// value would overflow before then.
pub fn DriftingArray.next_alarm(self) -> NextAlarm? { @next_alarm_in(0, @size) }

// The same as next_alarm, for one range.
pub fn DriftingArray.next_alarm_in(self, start: Int, end: Int) -> NextAlarm? {
  require 0 <= start <= end <= @size

  arrival = try (try @watchlist).tally_in(start, end).arrival
  NextAlarm { ticks: i128(arrival.last) + 1, position: arrival.position }
}

// Advances to the next alarm, or by some ticks if that's less. It fails exactly when an ordinary
// advance by the ticks that it would really move does, and then changes nothing.
pub fn DriftingArray.advance_to_alarm(edit self, most_ticks: Ticks) -> Stop fails Overflow {
  @advance_to_alarm_in(0, @size, most_ticks)
}

// The same as advance_to_alarm, for one range. The other entries' alarms don't stop it.
pub fn DriftingArray.advance_to_alarm_in(edit self, start: Int, end: Int, most_ticks: Ticks) -> Stop
    fails Overflow {
  require 0 <= start <= end <= @size

  stop = if @next_alarm_in(start, end) is some(next) and next.ticks <= most_ticks {
    Stop { ticks: next.ticks, positions: @positions_in(start, end, :nearing(u64(next.ticks - 1))) }
  } else {
    Stop { ticks: most_ticks, positions: [] }
  }

  @advance_in(start, end, stop.ticks)
  stop
}

fn DriftingArray.positions_in(self, start: Size, end: Size, wanted: Wanted) -> List<Position> {
  var found = List<Position>()
  if @watchlist is some(watchlist) { watchlist.list(start, end, wanted, edit found) }
  found
}

// The claims above are written in terms of these definitions, which are never compiled. Their
// arithmetic is exact.

pub spec fn DriftingArray.value_at(self, position: Int) -> Int {
  @tournament.snapshot().at(position).value
}

pub spec fn DriftingArray.rate_at(self, position: Int) -> Int {
  @tournament.snapshot().at(position).rate
}

pub spec fn DriftingArray.value_after(self, position: Int, ticks: Int) -> Int {
  @value_at(position) + @rate_at(position) * ticks
}

pub spec fn DriftingArray.holds(self, position: Int, entry: Entry) -> Bool {
  @value_at(position) == entry.value and @rate_at(position) == entry.rate
}

// Whether a position's entry is the one that it had before, some ticks later.
pub spec fn DriftingArray.has_moved(
  self,
  before: DriftingArray,
  position: Int,
  ticks: Int,
) -> Bool {
  @value_at(position) == before.value_after(position, ticks)
    and @rate_at(position) == before.rate_at(position)
}

// Whether every value in the range would still fit in an Int after some ticks.
pub spec fn DriftingArray.all_fit(self, start: Int, end: Int, ticks: Int) -> Bool {
  every i in start..end { Int.min_value() <= @value_after(i, ticks) <= Int.max_value() }
}

pub spec fn DriftingArray.overflows_first(
  self,
  position: Int,
  start: Int,
  end: Int,
  ticks: Int,
) -> Bool {
  start <= position < end
    and @all_fit(start, position, ticks)
    and not @all_fit(start, position + 1, ticks)
}

// Whether this is the range's best entry, and the first of any that are as good.
pub spec fn DriftingArray.is_leader(
  self,
  leader: Leader,
  side: Side,
  start: Int,
  end: Int,
) -> Bool {
  start <= leader.position < end
    and @holds(leader.position, leader.entry())
    and every i in start..end {
      (if side == :max { @value_at(i) <= leader.value } else { @value_at(i) >= leader.value })
        and (if i < leader.position { @value_at(i) != leader.value })
    }
}

// Whether some entry would lead instead, if the whole array were advanced by some ticks.
pub spec fn DriftingArray.is_passed(self, leader: Leader, side: Side, ticks: Int) -> Bool {
  any i in 0..@size {
    side.ranks_above(
      @value_after(i, ticks),
      i,
      @value_after(leader.position, ticks),
      leader.position,
    )
  }
}

// Values move in straight lines, so any that fit at some time fit until then.
internal proof fn fit_until(array: DriftingArray, start: Int, end: Int, ticks: Int, until: Int) {
  claim if 0 <= ticks <= until and array.all_fit(start, end, until) {
    array.all_fit(start, end, ticks)
  }
}
