// An array whose entries each change at their own steady rate.
//
// A range runs from start up to, but not including, end. As with a List, it's a caller's mistake to
// give a position or a range that's outside the array.
//
// The terms in the claims are defined in drifting/definitions.stet.

pub module

part drifting/advancing, drifting/definitions, proofs/drifting

must only panic explicitly

import ./alarm { Watch, standing_is_exact, watch_grows_older }
import ./entry { fits }
import ./outlook { Outlook }
import ./race
import ./tally { Wanted }
import ./timetable
import ./tournament { Span, Tournament }
import ./watchlist { Watchlist }

pub type Entry = entry.Entry
pub type Ticks = entry.Ticks
pub type Position = race.Position
pub type Side = race.Side
pub type Leader = race.Contender
pub type Alarm = alarm.Alarm
pub type Direction = alarm.Direction
pub type Step = timetable.Step

// The entry at this position will become due after so many ticks.
pub data NextAlarm { ticks: Ticks, position: Position }

// How far a stopping advance moved, and the positions that became due at that tick, lowest first.
pub data Stop { ticks: Ticks, positions: List<Position> }

// Other packages can't print a record that holds a list, unless it says how.
Stop is Shown {
  fn text(self) -> LogLine { "Stop \{ ticks: {@ticks}, positions: {@positions} }" }
}

// An advance was refused, because a value wouldn't fit in an Int. This is the lowest such position.
pub data Overflow { position: Position }

Overflow is Shown {
  fn text(self) -> Text { "the value at position {@position} would overflow" }
}

pub type DriftingArray {
  tournament: Tournament,
  outlook: Outlook,
  // This is none until the first alarm is given.
  watchlist: Box<Watchlist>? = none,
  pub readonly size: Size,
}
  claim @tournament.size() == @size and @tournament.is_sound() and @outlook.is_sound(@tournament)
  claim @has_sound_alarms()

pub fn DriftingArray.new(entries: [Entry]) -> DriftingArray {
  claim result.size == entries.size
  claim every i, entry in entries { result.holds(i, entry) }
  claim every i in 0..result.size { result.alarm_at(i) is none }

  DriftingArray.from_list(entries)
}

// The same as new, but it keeps the list, which saves a copy if the caller has finished with it.
pub fn DriftingArray.from_list(take entries: List<Entry>) -> DriftingArray {
  claim result.size == entries.size
  claim every i, entry in entries { result.holds(i, entry) }
  claim every i in 0..result.size { result.alarm_at(i) is none }

  size = entries.size
  tournament = Tournament.of(entries)
  outlook = if size == 0 { Outlook {} } else { Outlook.of(tournament) }
  DriftingArray { tournament, outlook, size }
}

// Returns a position's current value, and its rate.
pub fn DriftingArray.get(self, position: Int) -> Entry {
  require 0 <= position < @size
  claim @holds(position, result)

  @tournament.get(position)
}

// Gives a position a new value and rate, starting now. It keeps its alarm.
pub fn DriftingArray.set(edit self, position: Int, entry: Entry) {
  require 0 <= position < @size
  claim @size == old @size
  claim @holds(position, entry)
  claim every i in 0..@size { i == position or @has_moved(old self, i, 0) }
  claim @has_alarms_of(old self)

  @tournament.set(position, entry)
  @outlook.forget()
  if edit @watchlist is some(watchlist) and watchlist.alarm(position) is some(alarm) {
    watchlist.set(position, Watch.of(alarm, entry))
  }
}

// Returns the entry with the highest value for :max, or the lowest for :min. A tie goes to the
// lowest position. An empty array has no leader.
pub fn DriftingArray.leader(self, side: Side) -> Leader? {
  claim (result is none) == (@size == 0)
  claim if result is some(leader) { @is_leader(leader, side, 0, @size) }

  if @size == 0 { none } else { @tournament.leader(side) }
}

// The same as leader, for one range.
pub fn DriftingArray.leader_in(self, side: Side, start: Int, end: Int) -> Leader? {
  require 0 <= start <= end <= @size
  claim (result is none) == (start == end)
  claim if result is some(leader) { @is_leader(leader, side, start, end) }

  if start == end { none } else { @tournament.leader_in(side, Span { start, end }) }
}

// Returns the exact sum of the values, which may be too large for an Int.
pub fn DriftingArray.total(self) -> i128 {
  claim result == range_list(0, @size).sum(i => @value_at(i))

  if @size == 0 { 0 } else { @tournament.total() }
}

// The same as total, for one range.
pub fn DriftingArray.total_in(self, start: Int, end: Int) -> i128 {
  require 0 <= start <= end <= @size
  claim result == range_list(start, end).sum(i => @value_at(i))

  if start == end { 0 } else { @tournament.total_in(Span { start, end }) }
}

// Returns the fewest ticks that the whole array has to advance for another entry to lead, or none
// if the leader will never change. The answer is exact even if a value would overflow before then.
pub fn DriftingArray.next_change(self, side: Side) -> Ticks? {
  claim if @leader(side) is some(leader) {
    every ticks: i128 {
      if ticks >= 0 {
        @is_passed(leader, side, ticks) == (result is some(wait) and ticks >= wait)
      }
    }
  } else {
    result is none
  }

  if @size == 0 { none } else { i128(try @outlook.lead_lasts(@tournament, side)) + 1 }
}

// Adds rate × ticks to every value. If any would overflow, it fails and changes nothing.
pub fn DriftingArray.advance(edit self, ticks: Ticks) fails Overflow {
  claim succeeds == (old self).all_fit(0, @size, ticks)
  claim if fails Overflow { position } { @overflows_first(position, 0, @size, ticks) }
  claim @size == old @size
  claim @has_alarms_of(old self)
  claim if fails { identical(self, old self) }
  claim if succeeds { @has_advanced(old self, 0, @size, ticks) }

  if @size > 0 { @pass_time(Span { start: 0, end: @size }, ticks) }
}

// The same as advance, for one range. Time stands still for the other entries.
pub fn DriftingArray.advance_in(edit self, start: Int, end: Int, ticks: Ticks) fails Overflow {
  require 0 <= start <= end <= @size
  claim succeeds == (old self).all_fit(start, end, ticks)
  claim if fails Overflow { position } { @overflows_first(position, start, end, ticks) }
  claim @size == old @size
  claim @has_alarms_of(old self)
  claim if fails or start == end or ticks == 0 { identical(self, old self) }
  claim if succeeds { @has_advanced(old self, start, end, ticks) }

  // Unlike `advance`, this neither looks ahead nor drops the outlook if no entry gets any time.
  if start < end and ticks > 0 { @pass_time(Span { start, end }, ticks) }
}

// Takes each step in turn, as an advance of its range. If any value would overflow on the way, it
// fails and takes none of them.
pub fn DriftingArray.advance_by_timetable(edit self, steps: [Step]) fails Overflow {
  // A timetable with a bad range panics, so it's never taken or refused.
  claim timetable.are_within(steps, @size)
  claim succeeds == every i in 0..@size { (old self).fits_after(steps, i) }
  claim if fails Overflow { position } { @overflows_first_after(steps, position) }
  claim @size == old @size
  claim @has_alarms_of(old self)
  claim if fails { identical(self, old self) }
  claim if succeeds { @has_followed(old self, steps) }

  // As a `require`, this would get each caller a slow-guard warning, which a package can't silence.
  if not steps.all(step => 0 <= step.start <= step.end <= @size) {
    panic("a step of the timetable has a bad range")
  }

  if @size == 0 { return }
  if timetable.refused_position(@tournament, steps) is some(position) { fail Overflow { position } }

  for at, step in steps {
    invariant @has_followed(old self, steps[..at]) and @has_alarms_of(old self)

    proof next_step_fits(self, old self, steps, at)
    @advance_in(step.start, step.end, step.ticks) catch _ { never }
  }
}

// Returns a position's alarm, or none if it has none.
pub fn DriftingArray.alarm(self, position: Int) -> Alarm? {
  require 0 <= position < @size
  claim result == @alarm_at(position)

  (try @watchlist).alarm(position)
}

// Gives a position an alarm, in place of any that it had.
pub fn DriftingArray.set_alarm(edit self, position: Int, alarm: Alarm) {
  require 0 <= position < @size
  claim @only_gave_alarm(old self, position, alarm)

  watch = Watch.of(alarm, @get(position))
  if @watchlist is none { @watchlist = Box.of(Watchlist(0, @size)) }
  if edit @watchlist is some(watchlist) { watchlist.set(position, watch) }
}

// Takes away a position's alarm, if it has one.
pub fn DriftingArray.clear_alarm(edit self, position: Int) {
  require 0 <= position < @size
  claim @only_gave_alarm(old self, position, none)

  if edit @watchlist is some(watchlist) and watchlist.alarm(position) is not none {
    watchlist.set(position, Watch {})
  }
}

// Returns how many entries are due: at or below the level of a falling alarm, or at or above that
// of a rising one.
pub fn DriftingArray.count_due(self) -> Size {
  claim result == range_list(0, @size).count(i => @is_due_after(i, 0))

  @count_due_in(0, @size)
}

// The same as count_due, for one range.
pub fn DriftingArray.count_due_in(self, start: Int, end: Int) -> Size {
  require 0 <= start <= end <= @size
  claim result == range_list(start, end).count(i => @is_due_after(i, 0))

  proof standings_are_exact(self, 0)
  if @watchlist is some(watchlist) { watchlist.tally_in(start, end).due } else { 0 }
}

// Returns the positions that are due, lowest first.
pub fn DriftingArray.due(self) -> List<Position> {
  claim result == range_list(0, @size).filter(i => @is_due_after(i, 0))

  @due_in(0, @size)
}

// The same as due, for one range.
pub fn DriftingArray.due_in(self, start: Int, end: Int) -> List<Position> {
  require 0 <= start <= end <= @size
  claim result == range_list(start, end).filter(i => @is_due_after(i, 0))

  proof standings_are_exact(self, 0)
  @positions_in(start, end, :due)
}

// Returns the fewest ticks that the array has to advance for an entry that isn't due to become due,
// or none if that never happens. A tie goes to the lowest position. The answer is exact even if a
// value would overflow before then.
pub fn DriftingArray.next_alarm(self) -> NextAlarm? {
  claim @is_next_alarm(result, 0, @size)

  @next_alarm_in(0, @size)
}

// The same as next_alarm, for one range.
pub fn DriftingArray.next_alarm_in(self, start: Int, end: Int) -> NextAlarm? {
  require 0 <= start <= end <= @size
  claim @is_next_alarm(result, start, end)

  arrival = try (try @watchlist).tally_in(start, end).arrival
  NextAlarm { ticks: i128(arrival.last) + 1, position: arrival.position }
}

// Advances to the next alarm, or by some ticks if that's less. It fails exactly when an ordinary
// advance by the ticks that it would really move does, and then changes nothing.
pub fn DriftingArray.advance_to_alarm(edit self, most_ticks: Ticks) -> Stop fails Overflow {
  spec ticks = (old self).ticks_to_stop(0, old @size, most_ticks)

  claim succeeds == (old self).all_fit(0, @size, ticks)
  claim if fails Overflow { position } { @overflows_first(position, 0, @size, ticks) }
  claim @size == old @size
  claim @has_alarms_of(old self)
  claim if fails { identical(self, old self) }
  claim if succeeds {
    result.ticks == ticks and @has_stopped(old self, result, 0, @size)
  }

  stop = @next_stop(0, @size, most_ticks)
  @advance(stop.ticks)
  stop
}

// The same as advance_to_alarm, for one range. The other entries' alarms don't stop it.
pub fn DriftingArray.advance_to_alarm_in(edit self, start: Int, end: Int, most_ticks: Ticks) -> Stop
    fails Overflow {
  require 0 <= start <= end <= @size
  spec ticks = (old self).ticks_to_stop(start, end, most_ticks)
  claim succeeds == (old self).all_fit(start, end, ticks)
  claim if fails Overflow { position } { @overflows_first(position, start, end, ticks) }
  claim @size == old @size
  claim @has_alarms_of(old self)
  claim if fails or start == end or ticks == 0 { identical(self, old self) }
  claim if succeeds {
    result.ticks == ticks and @has_stopped(old self, result, start, end)
  }

  stop = @next_stop(start, end, most_ticks)
  @advance_in(start, end, stop.ticks)
  stop
}

fn DriftingArray.positions_in(self, start: Size, end: Size, wanted: Wanted) -> List<Position> {
  proved require start <= end <= @size
  claim result == range_list(start, end).filter(i => wanted.matches(@watch_at(i).standing))

  var found = List<Position>()
  if @watchlist is some(watchlist) { watchlist.list(start, end, wanted, edit found) }
  found
}
