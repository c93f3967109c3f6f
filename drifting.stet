// An array whose entries each change at their own steady rate.
//
// A range runs from start up to, but not including, end. As with a List, it's a caller's mistake to
// give a position or a range that's outside the array.

pub module

// A panic would leave an advance half done, so every sum has to be proved to fit.
must only panic explicitly

import ./entry
import ./forecast
import ./race
import ./summary { Span }
import ./tournament { Tree, value_fits }

pub type Entry = entry.Entry
pub type Ticks = entry.Ticks
pub type Position = race.Position
pub type Side = race.Side
pub type Leader = race.Contender

// An advance was refused, because a value wouldn't fit in an Int. This is the lowest such position.
pub data Overflow { position: Position }

Overflow is Shown {
  fn text(self) -> Text { "the value at position {@position} would overflow" }
}

// An empty array has no tree.
pub type DriftingArray { tree: Tree?, pub readonly size: Size }
  claim if @tree is some(tree) {
    @size > 0 and tree.span() == Span { start: 0, end: @size }
  } else {
    @size == 0
  }

pub fn DriftingArray.new(entries: [Entry]) -> DriftingArray {
  claim result.size == entries.size
  claim every i, entry in entries { result.holds(i, entry) }

  if entries.is_empty() { return DriftingArray { tree: none, size: 0 } }

  DriftingArray { tree: Tree.of(entries, Span { start: 0, end: entries.size }), size: entries.size }
}

// Returns a position's current value, and its rate.
pub fn DriftingArray.get(self, position: Int) -> Entry {
  require 0 <= position < @size
  claim @holds(position, result)

  tree = @tree else panic("an array with entries has a tree")
  tree.get(position)
}

// Gives a position a new value and rate, starting now.
pub fn DriftingArray.set(edit self, position: Int, entry: Entry) {
  require 0 <= position < @size
  claim @size == old @size and @holds(position, entry)
  claim every i in 0..@size { i == position or @has_moved(old self, i, 0) }

  edit tree = @tree else panic("an array with entries has a tree")
  tree.set(position, entry)
}

// Returns the entry with the highest value for :max, or the lowest for :min. A tie goes to the
// lowest position. An empty array has no leader.
pub fn DriftingArray.leader(self, side: Side) -> Leader? {
  claim if result is some(leader) { @is_leader(leader, side, 0, @size) } else { @size == 0 }

  @leader_in(side, 0, @size)
}

// The same as leader, for one range.
pub fn DriftingArray.leader_in(self, side: Side, start: Int, end: Int) -> Leader? {
  require 0 <= start <= end <= @size
  claim if result is some(leader) { @is_leader(leader, side, start, end) } else { start == end }

  (try @tree).leader(side, Span { start, end })
}

// Returns the exact sum of the values, which may be too large for an Int.
pub fn DriftingArray.total(self) -> i128 {
  claim result == range_list(0, @size).sum(i => @value_at(i))

  @total_in(0, @size)
}

// The same as total, for one range.
pub fn DriftingArray.total_in(self, start: Int, end: Int) -> i128 {
  require 0 <= start <= end <= @size
  claim result == range_list(start, end).sum(i => @value_at(i))

  tree = @tree else return 0
  tree.total(Span { start, end })
}

// Returns the fewest ticks that the whole array has to advance for another entry to lead, or none
// if the leader will never change. The answer is exact even if a value would overflow before then.
pub fn DriftingArray.next_change(self, side: Side) -> Ticks? {
  claim if @leader(side) is some(leader) {
    every ticks: i128 {
      if ticks >= 0 {
        @is_passed(leader, side, ticks) == (result is some(wait) and ticks >= wait)
      }
    }
  } else {
    result is none
  }

  lasts = try forecast.lead_lasts(try @tree, side)
  i128(lasts) + 1
}

// Adds rate × ticks to every value. If any would overflow, it fails and changes nothing.
pub fn DriftingArray.advance(edit self, ticks: Ticks) fails Overflow {
  claim succeeds == (old self).all_fit(0, @size, ticks)
  claim if fails Overflow { position } { @overflows_first(position, 0, @size, ticks) }
  claim @size == old @size
  claim if succeeds {
    every i in 0..@size { @has_moved(old self, i, ticks) }
  } else {
    identical(self, old self)
  }

  @advance_in(0, @size, ticks)
}

// The same as advance, for one range. Time stands still for the other entries.
pub fn DriftingArray.advance_in(edit self, start: Int, end: Int, ticks: Ticks) fails Overflow {
  require 0 <= start <= end <= @size
  claim succeeds == (old self).all_fit(start, end, ticks)
  claim if fails Overflow { position } { @overflows_first(position, start, end, ticks) }
  claim @size == old @size
  claim if succeeds {
    every i in 0..@size {
      @has_moved(old self, i, if start <= i < end { ticks } else { 0 })
    }
  } else {
    identical(self, old self)
  }

  edit tree = @tree else return
  range = Span { start, end }
  if tree.first_overflow(range, ticks) is some(position) { fail Overflow { position } }
  tree.advance(range, ticks)
}

// The claims above are written in terms of these definitions, which are never compiled. Their
// arithmetic is exact.

pub spec fn DriftingArray.value_at(self, position: Int) -> Int {
  if @tree is some(tree) { tree.value_at(position) } else { 0 }
}

pub spec fn DriftingArray.rate_at(self, position: Int) -> Int {
  if @tree is some(tree) { tree.rate_at(position) } else { 0 }
}

pub spec fn DriftingArray.value_after(self, position: Int, ticks: Int) -> Int {
  @value_at(position) + @rate_at(position) * ticks
}

pub spec fn DriftingArray.holds(self, position: Int, entry: Entry) -> Bool {
  @value_at(position) == entry.value and @rate_at(position) == entry.rate
}

// Whether a position's entry is the one that it had before, some ticks later.
pub spec fn DriftingArray.has_moved(
  self,
  before: DriftingArray,
  position: Int,
  ticks: Int,
) -> Bool {
  @value_at(position) == before.value_after(position, ticks)
    and @rate_at(position) == before.rate_at(position)
}

// Whether every value in the range would still fit in an Int after some ticks.
pub spec fn DriftingArray.all_fit(self, start: Int, end: Int, ticks: Int) -> Bool {
  every i in start..end { Int.min_value() <= @value_after(i, ticks) <= Int.max_value() }
}

pub spec fn DriftingArray.overflows_first(
  self,
  position: Int,
  start: Int,
  end: Int,
  ticks: Int,
) -> Bool {
  start <= position < end
    and @all_fit(start, position, ticks)
    and not @all_fit(start, position + 1, ticks)
}

// Whether this is the range's best entry, and the first of any that are as good.
pub spec fn DriftingArray.is_leader(
  self,
  leader: Leader,
  side: Side,
  start: Int,
  end: Int,
) -> Bool {
  start <= leader.position < end
    and @holds(leader.position, leader.entry())
    and every i in start..end {
      (if side == :max { @value_at(i) <= leader.value } else { @value_at(i) >= leader.value })
        and (if i < leader.position { @value_at(i) != leader.value })
    }
}

// Whether some entry would lead instead, if the whole array were advanced by some ticks.
pub spec fn DriftingArray.is_passed(self, leader: Leader, side: Side, ticks: Int) -> Bool {
  any i in 0..@size {
    side.ranks_above(
      @value_after(i, ticks),
      i,
      @value_after(leader.position, ticks),
      leader.position,
    )
  }
}

// Values move in straight lines, so those that fit at a later time fit until then.
internal proof fn fit_until(array: DriftingArray, start: Int, end: Int, earlier: Int, later: Int) {
  require 0 <= start <= end <= array.size, 0 <= earlier <= later
  claim array.all_fit(start, end, 0)
  claim if array.all_fit(start, end, later) { array.all_fit(start, end, earlier) }

  if array.tree is some(tree) {
    prove every i in start..end { entry.fits(array.value_at(i)) } by { value_fits(tree, i, 0) }
  }
}
