// This file is only here for its proofs, which are about several calls. It has no "pub module"
// line, so the package's users can't import it.
import ./drifting { Alarm, DriftingArray, Entry, Side, Ticks, fit_until }

// However a time is cut into parts, advancing by each in turn succeeds exactly when one advance by
// the whole would. It then leaves the values that `advance_in` claims for the whole.
pub fn advance_in_parts(edit array: DriftingArray, start: Int, end: Int, parts: [Ticks]) {
  require 0 <= start <= end <= array.size
  claim succeeds == (old array).all_fit(start, end, parts.sum())
  claim if succeeds { has_advanced(array, old array, start, end, parts.sum()) }

  for at, part in parts {
    invariant has_advanced(array, old array, start, end, parts[..at].sum())

    spec reached = parts[..at].sum() + part

    // If the whole time fits, then so does this much of it.
    proof fit_until(old array, start, end, reached, parts.sum())
    array.advance_in(start, end, part)
  }
}

spec fn has_advanced(
  array: DriftingArray,
  before: DriftingArray,
  start: Int,
  end: Int,
  ticks: Int,
) -> Bool {
  array.size == before.size and every i in 0..array.size {
    array.has_moved(before, i, if start <= i < end { ticks } else { 0 })
  }
}

// Someone who waits for less than `next_change` returns never misses a change of leader, and
// someone who waits that long always finds one. This uses nothing but what the calls return.
pub fn leader_changes_when_told(edit array: DriftingArray, side: Side, ticks: Ticks) -> Bool {
  claim if succeeds { result }

  before = array.leader(side) else return true
  wait = array.next_change(side)
  spec was = array
  array.advance(ticks)
  after = array.leader(side) else return false
  prove was.is_passed(before, side, ticks) == (after.position != before.position)
  (after.position != before.position) == (wait is some(least) and ticks >= least)
}

// Every call that's given positions inside the array comes to an end, and doesn't panic.
pub fn make_every_call(
  edit array: DriftingArray,
  entries: [Entry],
  alarm: Alarm,
  side: Side,
  start: Int,
  end: Int,
  ticks: Ticks,
) {
  require 0 <= start <= end <= array.size
  claim terminates
  claim never panics except ["deep recursion"]

  _ = DriftingArray.new(entries)
  _ = (array.leader(side), array.leader_in(side, start, end), array.next_change(side))
  _ = (array.total(), array.total_in(start, end))
  _ = (array.count_due(), array.due(), array.next_alarm())
  _ = (array.count_due_in(start, end), array.due_in(start, end), array.next_alarm_in(start, end))
  if start < array.size {
    _ = (array.get(start), array.alarm(start))
    array.clear_alarm(start)
    array.set_alarm(start, alarm)
    for entry in entries { array.set(start, entry) }
  }

  array.advance(ticks) catch _ {}
  array.advance_in(start, end, ticks) catch _ {}
  _ = array.advance_to_alarm(ticks) catch _ {}
  _ = array.advance_to_alarm_in(start, end, ticks) catch _ {}
}
