// This file is only here for its proofs, which are about several calls. It has no "pub module"
// line, so the package's users can't import it.
import ./drifting {
  Alarm, DriftingArray, Entry, Overflow, Side, Step, Stop, Ticks, fit_until, next_step_fits,
}

// However a time is cut into parts, advancing by each in turn succeeds exactly when one advance by
// the whole would. It then leaves the values that `advance_in` claims for the whole.
pub fn advance_in_parts(edit array: DriftingArray, start: Int, end: Int, parts: [Ticks]) {
  require 0 <= start <= end <= array.size
  claim succeeds == (old array).all_fit(start, end, parts.sum())
  claim array.size == old array.size
  claim if succeeds { array.has_advanced(old array, start, end, parts.sum()) }

  for at, part in parts {
    invariant array.has_advanced(old array, start, end, parts[..at].sum())

    spec reached = parts[..at].sum() + part

    // If the whole time fits, then so does this much of it.
    proof fit_until(old array, start, end, reached, parts.sum())
    array.advance_in(start, end, part)
  }
}

// The loop that a timetable stands for. It succeeds exactly when `advance_by_timetable` does, and
// then leaves the values that it claims. So nothing is refused that the loop would have taken.
pub fn advance_step_by_step(edit array: DriftingArray, steps: [Step]) {
  require every step in steps { 0 <= step.start <= step.end <= array.size }
  claim succeeds == every i in 0..array.size { (old array).fits_after(steps, i) }
  claim if succeeds { array.has_followed(old array, steps) }

  for at, step in steps {
    invariant array.has_followed(old array, steps[..at])

    proof next_step_fits(array, old array, steps, at)
    array.advance_in(step.start, step.end, step.ticks)
  }
}

// Someone who waits for less than `next_change` returns never misses a change of leader, and
// someone who waits that long always finds one. This uses nothing but what the calls return.
pub fn leader_changes_when_told(edit array: DriftingArray, side: Side, ticks: Ticks) -> Bool {
  claim if succeeds { result }

  before = array.leader(side) else return true
  wait = array.next_change(side)
  spec was = array
  array.advance(ticks)
  after = array.leader(side) else return false
  prove was.is_passed(before, side, ticks) == (after.position != before.position)
  (after.position != before.position) == (wait is some(least) and ticks >= least)
}

// Someone who only acts on what a stopping advance reports is never told of an entry too early, too
// late or not at all, and is never stopped for nothing. None of this mentions the next alarm.
pub fn no_alarm_is_missed(
  edit array: DriftingArray,
  start: Int,
  end: Int,
  most_ticks: Ticks,
) -> Stop {
  require 0 <= start <= end <= array.size
  claim if succeeds {
    every i in 0..array.size {
      result.positions.has(i) == (array.is_due_after(i, 0) and not (old array).is_due_after(i, 0))
    }
  }

  claim if succeeds {
    every i in start..end {
      every ticks: Ticks {
        if ticks < result.ticks { not (old array).becomes_due(i, ticks) }
      }
    }
  }

  claim if succeeds {
    result.ticks == most_ticks or result.ticks < most_ticks and result.positions.size > 0
  }

  stop = array.advance_to_alarm_in(start, end, most_ticks)

  prove every i in 0..array.size {
    stop.positions.has(i) == (start <= i < end and (old array).becomes_due(i, stop.ticks))
  } by {
    if start <= i < end { prove range_list(start, end)[i - start] == i }
  }

  stop
}

// This uses nothing but what the calls return.
pub fn stop_is_an_ordinary_advance(
  edit array: DriftingArray,
  position: Int,
  most_ticks: Ticks,
) -> Bool {
  require 0 <= position < array.size
  claim if succeeds { result }

  var other = copy array
  other.clear_alarm(position)
  stop = array.advance_to_alarm(most_ticks)
  other.advance(stop.ticks) catch _ { return false }
  other.get(position) == array.get(position)
}

pub type Edit =
  | set
  | set_alarm
  | clear_alarm
  | advance
  | advance_in
  | advance_by_timetable
  | advance_to_alarm
  | advance_to_alarm_in

// Every call that's given positions inside the array comes to an end, and doesn't panic.
//
// The array may be any that meets its type's claims, as it does after any calls. Only one edit is
// made, since a second would only be proved for the arrays that the first can leave.
pub fn make_every_call(
  edit array: DriftingArray,
  chosen: Edit,
  entries: [Entry],
  entry: Entry,
  alarm: Alarm,
  side: Side,
  start: Int,
  end: Int,
  ticks: Ticks,
  steps: [Step],
  printed: (Stop, Overflow),
) {
  require 0 <= start <= end <= array.size
  require every step in steps { 0 <= step.start <= step.end <= array.size }
  claim terminates
  claim never panics except ["deep recursion"]

  _ = (DriftingArray.new(entries), DriftingArray.from_list(entries))
  _ = (array.leader(side), array.leader_in(side, start, end), array.next_change(side))
  _ = (array.total(), array.total_in(start, end))
  _ = (array.count_due(), array.due(), array.next_alarm())
  _ = (array.count_due_in(start, end), array.due_in(start, end), array.next_alarm_in(start, end))
  if start < array.size { _ = (array.get(start), array.alarm(start)) }
  _ = "{printed.0} {printed.1}"

  match chosen {
    :set => if start < array.size { array.set(start, entry) }
    :set_alarm => if start < array.size { array.set_alarm(start, alarm) }
    :clear_alarm => if start < array.size { array.clear_alarm(start) }
    :advance => array.advance(ticks) catch _ {}
    :advance_in => array.advance_in(start, end, ticks) catch _ {}
    :advance_by_timetable => array.advance_by_timetable(steps) catch _ {}
    :advance_to_alarm => _ = array.advance_to_alarm(ticks) catch _ {}
    :advance_to_alarm_in => _ = array.advance_to_alarm_in(start, end, ticks) catch _ {}
  }
}
