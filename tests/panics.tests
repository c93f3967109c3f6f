// A bad position, range or number of ticks is a caller's mistake, and panics.

import drifting { DriftingArray, Entry, Overflow, Step }
import sim
import tasks

import ./helpers { array_of, falling, highest, step }

fn panics_on(pairs: [(Int, Int)], call: fn(edit DriftingArray) fails Overflow) -> Bool {
  tasks.isolated(() => {
    var array = array_of(pairs)
    call(edit array) catch _ {}
  }) catch _ {
    return true
  }

  false
}

fn timetable_panics(steps: [Step]) -> Bool {
  panics_on([(0, 1), (highest, 1)], array => array.advance_by_timetable(steps))
}

test "a bad range panics, even if it moves nothing or follows a step that overflows" {
  sim.allow_panics(1)
  first = step(0, 2, each(0, 1))
  (start, end) = each((-1, 1), (0, 3), (2, 1), (3, 3))
  expect not timetable_panics([first])
  expect timetable_panics([first, step(start, end, each(0, 1))])
}

test "a bad range panics in any advance of 0 ticks" {
  sim.allow_panics(3)
  pairs = [(1, 1), (2, 2)]
  (start, end) = each((-1, 1), (0, 3), (2, 1), (3, 3))
  expect panics_on(pairs, array => array.advance_in(start, end, 0))
  expect panics_on(pairs, array => _ = array.advance_to_alarm_in(start, end, 0))
  expect panics_on(pairs, array => array.advance_by_timetable([step(0, 2, 1), step(start, end, 0)]))
}

test "a position outside the array panics, even if there are no alarms" {
  sim.allow_panics(5)
  pairs = [(1, 1), (2, 2)]
  position = each(-1, 2)
  expect panics_on(pairs, array => _ = array.get(position))
  expect panics_on(pairs, array => array.set(position, Entry { value: 0, rate: 0 }))
  expect panics_on(pairs, array => _ = array.alarm(position))
  expect panics_on(pairs, array => array.set_alarm(position, falling(0)))
  expect panics_on(pairs, array => array.clear_alarm(position))
}

test "a question about a bad range panics, even if there are no alarms" {
  sim.allow_panics(5)
  pairs = [(1, 1), (2, 2)]
  (start, end) = each((0, 3), (2, 1), (3, 3))
  expect panics_on(pairs, array => _ = array.leader_in(:max, start, end))
  expect panics_on(pairs, array => _ = array.total_in(start, end))
  expect panics_on(pairs, array => _ = array.count_due_in(start, end))
  expect panics_on(pairs, array => _ = array.due_in(start, end))
  expect panics_on(pairs, array => _ = array.next_alarm_in(start, end))
}

test "ticks outside their limits panic, even for an empty range" {
  sim.allow_panics(4)
  pairs = [(1, 1), (2, 2)]
  ticks: i128 = each(-1, (1 << 64) + 1)
  expect panics_on(pairs, array => array.advance(ticks))
  expect panics_on(pairs, array => array.advance_in(0, 0, ticks))
  expect panics_on(pairs, array => _ = array.advance_to_alarm(ticks))
  expect panics_on(pairs, array => _ = array.advance_to_alarm_in(0, 0, ticks))
}
