import drifting { DriftingArray, Leader, NextAlarm, Overflow }

import ./helpers { array_of, falling, highest, lowest, rising, step, values }

fn five_entries() -> DriftingArray { array_of([(100, -3), (80, -1), (60, -5), (40, 2), (7, 0)]) }

test "each step moves its own range, and time stands still elsewhere" {
  var array = five_entries()
  array.advance_by_timetable([step(0, 2, 5), step(2, 4, 3)])
  expect values(array) == [85, 75, 45, 46, 7] and array.total() == 258
  expect array.leader_in(:min, 0, 4)?.position == 2
}

test "steps may overlap, repeat, come in any order, or move nothing" {
  var array = five_entries()
  steps = [step(0, 5, 5), step(1, 3, 2), step(2, 4, 1)]
  array.advance_by_timetable(each(steps[..], steps.reversed()[..]))
  expect values(array) == [85, 73, 20, 52, 7]
  array.advance_by_timetable([step(0, 1, 2), step(0, 1, 2)])
  expect values(array) == [73, 73, 20, 52, 7]

  array.advance_by_timetable([])
  expect values(array) == [73, 73, 20, 52, 7]
  array.advance_by_timetable([step(3, 3, 9), step(0, 5, 0)])
  expect values(array) == [73, 73, 20, 52, 7]
}

test "an empty array takes a timetable" {
  var array = array_of([])
  array.advance_by_timetable([])
  array.advance_by_timetable([step(0, 0, 9)])
  expect array.size == 0 and array.total() == 0
}

test "the next change of leader is right after a timetable" {
  var array = array_of([(50, 1), (30, 3)])
  array.advance_by_timetable([step(0, 2, 4), step(1, 2, 2)])
  expect values(array) == [54, 48] and array.next_change(:max) == 4
  array.advance_by_timetable([step(0, 1, 3), step(1, 2, 3)])
  expect values(array) == [57, 57] and array.next_change(:max) == 1
  expect array.leader(:max) == Leader { position: 0, value: 57, rate: 1 }
}

test "a timetable goes straight past alarms" {
  var array = array_of([(10, -1), (100, -30), (50, -7)])
  for position, level in [0, 20, 29] { array.set_alarm(position, falling(level)) }
  array.advance_by_timetable([step(1, 3, 2), step(0, 2, 2)])
  expect values(array) == [8, -20, 36]
  expect array.due() == [1] and array.next_alarm() == NextAlarm { ticks: 1, position: 2 }
}

test "a timetable's ticks may add up to more than one advance can take" {
  var array = array_of([(lowest, 1), (5, 0)])
  array.advance_by_timetable([step(0, 2, 1 << 63), step(0, 2, highest), step(1, 2, 1 << 64)])
  expect values(array) == [highest, 5]
}

test "a timetable of one step is refused as that advance is" {
  var array = array_of([(0, 1), (highest - 1, 1)])
  expect array.advance_by_timetable([step(0, 2, 2)]) fails Overflow { position: 1 }
  expect values(array) == [0, highest - 1]
}

test "a refused timetable takes none of its steps, not even those that fit" {
  var array = array_of([(0, 1), (highest - 3, 1), (9, 0)])
  array.set_alarm(0, rising(2))
  steps = [step(0, 2, 2), step(1, 3, 2), step(0, 1, 1)]
  expect array.advance_by_timetable(steps) fails Overflow { position: 1 }
  expect values(array) == [0, highest - 3, 9] and array.next_change(:min) == 10
  expect array.due() == [] and array.next_alarm() == NextAlarm { ticks: 2, position: 0 }
}

test "a refused timetable names the lowest position, even if a higher one would overflow sooner" {
  var array = array_of([(0, 1), (lowest + 1, -1), (highest, 1)])
  expect array.advance_by_timetable([step(2, 3, 1), step(0, 2, 2)]) fails Overflow { position: 1 }
}
