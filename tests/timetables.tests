import drifting { DriftingArray, Entry, Leader, NextAlarm, Overflow }

import ./helpers { array_of, falling, highest, lowest, rising, step, values }

fn five_entries() -> DriftingArray { array_of([(100, -3), (80, -1), (60, -5), (40, 2), (7, 0)]) }

test "each step moves its own range, and time stands still elsewhere" {
  var array = five_entries()
  array.advance_by_timetable([step(0, 2, 5), step(2, 4, 3)])
  expect values(array) == [85, 75, 45, 46, 7] and array.total() == 258
  expect array.leader_in(:min, 0, 4)?.position == 2
}

test "steps may overlap, repeat, come in any order, or move nothing" {
  var array = five_entries()
  steps = [step(0, 5, 5), step(1, 3, 2), step(2, 4, 1)]
  array.advance_by_timetable(each(steps[..], steps.reversed()[..]))
  expect values(array) == [85, 73, 20, 52, 7]
  array.advance_by_timetable([step(0, 1, 2), step(0, 1, 2)])
  expect values(array) == [73, 73, 20, 52, 7]

  array.advance_by_timetable([])
  expect values(array) == [73, 73, 20, 52, 7]
  array.advance_by_timetable([step(3, 3, 9), step(0, 5, 0)])
  expect values(array) == [73, 73, 20, 52, 7]
}

test "an empty array takes a timetable" {
  var array = array_of([])
  array.advance_by_timetable([])
  array.advance_by_timetable([step(0, 0, 9)])
  expect array.size == 0 and array.total() == 0
}

test "the next change of leader is right after a timetable" {
  var array = array_of([(50, 1), (30, 3)])
  array.advance_by_timetable([step(0, 2, 4), step(1, 2, 2)])
  expect values(array) == [54, 48] and array.next_change(:max) == 4
  array.advance_by_timetable([step(0, 1, 3), step(1, 2, 3)])
  expect values(array) == [57, 57] and array.next_change(:max) == 1
  expect array.leader(:max) == Leader { position: 0, value: 57, rate: 1 }
}

test "a timetable goes straight past alarms" {
  var array = array_of([(10, -1), (100, -30), (50, -7)])
  for position, level in [0, 20, 29] { array.set_alarm(position, falling(level)) }
  array.advance_by_timetable([step(1, 3, 2), step(0, 2, 2)])
  expect values(array) == [8, -20, 36]
  expect array.due() == [1] and array.next_alarm() == NextAlarm { ticks: 1, position: 2 }
}

test "a timetable's ticks may add up to more than one advance can take" {
  var array = array_of([(lowest, 1), (5, 0)])
  array.advance_by_timetable([step(0, 2, 1 << 63), step(0, 2, highest), step(1, 2, 1 << 64)])
  expect values(array) == [highest, 5]
}

test "a timetable of one step is refused as that advance is" {
  var array = array_of([(0, 1), (highest - 1, 1)])
  expect array.advance_by_timetable([step(0, 2, 2)]) fails Overflow { position: 1 }
  expect values(array) == [0, highest - 1]
}

test "a refused timetable takes none of its steps, not even those that fit" {
  var array = array_of([(0, 1), (highest - 3, 1), (9, 0)])
  array.set_alarm(0, rising(2))
  steps = [step(0, 2, 2), step(1, 3, 2), step(0, 1, 1)]
  expect array.advance_by_timetable(steps) fails Overflow { position: 1 }
  expect values(array) == [0, highest - 3, 9] and array.next_change(:min) == 10
  expect array.due() == [] and array.next_alarm() == NextAlarm { ticks: 2, position: 0 }
}

test "a refused timetable names the lowest position, even if a higher one would overflow sooner" {
  var array = array_of([(0, 1), (lowest + 1, -1), (highest, 1)])
  expect array.advance_by_timetable([step(2, 3, 1), step(0, 2, 2)]) fails Overflow { position: 1 }
}

test "one timetable can make an entry due, and another cease to be" {
  var array = array_of([(0, 4), (20, -3)])
  for position in 0..2 { array.set_alarm(position, falling(10)) }
  expect array.due() == [0]

  array.advance_by_timetable([step(0, 2, 2), step(1, 2, 2), step(0, 1, 1)])
  expect values(array) == [12, 8]
  expect array.due() == [1] and array.next_alarm() is none
}

fn entries_of(array: DriftingArray) -> List<Entry> { List.filled_by(array.size, i => array.get(i)) }

test "a new array with another's entries and alarms gives the same answers" {
  var saved = array_of([(10, -1), (100, -30), (50, -7)])
  saved.set_alarm(0, falling(3))
  saved.set_alarm(2, falling(29))
  saved.advance_by_timetable([step(0, 3, 1), step(1, 3, 2)])

  var restored = DriftingArray.new(entries_of(saved))
  for position in 0..saved.size {
    if saved.alarm(position) is some(alarm) { restored.set_alarm(position, alarm) }
  }

  for array in [saved, restored] {
    expect entries_of(array).map(entry => (entry.value, entry.rate))
      == [(9, -1), (10, -30), (29, -7)]
    expect array.due() == [2] and array.next_alarm() == NextAlarm { ticks: 6, position: 0 }
    expect array.next_change(:min) == 1 and array.next_change(:max) == 4
  }
}
