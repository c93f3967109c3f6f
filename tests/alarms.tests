import drifting { Entry, NextAlarm, Overflow, Stop }

import ./helpers { array_of, falling, highest, lowest, rising, values }

test "an alarm can be given, replaced, read and cleared, and outlasts its entry" {
  size = each(1, 32, 33, 1000)
  position = each(0, size / 2, size - 1)
  var array = array_of(List.filled(size, (5, 1)))
  array.clear_alarm(position)
  expect array.alarm(position) is none

  array.set_alarm(position, falling(3))
  expect array.alarm(position) == falling(3)
  array.set_alarm(position, rising(9))
  array.set(position, Entry { value: 0, rate: 2 })
  for i in 0..size {
    expect array.alarm(i) == if i == position { rising(9) } else { none }
  }

  array.clear_alarm(position)
  expect array.alarm(position) is none
}

test "an entry that takes longest to drift out is due for as long as its value fits" {
  var array = array_of([(lowest, 1)])
  array.set_alarm(0, falling(highest))
  for ticks in [u64.max_value() - 1, 1] { array.advance(ticks) }
  expect array.due() == [0]
}

test "entries that never move stay as they are for any time, beside one that's nearly due" {
  var array = array_of(List.filled(99, (5, 0)) + [(5, -1)])
  for position in 0..100 {
    array.set_alarm(position, falling(if position == 7 { 5 } else { 4 }))
  }

  for _ in 0..5 {
    array.advance_in(0, 99, each(i128(u64.max_value()), 1 << 64))
  }

  expect array.due() == [7]
  array.advance(1)
  expect array.due() == [7, 99]
}

test "the next alarm passes over those that are due, and a tie goes to the lowest position" {
  var array = array_of(List.filled(100, (10, -2)))
  for (position, level) in [(3, 10), (40, 5), (41, 4), (90, 4), (99, 0)] {
    array.set_alarm(position, falling(level))
  }

  expect array.next_alarm() == NextAlarm { ticks: 3, position: 40 }
  expect array.next_alarm_in(41, 100) == NextAlarm { ticks: 3, position: 41 }
  expect array.next_alarm_in(91, 100) == NextAlarm { ticks: 5, position: 99 }
  expect array.next_alarm_in(0, 40) is none
}

test "stocks stop an advance at their reorder points, and keep them when they're restocked" {
  var array = array_of([(10, -1), (100, -30), (50, -7), (5, 0)])
  for position, level in [0, 20, 29, 4] { array.set_alarm(position, falling(level)) }
  expect array.count_due() == 0
  expect array.next_alarm() == NextAlarm { ticks: 3, position: 1 }
  expect array.next_alarm_in(2, 4) == NextAlarm { ticks: 3, position: 2 }
  expect array.next_alarm_in(3, 4) is none
  expect array.advance_to_alarm(100) == Stop { ticks: 3, positions: [1, 2] }
  expect values(array) == [7, 10, 29, 5] and array.count_due() == 2
  expect array.next_alarm() == NextAlarm { ticks: 7, position: 0 }

  array.set(1, Entry { value: 100, rate: -30 })
  expect array.alarm(1) == falling(20) and array.due() == [2]
  expect array.advance_to_alarm(2) == Stop { ticks: 2, positions: [] }
  expect array.advance_to_alarm(0) == Stop { ticks: 0, positions: [] }
  expect array.advance_to_alarm(1) == Stop { ticks: 1, positions: [1] }
  expect array.due() == [1, 2] and array.total() == 27
}

test "only a range's own alarms stop it, and an ordinary advance goes past them" {
  var array = array_of([(0, 3), (0, 3), (0, 3)])
  for position in 0..3 { array.set_alarm(position, rising(10)) }
  array.advance_in(1, 3, 2)
  expect array.next_alarm() == NextAlarm { ticks: 2, position: 1 }
  expect array.advance_to_alarm_in(0, 2, 50) == Stop { ticks: 2, positions: [1] }
  expect values(array) == [6, 12, 6]
  expect array.next_alarm() == NextAlarm { ticks: 2, position: 0 }

  array.advance(10)
  expect values(array) == [36, 42, 36]
  expect array.due() == [0, 1, 2] and array.next_alarm() is none
}

test "an entry can be due at once, and drifts back out without stopping an advance" {
  var array = array_of([(0, 4)])
  array.set_alarm(0, falling(10))
  expect array.due() == [0] and array.next_alarm() is none
  array.advance(2)
  expect array.due() == [0]
  expect array.advance_to_alarm(5) == Stop { ticks: 5, positions: [] }
  expect values(array) == [28] and array.count_due() == 0

  array.set(0, Entry { value: 10, rate: 4 })
  expect array.due() == [0]
  array.clear_alarm(0)
  expect array.count_due() == 0 and array.alarm(0) is none
}

test "a stopping advance is only refused if a value overflows before it stops" {
  var array = array_of([(highest - 5, 1), (8, -1)])
  array.set_alarm(1, falling(0))
  expect array.next_alarm() == NextAlarm { ticks: 8, position: 1 }
  expect array.advance_to_alarm(100) fails Overflow { position: 0 }
  expect values(array) == [highest - 5, 8] and array.count_due() == 0
  expect array.next_alarm() == NextAlarm { ticks: 8, position: 1 }

  array.set_alarm(1, falling(3))
  expect array.advance_to_alarm(100) == Stop { ticks: 5, positions: [1] }
  expect values(array) == [highest, 3]
}

test "an alarm can be the whole range of an Int away" {
  var array = array_of([(lowest, 1)])
  array.set_alarm(0, rising(highest))
  expect array.next_alarm() == NextAlarm { ticks: (1 << 64) - 1, position: 0 }
  expect array.advance_to_alarm(1 << 64) == Stop { ticks: (1 << 64) - 1, positions: [0] }
}

test "the next alarm is exact, even if its entry overflows on reaching it" {
  var array = array_of([(highest, lowest)])
  array.set_alarm(0, falling(lowest))
  expect array.next_alarm() == NextAlarm { ticks: 2, position: 0 }
  expect array.advance_to_alarm(2) fails Overflow { position: 0 }
  expect array.count_due() == 0
}

test "with no entries or no alarms, nothing is due and nothing stops an advance" {
  var array = array_of(List.filled(each(0, 2), (1, 2)))
  expect array.count_due() == 0 and array.due().is_empty() and array.next_alarm() is none
  expect array.advance_to_alarm(9) == Stop { ticks: 9, positions: [] }
  expect values(array).all(value => value == 19)
}

test "in an empty range, nothing is due and nothing stops an advance" {
  var array = array_of([(0, 1), (5, 1)])
  for position in 0..2 { array.set_alarm(position, rising(3)) }
  at = each(0..=2)
  expect array.count_due_in(at, at) == 0 and array.due_in(at, at).is_empty()
  expect array.next_alarm_in(at, at) is none
  expect array.advance_to_alarm_in(at, at, 9) == Stop { ticks: 9, positions: [] }
  expect values(array) == [0, 5]
}

test "a stop at a distant alarm passes over a part of the range that has come a long way" {
  var array = array_of(List.filled(64, (0, 0)))
  for position in [0, 63] {
    array.set(position, Entry { value: lowest, rate: 1 })
    array.set_alarm(position, rising(highest))
  }

  array.advance_in(0, 32, 1 << 63)
  expect array.advance_to_alarm_in(1, 64, 1 << 64) == Stop { ticks: (1 << 64) - 1, positions: [63] }
}

test "a copy has its own entries and alarms" {
  var original = array_of([(10, -1), (100, -30), (50, -7)])
  for position, level in [3, 20, 29] { original.set_alarm(position, falling(level)) }

  var other = copy original
  _ = other.advance_to_alarm(7)
  other.set(1, Entry { value: 100, rate: -30 })
  other.clear_alarm(2)
  expect other.total() == 136 and other.due().is_empty()

  expect original.total() == 160
  expect original.advance_to_alarm(7) == Stop { ticks: 3, positions: [1, 2] }
}

test "when no alarm is coming, a stopping advance moves its whole limit" {
  var array = array_of([(10, -1)])
  array.set_alarm(0, falling(3))
  expect array.advance_to_alarm(highest) == Stop { ticks: 7, positions: [0] }
  expect array.next_alarm() is none

  expect array.advance_to_alarm(highest) == Stop { ticks: highest, positions: [] }
  expect values(array) == [lowest + 4]
  expect array.advance_to_alarm(highest) fails Overflow { position: 0 }
  expect values(array) == [lowest + 4]
}

test "a stopping advance of a range is only refused for an entry in it" {
  var array = array_of([(highest, 1), (9, -2), (lowest + 2, -1)])
  array.set_alarm(1, falling(3))
  expect array.advance_to_alarm_in(1, 3, 10) fails Overflow { position: 2 }
  expect array.due().is_empty()

  expect array.advance_to_alarm_in(1, 2, 10) == Stop { ticks: 3, positions: [1] }
  expect values(array) == [highest, 3, lowest + 2]
}
