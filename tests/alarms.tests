import drifting { Alarm, DriftingArray, Entry, NextAlarm }

fn array_of(pairs: [(Int, Int)]) -> DriftingArray {
  DriftingArray.new(pairs.map(((value, rate)) => Entry { value, rate }))
}

fn falling(level: Int) -> Alarm { Alarm { level, direction: :falling } }
fn rising(level: Int) -> Alarm { Alarm { level, direction: :rising } }

test "an alarm can be given, replaced, read and cleared, and outlasts its entry" {
  size = each(1, 32, 33, 1000)
  position = each(0, size / 2, size - 1)
  var array = array_of(List.filled(size, (5, 1)))
  array.clear_alarm(position)
  expect array.alarm(position) is none

  array.set_alarm(position, falling(3))
  expect array.alarm(position) == falling(3)
  array.set_alarm(position, rising(9))
  array.set(position, Entry { value: 0, rate: 2 })
  for i in 0..size {
    expect array.alarm(i) == if i == position { rising(9) } else { none }
  }

  array.clear_alarm(position)
  expect array.alarm(position) is none
}

test "an entry that takes longest to drift out is due for as long as its value fits" {
  var array = array_of([(Int.min_value(), 1)])
  array.set_alarm(0, falling(Int.max_value()))
  for ticks in [u64.max_value() - 1, 1] { array.advance(ticks) }
  expect array.due() == [0]
}

test "entries that never move stay as they are for any time, beside one that's nearly due" {
  var array = array_of(List.filled(99, (5, 0)) + [(5, -1)])
  for position in 0..100 {
    array.set_alarm(position, falling(if position == 7 { 5 } else { 4 }))
  }

  for _ in 0..5 {
    array.advance_in(0, 99, each(i128(u64.max_value()), 1 << 64))
  }

  expect array.due() == [7]
  array.advance(1)
  expect array.due() == [7, 99]
}

test "the next alarm passes over those that are due, and a tie goes to the lowest position" {
  var array = array_of(List.filled(100, (10, -2)))
  for (position, level) in [(3, 10), (40, 5), (41, 4), (90, 4), (99, 0)] {
    array.set_alarm(position, falling(level))
  }

  expect array.next_alarm() == NextAlarm { ticks: 3, position: 40 }
  expect array.next_alarm_in(41, 100) == NextAlarm { ticks: 3, position: 41 }
  expect array.next_alarm_in(91, 100) == NextAlarm { ticks: 5, position: 99 }
  expect array.next_alarm_in(0, 40) is none
}
