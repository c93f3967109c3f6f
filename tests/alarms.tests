import drifting { Alarm, DriftingArray, Entry }

fn array_of(pairs: [(Int, Int)]) -> DriftingArray {
  DriftingArray.new(pairs.map(((value, rate)) => Entry { value, rate }))
}

fn falling(level: Int) -> Alarm { Alarm { level, direction: :falling } }
fn rising(level: Int) -> Alarm { Alarm { level, direction: :rising } }

test "an alarm can be given, replaced, read and cleared, and outlasts its entry" {
  size = each(1, 32, 33, 1000)
  position = each(0, size / 2, size - 1)
  var array = array_of(List.filled(size, (5, 1)))
  array.clear_alarm(position)
  expect array.alarm(position) is none

  array.set_alarm(position, falling(3))
  expect array.alarm(position) == falling(3)
  array.set_alarm(position, rising(9))
  array.set(position, Entry { value: 0, rate: 2 })
  for i in 0..size {
    expect array.alarm(i) == if i == position { rising(9) } else { none }
  }

  array.clear_alarm(position)
  expect array.alarm(position) is none
}
