import drifting { Alarm, DriftingArray, Entry, Leader, NextAlarm, Overflow, Step, Ticks }
import sim
import tasks

const lowest = Int.min_value()
const highest = Int.max_value()

fn array_of(pairs: [(Int, Int)]) -> DriftingArray {
  DriftingArray.new(pairs.map(((value, rate)) => Entry { value, rate }))
}

fn five_entries() -> DriftingArray { array_of([(100, -3), (80, -1), (60, -5), (40, 2), (7, 0)]) }
fn step(start: Int, end: Int, ticks: Ticks) -> Step { Step { start, end, ticks } }

fn values(array: DriftingArray) -> List<Int> {
  List.filled_by(array.size, position => array.get(position).value)
}

test "each step moves its own range, and time stands still elsewhere" {
  var array = five_entries()
  array.advance_by_timetable([step(0, 2, 5), step(2, 4, 3)])
  expect values(array) == [85, 75, 45, 46, 7] and array.total() == 258
  expect array.leader_in(:min, 0, 4)?.position == 2
}

test "steps may overlap, repeat, come in any order, or move nothing" {
  var array = five_entries()
  steps = [step(0, 5, 5), step(1, 3, 2), step(2, 4, 1)]
  array.advance_by_timetable(each(steps[..], steps.reversed()[..]))
  expect values(array) == [85, 73, 20, 52, 7]
  array.advance_by_timetable([step(0, 1, 2), step(0, 1, 2)])
  expect values(array) == [73, 73, 20, 52, 7]

  array.advance_by_timetable([])
  expect values(array) == [73, 73, 20, 52, 7]
  array.advance_by_timetable([step(3, 3, 9), step(0, 5, 0)])
  expect values(array) == [73, 73, 20, 52, 7]
}

test "an empty array takes a timetable" {
  var array = array_of([])
  array.advance_by_timetable([])
  array.advance_by_timetable([step(0, 0, 9)])
  expect array.size == 0 and array.total() == 0
}

test "the next change of leader is right after a timetable" {
  var array = array_of([(50, 1), (30, 3)])
  array.advance_by_timetable([step(0, 2, 4), step(1, 2, 2)])
  expect values(array) == [54, 48] and array.next_change(:max) == 4
  array.advance_by_timetable([step(0, 1, 3), step(1, 2, 3)])
  expect values(array) == [57, 57] and array.next_change(:max) == 1
  expect array.leader(:max) == Leader { position: 0, value: 57, rate: 1 }
}

test "a timetable goes straight past alarms" {
  var array = array_of([(10, -1), (100, -30), (50, -7)])
  for position, level in [0, 20, 29] {
    array.set_alarm(position, Alarm { level, direction: :falling })
  }

  array.advance_by_timetable([step(1, 3, 2), step(0, 2, 2)])
  expect values(array) == [8, -20, 36]
  expect array.due() == [1] and array.next_alarm() == NextAlarm { ticks: 1, position: 2 }
}

test "a timetable's ticks may add up to more than one advance can take" {
  var array = array_of([(lowest, 1), (5, 0)])
  array.advance_by_timetable([step(0, 2, 1 << 63), step(0, 2, highest), step(1, 2, 1 << 64)])
  expect values(array) == [highest, 5]
}

test "a timetable of one step is refused as that advance is" {
  var array = array_of([(0, 1), (highest - 1, 1)])
  expect array.advance_by_timetable([step(0, 2, 2)]) fails Overflow { position: 1 }
  expect values(array) == [0, highest - 1]
}

test "a refused timetable takes none of its steps, not even those that fit" {
  var array = array_of([(0, 1), (highest - 3, 1), (9, 0)])
  array.set_alarm(0, Alarm { level: 2, direction: :rising })
  steps = [step(0, 2, 2), step(1, 3, 2), step(0, 1, 1)]
  expect array.advance_by_timetable(steps) fails Overflow { position: 1 }
  expect values(array) == [0, highest - 3, 9] and array.next_change(:min) == 10
  expect array.due() == [] and array.next_alarm() == NextAlarm { ticks: 2, position: 0 }
}

test "a refused timetable names the lowest position, even if a higher one would overflow sooner" {
  var array = array_of([(0, 1), (lowest + 1, -1), (highest, 1)])
  expect array.advance_by_timetable([step(2, 3, 1), step(0, 2, 2)]) fails Overflow { position: 1 }
}

fn panics_on(pairs: [(Int, Int)], call: fn(edit DriftingArray) fails Overflow) -> Bool {
  tasks.isolated(() => {
    var array = array_of(pairs)
    call(edit array) catch _ {}
  }) catch _ {
    return true
  }

  false
}

fn panics(steps: [Step]) -> Bool {
  panics_on([(0, 1), (highest, 1)], array => array.advance_by_timetable(steps))
}

test "a bad range panics, even if it moves nothing or follows a step that overflows" {
  sim.allow_panics(1)
  first = step(0, 2, each(0, 1))
  (start, end) = each((-1, 1), (0, 3), (2, 1), (3, 3))
  expect not panics([first])
  expect panics([first, step(start, end, each(0, 1))])
}

test "a bad range panics in any advance of 0 ticks" {
  sim.allow_panics(3)
  pairs = [(1, 1), (2, 2)]
  (start, end) = each((-1, 1), (0, 3), (2, 1), (3, 3))
  expect panics_on(pairs, array => array.advance_in(start, end, 0))
  expect panics_on(pairs, array => _ = array.advance_to_alarm_in(start, end, 0))
  expect panics_on(pairs, array => array.advance_by_timetable([step(0, 2, 1), step(start, end, 0)]))
}
