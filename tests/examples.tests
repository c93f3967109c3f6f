import drifting { DriftingArray, Entry, Leader, Overflow }

import ./helpers { array_of, highest, lowest }

test "a range's leader is its highest or lowest entry, and the first of those that tie" {
  array = array_of([(3, 0), (9, 1), (3, 2), (9, 3), (5, 4)])
  expect array.leader(:max) == Leader { position: 1, value: 9, rate: 1 }
  expect array.leader(:min) == Leader { position: 0, value: 3, rate: 0 }
  expect array.leader_in(:max, 2, 5)?.position == 3
  expect array.leader_in(:min, 3, 5)?.position == 4
  expect array.leader_in(:max, 2, 2) is none
}

test "an array can be empty" {
  var array = array_of([])
  array.advance(5)
  expect array.size == 0 and array.total() == 0
  expect array.leader(each(:max, :min)) is none
  expect array.next_change(each(:max, :min)) is none
}

test "a faster entry takes the lead, and only its range moves" {
  var array = array_of([(10, 1), (0, 3), (4, 2)])
  array.advance(5)
  expect array.leader(:max) == Leader { position: 0, value: 15, rate: 1 }
  array.advance_in(1, 2, 1)
  expect array.leader(:max) == Leader { position: 1, value: 18, rate: 3 }
  expect array.get(0).value == 15 and array.get(2).value == 14
}

test "an advance that would overflow names the first such entry, and changes nothing" {
  var array = array_of([(0, 1), (highest - 3, 1), (lowest + 4, -2), (0, 1)])
  expect array.advance(4) fails Overflow { position: 1 }
  expect array.advance(3) fails Overflow { position: 2 }
  expect array.get(0).value == 0 and array.get(3).value == 0

  array.advance(2)
  expect array.get(2).value == lowest
  expect "{Overflow { position: 2 }}" == "the value at position 2 would overflow"
}

test "an entry outside the range can't stop an advance" {
  var array = array_of([(highest, 1), (0, 1), (lowest, -1)])
  array.advance_in(1, 2, 100)
  expect array.get(1).value == 100
}

test "a value can cross the whole range of an Int, at once or in parts" {
  var array = array_of([(lowest, 1), (lowest, 1)])
  for ticks in each([u64.max_value(), 0, 0], [u64(highest), u64(highest), 1]) {
    array.advance(ticks)
  }

  expect array.get(1).value == highest
  expect array.advance(1) fails Overflow { position: 0 }
}

test "entries that never move can wait for any time" {
  var array = array_of([(highest, 0), (lowest, 0), (7, 0)])
  for _ in 0..5 { array.advance(each(i128(highest), 1 << 64)) }
  expect array.leader_in(:max, 1, 3) == Leader { position: 2, value: 7, rate: 0 }
}

test "a total is exact, even beyond an Int's range" {
  var array = array_of([(highest, lowest), (highest, lowest), (highest, lowest), (5, 1)])
  expect array.total() == i128(highest) * 3 + 5
  array.advance(1)
  expect array.total_in(0, 3) == -3 and array.total() == 3
}

test "an entry that's set drifts from then on, and not for the time that has already passed" {
  var array = array_of([(0, 1), (1, 1), (2, 1), (3, 1)])
  array.advance(100)
  array.set(1, Entry { value: 0, rate: 50 })
  expect array.leader(:min) == Leader { position: 1, value: 0, rate: 50 }
  array.advance(3)
  expect array.leader(:max) == Leader { position: 1, value: 150, rate: 50 }
}

test "the next change ignores contests between entries that are behind" {
  array = array_of([(100, 0), (0, 0), (1, 0), (0, 2)])
  expect array.next_change(:max) == 51
  expect array.next_change(:min) is none
}

test "a rival at a lower position takes the lead as soon as it draws level" {
  expect array_of([(0, 5), (10, 0)]).next_change(:max) == 2
  expect array_of([(10, 0), (0, 5)]).next_change(:max) == 3
}

test "the next change can come from an entry that's now last" {
  var array = array_of([(100, 0), (0, 0), (90, 1), (-1000, 500)])
  array.advance(try array.next_change(:max))
  expect array.leader(:max) == Leader { position: 3, value: 500, rate: 500 }
  expect array.next_change(:max) is none
}

test "the next change is exact, even if it's beyond an overflow" {
  var array = array_of([(highest, 0), (lowest, 1)])
  expect array.next_change(:max) == 1 << 64
  expect array.advance(1 << 64) fails Overflow { position: 1 }
}

test "an array that keeps a list leaves the caller's alone, if the caller still uses it" {
  entries: List<Entry> = [Entry { value: 1, rate: 2 }, Entry { value: 4, rate: 0 }]
  var array = DriftingArray.from_list(entries)
  array.advance_in(0, 1, 2)
  expect array.leader(:max) == Leader { position: 0, value: 5, rate: 2 }
  expect entries[0].value == 1
}
