import drifting { DriftingArray, Entry, Leader }

fn array_of(pairs: [(Int, Int)]) -> DriftingArray {
  DriftingArray.new(pairs.map(((value, rate)) => Entry { value, rate }))
}

test "a range's leader is its highest or lowest entry, and the first of those that tie" {
  array = array_of([(3, 0), (9, 1), (3, 2), (9, 3), (5, 4)])
  expect array.leader(:max) == Leader { position: 1, value: 9, rate: 1 }
  expect array.leader(:min) == Leader { position: 0, value: 3, rate: 0 }
  expect array.leader_in(:max, 2, 5)?.position == 3
  expect array.leader_in(:min, 3, 5)?.position == 4
  expect array.leader_in(:max, 2, 2) is none
}

test "an array can be empty" {
  var array = array_of([])
  array.advance(5)
  expect array.size == 0
  expect array.leader(each(:max, :min)) is none
}

test "a faster entry takes the lead, and only its range moves" {
  var array = array_of([(10, 1), (0, 3), (4, 2)])
  array.advance(5)
  expect array.leader(:max) == Leader { position: 0, value: 15, rate: 1 }
  array.advance_in(1, 2, 1)
  expect array.leader(:max) == Leader { position: 1, value: 18, rate: 3 }
  expect array.get(0).value == 15 and array.get(2).value == 14
}
