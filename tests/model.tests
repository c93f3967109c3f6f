// Compares the array with a plain list, which looks at every entry to answer each question.

import drifting { DriftingArray, Entry, Leader, Side }

type Model { entries: List<Entry> }

fn Model.leader_in(self, side: Side, start: Int, end: Int) -> Leader? {
  values = @entries[start..end].map(entry => entry.value)
  value = try if side == :max { values.max() } else { values.min() }
  position = start + try values.find(value)
  Leader { position, value, rate: @entries[position].rate }
}

fn expect_same(array: DriftingArray, model: Model) {
  expect array.size == model.entries.size
  for position, entry in model.entries { expect array.get(position) == entry }

  for side in Side.all {
    expect array.leader(side) == model.leader_in(side, 0, array.size)
  }

  for start in 0..=array.size {
    for end in start..=array.size {
      for side in Side.all {
        expect array.leader_in(side, start, end) == model.leader_in(side, start, end)
      }
    }
  }
}

// Every range is compared, so the time grows with the cube of the size.
type Entries = List<Entry> where it.size <= 12

test "a new array agrees with a plain list" (entries: Entries) {
  expect_same(DriftingArray.new(entries), Model { entries })
}
