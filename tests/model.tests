// Compares the array with a plain list, which looks at every entry to answer each question.

import drifting { DriftingArray, Entry, Leader, Side }
import random

type Model { entries: List<Entry> }

fn Model.leader_in(self, side: Side, start: Int, end: Int) -> Leader? {
  values = @entries[start..end].map(entry => entry.value)
  value = try if side == :max { values.max() } else { values.min() }
  position = start + try values.find(value)
  Leader { position, value, rate: @entries[position].rate }
}

fn Model.advance_in(edit self, start: Int, end: Int, ticks: Int) {
  for edit entry in @entries[start..end] { entry.value += entry.rate * ticks }
}

fn expect_same(array: DriftingArray, model: Model) {
  expect array.size == model.entries.size
  for position, entry in model.entries { expect array.get(position) == entry }

  for side in Side.all {
    expect array.leader(side) == model.leader_in(side, 0, array.size)
  }

  for start in 0..=array.size {
    for end in start..=array.size {
      for side in Side.all {
        expect array.leader_in(side, start, end) == model.leader_in(side, start, end)
      }
    }
  }
}

// Every range is compared, so the time grows with the cube of the size.
type Entries = List<Entry> where it.size <= 12

test "a new array agrees with a plain list" (entries: Entries) {
  expect_same(DriftingArray.new(entries), Model { entries })
}

// A step's u8s pick positions, whatever the array's size is.
type Step = advance(Int) | advance_in(u8, u8, Int)

fn picked_range(size: Size, a: u8, b: u8) -> (Int, Int) {
  (one, other) = (Int(a) % (size + 1), Int(b) % (size + 1))
  (min(one, other), max(one, other))
}

fn take_step(edit array: DriftingArray, edit model: Model, step: Step) {
  match step {
    :advance(ticks) => {
      array.advance(ticks)
      model.advance_in(0, array.size, ticks)
    }
    :advance_in(a, b, ticks) => {
      (start, end) = picked_range(array.size, a, b)
      array.advance_in(start, end, ticks)
      model.advance_in(start, end, ticks)
    }
  }
}

// Values and rates this close together make for many ties and many changes of leader.
fn close_entry(edit rng: random.Rng) -> Entry {
  Entry { value: rng.below(41) - 20, rate: rng.below(7) - 3 }
}

fn close_step(edit rng: random.Rng) -> Step {
  match rng.below(4) {
    0 => :advance(rng.below(3))
    else => :advance_in(u8(rng.below(256)), u8(rng.below(256)), rng.below(4))
  }
}

test "a close race agrees with a plain list after every step" (seed: u64) {
  var rng = random.new(seed)
  var model = Model { entries: List.filled_by(rng.below(13), _ => close_entry(edit rng)) }
  var array = DriftingArray.new(model.entries)
  for _ in 0..20 {
    take_step(edit array, edit model, close_step(edit rng))
    expect_same(array, model)
  }
}
