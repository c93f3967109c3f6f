// Times each call on a million entries.
import drifting { DriftingArray, Entry }
import random

import ./timing { random_range, time }

const size = 1_000_000

fn random_entry(edit rng: random.Rng) -> Entry {
  Entry { value: rng.below(1_000_000_000_000), rate: rng.below(2001) - 1000 }
}

fn time_random_entries() {
  var rng = random.new(1)
  entries = List.filled_by(size, _ => random_entry(edit rng))
  var array = DriftingArray.new([])
  time("new", 1, _ => {
    array = DriftingArray.new(entries)
    array.total()
  })

  time("advance", 1_000_000, _ => {
    array.advance(1)
    array.total()
  })

  time("advance_in", 200_000, _ => {
    (start, end) = random_range(size, edit rng)
    array.advance_in(start, end, 1)
    array.total()
  })

  time("get", 200_000, _ => array.get(rng.below(size)).value)
  time("set", 200_000, _ => {
    array.set(rng.below(size), random_entry(edit rng))
    array.total()
  })

  time("leader_in", 200_000, _ => {
    (start, end) = random_range(size, edit rng)
    array.leader_in(:max, start, end)?.position else 0
  })

  time("total_in", 200_000, _ => {
    (start, end) = random_range(size, edit rng)
    array.total_in(start, end)
  })

  time("next_change", 2000, _ => array.next_change(:max) else 0)
  time("advance past every overtaking", 1, _ => {
    array.advance(1_000_000_000_000)
    array.total()
  })
}

// Entry k is a tangent to a parabola, so every entry leads in turn, in a shuffled order.
fn time_constant_changes() {
  var rng = random.new(2)
  var entries = List.filled_by(size, k => Entry { value: -k * k, rate: 2 * k })
  rng.shuffle(edit entries)
  var array = DriftingArray.new(entries)
  time("next_change, and advance to it", size - 1, _ => {
    wait = array.next_change(:max) else panic("every entry should lead in turn")
    array.advance(wait)
    wait
  })
}

fn main() {
  time_random_entries()
  time_constant_changes()
}
