// Times each call on a million entries.
import drifting { DriftingArray, Entry }
import random

const size = 1_000_000

fn time(name: Str, calls: Int, call: fn() -> i128 fails drifting.Overflow) {
  start = Clock.monotonic()
  var checksum: i128 = 0
  for _ in 0..calls { checksum += call() }
  each_call = (Clock.monotonic() - start).micros() * 1000 / calls
  Console.print("{name.pad_end(34)} {each_call.with_commas().pad_start(13)} ns  ({checksum})")
}

fn random_entry(edit rng: random.Rng) -> Entry {
  Entry { value: rng.below(1_000_000_000_000), rate: rng.below(2001) - 1000 }
}

fn random_range(edit rng: random.Rng) -> (Int, Int) {
  (one, other) = (rng.below(size + 1), rng.below(size + 1))
  (min(one, other), max(one, other))
}

fn time_random_entries() {
  var rng = random.new(1)
  entries = List.filled_by(size, _ => random_entry(edit rng))
  var array = DriftingArray.new([])
  time("new", 1, () => {
    array = DriftingArray.new(entries)
    array.total()
  })

  time("advance", 1_000_000, () => {
    array.advance(1)
    array.total()
  })

  time("advance_in", 200_000, () => {
    (start, end) = random_range(edit rng)
    array.advance_in(start, end, 1)
    array.total()
  })

  time("get", 200_000, () => array.get(rng.below(size)).value)
  time("set", 200_000, () => {
    array.set(rng.below(size), random_entry(edit rng))
    array.total()
  })

  time("leader_in", 200_000, () => {
    (start, end) = random_range(edit rng)
    array.leader_in(:max, start, end)?.position else 0
  })

  time("total_in", 200_000, () => {
    (start, end) = random_range(edit rng)
    array.total_in(start, end)
  })

  time("next_change", 2000, () => array.next_change(:max) else 0)
  time("advance past every overtaking", 1, () => {
    array.advance(1_000_000_000_000)
    array.total()
  })
}

// Entry k is a tangent to a parabola, so every entry leads in turn, in a shuffled order.
fn time_constant_changes() {
  var rng = random.new(2)
  var entries = List.filled_by(size, k => Entry { value: -k * k, rate: 2 * k })
  rng.shuffle(edit entries)
  var array = DriftingArray.new(entries)
  time("next_change, and advance to it", size - 1, () => {
    wait = array.next_change(:max) else panic("every entry should lead in turn")
    array.advance(wait)
    wait
  })
}

fn main() {
  time_random_entries()
  time_constant_changes()
}
