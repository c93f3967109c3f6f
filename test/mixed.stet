// Compares long runs of edits and ordinary advances with a plain list, for numbers of every
// magnitude. It has no alarms or timetables, which tests/model.tests compares.
//
// The tests run vector code a lane at a time. This runs the real instructions, and on arrays that
// are large enough to be prefetched. Give it a number to run that many times as long.
import drifting { DriftingArray, Entry, Leader, Side, Ticks }
import random

import ./checking { Mismatch, check }

fn plain_leader(entries: [Entry], side: Side, start: Int, end: Int) -> Leader? {
  values = entries[start..end].map(entry => entry.value)
  value = try if side == :max { values.max() } else { values.min() }
  position = start + try values.find(value)
  Leader { position, value, rate: entries[position].rate }
}

fn plain_next_change(entries: [Entry], side: Side) -> i128? {
  leader = try plain_leader(entries, side, 0, entries.size)
  sign = if side == :max { 1 } else { -1 }
  var soonest: i128? = none
  for position, entry in entries {
    gain = (i128(entry.rate) - leader.rate) * sign
    if gain <= 0 { continue }

    to_gain = (i128(leader.value) - entry.value) * sign + Int(position > leader.position)
    wait = (to_gain + gain - 1) / gain
    soonest = min(wait, soonest else wait)
  }

  soonest
}

// Returns the position that overflows, if one does.
fn plain_advance(edit entries: [Entry], start: Int, end: Int, ticks: Ticks) -> Int? {
  for position in start..end {
    Entry { value, rate } = entries[position]
    if Int.of((ticks * rate).checked_add(value) else return position) is none { return position }
  }

  for edit entry in entries[start..end] { entry.value = Int(ticks * entry.rate + entry.value) }
  none
}

// Values are up to 2^value_bits from 0, and rates up to 2^rate_bits. If there's a meeting time,
// the values are that close together then, and not now.
data Kind { value_bits: Int, rate_bits: Int, meeting_time: Int }

fn Kind.any(edit rng: random.Rng) -> Kind {
  match rng.below(4) {
    0 => Kind { value_bits: rng.below(64), rate_bits: rng.below(64), meeting_time: 0 }
    1 => Kind { value_bits: rng.below(24), rate_bits: rng.below(24), meeting_time: rng.below(200) }
    else => Kind { value_bits: rng.below(48), rate_bits: rng.below(20), meeting_time: 0 }
  }
}

fn Kind.entry(self, edit rng: random.Rng) -> Entry {
  rate = Int.wrap(rng.next()) >> (63 - @rate_bits)
  Entry { value: (Int.wrap(rng.next()) >> (63 - @value_bits)) - rate * @meeting_time, rate }
}

fn any_range(size: Size, edit rng: random.Rng) -> (Int, Int) {
  one = rng.below(size + 1).round_down(1 << (5 * rng.below(3)))
  other = if rng.below(2) == 0 { min(one + rng.below(100), size) } else { rng.below(size + 1) }
  (min(one, other), max(one, other))
}

fn compare(array: DriftingArray, entries: [Entry], edit rng: random.Rng) {
  (start, end) = any_range(array.size, edit rng)
  check(array.total() == entries.sum(entry => i128(entry.value)), "the total")
  check(
    array.total_in(start, end) == entries[start..end].sum(entry => i128(entry.value)),
    "a total",
  )
  check(start == array.size or array.get(start) == entries[start], "an entry")
  for side in Side.all {
    check(array.leader(side) == plain_leader(entries, side, 0, array.size), "the leader")
    check(array.leader_in(side, start, end) == plain_leader(entries, side, start, end), "a leader")
    check(array.next_change(side) == plain_next_change(entries, side), "the next change")
  }
}

fn advance(edit array: DriftingArray, edit entries: [Entry], range: (Int, Int), ticks: Ticks) {
  expected = plain_advance(edit entries, range.0, range.1, ticks)
  array.advance_in(range.0, range.1, ticks) catch overflow {
    return check(expected == overflow.position, "an overflow")
  }

  check(expected is none, "an advance")
}

fn run(size: Size, seed: Int) {
  var rng = random.new(seed)
  kind = Kind.any(edit rng)
  var entries = List.filled_by(size, _ => kind.entry(edit rng))
  var array = DriftingArray.new(entries)

  // In some runs edits are rare, which gives the array time to look ahead between them.
  rounds_per_edit = [1, 2, 40][rng.below(3)]
  for _ in 0..150 {
    compare(array, entries, edit rng)
    side = Side.all[rng.below(2)]
    ticks: Ticks = match rng.below(60) {
      0 => rng.next() >> rng.below(64)
      1..=5 => array.next_change(side) else (1 << 64)
      else => rng.below(4)
    }

    (start, end) = any_range(size, edit rng)
    if rng.below(rounds_per_edit) > 0 {
      advance(edit array, edit entries, (0, size), ticks)
    } else if rng.below(2) == 0 {
      advance(edit array, edit entries, (start, end), ticks)
    } else {
      leader = [array.leader(side), array.leader_in(side, start, end), none][rng.below(3)]
      position = leader?.position else rng.below(size)
      entries[position] =
        (if rng.below(50) == 0 { Kind.any(edit rng) } else { kind }).entry(edit rng)
      array.set(position, entries[position])
    }
  }
}

fn main() {
  repeats = Env.args().first()?.to_int() else 1
  for seed in 0..1000 * repeats {
    // These are just past the sizes at which the tournament gains a level.
    base = if seed % 50 == 0 { 32_768 } else if seed % 5 == 0 { 1024 } else { 1 }
    size = base + seed / 5 % 97
    run(size, seed) catch Mismatch { what } {
      fail Mismatch { what: "{what}, with {size} entries and seed {seed}" }
    }
  }
}
