// These count the work that calls do, which isn't proved.

import random

// Narrow numbers are played in vectors, and wide ones in plain loops.
table Width | base: Int {
  narrow    | 0
  wide      | 1 << 60
}

// Counts the contests that an advance reached.
fn contests_redone(entries: [Entry], range: Span, ticks: u64) -> u64 {
  var tournament = Tournament.of(entries)
  expect tournament.advance(range, ticks) is none
  tournament.redone
}

const everything = Span { start: 0, end: 4096 }
const all_but_the_ends = Span { start: 1, end: 4095 }

// These are 1,000 apart, and move together. They take three levels, of 128, 4 and 1 contests.
fn ladder(numbers: Width) -> List<Entry> {
  List.filled_by(4096, i => Entry { value: numbers.base + 1000 * i, rate: 7 })
}

test "the ladders are played in both ways" {
  expect Tournament.of(ladder(:narrow)).is_narrow and not Tournament.of(ladder(:wide)).is_narrow
}

test "an advance in which nobody is overtaken redoes no contest" {
  expect contests_redone(ladder(each(Width.all)), everything, 1_000_000_000) == 0
}

test "an advance of a range redoes only the contests that its ends cut through" {
  expect contests_redone(ladder(each(Width.all)), all_but_the_ends, 1) == 5
}

test "a contest is redone at the tick when it expires, with only those above it" {
  var entries = ladder(each(Width.all))
  entries[318].rate += 1

  // It draws level with the last entry of its block after 1,000 ticks.
  expect contests_redone(entries, everything, 999) == 0
  expect contests_redone(entries, everything, 1000) == 3
}

fn leading_positions(entries: [Entry]) -> (Int?, Int?) {
  (entries.find_max_by(entry => entry.value), entries.find_min_by(entry => entry.value))
}

// Counts the contests that have a new leader, or are above one that has. Each of the highest has
// this many entries.
fn contests_expired(before: [Entry], after: [Entry], span: Int) -> Int {
  var below = 0
  if span > width {
    for start in 0..before.size by span / width {
      end = min(start + span / width, before.size)
      below += contests_expired(before[start..end], after[start..end], span / width)
    }
  }

  below + Int(below > 0 or leading_positions(before) != leading_positions(after))
}

test "each of many advances redoes exactly the contests that expire" (numbers: Width, seed: u64) {
  var rng = random.new(seed)
  (size, span) = if rng.below(8) == 0 { (1100, 32 * 1024) } else { (rng.between(33, 300), 1024) }
  var entries = List.filled_by(size, _ => slow_entry(numbers, edit rng))
  var tournament = Tournament.of(entries)
  for _ in 0..10 {
    if rng.below(3) == 0 {
      position = rng.below(size)
      entries[position] = slow_entry(numbers, edit rng)
      tournament.set(position, entries[position])
    }

    ticks = rng.below(8)
    later = entries.map(entry => Entry { ..entry, value: entry.value + entry.rate * ticks })
    redone_before = tournament.redone
    expect tournament.advance(Span { start: 0, end: size }, ticks) is none
    expect tournament.redone - redone_before == contests_expired(entries, later, span)
    entries = later
  }
}

fn slow_entry(numbers: Width, edit rng: random.Rng) -> Entry {
  Entry { value: numbers.base + rng.below(2000), rate: rng.between(-5, 5) }
}
