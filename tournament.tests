// These count the work that calls do, which isn't proved.

import random

// Narrow numbers are played in vectors, and wide ones in plain loops.
table Width | base: Int {
  narrow    | 0
  wide      | 1 << 60
}

// Counts the contests that an advance reached.
fn contests_redone(entries: [Entry], range: Span, ticks: u64) -> u64 {
  var tournament = Tournament.of(entries)
  expect tournament.advance(range, ticks) is none
  tournament.redone
}

const everything = Span { start: 0, end: 4096 }
const all_but_the_ends = Span { start: 1, end: 4095 }

// These are 1,000 apart, and move together. They take three levels, of 128, 4 and 1 contests.
fn ladder(numbers: Width) -> List<Entry> {
  List.filled_by(4096, i => Entry { value: numbers.base + 1000 * i, rate: 7 })
}

test "the ladders are played in both ways" {
  expect Tournament.of(ladder(:narrow)).is_narrow and not Tournament.of(ladder(:wide)).is_narrow
}

test "vectors are used again at the next call after the last wide entry has gone" {
  var tournament = Tournament.of(ladder(:narrow))
  tournament.set(7, Entry { value: Width.wide.base, rate: 0 })
  expect not tournament.is_narrow

  tournament.set(7, Entry { value: 0, rate: 0 })
  if each(true, false) {
    tournament.set(8, Entry { value: 0, rate: 0 })
  } else {
    expect tournament.advance(everything, 1) is none
  }

  expect tournament.is_narrow
}

test "an advance in which nobody is overtaken redoes no contest" {
  expect contests_redone(ladder(each(Width.all)), everything, 1_000_000_000) == 0
}

test "an advance of a range redoes only the contests that its ends cut through" {
  expect contests_redone(ladder(each(Width.all)), all_but_the_ends, 1) == 5
}

test "a contest is redone at the tick when it expires, with only those above it" {
  var entries = ladder(each(Width.all))
  entries[318].rate += 1

  // It draws level with the last entry of its block after 1,000 ticks.
  expect contests_redone(entries, everything, 999) == 0
  expect contests_redone(entries, everything, 1000) == 3
}

fn leading_positions(entries: [Entry]) -> (Int?, Int?) {
  (entries.find_max_by(entry => entry.value), entries.find_min_by(entry => entry.value))
}

// Counts the contests that have a new leader, or are above one that has. Each of the highest has
// this many entries.
fn contests_expired(before: [Entry], after: [Entry], span: Int) -> Int {
  var below = 0
  if span > width {
    for start in 0..before.size by span / width {
      end = min(start + span / width, before.size)
      below += contests_expired(before[start..end], after[start..end], span / width)
    }
  }

  below + Int(below > 0 or leading_positions(before) != leading_positions(after))
}

test "each of many advances redoes exactly the contests that expire" (numbers: Width, seed: u64) {
  var rng = random.new(seed)
  (size, span) = if rng.below(8) == 0 { (1100, 32 * 1024) } else { (rng.between(33, 300), 1024) }
  var entries = List.filled_by(size, _ => slow_entry(numbers, edit rng))
  var tournament = Tournament.of(entries)
  for _ in 0..10 {
    if rng.below(3) == 0 {
      position = rng.below(size)
      entries[position] = slow_entry(numbers, edit rng)
      tournament.set(position, entries[position])
    }

    ticks = rng.below(8)
    later = entries.map(entry => Entry { ..entry, value: entry.value + entry.rate * ticks })
    redone_before = tournament.redone
    expect tournament.advance(Span { start: 0, end: size }, ticks) is none
    expect tournament.redone - redone_before == contests_expired(entries, later, span)
    entries = later
  }
}

fn slow_entry(numbers: Width, edit rng: random.Rng) -> Entry {
  Entry { value: numbers.base + rng.below(2000), rate: rng.between(-5, 5) }
}

// The search for an overflow can't keep a count, since a refused advance changes nothing. So this
// counts its calls, of which there's one for each contest that it looks at.
fn expect_overflow_search(case: OverflowCase) {
  tested claim Tournament.first_overflow_below.calls.size == case.contests_seen

  var entries = ladder(if case is :narrow { :narrow } else { :wide }), range = everything
  var ticks: Ticks = 1000
  highest = Entry { value: Int.max_value(), rate: 0 }
  match case {
    :narrow | :wide => {}
    :parked_at_the_limit => for i in 0..4096 by 32 { entries[i] = highest }
    :last_too_high => entries[4095] = Entry { ..highest, rate: 1 }
    :last_too_low => entries[4095] = Entry { value: Int.min_value(), rate: -1 }
    :all_overflow => ticks = 1 << 62
    :just_outside => {
      (entries[0], entries[4095]) = (Entry { ..highest, rate: 1 }, Entry { ..highest, rate: 1 })
      range = all_but_the_ends
    }
    :still_forever => {
      for edit entry in entries { entry.rate = 0 }
      ticks = 1 << 64
    }
  }

  var tournament = Tournament.of(entries)
  expect tournament.advance(range, ticks) == case.refused_at
}

table OverflowCase    | refused_at: Position? | contests_seen: Int {
  narrow              | none                  | 0
  wide                | none                  | 1
  parked_at_the_limit | none                  | 1
  last_too_high       | 4095                  | 1 + 4 + 32
  last_too_low        | 4095                  | 1 + 4 + 32
  all_overflow        | 0                     | 3
  just_outside        | none                  | 1 + 4 + 2 * 32
  still_forever       | none                  | 1
}

test "the search for an overflow only opens the contests that have one" (case: OverflowCase) {
  expect_overflow_search(case)
}

// Counts the contests that a new search for the next change of the highest entry opens.
fn contests_searched(entries: [Entry]) -> u64 {
  tournament = Tournament.of(entries)
  var search = Search.begin(tournament, :max)
  search.finish(tournament)
  search.contests_opened
}

test "if nobody gains on the leader, a search only opens the final" {
  expect contests_searched(ladder(each(Width.all))) == 1
}

test "a search follows a hidden rival down, and opens nothing beside it" {
  var entries = ladder(each(Width.all))
  entries[318].rate += 1
  expect contests_searched(entries) == 3
}

test "a search skips the contests that outlast a change that it has found" {
  var entries = ladder(each(Width.all))

  // These take 16,000 ticks to win their blocks.
  for i in 15..4096 by 32 { entries[i].rate += 1 }

  // This one already plays in the final, and takes the lead after 1,024 ticks.
  entries[3071].rate += 1000
  expect contests_searched(entries) == 1
}

test "a search skips the contests that expire first, but whose entries are too slow" {
  var entries = ladder(each(Width.all))
  for i in 30..3072 by 32 { entries[i].rate += 100 }
  entries[3071].rate += 1000
  expect contests_searched(entries) == 1
}

test "a search opens the soonest threat first, and then has no need for a later one" {
  var entries = ladder(each(Width.all))
  entries[318].rate += 1
  entries[2100].rate += 1000
  expect contests_searched(entries) == 3
}

test "a search of random entries opens few of their contests" {
  base = each(Width.all).base
  var rng = random.new(each(0..3))
  entries = List.filled_by(32 * 1024, _ => {
    Entry { value: base + rng.below(1_000_000_000), rate: rng.between(-1000, 1000) }
  })

  // There are 1,057 in all.
  expect contests_searched(entries) <= 1057 / 25
}
