// Counts the contests that an advance reached.
fn contests_redone(entries: [Entry], range: Span, ticks: u64) -> u64 {
  var tournament = Tournament.of(entries)
  expect tournament.advance(range, ticks) is none
  tournament.redone
}

const everything = Span { start: 0, end: 4096 }

// These are 1,000 apart, and move together. They take three levels of contests.
fn ladder() -> List<Entry> {
  List.filled_by(4096, i => Entry { value: 1000 * i, rate: 7 })
}

test "an advance in which nobody is overtaken redoes no contest" {
  expect contests_redone(ladder(), everything, 1_000_000_000) == 0
}

test "an advance of a range redoes only the contests that its ends cut through" {
  expect contests_redone(ladder(), Span { start: 1, end: 4095 }, 1) == 5
}

test "a contest is redone at the tick when it expires, with only those above it" {
  var entries = ladder()
  entries[318].rate += 1

  // It draws level with the last entry of its block after 1,000 ticks.
  expect contests_redone(entries, everything, 999) == 0
  expect contests_redone(entries, everything, 1000) == 3
}
