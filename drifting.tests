// These count the looking ahead that the public calls do. No claim says how much there is, since
// the answers are the same with none at all.

import random

// An array whose values start at the first of these is narrow, and at the second it's wide.
const bases = [0, 1 << 60]

// These all run out at about the same time, so the search for either side's next change is long.
// The first stock is only the lowest for a few ticks.
fn alike_stocks(base: Int, edit rng: random.Rng) -> DriftingArray {
  var entries = List.filled_by(16 * 1024, _ => {
    usage = rng.between(1, 1000)
    Entry { value: base + rng.between(1_000_000 * usage, 1_100_000 * usage), rate: -usage }
  })

  entries[0] = Entry { value: base + 850_000, rate: 60_000 }
  DriftingArray.from_list(entries)
}

fn DriftingArray.search(self, side: Side) -> tournament.Search {
  (@outlook.searches else panic("it should be looking ahead"))[Int(side)]
}

// Advances an array that's looking ahead, and checks how far each side's search got.
fn advance_and_count(edit array: DriftingArray, ticks: Ticks) {
  before = copy array
  array.advance(ticks)
  share = 8 * (array.tournament.redone - before.tournament.redone + 1)
  for side in Side.all {
    // A new leader's search begins by opening the final, which isn't part of the share.
    has_begun_again = array.leader(side)?.position != before.leader(side)?.position
    search = array.search(side)
    opened = search.contests_opened
      - if has_begun_again { 1 } else { before.search(side).contests_opened }

    // A contest is opened along with up to 32 blocks, so the last may go over.
    expect opened <= share + 32
    expect opened >= share or search.is_finished()
  }
}

test "an advance looks ahead in proportion to what it redid, and not to what earlier ones did" {
  var rng = random.new(each(0..3))
  var array = alike_stocks(each(bases), edit rng)

  // These redo many contests, and then the looking ahead starts again.
  for start in 1..200 { array.advance_in(start, 5000 + start, 1) }
  for _ in 0..17 { array.advance(1) }
  expect not array.search(:min).is_finished()

  for _ in 0..40 { advance_and_count(edit array, 10.pow(rng.below(5))) }
  expect array.search(:min).is_finished()
}

fn expect_answer_is_ready(array: DriftingArray, side: Side) {
  tested claim tournament.Search.begin never called
  tested claim tournament.Search.finish never called

  expect array.next_change(side) is not none
}

test "next_change needs no search in a new array, or once the advances have finished one" {
  var rng = random.new(1)
  var array = alike_stocks(each(bases), edit rng)
  for side in Side.all { expect_answer_is_ready(array, side) }

  // There are 529 contests, and each advance opens at least 8.
  advance_and_count(edit array, 3)
  expect not array.search(:min).is_finished()
  for _ in 0..529 / 8 { advance_and_count(edit array, 1) }
  expect_answer_is_ready(array, :min)
}
