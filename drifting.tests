// These count the looking ahead that the public calls do. No claim says how much there is, since
// the answers are the same with none at all.

import random

// An array whose values start at the first of these is narrow, and at the second it's wide.
const bases = [0, 1 << 60]

// These all run out at about the same time, so the search for either side's next change is long.
// The first stock is only the lowest for a few ticks.
fn alike_stocks(base: Int, edit rng: random.Rng) -> DriftingArray {
  var entries = List.filled_by(16 * 1024, _ => {
    usage = rng.between(1, 1000)
    Entry { value: base + rng.between(1_000_000 * usage, 1_100_000 * usage), rate: -usage }
  })

  entries[0] = Entry { value: base + 850_000, rate: 60_000 }
  DriftingArray.from_list(entries)
}

fn DriftingArray.search(self, side: Side) -> tournament.Search {
  (@outlook.searches else panic("it should be looking ahead"))[Int(side)]
}

// Advances an array that's looking ahead, and checks how far each side's search got.
fn advance_and_count(edit array: DriftingArray, ticks: Ticks) {
  before = copy array
  array.advance(ticks)
  share = 8 * (array.tournament.redone - before.tournament.redone + 1)
  for side in Side.all {
    // A new leader's search begins by opening the final, which isn't part of the share.
    has_begun_again = array.leader(side)?.position != before.leader(side)?.position
    search = array.search(side)
    opened = search.contests_opened
      - if has_begun_again { 1 } else { before.search(side).contests_opened }

    // A contest is opened along with up to 32 blocks, so the last may go over.
    expect opened <= share + 32
    expect opened >= share or search.is_finished()
  }
}

test "an advance looks ahead in proportion to what it redid, and not to what earlier ones did" {
  var rng = random.new(each(0..3))
  var array = alike_stocks(each(bases), edit rng)

  // These redo many contests, and then the looking ahead starts again.
  for start in 1..200 { array.advance_in(start, 5000 + start, 1) }
  for _ in 0..17 { array.advance(1) }
  expect not array.search(:min).is_finished()

  for _ in 0..40 { advance_and_count(edit array, 10.pow(rng.below(5))) }
  expect array.search(:min).is_finished()
}

fn expect_answer_is_ready(array: DriftingArray, side: Side) {
  tested claim tournament.Search.begin never called
  tested claim tournament.Search.finish never called

  expect array.next_change(side) is not none
}

test "next_change needs no search in a new array, or once the advances have finished one" {
  var rng = random.new(1)
  var array = alike_stocks(each(bases), edit rng)
  for side in Side.all { expect_answer_is_ready(array, side) }

  // There are 529 contests, and each advance opens at least 8.
  advance_and_count(edit array, 3)
  expect not array.search(:min).is_finished()
  for _ in 0..529 / 8 { advance_and_count(edit array, 1) }
  expect_answer_is_ready(array, :min)
}

type Kind = ordinary | stopping | timetable

test "an advance of a range by 0 ticks keeps the next change that's ready" {
  var rng = random.new(1)
  var array = alike_stocks(each(bases), edit rng)
  week = [Step { start: 0, end: array.size, ticks: 1 }, Step { start: 0, end: 10, ticks: 0 }]
  match each(Kind.all) {
    :timetable => array.advance_by_timetable(week)
    :ordinary => array.advance_in(0, 10, 0)
    :stopping => _ = array.advance_to_alarm_in(0, 10, 0)
  }

  for side in Side.all { expect_answer_is_ready(array, side) }
}

test "advances of the whole array by 0 ticks still get the next change ready after an edit" {
  var rng = random.new(1)
  var array = alike_stocks(each(bases), edit rng)
  array.set(0, array.get(1))
  is_stopping = each(false, true)
  for _ in 0..17 + 529 / 8 {
    if is_stopping { _ = array.advance_to_alarm(0) } else { array.advance(0) }
  }

  expect_answer_is_ready(array, :min)
}

// The tests below count the work that alarms add, which no claim limits either.

type Call =
  | set(Int, Entry)
  | set_alarm(Int, Alarm)
  | clear_alarm(Int)
  | advance_in(Int, Int, Ticks)
  | next_alarm_in(Int, Int)
  | count_due_in(Int, Int)
  | due_in(Int, Int)
  | advance_to_alarm(Ticks)

// Checks how many parts of the watchlist a call visits. Each takes a short block's work at most.
// The call isn't a closure, since what one of those does wouldn't be counted.
fn expect_visits(edit array: DriftingArray, call: Call, most: Int) {
  tested claim 0
    < Watchlist.alarm.calls.size
      + Watchlist.set.calls.size
      + Watchlist.advance.calls.size
      + Watchlist.tally_in.calls.size
      + Watchlist.list.calls.size
    <= most

  match call {
    :set(position, entry) => array.set(position, entry)
    :set_alarm(position, alarm) => array.set_alarm(position, alarm)
    :clear_alarm(position) => array.clear_alarm(position)
    :advance_in(start, end, ticks) => array.advance_in(start, end, ticks)
    :next_alarm_in(start, end) => _ = array.next_alarm_in(start, end)
    :count_due_in(start, end) => _ = array.count_due_in(start, end)
    :due_in(start, end) => _ = array.due_in(start, end)
    :advance_to_alarm(ticks) => _ = array.advance_to_alarm(ticks)
  }
}

// 4,096 positions make a tree of this many levels, and 255 parts. A call visits the parts on the
// way to a position and their other halves, once to change them and once to tally them.
const levels = 8
const one_path = 4 * levels

const out_of_stock = Alarm { level: 0, direction: :falling }

// These run out at one tick after another, in a scattered order, starting with position 0.
fn watched_stocks() -> DriftingArray {
  var array = DriftingArray.from_list(List.filled_by(4096, i => {
    usage = 1 + i % 100
    Entry { value: usage * (1_000_000 + i * 1237 % 4096), rate: -usage }
  }))

  for position in 0..4096 { array.set_alarm(position, out_of_stock) }
  array
}

test "an array that has never had an alarm keeps nothing for them" {
  var array = DriftingArray.new([Entry { value: 5, rate: -1 }])
  array.clear_alarm(0)
  array.set(0, Entry { value: 9, rate: -1 })
  _ = (array.advance_to_alarm(20), array.due(), array.next_alarm())
  expect array.watchlist is none
}

test "an alarm doesn't drop the next change that's ready" {
  var rng = random.new(1)
  var array = alike_stocks(0, edit rng)
  array.set_alarm(7, out_of_stock)
  array.clear_alarm(7)
  expect_answer_is_ready(array, :min)
}

test "an edit visits one path, and leaves the next alarm ready" {
  var array = watched_stocks()
  array.advance(5)
  expect_visits(edit array, :set(0, Entry { value: 7, rate: -1 }), one_path)
  expect_visits(edit array, :set_alarm(3000, Alarm { level: 0, direction: :rising }), one_path)
  expect_visits(edit array, :clear_alarm(2000), one_path)
  expect_visits(edit array, :next_alarm_in(0, 4096), 1)
  expect_visits(edit array, :count_due_in(0, 4096), 1)
}

test "an advance that changes nobody visits only the ends of its range" {
  var array = watched_stocks()
  expect_visits(edit array, :advance_in(0, 4096, 999_990), 1)
  expect_visits(edit array, :advance_in(1, 4095, 9), 2 * one_path)
  expect_visits(edit array, :next_alarm_in(1, 4095), one_path)
  expect_visits(edit array, :count_due_in(1, 4095), one_path)
  expect_visits(edit array, :due_in(1, 4095), 1)
}

test "each stop visits one path, though all the stocks run out at about the same time" {
  var array = watched_stocks()
  for _ in 0..50 {
    expect_visits(edit array, :advance_to_alarm(1 << 40), 2 * one_path)
  }

  expect array.count_due() == 50
}

test "entries that stay due cost an advance nothing, and a list only visits what's in it" {
  var array = watched_stocks()
  array.advance(1_000_001)
  expect_visits(edit array, :due_in(0, 4096), 2 * one_path)
  array.advance(4093)
  expect array.count_due() == 4095
  expect_visits(edit array, :advance_to_alarm(5), 2 * one_path)
  expect_visits(edit array, :advance_in(0, 4096, 1000), 1)
}

test "the alarms of entries that never move aren't visited, however long they wait" {
  var array = DriftingArray.from_list(List.filled_by(4096, i => Entry { value: i % 2, rate: 0 }))
  for position in 0..4096 { array.set_alarm(position, out_of_stock) }
  for _ in 0..5 {
    expect_visits(edit array, :advance_in(0, 4096, u64.max_value()), 1)
  }
}

// The tests below count the work that a timetable adds to its steps, in looking for an overflow.

// Each search is of a range, and tournament.tests counts the work in one.
fn expect_searches(edit array: DriftingArray, steps: [Step], searches: Int) {
  tested claim Tournament.first_overflow_in.calls.size == searches
  tested claim Tournament.advance.calls.size == steps.size

  array.advance_by_timetable(steps)
}

test "a timetable only searches near an overflow, and then once between each end and the next" {
  var array = watched_stocks()
  steps =
    List.filled_by(100, i => Step { start: 1000 * (i % 2), end: 2000 + 1000 * (i % 2), ticks: 1 })
  expect_searches(edit array, steps, 0)
  array.set(4095, Entry { value: Int.max_value(), rate: 1 })
  expect_searches(edit array, steps, 3)
}

test "a timetable of whole advances keeps the next change that's ready" {
  var rng = random.new(1)
  var array = alike_stocks(each(bases), edit rng)
  array.advance_by_timetable(List.filled(each(0, 2), Step { start: 0, end: array.size, ticks: 1 }))
  expect_answer_is_ready(array, :max)
}

type Place = Int where 0 <= it <= 100
type Pause = Int where 0 <= it <= 2

test "a timetable's steps of 0 ticks leave no trace, even in the looking ahead" (
  picks: List<(Bool, Place, Place, Pause)>,
  is_edited: Bool,
) {
  var array = DriftingArray.from_list(List.filled_by(100, i => Entry { value: i, rate: -i }))
  if is_edited { array.set(0, Entry { value: 7, rate: 1 }) }

  steps = picks.map(((is_whole, one, other, ticks)) => {
    (start, end) = if is_whole { (0, 100) } else { (min(one, other), max(one, other)) }
    Step { start, end, ticks }
  })

  var without = copy array
  without.advance_by_timetable(steps.filter(step => step.ticks > 0))
  array.advance_by_timetable(steps)
  expect array.tournament.redone == without.tournament.redone
  expect array.outlook.advances_since_edit == without.outlook.advances_since_edit
  expect (array.outlook.searches is none) == (without.outlook.searches is none)
}
