// Runs far larger arrays than the generated tests do, with up to a million entries.
import drifting { Alarm, DriftingArray, Entry, NextAlarm, Overflow, Side, Step, Stop, Ticks }
import random

import ./checking { Mismatch, check }

const size = 1_000_000

fn compare(array: DriftingArray, entries: [Entry], start: Int, end: Int) {
  values = entries[start..end].map(entry => entry.value)
  total = values.sum(value => i128(value))
  check(array.total_in(start, end) == total, "the total of {start}..{end}")
  for side in Side.all {
    best = if side == :max { values.max() } else { values.min() }
    position = best.map(value => start + (values.find(value) else panic("it's one of them")))
    check(array.leader_in(side, start, end)?.position == position, "the {side} of {start}..{end}")
  }
}

fn follow_next_change(edit array: DriftingArray, edit entries: [Entry], side: Side) {
  leader = array.leader(side) else fail Mismatch { what: "the {side} is missing" }
  wait = array.next_change(side) else {
    is_gaining = entries.any(entry => {
      if side == :max { entry.rate > leader.rate } else { entry.rate < leader.rate }
    })

    return check(not is_gaining, "the {side} should change")
  }

  array.advance(wait - 1)
  check(array.leader(side)?.position == leader.position, "the {side} changed early")
  array.advance(1)
  check(array.leader(side)?.position != leader.position, "the {side} changed late")
  for edit entry in entries { entry.value += entry.rate * Int(wait) }
}

// Entry k is a tangent to a parabola, so it leads at tick k. If each forecast looked at every
// entry, this would take minutes.
fn check_every_entry_leads_in_turn() {
  var rng = random.new(2)
  var entries = List.filled_by(200_000, k => Entry { value: -k * k, rate: 2 * k })
  rng.shuffle(edit entries)
  var array = DriftingArray.new(entries)
  for k in 1..entries.size {
    check(array.next_change(:max) == 1, "the wait for tick {k}")
    array.advance(1)
    check(array.leader(:max)?.rate == 2 * k, "the leader at tick {k}")
  }

  check(array.next_change(:max) is none, "the last leader should stay")
}

fn check_random_entries() {
  var rng = random.new(1)
  var entries = List.filled_by(size, _ => {
    Entry { value: rng.below(1_000_000_000_000), rate: rng.below(2001) - 1000 }
  })

  var array = DriftingArray.new(entries)

  // If an advance touched every entry, this loop would take hours.
  for _ in 0..1_000_000 { array.advance(1) }
  for edit entry in entries { entry.value += entry.rate * 1_000_000 }
  compare(array, entries, 0, size)

  for round in 0..10 {
    (start, end) = (rng.below(size / 2), size - rng.below(size / 2))
    ticks = 10.pow(round)
    array.advance_in(start, end, ticks)
    for edit entry in entries[start..end] { entry.value += entry.rate * ticks }
    compare(array, entries, rng.below(size / 2), size - rng.below(size / 2))
    for side in Side.all { follow_next_change(edit array, edit entries, side) }
  }

  compare(array, entries, 0, size)
}

const stopped = Entry { value: Int.max_value(), rate: 0 }

// Advances an array of rising entries, and stops those that would overflow, as README.md suggests.
fn advance_or_stop(edit array: DriftingArray, ticks: Ticks) {
  var start = 0
  loop {
    array.advance_in(start, array.size, ticks) catch Overflow { position } {
      array.advance_in(start, position, ticks)
      array.set(position, stopped)
      start = position + 1
      continue
    }

    return
  }
}

// If each refusal looked at the entries before its range, this would take minutes.
fn check_many_overflows() {
  var rng = random.new(3)
  var entries = List.filled_by(size, _ => {
    rate = if rng.below(10) == 0 { 1 << 40 } else { rng.between(1, 1000) }
    Entry { value: rng.below(1_000_000_000), rate }
  })

  var array = DriftingArray.new(entries)
  advance_or_stop(edit array, 1 << 24)
  for position, edit entry in entries {
    value = Int.of(i128(entry.rate) * (1 << 24) + entry.value)
    entry = if value is some(fitting) { Entry { ..entry, value: fitting } } else { stopped }
    check(array.get(position) == entry, "the entry at {position}")
  }

  compare(array, entries, 0, size)
}

fn stock(position: Int, lasts: Int) -> Entry {
  usage = 1 + position % 1000
  Entry { value: usage * lasts, rate: -usage }
}

// The stocks run out at one tick after another. If each round looked at every entry, this would
// take many minutes.
fn check_reordering() {
  var array = DriftingArray.from_list(List.filled_by(size, i => stock(i, 1_000_000 + i)))
  for position in 0..size {
    array.set_alarm(position, Alarm { level: 0, direction: :falling })
  }

  for k in 0..100_000 {
    stop = array.advance_to_alarm(1_000_000_000)
    check(stop == Stop { ticks: if k == 0 { 1_000_000 } else { 1 }, positions: [k] }, "stop {k}")
    check(array.count_due() == 1, "the count at stop {k}")
    array.set(k, stock(k, 1_000_000))
  }
}

// The stocks all run out together, but the ones at either end are left behind.
fn check_all_due_at_once() {
  var array = DriftingArray.from_list(List.filled_by(size, i => stock(i, 1_000_000)))
  for position in 0..size {
    array.set_alarm(position, Alarm { level: 0, direction: :falling })
  }

  for k in 1..=100_000 {
    array.advance_in(1, size - 1, 1)
    next = NextAlarm { ticks: 1_000_000 - k, position: k }
    check(array.next_alarm_in(k, size) == next, "the next alarm at tick {k}")
  }

  positions = List<drifting.Position>.filled_by(size - 2, i => i + 1)
  stop = array.advance_to_alarm(1 << 64)
  check(stop == Stop { ticks: 900_000, positions }, "the stop for nearly all")
  check(array.due() == positions and array.count_due() == size - 2, "those that are due")
}

// If each timetable copied the array, or looked at every entry, this would take minutes.
fn check_short_timetables() {
  entries = List.filled_by(size, i => Entry { value: 1_000_000_000 + i, rate: -1 })
  var array = DriftingArray.from_list(entries)
  week = [
    Step { start: 0, end: size, ticks: 1 },
    Step { start: 1000, end: 501_000, ticks: 2 },
    Step { start: 400_000, end: 900_000, ticks: 3 },
  ]

  for _ in 0..100_000 { array.advance_by_timetable(week) }
  check(array.total() == 1_000_149_999_500_000, "the total after the timetables")
  lowest = array.leader(:min)
  check(lowest?.value == 999_701_000 and lowest?.position == 1000, "the min after the timetables")
}

// Entry i is in i + 1 of the steps, which take it exactly to the highest Int. If each step were
// compared with every other, this would take many minutes.
fn check_long_timetable() {
  var rng = random.new(4)
  entries = List.filled_by(size, i => Entry { value: Int.max_value() - i - 1, rate: 1 })
  var array = DriftingArray.new(entries)
  var steps = List.filled_by(size, start => Step { start, end: size, ticks: 1 })
  rng.shuffle(edit steps)

  too_many = steps + [Step { start: size - 2, end: size, ticks: 1 }]
  var refused_at: Int? = none
  array.advance_by_timetable(too_many) catch Overflow { position } { refused_at = position }
  check(refused_at == size - 2, "the refusal of the long timetable")
  compare(array, entries, 0, size)

  array.advance_by_timetable(steps)
  compare(array, List.filled(size, Entry { ..stopped, rate: 1 }), 0, size)
}

// The ways to say that a shop was closed all week.
type Closure = step | advance | stop

// The stocks all run out together. If each week's next change took a search, this would take 12 s.
fn check_closed_shop(closure: Closure) {
  var array = DriftingArray.from_list(List.filled_by(size, i => stock(i, 100_000_000)))
  (open, closed) = (Step { start: 0, end: size, ticks: 1 }, Step { start: 0, end: 10, ticks: 0 })
  for week in 1..=10_000 {
    array.advance_by_timetable(if closure == :step { [open, closed][..] } else { [open][..] })
    if closure == :advance { array.advance_in(0, 10, 0) }
    if closure == :stop { _ = array.advance_to_alarm_in(0, 10, 0) }
    check(array.next_change(:min) == 100_000_001 - week, "the next change in week {week}")
  }

  check(array.total() == 50_044_995_000_000_000, "the total after the weeks")
  array.advance_in(999, 1000, 1)
  check(array.next_change(:min) == 99_989_999, "the next change after one stock has moved")
}

fn main() {
  check_random_entries()
  check_many_overflows()
  check_every_entry_leads_in_turn()
  check_reordering()
  check_all_due_at_once()
  check_short_timetables()
  check_long_timetable()
  for closure in Closure.all { check_closed_shop(closure) }
}
