// Compares the array with a plain list, which looks at every entry to answer each question.

import drifting {
  Alarm, Direction, DriftingArray, Entry, Leader, NextAlarm, Overflow, Side, Stop, Ticks,
}
import random

import ./plain_list { Model }

// Entries move in straight lines, so a leader that has been passed never leads again. That makes
// it enough to look just before a change and at it, or once in the far future.
fn expect_next_change(array: DriftingArray, model: Model, side: Side) {
  leader = model.leader_in(side, 0, array.size) else return
  if array.next_change(side) is some(ticks) {
    expect model.has_new_leader(side, leader, ticks)
    expect not model.has_new_leader(side, leader, ticks - 1)
  } else {
    expect not model.has_new_leader(side, leader, 1 << 100)
  }
}

fn expect_same(array: DriftingArray, model: Model) {
  expect array.size == model.entries.size
  for position, entry in model.entries { expect array.get(position) == entry }

  for side in Side.all {
    expect array.leader(side) == model.leader_in(side, 0, array.size)
    expect_next_change(array, model, side)
  }

  expect array.total() == model.total_in(0, array.size)

  for start in 0..=array.size {
    for end in start..=array.size {
      expect array.total_in(start, end) == model.total_in(start, end)
      for side in Side.all {
        expect array.leader_in(side, start, end) == model.leader_in(side, start, end)
      }
    }
  }
}

// Every range is compared, so the time grows with the cube of the size.
type Entries = List<Entry> where it.size <= 12

// A step's u8s pick positions, whatever the array's size is.
type Step = advance(Ticks) | advance_in(u8, u8, Ticks) | timetable(Picks) | set(u8, Entry)
type Picks = List<(u8, u8, Ticks)> where it.size <= 6

fn picked_range(size: Size, a: u8, b: u8) -> (Int, Int) {
  (one, other) = (Int(a) % (size + 1), Int(b) % (size + 1))
  (min(one, other), max(one, other))
}

// Returns the position that the advance was refused for, if it was.
fn refusal(advance: fn() fails Overflow) -> Size? {
  advance() catch overflow { return overflow.position }
  none
}

fn expect_timetable(edit array: DriftingArray, edit model: Model, steps: [drifting.Step]) {
  expected = refusal(() => model.advance_by_timetable(steps))
  expect refusal(() => array.advance_by_timetable(steps)) == expected
}

fn take_step(edit array: DriftingArray, edit model: Model, step: Step) {
  match step {
    :advance(ticks) => {
      expected = refusal(() => model.advance_in(0, array.size, ticks))
      expect refusal(() => array.advance(ticks)) == expected
    }
    :advance_in(a, b, ticks) => {
      (start, end) = picked_range(array.size, a, b)
      expected = refusal(() => model.advance_in(start, end, ticks))
      expect refusal(() => array.advance_in(start, end, ticks)) == expected
    }
    :timetable(picks) => {
      steps = picks.map(((a, b, ticks)) => {
        (start, end) = picked_range(array.size, a, b)
        drifting.Step { start, end, ticks }
      })

      expect_timetable(edit array, edit model, steps)
    }
    :set(pick, entry) => if array.size > 0 {
      position = Int(pick) % array.size
      array.set(position, entry)
      model.entries[position] = entry
    }
  }
}

fn expect_same_throughout(entries: [Entry], steps: [Step]) {
  var array = DriftingArray.new(entries), model = Model { entries }
  expect_same(array, model)
  for step in steps {
    take_step(edit array, edit model, step)
    expect_same(array, model)
  }
}

type Steps = List<Step> where it.size <= 20

test "any values and steps agree with a plain list" (entries: Entries, steps: Steps) {
  expect_same_throughout(entries, steps)
}

// Values and rates this close together make for many ties and many changes of leader.
fn close_entry(edit rng: random.Rng) -> Entry {
  Entry { value: rng.below(41) - 20, rate: rng.below(7) - 3 }
}

fn close_step(edit rng: random.Rng) -> Step {
  match rng.below(5) {
    0 => :advance(rng.below(3))
    1 => :set(u8(rng.below(256)), close_entry(edit rng))
    else => :advance_in(u8(rng.below(256)), u8(rng.below(256)), rng.below(4))
  }
}

test "a close race agrees with a plain list" (seed: u64) {
  var rng = random.new(seed)
  entries = List.filled_by(rng.below(13), _ => close_entry(edit rng))
  expect_same_throughout(entries, List.filled_by(20, _ => close_step(edit rng)))
}

test "a close race at the ends of an Int's range agrees with a plain list" (seed: u64) {
  var rng = random.new(seed)
  entries = List.filled_by(rng.below(13), _ => {
    entry = close_entry(edit rng)
    base = if rng.below(2) == 0 { Int.min_value() + 20 } else { Int.max_value() - 20 }
    Entry { ..entry, value: base + entry.value }
  })

  expect_same_throughout(entries, List.filled_by(20, _ => close_step(edit rng)))
}

test "one large advance gives the same as many small ones" (seed: u64, parts: List<u8>) {
  var rng = random.new(seed)
  var model = Model { entries: List.filled_by(rng.below(13), _ => close_entry(edit rng)) }
  var at_once = DriftingArray.new(model.entries), in_parts = DriftingArray.new(model.entries)
  (start, end) = picked_range(at_once.size, u8(rng.below(256)), u8(rng.below(256)))
  whole = parts.sum(part => Int(part))

  at_once.advance_in(start, end, whole)
  for part in parts { in_parts.advance_in(start, end, part) }
  model.advance_in(start, end, whole)
  expect_same(at_once, model)
  expect_same(in_parts, model)
}

// The tests below use arrays that are too long to compare every range of.

// Each kind of entry has values up to 2^value_bits, and rates up to 2^rate_bits, on either side of
// its center.
data Kind { center: Int, value_bits: Int, rate_bits: Int }

fn any_number(bits: Int, edit rng: random.Rng) -> Int { Int.wrap(rng.next()) >> (63 - bits) }

fn Kind.any(edit rng: random.Rng) -> Kind {
  match rng.below(6) {
    0 => Kind { center: 0, value_bits: 4, rate_bits: 2 }
    1 => Kind { center: 0, value_bits: 12, rate_bits: 4 }
    2 => Kind { center: Int.max_value() - 100, value_bits: 6, rate_bits: 1 }
    3 => Kind { center: Int.min_value() + 100, value_bits: 6, rate_bits: 1 }
    else => Kind { center: 0, value_bits: rng.below(64), rate_bits: rng.below(40) }
  }
}

fn Kind.entry(self, edit rng: random.Rng) -> Entry {
  value = @center + any_number(@value_bits, edit rng)
  Entry { value, rate: any_number(@rate_bits, edit rng) }
}

// Half of these end on a multiple of a power of two, where a tournament divides its entries.
fn any_range(size: Size, edit rng: random.Rng) -> (Int, Int) {
  one = rng.below(size + 1).round_down(if rng.below(2) == 0 { 1 } else { 1 << rng.below(11) })
  other = if rng.below(3) == 0 { min(one + rng.below(70), size) } else { rng.below(size + 1) }
  (min(one, other), max(one, other))
}

fn expect_same_in_places(array: DriftingArray, model: Model, edit rng: random.Rng) {
  (start, end) = any_range(array.size, edit rng)
  expect array.total() == model.total_in(0, array.size)
  expect array.total_in(start, end) == model.total_in(start, end)
  if start < array.size { expect array.get(start) == model.entries[start] }

  for side in Side.all {
    expect array.leader(side) == model.leader_in(side, 0, array.size)
    expect array.leader_in(side, start, end) == model.leader_in(side, start, end)
    expect_next_change(array, model, side)
  }
}

fn expect_advance(edit array: DriftingArray, edit model: Model, ticks: Ticks) {
  take_step(edit array, edit model, :advance(ticks))
}

fn take_any_step(edit array: DriftingArray, edit model: Model, kind: Kind, edit rng: random.Rng) {
  side = Side.all[rng.below(2)]
  ticks = if rng.below(8) == 0 { rng.next() >> rng.below(64) } else { u64(rng.below(4)) }
  (start, end) = any_range(array.size, edit rng)
  match rng.below(6) {
    0 => expect_advance(edit array, edit model, ticks)
    1 => expect_advance(edit array, edit model, array.next_change(side) else (1 << 64))
    2 | 3 => {
      expected = refusal(() => model.advance_in(start, end, ticks))
      expect refusal(() => array.advance_in(start, end, ticks)) == expected
    }
    else => {
      leader = if rng.below(2) == 0 { array.leader_in(side, start, end) } else { none }
      position = leader?.position else rng.below(array.size)
      entry = (if rng.below(20) == 0 { Kind.any(edit rng) } else { kind }).entry(edit rng)
      array.set(position, entry)
      model.entries[position] = entry
    }
  }
}

fn expect_long_array_agrees(size: Size, steps: Int, seed: u64) {
  var rng = random.new(seed)
  kind = Kind.any(edit rng)
  var model = Model { entries: List.filled_by(size, _ => kind.entry(edit rng)) }
  var array = DriftingArray.new(model.entries)
  for _ in 0..steps {
    expect_same_in_places(array, model, edit rng)
    take_any_step(edit array, edit model, kind, edit rng)
  }

  for position, entry in model.entries { expect array.get(position) == entry }
}

test "up to 256 entries of any magnitude agree with a plain list" (last: u8, seed: u64) {
  expect_long_array_agrees(Int(last) + 1, 30, seed)
}

test "over a thousand entries agree with a plain list" (extra: u8, seed: u64) {
  set_time_limit(120s)
  expect_long_array_agrees(1023 + Int(extra), 12, seed)
}

// These all reach 0 at about the same time, so finding the next change takes a long search, which
// is still going on as the array advances.
test "the next change is right at each of many advances in a row" (extra: u8, seed: u64) {
  set_time_limit(120s)
  var rng = random.new(seed)
  size = if extra % 8 == 0 { 2048 + Int(extra) } else { Int(extra) + 1 }
  var model = Model {
    entries: List.filled_by(size, _ => {
      usage = rng.between(1, 1000)
      Entry { value: rng.between(40 * usage, 50 * usage), rate: -usage }
    }),
  }

  var array = DriftingArray.new(model.entries)
  edited_at = rng.below(30)
  for round in 0..40 {
    if round == edited_at { take_step(edit array, edit model, close_step(edit rng)) }
    expect_advance(edit array, edit model, rng.below(4))
    expect_next_change(array, model, Side.all[round % 2])
  }
}

// The tests below give the entries alarms.

// An entry that has become due is moving on past its level. So it's enough to look just before an
// alarm and at it, or once in the far future.
fn expect_next_alarm(model: Model, start: Int, end: Int, next: NextAlarm?) {
  if next is some(NextAlarm { ticks, position }) {
    expect model.newly_due_in(start, end, ticks).first() == position
    expect model.newly_due_in(start, end, ticks - 1).is_empty()
  } else {
    expect model.newly_due_in(start, end, 1 << 100).is_empty()
  }
}

fn expect_same_alarms(array: DriftingArray, model: Model, start: Int, end: Int) {
  (all_due, due) = (model.due_in(0, array.size), model.due_in(start, end))
  expect array.due() == all_due and array.count_due() == all_due.size
  expect array.due_in(start, end) == due and array.count_due_in(start, end) == due.size
  expect_next_alarm(model, 0, array.size, array.next_alarm())
  expect_next_alarm(model, start, end, array.next_alarm_in(start, end))
}

fn set_alarm(edit array: DriftingArray, edit model: Model, position: Int, alarm: Alarm?) {
  if alarm is some(given) {
    array.set_alarm(position, given)
    model.alarms[position] = given
  } else {
    array.clear_alarm(position)
    _ = model.alarms.swap_remove(position)
  }
}

fn expect_stop(edit array: DriftingArray, edit model: Model, start: Int, end: Int, most: Ticks) {
  next = array.next_alarm_in(start, end)
  expect_next_alarm(model, start, end, next)
  ticks = min(next?.ticks else most, most)
  positions = model.newly_due_in(start, end, ticks)
  expected = refusal(() => model.advance_in(start, end, ticks))
  expect expected == refusal(() => {
    stop = array.advance_to_alarm_in(start, end, most)
    expect stop == Stop { ticks, positions }
  })
}

type AlarmStep = plain(Step) | alarm(u8, Alarm?) | stop(u8, u8, Ticks)
type AlarmSteps = List<AlarmStep> where it.size <= 20

test "any alarms and steps agree with a plain list" (
  entries: Entries,
  alarms: List<Alarm>,
  steps: AlarmSteps,
  a: u8,
  b: u8,
) {
  var array = DriftingArray.new(entries), model = Model { entries }
  for position, alarm in alarms.first_items(array.size) {
    set_alarm(edit array, edit model, position, alarm)
  }

  (start, end) = picked_range(array.size, a, b)
  for step in steps {
    expect_same_alarms(array, model, start, end)
    match step {
      :plain(plain) => take_step(edit array, edit model, plain)
      :alarm(pick, alarm) => if array.size > 0 {
        set_alarm(edit array, edit model, Int(pick) % array.size, alarm)
      }
      :stop(one, other, most) => {
        (from, to) = picked_range(array.size, one, other)
        expect_stop(edit array, edit model, from, to, most)
      }
    }
  }

  expect_same_alarms(array, model, start, end)
  expect_same(array, model)
}

fn Kind.alarm(self, edit rng: random.Rng) -> Alarm {
  Alarm { level: @entry(edit rng).value, direction: Direction.all[rng.below(2)] }
}

fn expect_long_array_agrees_on_alarms(size: Size, steps: Int, seed: u64) {
  var rng = random.new(seed)
  kind = Kind.any(edit rng)
  var model = Model { entries: List.filled_by(size, _ => kind.entry(edit rng)) }
  var array = DriftingArray.new(model.entries)

  // Some of the arrays have long stretches with no alarm.
  for _ in 0..size >> rng.below(8) {
    set_alarm(edit array, edit model, rng.below(size), kind.alarm(edit rng))
  }

  for _ in 0..steps {
    (start, end) = any_range(size, edit rng)
    most = if rng.below(2) == 0 { rng.next() >> rng.below(64) } else { u64(rng.below(4)) }
    match rng.below(8) {
      0 => set_alarm(edit array, edit model, rng.below(size), kind.alarm(edit rng))
      1 => set_alarm(edit array, edit model, rng.below(size), none)
      2 => expect_stop(edit array, edit model, 0, size, most)
      3 | 4 => expect_stop(edit array, edit model, start, end, most)
      else => take_any_step(edit array, edit model, kind, edit rng)
    }

    expect_same_alarms(array, model, start, end)
  }

  expect_same_in_places(array, model, edit rng)
  for position, entry in model.entries {
    expect array.get(position) == entry and array.alarm(position) == model.alarms.get(position)
  }
}

test "up to 256 entries with alarms agree with a plain list" (last: u8, seed: u64) {
  set_time_limit(120s)
  expect_long_array_agrees_on_alarms(Int(last) + 1, 30, seed)
}

test "over a thousand entries with alarms agree with a plain list" (extra: u8, seed: u64) {
  set_time_limit(120s)
  expect_long_array_agrees_on_alarms(1023 + Int(extra), 12, seed)
}

// The test below gives long arrays one timetable after another.

// Most steps are short, so that entries near the ends of an Int's range take several to overflow.
fn any_timetable(size: Size, edit rng: random.Rng) -> List<drifting.Step> {
  List.filled_by(rng.below(12), _ => {
    (start, end) = if rng.below(6) == 0 { (0, size) } else { any_range(size, edit rng) }
    ticks = if rng.below(30) == 0 { rng.next() >> rng.below(64) } else { u64(rng.below(8)) }
    drifting.Step { start, end, ticks }
  })
}

test "timetables on long arrays with alarms agree with a plain list" (extra: u8, seed: u64) {
  set_time_limit(120s)
  var rng = random.new(seed)
  (kind, size) = (Kind.any(edit rng), Int(extra) + if extra % 8 == 0 { 1024 } else { 1 })
  var model = Model { entries: List.filled_by(size, _ => kind.entry(edit rng)) }
  var array = DriftingArray.new(model.entries)
  for _ in 0..size >> rng.below(8) {
    set_alarm(edit array, edit model, rng.below(size), kind.alarm(edit rng))
  }

  for _ in 0..10 {
    expect_timetable(edit array, edit model, any_timetable(size, edit rng))
    expect_same_in_places(array, model, edit rng)
    (start, end) = any_range(size, edit rng)
    expect_same_alarms(array, model, start, end)
    if rng.below(3) == 0 { take_any_step(edit array, edit model, kind, edit rng) }
  }

  for position, entry in model.entries {
    expect array.get(position) == entry and array.alarm(position) == model.alarms.get(position)
  }
}
