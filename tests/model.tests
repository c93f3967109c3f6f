// Compares the array with a plain list, on short arrays and then on long ones.

import drifting { Alarm, Direction, DriftingArray, Entry, Side, Step, Ticks }
import random

import ./pair { Pair }

// Every range is compared, so the time grows with the cube of the size.
type Entries = List<Entry> where it.size <= 12

// An action's u8s pick positions, whatever the array's size is.
type Action =
  | set(u8, Entry)
  | set_alarm(u8, Alarm?)
  | advance(Ticks)
  | advance_in(u8, u8, Ticks)
  | timetable(Picks)
  | stop(Ticks)
  | stop_in(u8, u8, Ticks)

type Picks = List<(u8, u8, Ticks)> where it.size <= 6
type Actions = List<Action> where it.size <= 40

fn picked_range(size: Size, a: u8, b: u8) -> (Int, Int) {
  (one, other) = (Int(a) % (size + 1), Int(b) % (size + 1))
  (min(one, other), max(one, other))
}

fn act(edit pair: Pair, action: Action) {
  size = pair.array.size
  match action {
    :set(pick, entry) => if size > 0 { pair.set(Int(pick) % size, entry) }
    :set_alarm(pick, alarm) => if size > 0 { pair.set_alarm(Int(pick) % size, alarm) }
    :advance(ticks) => pair.advance(ticks)
    :advance_in(a, b, ticks) => {
      (start, end) = picked_range(size, a, b)
      pair.advance_in(start, end, ticks)
    }
    :timetable(picks) => pair.advance_by_timetable(picks.map(((a, b, ticks)) => {
      (start, end) = picked_range(size, a, b)
      Step { start, end, ticks }
    }))
    :stop(most_ticks) => pair.advance_to_alarm(most_ticks)
    :stop_in(a, b, most_ticks) => {
      (start, end) = picked_range(size, a, b)
      pair.advance_to_alarm_in(start, end, most_ticks)
    }
  }
}

fn expect_same_throughout(entries: [Entry], actions: [Action]) {
  var pair = Pair.new(entries)
  pair.expect_same()
  for action in actions {
    act(edit pair, action)
    pair.expect_same()
  }
}

// An array that has never had an alarm takes other paths, so this one isn't given any.
test "any values and steps agree with a plain list" (entries: Entries, actions: Actions) {
  expect_same_throughout(entries, actions.filter(action => action is not :set_alarm(_, _)))
}

test "any alarms and steps agree with a plain list" (
  entries: Entries,
  alarms: List<Alarm>,
  actions: Actions,
  a: u8,
  b: u8,
) {
  var pair = Pair.new(entries)
  for position, alarm in alarms.first_items(entries.size) { pair.set_alarm(position, alarm) }

  (start, end) = picked_range(entries.size, a, b)
  pair.expect_same_alarms(start, end)
  for action in actions {
    act(edit pair, action)
    pair.expect_same_alarms(start, end)
  }

  pair.expect_same()
}

// Values and rates this close together make for many ties and many changes of leader.
fn close_entry(edit rng: random.Rng) -> Entry {
  Entry { value: rng.below(41) - 20, rate: rng.below(7) - 3 }
}

fn close_action(edit rng: random.Rng) -> Action {
  match rng.below(5) {
    0 => :advance(rng.below(3))
    1 => :set(u8(rng.below(256)), close_entry(edit rng))
    else => :advance_in(u8(rng.below(256)), u8(rng.below(256)), rng.below(4))
  }
}

test "a close race agrees with a plain list" (seed: u64) {
  var rng = random.new(seed)
  entries = List.filled_by(rng.below(13), _ => close_entry(edit rng))
  expect_same_throughout(entries, List.filled_by(20, _ => close_action(edit rng)))
}

test "a close race at the ends of an Int's range agrees with a plain list" (seed: u64) {
  var rng = random.new(seed)
  entries = List.filled_by(rng.below(13), _ => {
    entry = close_entry(edit rng)
    base = if rng.below(2) == 0 { Int.min_value() + 20 } else { Int.max_value() - 20 }
    Entry { ..entry, value: base + entry.value }
  })

  expect_same_throughout(entries, List.filled_by(20, _ => close_action(edit rng)))
}

test "one large advance gives the same as many small ones" (seed: u64, parts: List<u8>) {
  var rng = random.new(seed)
  entries = List.filled_by(rng.below(13), _ => close_entry(edit rng))
  var at_once = Pair.new(entries), in_parts = DriftingArray.new(entries)
  (start, end) = picked_range(entries.size, u8(rng.below(256)), u8(rng.below(256)))

  at_once.advance_in(start, end, parts.sum(part => Int(part)))
  for part in parts { in_parts.advance_in(start, end, part) }
  at_once.expect_same()
  Pair { array: in_parts, model: at_once.model }.expect_same()
}

// The tests below use arrays that are too long to compare every range of.

// Each kind of entry has values up to 2^value_bits, and rates up to 2^rate_bits, on either side of
// its center.
data Kind { center: Int, value_bits: Int, rate_bits: Int }

fn any_number(bits: Int, edit rng: random.Rng) -> Int { Int.wrap(rng.next()) >> (63 - bits) }

fn Kind.any(edit rng: random.Rng) -> Kind {
  match rng.below(6) {
    0 => Kind { center: 0, value_bits: 4, rate_bits: 2 }
    1 => Kind { center: 0, value_bits: 12, rate_bits: 4 }
    2 => Kind { center: Int.max_value() - 100, value_bits: 6, rate_bits: 1 }
    3 => Kind { center: Int.min_value() + 100, value_bits: 6, rate_bits: 1 }
    else => Kind { center: 0, value_bits: rng.below(64), rate_bits: rng.below(40) }
  }
}

fn Kind.entry(self, edit rng: random.Rng) -> Entry {
  value = @center + any_number(@value_bits, edit rng)
  Entry { value, rate: any_number(@rate_bits, edit rng) }
}

fn Kind.alarm(self, edit rng: random.Rng) -> Alarm {
  Alarm { level: @entry(edit rng).value, direction: Direction.all[rng.below(2)] }
}

// Half of these end on a multiple of a power of two, where a tournament divides its entries.
fn any_range(size: Size, edit rng: random.Rng) -> (Int, Int) {
  one = rng.below(size + 1).round_down(if rng.below(2) == 0 { 1 } else { 1 << rng.below(11) })
  other = if rng.below(3) == 0 { min(one + rng.below(70), size) } else { rng.below(size + 1) }
  (min(one, other), max(one, other))
}

// Most steps are short, so that entries near the ends of an Int's range take several to overflow.
fn any_timetable(size: Size, edit rng: random.Rng) -> List<Step> {
  List.filled_by(rng.below(12), _ => {
    (start, end) = if rng.below(6) == 0 { (0, size) } else { any_range(size, edit rng) }
    ticks = if rng.below(30) == 0 { rng.next() >> rng.below(64) } else { u64(rng.below(8)) }
    Step { start, end, ticks }
  })
}

fn expect_same_in_places(pair: Pair, edit rng: random.Rng) {
  (start, end) = any_range(pair.array.size, edit rng)
  pair.expect_same_overall()
  pair.expect_same_range(start, end)
}

// Some of the arrays get long stretches with no alarm.
fn give_alarms(edit pair: Pair, kind: Kind, edit rng: random.Rng) {
  size = pair.array.size
  for _ in 0..size >> rng.below(8) { pair.set_alarm(rng.below(size), kind.alarm(edit rng)) }
}

fn advance_or_set(edit pair: Pair, kind: Kind, edit rng: random.Rng) {
  side = Side.all[rng.below(2)]
  ticks = if rng.below(8) == 0 { rng.next() >> rng.below(64) } else { u64(rng.below(4)) }
  (start, end) = any_range(pair.array.size, edit rng)
  match rng.below(6) {
    0 => pair.advance(ticks)
    1 => pair.advance(pair.array.next_change(side) else (1 << 64))
    2 | 3 => pair.advance_in(start, end, ticks)
    else => {
      leader = if rng.below(2) == 0 { pair.array.leader_in(side, start, end) } else { none }
      position = leader?.position else rng.below(pair.array.size)
      entry = (if rng.below(20) == 0 { Kind.any(edit rng) } else { kind }).entry(edit rng)
      pair.set(position, entry)
    }
  }
}

fn plain_round(edit pair: Pair, kind: Kind, edit rng: random.Rng) {
  expect_same_in_places(pair, edit rng)
  advance_or_set(edit pair, kind, edit rng)
}

fn alarm_round(edit pair: Pair, kind: Kind, edit rng: random.Rng) {
  size = pair.array.size
  (start, end) = any_range(size, edit rng)
  most = if rng.below(2) == 0 { rng.next() >> rng.below(64) } else { u64(rng.below(4)) }
  match rng.below(8) {
    0 => pair.set_alarm(rng.below(size), kind.alarm(edit rng))
    1 => pair.set_alarm(rng.below(size), none)
    2 => pair.advance_to_alarm_in(0, size, most)
    3 | 4 => pair.advance_to_alarm_in(start, end, most)
    else => advance_or_set(edit pair, kind, edit rng)
  }

  pair.expect_same_alarms(start, end)
}

fn timetable_round(edit pair: Pair, kind: Kind, edit rng: random.Rng) {
  pair.advance_by_timetable(any_timetable(pair.array.size, edit rng))
  expect_same_in_places(pair, edit rng)
  (start, end) = any_range(pair.array.size, edit rng)
  pair.expect_same_alarms(start, end)
  if rng.below(3) == 0 { advance_or_set(edit pair, kind, edit rng) }
}

table Run    | has_alarms: Bool {
  plain      | false
  alarms     | true
  timetables | true
}

fn expect_long_array_agrees(run: Run, size: Size, rounds: Int, seed: u64) {
  var rng = random.new(seed)
  kind = Kind.any(edit rng)
  var pair = Pair.new(List.filled_by(size, _ => kind.entry(edit rng)))
  if run.has_alarms { give_alarms(edit pair, kind, edit rng) }

  for _ in 0..rounds {
    match run {
      :plain => plain_round(edit pair, kind, edit rng)
      :alarms => alarm_round(edit pair, kind, edit rng)
      :timetables => timetable_round(edit pair, kind, edit rng)
    }
  }

  expect_same_in_places(pair, edit rng)
  pair.expect_same_entries()
}

test "up to 256 entries of any magnitude agree with a plain list" (last: u8, seed: u64) {
  expect_long_array_agrees(:plain, Int(last) + 1, 30, seed)
}

test "over a thousand entries agree with a plain list" (extra: u8, seed: u64) {
  set_time_limit(120s)
  expect_long_array_agrees(:plain, 1023 + Int(extra), 12, seed)
}

test "up to 256 entries with alarms agree with a plain list" (last: u8, seed: u64) {
  set_time_limit(120s)
  expect_long_array_agrees(:alarms, Int(last) + 1, 30, seed)
}

test "over a thousand entries with alarms agree with a plain list" (extra: u8, seed: u64) {
  set_time_limit(120s)
  expect_long_array_agrees(:alarms, 1023 + Int(extra), 12, seed)
}

test "timetables on long arrays with alarms agree with a plain list" (extra: u8, seed: u64) {
  set_time_limit(120s)
  size = Int(extra) + if extra % 8 == 0 { 1024 } else { 1 }
  expect_long_array_agrees(:timetables, size, 10, seed)
}

// These all reach 0 at about the same time, so finding the next change takes a long search, which
// is still going on as the array advances.
test "the next change is right at each of many advances in a row" (extra: u8, seed: u64) {
  set_time_limit(120s)
  var rng = random.new(seed)
  size = if extra % 8 == 0 { 2048 + Int(extra) } else { Int(extra) + 1 }
  var pair = Pair.new(List.filled_by(size, _ => {
    usage = rng.between(1, 1000)
    Entry { value: rng.between(40 * usage, 50 * usage), rate: -usage }
  }))

  edited_at = rng.below(30)
  for round in 0..40 {
    if round == edited_at { act(edit pair, close_action(edit rng)) }
    pair.advance(rng.below(4))
    pair.expect_next_change(Side.all[round % 2])
  }
}
