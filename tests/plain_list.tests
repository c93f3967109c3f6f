// A model of the array, which looks at every entry to answer each question. It shares no code with
// the package, so that one slip can't be in both.

import big { Integer }
import drifting { Alarm, Entry, Leader, Overflow, Position, Side, Step, Ticks }

fn exact_value(entry: Entry, ticks: i128) -> Integer {
  Integer.from_i128(ticks).mul_int(entry.rate).add_int(entry.value)
}

pub data Model { entries: List<Entry>, alarms: Map<Int, Alarm> = Map() }

pub fn Model.leader_in(self, side: Side, start: Int, end: Int) -> Leader? {
  values = @entries[start..end].map(entry => entry.value)
  value = try if side == :max { values.max() } else { values.min() }
  position = start + try values.find(value)
  Leader { position, value, rate: @entries[position].rate }
}

// Whether another entry would lead after some ticks, however large the values got.
pub fn Model.has_new_leader(self, side: Side, leader: Leader, ticks: i128) -> Bool {
  values = @entries.map(entry => exact_value(entry, ticks))
  var best = 0
  for position, value in values {
    if value.compare(values[best]) == if side == :max { 1 } else { -1 } { best = position }
  }

  best != leader.position
}

pub fn Model.total_in(self, start: Int, end: Int) -> i128 {
  var total: i128 = 0
  for entry in @entries[start..end] { total += entry.value }
  total
}

pub fn Model.advance_in(edit self, start: Int, end: Int, ticks: Ticks) {
  var moved = copy @entries
  for position in start..end {
    edit entry = moved[position]
    entry.value = exact_value(entry, ticks).to_int() else fail Overflow { position }
  }

  @entries = moved
}

// Follows each entry through the steps, one after another.
pub fn Model.advance_by_timetable(edit self, steps: [Step]) {
  var moved = copy @entries
  for position, edit entry in moved {
    for step in steps {
      if step.start <= position < step.end {
        entry.value = exact_value(entry, step.ticks).to_int() else fail Overflow { position }
      }
    }
  }

  @entries = moved
}

// Whether an entry would be due after some ticks, however large its value got.
fn Model.is_due_after(self, position: Int, ticks: i128) -> Bool {
  alarm = @alarms.get(position) else return false
  order = exact_value(@entries[position], ticks).compare(Integer.from_i128(alarm.level))
  if alarm.direction == :falling { order <= 0 } else { order >= 0 }
}

pub fn Model.due_in(self, start: Int, end: Int) -> List<Position> {
  var due = List<Position>()
  for position in start..end {
    if @is_due_after(position, 0) { due.push(position) }
  }

  due
}

// The positions in a range that aren't due now, and would be after some ticks.
pub fn Model.newly_due_in(self, start: Int, end: Int, ticks: i128) -> List<Position> {
  var due = List<Position>()
  for position in start..end {
    if not @is_due_after(position, 0) and @is_due_after(position, ticks) { due.push(position) }
  }

  due
}
