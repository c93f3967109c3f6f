// An array beside its model. Each edit is made to both, and they have to agree.

import drifting { Alarm, DriftingArray, Entry, NextAlarm, Overflow, Side, Step, Stop, Ticks }

import ./plain_list { Model }

pub data Pair { array: DriftingArray, model: Model }

pub fn Pair.new(entries: [Entry]) -> Pair {
  Pair { array: DriftingArray.new(entries), model: Model { entries } }
}

pub fn Pair.set(edit self, position: Int, entry: Entry) {
  @array.set(position, entry)
  @model.entries[position] = entry
}

// None clears the alarm.
pub fn Pair.set_alarm(edit self, position: Int, alarm: Alarm?) {
  if alarm is some(given) {
    @array.set_alarm(position, given)
    @model.alarms[position] = given
  } else {
    @array.clear_alarm(position)
    _ = @model.alarms.swap_remove(position)
  }
}

// Returns the position that an advance was refused for, if it was.
fn refusal(advance: fn() fails Overflow) -> Size? {
  advance() catch overflow { return overflow.position }
  none
}

// Both advances have to succeed, or both be refused for the same position.
fn expect_same_refusal(of_model: fn() fails Overflow, of_array: fn() fails Overflow) {
  expected = refusal(of_model)
  expect refusal(of_array) == expected
}

pub fn Pair.advance(edit self, ticks: Ticks) {
  size = @array.size
  expect_same_refusal(() => @model.advance_in(0, size, ticks), () => @array.advance(ticks))
}

pub fn Pair.advance_in(edit self, start: Int, end: Int, ticks: Ticks) {
  expect_same_refusal(
    () => @model.advance_in(start, end, ticks),
    () => @array.advance_in(start, end, ticks),
  )
}

pub fn Pair.advance_by_timetable(edit self, steps: [Step]) {
  expect_same_refusal(
    () => @model.advance_by_timetable(steps),
    () => @array.advance_by_timetable(steps),
  )
}

pub fn Pair.advance_to_alarm(edit self, most_ticks: Ticks) {
  size = @array.size
  expected = @expected_stop(0, size, most_ticks)
  expect_same_refusal(
    () => @model.advance_in(0, size, expected.ticks),
    () => {
      stop = @array.advance_to_alarm(most_ticks)
      expect stop == expected
    },
  )
}

pub fn Pair.advance_to_alarm_in(edit self, start: Int, end: Int, most_ticks: Ticks) {
  expected = @expected_stop(start, end, most_ticks)
  expect_same_refusal(
    () => @model.advance_in(start, end, expected.ticks),
    () => {
      stop = @array.advance_to_alarm_in(start, end, most_ticks)
      expect stop == expected
    },
  )
}

// The model can't find the next alarm, so this checks the array's and then uses it.
fn Pair.expected_stop(self, start: Int, end: Int, most_ticks: Ticks) -> Stop {
  next = @array.next_alarm_in(start, end)
  @expect_next_alarm(start, end, next)
  ticks = min(next?.ticks else most_ticks, most_ticks)
  Stop { ticks, positions: @model.newly_due_in(start, end, ticks) }
}

// Compares all but what's due. The time grows with the cube of the size.
pub fn Pair.expect_same(self) {
  @expect_same_entries()
  @expect_same_overall()
  for start in 0..=@array.size {
    for end in start..=@array.size { @expect_same_range(start, end) }
  }
}

pub fn Pair.expect_same_entries(self) {
  expect @array.size == @model.entries.size
  for position, entry in @model.entries {
    expect @array.get(position) == entry and @array.alarm(position) == @model.alarms.get(position)
  }
}

pub fn Pair.expect_same_overall(self) {
  expect @array.total() == @model.total_in(0, @array.size)
  for side in Side.all {
    expect @array.leader(side) == @model.leader_in(side, 0, @array.size)
    @expect_next_change(side)
  }
}

pub fn Pair.expect_same_range(self, start: Int, end: Int) {
  expect @array.total_in(start, end) == @model.total_in(start, end)
  if start < @array.size { expect @array.get(start) == @model.entries[start] }

  for side in Side.all {
    expect @array.leader_in(side, start, end) == @model.leader_in(side, start, end)
  }
}

// Entries move in straight lines, so a leader that has been passed never leads again. That makes
// it enough to look just before a change and at it, or once in the far future.
pub fn Pair.expect_next_change(self, side: Side) {
  leader = @model.leader_in(side, 0, @array.size) else return
  if @array.next_change(side) is some(ticks) {
    expect @model.has_new_leader(side, leader, ticks)
    expect not @model.has_new_leader(side, leader, ticks - 1)
  } else {
    expect not @model.has_new_leader(side, leader, 1 << 100)
  }
}

// Compares what's due and the next alarm, in the whole array and in one range.
pub fn Pair.expect_same_alarms(self, start: Int, end: Int) {
  (all_due, due) = (@model.due_in(0, @array.size), @model.due_in(start, end))
  expect @array.due() == all_due and @array.count_due() == all_due.size
  expect @array.due_in(start, end) == due and @array.count_due_in(start, end) == due.size
  @expect_next_alarm(0, @array.size, @array.next_alarm())
  @expect_next_alarm(start, end, @array.next_alarm_in(start, end))
}

// An entry that has become due is moving on past its level. So it's enough to look just before an
// alarm and at it, or once in the far future.
fn Pair.expect_next_alarm(self, start: Int, end: Int, next: NextAlarm?) {
  if next is some(NextAlarm { ticks, position }) {
    expect @model.newly_due_in(start, end, ticks).first() == position
    expect @model.newly_due_in(start, end, ticks - 1).is_empty()
  } else {
    expect @model.newly_due_in(start, end, 1 << 100).is_empty()
  }
}
