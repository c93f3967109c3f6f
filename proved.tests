// These make the calls on arrays that `new` built, since few generated arrays are sound.

test "an advance in parts is one advance" (entries: List<Entry>, skipped: u8, parts: List<Ticks>) {
  var array = DriftingArray.new(entries)
  advance_in_parts(edit array, Int(skipped) % (array.size + 1), array.size, parts) catch _ {}
}

test "a timetable is its steps in turn" (entries: List<Entry>, picks: List<(u8, Ticks)>) {
  var array = DriftingArray.new(entries)
  steps = picks.map(((skipped, ticks)) => Step {
    start: Int(skipped) % (array.size + 1),
    end: array.size,
    ticks,
  })

  advance_step_by_step(edit array, steps) catch _ {}
}

test "every call ends" (
  entries: List<Entry>,
  entry: Entry,
  alarm: Alarm,
  skipped: u8,
  side: Side,
  ticks: Ticks,
  edits: List<Edit>,
  printed: (Stop, Overflow),
) {
  var array = DriftingArray.new(entries)
  (start, end) = (Int(skipped) % (array.size + 1), array.size)
  steps = [Step { start: 0, end, ticks }]
  for chosen in edits + Edit.all {
    make_every_call(
      edit array,
      chosen,
      entries,
      entry,
      alarm,
      side,
      start,
      end,
      ticks,
      steps,
      printed,
    )
  }
}

test "the leader changes when told" (entries: List<Entry>, side: Side, ticks: u8) {
  var array = DriftingArray.new(entries)
  expect leader_changes_when_told(edit array, side, ticks) catch _ { true }
}

test "a stop misses no alarm, and is an ordinary advance" (
  entry: Entry,
  alarm: Alarm,
  ticks: Ticks,
) {
  var array = DriftingArray.new([entry, entry])
  array.set_alarm(1, alarm)
  expect stop_is_an_ordinary_advance(edit array, 1, ticks) catch _ { true }
  _ = no_alarm_is_missed(edit array, 0, 2, ticks) catch _ {}
}
