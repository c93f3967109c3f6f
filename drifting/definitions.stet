// The terms that the calls' claims are written in, which a caller's own claims may use too. They're
// never compiled, and their arithmetic is exact.

part of drifting

pub spec fn DriftingArray.value_at(self, position: Int) -> Int {
  @tournament.snapshot().at(position).value
}

pub spec fn DriftingArray.rate_at(self, position: Int) -> Int {
  @tournament.snapshot().at(position).rate
}

pub spec fn DriftingArray.value_after(self, position: Int, ticks: Int) -> Int {
  @value_at(position) + @rate_at(position) * ticks
}

pub spec fn DriftingArray.holds(self, position: Int, entry: Entry) -> Bool {
  @value_at(position) == entry.value and @rate_at(position) == entry.rate
}

// Whether a position's entry is the one that it had before, some ticks later.
pub spec fn DriftingArray.has_moved(
  self,
  before: DriftingArray,
  position: Int,
  ticks: Int,
) -> Bool {
  @value_at(position) == before.value_after(position, ticks)
    and @rate_at(position) == before.rate_at(position)
}

// Whether just this range has moved, by some ticks.
pub spec fn DriftingArray.has_advanced(
  self,
  before: DriftingArray,
  start: Int,
  end: Int,
  ticks: Int,
) -> Bool {
  every i in 0..@size {
    @has_moved(before, i, if start <= i < end { ticks } else { 0 })
  }
}

// Whether every value in the range would still fit in an Int after some ticks.
pub spec fn DriftingArray.all_fit(self, start: Int, end: Int, ticks: Int) -> Bool {
  every i in start..end { fits(@value_after(i, ticks)) }
}

// Whether this is the lowest position in a range whose value wouldn't fit, given each one's value.
spec fn is_first_overflow(position: Int, start: Int, end: Int, value_at: fn(Int) -> Int) -> Bool {
  start <= position < end
    and not fits(value_at(position))
    and every i in start..position { fits(value_at(i)) }
}

// Whether this is the lowest position that an advance of a range would overflow.
pub spec fn DriftingArray.overflows_first(
  self,
  position: Int,
  start: Int,
  end: Int,
  ticks: Int,
) -> Bool {
  is_first_overflow(position, start, end, i => @value_after(i, ticks))
}

// The same, for a timetable.
pub spec fn DriftingArray.overflows_first_after(self, steps: [Step], position: Int) -> Bool {
  is_first_overflow(position, 0, @size, i => @value_after(i, timetable.ticks_at(steps, i)))
}

// Whether a value would still fit in an Int after all the steps that cover it.
pub spec fn DriftingArray.fits_after(self, steps: [Step], position: Int) -> Bool {
  fits(@value_after(position, timetable.ticks_at(steps, position)))
}

// Whether each entry is the one that it was before, moved by all the steps that cover it.
pub spec fn DriftingArray.has_followed(self, before: DriftingArray, steps: [Step]) -> Bool {
  @size == before.size
    and every i in 0..@size { @has_moved(before, i, timetable.ticks_at(steps, i)) }
}

// Whether this is the range's best entry, and the first of any that are as good.
pub spec fn DriftingArray.is_leader(
  self,
  leader: Leader,
  side: Side,
  start: Int,
  end: Int,
) -> Bool {
  start <= leader.position < end
    and @holds(leader.position, leader.entry())
    and every i in start..end {
      (if side == :max { @value_at(i) <= leader.value } else { @value_at(i) >= leader.value })
        and (if i < leader.position { @value_at(i) != leader.value })
    }
}

// Whether some entry would lead instead, if the whole array were advanced by some ticks.
pub spec fn DriftingArray.is_passed(self, leader: Leader, side: Side, ticks: Int) -> Bool {
  any i in 0..@size {
    side.ranks_above(
      @value_after(i, ticks),
      i,
      @value_after(leader.position, ticks),
      leader.position,
    )
  }
}

pub spec fn DriftingArray.alarm_at(self, position: Int) -> Alarm? { @watch_at(position).alarm }

pub spec fn DriftingArray.has_alarms_of(self, before: DriftingArray) -> Bool {
  every i in 0..@size { @alarm_at(i) == before.alarm_at(i) }
}

// Whether a position has this alarm, and nothing else has changed.
pub spec fn DriftingArray.only_gave_alarm(
  self,
  before: DriftingArray,
  position: Int,
  alarm: Alarm?,
) -> Bool {
  @size == before.size and every i in 0..@size {
    @has_moved(before, i, 0)
      and @alarm_at(i) == if i == position { alarm } else { before.alarm_at(i) }
  }
}

pub spec fn DriftingArray.is_due_after(self, position: Int, ticks: Int) -> Bool {
  alarm = @alarm_at(position) else return false
  value = @value_after(position, ticks)
  if alarm.direction == :falling { value <= alarm.level } else { value >= alarm.level }
}

// Whether an entry that isn't due now would be after some ticks.
pub spec fn DriftingArray.becomes_due(self, position: Int, ticks: Int) -> Bool {
  ticks > 0 and not @is_due_after(position, 0) and @is_due_after(position, ticks)
}

// Whether this entry becomes due then, and no other in the range does sooner, or as soon at a lower
// position. If it's none, no entry ever does.
pub spec fn DriftingArray.is_next_alarm(self, next: NextAlarm?, start: Int, end: Int) -> Bool {
  (if next is some(first) {
    start <= first.position < end and @becomes_due(first.position, first.ticks)
  })
    and every i in start..end {
      every ticks: i128 {
        if @becomes_due(i, ticks) {
          next is some(first)
            and (first.ticks < ticks or first.ticks == ticks and first.position <= i)
        }
      }
    }
}

// The ticks that a stopping advance would really move.
pub spec fn DriftingArray.ticks_to_stop(self, start: Int, end: Int, most_ticks: Ticks) -> Int {
  if @next_alarm_in(start, end) is some(next) { min(next.ticks, most_ticks) } else { most_ticks }
}

// Whether just this range has moved by a stop's ticks, and it lists those that became due.
pub spec fn DriftingArray.has_stopped(
  self,
  before: DriftingArray,
  stop: Stop,
  start: Int,
  end: Int,
) -> Bool {
  stop.positions == range_list(start, end).filter(i => before.becomes_due(i, stop.ticks))
    and @has_advanced(before, start, end, stop.ticks)
}
