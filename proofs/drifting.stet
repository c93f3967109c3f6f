// Shows that an array's watchlist agrees with its entries, and that values fit all the way to a
// time at which they do.

part of drifting

spec fn DriftingArray.watch_at(self, position: Int) -> Watch {
  if @watchlist is some(watchlist) { watchlist.at(position) } else { Watch {} }
}

// The watchlist's tallies are right, and so is how it says that each entry stands.
spec fn DriftingArray.has_sound_alarms(self) -> Bool {
  watchlist = @watchlist else return true
  watchlist.is_sound()
    and watchlist.start == 0
    and watchlist.end == @size
    and every i in 0..@size { watchlist.at(i).is_right_for(@tournament.snapshot().at(i)) }
}

proof fn standings_are_exact(array: DriftingArray, ticks: Int) {
  require ticks >= 0
  claim every i in 0..array.size {
    array.is_due_after(i, ticks) == array.watch_at(i).standing.is_due_after(ticks)
  } by {
    // Each watch is right for its entry, which moves in a straight line.
    standing_is_exact(array.watch_at(i), array.tournament.snapshot().at(i), ticks)
  }
}

// A watch that grows older by the ticks that its entry moved is still right for it.
proof fn watches_grow_older(before: DriftingArray, later: Tournament, range: Span, ticks: u64) {
  spec was = before.tournament.snapshot()

  require range.end <= before.size,
    later.snapshot().has_advanced(was, range.start, range.end, ticks)

  claim every i in range.start..range.end {
    before.watch_at(i).after(ticks).is_right_for(later.snapshot().at(i))
  } by {
    watch_grows_older(before.watch_at(i), was.at(i), later.snapshot().at(i), ticks)
  }
}

proof fn only_the_nearest_arrive(array: DriftingArray, next: NextAlarm, start: Int, end: Int) {
  require 0 <= start <= end <= array.size, array.is_next_alarm(next, start, end)
  claim every i in start..end {
    array.becomes_due(i, next.ticks)
      == (array.watch_at(i).standing is :nearing(last) and last + 1 == next.ticks)
  } by {
    standings_are_exact(array, next.ticks)
    standings_are_exact(array, next.ticks - 1)
  }
}

// Values move in straight lines, so any that fit at some time fit until then.
internal proof fn fit_until(array: DriftingArray, start: Int, end: Int, ticks: Int, until: Int) {
  claim if 0 <= ticks <= until and array.all_fit(start, end, until) {
    array.all_fit(start, end, ticks)
  }
}

// A value that fits at the end of a timetable fits after each step on the way.
internal proof fn next_step_fits(
  array: DriftingArray,
  before: DriftingArray,
  steps: [Step],
  at: Int,
) {
  spec step = steps[at]

  require 0 <= at < steps.size, timetable.are_within(steps, array.size)
  require array.has_followed(before, steps[..at])

  claim every i in step.start..step.end {
    if before.fits_after(steps, i) { fits(array.value_after(i, step.ticks)) }
  } by {
    timetable.step_adds_its_ticks(steps, at, i)
    fit_until(
      before,
      i,
      i + 1,
      timetable.ticks_at(steps[..at + 1], i),
      timetable.ticks_at(steps, i),
    )
  }
}
