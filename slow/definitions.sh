#!/bin/sh
# A caller's claims may name the package's public definitions. This spells out what each of those
# for advances means, and what each advance promises in their terms, so that a change which would
# break a caller's proof fails here first.
set -e
. "$(dirname "$0")/../test/new_caller.sh"

cat > src/promises.stet <<'END'
import local/drifting { DriftingArray, Overflow, Step, Stop, Ticks }

spec fn is_int(value: Int) -> Bool { -(1 << 63) <= value < 1 << 63 }

spec fn ticks_at(steps: [Step], position: Int) -> Int {
  steps.sum(step => if step.start <= position < step.end { step.ticks } else { 0 })
}

pub proof fn definitions(
  array: DriftingArray,
  before: DriftingArray,
  position: Int,
  start: Int,
  end: Int,
  ticks: Int,
  steps: [Step],
  stop: Stop,
) {
  claim array.all_fit(start, end, ticks)
    == every i in start..end { is_int(array.value_after(i, ticks)) }
  claim array.overflows_first(position, start, end, ticks)
    == (start <= position < end
      and array.all_fit(start, position, ticks)
      and not array.all_fit(start, position + 1, ticks))
  claim array.fits_after(steps, position)
    == is_int(array.value_after(position, ticks_at(steps, position)))
  claim array.has_followed(before, steps)
    == (array.size == before.size
      and every i in 0..array.size { array.has_moved(before, i, ticks_at(steps, i)) })
  claim array.has_stopped(before, stop, start, end)
    == (stop.positions == range_list(start, end).filter(i => before.becomes_due(i, stop.ticks))
      and every i in 0..array.size {
        array.has_moved(before, i, if start <= i < end { stop.ticks } else { 0 })
      })
}

pub fn whole(edit array: DriftingArray, ticks: Ticks) {
  claim succeeds == (old array).all_fit(0, array.size, ticks)
  claim if fails Overflow { position } { array.overflows_first(position, 0, array.size, ticks) }
  claim if succeeds { every i in 0..array.size { array.has_moved(old array, i, ticks) } }

  array.advance(ticks)
}

pub fn range(edit array: DriftingArray, start: Int, end: Int, ticks: Ticks) {
  require 0 <= start <= end <= array.size
  claim succeeds == (old array).all_fit(start, end, ticks)
  claim if fails Overflow { position } { array.overflows_first(position, start, end, ticks) }
  claim if fails or start == end or ticks == 0 { identical(array, old array) }
  claim if succeeds {
    every i in 0..array.size {
      array.has_moved(old array, i, if start <= i < end { ticks } else { 0 })
    }
  }

  array.advance_in(start, end, ticks)
}

pub fn stopping(edit array: DriftingArray, most_ticks: Ticks) -> Stop {
  claim array.has_alarms_of(old array)
  claim if succeeds {
    result.ticks == (old array).ticks_to_stop(0, array.size, most_ticks)
      and array.has_stopped(old array, result, 0, array.size)
      and every i in 0..array.size { array.has_moved(old array, i, result.ticks) }
  }

  array.advance_to_alarm(most_ticks)
}

pub fn timetable(edit array: DriftingArray, steps: [Step]) {
  claim succeeds == every i in 0..array.size { (old array).fits_after(steps, i) }
  claim if succeeds { array.has_followed(old array, steps) }
  claim if fails Overflow { position } {
    position < array.size
      and not array.fits_after(steps, position)
      and every i in 0..position { array.fits_after(steps, i) }
  }

  array.advance_by_timetable(steps)
}
END
stet prove --thorough src/promises.stet
