#!/bin/sh
# Adds the package to a new program, as a user would. That mustn't warn of guards or loops, and the
# program has to be able to prove a claim of its own from the package's.
set -e
. "$(dirname "$0")/../test/new_caller.sh"
if echo "$report" | grep -E 'unproved guard|may not terminate'; then exit 1; fi

cat > src/main.stet <<'END'
import local/drifting { Alarm, DriftingArray, Entry, Step }

pub fn value_later(edit array: DriftingArray) -> Int {
  require array.size > 0
  claim result == 7
  claim terminates
  claim never panics except ["deep recursion"]

  array.set(0, Entry { value: 1, rate: 2 })
  array.advance_in(0, 1, 3) catch _ { never }
  array.get(0).value
}

pub fn count_later(edit array: DriftingArray) -> Int {
  require array.size > 0
  claim result == 1

  array.set(0, Entry { value: 1, rate: 2 })
  array.set_alarm(0, Alarm { level: 7, direction: :rising })
  array.advance_in(0, 1, 3) catch _ { never }
  prove array.is_due_after(0, 0)
  array.count_due_in(0, 1)
}

pub fn value_after_week(edit array: DriftingArray) -> Int {
  require array.size > 0
  claim result == 15
  claim terminates
  claim never panics except ["deep recursion"]

  array.set(0, Entry { value: 1, rate: 2 })
  week = [Step { start: 0, end: 1, ticks: 3 }, Step { start: 0, end: 1, ticks: 4 }]
  array.advance_by_timetable(week) catch _ { never }
  array.get(0).value
}

fn main() {
  var array = DriftingArray.new([Entry { value: 50, rate: 1 }])
  Console.print("{value_later(edit array)} {count_later(edit array)} {value_after_week(edit array)}")
}
END
stet prove --thorough
