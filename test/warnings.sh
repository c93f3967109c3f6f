#!/bin/sh
# A program that uses the package properly mustn't be warned of anything, or need a note of its own.
set -e
. "$(dirname "$0")/new_caller.sh"

cat > src/main.stet <<'END'
import local/drifting { DriftingArray, Entry, Step }

fn main() {
  numbers = Env.args().filter_map(word => word.to_int())
  var array = DriftingArray.new(numbers.map(value => Entry { value, rate: 1 }))
  array.advance_by_timetable([Step { start: 0, end: 1, ticks: 3 }, Step { start: 0, end: 2, ticks: 4 }])
  array.advance_by_timetable(numbers.map(end => Step { start: 0, end, ticks: 1 }))
}
END

stet check > report.txt 2>&1 || { cat report.txt; exit 1; }
if grep -i warning report.txt; then exit 1; fi
