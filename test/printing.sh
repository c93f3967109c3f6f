#!/bin/sh
# Prints the package's values from a program that has added it. The package's own tests can print
# some that such a program can't.
set -e
. "$(dirname "$0")/new_caller.sh"

cat > src/main.stet <<'END'
import local/drifting { Alarm, DriftingArray, Entry }

fn main() {
  pairs = [(10, -1), (100, -30), (50, -7)]
  var stocks = DriftingArray.new(pairs.map(((value, rate)) => Entry { value, rate }))
  for position, level in [3, 20, 29] {
    stocks.set_alarm(position, Alarm { level, direction: :falling })
  }

  Console.print("{stocks.advance_to_alarm(7)}")
  Console.print("{stocks.advance_to_alarm(1)}")
}
END

stet run src/main.stet > printed.txt
diff - printed.txt <<'END'
Stop { ticks: 3, positions: [1, 2] }
Stop { ticks: 1, positions: [] }
END

# Any value of any public type prints, and a stop does so as a plain record would, also in a log.
cat > src/printing.tests <<'END'
import local/drifting {
  Alarm, Direction, Entry, Leader, NextAlarm, Overflow, Position, Side, Step, Ticks,
}

data Stop { ticks: Ticks, positions: List<Position> }

test "the other public types print" (
  records: (Entry, Leader, Alarm, NextAlarm, Step, Overflow),
  others: (Direction, Side, Position, Ticks),
) {
  expect "{records} {others}".size > 0
}

test "a stop prints as a record does" (plain: Stop) {
  stop = drifting.Stop { ticks: plain.ticks, positions: plain.positions }
  expect "{stop} {[stop]}" == "{plain} {[plain]}"

  // A log cuts a plain record short at 1,000 bytes.
  (logged, expected): (LogLine, LogLine) = ("{stop}", "{plain}")
  if "{plain}".size < 1000 { expect logged == expected }
}

test "a long stop prints in full" {
  positions = List<Position>.filled_by(100_000, i => i)
  expect "{drifting.Stop { ticks: 1, positions }}" == "{Stop { ticks: 1, positions }}"
}
END
touch src/printing.stet
stet test --thorough src/printing.tests
