#!/bin/sh
# Prints the package's values from a program that has added it. The package's own tests can print
# some that such a program can't.
set -e
. "$(dirname "$0")/new_caller.sh"

cat > src/main.stet <<'END'
import local/drifting { Alarm, DriftingArray, Entry }

fn main() {
  pairs = [(10, -1), (100, -30), (50, -7)]
  var stocks = DriftingArray.new(pairs.map(((value, rate)) => Entry { value, rate }))
  for position, level in [3, 20, 29] {
    stocks.set_alarm(position, Alarm { level, direction: :falling })
  }

  Console.print("{stocks.advance_to_alarm(7)}")
  Console.print("{stocks.advance_to_alarm(1)}")
}
END

stet run src/main.stet > printed.txt
diff - printed.txt <<'END'
Stop { ticks: 3, positions: [1, 2] }
Stop { ticks: 1, positions: [] }
END
