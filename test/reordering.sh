#!/bin/sh
# Runs README.md's reordering example in a new program, since users copy it.
set -e
. "$(dirname "$0")/new_caller.sh"

block() {
  sed -n '/^## Alarms/,/^## Speed/p' "$package/README.md" | sed -n "/^\`\`\`$1/,/^\`\`\`\$/p" | grep -v '^```'
}

# Prints the example, with one more line just before the week starts.
example_with() {
  block stet | awk -v line="$1" '/var days_left/ { print "  " line } { print }'
}

# Runs that, and compares what it prints with standard input.
expect_after() {
  example_with "$1" > src/main.stet
  stet run src/main.stet < /dev/null > printed.txt
  diff - printed.txt
}

block text | expect_after ''

{ echo 'day 0: reorder hinges, with 2 left'; block text; } |
  expect_after 'stocks.set(0, Entry { value: 2, rate: -1 })'

expect_after 'stocks.advance_by_timetable([drifting.Step { start: 0, end: 3, ticks: 4 }])' <<'END'
day 0: reorder nails, with -20 left
day 0: reorder screws, with 22 left
day 3: reorder hinges, with 3 left
day 3: reorder nails, with 10 left
day 3: reorder screws, with 29 left
day 6: reorder nails, with 10 left
day 6: reorder screws, with 29 left
END
