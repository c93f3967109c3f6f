#!/bin/sh
# Runs README.md's reordering example in a new program, since users copy it.
set -e
. "$(dirname "$0")/new_caller.sh"

block() {
  sed -n '/^## Alarms/,/^## Speed/p' "$package/README.md" | sed -n "/^\`\`\`$1/,/^\`\`\`\$/p" | grep -v '^```'
}

# Prints the example, with one more line just before the week starts.
example_with() {
  block stet | awk -v line="$1" '/var days_left/ { print "  " line } { print }'
}

# Runs that, and compares what it prints with standard input.
expect_after() {
  example_with "$1" > src/main.stet
  stet run src/main.stet < /dev/null > printed.txt
  diff - printed.txt
}

block text | expect_after ''

{ echo 'day 0: reorder hinges, with 2 left'; block text; } |
  expect_after 'stocks.set(0, Entry { value: 2, rate: -1 })'

expect_after 'stocks.advance_by_timetable([drifting.Step { start: 0, end: 3, ticks: 4 }])' <<'END'
day 0: reorder nails, with -20 left
day 0: reorder screws, with 22 left
day 3: reorder hinges, with 3 left
day 3: reorder nails, with 10 left
day 3: reorder screws, with 29 left
day 6: reorder nails, with 10 left
day 6: reorder screws, with 29 left
END

# However the stocks got where they are, it has to reorder just as someone would who looked at each
# of them every day.
example_with 'stocks = start' |
  sed 's/^fn main()/pub fn reorder_for_a_week(start: DriftingArray)/' > src/example.stet

cat > src/example.tests <<'END'
import local/drifting { Step }
import system { FakeStdout }

const levels = [3, 20, 29]
const full = [
  Entry { value: 10, rate: -1 },
  Entry { value: 100, rate: -30 },
  Entry { value: 50, rate: -7 },
]

type Stock = Int where 0 <= it < 3
type Days = Int where 0 <= it <= 9
type Event = count(Stock, i8, i8) | advance(Stock, Days) | timetable(Stock, Days) | stop(Days)

fn stocks_after(events: [Event]) -> DriftingArray {
  var stocks = DriftingArray.new(full)
  for position, level in levels { stocks.set_alarm(position, Alarm { level, direction: :falling }) }
  for event in events {
    match event {
      :count(stock, value, rate) => stocks.set(stock, Entry { value, rate })
      :advance(stock, days) => stocks.advance_in(stock, stock + 1, days)
      :timetable(start, ticks) => stocks.advance_by_timetable([Step { start, end: 3, ticks }])
      :stop(days) => _ = stocks.advance_to_alarm(days)
    }
  }

  stocks
}

fn reorders_day_by_day(start: DriftingArray) -> Text {
  var stocks = List.filled_by(3, position => start.get(position)), printed = ""
  for day in 0..=7 {
    for position, edit stock in stocks {
      if stock.value <= levels[position] {
        printed += "day {day}: reorder {names[position]}, with {stock.value} left\n"
        stock = full[position]
      }

      stock.value += stock.rate
    }
  }

  printed
}

test "each stock is reordered on the day that it's due" (events: List<Event>) {
  start = stocks_after(events)
  var stdout = FakeStdout.new()
  with Console = edit stdout { reorder_for_a_week(start) }
  expect stdout.out.utf8_lossy() == reorders_day_by_day(start)
}
END
stet test --thorough src/example.tests
