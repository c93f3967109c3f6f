#!/bin/sh
# A program that makes every call, with arguments from its own data, mustn't be warned of anything.
set -e
. "$(dirname "$0")/new_caller.sh"

cat > src/main.stet <<'END'
import local/drifting { Alarm, DriftingArray, Entry, Step }

fn main() {
  numbers = Env.args().filter_map(word => word.to_int())
  [start, end, ticks, ..] = numbers else return
  entries = numbers.map(value => Entry { value, rate: ticks })
  var array = if start > 0 { DriftingArray.new(entries) } else { DriftingArray.from_list(entries) }

  array.set(start, array.get(end))
  array.set_alarm(start, array.alarm(end) else Alarm { level: ticks, direction: :rising })
  array.clear_alarm(end)
  _ = (array.leader(:max), array.leader_in(:min, start, end), array.next_change(:max))
  _ = (array.total(), array.total_in(start, end))
  _ = (array.count_due(), array.due(), array.next_alarm())
  _ = (array.count_due_in(start, end), array.due_in(start, end), array.next_alarm_in(start, end))

  array.advance(ticks)
  array.advance_in(start, end, ticks)
  _ = array.advance_to_alarm(ticks)
  _ = array.advance_to_alarm_in(start, end, ticks)
  array.advance_by_timetable([Step { start: 0, end: 1, ticks: 3 }, Step { start: 0, end: 2, ticks: 4 }])
  array.advance_by_timetable(numbers.map(number => Step { start, end: number, ticks }))
}
END

for call in $(sed -n 's/^pub fn DriftingArray\.\([a-z_]*\).*/\1/p' "$package/drifting.stet"); do
  grep -q "\.$call(" src/main.stet || { echo "the program should call $call"; exit 1; }
done

stet check > report.txt 2>&1 || { cat report.txt; exit 1; }
if grep -i warning report.txt; then exit 1; fi
