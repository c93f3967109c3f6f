// Times timetables on a million entries, beside the same steps as separate advances.
import drifting { DriftingArray, Entry, Step }
import random

import ./timing { random_range }

const size = 1_000_000

// Returns the nanoseconds that each step takes.
fn time(entries: [Entry], steps: [Step], length: Int?) -> Int {
  var array = DriftingArray.new(entries)
  start = Clock.monotonic()
  if length is some(steps_in_each) {
    for timetable in steps.chunks(steps_in_each) { array.advance_by_timetable(timetable) }
  } else {
    for step in steps { array.advance_in(step.start, step.end, step.ticks) }
  }

  (Clock.monotonic() - start).micros() * 1000 / steps.size
}

fn compare(name: Str, entries: [Entry], steps: [Step]) {
  var line = name.pad_end(32)
  for length in [none, some(3), some(steps.size)] {
    line += "{time(entries, steps, length).with_commas().pad_start(9)} ns"
  }

  Console.print(line)
}

fn main() {
  var rng = random.new(1)
  var entries = List.filled_by(size, _ => {
    Entry { value: rng.below(1_000_000_000_000), rate: rng.between(-1000, 1000) }
  })

  whole = List.filled(500_000, Step { start: 0, end: size, ticks: 1 })
  ranges = List.filled_by(500_000, _ => {
    (start, end) = random_range(size, edit rng)
    Step { start, end, ticks: 1 }
  })

  Console.print("{"each step".pad_end(32)}    separate   in threes all at once")
  compare("the whole array", entries, whole)
  compare("a range", entries, ranges)

  // The whole array would overflow in the steps' total time, but this entry isn't in any of them.
  entries[size - 1] = Entry { value: Int.max_value(), rate: 1 }
  short_ranges = ranges.map(step => Step { start: step.start / 2, end: step.end / 2, ticks: 1 })
  compare("a range, beside a full entry", entries, short_ranges)
}
