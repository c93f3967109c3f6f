// Times each call on a million entries that all have alarms.
import drifting { Alarm, DriftingArray, Entry }
import random

import ./timing { random_range, time }

const size = 1_000_000

fn random_stock(edit rng: random.Rng) -> Entry {
  Entry { value: rng.between(1_000_000, 1_000_000_000_000), rate: rng.between(-1000, -1) }
}

fn random_alarm(edit rng: random.Rng) -> Alarm {
  Alarm { level: rng.below(1_000_000), direction: :falling }
}

fn main() {
  var rng = random.new(1)
  var array = DriftingArray.from_list(List.filled_by(size, _ => random_stock(edit rng)))
  time("set_alarm, in order", size, position => {
    array.set_alarm(position, random_alarm(edit rng))
    array.count_due()
  })

  time("set_alarm, anywhere", 200_000, _ => {
    array.set_alarm(rng.below(size), random_alarm(edit rng))
    array.count_due()
  })

  time("alarm", 200_000, _ => array.alarm(rng.below(size))?.level else 0)
  time("set", 200_000, _ => {
    array.set(rng.below(size), random_stock(edit rng))
    array.count_due()
  })

  time("advance", 1_000_000, _ => {
    array.advance(1)
    array.count_due()
  })

  time("advance_in", 200_000, _ => {
    (start, end) = random_range(size, edit rng)
    array.advance_in(start, end, 1)
    array.count_due()
  })

  time("next_alarm", 1_000_000, _ => array.next_alarm()?.ticks else 0)
  time("next_alarm_in", 200_000, _ => {
    (start, end) = random_range(size, edit rng)
    array.next_alarm_in(start, end)?.ticks else 0
  })

  time("count_due_in", 200_000, _ => {
    (start, end) = random_range(size, edit rng)
    array.count_due_in(start, end)
  })

  time("due, of about 500", 100, _ => array.due().size)
  time("advance_to_alarm", 100_000, _ => array.advance_to_alarm(1 << 40).positions.size)
  time("advance past every alarm", 1, _ => {
    array.advance(1_000_000_000_000)
    array.count_due()
  })

  time("due, of them all", 10, _ => array.due().size)
}
