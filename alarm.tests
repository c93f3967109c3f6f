const lowest = Int.min_value()
const highest = Int.max_value()

fn standing(value: Int, rate: Int, direction: Direction, level: Int) -> Standing {
  Alarm { level, direction }.standing_of(Entry { value, rate })
}

test standing {
  10, -1, :falling, 0               => :nearing(9)
  100, -30, :falling, 20            => :nearing(2)
  5, 0, :falling, 4                 => :never_due
  5, 1, :falling, 4                 => :never_due
  4, 0, :falling, 4                 => :always_due
  4, 1, :falling, 4                 => :leaving(0)
  0, 4, :falling, 10                => :leaving(2)
  0, 3, :rising, 10                 => :nearing(3)
  10, 3, :rising, 10                => :always_due
  16, -3, :rising, 10               => :leaving(2)
  lowest, 1, :rising, highest       => :nearing(u64.max_value() - 1)
  lowest, 1, :falling, highest      => :leaving(u64.max_value())
  highest, lowest, :falling, lowest => :nearing(1)
}

test "a standing grows older with its entry" (value: i8, rate: i8, level: i8, ticks: u8) {
  direction = each(Direction.all)
  later = Int(value) + Int(rate) * Int(ticks)
  aged = standing(value, rate, direction, level).after(ticks)
  expect aged == standing(later, rate, direction, level)
  expect aged.is_due() == if direction == :falling { later <= level } else { later >= level }
}
