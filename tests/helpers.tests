// What the tests in this folder share, to write their cases briefly.

import drifting { Alarm, DriftingArray, Entry, Step, Ticks }

pub const lowest = Int.min_value()
pub const highest = Int.max_value()

// Each pair is a value and a rate.
pub fn array_of(pairs: [(Int, Int)]) -> DriftingArray {
  DriftingArray.new(pairs.map(((value, rate)) => Entry { value, rate }))
}

pub fn values(array: DriftingArray) -> List<Int> {
  List.filled_by(array.size, position => array.get(position).value)
}

pub fn falling(level: Int) -> Alarm { Alarm { level, direction: :falling } }
pub fn rising(level: Int) -> Alarm { Alarm { level, direction: :rising } }
pub fn step(start: Int, end: Int, ticks: Ticks) -> Step { Step { start, end, ticks } }
