// What the benchmarks of single calls share.
import drifting { Overflow }
import random

// Prints the time that each call takes, and the sum of what they return. A call is given its round.
pub fn time(name: Str, calls: Int, call: fn(Int) -> i128 fails Overflow) {
  start = Clock.monotonic()
  var checksum: i128 = 0
  for round in 0..calls { checksum += call(round) }
  each_call = (Clock.monotonic() - start).micros() * 1000 / calls
  Console.print("{name.pad_end(34)} {each_call.with_commas().pad_start(13)} ns  ({checksum})")
}

pub fn random_range(size: Size, edit rng: random.Rng) -> (Int, Int) {
  (one, other) = (rng.below(size + 1), rng.below(size + 1))
  (min(one, other), max(one, other))
}
