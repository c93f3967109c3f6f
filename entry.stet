// One value that changes at a steady rate, and how long it can do so without overflowing.

// The limit is the longest that one Int can take to overtake another. Any value that moves at all
// overflows before then.
pub type Ticks = i128 where 0 <= it <= 1 << 64

// Each tick adds the rate to the value.
pub data Entry { value: Int, rate: Int }

// Returns the entry as it will be after some ticks.
//
// This works modulo 2^64 on purpose. The product may not fit in an Int even when the sum does, and
// a value that's been taken back by `before` may not fit either. Since any value that's really
// reached does fit, its low 64 bits are all of it.
internal fn Entry.after(self, ticks: u64) -> Entry {
  claim if fits(@value + @rate * ticks) { result.value == @value + @rate * ticks }

  Entry { value: @value +% @rate *% Int.wrap(ticks), rate: @rate }
}

// Returns the entry that will become this one after some ticks.
internal fn Entry.before(self, ticks: u64) -> Entry {
  claim result.after(ticks) == self

  Entry { value: @value -% @rate *% Int.wrap(ticks), rate: @rate }
}

// The most ticks that can pass with the value still in an Int's range, or none if it never moves.
internal fn Entry.headroom(self) -> u64? {
  claim (result is none) == (@rate == 0)
  claim if result is some(last) {
    fits(@value + @rate * last) and not fits(@value + @rate * (last + 1))
  }

  if @rate > 0 {
    u64(i128(Int.max_value()) - @value) / u64(@rate)
  } else if @rate < 0 {
    u64(i128(@value) - Int.min_value()) / u64(-i128(@rate))
  } else {
    none
  }
}

pub spec fn fits(value: Int) -> Bool { Int.min_value() <= value <= Int.max_value() }

// A value fits for the whole of its headroom, and never again.
pub proof fn fits_within_headroom(entry: Entry, ticks: Int) {
  require ticks >= 0
  claim fits(entry.value + entry.rate * ticks)
    == (entry.headroom() is none or entry.headroom() is some(last) and ticks <= last)
}

// This holds modulo 2^64, whether or not the value fits on the way.
pub proof fn ticks_add_up(entry: Entry, first: u64, second: u64) {
  claim entry.after(first +% second) == entry.after(first).after(second)
}
