// Decides whether an array's numbers are narrow enough to be worked on in 64-bit vector lanes.
// Other numbers are worked on one at a time, with 128 bits where they need them.

import ./entry { Entry }
import ./rows { key_bits }

// An Int has up to 63 besides its sign, and a product with some ticks up to 64 more.
type Bits = Int where 0 <= it <= 128

// Every value is from -2^value_bits up to, but not including, 2^value_bits, and so for the rates.
pub data Scale { value_bits: Bits, rate_bits: Bits }

fn magnitude(n: Int) -> Int {
  claim result == if n < 0 { -n - 1 } else { n }

  n ^ (n >> 63)
}

pub inline fn Scale.of(entries: [Entry]) -> Scale {
  claim result.value_bits <= 63 and result.rate_bits <= 63
  claim every entry in entries { result.covers(entry.value, entry.rate) }

  var values = 0, rates = 0
  for at, entry in entries {
    invariant values >= 0 and rates >= 0
    invariant every i in 0..at {
      -values - 1 <= entries[i].value <= values and -rates - 1 <= entries[i].rate <= rates
    }

    values |= magnitude(entry.value)
    rates |= magnitude(entry.rate)
  }

  Scale { value_bits: values.bit_width(), rate_bits: rates.bit_width() }
}

// A scale that holds while any of the entries are advanced by up to some ticks.
pub fn Scale.through(self, ticks: u64) -> Scale {
  require @value_bits <= 63 and @rate_bits <= 63
  claim result.rate_limit() == @rate_limit()
  claim result.value_limit() >= @value_limit() + @rate_limit() * ticks

  prove ticks < 1 << ticks.bit_width()
  Scale { ..self, value_bits: max(@value_bits, @rate_bits + ticks.bit_width()) + 1 }
}

// Whether an Int can hold the sum of the values or rates of so many entries, and also the gap
// between two keys times the difference between two rates. Each difference takes one more bit.
pub fn Scale.is_narrow(self, size: Size) -> Bool {
  claim if result { @suits_lanes() and @suits_totals(size) }

  prove size < 1 << size.bit_width()
  proof shift_of_sum(size.bit_width(), @value_bits)
  (size.bit_width() + max(@value_bits, @rate_bits) <= 63)
    & ((@value_bits + key_bits + 1) + (@rate_bits + 1) <= 63)
}

pub spec fn Scale.value_limit(self) -> Int {
  opaque

  claim result >= 1

  1 << @value_bits
}

pub spec fn Scale.rate_limit(self) -> Int {
  opaque

  claim result >= 1

  1 << @rate_bits
}

pub spec fn Scale.covers(self, value: Int, rate: Int) -> Bool {
  -@value_limit() <= value < @value_limit() and -@rate_limit() <= rate < @rate_limit()
}

pub spec fn Scale.suits_lanes(self) -> Bool {
  @value_limit() <= 1 << 55
    and @rate_limit() <= 1 << 55
    and @value_limit() * @rate_limit() <= 1 << 55
}

pub spec fn Scale.suits_totals(self, size: Int) -> Bool {
  size * @value_limit() < 1 << 63 and size * @rate_limit() < 1 << 63
}
