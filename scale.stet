// Decides whether an array's numbers are narrow enough to be worked on in 64-bit vector lanes.
// Other numbers are worked on one at a time, with 128 bits where they need them.

import ./entry { Entry }
import ./rows { key_bits }

// Every value is from -2^value_bits up to, but not including, 2^value_bits, and so for the rates.
pub data Scale { value_bits: Int, rate_bits: Int }

fn magnitude(n: Int) -> Int { n ^ (n >> 63) }

pub inline fn Scale.of(entries: [Entry]) -> Scale {
  var values = 0, rates = 0
  for entry in entries {
    values |= magnitude(entry.value)
    rates |= magnitude(entry.rate)
  }

  Scale { value_bits: values.bit_width(), rate_bits: rates.bit_width() }
}

// A scale that holds while any of the entries are advanced by up to some ticks.
pub fn Scale.through(self, ticks: u64) -> Scale {
  Scale { ..self, value_bits: max(@value_bits, @rate_bits + ticks.bit_width()) + 1 }
}

// Whether an Int can hold the sum of the values or rates of so many entries, and also the gap
// between two keys times the difference between two rates. Each difference takes one more bit.
pub fn Scale.is_narrow(self, size: Size) -> Bool {
  (size.bit_width() + max(@value_bits, @rate_bits) <= 63)
    & ((@value_bits + key_bits + 1) + (@rate_bits + 1) <= 63)
}
