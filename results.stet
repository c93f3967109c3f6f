// What's remembered about 32 neighboring contests, so that their entries needn't be looked at
// again.
//
// Each fact is a row with a lane for each contest, since the contest above reads a row at a time.

import ./entry { Entry }
import ./race { Contender, Position, Side }

pub const lane_bits = 5
pub const width = 1 << lane_bits

pub type Lane = Int where 0 <= it < width

// A time on one contest's clock.
pub type Time = u64

// The longest time that a contest records. It stands in for "forever", and counts down like any
// other, which at worst redoes a contest needlessly once in 2^64 ticks.
pub const longest_wait = u64.max_value()

// How the contests stand for one side.
pub data Standings {
  // The winners, as they would have been at time 0.
  values: [Int; width] = [0; width],
  rates: [Int; width] = [0; width],
  positions: [Position; width] = [0; width],
  // The last time before another of the contest's rivals takes the lead.
  reign_ends: [Time; width] = [0; width],
  best_rates: [Int; width] = [0; width],
}

// Exact sums, each split into its low 64 bits and the rest.
pub data WideRow { lows: [Int; width] = [0; width], highs: [Int; width] = [0; width] }

fn WideRow.get(self, lane: Lane) -> i128 { (i128(@highs[lane]) << 64) + u64.wrap(@lows[lane]) }

fn WideRow.put(edit self, lane: Lane, sum: i128) {
  @lows[lane] = Int.wrap(sum)
  @highs[lane] = Int(sum >> 64)
}

pub data Results {
  offsets: [Time; width] = [0; width],
  // The last time before a reign ends, in the contest or any below it.
  expiries: [Time; width] = [longest_wait; width],
  standings: [Standings; 2] = [Standings {}; 2],
  // A total doesn't fit in 64 bits, so it can't be taken back to time 0 as a value is.
  totaled_at: [Time; width] = [0; width],
  totals: WideRow = WideRow {},
  total_rates: WideRow = WideRow {},
}

// The sums of some entries' values and of their rates. No array has enough Ints to overflow one.
pub data Sum { value: i128 = 0, rate: i128 = 0 }

pub fn Sum.plus(self, other: Sum) -> Sum {
  Sum { value: @value + other.value, rate: @rate + other.rate }
}

// Returns a contest's winner as it would have been at time 0.
pub fn Results.winner(self, lane: Lane, side: Side) -> Contender {
  standings = @standings[Int(side)]
  Contender {
    position: standings.positions[lane],
    value: standings.values[lane],
    rate: standings.rates[lane],
  }
}

// The clock can't have gone all the way round since the total was taken, unless every rate is 0,
// because a value would have overflowed.
pub fn Results.sum(self, lane: Lane, now: Time) -> Sum {
  rate = @total_rates.get(lane)
  Sum { value: @totals.get(lane) + rate * (now -% @totaled_at[lane]), rate }
}

// Returns each contest's total at the time on its clock, if they're all known to fit in an Int.
pub inline fn Results.narrow_totals(self, times: [Time; width]) -> [Int; width] {
  var totals = [0; width]
  for lane in 0..width {
    total = Entry { value: @totals.lows[lane], rate: @total_rates.lows[lane] }
    totals[lane] = total.after(times[lane] -% @totaled_at[lane]).value
  }

  totals
}

pub fn Results.add_to_sum(edit self, lane: Lane, now: Time, change: Sum) {
  sum = @sum(lane, now).plus(change)
  @totaled_at[lane] = now
  @totals.put(lane, sum.value)
  @total_rates.put(lane, sum.rate)
}
