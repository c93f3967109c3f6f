// What's remembered about 32 neighboring contests, so that their entries needn't be looked at
// again.
//
// What the contest above reads from all of them at once is kept in rows, with a lane for each.

import ./entry { Entry, fits, ticks_add_up }
import ./race { Contender, Side, placed }

pub const lane_bits = 5
pub const width = 1 << lane_bits

pub type Lane = Int where 0 <= it < width

// A time on one contest's clock.
pub type Time = u64

// The longest time that a contest records. It stands in for "forever", and counts down like any
// other, which at worst redoes a contest needlessly once in 2^64 ticks.
pub const longest_wait = u64.max_value()

// The winners for one side, as they would have been at time 0.
pub data Winners { values: [Int; width] = [0; width], rates: [Int; width] = [0; width] }

type Distance = u16 where it < width

// Which of a contest's rivals matter.
pub data Lanes {
  // The winner's, for each side.
  winners: [u8; 2] = [0; 2],
  // The `distance` of the challenge that ends the reign, whichever side it's on. A u8 would do, but
  // this makes Results a whole number of cache lines.
  challenger: Distance = 0,
}

// The bits of a contest's sums that are above the low 64.
pub data Highs { total: Int = 0, total_rate: Int = 0 }

pub data Results {
  offsets: [Time; width] = [0; width],
  // The last time before a reign ends, in the contest or any below it.
  expiries: [Time; width] = [longest_wait; width],
  winners: [Winners; 2] = [Winners {}; 2],
  lanes: [Lanes; width] = [Lanes {}; width],
  // The last time before one of the contest's own rivals overtakes a winner.
  reign_ends: [Time; width] = [0; width],
  // A total may not fit in 64 bits, so it can't be taken back to time 0 as a value is.
  totaled_at: [Time; width] = [0; width],
  totals: [Int; width] = [0; width],
  total_rates: [Int; width] = [0; width],
  highs: [Highs; width] = [Highs {}; width],
  // The highest rate among a contest's entries, and the lowest.
  best_rates: [[Int; width]; 2] = [[0; width]; 2],
}

// The sums of some entries' values and of their rates. No array has enough Ints to overflow one.
pub data Sum { value: i128 = 0, rate: i128 = 0 }

pub fn Sum.plus(self, other: Sum) -> Sum {
  proved require is_small(@value), is_small(@rate), is_small(other.value), is_small(other.rate)

  Sum { value: @value + other.value, rate: @rate + other.rate }
}

pub inline fn Results.winning_entry(self, lane: Lane, side: Side, now: Time) -> Entry {
  winners = @winners[Int(side)]
  Entry { value: winners.values[lane], rate: winners.rates[lane] }.after(now)
}

// Returns whether the winner's value or rate is new, which is all that the contest above can tell.
pub inline fn Results.record_winner(
  edit self,
  lane: Lane,
  side: Side,
  now: Time,
  winner: Contender,
) -> Bool {
  proved require winner.position < width

  @lanes[lane].winners[Int(side)] = u8(winner.position)
  Entry { value, rate } = winner.entry().before(now)
  edit winners = @winners[Int(side)]
  (replace(edit winners.values[lane], value) != value)
    | (replace(edit winners.rates[lane], rate) != rate)
}

fn joined(high: Int, low: Int) -> i128 { (i128(high) << 64) + u64.wrap(low) }

fn halves(sum: i128) -> (Int, Int) {
  claim joined(result.0, result.1) == sum

  (Int(sum >> 64), Int.wrap(sum))
}

// The clock can't have gone all the way round since the total was taken, unless every rate is 0,
// because a value would have overflowed.
pub inline fn Results.sum(self, lane: Lane, now: Time) -> Sum {
  proved require @books(lane, now).is_small()
  claim result.value == @books(lane, now).total and result.rate == @books(lane, now).total_rate

  total = joined(@highs[lane].total, @totals[lane])
  rate = joined(@highs[lane].total_rate, @total_rates[lane])
  Sum { value: total + rate * (now -% @totaled_at[lane]), rate }
}

pub inline fn Results.add_to_sum(edit self, lane: Lane, now: Time, change: Sum) {
  proved require @books(lane, now).is_small(), is_small(change.value), is_small(change.rate)
  claim @has_other_lanes_of(old self, lane) and @verdict(lane, now) == (old self).verdict(lane, now)
  claim @books(lane, now) == (old self).books(lane, now).plus(change)

  sum = @sum(lane, now).plus(change)
  @totaled_at[lane] = now
  (@highs[lane].total, @totals[lane]) = halves(sum.value)
  (@highs[lane].total_rate, @total_rates[lane]) = halves(sum.rate)
}

// The time on each contest's clock, given the time on the clock above.
pub inline fn Results.times(self, now: Time) -> [Time; width] {
  var times = [Time(0); width]
  for lane in 0..width { times[lane] = now +% @offsets[lane] }
  times
}

// Returns each contest's total, if they're all known to fit in an Int.
pub inline fn Results.narrow_totals(self, now: Time) -> [Int; width] {
  claim every lane in 0..width {
    books = @books(lane, now +% @offsets[lane])
    if fits(books.total) and fits(books.total_rate) { result[lane] == books.total }
  }

  times = @times(now)
  var totals = [0; width]
  for lane in 0..width {
    invariant every k in 0..lane {
      books = @books(k, now +% @offsets[k])
      if fits(books.total) and fits(books.total_rate) { totals[k] == books.total }
    }

    total = Entry { value: @totals[lane], rate: @total_rates[lane] }
    totals[lane] = total.after(times[lane] -% @totaled_at[lane]).value
  }

  totals
}

// The ticks until each contest's expiry. A lane that isn't in use is like a contest that never
// ends.
pub inline fn Results.holds_for(self, now: Time) -> [u64; width] {
  claim every lane in 0..width {
    result[lane] == @verdict(lane, now +% @offsets[lane]).holds_for
  }

  times = @times(now)
  var ticks = [u64(0); width]
  for lane in 0..width { ticks[lane] = @expiries[lane] -% times[lane] }
  ticks
}

// Fetches the rows that the contest above is played from.
pub inline fn Results.prefetch_rows(self) {
  for lane in 0..width by 8 {
    @offsets.prefetch(lane)
    @expiries.prefetch(lane)
    for side in 0..2 {
      @winners[side].values.prefetch(lane)
      @winners[side].rates.prefetch(lane)
    }
  }
}

// Fetches the rest of what's recorded about one contest.
pub inline fn Results.prefetch_lane(self, lane: Lane) {
  @lanes.prefetch(lane)
  @reign_ends.prefetch(lane)
  @totaled_at.prefetch(lane)
  @totals.prefetch(lane)
  @total_rates.prefetch(lane)
  @highs.prefetch(lane)
  for side in 0..2 { @best_rates[side].prefetch(lane) }
}

// What one lane's records say at some time on its clock. These are only for claims.

// Who wins a contest, and for how long.
pub spec data Verdict {
  highest: Contender = Contender { position: 0, value: 0, rate: 0 },
  lowest: Contender = Contender { position: 0, value: 0, rate: 0 },
  reign_left: u64 = 0,
  challenger: Lane = 0,
  holds_for: u64 = 0,
}

type Rate = Int where Int.min_value() <= it <= Int.max_value()

pub spec data Books {
  total: Int = 0,
  total_rate: Int = 0,
  // The ticks since the total was taken.
  age: u64 = 0,
  highest_rate: Rate = 0,
  lowest_rate: Rate = 0,
}

pub spec fn Verdict.winner(self, side: Side) -> Contender {
  if side == :max { @highest } else { @lowest }
}

// Whether the winners' values and rates are the same, which is all that the contest above can tell.
pub spec fn Verdict.has_entries_of(self, other: Verdict) -> Bool {
  @highest.entry() == other.highest.entry() and @lowest.entry() == other.lowest.entry()
}

pub spec fn Books.best_rate(self, side: Side) -> Rate {
  if side == :max { @highest_rate } else { @lowest_rate }
}

// Whether a sum is far from overflowing an i128, as any is that an array can have.
pub spec fn is_small(sum: Int) -> Bool { -(1 << 121) <= sum <= 1 << 121 }

pub spec fn Books.is_small(self) -> Bool {
  is_small(@total) and is_small(@total_rate) and is_small(@total_rate * @age)
}

pub spec fn Books.has_sums_of(self, other: Books) -> Bool {
  @total == other.total and @total_rate == other.total_rate and @age == other.age
}

pub spec fn Books.has_rates_of(self, other: Books) -> Bool {
  @highest_rate == other.highest_rate and @lowest_rate == other.lowest_rate
}

pub spec fn Books.has_no_sums(self) -> Bool { @total == 0 and @total_rate == 0 }

pub spec fn Books.is_middling(self, rate: Int) -> Bool { @lowest_rate < rate < @highest_rate }

pub spec fn Books.plus(self, change: Sum) -> Books {
  Books { ..self, total: @total + change.value, total_rate: @total_rate + change.rate, age: 0 }
}

pub spec fn Results.verdict(self, lane: Lane, now: Time) -> Verdict {
  Verdict {
    highest: placed(@winning_entry(lane, :max, now), @lanes[lane].winners[Int(Side.max)]),
    lowest: placed(@winning_entry(lane, :min, now), @lanes[lane].winners[Int(Side.min)]),
    reign_left: @reign_ends[lane] -% now,
    challenger: @lanes[lane].challenger,
    holds_for: @expiries[lane] -% now,
  }
}

pub spec fn Results.books(self, lane: Lane, now: Time) -> Books {
  total_rate = joined(@highs[lane].total_rate, @total_rates[lane])
  age = now -% @totaled_at[lane]
  Books {
    total: joined(@highs[lane].total, @totals[lane]) + total_rate * age,
    total_rate,
    age,
    highest_rate: @best_rates[Int(Side.max)][lane],
    lowest_rate: @best_rates[Int(Side.min)][lane],
  }
}

// Whether it has the same clocks as before, and the same records in all lanes but one.
pub spec fn Results.has_other_lanes_of(self, before: Results, changed: Lane) -> Bool {
  @offsets == before.offsets and every lane in 0..width {
    every now: Time {
      lane == changed
        or @verdict(lane, now) == before.verdict(lane, now)
          and @books(lane, now) == before.books(lane, now)
    }
  }
}

// What the same records say some ticks later.

pub spec fn Verdict.after(self, ticks: u64) -> Verdict {
  Verdict {
    highest: placed(@highest.entry().after(ticks), @highest.position),
    lowest: placed(@lowest.entry().after(ticks), @lowest.position),
    reign_left: @reign_left -% ticks,
    challenger: @challenger,
    holds_for: @holds_for -% ticks,
  }
}

pub spec fn Books.is_after(self, before: Books, ticks: u64) -> Bool {
  @age == before.age +% ticks
    and @total == before.total + before.total_rate * (@age - before.age)
    and @total_rate == before.total_rate
    and @has_rates_of(before)
}

pub proof fn records_move(results: Results, lane: Lane, now: Time, ticks: u64) {
  claim results.verdict(lane, now +% ticks) == results.verdict(lane, now).after(ticks)
  claim results.books(lane, now +% ticks).is_after(results.books(lane, now), ticks)

  [highs, lows] = results.winners
  ticks_add_up(Entry { value: highs.values[lane], rate: highs.rates[lane] }, now, ticks)
  ticks_add_up(Entry { value: lows.values[lane], rate: lows.rates[lane] }, now, ticks)
}
