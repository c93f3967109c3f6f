// A tournament in which each contest is among 32 rivals.
//
// The rivals in a contest at level 0 are a block of entries, and at any other level they're the
// winners of 32 contests below. Each contest is played for both sides, and records when its winners
// will be overtaken.
//
// Every contest has its own clock, which is some offset ahead of the clock of the contest above it.
// So a whole contest is advanced by adding to its offset. What it records is in terms of its own
// clock: an entry is stored as it would have been at time 0. Clocks go round modulo 2^64, and so
// only the difference between two times has a meaning.

part tournament/advancing, tournament/forecast, tournament/playing
part tournament/ranges, tournament/setting, tournament/soundness

import hint
import masks
import cpu/simd512

import ./entry { Entry, Ticks }
import ./race { Contender, Position, Side }
import ./results { Lane, Results, Sum, Time, lane_bits, longest_wait, width }
import ./rows { Rivals, Row, is_between, key, lane_of_key, value_of_key }
import ./scale { Scale }

// The positions from start up to, but not including, end.
pub data Span { start: Size, end: Size }

// This is enough for the longest list.
const most_levels = 12

type Level = Int where 0 <= it < most_levels

// The methods that take no position are only for a tournament that isn't empty.
pub type Tournament {
  entries: List<Entry>,
  // The results of level 0 come first, and the last item has just those of the final.
  results: List<Results>,
  level_starts: [Size; most_levels],
  final_level: Level,
  // If this is false, no contest is played in vectors.
  is_narrow: Bool,
  // The number of contests that advances have reached, modulo 2^64.
  pub readonly redone: u64 = 0,
}

// Names a contest by its place among those of its level, and gives the time on its clock.
data Contest { level: Level, index: Size, now: Time }

// Its place among the rivals of the contest above.
fn Contest.lane(self) -> Lane { @index & (width - 1) }

// The position at which a lane's entries start. The lane may be one past the last.
fn Contest.start_of(self, lane: Int) -> Size { (@index * width + lane) << (lane_bits * @level) }

// The lane whose entries include a position.
fn Contest.lane_of(self, position: Size) -> Lane {
  (position >> (lane_bits * @level)) & (width - 1)
}

pub simd fn Tournament.of(entries: [Entry]) -> Tournament {
  is_narrow = Scale.of(entries).is_narrow(entries.size)
  var level_starts: [Size; most_levels] = [0; most_levels]
  var final_level = 0, contests = entries.size.ceil_div(width)
  while contests > 1 {
    contests = contests.ceil_div(width)
    level_starts[final_level + 1] = level_starts[final_level] + contests
    final_level += 1
  }

  results = List.filled(level_starts[final_level] + contests, Results {})
  var tournament = Tournament { entries, results, level_starts, final_level, is_narrow }
  if not entries.is_empty() { tournament.play_from_scratch(tournament.final()) }
  tournament
}

pub fn Tournament.get(self, position: Position) -> Entry {
  @entries[position].after(@contest_of(position).now)
}

pub fn Tournament.leader(self, side: Side) -> Contender { @winner(@final(), side) }

pub fn Tournament.total(self) -> i128 { @sum(@final()).value }

// The index of the Results that a contest shares with its neighbors.
fn Tournament.home(self, contest: Contest) -> Size {
  @level_starts[contest.level] + (contest.index >> lane_bits)
}

// The index of the Results of the contests below one.
fn Tournament.home_below(self, contest: Contest) -> Size {
  @level_starts[contest.level - 1] + contest.index
}

fn Tournament.final(self) -> Contest {
  Contest { level: @final_level, index: 0, now: @results[@results.size - 1].offsets[0] }
}

fn Tournament.below(self, contest: Contest, lane: Lane) -> Contest {
  now = contest.now +% @results[@home_below(contest)].offsets[lane]
  Contest { level: contest.level - 1, index: contest.index * width + lane, now }
}

fn Tournament.above(self, contest: Contest) -> Contest {
  now = contest.now -% @results[@home(contest)].offsets[contest.lane()]
  Contest { level: contest.level + 1, index: contest.index >> lane_bits, now }
}

// The contest at level 0 that has a position.
fn Tournament.contest_of(self, position: Position) -> Contest {
  var contest = @final()
  while contest.level > 0 { contest = @below(contest, contest.lane_of(position)) }
  contest
}

// Only the last contest of a level can be short of rivals.
fn Tournament.rival_count(self, contest: Contest) -> Int {
  min(width, ((@entries.size - 1) >> (lane_bits * contest.level)) + 1 - contest.index * width)
}

fn Tournament.rival(self, contest: Contest, side: Side, lane: Lane) -> Contender {
  if contest.level > 0 { return @winner(@below(contest, lane), side) }

  position = contest.start_of(lane)
  Entry { value, rate } = @entries[position].after(contest.now)
  Contender { position, value, rate }
}

// Whether a contest's rivals can be read as rows. The last block of entries may be too short.
inline fn Tournament.has_rows(self, contest: Contest) -> Bool {
  @is_narrow and (contest.level > 0 or contest.index < @entries.size >> lane_bits)
}

// The time on the clock of each contest below one.
inline fn Tournament.times_below(self, contest: Contest) -> [Time; width] {
  offsets = @results[@home_below(contest)].offsets
  var times = [Time(0); width]
  for lane in 0..width { times[lane] = contest.now +% offsets[lane] }
  times
}

inline fn Tournament.block(self, contest: Contest) -> Rivals {
  block = @entries.chunk(contest.index, width)
  var values = [0; width], rates = [0; width]
  for lane in 0..width {
    (values[lane], rates[lane]) = (block[lane].value, block[lane].rate)
  }

  for lane in 0..width {
    values[lane] = Entry { value: values[lane], rate: rates[lane] }.after(contest.now).value
  }

  Rivals { values, rates }
}

inline fn Tournament.winners_below(self, contest: Contest, side: Side) -> Rivals {
  times = @times_below(contest)
  below = @results[@home_below(contest)].standings[Int(side)]
  var values = [0; width], rates = [0; width]
  for lane in 0..width {
    rates[lane] = below.rates[lane]
    values[lane] = Entry { value: below.values[lane], rate: rates[lane] }.after(times[lane]).value
  }

  Rivals { values, rates }
}

inline fn Tournament.rivals(self, contest: Contest, side: Side) -> Rivals {
  if contest.level == 0 { @block(contest) } else { @winners_below(contest, side) }
}

// Returns the rival that has a key.
inline fn Tournament.rival_with(self, contest: Contest, side: Side, its_key: Int) -> Contender {
  lane = lane_of_key(its_key)
  value = value_of_key(side, its_key)
  if contest.level == 0 {
    position = contest.start_of(lane)
    Contender { position, value, rate: @entries[position].rate }
  } else {
    Contender { ..@results[@home_below(contest)].winner(lane, side), value }
  }
}

// The highest and the lowest value now, and the highest and the lowest rate.
inline fn Tournament.extremes(self) -> [Entry; 2] {
  final = @final()
  [
    Entry { value: @winner(final, :max).value, rate: @best_rate(final, :max) },
    Entry { value: @winner(final, :min).value, rate: @best_rate(final, :min) },
  ]
}

fn Tournament.winner(self, contest: Contest, side: Side) -> Contender {
  @results[@home(contest)].winner(contest.lane(), side).after(contest.now)
}

// The highest rate among a contest's entries for :max, and the lowest for :min.
fn Tournament.best_rate(self, contest: Contest, side: Side) -> Int {
  @results[@home(contest)].standings[Int(side)].best_rates[contest.lane()]
}

fn Tournament.best_rate_in_lane(self, contest: Contest, side: Side, lane: Lane) -> Int {
  if contest.level > 0 { return @best_rate(@below(contest, lane), side) }

  @entries[contest.start_of(lane)].rate
}

// The ticks that can pass before another rival takes a contest's lead.
fn Tournament.reign_left(self, contest: Contest, side: Side) -> u64 {
  @results[@home(contest)].standings[Int(side)].reign_ends[contest.lane()] -% contest.now
}

// The ticks that can pass before a contest, or any below it, has a new winner on either side.
fn Tournament.holds_for(self, contest: Contest) -> u64 {
  @results[@home(contest)].expiries[contest.lane()] -% contest.now
}

fn Tournament.sum(self, contest: Contest) -> Sum {
  @results[@home(contest)].sum(contest.lane(), contest.now)
}

fn Tournament.sum_in_lane(self, contest: Contest, lane: Lane) -> Sum {
  if contest.level > 0 { return @sum(@below(contest, lane)) }

  Entry { value, rate } = @entries[contest.start_of(lane)].after(contest.now)
  Sum { value, rate }
}
