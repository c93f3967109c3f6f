// A tournament in which each contest is among 32 rivals.
//
// The rivals in a contest at level 0 are a block of entries, and at any other level they're the
// winners of 32 contests below. Each contest is played for both sides, and records when the first
// of its two winners will be overtaken.
//
// Every contest has its own clock, which is some offset ahead of the clock of the contest above it.
// So a whole contest is advanced by adding to its offset. What it records is in terms of its own
// clock: an entry is stored as it would have been at time 0. Clocks go round modulo 2^64, and so
// only the difference between two times has a meaning.

part tournament/advancing, tournament/forecast, tournament/playing, tournament/prefetching
part tournament/ranges, tournament/rivals, tournament/setting, tournament/soundness

import masks
import cpu/simd512

import ./entry { Entry, Ticks }
import ./race { Contender, Position, Side }
import ./results { Lane, Results, Sum, Time, lane_bits, longest_wait, width }
import ./rows { Challenge, Rivals, each_lane, is_between, key, lane_of_key, value_of_key }
import ./scale { Scale }

// The positions from start up to, but not including, end.
pub data Span { start: Size, end: Size }

// This is enough for the longest list.
const most_levels = 12

type Level = Int where 0 <= it < most_levels

// The methods that take no position are only for a tournament that isn't empty.
pub type Tournament {
  entries: List<Entry>,
  // The results of level 0 come first, and the last item has just those of the final.
  results: List<Results>,
  level_starts: [Size; most_levels],
  final_level: Level,
  // If this is false, no contest is played in vectors.
  is_narrow: Bool,
  // While it's narrow, this is the scale that showed it to be.
  scale: ProofOnly<Scale>,
  // The number of contests that advances have reached, modulo 2^64.
  pub readonly redone: u64 = 0,
}

// Names a contest, and gives the time on its clock.
data Contest {
  level: Level,
  // Its place among the contests of its level.
  index: Int,
  // The index of the Results that it shares with its neighbors.
  home: Int,
  now: Time,
}

// Its place among the rivals of the contest above.
fn Contest.lane(self) -> Lane { @index & (width - 1) }

// The position at which a lane's entries start. The lane may be one past the last.
inline fn Contest.start_of(self, lane: Int) -> Int {
  (@index * width + lane) << (lane_bits * @level)
}

// The lane whose entries include a position.
fn Contest.lane_of(self, position: Int) -> Lane { (position >> (lane_bits * @level)) & (width - 1) }

pub simd fn Tournament.of(take entries: List<Entry>) -> Tournament {
  scale = Scale.of(entries)
  var level_starts: [Size; most_levels] = [0; most_levels]
  var final_level = 0, contests = entries.size.ceil_div(width)
  while contests > 1 {
    contests = contests.ceil_div(width)
    level_starts[final_level + 1] = level_starts[final_level] + contests
    final_level += 1
  }

  results = List.filled(level_starts[final_level] + contests, Results {})
  is_narrow = scale.is_narrow(entries.size)
  var tournament = Tournament {
    entries,
    results,
    level_starts,
    final_level,
    is_narrow,
    scale: proof_only(scale),
  }

  if contests > 0 { tournament.play_from_scratch(tournament.final()) }
  tournament
}

pub fn Tournament.get(self, position: Position) -> Entry {
  @entries[position].after(@contest_of(position).now)
}

pub inline fn Tournament.leader(self, side: Side) -> Contender {
  Contender { ..@winner(@final(), side), position: @winning_position(@final_level + 1, 0, side) }
}

pub fn Tournament.total(self) -> i128 { @sum(@final()).value }

inline fn Tournament.final(self) -> Contest {
  home = @results.size - 1
  Contest { level: @final_level, index: 0, home, now: @results[home].offsets[0] }
}

// The index of the Results of the contests below one.
inline fn Tournament.home_below(self, contest: Contest) -> Int {
  @level_starts[contest.level - 1] + contest.index
}

inline fn Tournament.below(self, contest: Contest, lane: Lane) -> Contest {
  home = @home_below(contest)
  now = contest.now +% @results[home].offsets[lane]
  Contest { level: contest.level - 1, index: contest.index * width + lane, home, now }
}

inline fn Tournament.above(self, contest: Contest) -> Contest? {
  if contest.level == @final_level { return none }

  (level, index) = (contest.level + 1, contest.index >> lane_bits)
  now = contest.now -% @results[contest.home].offsets[contest.lane()]
  Contest { level, index, home: @level_starts[level] + (index >> lane_bits), now }
}

// The contest at level 0 that has a position.
inline fn Tournament.contest_of(self, position: Position) -> Contest {
  var contest = @final()
  while contest.level > 0 { contest = @below(contest, contest.lane_of(position)) }
  contest
}

// Inside a contest, a rival's lane stands for its position, since that settles ties in the same
// way.
inline fn Tournament.winner(self, contest: Contest, side: Side) -> Contender {
  results = @results[contest.home]
  Entry { value, rate } = results.winning_entry(contest.lane(), side, contest.now)
  Contender { position: results.lanes[contest.lane()].winners[Int(side)], value, rate }
}

// Follows the winners down to an entry, from one of the rivals that play at a level.
inline fn Tournament.winning_position(self, level: Int, rival: Int, side: Side) -> Position {
  var index = rival
  for below in reverse 0..level {
    lanes = @results[@level_starts[below] + (index >> lane_bits)].lanes[index & (width - 1)]
    index = index * width + lanes.winners[Int(side)]
  }

  index
}

// The highest rate among a contest's entries for :max, and the lowest for :min.
inline fn Tournament.best_rate(self, contest: Contest, side: Side) -> Int {
  @results[contest.home].best_rates[Int(side)][contest.lane()]
}

// The ticks that can pass before one of a contest's rivals overtakes a winner.
inline fn Tournament.reign_left(self, contest: Contest) -> u64 {
  @results[contest.home].reign_ends[contest.lane()] -% contest.now
}

// The ticks that can pass before a contest, or any below it, has a new winner.
inline fn Tournament.holds_for(self, contest: Contest) -> u64 {
  @results[contest.home].expiries[contest.lane()] -% contest.now
}

inline fn Tournament.sum(self, contest: Contest) -> Sum {
  @results[contest.home].sum(contest.lane(), contest.now)
}

// The highest and the lowest value now, and the highest and the lowest rate.
inline fn Tournament.extremes(self) -> [Entry; 2] {
  final = @final()
  [
    Entry { value: @winner(final, :max).value, rate: @best_rate(final, :max) },
    Entry { value: @winner(final, :min).value, rate: @best_rate(final, :min) },
  ]
}
