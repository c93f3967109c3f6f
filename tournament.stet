// A tournament in which each contest is among 32 rivals.
//
// The rivals in a contest at level 0 are a block of entries, and at any other level they're the
// winners of 32 contests below. Each contest is played for both sides, and records when the first
// of its two winners will be overtaken.
//
// Every contest has its own clock, which is some offset ahead of the clock of the contest above it.
// So a whole contest is advanced by adding to its offset. What it records is in terms of its own
// clock: an entry is stored as it would have been at time 0. Clocks go round modulo 2^64, and so
// only the difference between two times has a meaning.

part tournament/advancing, tournament/forecast, tournament/playing, tournament/prefetching
part tournament/ranges, tournament/rivals, tournament/setting, tournament/soundness
part tournament/views
part proofs/advancing, proofs/catching_up, proofs/clocks, proofs/frames, proofs/layout
part proofs/searching, proofs/setting, proofs/threats, proofs/totals, proofs/winners

import cpu/simd512

import ./entry { Entry, Ticks, fits, fits_within_headroom, ticks_add_up }
import ./model/field {
  Field, chase_is_of_field, first_challenge_settles, other_lanes_stay_settled,
  settled_until_reign_ends, shorter_reign_is_borne_out,
}
import ./model/lead { Lead, endless, lead_grows_older, lead_over_is_exact, new_lead_is_held }
import ./model/node {
  Node, children_tile, compare_with_edge, edge, edge_is_shift, index_is_shift, index_over,
  nodes_nest, spanned_by, spanned_by_child,
}
import ./race { Contender, Position, Side, lead_is_exact, placed, stays_behind }
import ./results {
  Books, Lane, Verdict, Results, Sum, Time, is_small, lane_bits, longest_wait, records_move, width,
}
import ./rows { Challenge, LaneSet, Rivals, Row, is_between, key, lane_of_key, value_of_key }
import ./scale { Scale }
import ./model/snapshot {
  Snapshot, narrow_totals_fit, rates_stay, totals_advance, totals_are_bounded, totals_differ_at,
  totals_grow, totals_move, totals_split,
}

// The positions from start up to, but not including, end.
pub data Span { start: Size, end: Size }

// This is enough for the longest list.
const most_levels = 12

type Level = Int where 0 <= it < most_levels

// The methods that take no position are only for a tournament that isn't empty.
pub type Tournament {
  entries: List<Entry>,
  // The results of level 0 come first, and the last item has just those of the final.
  results: List<Results>,
  level_starts: [Size; most_levels],
  final_level: Level,
  // If this is false, no contest is played in vectors.
  is_narrow: Bool,
  // While it's narrow, this is the scale that showed it to be.
  scale: ProofOnly<Scale>,
  // The number of contests that advances have reached, modulo 2^64.
  pub readonly redone: u64 = 0,
}
  claim is_laid_out(@entries.size, @results.size, @level_starts, @final_level)

// Names a contest, and gives the time on its clock.
data Contest {
  level: Level,
  // Its place among the contests of its level.
  index: Int,
  // The index of the Results that it shares with its neighbors.
  home: Int,
  now: Time,
}

// Its place among the rivals of the contest above.
fn Contest.lane(self) -> Lane { @index & (width - 1) }

// The position at which a lane's entries start. The lane may be one past the last.
inline fn Contest.start_of(self, lane: Int) -> Int {
  proved require 0 <= lane <= width, @index >= 0, @node().start() < 1 << 56
  claim result == @node().child(lane).start() and result < 1 << 61

  proof edge_is_shift(@level - 1, @index * width + lane)
  (@index * width + lane) << (lane_bits * @level)
}

// The lane whose entries include a position.
fn Contest.lane_of(self, position: Int) -> Lane {
  proved require 0 <= position < 1 << 56, @node().spans(position)
  claim result == @node().lane_over(position) and @node().child(result).spans(position)

  proof index_is_shift(position, @level - 1)
  proof spanned_by_child(@node(), position)
  (position >> (lane_bits * @level)) & (width - 1)
}

pub simd fn Tournament.of(take entries: List<Entry>) -> Tournament {
  claim result.is_sound() and result.size() == entries.size
  claim every position in 0..entries.size { result.snapshot().at(position) == entries[position] }

  scale = Scale.of(entries)
  var level_starts: [Size; most_levels] = [0; most_levels]
  var final_level = 0, contests = entries.size.ceil_div(width)
  while contests > 1 {
    invariant 0 <= final_level < most_levels and level_starts[0] == 0
    invariant contests
      == if entries.size == 0 { 0 } else { index_over(entries.size - 1, final_level) + 1 }
    invariant final_level == 0
      or entries.size > 0 and index_over(entries.size - 1, final_level - 1) > 0

    contests = contests.ceil_div(width)
    level_starts[final_level + 1] = level_starts[final_level] + contests
    final_level += 1
  }

  results = List.filled(level_starts[final_level] + contests, Results {})
  is_narrow = scale.is_narrow(entries.size)
  var tournament = Tournament {
    entries,
    results,
    level_starts,
    final_level,
    is_narrow,
    scale: proof_only(scale),
  }

  proof is_blank(tournament)
  if contests > 0 {
    proof root_spans_all(tournament)
    tournament.play_from_scratch(tournament.final())
  }

  tournament
}

pub fn Tournament.get(self, position: Position) -> Entry {
  proved require position < @size()
  claim result == @snapshot().at(position)

  @entries[position].after(@contest_of(position).now)
}

pub inline fn Tournament.leader(self, side: Side) -> Contender {
  proved require @size() > 0, @is_sound()
  claim @snapshot().is_leader(result, side, 0, @size())
  claim result.entry() == @verdict(@root()).winner(side).entry()

  proof {
    root_spans_all(self)
    winner_is_entry(self, @root(), side)
    prove every position in 0..@size() {
      not @snapshot().beats_after(side, position, @position_of(@root(), side), 0)
    } by {
      winner_leads(self, @root(), side, position, 0)
    }
  }

  Contender { ..@winner(@final(), side), position: @winning_position(@final_level + 1, 0, side) }
}

pub fn Tournament.total(self) -> i128 {
  proved require @size() > 0, @is_sound()
  claim result == @snapshot().total(0, @size())

  @sum(@final()).value
}

inline fn Tournament.final(self) -> Contest {
  proved require @size() > 0
  claim @is_at(result) and result.node() == @root()

  home = @results.size - 1
  Contest { level: @final_level, index: 0, home, now: @results[home].offsets[0] }
}

// The index of the Results of the contests below one.
inline fn Tournament.home_below(self, contest: Contest) -> Int {
  proved require @has(contest.node()), contest.level > 0
  claim result == @level_starts[contest.level - 1] + contest.index and 0 <= result < @results.size

  proof has_lanes(self, contest.node())
  @level_starts[contest.level - 1] + contest.index
}

inline fn Tournament.below(self, contest: Contest, lane: Lane) -> Contest {
  proved require @is_at(contest), contest.level > 0, lane < @lanes_of(contest.node())
  claim @is_at(result) and result.node() == contest.node().child(lane)

  home = @home_below(contest)
  now = contest.now +% @results[home].offsets[lane]
  Contest { level: contest.level - 1, index: contest.index * width + lane, home, now }
}

inline fn Tournament.above(self, contest: Contest) -> Contest? {
  proved require @is_at(contest)
  claim if result is some(above) {
    @is_at(above) and above.node() == contest.node().parent()
  } else {
    contest.node() == @root()
  }

  if contest.level == @final_level { return none }

  proof is_placed(self, contest.node().parent())
  (level, index) = (contest.level + 1, contest.index >> lane_bits)
  now = contest.now -% @results[contest.home].offsets[contest.lane()]
  Contest { level, index, home: @level_starts[level] + (index >> lane_bits), now }
}

// The contest at level 0 that has a position.
inline fn Tournament.contest_of(self, position: Position) -> Contest {
  proved require position < @size()
  claim @is_at(result) and result.node() == Node.of_entry(position).parent()

  proof root_spans_all(self)
  var contest = @final()
  while contest.level > 0 {
    decreases contest.level

    proof has_lanes(self, contest.node())
    contest = @below(contest, contest.lane_of(position))
  }

  contest
}

// Inside a contest, a rival's lane stands for its position, since that settles ties in the same
// way.
inline fn Tournament.winner(self, contest: Contest, side: Side) -> Contender {
  proved require @is_at(contest)
  claim result == @verdict(contest.node()).winner(side)

  results = @results[contest.home]
  Entry { value, rate } = results.winning_entry(contest.lane(), side, contest.now)
  Contender { position: results.lanes[contest.lane()].winners[Int(side)], value, rate }
}

// Follows the winners down to an entry, from one of the rivals that play at a level.
inline fn Tournament.winning_position(self, level: Int, rival: Int, side: Side) -> Position {
  proved require @is_sound(), 0 <= level <= @final_level + 1
  proved require rival >= 0, edge(level - 1, rival) < @size()
  claim result == @position_of(Node { level: level - 1, index: rival }, side)

  var index = rival
  for below in reverse 0..level {
    invariant index >= 0 and edge(below - 1, index) < @size()
    invariant @position_of(Node { level: below - 1, index }, side)
      == @position_of(Node { level: level - 1, index: rival }, side)

    spec node = Node { level: below, index }
    proof {
      has_lanes(self, node)
      is_decided(self, node, side)
    }

    lanes = @results[@level_starts[below] + (index >> lane_bits)].lanes[index & (width - 1)]
    index = index * width + lanes.winners[Int(side)]
  }

  index
}

// The highest rate among a contest's entries for :max, and the lowest for :min.
inline fn Tournament.best_rate(self, contest: Contest, side: Side) -> Int {
  proved require @is_at(contest)
  claim result == @books(contest.node()).best_rate(side)

  @results[contest.home].best_rates[Int(side)][contest.lane()]
}

// The ticks that can pass before one of a contest's rivals overtakes a winner.
inline fn Tournament.reign_left(self, contest: Contest) -> u64 {
  proved require @is_at(contest)
  claim result == @verdict(contest.node()).reign_left

  @results[contest.home].reign_ends[contest.lane()] -% contest.now
}

// The ticks that can pass before a contest, or any below it, has a new winner.
inline fn Tournament.holds_for(self, contest: Contest) -> u64 {
  proved require @is_at(contest)
  claim result == @verdict(contest.node()).holds_for

  @results[contest.home].expiries[contest.lane()] -% contest.now
}

inline fn Tournament.sum(self, contest: Contest) -> Sum {
  proved require @is_at(contest), @is_totaled(contest.node())
  claim result.value == @books(contest.node()).total

  proof books_are_small(self, contest.node())
  @results[contest.home].sum(contest.lane(), contest.now)
}

// The highest and the lowest value now, and the highest and the lowest rate.
inline fn Tournament.extremes(self) -> [Entry; 2] {
  proved require @size() > 0, @is_sound()
  claim every position in 0..@size() {
    entry = @snapshot().at(position)
    result[1].value <= entry.value <= result[0].value
      and result[1].rate <= entry.rate <= result[0].rate
  } by {
    winner_leads(self, @root(), :max, position, 0)
    winner_leads(self, @root(), :min, position, 0)
    best_rate_is_best(self, @root(), :max, position)
    best_rate_is_best(self, @root(), :min, position)
  }

  claim if @is_narrow { result[0].value - result[1].value < 2 * @scale.value_limit() }

  proof {
    root_spans_all(self)
    winner_is_entry(self, @root(), :max)
    winner_is_entry(self, @root(), :min)
  }

  final = @final()
  [
    Entry { value: @winner(final, :max).value, rate: @best_rate(final, :max) },
    Entry { value: @winner(final, :min).value, rate: @best_rate(final, :min) },
  ]
}
