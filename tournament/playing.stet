// Plays one contest, and records its results.

part of tournament

// Plays a contest and all those below it for the first time.
simd fn Tournament.play_from_scratch(edit self, contest: Contest) {
  simd512.enable()
  count = @rival_count(contest)
  if contest.level > 0 {
    // allow(deep-input): there are at most 12 levels.
    for lane in 0..count { @play_from_scratch(@below(contest, lane)) }
  }

  _ = @play(contest)
  @record_expiry(contest)
  _ = @record_best_rates(contest)
  @add_to_sum(contest, Sum {
    value: @total_of_lanes(contest, 0, count),
    rate: @rate_of_lanes(contest, 0, count),
  })
}

// Records a contest's winners and when their reign ends. Returns whether either winner is new.
inline fn Tournament.play(edit self, contest: Contest) -> Bool {
  count = @rival_count(contest)
  if not @has_rows(contest) {
    @play_plainly(contest)
  } else if contest.level == 0 {
    block = @block(contest)
    @play_rows(contest, block, block, width)
  } else if count == width {
    // This copy has no lanes to leave out.
    @play_rows(contest, @winners_below(contest, :max), @winners_below(contest, :min), width)
  } else {
    @play_rows(contest, @winners_below(contest, :max), @winners_below(contest, :min), count)
  }
}

inline fn Tournament.play_rows(
  edit self,
  contest: Contest,
  highs: Rivals,
  lows: Rivals,
  count: Int,
) -> Bool {
  high_key = rows.highest(highs.keys(:max), 0, count)
  low_key = rows.highest(lows.keys(:min), 0, count)
  (highest, lowest) = (@rival_with(contest, :max, high_key), @rival_with(contest, :min, low_key))

  // The winners are recorded first, so that the processor can start on the contest above while it's
  // still working out the challenge.
  has_new_winner = @record_winners(contest, highest, lowest)
  high_chase = highs.chase(:max, count, high_key, highest.rate)
  low_chase = lows.chase(:min, count, low_key, lowest.rate)
  @record_challenge(contest, rows.first_challenge(high_chase.or_sooner(low_chase)))
  has_new_winner
}

fn Tournament.play_plainly(edit self, contest: Contest) -> Bool {
  hint.no_inline()
  highest = @plain_best(contest, :max, 0, @rival_count(contest))
  lowest = @plain_best(contest, :min, 0, @rival_count(contest))
  high_challenge = @plain_challenge(contest, :max, highest, Challenge {})
  @record_challenge(contest, @plain_challenge(contest, :min, lowest, high_challenge))
  @record_winners(contest, highest, lowest)
}

inline fn Tournament.record_winners(
  edit self,
  contest: Contest,
  highest: Contender,
  lowest: Contender,
) -> Bool {
  edit results = @results[contest.home]
  results.record_winner(contest.lane(), :max, contest.now, highest)
    | results.record_winner(contest.lane(), :min, contest.now, lowest)
}

inline fn Tournament.plain_best(
  self,
  contest: Contest,
  side: Side,
  start: Int,
  end: Int,
) -> Contender {
  var best_lane = start, best_value = side.worst()
  @each_rival(contest, side, start, end, (lane, rival) => {
    is_better = side.is_better(rival.value, best_value)
    best_lane = if is_better { lane } else { best_lane }
    best_value = if is_better { rival.value } else { best_value }
  })

  @rival(contest, side, best_lane)
}

// Returns the first challenge to a leader from a contest's rivals, unless a known one is sooner.
inline fn Tournament.plain_challenge(
  self,
  contest: Contest,
  side: Side,
  leader: Contender,
  known: Challenge,
) -> Challenge {
  leader_lane = contest.lane_for(leader.position)
  var first = known
  @each_rival(contest, side, 0, @rival_count(contest), (lane, rival) => {
    first = sooner_challenge(first, side, leader.entry(), rival, lane - leader_lane)
  })

  first
}

// The lane that settles a position's ties with a contest's rivals. If it comes before them all it
// wins as the first would, and if it comes after them all it's one past the last.
inline fn Contest.lane_for(self, position: Position) -> Int {
  ((position >> (lane_bits * @level)) - @index * width).clamp(0, width)
}

// Returns a known challenge, or one from a rival that's some lanes after the leader if it's sooner.
inline fn sooner_challenge(
  known: Challenge,
  side: Side,
  leader: Entry,
  rival: Entry,
  distance: Int,
) -> Challenge {
  gain = side.lead(rival.rate, leader.rate)

  // A rival in an earlier lane only has to draw level.
  slack = side.lead(leader.value, rival.value) - u64(distance < 0)

  // Most rivals are too slow, and multiplying shows that sooner than dividing does.
  is_sooner = (gain.mul_high(known.lead_lasts) > 0) | (gain *% known.lead_lasts > slack)
  if is_sooner | ((gain > 0) & (not known.is_coming)) {
    Challenge { lead_lasts: slack / gain, distance: distance & (width - 1), is_coming: true }
  } else {
    known
  }
}

// Takes in a new winner from below without playing a contest again, which is possible unless it
// leads, or its lane was the winner's or the challenger's. Returns whether it was.
inline fn Tournament.admit(edit self, contest: Contest, side: Side, below: Contest) -> Bool {
  (winner, rival) = (@winner(contest, side), @winner(below, side))
  distance = below.lane() - contest.lane_of(winner.position)
  challenger = Int(@results[contest.home].challengers[contest.lane()])
  if (distance == 0) | (distance & (width - 1) == challenger) | side.beats(rival, winner) {
    return false
  }

  known = Challenge { lead_lasts: @reign_left(contest), distance: challenger, is_coming: true }
  @record_challenge(contest, sooner_challenge(known, side, winner.entry(), rival.entry(), distance))
  true
}

inline fn Tournament.record_challenge(edit self, contest: Contest, challenge: Challenge) {
  edit results = @results[contest.home]
  results.details[contest.lane()].reign_end = contest.now +% challenge.lead_lasts
  results.challengers[contest.lane()] = u8(challenge.distance)
}

inline fn Tournament.record_expiry(edit self, contest: Contest) {
  var holds_for = longest_wait
  if contest.level > 0 {
    below = @results[@home_below(contest)].holds_for(contest.now)
    for lane in 0..width { holds_for = min(holds_for, below[lane]) }
  }

  holds_for = min(holds_for, @reign_left(contest))
  @results[contest.home].expiries[contest.lane()] = contest.now +% holds_for
}

// Returns whether either of them has changed.
inline fn Tournament.record_best_rates(edit self, contest: Contest) -> Bool {
  count = @rival_count(contest)
  var highest = Int.min_value(), lowest = Int.max_value()
  if contest.level > 0 {
    below = @results[@home_below(contest)].best_rates
    (highest, lowest) =
      (rows.best(:max, below[Int(Side.max)], count), rows.best(:min, below[Int(Side.min)], count))
  } else if count == width {
    rates = @block(contest).rates
    (highest, lowest) = (rows.best(:max, rates, width), rows.best(:min, rates, width))
  } else {
    for entry in @entries[contest.start_of(0)..] {
      (highest, lowest) = (max(highest, entry.rate), min(lowest, entry.rate))
    }
  }

  edit best_rates = @results[contest.home].best_rates
  (replace(edit best_rates[Int(Side.max)][contest.lane()], highest) != highest)
    | (replace(edit best_rates[Int(Side.min)][contest.lane()], lowest) != lowest)
}

inline fn Tournament.add_to_sum(edit self, contest: Contest, change: Sum) {
  @results[contest.home].add_to_sum(contest.lane(), contest.now, change)
}
