// Plays one contest, and records its results.

part of tournament

// A fact about each side.
data Sides { max: Bool, min: Bool }

// Plays a contest and all those below it for the first time.
simd fn Tournament.play_from_scratch(edit self, contest: Contest) {
  simd512.enable()
  if contest.level > 0 {
    // allow(deep-input): there are at most 12 levels.
    for lane in 0..@rival_count(contest) { @play_from_scratch(@below(contest, lane)) }
  }

  count = @rival_count(contest)
  _ = @play_again(contest, Sides { max: true, min: true })
  @record_best_rate(contest, :max)
  @record_best_rate(contest, :min)
  @add_to_sum(contest, Sum {
    value: @total_of_lanes(contest, 0, count),
    rate: @rate_of_lanes(contest, 0, count),
  })
}

// Records a contest's winner and when it will be overtaken. Returns whether the winner is new.
inline fn Tournament.play(edit self, contest: Contest, side: Side) -> Bool {
  (winner, reign) = if not @has_rows(contest) {
    @plain_outcome(contest, side)
  } else if contest.level == 0 {
    @outcome(contest, side, @block(contest), width)
  } else {
    @outcome(contest, side, @winners_below(contest, side), @rival_count(contest))
  }

  lane = contest.lane()
  edit standings = @results[@home(contest)].standings[Int(side)]
  is_new = standings.positions[lane] != winner.position
  standings.positions[lane] = winner.position
  standings.values[lane] = winner.entry().before(contest.now).value
  standings.rates[lane] = winner.rate
  standings.reign_ends[lane] = contest.now +% reign
  is_new
}

inline fn Tournament.outcome(
  self,
  contest: Contest,
  side: Side,
  rivals: Rivals,
  count: Int,
) -> (Contender, u64) {
  best_key = rows.highest(rivals.keys(side), 0, count)
  winner = @rival_with(contest, side, best_key)
  (winner, rows.lead_lasts(rivals.chase(side, count, best_key, winner.rate)) else longest_wait)
}

fn Tournament.plain_outcome(self, contest: Contest, side: Side) -> (Contender, u64) {
  hint.no_inline()
  winner = @plain_best_of_lanes(contest, side, 0, @rival_count(contest))
  (winner, @plain_lead_over_rivals(contest, side, winner) else longest_wait)
}

// Plays a contest for the sides that need it, and returns those that have a new winner.
inline fn Tournament.play_again(edit self, contest: Contest, is_stale: Sides) -> Sides {
  is_new = Sides {
    max: is_stale.max and @play(contest, :max),
    min: is_stale.min and @play(contest, :min),
  }

  @record_expiry(contest)
  is_new
}

// The most ticks that can pass with none of a contest's rivals beating a leader, or none if they
// never will.
fn Tournament.plain_lead_over_rivals(
  self,
  contest: Contest,
  side: Side,
  leader: Contender,
) -> u64? {
  var shortest: u64? = none
  for lane in 0..@rival_count(contest) {
    lasts = side.lead_lasts(leader, @rival(contest, side, lane)) else continue
    shortest = min(lasts, shortest else lasts)
  }

  shortest
}

inline fn Tournament.record_expiry(edit self, contest: Contest) {
  var holds_for = min(@reign_left(contest, :max), @reign_left(contest, :min))
  if contest.level > 0 {
    // A lane that isn't in use holds for the longest wait, as a contest that never expires does.
    times = @times_below(contest)
    expiries = @results[@home_below(contest)].expiries
    var soonest = longest_wait
    for lane in 0..width { soonest = min(soonest, expiries[lane] -% times[lane]) }
    holds_for = min(holds_for, soonest)
  }

  @results[@home(contest)].expiries[contest.lane()] = contest.now +% holds_for
}

inline fn Tournament.record_best_rate(edit self, contest: Contest, side: Side) {
  count = @rival_count(contest)
  best = if contest.level > 0 {
    rows.best(side, @results[@home_below(contest)].standings[Int(side)].best_rates, count)
  } else if count == width {
    rows.best(side, @block(contest).rates, width)
  } else {
    var so_far = @entries[contest.start_of(0)].rate
    for entry in @entries[contest.start_of(0)..] {
      if side.is_better(entry.rate, so_far) { so_far = entry.rate }
    }

    so_far
  }

  @results[@home(contest)].standings[Int(side)].best_rates[contest.lane()] = best
}

fn Tournament.add_to_sum(edit self, contest: Contest, change: Sum) {
  @results[@home(contest)].add_to_sum(contest.lane(), contest.now, change)
}
