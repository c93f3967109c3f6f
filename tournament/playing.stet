// Plays one contest, and records its results.

part of tournament

// A fact about each side.
data Sides { max: Bool, min: Bool }

// Plays a contest and all those below it for the first time.
fn Tournament.play_from_scratch(edit self, contest: Contest) {
  if contest.level > 0 {
    // allow(deep-input): there are at most 12 levels.
    for lane in 0..@rival_count(contest) { @play_from_scratch(@below(contest, lane)) }
  }

  for side in Side.all {
    _ = @play(contest, side)
    @record_best_rate(contest, side)
  }

  @record_expiry(contest)
  @add_to_sum(contest, @sum_of_lanes(contest, 0, @rival_count(contest)))
}

// Records a contest's winner and when it will be overtaken. Returns whether the winner is new.
fn Tournament.play(edit self, contest: Contest, side: Side) -> Bool {
  winner = @best_of_lanes(contest, side, 0, @rival_count(contest))
  reign = @lead_over_rivals(contest, side, winner) else longest_wait

  lane = contest.lane()
  edit standings = @results[@home(contest)].standings[Int(side)]
  is_new = standings.positions[lane] != winner.position
  standings.positions[lane] = winner.position
  standings.values[lane] = winner.entry().before(contest.now).value
  standings.rates[lane] = winner.rate
  standings.reign_ends[lane] = contest.now +% reign
  is_new
}

// Plays a contest for the sides that need it, and returns those that have a new winner.
fn Tournament.play_again(edit self, contest: Contest, is_stale: Sides) -> Sides {
  is_new = Sides {
    max: is_stale.max and @play(contest, :max),
    min: is_stale.min and @play(contest, :min),
  }

  @record_expiry(contest)
  is_new
}

// The most ticks that can pass with none of a contest's rivals beating a leader, or none if they
// never will.
fn Tournament.lead_over_rivals(self, contest: Contest, side: Side, leader: Contender) -> u64? {
  var shortest: u64? = none
  for lane in 0..@rival_count(contest) {
    lasts = side.lead_lasts(leader, @rival(contest, side, lane)) else continue
    shortest = min(lasts, shortest else lasts)
  }

  shortest
}

fn Tournament.record_expiry(edit self, contest: Contest) {
  var holds_for = min(@reign_left(contest, :max), @reign_left(contest, :min))
  if contest.level > 0 {
    for lane in 0..@rival_count(contest) {
      holds_for = min(holds_for, @holds_for(@below(contest, lane)))
    }
  }

  @results[@home(contest)].expiries[contest.lane()] = contest.now +% holds_for
}

fn Tournament.record_best_rate(edit self, contest: Contest, side: Side) {
  var best = @winner(contest, side).rate
  for lane in 0..@rival_count(contest) {
    rate = @best_rate_in_lane(contest, side, lane)
    if side.is_better(rate, best) { best = rate }
  }

  @results[@home(contest)].standings[Int(side)].best_rates[contest.lane()] = best
}

fn Tournament.add_to_sum(edit self, contest: Contest, change: Sum) {
  @results[@home(contest)].add_to_sum(contest.lane(), contest.now, change)
}
