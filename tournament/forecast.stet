// Finds out how long the overall leader will stay ahead.
//
// The final's expiry isn't the answer, since the first contest to expire is usually between entries
// that are far behind. So this opens contests in the order in which they could first beat the
// leader, until none is left that could do so sooner than a rival that it has seen.

part of tournament

// This is longer than any lead that ends.
const endless: i128 = 1 << 64

// None of this contest's entries beats the leader within some ticks.
data Threat { contest: Contest, safe_for: i128 }

fn is_sooner(a: Threat, b: Threat) -> Bool { a.safe_for < b.safe_for }

// A search can be paused while the whole array advances, since that changes no entry's course. Its
// ticks, and the clocks of its threats, are all as of when it began.
pub type Search {
  side: Side,
  leader: Position,
  age: u64 = 0,
  // The shortest lead over any rival that's been seen.
  shortest: i128 = endless,
  // The contests that could hide a shorter one.
  threats: Heap<Threat> = Heap(),
  pub readonly contests_opened: Int = 0,
}

pub fn Search.begin(tournament: Tournament, side: Side) -> Search {
  var search = Search { side, leader: tournament.leader(side).position }
  search.open(tournament, tournament.final())
  search
}

pub fn Search.is_finished(self) -> Bool { (@threats.peek() else return true).safe_for >= @shortest }

// Goes on until it has finished, or has opened some more contests. It may open up to 32 too many.
pub fn Search.run(edit self, tournament: Tournament, contests: Int) {
  opened_before = @contests_opened
  while not @is_finished() and @contests_opened - opened_before < contests {
    threat = @threats.pop(is_sooner) else panic("a search with no threats has finished")
    @open(tournament, Contest { ..threat.contest, now: threat.contest.now +% @age })
  }
}

// Returns the most ticks that can pass from now with the same leader, or none if it will never be
// beaten.
pub fn Search.finish(take self, tournament: Tournament) -> u64? {
  var search = self
  search.run(tournament, Int.max_value())
  search.lead_lasts()
}

// The same, for a search that has already finished.
pub fn Search.lead_lasts(self) -> u64? { (try u64.of(@shortest)) - @age }

// Takes note that the whole array has advanced, and starts over if there's a new leader.
pub fn Search.grow_older(edit self, tournament: Tournament, ticks: u64) {
  if tournament.leader(@side).position == @leader and @age.checked_add(ticks) is some(age) {
    @age = age
  } else {
    self = Search.begin(tournament, @side)
  }
}

simd fn Search.open(edit self, tournament: Tournament, contest: Contest) {
  simd512.enable()
  match @side {
    :max => @open_for(:max, tournament, contest)
    :min => @open_for(:min, tournament, contest)
  }
}

// Races a contest's rivals against the leader, and queues the contests below that are threats.
inline fn Search.open_for(edit self, side: Side, tournament: Tournament, contest: Contest) {
  leader = tournament.leader_among(contest, side, @leader)
  @note_lead(tournament.lead_over_rivals(contest, side, leader))
  if contest.level == 0 { return }

  each_lane(tournament.suspects(contest, side, leader, @shortest - @age), lane => {
    below = tournament.below(contest, lane)
    if below.level == 0 {
      // It takes longer to queue a block than to look at it.
      @note_lead(
        tournament.lead_over_rivals(below, side, tournament.leader_among(below, side, @leader))
      )
    } else if tournament.safe_for(below, side, leader) is some(ticks) {
      back_then = Contest { ..below, now: below.now -% @age }
      @threats.push(Threat { contest: back_then, safe_for: i128(ticks) + @age }, is_sooner)
    }
  })
}

inline fn Search.note_lead(edit self, from_now: i128) {
  @shortest = min(@shortest, from_now + @age)
  @contests_opened += 1
}

// Returns the overall leader as a rival in a contest that it may not be in. If it comes before the
// contest's entries it wins ties as the first lane does, and if it comes after them it loses them
// all.
inline fn Tournament.leader_among(
  self,
  contest: Contest,
  side: Side,
  position: Position,
) -> Contender {
  lane = (position >> (lane_bits * contest.level)) - contest.index * width
  Contender { ..@winner(@final(), side), position: lane.clamp(0, width) }
}

// The most ticks that can pass with none of a contest's rivals beating the leader.
inline fn Tournament.lead_over_rivals(
  self,
  contest: Contest,
  side: Side,
  leader: Contender,
) -> i128 {
  challenge = if @has_rows(contest) {
    rivals = @rivals(contest, side)
    rows.first_challenge(
      rivals.chase(
        side,
        @rival_count(contest),
        key(side, leader.value, leader.position),
        leader.rate,
      )
    )
  } else {
    @plain_challenge(contest, side, leader, Challenge {})
  }

  // One more than the longest wait is endless.
  i128(challenge.lead_lasts) + Int(not challenge.is_coming)
}

// Returns a bit for each contest below this one that's safe for fewer than some ticks.
inline fn Tournament.suspects(
  self,
  contest: Contest,
  side: Side,
  leader: Contender,
  ticks: i128,
) -> u64 {
  count = @rival_count(contest)
  if not @is_narrow {
    var found: u64 = 0
    for lane in 0..count {
      below = @below(contest, lane)
      if @holds_for(below) < ticks
          and @safe_for(below, side, leader) is some(safe_for)
          and safe_for < ticks {
        found |= u64(1) << lane
      }
    }

    return found
  }

  // A rival that gains at all gains at least 1 in a tick, so no lead that ends outlasts the spread
  // of the values. Looking no further than that keeps the products within 64 bits.
  horizon = Int(min(ticks, i128(@winner(@final(), :max).value) - @winner(@final(), :min).value + 1))
  below = @results[@home_below(contest)]
  holds_for = below.holds_for(contest.now)
  fastest = Rivals { ..@winners_below(contest, side), rates: below.best_rates[Int(side)] }
  chase = fastest.chase(side, count, key(side, leader.value, leader.position), leader.rate)
  masks.bitmask_x32(lane => {
    (holds_for[lane] < u64(horizon)) & chase.ends_within(lane, horizon)
  })
}

// Returns some ticks within which none of a contest's entries beats the leader before its winner
// does, or none if they never will.
fn Tournament.safe_for(self, contest: Contest, side: Side, leader: Contender) -> u64? {
  // No entry does better than the winner would at the best rate.
  value = @winner(contest, side).value
  fastest = Contender { position: contest.lane(), value, rate: @best_rate(contest, side) }

  // Nor does any do better than the winner itself, until the contest expires.
  max(try side.lead_lasts(leader, fastest), @holds_for(contest))
}
