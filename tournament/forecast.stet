// Finds out how long the overall leader will stay ahead.
//
// The final's expiry isn't the answer, since the first contest to expire is usually between entries
// that are far behind. So this opens contests in the order in which they could first beat the
// leader, until none is left that could do so sooner than a rival that it has seen.

part of tournament

// This is longer than any lead that ends.
const endless: i128 = 1 << 64

// A contest none of whose entries beats the leader within some ticks.
data Threat { contest: Contest, safe_for: u64 }

fn is_sooner(a: Threat, b: Threat) -> Bool { a.safe_for < b.safe_for }

// The shortest lead over any rival that's been seen, and the contests that could hide a shorter
// one.
type Search { shortest: i128 = endless, threats: Heap<Threat> = Heap() }

// The most ticks that can pass with the same leader, or none if it will never be beaten.
pub fn Tournament.lead_lasts(self, side: Side) -> u64? {
  var search = Search {}
  @open(@final(), side, edit search)
  while search.threats.pop(is_sooner) is some(threat) and threat.safe_for < search.shortest {
    @open(threat.contest, side, edit search)
  }

  u64.of(search.shortest)
}

simd fn Tournament.open(self, contest: Contest, side: Side, edit search: Search) {
  simd512.enable()
  match side {
    :max => @open_for(contest, :max, edit search)
    :min => @open_for(contest, :min, edit search)
  }
}

// Races a contest's rivals against the leader, and queues the contests below that are threats.
inline fn Tournament.open_for(self, contest: Contest, side: Side, edit search: Search) {
  leader = @leader(side)
  search.shortest = min(search.shortest, @lead_over_rivals(contest, side, leader))
  if contest.level == 0 { return }

  var suspects = @suspects(contest, side, leader, search.shortest)
  while suspects != 0 {
    below = @below(contest, masks.first_set_bit(suspects))
    suspects = masks.clear_first_set_bit(suspects)
    if below.level == 0 {
      // It takes longer to queue a block than to look at it.
      search.shortest = min(search.shortest, @lead_over_rivals(below, side, leader))
    } else if @safe_for(below, side, leader) is some(safe_for) and safe_for < search.shortest {
      search.threats.push(Threat { contest: below, safe_for }, is_sooner)
    }
  }
}

// A leader's key among the rivals of a contest that it may not be in. If it comes before them all
// it wins ties as the first would, and if it comes after them all it loses ties to the last.
inline fn Contest.key_of(self, side: Side, leader: Contender) -> Int {
  lane = (leader.position >> (lane_bits * @level)) - @index * width
  key(side, leader.value, lane.clamp(0, width))
}

inline fn Tournament.lead_over_rivals(
  self,
  contest: Contest,
  side: Side,
  leader: Contender,
) -> i128 {
  if not @has_rows(contest) {
    return @plain_lead_over_rivals(contest, side, leader) else endless
  }

  rivals = @rivals(contest, side)
  count = @rival_count(contest)
  rows.lead_lasts(rivals.chase(side, count, contest.key_of(side, leader), leader.rate)) else endless
}

// Returns a bit for each contest below this one that's safe for fewer than some ticks.
inline fn Tournament.suspects(
  self,
  contest: Contest,
  side: Side,
  leader: Contender,
  ticks: i128,
) -> u64 {
  count = @rival_count(contest)
  if not @is_narrow {
    var found: u64 = 0
    for lane in 0..count {
      below = @below(contest, lane)
      if @holds_for(below) < ticks
          and @safe_for(below, side, leader) is some(safe_for)
          and safe_for < ticks {
        found |= u64(1) << lane
      }
    }

    return found
  }

  // A rival that gains at all gains at least 1 in a tick, so no lead that ends outlasts the spread
  // of the values. Looking no further than that keeps the products within 64 bits.
  horizon = u64(min(ticks, i128(@leader(:max).value) - @leader(:min).value + 1))
  below = @results[@home_below(contest)]
  times = @times_below(contest)
  fastest = Rivals { ..@winners_below(contest, side), rates: below.standings[Int(side)].best_rates }
  chase = fastest.chase(side, count, contest.key_of(side, leader), leader.rate)
  masks.bitmask_x32(lane => {
    (below.expiries[lane] -% times[lane] < horizon) & chase.ends_within(lane, horizon)
  })
}

// Returns some ticks within which none of a contest's entries beats the leader before its winner
// does, or none if they never will.
fn Tournament.safe_for(self, contest: Contest, side: Side, leader: Contender) -> u64? {
  // No entry does better than the winner would at the best rate.
  fastest = Contender { ..@winner(contest, side), rate: @best_rate(contest, side) }

  // Nor does any do better than the winner itself, until the contest expires.
  max(try side.lead_lasts(leader, fastest), @holds_for(contest))
}
