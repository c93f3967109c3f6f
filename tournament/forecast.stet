// Finds out how long the overall leader will stay ahead.
//
// The final's expiry isn't the answer, since the first contest to expire is usually between entries
// that are far behind. So this opens contests in the order in which they could first beat the
// leader, until none is left that could do so sooner than a rival that it has seen.

part of tournament

// This is longer than any lead that ends.
const endless: i128 = 1 << 64

// A contest none of whose entries beats the leader within some ticks.
data Threat { contest: Contest, safe_for: u64 }

fn is_sooner(a: Threat, b: Threat) -> Bool { a.safe_for < b.safe_for }

// The most ticks that can pass with the same leader, or none if it will never be beaten.
pub fn Tournament.lead_lasts(self, side: Side) -> u64? {
  leader = @leader(side)
  var shortest = endless, threats = Heap<Threat>()
  threats.push(Threat { contest: @final(), safe_for: 0 }, is_sooner)
  while threats.pop(is_sooner) is some(threat) and threat.safe_for < shortest {
    contest = threat.contest
    if @plain_lead_over_rivals(contest, side, leader) is some(lasts) {
      shortest = min(shortest, lasts)
    }

    if contest.level == 0 { continue }

    for lane in 0..@rival_count(contest) {
      below = @below(contest, lane)
      if @safe_for(below, side, leader) is some(safe_for) and safe_for < shortest {
        threats.push(Threat { contest: below, safe_for }, is_sooner)
      }
    }
  }

  u64.of(shortest)
}

// Returns some ticks within which none of a contest's entries beats the leader before its winner
// does, or none if they never will.
fn Tournament.safe_for(self, contest: Contest, side: Side, leader: Contender) -> u64? {
  // No entry does better than the winner would at the best rate.
  fastest = Contender { ..@winner(contest, side), rate: @best_rate(contest, side) }

  // Nor does any do better than the winner itself, until the contest expires.
  max(try side.lead_lasts(leader, fastest), @holds_for(contest))
}
