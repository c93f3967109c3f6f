// Finds out how long the overall leader will stay ahead.
//
// The root's `holds_for` isn't the answer, since the first contest to expire is usually between two
// entries that are far behind. So this opens subtrees in the order in which they could first beat
// the leader, until it comes to one that really does. It only opens contests that an advance to
// that time would redo.

part proofs/forecast

import ./race { Contender, Side, lead_is_exact }
import ./summary { fits_throughout }
import ./tournament { Tree, best_rate_is_best, value_fits, winner_is_an_entry, winner_leads }

// A subtree that might come to beat the leader.
type Threat {
  tree: read Tree,
  lag: u64,
  // None of its entries beats the leader within this many ticks.
  safe_for: u64,
  // One of them is known to beat the leader on the very next tick.
  is_certain: Bool,
}

// The most ticks that can pass with the same leader, or none if it will never be beaten.
pub fn lead_lasts(tree: Tree, side: Side) -> u64? {
  claim every ticks: i128 {
    if ticks >= 0 {
      beats(tree, 0, side, tree.standing(side).winner, ticks)
        == (result is some(last) and ticks > last)
    }
  }

  leader = tree.standing(side).winner
  spec answer = shortest_lead(tree, 0, side, leader)
  prove every i in tree.span().start..tree.span().end { tree.trails_winner(side, i, 0) } by {
    winner_leads(tree, side, i, 0)
  }

  prove is_behind(tree, 0, side, leader)
  prove every ticks: i128 {
    if ticks >= 0 {
      beats(tree, 0, side, leader, ticks) == (answer < endless and ticks > answer)
    }
  } by {
    shortest_lead_is_exact(tree, 0, side, leader, ticks)
  }

  var threats = Heap<Threat>()
  if Threat.of(tree, 0, side, leader) is some(threat) { threats.push(threat, is_sooner) }

  while threats.pop(is_sooner) is some(soonest) {
    invariant is_heap(threats.items(), is_sooner)
    invariant every threat in threats.items() {
      threat.is_sound(side, leader) and threat.lead(side, leader) >= answer
    }

    invariant answer >= endless
      or any threat in threats.items() { threat.lead(side, leader) == answer }

    if soonest.is_certain { return soonest.safe_for }

    :contest(contest) = soonest.tree else panic("a single entry's threat is always certain")
    lag = soonest.lag + contest.pending
    proof halves_beat(soonest.tree, soonest.lag, side, leader, 0)
    if Threat.of(contest.left, lag, side, leader) is some(left) { threats.push(left, is_sooner) }
    if Threat.of(contest.right, lag, side, leader) is some(right) { threats.push(right, is_sooner) }
  }

  none
}

// Returns none if nothing in the tree gains on the leader.
fn Threat.of(tree: Tree, lag: u64, side: Side, leader: Contender) -> Threat? {
  proved require is_behind(tree, lag, side, leader)
  spec lead = shortest_lead(tree, lag, side, leader)
  claim if result is some(threat) {
    threat.is_sound(side, leader) and threat.lead(side, leader) == lead
  } else {
    lead == endless
  }

  proof fits_throughout(tree.summary(), lag)
  standing = tree.standing(side).after(lag)
  proof {
    shortest_lead_is_exact(tree, lag, side, leader, 0)
    shortest_lead_is_exact(tree, lag, side, leader, lead + 1)
    standing_bounds(tree, lag, side, leader, standing.winner, 0)
    standing_bounds(tree, lag, side, leader, standing.winner, lead + 1)
    lead_is_exact(side, leader, standing.winner, lead + 1)
    lead_is_exact(side, leader, Contender { ..standing.winner, rate: standing.best_rate }, lead + 1)
  }

  // No entry in the tree does better than its winner would at the tree's best rate.
  at_best_rate =
    try side.lead_lasts(leader, Contender { ..standing.winner, rate: standing.best_rate })

  // Nor does any do better than the winner itself, until a contest expires.
  safe_for = max(at_best_rate, standing.holds_for)
  if side.lead_lasts(leader, standing.winner) is some(lasts) and lasts <= safe_for {
    proof shortest_lead_is_exact(tree, lag, side, leader, lasts + 1)
    proof standing_bounds(tree, lag, side, leader, standing.winner, lasts + 1)
    Threat { tree, lag, safe_for: lasts, is_certain: true }
  } else {
    Threat { tree, lag, safe_for, is_certain: false }
  }
}

fn is_sooner(a: Threat, b: Threat) -> Bool { a.safe_for < b.safe_for }

// Whether any entry in a tree will be ahead of the leader after some ticks.
pub spec fn beats(tree: Tree, lag: Int, side: Side, leader: Contender, ticks: Int) -> Bool {
  any i in tree.span().start..tree.span().end {
    side.ranks_above(
      tree.value_after(i, lag + ticks),
      i,
      leader.value_after(ticks),
      leader.position,
    )
  }
}
