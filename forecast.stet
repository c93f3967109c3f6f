// Finds out how long the overall leader will stay ahead.
//
// The root's `holds_for` isn't the answer, since the first contest to expire is usually between two
// entries that are far behind. So this opens subtrees in the order in which they could first beat
// the leader, until it comes to one that really does. It only opens contests that an advance to
// that time would redo.

import ./race { Contender, Side }
import ./tournament { Tree }

// A subtree that might come to beat the leader.
type Threat {
  tree: read Tree,
  lag: u64,
  // None of its entries beats the leader within this many ticks.
  safe_for: u64,
  // One of them is known to beat the leader on the very next tick.
  is_certain: Bool,
}

// The most ticks that can pass with the same leader, or none if it will never be beaten.
pub fn lead_lasts(tree: Tree, side: Side) -> u64? {
  leader = tree.standing(side).winner
  var threats = Heap<Threat>()
  if Threat.of(tree, 0, side, leader) is some(threat) { threats.push(threat, is_sooner) }

  while threats.pop(is_sooner) is some(soonest) {
    if soonest.is_certain { return soonest.safe_for }

    :contest(contest) = soonest.tree else panic("a single entry's threat is always certain")
    lag = soonest.lag + contest.pending
    if Threat.of(contest.left, lag, side, leader) is some(left) { threats.push(left, is_sooner) }
    if Threat.of(contest.right, lag, side, leader) is some(right) { threats.push(right, is_sooner) }
  }

  none
}

// Returns none if nothing in the tree gains on the leader.
fn Threat.of(tree: Tree, lag: u64, side: Side, leader: Contender) -> Threat? {
  standing = tree.standing(side).after(lag)

  // No entry in the tree does better than its winner would at the tree's best rate.
  at_best_rate =
    try side.lead_lasts(leader, Contender { ..standing.winner, rate: standing.best_rate })

  // Nor does any do better than the winner itself, until a contest expires.
  safe_for = max(at_best_rate, standing.holds_for)
  if side.lead_lasts(leader, standing.winner) is some(lasts) and lasts <= safe_for {
    Threat { tree, lag, safe_for: lasts, is_certain: true }
  } else {
    Threat { tree, lag, safe_for, is_certain: false }
  }
}

fn is_sooner(a: Threat, b: Threat) -> Bool { a.safe_for < b.safe_for }
