// Finds out how long the overall leader will stay ahead.
//
// The root's `holds_for` isn't the answer, since the first contest to expire is usually between two
// entries that are far behind. So this opens subtrees in the order in which they could first beat
// the leader, until it comes to one that really does. It only opens contests that an advance to
// that time would redo.

part proofs/forecast

import ./race { Contender, Side, lead_is_exact }
import ./summary { fits_throughout }
import ./tournament { Tree, best_rate_is_best, value_fits, winner_is_an_entry, winner_leads }

// A subtree that might come to beat the leader.
type Threat {
  tree: read Tree,
  lag: u64,
  // None of its entries beats the leader within this many ticks.
  safe_for: u64,
  // One of them is known to beat the leader on the very next tick.
  is_certain: Bool,
}

// The most ticks that can pass with the same leader, or none if it will never be beaten.
pub fn lead_lasts(tree: Tree, side: Side) -> u64? {
  claim terminates
  claim every ticks: i128 {
    if ticks >= 0 {
      beats(tree, 0, side, tree.standing(side).winner, ticks)
        == (result is some(last) and ticks > last)
    }
  }

  leader = tree.standing(side).winner
  spec answer = shortest_lead(tree, 0, side, leader)
  proof winner_starts_ahead(tree, side)

  var threats = Heap<Threat>()
  add_threat(edit threats, tree, 0, side, leader)
  loop {
    decreases nodes_in(threats.items())
    invariant is_heap(threats.items(), is_sooner) and all_sound(threats.items(), side, leader)
    invariant shortest_of(threats.items(), side, leader) == answer

    spec queue = threats.items()
    soonest = try threats.pop(is_sooner)
    proof one_more(queue, threats.items(), soonest, side, leader)
    if soonest.is_certain { return soonest.safe_for }

    :contest(contest) = soonest.tree else panic("a single entry's threat is always certain")
    lag = soonest.lag + contest.pending
    proof halves_beat(soonest.tree, soonest.lag, side, leader, 0)
    prove node_count(contest.left) + node_count(contest.right) < node_count(soonest.tree)
    add_threat(edit threats, contest.left, lag, side, leader)
    add_threat(edit threats, contest.right, lag, side, leader)
  }
}

fn add_threat(edit threats: Heap<Threat>, tree: Tree, lag: u64, side: Side, leader: Contender) {
  from tree
  proved require is_behind(tree, lag, side, leader)
  proved require is_heap(threats.items(), is_sooner) and all_sound(threats.items(), side, leader)
  claim is_heap(threats.items(), is_sooner) and all_sound(threats.items(), side, leader)
  claim shortest_of(threats.items(), side, leader)
    == min(shortest_of((old threats).items(), side, leader), shortest_lead(tree, lag, side, leader))
  claim nodes_in(threats.items()) <= nodes_in((old threats).items()) + node_count(tree)

  threat = Threat.of(tree, lag, side, leader) else return
  threats.push(threat, is_sooner)
  proof one_more(threats.items(), (old threats).items(), threat, side, leader)
}

// Returns none if nothing in the tree gains on the leader.
fn Threat.of(tree: Tree, lag: u64, side: Side, leader: Contender) -> Threat? {
  proved require is_behind(tree, lag, side, leader)
  spec lead = shortest_lead(tree, lag, side, leader)
  claim if result is some(threat) {
    threat.is_sound(side, leader)
      and threat.lead(side, leader) == lead
      and threat.tree.span() == tree.span()
  } else {
    lead == endless
  }

  proof fits_throughout(tree.summary(), lag)
  standing = tree.standing(side).after(lag)
  proof {
    shortest_lead_is_exact(tree, lag, side, leader, 0)
    shortest_lead_is_exact(tree, lag, side, leader, lead + 1)
    standing_bounds(tree, lag, side, leader, standing.winner, 0)
    standing_bounds(tree, lag, side, leader, standing.winner, lead + 1)
    lead_is_exact(side, leader, standing.winner, lead + 1)
    lead_is_exact(side, leader, Contender { ..standing.winner, rate: standing.best_rate }, lead + 1)
  }

  // No entry in the tree does better than its winner would at the tree's best rate.
  at_best_rate =
    try side.lead_lasts(leader, Contender { ..standing.winner, rate: standing.best_rate })

  // Nor does any do better than the winner itself, until a contest expires.
  safe_for = max(at_best_rate, standing.holds_for)
  if side.lead_lasts(leader, standing.winner) is some(lasts) and lasts <= safe_for {
    proof shortest_lead_is_exact(tree, lag, side, leader, lasts + 1)
    proof standing_bounds(tree, lag, side, leader, standing.winner, lasts + 1)
    Threat { tree, lag, safe_for: lasts, is_certain: true }
  } else {
    Threat { tree, lag, safe_for, is_certain: false }
  }
}

fn is_sooner(a: Threat, b: Threat) -> Bool { a.safe_for < b.safe_for }

// Whether any entry in a tree will be ahead of the leader after some ticks.
pub spec fn beats(tree: Tree, lag: Int, side: Side, leader: Contender, ticks: Int) -> Bool {
  any i in tree.span().start..tree.span().end {
    side.ranks_above(
      tree.value_after(i, lag + ticks),
      i,
      leader.value_after(ticks),
      leader.position,
    )
  }
}
