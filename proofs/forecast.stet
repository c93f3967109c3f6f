// Why the search in forecast.stet finds the first tick at which the leader is beaten.

part of forecast

// This is longer than any lead that ends.
const endless: i128 = 1 << 64

// How long the leader stays ahead of one rival, which is `lag` ticks out of date.
spec fn lead_over(rival: Contender, lag: Int, side: Side, leader: Contender) -> Int {
  sign = if side == :max { 1 } else { -1 }
  gain = sign * (rival.rate - leader.rate)
  slack = sign * (leader.value - rival.value_after(lag)) - Int(rival.position < leader.position)
  if gain > 0 { slack / gain } else { endless }
}

proof fn lead_over_is_exact(
  rival: Contender,
  lag: Int,
  side: Side,
  leader: Contender,
  now: Contender,
  ticks: Int,
) {
  require now.continues(rival, lag), not side.beats_after(now, leader, 0), ticks >= 0

  spec lead = lead_over(rival, lag, side, leader)
  claim 0 <= lead <= endless
  claim side.beats_after(now, leader, ticks) == (lead < endless and ticks > lead)

  lead_is_exact(side, leader, now, ticks)
}

// How long the leader stays ahead of a tree's entries, found by asking each of them.
spec fn shortest_lead(tree: Tree, lag: Int, side: Side, leader: Contender) -> Int {
  match tree {
    :leaf(rival) => lead_over(rival, lag, side, leader)
    :contest(contest) => min(
      shortest_lead(contest.left, lag + contest.pending, side, leader),
      shortest_lead(contest.right, lag + contest.pending, side, leader),
    )
  }
}

// The tree's summary is good for its lag, and none of its entries is ahead of the leader now.
spec fn is_behind(tree: Tree, lag: Int, side: Side, leader: Contender) -> Bool {
  0 <= lag <= tree.summary().holds_for() and not beats(tree, lag, side, leader, 0)
}

spec fn Threat.lead(self, side: Side, leader: Contender) -> Int {
  shortest_lead(@tree, @lag, side, leader)
}

// Whether a threat's fields are as their comments say.
spec fn Threat.is_sound(self, side: Side, leader: Contender) -> Bool {
  is_behind(@tree, @lag, side, leader)
    and @safe_for <= @lead(side, leader)
    and if @is_certain { @safe_for == @lead(side, leader) } else { @tree is :contest(_) }
}

spec fn all_sound(threats: [Threat], side: Side, leader: Contender) -> Bool {
  every threat in threats { threat.is_sound(side, leader) }
}

spec fn shortest_of(threats: [Threat], side: Side, leader: Contender) -> Int {
  claim result <= endless and every threat in threats { result <= threat.lead(side, leader) }
  claim result == endless or any threat in threats { result == threat.lead(side, leader) }

  last = threats.last() else return endless
  min(shortest_of(threats[..threats.size - 1], side, leader), last.lead(side, leader))
}

spec fn node_count(tree: Tree) -> Int {
  claim result >= 1

  2 * (tree.span().end - tree.span().start) - 1
}

spec fn nodes_in(threats: [Threat]) -> Int {
  claim result >= 0

  threats.sum(threat => node_count(threat.tree))
}

// How a queue compares with one that lacks one of its threats.
proof fn one_more(all: [Threat], rest: [Threat], one: Threat, side: Side, leader: Contender) {
  require is_permutation(all, rest + [one]) or is_permutation(rest + [one], all)
  claim all_sound(all, side, leader)
    == (all_sound(rest, side, leader) and one.is_sound(side, leader))
  claim shortest_of(all, side, leader)
    == min(shortest_of(rest, side, leader), one.lead(side, leader))
  claim nodes_in(all) == nodes_in(rest) + node_count(one.tree)
}

// The overall winner leads now, and is first beaten on the tick after its shortest lead.
proof fn winner_starts_ahead(tree: Tree, side: Side) {
  spec leader = tree.standing(side).winner
  spec lead = shortest_lead(tree, 0, side, leader)
  claim is_behind(tree, 0, side, leader) and lead <= endless
  claim every ticks: i128 {
    if ticks >= 0 {
      beats(tree, 0, side, leader, ticks) == (lead < endless and ticks > lead)
    }
  }

  prove every i in tree.span().start..tree.span().end { tree.trails_winner(side, i, 0) } by {
    winner_leads(tree, side, i, 0)
  }

  shortest_lead_is_exact(tree, 0, side, leader, 0)
  prove every ticks: i128 {
    if ticks >= 0 {
      beats(tree, 0, side, leader, ticks) == (lead < endless and ticks > lead)
    }
  } by {
    shortest_lead_is_exact(tree, 0, side, leader, ticks)
  }
}

// A tree beats the leader exactly when one of its halves does.
proof fn halves_beat(tree: Tree, lag: Int, side: Side, leader: Contender, ticks: Int) {
  claim if tree is :contest(contest) {
    below = lag + contest.pending
    beats(tree, lag, side, leader, ticks)
      == (beats(contest.left, below, side, leader, ticks)
        or beats(contest.right, below, side, leader, ticks))
  }

  if tree is :contest(contest) {
    below = lag + contest.pending
    prove every i in contest.left.span().start..contest.left.span().end {
      tree.value_after(i, lag + ticks) == contest.left.value_after(i, below + ticks)
    }

    prove every i in contest.right.span().start..contest.right.span().end {
      tree.value_after(i, lag + ticks) == contest.right.value_after(i, below + ticks)
    }
  }
}

proof fn shortest_lead_is_exact(tree: Tree, lag: Int, side: Side, leader: Contender, ticks: Int) {
  require is_behind(tree, lag, side, leader), ticks >= 0

  spec lead = shortest_lead(tree, lag, side, leader)
  claim 0 <= lead <= endless
  claim beats(tree, lag, side, leader, ticks) == (lead < endless and ticks > lead)

  match tree {
    :leaf(rival) => {
      now = Contender { ..rival, value: rival.value_after(lag) }
      lead_over_is_exact(rival, lag, side, leader, now, ticks)
    }
    :contest(contest) => {
      halves_beat(tree, lag, side, leader, 0)
      shortest_lead_is_exact(contest.left, lag + contest.pending, side, leader, ticks)
      shortest_lead_is_exact(contest.right, lag + contest.pending, side, leader, ticks)
    }
  }
}

// What a tree's standing says about whether the tree beats the leader at some tick.
proof fn standing_bounds(
  tree: Tree,
  lag: Int,
  side: Side,
  leader: Contender,
  winner: Contender,
  ticks: Int,
) {
  require 0 <= lag <= tree.summary().holds_for(), ticks >= 0
  require winner.continues(tree.standing(side).winner, lag)

  spec standing = tree.standing(side)
  spec is_beaten = beats(tree, lag, side, leader, ticks)
  claim if side.beats_after(winner, leader, ticks) { is_beaten }
  claim if is_beaten and lag + ticks <= standing.holds_for {
    side.beats_after(winner, leader, ticks)
  }

  claim if is_beaten {
    side.beats_after(Contender { ..winner, rate: standing.best_rate }, leader, ticks)
  }

  winner_is_an_entry(tree, side)
  prove every i in tree.span().start..tree.span().end {
    if lag + ticks <= standing.holds_for { tree.trails_winner(side, i, lag + ticks) }
  }

  prove every i in tree.span().start..tree.span().end {
    not side.ranks_above(
      tree.value_after(i, lag + ticks),
      i,
      winner.value + standing.best_rate * ticks,
      winner.position,
    )
  } by {
    winner_leads(tree, side, i, lag)
    best_rate_is_best(tree, side, i)
  }
}
