// Shows that a contest's winner is the leader of all the entries below it, until it expires.

part of tournament

// The position of the entry that a contest's winner is.
spec fn Tournament.position_of(self, node: Node, side: Side) -> Int {
  opaque

  decreases max(node.level + 1, 0)
  claim if node.level < 0 { result == node.index }

  if node.level < 0 { return node.index }

  @position_of(node.child(@verdict(node).winner(side).position), side)
}

spec fn Tournament.all_played_below(self, top: Node) -> Bool {
  every node: Node {
    if @has(node) and node.is_below(top) { @is_played(node, 0) }
  }
}

proof fn is_decided(t: Tournament, node: Node, side: Side) {
  spec verdict = t.verdict(node)

  require t.has(node), t.all_played(node, 0)

  claim t.field(node).is_decided(verdict, side) and verdict.holds_for <= verdict.reign_left
  claim node.level == 0 or every lane in 0..t.lanes_of(node) {
    verdict.holds_for <= t.verdict(node.child(lane)).holds_for
  }

  prove t.is_played(node, 0)
}

proof fn winner_is_entry(t: Tournament, node: Node, side: Side) {
  spec winner = t.verdict(node).winner(side)
  spec position = t.position_of(node, side)

  require t.has(node), t.all_played(node, 0)
  decreases node.level

  claim node.start() <= position < t.end_of(node) and t.snapshot().at(position) == winner.entry()
  claim winner.position < t.lanes_of(node)

  is_decided(t, node, side)
  has_lanes(t, node)
  prove t.field(node).bears_out(t.verdict(node), side, winner.position)
  if node.level > 0 { winner_is_entry(t, node.child(winner.position), side) }
}

proof fn rival_is_entry(t: Tournament, node: Node, side: Side, lane: Int) {
  spec position = t.position_of(node.child(lane), side)

  require t.has(node), t.all_played_below(node), 0 <= lane < t.lanes_of(node)

  claim node.child(lane).spans(position) and node.start() <= position < t.end_of(node)
  claim t.field(node).rival(side, lane) == placed(t.snapshot().at(position), lane)

  has_lanes(t, node)
  if node.level > 0 { winner_is_entry(t, node.child(lane), side) }
}

proof fn winner_leads(t: Tournament, node: Node, side: Side, position: Int, ticks: Int) {
  require t.has(node), t.all_played(node, 0), 0 <= ticks <= t.verdict(node).holds_for
  require node.start() <= position < t.end_of(node)
  decreases node.level
  claim not t.snapshot().beats_after(side, position, t.position_of(node, side), ticks)

  (lane, winner) = (node.lane_over(position), t.verdict(node).winner(side))
  spanned_by_child(node, position)
  has_lanes(t, node)
  is_decided(t, node, side)
  rival_is_entry(t, node, side, lane)
  rival_is_entry(t, node, side, winner.position)
  prove t.field(node).bears_out(t.verdict(node), side, lane)
  stays_behind(side, t.field(node).rival(side, lane), winner, ticks, t.verdict(node).reign_left)
  if node.level > 0 { winner_leads(t, node.child(lane), side, position, ticks) }
}

// An entry stays behind its lane's rival until that rival's contest expires.
proof fn trails_its_rival(t: Tournament, node: Node, side: Side, position: Int, ticks: Int) {
  spec lane = node.lane_over(position)
  spec rival = t.position_of(node.child(lane), side)

  require t.has(node), t.all_played_below(node), node.start() <= position < t.end_of(node)

  claim 0 <= lane < t.lanes_of(node) and node.child(lane).spans(position)
  claim node.child(lane).spans(rival) and node.start() <= rival < t.end_of(node)
  claim t.field(node).rival(side, lane) == placed(t.snapshot().at(rival), lane)
  claim if node.level == 0 or 0 <= ticks <= t.verdict(node.child(lane)).holds_for {
    not t.snapshot().beats_after(side, position, rival, ticks)
  }

  spanned_by_child(node, position)
  rival_is_entry(t, node, side, lane)
  if node.level > 0 and 0 <= ticks <= t.verdict(node.child(lane)).holds_for {
    winner_leads(t, node.child(lane), side, position, ticks)
  }
}

proof fn best_rival_leads(
  t: Tournament,
  node: Node,
  side: Side,
  best: Contender,
  start: Int,
  end: Int,
) {
  spec leader = t.position_of(node.child(best.position), side)
  spec from = t.edge_of(node, start)
  spec to = t.edge_of(node, end)

  require t.has(node), t.all_played_below(node), 0 <= start, end <= t.lanes_of(node)
  require t.field(node).is_best(side, best, start, end)

  claim 0 <= from <= node.child(best.position).start() <= leader < to
  claim t.snapshot().is_leader(placed(best.entry(), leader), side, from, to)

  has_lanes(t, node)
  rival_is_entry(t, node, side, best.position)
  prove every position in from..to { not t.snapshot().beats_after(side, position, leader, 0) } by {
    trails_its_rival(t, node, side, position, 0)
    prove start <= node.lane_over(position) < end
  }
}

// Every rival is one of the entries, so it's as narrow as they are.
proof fn rivals_are_narrow(t: Tournament, node: Node) {
  require t.has(node), t.is_scaled(), t.all_played_below(node)
  claim t.suits_vectors(node)

  if t.is_narrow {
    prove every side: Side {
      every lane in 0..t.lanes_of(node) {
        t.scale.covers(t.field(node).rival(side, lane).value, t.field(node).rival(side, lane).rate)
      }
    } by {
      rival_is_entry(t, node, side, lane)
    }
  }
}

proof fn best_rate_is_best(t: Tournament, node: Node, side: Side, position: Int) {
  require t.is_sound(), t.has(node), node.start() <= position < t.end_of(node)
  decreases node.level
  claim not side.prefers(t.snapshot().at(position).rate, t.books(node).best_rate(side))

  lane = node.lane_over(position)
  spanned_by_child(node, position)
  has_lanes(t, node)
  prove not side.prefers(t.best_rate_in(node, side, lane), t.books(node).best_rate(side))
  if node.level > 0 { best_rate_is_best(t, node.child(lane), side, position) }
}
