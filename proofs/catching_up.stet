// Shows how the verdicts are put right, one lane at a time, after their clocks have moved on.

part of tournament

// Nothing has changed but the verdicts of one contest and those below it.
spec fn Tournament.only_caught_up(self, before: Tournament, top: Node) -> Bool {
  @has_stood_still(before) and @has_books_of(before) and every node: Node {
    if @has(node) and not node.is_within(top) { @verdict(node) == before.verdict(node) }
  }
}

// The contests in some lanes have yet to catch up with some ticks, and the others needn't.
spec fn Tournament.lags_in(self, top: Node, late: LaneSet, ticks: u64) -> Bool {
  (every lane: Int {
    if late.has(lane) { 0 <= lane < @lanes_of(top) }
  })
    and every lane in 0..@lanes_of(top) {
      @all_played(top.child(lane), if late.has(lane) { ticks } else { 0 })
    }
}

proof fn none_expires_sooner(t: Tournament, node: Node, top: Node, lag: u64) {
  require t.has(top), t.all_played(top, lag), t.has(node), node.is_within(top)
  decreases top.level - node.level
  claim t.verdict(top).holds_for +% lag <= t.verdict(node).holds_for +% lag

  nodes_nest(node, top)
  if node != top {
    has_parent(t, node)
    none_expires_sooner(t, node.parent(), top, lag)
    unfold t.is_played(node.parent(), lag)
  }
}

// This is why an advance can skip a contest that hasn't expired.
proof fn unexpired_is_played(t: Tournament, top: Node, lag: u64) {
  require t.has(top), t.all_played(top, lag)
  claim if not has_run_out(t.verdict(top).holds_for, lag) { t.all_played(top, 0) }

  if not has_run_out(t.verdict(top).holds_for, lag) {
    prove every node: Node {
      if t.has(node) and node.is_within(top) { t.is_played(node, 0) }
    } by {
      none_expires_sooner(t, node, top, lag)
    }
  }
}

proof fn only_expired_lag(
  t: Tournament,
  top: Node,
  start: Int,
  end: Int,
  expired: LaneSet,
  ticks: u64,
) {
  require t.has(top), top.level > 0, 0 <= start <= end <= t.lanes_of(top)
  require t.has_expired(top, start, end, ticks, expired)
  require every lane in 0..t.lanes_of(top) {
    t.all_played(top.child(lane), if start <= lane < end { ticks } else { 0 })
  }

  claim t.lags_in(top, expired, ticks)

  prove every lane in 0..t.lanes_of(top) {
    t.all_played(top.child(lane), if expired.has(lane) { ticks } else { 0 })
  } by {
    if start <= lane < end { unexpired_is_played(t, top.child(lane), ticks) }
  }
}

spec fn Tournament.has_expired(
  self,
  top: Node,
  start: Int,
  end: Int,
  ticks: u64,
  lanes: LaneSet,
) -> Bool {
  every lane: Int {
    lanes.has(lane)
      == (start <= lane < end and has_run_out(@verdict(top.child(lane)).holds_for, ticks))
  }
}

proof fn one_lane_caught_up(
  t: Tournament,
  before: Tournament,
  top: Node,
  done: Int,
  was_late: LaneSet,
  late: LaneSet,
  ticks: u64,
) {
  require t.has(top), top.level > 0, before.lags_in(top, was_late, ticks), was_late.has(done)
  require late.is_without(was_late, done)
  require t.only_caught_up(before, top.child(done)), t.all_played(top.child(done), 0)
  claim t.lags_in(top, late, ticks)
    and t.only_caught_up(before, top)
    and t.verdict(top) == before.verdict(top)
  claim t.field(top).has_other_lanes_of(before.field(top), done)
  claim if t.verdict(top.child(done)).has_entries_of(before.verdict(top.child(done))) {
    t.field(top) == before.field(top)
  }

  has_lanes(t, top)
  neighbors_are_kept(t, before, top.child(done))
  prove every lane in 0..t.lanes_of(top) {
    if lane != done {
      t.verdict(top.child(lane)) == before.verdict(top.child(lane))
    }
  }

  if t.verdict(top.child(done)).has_entries_of(before.verdict(top.child(done))) {
    field_is_kept(t, before, top)
  }
}

proof fn no_lane_lags(t: Tournament, top: Node, late: LaneSet, ticks: u64) {
  require t.has(top), t.lags_in(top, late, ticks), every lane: Int { not late.has(lane) }
  claim t.all_played_below(top)

  has_lanes(t, top)
  prove every node: Node {
    if t.has(node) and node.is_below(top) { t.is_played(node, 0) }
  } by {
    spanned_by_child(top, node.start())
  }
}
