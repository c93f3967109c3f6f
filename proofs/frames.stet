// Shows that a change leaves a contest sound unless it touches that contest or its rivals.

part of tournament

// Nothing has changed outside one contest and those below it.
spec fn Tournament.only_changed(self, before: Tournament, top: Node) -> Bool {
  @is_like(before)
    and (every node: Node {
      if @has(node) and not node.is_within(top) { @has_node_of(before, node) }
    })
    and every position: Int {
      top.spans(position) or @snapshot().at(position) == before.snapshot().at(position)
    }
}

spec fn Tournament.has_node_of(self, before: Tournament, node: Node) -> Bool {
  @time(node) == before.time(node)
    and @verdict(node) == before.verdict(node)
    and @books(node) == before.books(node)
}

spec fn Tournament.has_entries_of(self, before: Tournament, node: Node) -> Bool {
  @snapshot().has_moved(before.snapshot(), node.start(), @end_of(node), 0)
}

spec fn Tournament.is_played_as(self, before: Tournament, node: Node) -> Bool {
  every lag: u64 { @is_played(node, lag) == before.is_played(node, lag) }
}

spec fn Tournament.is_sound_as(self, before: Tournament, node: Node) -> Bool {
  @is_played_as(before, node)
    and @has_best_rates(node) == before.has_best_rates(node)
    and @is_totaled(node) == before.is_totaled(node)
}

proof fn verdict_is_local(t: Tournament, before: Tournament, node: Node) {
  require t.has_shape_of(before), t.has(node), t.verdict(node) == before.verdict(node)
  require if node.level == 0 {
    t.has_entries_of(before, node)
  } else {
    every lane in 0..t.lanes_of(node) {
      t.verdict(node.child(lane)) == before.verdict(node.child(lane))
    }
  }

  claim t.field(node) == before.field(node)
  claim every lag: u64 { t.is_played(node, lag) == before.is_played(node, lag) }

  field_is_kept(t, before, node)
}

proof fn rates_are_local(t: Tournament, before: Tournament, node: Node) {
  require t.has_shape_of(before), t.has(node), t.books(node).has_rates_of(before.books(node))
  require every lane in 0..t.lanes_of(node) {
    t.best_rate_in(node, :max, lane) == before.best_rate_in(node, :max, lane)
      and t.best_rate_in(node, :min, lane) == before.best_rate_in(node, :min, lane)
  }

  claim t.has_best_rates(node) == before.has_best_rates(node)
}

proof fn totals_are_local(t: Tournament, before: Tournament, node: Node) {
  require t.has_shape_of(before), t.books(node).has_sums_of(before.books(node))
  require t.has_entries_of(before, node)
  claim t.is_totaled(node) == before.is_totaled(node)

  totals_move(t.snapshot(), before.snapshot(), node.start(), t.end_of(node), 0)
}

// A contest's verdict only matters to itself and to the contest above it.
proof fn verdicts_are_kept(t: Tournament, before: Tournament, changed: Node) {
  require t.has_stood_still(before)
  require every node: Node {
    if t.has(node) and node != changed { t.verdict(node) == before.verdict(node) }
  }

  claim every node: Node {
    if t.has(node)
        and (t.verdict(changed) == before.verdict(changed)
          or node != changed and node != changed.parent()) {
      t.is_played_as(before, node)
    }
  } by {
    has_lanes(t, node)
    verdict_is_local(t, before, node)
  }
}

// And so do its best rates.
proof fn rates_are_kept(t: Tournament, before: Tournament, changed: Node) {
  require t.has_stood_still(before)
  require every node: Node {
    if t.has(node) and node != changed { t.books(node).has_rates_of(before.books(node)) }
  }

  claim every node: Node {
    if t.has(node)
        and (t.books(changed).has_rates_of(before.books(changed))
          or node != changed and node != changed.parent()) {
      t.has_best_rates(node) == before.has_best_rates(node)
    }
  } by {
    has_lanes(t, node)
    rates_are_local(t, before, node)
  }
}

proof fn totals_are_kept(t: Tournament, before: Tournament) {
  require t.has_stood_still(before)
  claim every node: Node {
    if t.books(node).has_sums_of(before.books(node)) {
      t.is_totaled(node) == before.is_totaled(node)
    }
  }
}

// A change to one contest and those below it leaves its neighbors sound, and those below them.
proof fn neighbors_are_kept(t: Tournament, before: Tournament, top: Node) {
  require t.only_changed(before, top)
  claim every node: Node {
    if t.has(node) and node.level <= top.level and not node.is_within(top) {
      t.is_sound_as(before, node)
    }
  } by {
    nodes_nest(node, top)
    node_is_kept(t, before, node)
  }
}

// Whether a contest is sound only depends on what's within it.
proof fn node_is_kept(t: Tournament, before: Tournament, top: Node) {
  require t.has_shape_of(before), t.has(top), t.has_entries_of(before, top)
  require every node: Node {
    if t.has(node) and node.is_within(top) {
      t.verdict(node) == before.verdict(node) and t.books(node) == before.books(node)
    }
  }

  claim t.is_sound_as(before, top)

  has_lanes(t, top)
  verdict_is_local(t, before, top)
  rates_are_local(t, before, top)
  totals_are_local(t, before, top)
}

// A contest's own records don't matter to those below it.
proof fn below_is_kept(t: Tournament, before: Tournament, top: Node) {
  require t.only_rewrote(before, top)
  claim every node: Node {
    if t.has(node) and node.level < top.level { t.is_sound_as(before, node) }
  } by {
    node_is_kept(t, before, node)
  }
}

// Only its lists matter to the views, and to whether a contest is sound.
proof fn all_is_kept(t: Tournament, before: Tournament) {
  require t.has_shape_of(before), t.results == before.results, t.entries == before.entries
  claim t.has_views_of(before)

  prove every node: Node {
    if t.has(node) { t.is_sound_as(before, node) }
  } by {
    node_is_kept(t, before, node)
  }
}

spec fn Tournament.has_views_of(self, before: Tournament) -> Bool {
  @has_shape_of(before) and @snapshot() == before.snapshot() and every node: Node {
    if @has(node) { @has_node_of(before, node) and @is_sound_as(before, node) }
  }
}
