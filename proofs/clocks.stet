// Shows what adding to some offsets does: it advances every entry below them, and only their
// contests' verdicts are left to catch up.

part of tournament

// Only the offsets of some of a node's lanes have changed. For the final's own offset, that node is
// the root's parent.
spec fn Tournament.has_added_to_offsets(
  self,
  before: Tournament,
  above: Node,
  start: Int,
  end: Int,
  ticks: u64,
) -> Bool {
  home = @home_of(above.child(0))
  @is_like(before)
    and @entries == before.entries
    and 0 <= home < @results.size
    and (every other in 0..@results.size {
      other == home or @results[other] == before.results[other]
    })
    and @results[home] == Results { ..before.results[home], offsets: @results[home].offsets }
    and every lane in 0..width {
      @results[home].offsets[lane]
        == before.results[home].offsets[lane] +% if start <= lane < end { ticks } else { 0 }
    }
}

spec fn Tournament.can_shift(self, above: Node, start: Int, end: Int) -> Bool {
  @has(above.child(0)) and 0 <= start <= end <= width
}

proof fn clock_moves(
  t: Tournament,
  before: Tournament,
  above: Node,
  start: Int,
  end: Int,
  ticks: u64,
  node: Node,
) {
  require t.can_shift(above, start, end),
    t.has_added_to_offsets(before, above, start, end, ticks),
    t.has(node)
  decreases t.final_level - node.level
  claim t.time(node)
    == before.time(node) +% if node.is_in_lanes(above, start, end) { ticks } else { 0 }

  places_differ(t, node, above.child(0))

  if node.level < t.final_level {
    clock_moves(t, before, above, start, end, ticks, node.parent())
  }

  if node.level < above.level - 1 { shares_lanes_with_parent(node, above, start, end) }
}

proof fn shares_lanes_with_parent(node: Node, above: Node, start: Int, end: Int) {
  require -1 <= node.level < above.level - 1, node.index >= 0
  claim node.is_in_lanes(above, start, end) == node.parent().is_in_lanes(above, start, end)
  claim if node.is_in_lanes(above, start, end) { node.stop() <= above.child(end).start() }

  nodes_nest(node.parent(), above.child(start))
  nodes_nest(node.parent(), above.child(end))
}

// The contests in some lanes are as they were, but their clocks and their entries have moved on.
spec fn Tournament.has_shifted(
  self,
  before: Tournament,
  above: Node,
  start: Int,
  end: Int,
  ticks: u64,
) -> Bool {
  @is_like(before)
    and @snapshot()
      .has_advanced(before.snapshot(), @edge_of(above, start), @edge_of(above, end), ticks)
    and every node: Node {
      if @has(node) {
        if node.is_in_lanes(above, start, end) {
          @time(node) == before.time(node) +% ticks
            and @verdict(node) == before.verdict(node).after(ticks)
            and @books(node).is_after(before.books(node), ticks)
        } else {
          @has_node_of(before, node)
        }
      }
    }
}

proof fn views_move(
  t: Tournament,
  before: Tournament,
  above: Node,
  start: Int,
  end: Int,
  ticks: u64,
) {
  spec from = t.edge_of(above, start)
  spec to = t.edge_of(above, end)

  require t.can_shift(above, start, end), t.has_added_to_offsets(before, above, start, end, ticks)
  require before.snapshot().all_fit(from, to, ticks)

  claim t.has_shifted(before, above, start, end, ticks)

  prove every position in 0..t.size() {
    t.snapshot().at(position)
      == if from <= position < to {
        before.snapshot().at(position).after(ticks)
      } else {
        before.snapshot().at(position)
      }
  } by {
    block = Node.of_entry(position).parent()
    has_entry(t, position)
    has_entry(before, position)
    clock_moves(t, before, above, start, end, ticks, block)
    shares_lanes_with_parent(Node.of_entry(position), above, start, end)
    ticks_add_up(t.entries[position], before.time(block), ticks)
  }

  prove t.snapshot().has_advanced(before.snapshot(), from, to, ticks)
  prove every node: Node {
    if t.has(node) {
      if node.is_in_lanes(above, start, end) {
        t.time(node) == before.time(node) +% ticks
          and t.verdict(node) == before.verdict(node).after(ticks)
          and t.books(node).is_after(before.books(node), ticks)
      } else {
        t.has_node_of(before, node)
      }
    }
  } by {
    is_placed(t, node)
    clock_moves(t, before, above, start, end, ticks, node)
    records_move(before.results[t.home_of(node)], node.index % width, before.time(node), ticks)
    unfold t.verdict(node)
    unfold t.books(node)
  }
}

proof fn verdict_lags(t: Tournament, before: Tournament, node: Node, ticks: u64) {
  require t.has_shape_of(before), t.has(node), before.all_played(node, 0)
  require t.snapshot().has_moved(before.snapshot(), node.start(), t.end_of(node), ticks)
  require t.verdict(node) == before.verdict(node).after(ticks)
  require node.level == 0 or every lane in 0..t.lanes_of(node) {
    t.verdict(node.child(lane)) == before.verdict(node.child(lane)).after(ticks)
  }

  claim t.is_played(node, ticks)

  prove t.field(node).is_after(before.field(node), ticks) by {
    prove every side: Side {
      every lane in 0..t.lanes_of(node) {
        t.field(node).rival(side, lane).is_after(before.field(node).rival(side, lane), ticks)
      }
    } by {
      has_lanes(t, node)
      rival_is_entry(before, node, side, lane)
      prove fits(before.snapshot().value_after(before.position_of(node.child(lane), side), ticks))
    }
  }

  prove before.is_played(node, 0)

  settled_until_reign_ends(t.field(node), before.field(node), before.verdict(node), ticks)
}

proof fn totals_keep_up(t: Tournament, before: Tournament, node: Node, ticks: u64) {
  require t.has_shape_of(before),
    before.is_totaled(node),
    t.books(node).is_after(before.books(node), ticks)
  require t.snapshot().has_moved(before.snapshot(), node.start(), t.end_of(node), ticks)
  claim t.is_totaled(node)

  (now, was, start, end) = (t.snapshot(), before.snapshot(), node.start(), t.end_of(node))
  age = before.books(node).age
  totals_move(now, was, start, end, ticks)
  if age + ticks >= 1 << 64 {
    prove every position in start..end { was.at(position).rate == 0 }

    totals_move(was, was, start, end, 1)
  }

  prove now.all_fit(start, end, 0 - t.books(node).age)
}

proof fn shifted_lanes_lag(
  t: Tournament,
  before: Tournament,
  above: Node,
  start: Int,
  end: Int,
  ticks: u64,
) {
  require t.has_shifted(before, above, start, end, ticks), before.all_sound_below(above)
  require above.level > 0, 0 <= start <= end <= width
  claim every node: Node {
    if t.has(node) and node.is_below(above) {
      t.is_played(node, if node.is_in_lanes(above, start, end) { ticks } else { 0 })
        and t.has_best_rates(node)
        and t.is_totaled(node)
    }
  } by {
    has_lanes(t, node)
    nodes_nest(node, above)
    nodes_nest(node, above.child(start))
    nodes_nest(node, above.child(end))
    if node.is_in_lanes(above, start, end) {
      verdict_lags(t, before, node, ticks)
      rates_are_local(t, before, node)
      totals_keep_up(t, before, node, ticks)
    } else {
      node_is_kept(t, before, node)
    }
  }
}
