// Shows that adding up a contest's lanes gives the totals of their entries.

part of tournament

spec fn Tournament.total_in_lanes(self, node: Node, start: Int, end: Int) -> Int {
  @snapshot().total(@edge_of(node, start), @edge_of(node, end))
}

spec fn Tournament.rate_in_lanes(self, node: Node, start: Int, end: Int) -> Int {
  @snapshot().total_rate(@edge_of(node, start), @edge_of(node, end))
}

spec fn Tournament.adds_up_to(self, node: Node, start: Int, end: Int, sum: Sum) -> Bool {
  sum.value == @total_in_lanes(node, start, end) and sum.rate == @rate_in_lanes(node, start, end)
}

spec fn Tournament.can_add_up(self, contest: Contest, start: Int, end: Int) -> Bool {
  @is_at(contest)
    and @is_scaled()
    and @has_totals_below(contest.node())
    and 0 <= start <= end <= @lanes_of(contest.node())
}

proof fn books_are_small(t: Tournament, node: Node) {
  require t.has(node), t.is_totaled(node)
  claim t.books(node).is_small()

  totals_are_bounded(t.snapshot(), node.start(), t.end_of(node), 0 - t.books(node).age)
}

// The totals of some lanes are no larger than an array's can be, and fit in an Int if it's narrow.
proof fn lanes_are_bounded(t: Tournament, node: Node, start: Int, end: Int) {
  spec total = t.total_in_lanes(node, start, end)
  spec rate = t.rate_in_lanes(node, start, end)

  require t.has(node), 0 <= start <= end

  claim is_small(total) and is_small(rate)
  claim if t.is_narrow and t.is_scaled() { fits(total) and fits(rate) }

  (from, to) = (t.edge_of(node, start), t.edge_of(node, end))
  totals_are_bounded(t.snapshot(), from, to, 0)
  if t.is_narrow and t.is_scaled() { narrow_totals_fit(t.snapshot(), t.scale, from, to, t.size()) }
}

// What one more lane adds.
proof fn lane_adds(t: Tournament, node: Node, start: Int, lane: Int) {
  spec child = node.child(lane)
  spec total = if node.level == 0 {
    t.snapshot().at(child.index).value
  } else {
    t.books(child).total
  }

  spec rate = if node.level == 0 {
    t.snapshot().at(child.index).rate
  } else {
    t.books(child).total_rate
  }

  require t.has(node), t.has_totals_below(node), 0 <= start <= lane < t.lanes_of(node)

  claim t.total_in_lanes(node, start, lane + 1) == t.total_in_lanes(node, start, lane) + total
  claim t.rate_in_lanes(node, start, lane + 1) == t.rate_in_lanes(node, start, lane) + rate

  has_lanes(t, node)
  if node.level == 0 {
    totals_grow(t.snapshot(), t.edge_of(node, start), child.index)
  } else {
    totals_split(
      t.snapshot(),
      t.edge_of(node, start),
      t.edge_of(node, lane),
      t.edge_of(node, lane + 1),
    )
  }
}

proof fn totals_add_up(t: Tournament, node: Node, row: Row, start: Int, end: Int) {
  require t.has(node), t.has_totals_below(node), 0 <= start <= end <= t.lanes_of(node)
  require every lane in start..end {
    child = node.child(lane)
    row[lane]
      == if node.level == 0 { t.snapshot().at(child.index).value } else { t.books(child).total }
  }

  decreases end
  claim row[start..end].sum() == t.total_in_lanes(node, start, end)

  if start < end {
    totals_add_up(t, node, row, start, end - 1)
    lane_adds(t, node, start, end - 1)
  }
}

proof fn rates_add_up(t: Tournament, node: Node, row: Row, start: Int, end: Int) {
  require t.has(node), t.has_totals_below(node), 0 <= start <= end <= t.lanes_of(node)
  require every lane in start..end {
    child = node.child(lane)
    row[lane]
      == if node.level == 0 { t.snapshot().at(child.index).rate } else { t.books(child).total_rate }
  }

  decreases end
  claim row[start..end].sum() == t.rate_in_lanes(node, start, end)

  if start < end {
    rates_add_up(t, node, row, start, end - 1)
    lane_adds(t, node, start, end - 1)
  }
}

proof fn totals_below_fit(t: Tournament, node: Node) {
  require t.has(node), node.level > 0, t.has_totals_below(node), t.is_narrow, t.is_scaled()
  claim every lane in 0..t.lanes_of(node) {
    fits(t.books(node.child(lane)).total) and fits(t.books(node.child(lane)).total_rate)
  } by {
    lanes_are_bounded(t, node, lane, lane + 1)
  }
}
