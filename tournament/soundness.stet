// What it takes for a tournament's records to be right.

part of tournament

pub spec fn Tournament.is_sound(self) -> Bool {
  @is_scaled() and every node: Node {
    if @has(node) { @is_sound_at(node) }
  }
}

// If it's played in vectors, all of its numbers are narrow enough for that.
spec fn Tournament.is_scaled(self) -> Bool {
  not @is_narrow
    or @scale.suits_lanes() and @scale.suits_totals(@size()) and @snapshot().is_within(@scale)
}

spec fn Tournament.is_sound_at(self, node: Node) -> Bool {
  @is_played(node, 0) and @has_best_rates(node) and @is_totaled(node)
}

spec fn Tournament.all_sound(self, top: Node) -> Bool {
  every node: Node {
    if @has(node) and node.is_within(top) { @is_sound_at(node) }
  }
}

spec fn Tournament.all_sound_below(self, top: Node) -> Bool {
  every node: Node {
    if @has(node) and node.is_below(top) { @is_sound_at(node) }
  }
}

// A contest's verdict is right, and it expires no later than its reign ends or a contest below it
// expires. In the middle of an advance, its clock may have moved on by some ticks that it hasn't
// caught up with. Its verdict is then still right unless the reign ended during those.
spec fn Tournament.is_played(self, node: Node, lag: u64) -> Bool {
  opaque

  verdict = @verdict(node)
  (has_run_out(verdict.reign_left, lag) or @field(node).is_settled(verdict))
    and verdict.holds_for +% lag <= verdict.reign_left +% lag
    and (node.level == 0 or every lane in 0..@lanes_of(node) {
      verdict.holds_for +% lag <= @verdict(node.child(lane)).holds_for +% lag
    })
}

spec fn Tournament.all_played(self, top: Node, lag: u64) -> Bool {
  every node: Node {
    if @has(node) and node.is_within(top) { @is_played(node, lag) }
  }
}

spec fn Tournament.has_best_rates(self, node: Node) -> Bool {
  opaque

  @is_best_rate(node, :max, @books(node).highest_rate)
    and @is_best_rate(node, :min, @books(node).lowest_rate)
}

spec fn Tournament.is_best_rate(self, node: Node, side: Side, best: Int) -> Bool {
  (any lane in 0..@lanes_of(node) { @best_rate_in(node, side, lane) == best })
    and every lane in 0..@lanes_of(node) { not side.prefers(@best_rate_in(node, side, lane), best) }
}

spec fn Tournament.best_rate_in(self, node: Node, side: Side, lane: Int) -> Int {
  child = node.child(lane)
  if node.level == 0 { @snapshot().at(child.index).rate } else { @books(child).best_rate(side) }
}

// A contest's sums are those of its entries, and each value fitted in an Int when they were taken.
// That's why its clock can't have gone all the way round since, unless nothing moves.
spec fn Tournament.is_totaled(self, node: Node) -> Bool {
  opaque

  (books, now, start, end) = (@books(node), @snapshot(), node.start(), @end_of(node))
  books.total == now.total(start, end)
    and books.total_rate == now.total_rate(start, end)
    and now.all_fit(start, end, 0 - books.age)
}

// Where the entries in one of a contest's lanes start.
spec fn Tournament.edge_of(self, node: Node, lane: Int) -> Int {
  min(node.child(lane).start(), @size())
}

spec fn Tournament.has_totals_below(self, node: Node) -> Bool {
  node.level == 0 or every lane in 0..@lanes_of(node) { @is_totaled(node.child(lane)) }
}
