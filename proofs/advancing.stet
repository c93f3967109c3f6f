// Shows how advancing a contest's lanes, a few at a time, adds up to advancing its part of a range.

part of tournament

// Whether the values in a range will still fit after some ticks, and be narrow if it says they are.
spec fn Tournament.can_advance(self, start: Int, end: Int, ticks: u64) -> Bool {
  @is_scaled() and every position in start..end {
    value = @snapshot().value_after(position, ticks)
    fits(value) and (not @is_narrow or @scale.covers(value, @snapshot().at(position).rate))
  }
}

spec fn Tournament.has_rates_of(self, before: Tournament) -> Bool {
  every node: Node {
    if @has(node) { @books(node).has_rates_of(before.books(node)) }
  }
}

// Everything below a contest is sound, and the contest's own records are as they were.
spec fn Tournament.only_changed_below(self, before: Tournament, top: Node) -> Bool {
  @only_changed(before, top)
    and @has_node_of(before, top)
    and @has_rates_of(before)
    and @is_scaled()
    and @all_sound_below(top)
}

// Some of the entries below a contest have advanced, and it has yet to be told.
spec fn Tournament.has_advanced_below(
  self,
  before: Tournament,
  top: Node,
  start: Int,
  end: Int,
  ticks: u64,
) -> Bool {
  @only_changed_below(before, top)
    and @snapshot().has_advanced(before.snapshot(), start, end, ticks)
}

// The same, once it has been.
spec fn Tournament.has_advanced_within(
  self,
  before: Tournament,
  top: Node,
  start: Int,
  end: Int,
  ticks: u64,
) -> Bool {
  @only_changed(before, top)
    and @time(top) == before.time(top)
    and @has_rates_of(before)
    and @is_scaled()
    and @all_sound(top)
    and @snapshot().has_advanced(before.snapshot(), start, end, ticks)
}

proof fn child_has_advanced(
  t: Tournament,
  before: Tournament,
  top: Node,
  lane: Int,
  start: Int,
  end: Int,
  ticks: u64,
) {
  require before.has(top),
    top.level > 0,
    0 <= lane < before.lanes_of(top),
    before.all_sound_below(top)
  require t.has_advanced_within(before, top.child(lane), start, end, ticks)
  claim t.has_advanced_below(before, top, start, end, ticks)

  has_child(t, top, lane)
  neighbors_are_kept(t, before, top.child(lane))
}

// Where one of a contest's lanes starts, or the nearest position in the range to that.
spec fn Tournament.edge_in(self, top: Node, range: Span, lane: Int) -> Int {
  max(range.start_in(top), min(@edge_of(top, lane), range.end_in(top)))
}

// A range's entries below a contest have advanced, apart from those in some lanes that it covers.
spec fn Tournament.has_advanced_around(
  self,
  before: Tournament,
  top: Node,
  range: Span,
  between: LaneRange,
  ticks: u64,
) -> Bool {
  (start, end) = (@edge_in(top, range, between.start), @edge_in(top, range, between.end))
  @only_changed_below(before, top)
    and 0 <= between.start <= between.end <= @lanes_of(top)
    and (between.start == between.end
      or start == @edge_of(top, between.start) and end == @edge_of(top, between.end))
    and every position: Int {
      (now, was) = (@snapshot().at(position), before.snapshot().at(position))
      has_moved = range.start_in(top) <= position < start or end <= position < range.end_in(top)
      now.rate == was.rate
        and now.value
          == if has_moved { before.snapshot().value_after(position, ticks) } else { was.value }
    }
}

// The sum of the rates of those entries.
spec fn Tournament.rate_around(self, top: Node, range: Span, between: LaneRange) -> Int {
  @snapshot().total_rate(range.start_in(top), @edge_in(top, range, between.start))
    + @snapshot().total_rate(@edge_in(top, range, between.end), range.end_in(top))
}

// The cut ends and the lanes between them make up the range.
proof fn parts_have_advanced(
  t: Tournament,
  cut: Tournament,
  before: Tournament,
  top: Node,
  range: Span,
  between: LaneRange,
  ticks: u64,
) {
  spec from = range.start_in(top)
  spec to = range.end_in(top)
  spec start = t.edge_of(top, between.start)
  spec end = t.edge_of(top, between.end)
  spec rate = before.snapshot().total_rate(from, to)

  require before.has(top), range.overlaps(top), range.end <= before.size()
  require before.can_advance(from, to, ticks)
  require cut.has_advanced_around(before, top, range, between, ticks)
  require t.has_advanced_below(cut, top, start, end, ticks)

  claim t.has_advanced_below(before, top, from, to, ticks)
  claim rate == before.rate_around(top, range, between) + t.snapshot().total_rate(start, end)
  claim -(1 << 119) <= rate <= 1 << 119 and is_small(rate * ticks)

  was = before.snapshot()
  (inner_from, inner_to) =
    (t.edge_in(top, range, between.start), t.edge_in(top, range, between.end))

  // No rate has changed, and the range's sum is that of its three parts.
  rates_stay(t.snapshot(), was, start, end)
  totals_split(was, from, inner_from, to)
  totals_split(was, inner_from, inner_to, to)
  totals_are_bounded(was, from, to, ticks)
}

proof fn stays_scaled(t: Tournament, before: Tournament, start: Int, end: Int, ticks: u64) {
  require t.is_like(before), before.can_advance(start, end, ticks)
  require t.snapshot().has_advanced(before.snapshot(), start, end, ticks)
  claim t.is_scaled()
}

// Catching up changes nothing that best rates or totals depend on.
proof fn books_are_kept(t: Tournament, before: Tournament) {
  require t.has_stood_still(before), t.has_books_of(before), t.size() > 0
  claim every node: Node {
    if t.has(node) {
      t.has_best_rates(node) == before.has_best_rates(node)
        and t.is_totaled(node) == before.is_totaled(node)
    }
  }

  rates_are_kept(t, before, t.root())
}

proof fn block_has_advanced(
  t: Tournament,
  before: Tournament,
  block: Node,
  start: Int,
  end: Int,
  ticks: u64,
) {
  spec from = t.edge_of(block, start)
  spec to = t.edge_of(block, end)

  require before.has(block), block.level == 0, 0 <= start <= end <= before.lanes_of(block)
  require t.is_like(before), t.results == before.results, before.can_advance(from, to, ticks)
  require every position in 0..t.size() {
    entry = before.entries[position]
    t.entries[position] == if from <= position < to { entry.after(ticks) } else { entry }
  }

  claim t.has_advanced_below(before, block, from, to, ticks)

  has_lanes(t, block)
  prove every position in 0..t.size() {
    was = before.snapshot().at(position)
    t.snapshot().at(position) == if from <= position < to { was.after(ticks) } else { was }
  } by {
    now = before.time(Node.of_entry(position).parent())
    has_entry(t, position)
    has_entry(before, position)
    ticks_add_up(before.entries[position], now, ticks)
    ticks_add_up(before.entries[position], ticks, now)
  }

  stays_scaled(t, before, from, to, ticks)
}

proof fn gain_is_taken_in(
  t: Tournament,
  advanced: Tournament,
  before: Tournament,
  top: Node,
  start: Int,
  end: Int,
  ticks: u64,
) {
  spec books = before.books(top)

  require before.has(top),
    before.is_sound_at(top),
    top.start() <= start <= end <= before.end_of(top)
  require advanced.has_advanced_below(before, top, start, end, ticks)
  require t.only_rewrote(advanced, top), t.is_played(top, 0), t.books(top).has_rates_of(books)
  require t.books(top).total == books.total + before.snapshot().total_rate(start, end) * ticks
  require t.books(top).total_rate == books.total_rate, t.books(top).age == 0

  claim t.has_advanced_within(before, top, start, end, ticks)

  below_is_kept(t, advanced, top)
  has_lanes(t, top)
  rates_are_local(t, before, top)
  totals_advance(t.snapshot(), before.snapshot(), top.start(), start, end, t.end_of(top), ticks)
  prove t.is_sound_at(top)
}
