// What a tournament's lists stand for: each contest's clock and records, and each entry as it is
// now. The claims are written in terms of these, and not of where things are stored.

part of tournament

// Each level has room for its contests, and the final is the first that has only one.
spec fn is_laid_out(
  size: Int,
  homes: Int,
  starts: [Size; most_levels],
  final_level: Level,
) -> Bool {
  opaque

  if size == 0 { return homes == 0 }

  index_over(size - 1, final_level) == 0
    and (final_level == 0 or index_over(size - 1, final_level - 1) > 0)
    and starts[0] == 0
    and homes == starts[final_level] + 1
    and every high in 0..=final_level {
      every low in 0..high {
        starts[low] + index_over(size - 1, low) / width < starts[high]
      }
    }
}

pub spec fn Tournament.size(self) -> Int { @entries.size }

spec fn Tournament.root(self) -> Node { Node { level: @final_level, index: 0 } }

// Whether a node is one of its contests.
spec fn Tournament.has(self, node: Node) -> Bool {
  0 <= node.level <= @final_level and node.index >= 0 and node.start() < @size()
}

// Where a node's entries end.
spec fn Tournament.end_of(self, node: Node) -> Int { min(node.stop(), @size()) }

spec fn Tournament.lanes_of(self, node: Node) -> Int {
  min(width, index_over(@size() - 1, node.level - 1) + 1 - node.index * width)
}

spec fn Tournament.home_of(self, node: Node) -> Int {
  if 0 <= node.level < most_levels { @level_starts[node.level] + node.index / width } else { -1 }
}

spec fn Tournament.is_stored(self, node: Node) -> Bool {
  node.index >= 0 and 0 <= @home_of(node) < @results.size
}

spec fn Tournament.offset(self, node: Node) -> Time {
  if @is_stored(node) { @results[@home_of(node)].offsets[node.index % width] } else { 0 }
}

// A clock shows the sum of its own offset and those above it.
spec fn Tournament.time(self, node: Node) -> Time {
  opaque

  decreases max(@final_level - node.level, 0)

  if node.level >= @final_level { @offset(node) } else { @time(node.parent()) +% @offset(node) }
}

spec fn Tournament.verdict(self, node: Node) -> Verdict {
  opaque

  if @is_stored(node) {
    @results[@home_of(node)].verdict(node.index % width, @time(node))
  } else {
    Verdict {}
  }
}

spec fn Tournament.books(self, node: Node) -> Books {
  opaque

  if @is_stored(node) {
    @results[@home_of(node)].books(node.index % width, @time(node))
  } else {
    Books {}
  }
}

// The entries as they are now, which depends on no contest's results.
pub spec fn Tournament.snapshot(self) -> Snapshot {
  opaque

  claim result.entries.size == @size()

  Snapshot {
    entries: range_list(0, @size()).map(position => {
      @entries[position].after(@time(Node.of_entry(position).parent()))
    }),
  }
}

// The entry that plays in one of a contest's lanes.
spec fn Tournament.rival_in(self, node: Node, side: Side, lane: Int) -> Entry {
  if node.level == 0 {
    @snapshot().at(node.child(lane).index)
  } else {
    @verdict(node.child(lane)).winner(side).entry()
  }
}

spec fn Tournament.field(self, node: Node) -> Field {
  opaque

  claim result.count() == max(@lanes_of(node), 0)
  claim every side: Side {
    every lane in 0..@lanes_of(node) {
      result.rival(side, lane) == placed(@rival_in(node, side, lane), lane)
    }
  }

  Field {
    lanes: range_list(0, @lanes_of(node))
      .map(lane => { (@rival_in(node, :max, lane), @rival_in(node, :min, lane)) }),
  }
}

// If it's played in vectors, its rivals are narrow enough for that.
spec fn Tournament.suits_vectors(self, node: Node) -> Bool {
  not @is_narrow or @scale.suits_lanes() and @field(node).is_within(@scale)
}

// The part of a range that's below a node.
spec fn Span.start_in(self, node: Node) -> Int { max(@start, node.start()) }
spec fn Span.end_in(self, node: Node) -> Int { min(@end, node.stop()) }
spec fn Span.overlaps(self, node: Node) -> Bool { @start_in(node) < @end_in(node) }

spec fn Contest.node(self) -> Node { Node { level: @level, index: @index } }

// Whether it has this contest, and this is the time on its clock.
spec fn Tournament.is_at(self, contest: Contest) -> Bool {
  @has(contest.node())
    and contest.home == @home_of(contest.node())
    and contest.home < @results.size
    and contest.now == @time(contest.node())
}

// What a change may leave alone.

spec fn Tournament.has_shape_of(self, before: Tournament) -> Bool {
  @size() == before.size()
    and @results.size == before.results.size
    and @level_starts == before.level_starts
    and @final_level == before.final_level
}

spec fn Tournament.is_like(self, before: Tournament) -> Bool {
  @has_shape_of(before) and @is_narrow == before.is_narrow and @scale == before.scale
}

spec fn Tournament.has_clocks_of(self, before: Tournament) -> Bool {
  @has_shape_of(before) and every node: Node {
    if @has(node) { @time(node) == before.time(node) }
  }
}

pub spec fn Tournament.has_clocks_after(self, before: Tournament, ticks: u64) -> Bool {
  @has_shape_of(before) and every node: Node {
    if @has(node) { @time(node) == before.time(node) +% ticks }
  }
}

// No time has passed, and no entry has changed.
spec fn Tournament.has_stood_still(self, before: Tournament) -> Bool {
  @is_like(before) and @has_clocks_of(before) and @snapshot() == before.snapshot()
}

spec fn Tournament.has_verdicts_of(self, before: Tournament) -> Bool {
  every node: Node {
    if @has(node) { @verdict(node) == before.verdict(node) }
  }
}

spec fn Tournament.has_books_of(self, before: Tournament) -> Bool {
  every node: Node {
    if @has(node) { @books(node) == before.books(node) }
  }
}

// Nothing has changed but one contest's records.
spec fn Tournament.only_rewrote(self, before: Tournament, changed: Node) -> Bool {
  @has_stood_still(before) and every node: Node {
    if @has(node) and node != changed {
      @verdict(node) == before.verdict(node) and @books(node) == before.books(node)
    }
  }
}

// Nothing has changed but that one contest has been played.
spec fn Tournament.has_played(self, before: Tournament, node: Node, has_new_winner: Bool) -> Bool {
  @only_replayed(before, node)
    and @field(node).is_settled(@verdict(node))
    and (has_new_winner or @verdict(node).has_entries_of(before.verdict(node)))
}

// Nothing has changed but one contest's verdict.
spec fn Tournament.only_replayed(self, before: Tournament, changed: Node) -> Bool {
  @only_rewrote(before, changed)
    and @books(changed) == before.books(changed)
    and @field(changed) == before.field(changed)
}
