// Shows what's left to mend once an entry has been replaced.

part of tournament

// Nothing has changed but one entry, and perhaps the scale.
spec fn Tournament.only_replaced(self, before: Tournament, changed: Int) -> Bool {
  @has_clocks_of(before)
    and @has_verdicts_of(before)
    and @has_books_of(before)
    and every position: Int {
      position == changed or @snapshot().at(position) == before.snapshot().at(position)
    }
}

proof fn wrote_entry(t: Tournament, before: Tournament, changed: Int) {
  require t.has_shape_of(before), t.results == before.results, 0 <= changed < t.size()
  require every position in 0..t.size() {
    position == changed or t.entries[position] == before.entries[position]
  }

  claim t.only_replaced(before, changed)
}

// Only the entry's own block can have the wrong verdict or the wrong best rates.
proof fn other_blocks_are_kept(t: Tournament, before: Tournament, changed: Int) {
  require t.only_replaced(before, changed), before.is_sound(), 0 <= changed < t.size()
  claim every node: Node {
    if t.has(node) and node != Node.of_entry(changed).parent() {
      t.is_played(node, 0) and t.has_best_rates(node)
    }
  } by {
    has_lanes(t, node)
    verdict_is_local(t, before, node)
    rates_are_local(t, before, node)
  }
}

// Rates that are strictly between a block's best two don't affect them.
proof fn middling_rates_are_harmless(t: Tournament, before: Tournament, changed: Int) {
  spec block = Node.of_entry(changed).parent()

  require t.only_replaced(before, changed), before.is_sound(), 0 <= changed < t.size()

  claim if t.books(block).is_middling(before.snapshot().at(changed).rate)
      and t.books(block).is_middling(t.snapshot().at(changed).rate) {
    t.has_best_rates(block)
  }

  has_entry(t, changed)
  prove before.is_sound_at(block)
  unfold before.has_best_rates(block)
}

// Adding the difference to each contest above the entry puts all the totals right.
proof fn sums_are_mended(t: Tournament, before: Tournament, changed: Int, change: Sum) {
  spec was = before.snapshot().at(changed)
  spec now = t.snapshot().at(changed)

  require t.has_shape_of(before), before.is_sound(), 0 <= changed < t.size()
  require change.value == now.value - was.value, change.rate == now.rate - was.rate
  require every position: Int {
    position == changed or t.snapshot().at(position) == before.snapshot().at(position)
  }

  require t.has_added(before, changed, change, t.final_level + 1)

  claim every node: Node {
    if t.has(node) { t.is_totaled(node) }
  } by {
    if node.spans(changed) {
      totals_differ_at(t.snapshot(), before.snapshot(), node.start(), t.end_of(node), changed)
    } else {
      totals_are_local(t, before, node)
    }
  }
}

// Whether the contests over a position have had their sums changed, up to some level.
spec fn Tournament.has_added(
  self,
  before: Tournament,
  position: Int,
  change: Sum,
  levels: Int,
) -> Bool {
  every node: Node {
    if @has(node) {
      books = before.books(node)
      @books(node)
        == if node.spans(position) and node.level < levels { books.plus(change) } else { books }
    }
  }
}

// The contest above is the next one over the same position.
proof fn climbs(t: Tournament, node: Node, position: Int) {
  require t.has(node), node.spans(position)
  claim node.parent().spans(position)
  claim every other: Node {
    if other.level == node.level and other.spans(position) { other == node }
  }
}

spec fn Tournament.has_best_rates_except(self, unmended: Node) -> Bool {
  every node: Node {
    if @has(node) and node != unmended { @has_best_rates(node) }
  }
}

spec fn Tournament.is_played_except(self, unmended: Node) -> Bool {
  every node: Node {
    if @has(node) and node != unmended { @is_played(node, 0) }
  }
}

// Nothing has changed but some best rates.
spec fn Tournament.only_rerated(self, before: Tournament) -> Bool {
  @has_stood_still(before) and @has_verdicts_of(before) and every node: Node {
    if @has(node) { @books(node).has_sums_of(before.books(node)) }
  }
}

proof fn parent_is_still_settled(t: Tournament, before: Tournament, node: Node) {
  spec parent = node.parent()

  require t.has(node), node.level < t.final_level, t.only_replayed(before, node)
  require before.is_played(parent, 0), t.verdict(node).has_entries_of(before.verdict(node))

  claim t.field(parent).is_settled(t.verdict(parent))

  has_lanes(t, parent)
  field_is_kept(t, before, parent)
}
