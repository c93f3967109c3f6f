// Ties the views of a tournament to where things are stored.

part of tournament

proof fn root_spans_all(t: Tournament) {
  require t.size() > 0
  claim t.has(t.root()) and t.root().start() == 0 and t.end_of(t.root()) == t.size()
  claim t.home_of(t.root()) == t.results.size - 1 and t.time(t.root()) == t.offset(t.root())
  claim every node: Node {
    if t.has(node) { node.is_within(t.root()) }
  }
}

// Each contest has a place of its own.
proof fn is_placed(t: Tournament, node: Node) {
  require t.has(node)
  claim t.is_stored(node) and node.index <= index_over(t.size() - 1, node.level)
  claim if node.level == t.final_level { node.index == 0 }
  claim every level in node.level + 1..=t.final_level { t.home_of(node) < t.level_starts[level] }

  compare_with_edge(t.size() - 1, node.level, node.index)
}

proof fn places_differ(t: Tournament, one: Node, other: Node) {
  require t.has(one), t.has(other)
  claim if t.home_of(one) == t.home_of(other) { one.parent() == other.parent() }

  is_placed(t, one)
  is_placed(t, other)
}

// A contest's lanes are those of its children that have entries.
proof fn has_lanes(t: Tournament, node: Node) {
  spec count = t.lanes_of(node)

  require t.has(node)

  claim 1 <= count <= width and t.end_of(node.child(count - 1)) == t.end_of(node)
  claim every lane in 0..width { (lane < count) == (node.child(lane).start() < t.size()) }
  claim node.child(0).start() == node.start() and node.child(width).start() == node.stop()
  claim every lane in 0..width {
    node.start() <= node.child(lane).start() < node.child(lane).stop() <= node.stop()
  }

  children_tile(node)
  prove every lane in 0..=width {
    (t.size() - 1 < node.child(lane).start())
      == (index_over(t.size() - 1, node.level - 1) < node.child(lane).index)
  } by {
    compare_with_edge(t.size() - 1, node.level - 1, node.child(lane).index)
  }
}

proof fn has_child(t: Tournament, node: Node, lane: Int) {
  spec child = node.child(lane)

  require t.has(node), node.level > 0, 0 <= lane < t.lanes_of(node)

  claim t.has(child) and child.is_within(node) and child.stop() <= node.stop()
  claim t.is_stored(child) and t.home_of(child) == t.level_starts[node.level - 1] + node.index
  claim t.time(child) == t.time(node) +% t.results[t.home_of(child)].offsets[lane]
  claim t.verdict(child) == t.results[t.home_of(child)].verdict(lane, t.time(child))
  claim t.books(child) == t.results[t.home_of(child)].books(lane, t.time(child))

  has_lanes(t, node)
}

proof fn has_children(t: Tournament, node: Node) {
  spec home = t.level_starts[node.level - 1] + node.index

  require t.has(node), node.level > 0

  claim 0 <= home < t.results.size
  claim every lane in 0..t.lanes_of(node) {
    now = t.time(node) +% t.results[home].offsets[lane]
    t.verdict(node.child(lane)) == t.results[home].verdict(lane, now)
      and t.books(node.child(lane)) == t.results[home].books(lane, now)
  } by {
    has_child(t, node, lane)
  }

  has_lanes(t, node)
}

proof fn has_parent(t: Tournament, node: Node) {
  spec parent = node.parent()

  require t.has(node), node.level < t.final_level

  claim t.has(parent) and node.index % width < t.lanes_of(parent)
  claim parent.child(node.index % width) == node and node.is_within(parent)

  has_lanes(t, parent)
}

proof fn has_entry(t: Tournament, position: Int) {
  spec block = Node.of_entry(position).parent()

  require 0 <= position < t.size()

  claim t.has(block) and block.spans(position)
  claim t.snapshot().at(position) == t.entries[position].after(t.time(block))
}

proof fn has_block(t: Tournament, block: Node) {
  require t.has(block), block.level == 0
  claim block.start() == block.index * width
    and t.end_of(block) == block.start() + t.lanes_of(block)
  claim every position in block.start()..t.end_of(block) {
    t.snapshot().at(position) == t.entries[position].after(t.time(block))
  }
}

proof fn is_recorded(t: Tournament, contest: Contest) {
  require t.is_at(contest)
  claim contest.home >= 0 and contest.index < t.size()
  claim t.verdict(contest.node()) == t.results[contest.home].verdict(contest.lane(), contest.now)
  claim t.books(contest.node()) == t.results[contest.home].books(contest.lane(), contest.now)
}

spec fn Tournament.has_offsets_of(self, before: Tournament) -> Bool {
  @has_shape_of(before)
    and every home in 0..@results.size { @results[home].offsets == before.results[home].offsets }
}

proof fn clock_is_kept(t: Tournament, before: Tournament, node: Node) {
  require t.has_offsets_of(before)
  decreases max(t.final_level - node.level, 0)
  claim t.time(node) == before.time(node)

  if node.level < t.final_level { clock_is_kept(t, before, node.parent()) }
}

proof fn clocks_are_kept(t: Tournament, before: Tournament) {
  require t.has_offsets_of(before)
  claim t.has_clocks_of(before)
  claim if t.entries == before.entries { t.snapshot() == before.snapshot() }

  prove every node: Node { t.time(node) == before.time(node) } by { clock_is_kept(t, before, node) }
}

proof fn field_is_kept(t: Tournament, before: Tournament, node: Node) {
  require t.has_shape_of(before)
  require every lane in 0..t.lanes_of(node) {
    t.rival_in(node, :max, lane) == before.rival_in(node, :max, lane)
      and t.rival_in(node, :min, lane) == before.rival_in(node, :min, lane)
  }

  claim t.field(node) == before.field(node)
}

// A write to one contest's lane is all that changes in the views.
proof fn wrote_lane(t: Tournament, before: Tournament, contest: Contest) {
  require t.is_like(before), t.entries == before.entries, before.is_at(contest)
  require every home in 0..t.results.size {
    home == contest.home or t.results[home] == before.results[home]
  }

  require t.results[contest.home].has_other_lanes_of(before.results[contest.home], contest.lane())
  claim t.only_rewrote(before, contest.node()) and t.is_at(contest)
  claim t.field(contest.node()) == before.field(contest.node())
  claim t.verdict(contest.node()) == t.results[contest.home].verdict(contest.lane(), contest.now)
  claim t.books(contest.node()) == t.results[contest.home].books(contest.lane(), contest.now)

  clocks_are_kept(t, before)
  prove every node: Node {
    if t.has(node) and node != contest.node() {
      t.verdict(node) == before.verdict(node) and t.books(node) == before.books(node)
    }
  } by {
    places_differ(t, node, contest.node())
  }

  has_lanes(t, contest.node())
  field_is_kept(t, before, contest.node())
}

// What the views are before any contest has been played.
proof fn is_blank(t: Tournament) {
  require every home in 0..t.results.size { t.results[home] == Results {} }
  claim every node: Node { t.books(node).has_no_sums() }
  claim every position in 0..t.size() { t.snapshot().at(position) == t.entries[position] } by {
    clock_is_zero(t, Node.of_entry(position).parent())
  }
}

proof fn clock_is_zero(t: Tournament, node: Node) {
  require every home in 0..t.results.size { t.results[home] == Results {} }
  decreases max(t.final_level - node.level, 0)
  claim t.time(node) == 0

  if node.level < t.final_level { clock_is_zero(t, node.parent()) }
}
