// Where each contest stands in a tournament, and which positions are below it. This is only for
// claims.

import ../results { lane_bits, width }

// A contest, by its level and its place in that level. An entry counts as a node at level -1.
pub spec data Node { level: Int, index: Int }

pub spec fn Node.of_entry(position: Int) -> Node { Node { level: -1, index: position } }

pub spec fn Node.child(self, lane: Int) -> Node {
  Node { level: @level - 1, index: @index * width + lane }
}

pub spec fn Node.parent(self) -> Node { Node { level: @level + 1, index: @index / width } }

// The first position below it.
pub spec fn Node.start(self) -> Int { edge(@level, @index) }

// Where the next node's positions start, which may be past the end of the array.
pub spec fn Node.stop(self) -> Int { edge(@level, @index + 1) }

pub spec fn Node.spans(self, position: Int) -> Bool { @start() <= position < @stop() }

// Whether it's the other node, or is somewhere below it.
pub spec fn Node.is_within(self, other: Node) -> Bool {
  @level <= other.level and other.spans(@start())
}

pub spec fn Node.is_below(self, other: Node) -> Bool { @level < other.level and @is_within(other) }

// Whether a node is in some of the lanes of one above it.
pub spec fn Node.is_in_lanes(self, above: Node, start: Int, end: Int) -> Bool {
  @level < above.level and above.child(start).start() <= @start() < above.child(end).start()
}

pub spec fn edge(level: Int, index: Int) -> Int {
  opaque

  decreases max(level + 1, 0)
  claim if level < 0 { result == index }
  claim if index >= 0 { result >= index }
  claim (result == 0) == (index == 0)

  if level < 0 { index } else { edge(level - 1, index * width) }
}

// The index of the node at a level that spans a position.
pub spec fn index_over(position: Int, level: Int) -> Int {
  opaque

  decreases max(level + 1, 0)
  claim if level < 0 { result == position }
  claim if position >= 0 { 0 <= result <= position }

  if level < 0 { position } else { index_over(position, level - 1) / width }
}

pub spec fn Node.over(position: Int, level: Int) -> Node {
  Node { level, index: index_over(position, level) }
}

// The lane whose child spans a position.
pub spec fn Node.lane_over(self, position: Int) -> Int {
  index_over(position, @level - 1) - @index * width
}

pub proof fn edges_rise(level: Int, one: Int, other: Int) {
  about edge(level, one), edge(level, other)

  decreases max(level + 1, 0)

  claim (edge(level, one) < edge(level, other)) == (one < other)

  if level >= 0 { edges_rise(level - 1, one * width, other * width) }
}

// A node's children share out its positions in order.
pub proof fn children_tile(node: Node) {
  require node.level >= 0
  claim node.child(0).start() == node.start() and node.child(width).start() == node.stop()
  claim every lane in 0..width {
    node.start() <= node.child(lane).start() < node.child(lane).stop() <= node.stop()
  }
}

pub proof fn compare_with_edge(position: Int, level: Int, index: Int) {
  require position >= 0
  decreases max(level + 1, 0)
  claim (position < edge(level, index)) == (index_over(position, level) < index)

  if level >= 0 { compare_with_edge(position, level - 1, index * width) }
}

pub proof fn spanned_by(node: Node, position: Int) {
  require position >= 0
  claim node.spans(position) == (Node.over(position, node.level) == node)

  compare_with_edge(position, node.level, node.index)
  compare_with_edge(position, node.level, node.index + 1)
}

pub proof fn spanned_by_child(node: Node, position: Int) {
  spec lane = node.lane_over(position)

  require node.level >= 0, position >= 0, node.spans(position)

  claim 0 <= lane < width and node.child(lane).spans(position)

  spanned_by(node, position)
}

// No node reaches across the edge of one that's as high.
pub proof fn nodes_nest(node: Node, other: Node) {
  require -1 <= node.level <= other.level, node.index >= 0
  decreases other.level - node.level
  claim if node.is_within(other) {
    node.stop() <= other.stop()
  } else {
    node.stop() <= other.start() or other.stop() <= node.start()
  }

  claim node.is_within(other)
    == (node == other or node.level < other.level and node.parent().is_within(other))

  if node.level < other.level { nodes_nest(node.parent(), other) }
}

// The code finds edges and indexes by shifting.
pub proof fn edge_is_shift(level: Int, index: Int) {
  require -1 <= level <= 11
  decreases level + 1
  claim edge(level, index) == index * (1 << (lane_bits * (level + 1)))

  if level >= 0 { edge_is_shift(level - 1, index * width) }
}

pub proof fn index_is_shift(position: Int, level: Int) {
  require -1 <= level <= 11, 0 <= position <= 1 << 56
  decreases level + 1
  claim index_over(position, level) == position >> (lane_bits * (level + 1))

  if level >= 0 { index_is_shift(position, level - 1) }
}
