// A list of advances, and whether a tournament can take them all.
//
// Values move in straight lines, so one that fits after all of its steps fits after each of them.
// Only the sum of the ticks that cover a position matters, and that's the same all the way from one
// end of a step's range to the next.

import ./entry { Ticks }
import ./race { Position }
import ./tournament { Span, Tournament }

// An advance of the positions from start up to, but not including, end.
pub data Step { start: Int, end: Int, ticks: Ticks }

// The positions from this one on get so many more ticks, or fewer if it's negative.
data Edge { position: Size, change: i128 }

// Returns the lowest position whose value would overflow if all of the steps were taken. The
// tournament mustn't be empty.
pub fn first_overflow(tournament: Tournament, steps: [Step]) -> Position? {
  // Usually every entry could take every step, and then there's no need to sort them.
  if tournament.all_surely_fit(capped(steps.sum(step => i128(step.ticks)))) { return none }

  var start: Size = 0, ticks: i128 = 0
  for edge in edges_of(steps) {
    if start < edge.position {
      found = tournament.first_overflow_in(Span { start, end: edge.position }, capped(ticks))
      if found is not none { return found }
    }

    start = edge.position
    ticks += edge.change
  }

  none
}

// Any value that moves at all overflows in 2^64 ticks, so more make no difference.
fn capped(ticks: i128) -> Ticks { min(ticks, 1 << 64) }

// Returns both ends of every step, in order of position.
fn edges_of(steps: [Step]) -> List<Edge> {
  var edges = List<Edge>()
  for step in steps {
    edges.push(Edge { position: step.start, change: step.ticks })
    edges.push(Edge { position: step.end, change: -step.ticks })
  }

  edges.sort_by_int(edge => edge.position)
  edges
}
