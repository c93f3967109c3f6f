// A list of advances, and whether a tournament can take them all.
//
// Values move in straight lines, so one that fits after all of its steps fits after each of them.
// Only the sum of the ticks that cover a position matters, and that's the same all the way from one
// end of a step's range to the next.

import ./entry { Ticks, fits }
import ./model/snapshot { Snapshot }
import ./race { Position }
import ./tournament { Span, Tournament }

// An advance of the positions from start up to, but not including, end.
pub data Step { start: Int, end: Int, ticks: Ticks }

// The positions from this one on get so many more ticks, or fewer if it's negative.
data Edge { position: Size, extra_ticks: ExtraTicks }
type ExtraTicks = i128 where -(1 << 64) <= it <= 1 << 64

// Returns the lowest position whose value would overflow if all of the steps were taken. The
// tournament mustn't be empty.
pub fn refused_position(tournament: Tournament, steps: [Step]) -> Position? {
  spec now = tournament.snapshot()

  proved require tournament.is_sound(), tournament.size() > 0, are_within(steps, tournament.size())
  claim fit_before(now, steps, result else tournament.size())
  claim if result is some(position) {
    position < tournament.size() and not fits(now.value_after(position, ticks_at(steps, position)))
  }

  // Usually every entry could take every step, and then there's no need to sort them.
  if tournament.all_surely_fit(capped(steps.sum(step => i128(step.ticks)))) { return none }

  edges = edges_of(steps, proof_only(tournament.size()))
  var start: Size = 0, ticks: i128 = 0
  for at, edge in edges {
    invariant start == if at == 0 { 0 } else { edges[at - 1].position }
    invariant ticks == edges[..at].sum(passed => passed.extra_ticks)
    invariant -at * (1 << 64) <= ticks <= at * (1 << 64)
    invariant fit_before(now, steps, start)

    if start < edge.position {
      prove every position in start..edge.position { ticks_at(steps, position) == ticks } by {
        passed_edges_add_up(edges, at, position)
      }

      prove ticks_at(steps, start) == ticks

      found = tournament.first_overflow_in(Span { start, end: edge.position }, capped(ticks))
      if found is not none { return found }
    }

    start = edge.position
    ticks += edge.extra_ticks
  }

  // Past the last edge, each position gets what the one past the end does, which is nothing.
  prove every position in start..tournament.size() { ticks_at(steps, position) == 0 } by {
    passed_edges_add_up(edges, edges.size, position)
    passed_edges_add_up(edges, edges.size, tournament.size())
    prove ticks_at(steps, tournament.size()) == 0
  }

  none
}

// Any value that moves at all overflows in 2^64 ticks, so more make no difference.
fn capped(ticks: i128) -> Ticks {
  proved require ticks >= 0

  min(ticks, 1 << 64)
}

// Returns both ends of every step, in order of position.
fn edges_of(steps: [Step], size: ProofOnly<Size>) -> List<Edge> {
  proved require are_within(steps, size)
  claim every edge in result { edge.position <= size }
  claim result.sorted((a, b) => a.position < b.position)
  claim every position: Int {
    extra_ticks_up_to(result, position) == ticks_at(steps, position)
  }

  var edges = List<Edge>()
  for step in steps {
    edges.push(Edge { position: step.start, extra_ticks: step.ticks })
    edges.push(Edge { position: step.end, extra_ticks: -step.ticks })
  }

  edges.sort_by_int(edge => edge.position)
  edges
}

// The claims are written in terms of these definitions, whose arithmetic is exact.

pub spec fn are_within(steps: [Step], size: Int) -> Bool {
  every step in steps { 0 <= step.start <= step.end <= size }
}

// The ticks of all the steps that cover a position.
pub spec fn ticks_at(steps: [Step], position: Int) -> Int {
  claim 0 <= result <= steps.sum(step => step.ticks)

  steps.sum(step => if step.start <= position < step.end { step.ticks } else { 0 })
}

// Whether the values at all the lower positions would fit after the steps.
pub spec fn fit_before(now: Snapshot, steps: [Step], end: Int) -> Bool {
  every position in 0..end { fits(now.value_after(position, ticks_at(steps, position))) }
}

spec fn extra_ticks_up_to(edges: [Edge], position: Int) -> Int {
  edges.sum(edge => if edge.position <= position { edge.extra_ticks } else { 0 })
}

proof fn passed_edges_add_up(edges: [Edge], passed: Int, position: Int) {
  require 0 <= passed <= edges.size
  require every i, edge in edges { (edge.position <= position) == (i < passed) }
  claim extra_ticks_up_to(edges, position) == edges[..passed].sum(edge => edge.extra_ticks)
}

pub proof fn step_adds_its_ticks(steps: [Step], at: Int, position: Int) {
  spec step = steps[at]

  require 0 <= at < steps.size

  claim ticks_at(steps[..at + 1], position)
    == ticks_at(steps[..at], position)
      + if step.start <= position < step.end { step.ticks } else { 0 }
  claim ticks_at(steps[..at + 1], position) <= ticks_at(steps, position)
}
