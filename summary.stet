// What the tournament remembers about a span of entries, so that it needn't look at them again.

import ./race { Contender, Side }

// The positions from start up to, but not including, end.
pub data Span { start: Size, end: Size }

pub fn Span.has(self, position: Int) -> Bool { @start <= position < @end }

pub fn Span.covers(self, other: Span) -> Bool { @start <= other.start and other.end <= @end }

pub fn Span.overlaps(self, other: Span) -> Bool { max(@start, other.start) < min(@end, other.end) }

// How the contest for one side stands.
pub data Standing { winner: Contender }

fn Standing.of(only: Contender) -> Standing { Standing { winner: only } }

fn play(side: Side, left: Standing, right: Standing) -> Standing {
  Standing {
    winner: if side.beats(right.winner, left.winner) { right.winner } else { left.winner },
  }
}

pub data Summary { span: Span, max: Standing, min: Standing }

pub fn Summary.of(only: Contender) -> Summary {
  Summary {
    span: Span { start: only.position, end: only.position + 1 },
    max: Standing.of(only),
    min: Standing.of(only),
  }
}

// Plays the winners of two neighboring spans against each other.
pub fn Summary.join(self, right: Summary) -> Summary {
  Summary {
    span: Span { start: @span.start, end: right.span.end },
    max: play(:max, @max, right.max),
    min: play(:min, @min, right.min),
  }
}

pub fn Summary.standing(self, side: Side) -> Standing {
  match side {
    :max => @max
    :min => @min
  }
}
