// A balanced tree of contests, with an entry at each leaf.

import ./entry { Entry }
import ./race { Contender, Side }
import ./summary { Span, Summary }

pub type Tree = leaf(Contender) | contest(Box<Contest>)

pub type Contest { summary: Summary, left: Tree, right: Tree }

// Builds the tree for the entries in a span.
pub fn Tree.of(entries: [Entry], span: Span) -> Tree {
  require span.start < span.end <= entries.size

  if span.end - span.start == 1 {
    Entry { value, rate } = entries[span.start]
    return :leaf(Contender { position: span.start, value, rate })
  }

  middle = (span.start + span.end) / 2
  left = Tree.of(entries, Span { ..span, end: middle })
  right = Tree.of(entries, Span { ..span, start: middle })
  :contest(Box.of(Contest { summary: left.summary().join(right.summary()), left, right }))
}

// A leaf's summary is worked out when it's needed, since storing it would double the tree's size.
fn Tree.summary(self) -> Summary {
  match self {
    :leaf(only) => Summary.of(only)
    :contest(contest) => contest.summary
  }
}

pub fn Tree.span(self) -> Span {
  match self {
    :leaf(only) => Span { start: only.position, end: only.position + 1 }
    :contest(contest) => contest.summary.span
  }
}

pub fn Tree.get(self, position: Size) -> Entry {
  match self {
    :leaf(only) => only.entry()
    :contest(contest) => {
      if contest.left.span().has(position) {
        contest.left.get(position)
      } else {
        contest.right.get(position)
      }
    }
  }
}

// Returns the leader of this tree's entries that are in the range, if there are any.
pub fn Tree.leader(self, side: Side, range: Span) -> Contender? {
  if not range.overlaps(@span()) { return none }

  match self {
    :leaf(only) => only
    :contest(contest) => {
      if range.covers(@span()) { return contest.summary.standing(side).winner }

      left = contest.left.leader(side, range)
      right = contest.right.leader(side, range)
      if left is some(a) and right is some(b) and side.beats(b, a) {
        right
      } else {
        left else right
      }
    }
  }
}
