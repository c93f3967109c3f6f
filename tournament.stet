// A balanced tree of contests, with an entry at each leaf.
//
// When time passes and no contest in a subtree expires, only the subtree's root is updated. It
// keeps the ticks as `pending`, and hands them down when something below it next has to change.
// Queries change nothing. They add up the pending ticks on their way down, as a subtree's `lag`.

import ./entry { Entry, Ticks }
import ./race { Contender, Side }
import ./summary { Span, Standing, Summary }

pub type Tree = leaf(Contender) | contest(Box<Contest>)

pub type Contest {
  summary: Summary,
  pub readonly pending: u64 = 0,
  pub readonly left: Tree,
  pub readonly right: Tree,
}

// Builds the tree for the entries in a span.
pub fn Tree.of(entries: [Entry], span: Span) -> Tree {
  require span.start < span.end <= entries.size

  if span.end - span.start == 1 {
    Entry { value, rate } = entries[span.start]
    return :leaf(Contender { position: span.start, value, rate })
  }

  middle = (span.start + span.end) / 2
  left = Tree.of(entries, Span { ..span, end: middle })
  right = Tree.of(entries, Span { ..span, start: middle })
  :contest(Box.of(Contest { summary: left.summary().join(right.summary()), left, right }))
}

// A leaf's summary is worked out when it's needed, since storing it would double the tree's size.
fn Tree.summary(self) -> Summary {
  match self {
    :leaf(only) => Summary.of(only)
    :contest(contest) => contest.summary
  }
}

pub fn Tree.span(self) -> Span {
  match self {
    :leaf(only) => Span { start: only.position, end: only.position + 1 }
    :contest(contest) => contest.summary.span
  }
}

pub fn Tree.standing(self, side: Side) -> Standing {
  match self {
    :leaf(only) => Standing.of(only)
    :contest(contest) => contest.summary.standing(side)
  }
}

pub fn Tree.get(self, position: Size, lag: u64 = 0) -> Entry {
  match self {
    :leaf(only) => only.entry().after(lag)
    :contest(contest) => {
      if contest.left.span().has(position) {
        contest.left.get(position, lag + contest.pending)
      } else {
        contest.right.get(position, lag + contest.pending)
      }
    }
  }
}

// Returns the leader of this tree's entries that are in the range, if there are any.
pub fn Tree.leader(self, side: Side, range: Span, lag: u64 = 0) -> Contender? {
  if not range.overlaps(@span()) { return none }

  match self {
    :leaf(only) => only.after(lag)
    :contest(contest) => {
      if range.covers(@span()) { return contest.summary.standing(side).winner.after(lag) }

      left = contest.left.leader(side, range, lag + contest.pending)
      right = contest.right.leader(side, range, lag + contest.pending)
      if left is some(a) and right is some(b) and side.beats(b, a) {
        right
      } else {
        left else right
      }
    }
  }
}

// Adds up the values of this tree's entries that are in the range.
pub fn Tree.total(self, range: Span, lag: u64 = 0) -> i128 {
  if not range.overlaps(@span()) { return 0 }

  match self {
    :leaf(only) => only.after(lag).value
    :contest(contest) => {
      if range.covers(@span()) { return contest.summary.total_after(lag) }

      below = lag + contest.pending
      contest.left.total(range, below) + contest.right.total(range, below)
    }
  }
}

// Returns the lowest position in the range whose value would overflow after the ticks, which
// include the tree's lag.
pub fn Tree.first_overflow(self, range: Span, ticks: i128) -> Size? {
  if not range.overlaps(@span()) { return none }

  match self {
    :leaf(only) => if ticks > try only.entry().headroom() { only.position } else { none }
    :contest(contest) => {
      if ticks <= contest.summary.headroom { return none }

      below = ticks + contest.pending
      contest.left.first_overflow(range, below) else contest.right.first_overflow(range, below)
    }
  }
}

// Advances this tree's entries that are in the range. None of them may overflow.
pub fn Tree.advance(edit self, range: Span, ticks: Ticks) {
  if not range.overlaps(@span()) { return }

  match edit self {
    :leaf(only) => only = only.after(ticks)
    :contest(contest) => {
      if range.covers(contest.summary.span) and ticks <= contest.summary.holds_for() {
        contest.defer(u64(ticks))
      } else {
        contest.advance_halves(range, ticks)
      }
    }
  }
}

fn Contest.advance_halves(edit self, range: Span, ticks: Ticks) {
  @hand_down()
  @left.advance(range, ticks)
  @right.advance(range, ticks)
  @replay()
}

pub fn Tree.set(edit self, position: Size, entry: Entry) {
  match edit self {
    :leaf(only) => only = Contender { position, value: entry.value, rate: entry.rate }
    :contest(contest) => contest.set(position, entry)
  }
}

fn Contest.set(edit self, position: Size, entry: Entry) {
  @hand_down()
  if @left.span().has(position) { @left.set(position, entry) } else { @right.set(position, entry) }
  @replay()
}

// Decides the contest again. Its halves have to be up to date.
fn Contest.replay(edit self) { @summary = @left.summary().join(@right.summary()) }

// Lets ticks pass without visiting the halves. The summary has to hold for that long.
fn Contest.defer(edit self, ticks: u64) {
  @summary = @summary.after(ticks)
  @pending += ticks
}

fn Tree.defer(edit self, ticks: u64) {
  match edit self {
    :leaf(only) => only = only.after(ticks)
    :contest(contest) => contest.defer(ticks)
  }
}

// Brings both halves up to date.
fn Contest.hand_down(edit self) {
  @left.defer(@pending)
  @right.defer(@pending)
  @pending = 0
}
