// A balanced tree of contests, with an entry at each leaf.
//
// When time passes and no contest in a subtree expires, only the subtree's root is updated. It
// keeps the ticks as `pending`, and hands them down when something below it next has to change.
// Queries change nothing. They add up the pending ticks on their way down, as a subtree's `lag`.

part proofs/tournament

import ./entry { Entry, Ticks, fits, fits_within_headroom }
import ./race { Contender, Position, Side }
import ./summary {
  Span, Standing, Summary, fits_throughout, is_sum_of, joins_caught_up, joins_later,
  outlasts_throughout,
}

pub type Tree = leaf(Contender) | contest(Box<Contest>)

pub type Contest {
  summary: Summary,
  pub readonly pending: u64 = 0,
  pub readonly left: Tree,
  pub readonly right: Tree,
}
  claim @summary.is_safe()
  claim @summary.joins(@left.summary(), @right.summary(), @pending)
  claim @left.span().start < @left.span().end < @right.span().end

// Builds the tree for the entries in a span.
pub fn Tree.of(entries: [Entry], span: Span) -> Tree {
  require span.start < span.end <= entries.size
  decreases span.end - span.start
  claim terminates
  claim result.span() == span
  claim every i in span.start..span.end { result.has_entry(i, entries[i]) }

  if span.end - span.start == 1 {
    Entry { value, rate } = entries[span.start]
    return :leaf(Contender { position: span.start, value, rate })
  }

  middle = (span.start + span.end) / 2

  // allow(deep-input): each level halves the span, so there are at most 56.
  left = Tree.of(entries, Span { ..span, end: middle })
  right = Tree.of(entries, Span { ..span, start: middle })
  :contest(Box.of(Contest { summary: joint_summary(left, right), left, right }))
}

// A leaf's summary is worked out when it's needed, since storing it would double the tree's size.
pub fn Tree.summary(self) -> Summary {
  match self {
    :leaf(only) => Summary.of(only)
    :contest(contest) => contest.summary
  }
}

pub fn Tree.span(self) -> Span {
  match self {
    :leaf(only) => Span { start: only.position, end: only.position + 1 }
    :contest(contest) => contest.summary.span
  }
}

pub fn Tree.standing(self, side: Side) -> Standing {
  match self {
    :leaf(only) => Standing.of(only)
    :contest(contest) => contest.summary.standing(side)
  }
}

pub fn Tree.get(self, position: Position, lag: u64 = 0) -> Entry {
  proved require @span().has(position) and lag <= @summary().headroom
  claim result.value == @value_after(position, lag) and result.rate == @rate_at(position)

  match self {
    :leaf(only) => only.entry().after(lag)
    :contest(contest) => {
      if contest.left.span().has(position) {
        contest.left.get(position, lag + contest.pending)
      } else {
        contest.right.get(position, lag + contest.pending)
      }
    }
  }
}

// Returns the leader of this tree's entries that are in the range, if there are any.
pub fn Tree.leader(self, side: Side, range: Span, lag: u64 = 0) -> Contender? {
  proved require lag <= @summary().holds_for()
  claim (result is not none) == range.overlaps(@span())
  claim if result is some(leader) {
    range.has(leader.position)
      and @span().has(leader.position)
      and leader.value == @value_after(leader.position, lag)
      and leader.rate == @rate_at(leader.position)
  }

  claim if result is some(leader) {
    every i in range.start..range.end {
      if @span().has(i) {
        not side.ranks_above(@value_after(i, lag), i, leader.value, leader.position)
      }
    }
  }

  if not range.overlaps(@span()) { return none }

  match self {
    :leaf(only) => only.after(lag)
    :contest(contest) => {
      if range.covers(@span()) {
        proof winner_is_an_entry(self, side)
        prove every i in @span().start..@span().end { @trails_winner(side, i, lag) } by {
          winner_leads(self, side, i, lag)
        }

        return contest.summary.standing(side).winner.after(lag)
      }

      left = contest.left.leader(side, range, lag + contest.pending)
      right = contest.right.leader(side, range, lag + contest.pending)
      if left is some(a) and right is some(b) and side.beats(b, a) {
        right
      } else {
        left else right
      }
    }
  }
}

// Adds up the values of this tree's entries that are in the range.
pub fn Tree.total(self, range: Span, lag: u64 = 0) -> i128 {
  proved require lag <= @summary().holds_for()
  spec start = max(range.start, @span().start)
  spec end = min(range.end, @span().end)
  claim result == @sum_after(start, end, lag) and is_sum_of(max(end - start, 0), result)

  if not range.overlaps(@span()) { return 0 }

  match self {
    :leaf(only) => only.after(lag).value
    :contest(contest) => {
      if range.covers(@span()) {
        proof total_is_sum(self, lag)
        return contest.summary.total_after(lag)
      }

      proof sum_of_halves(self, start, end, lag)

      below = lag + contest.pending
      contest.left.total(range, below) + contest.right.total(range, below)
    }
  }
}

// Returns the lowest position in the range whose value would overflow after the ticks, which
// include the tree's lag.
pub fn Tree.first_overflow(self, range: Span, ticks: i128) -> Position? {
  proved require 0 <= ticks <= (1 << 64) + @summary().headroom
  claim if result is some(first) {
    range.has(first) and @span().has(first) and not fits(@value_after(first, ticks))
  }

  claim every i in range.start..(result else range.end) {
    if @span().has(i) { fits(@value_after(i, ticks)) }
  }

  if not range.overlaps(@span()) { return none }

  match self {
    :leaf(only) => if ticks > try only.entry().headroom() { only.position } else { none }
    :contest(contest) => {
      if ticks <= contest.summary.headroom {
        prove every i in @span().start..@span().end { fits(@value_after(i, ticks)) } by {
          value_fits(self, i, ticks)
        }

        return none
      }

      below = ticks + contest.pending
      contest.left.first_overflow(range, below) else contest.right.first_overflow(range, below)
    }
  }
}

// Advances this tree's entries that are in the range. None of them may overflow.
pub fn Tree.advance(edit self, range: Span, ticks: Ticks) {
  proved require every i in range.start..range.end {
    if @span().has(i) { fits(@value_after(i, ticks)) }
  }

  decreases @span().end - @span().start
  claim terminates
  claim @span() == (old self).span()
  claim every i in @span().start..@span().end {
    @has_moved(old self, i, if range.has(i) { ticks } else { 0 })
  }

  if not range.overlaps(@span()) { return }

  match edit self {
    :leaf(only) => {
      prove fits((old self).value_after(only.position, ticks))
      only = only.after(ticks)
    }
    :contest(contest) => {
      if range.covers(contest.summary.span) and ticks <= contest.summary.holds_for() {
        return contest.defer(u64(ticks))
      }

      contest.hand_down()

      // Each half now has the values that the whole had, so they fit after the ticks too.
      prove contest.left.agrees_with(old self) and contest.right.agrees_with(old self)

      // allow(deep-input): the tree is balanced.
      contest.left.advance(range, ticks)
      contest.right.advance(range, ticks)
      contest.summary = joint_summary(contest.left, contest.right)
    }
  }
}

pub fn Tree.set(edit self, position: Position, entry: Entry) {
  proved require @span().has(position)
  decreases @span().end - @span().start
  claim terminates
  claim @span() == (old self).span() and @has_entry(position, entry)
  claim every i in @span().start..@span().end { i == position or @has_moved(old self, i, 0) }

  match edit self {
    :leaf(only) => only = Contender { position, value: entry.value, rate: entry.rate }
    :contest(contest) => {
      contest.hand_down()
      if contest.left.span().has(position) {
        // allow(deep-input): the tree is balanced.
        contest.left.set(position, entry)
      } else {
        contest.right.set(position, entry)
      }

      contest.summary = joint_summary(contest.left, contest.right)
    }
  }
}

fn joint_summary(left: Tree, right: Tree) -> Summary {
  proved require left.span().end == right.span().start

  left.summary().join(right.summary())
}

// Lets ticks pass without visiting the halves. The summary has to hold for that long.
fn Contest.defer(edit self, ticks: u64) {
  proved require ticks <= @summary.holds_for()

  proof joins_later(@summary, @left.summary(), @right.summary(), @pending, ticks)
  @summary = @summary.after(ticks)
  @pending += ticks
}

fn Tree.defer(edit self, ticks: u64) {
  proved require ticks <= @summary().holds_for()
  claim @summary().continues((old self).summary(), ticks)
  claim every i in @span().start..@span().end { @has_moved(old self, i, ticks) }

  match edit self {
    :leaf(only) => only = only.after(ticks)
    :contest(contest) => contest.defer(ticks)
  }
}

// Brings both halves up to date.
fn Contest.hand_down(edit self) {
  @left.defer(@pending)
  @right.defer(@pending)
  proof joins_caught_up(
    @summary,
    (old @left).summary(),
    (old @right).summary(),
    @pending,
    @left.summary(),
    @right.summary(),
  )
  @pending = 0
}

// The claims are written in terms of these definitions, which look at just one leaf.

pub spec fn Tree.rate_at(self, position: Int) -> Int {
  match self {
    :leaf(only) => only.rate
    :contest(contest) => if contest.left.span().has(position) {
      contest.left.rate_at(position)
    } else {
      contest.right.rate_at(position)
    }
  }
}

pub spec fn Tree.value_at(self, position: Int) -> Int {
  match self {
    :leaf(only) => only.value
    :contest(contest) => {
      stored = if contest.left.span().has(position) {
        contest.left.value_at(position)
      } else {
        contest.right.value_at(position)
      }

      stored + @rate_at(position) * contest.pending
    }
  }
}

pub spec fn Tree.value_after(self, position: Int, ticks: Int) -> Int {
  @value_at(position) + @rate_at(position) * ticks
}

pub spec fn Tree.sum_after(self, start: Int, end: Int, ticks: Int) -> Int {
  decreases max(end - start, 0)

  if start < end {
    @sum_after(start, end - 1, ticks) + @value_after(end - 1, ticks)
  } else {
    0
  }
}

pub spec fn Tree.has_entry(self, position: Int, entry: Entry) -> Bool {
  @value_at(position) == entry.value and @rate_at(position) == entry.rate
}

pub spec fn Tree.has_moved(self, before: Tree, position: Int, ticks: Int) -> Bool {
  @value_at(position) == before.value_after(position, ticks)
    and @rate_at(position) == before.rate_at(position)
}

spec fn Tree.agrees_with(self, whole: Tree) -> Bool {
  every i in @span().start..@span().end { @has_moved(whole, i, 0) }
}
