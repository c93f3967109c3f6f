// Finds the leader and the total of a range, which mustn't be empty.

part of tournament

// An answer about a range, which is built up a piece at a time.
trait Summary {
  // Whether it's the answer for these positions.
  spec is_of(self, tournament: Tournament, start: Int, end: Int) -> Bool

  // Takes in a run of a contest's lanes, whose entries are next to those that it has.
  inline extend(edit self, tournament: Tournament, contest: Contest, start: Int, end: Int)
    proved require tournament.is_sound(), tournament.has_piece(contest, start, end)
    proved require any other: Int {
      @is_of(tournament, other, tournament.edge_of(contest.node(), start))
        or @is_of(tournament, tournament.edge_of(contest.node(), end), other)
    }
    claim is_extended(self, old self, tournament, contest.node(), start, end)
}

// Until the end, the leader's position is just where a rival's entries start. That rival plays at
// this level.
data BestSoFar { side: Side, leader: Contender, level: Level }

// This loses to any entry.
fn nobody(side: Side) -> Contender {
  Contender { position: (1 << 56) - 1, value: side.worst(), rate: 0 }
}

BestSoFar is Summary {
  spec fn is_of(self, tournament: Tournament, start: Int, end: Int) -> Bool {
    opaque

    if start == end { return @leader == nobody(@side) }

    rival = Node.over(@leader.position, @level - 1)
    position = tournament.position_of(rival, @side)
    start <= @leader.position <= position < end <= tournament.size()
      and @level <= tournament.final_level
      and tournament.snapshot().is_leader(placed(@leader.entry(), position), @side, start, end)
  }

  inline fn extend(edit self, tournament: Tournament, contest: Contest, start: Int, end: Int) {
    best = tournament.best_of_lanes(contest, @side, start, end)
    proof best_rival_leads(tournament, contest.node(), @side, best, start, end)
    rival = Contender { ..best, position: contest.start_of(best.position) }
    proof spanned_by(contest.node().child(best.position), rival.position)
    if @side.beats(rival, @leader) { (@leader, @level) = (rival, contest.level) }
  }
}

data TotalSoFar { total: i128 = 0 }

TotalSoFar is Summary {
  spec fn is_of(self, tournament: Tournament, start: Int, end: Int) -> Bool {
    0 <= start <= end <= tournament.size() and @total == tournament.snapshot().total(start, end)
  }

  inline fn extend(edit self, tournament: Tournament, contest: Contest, start: Int, end: Int) {
    spec now = tournament.snapshot()
    spec node = contest.node()

    proof has_lanes(tournament, node)
    spec (from, to) = (tournament.edge_of(node, start), tournament.edge_of(node, end))
    prove every other in 0..=from {
      now.total(other, to) == now.total(other, from) + now.total(from, to)
        and is_small(now.total(other, from))
    } by {
      totals_split(now, other, from, to)
      totals_are_bounded(now, other, from, 0)
    }

    prove every other in to..=tournament.size() {
      now.total(from, other) == now.total(from, to) + now.total(to, other)
        and is_small(now.total(to, other))
    } by {
      totals_are_bounded(now, to, other, 0)
    }

    @total += tournament.total_of_lanes(contest, start, end)
  }
}

pub simd fn Tournament.leader_in(self, side: Side, range: Span) -> Contender {
  proved require @is_sound(), range.start < range.end <= @size()
  claim @snapshot().is_leader(result, side, range.start, range.end)

  simd512.enable()
  match side {
    :max => @best_in(:max, range)
    :min => @best_in(:min, range)
  }
}

inline fn Tournament.best_in(self, side: Side, range: Span) -> Contender {
  proved require @is_sound(), range.start < range.end <= @size()
  claim @snapshot().is_leader(result, side, range.start, range.end)

  var best = BestSoFar { side, leader: nobody(side), level: 0 }
  @summarize(range, edit best)
  BestSoFar { leader, level, .. } = best
  proof index_is_shift(leader.position, level - 1)
  proof spanned_by(Node.over(leader.position, level - 1), leader.position)
  Contender {
    ..leader,
    position: @winning_position(level, leader.position >> (lane_bits * level), side),
  }
}

pub simd fn Tournament.total_in(self, range: Span) -> i128 {
  proved require @is_sound(), range.start < range.end <= @size()
  claim result == @snapshot().total(range.start, range.end)

  simd512.enable()
  var sum = TotalSoFar {}
  @summarize(range, edit sum)
  sum.total
}

inline fn Tournament.best_of_lanes(
  self,
  contest: Contest,
  side: Side,
  start: Int,
  end: Int,
) -> Contender {
  proved require @is_sound(), @has_piece(contest, start, end)
  claim @field(contest.node()).is_best(side, result, start, end)

  if not @has_rows(contest) { return @plain_best_of_lanes(contest, side, start, end) }

  proof rivals_are_narrow(self, contest.node())
  @rival_with(contest, side, @rivals(contest, side).best_key(side, start, end))
}

// This isn't inline, since its loops would make the compiler choose slower loads for the rows.
fn Tournament.plain_best_of_lanes(
  self,
  contest: Contest,
  side: Side,
  start: Int,
  end: Int,
) -> Contender {
  proved require @has_piece(contest, start, end)
  claim @field(contest.node()).is_best(side, result, start, end)

  match side {
    :max => @plain_best(contest, :max, start, end)
    :min => @plain_best(contest, :min, start, end)
  }
}

inline fn Tournament.total_of_lanes(self, contest: Contest, start: Int, end: Int) -> i128 {
  proved require @can_add_up(contest, start, end)
  claim result == @total_in_lanes(contest.node(), start, end) and is_small(result)

  proof lanes_are_bounded(self, contest.node(), start, end)
  if not @has_rows(contest) { return @plain_sum_of_lanes(contest, start, end).value }
  if contest.level == 0 {
    values = @block(contest).values
    proof totals_add_up(self, contest.node(), values, start, end)
    return rows.sum(values, start, end)
  }

  totals = @results[@home_below(contest)].narrow_totals(contest.now)
  proof {
    has_children(self, contest.node())
    totals_below_fit(self, contest.node())
    totals_add_up(self, contest.node(), totals, start, end)
  }

  rows.sum(totals, start, end)
}

inline fn Tournament.rate_of_lanes(self, contest: Contest, start: Int, end: Int) -> i128 {
  proved require @can_add_up(contest, start, end)
  claim result == @rate_in_lanes(contest.node(), start, end) and is_small(result)

  proof lanes_are_bounded(self, contest.node(), start, end)
  if not @has_rows(contest) { return @plain_sum_of_lanes(contest, start, end).rate }
  if contest.level == 0 {
    rates = @block(contest).rates
    proof rates_add_up(self, contest.node(), rates, start, end)
    return rows.sum(rates, start, end)
  }

  rates = @results[@home_below(contest)].total_rates
  proof {
    totals_below_fit(self, contest.node())
    rates_add_up(self, contest.node(), rates, start, end)
  }

  rows.sum(rates, start, end)
}

// Cuts a range into pieces, at most two from each level, and each a run of one contest's lanes.
inline fn Tournament.summarize<S: Summary>(self, range: Span, edit summary: S) {
  proved require @is_sound(), range.start < range.end <= @size()
  proved require every position in 0..=@size() { summary.is_of(self, position, position) }
  claim summary.is_of(self, range.start, range.end)

  (first, last) = (range.start, range.end - 1)
  var fork = @final()
  while fork.level > 0 and fork.lane_of(first) == fork.lane_of(last) {
    decreases fork.level

    proof has_lanes(self, fork.node())
    fork = @below(fork, fork.lane_of(first))
  }

  proof has_lanes(self, fork.node())
  (first_lane, last_lane) = (fork.lane_of(first), fork.lane_of(last))
  spec inner = @edge_of(fork.node(), if fork.level == 0 { first_lane } else { first_lane + 1 })
  prove summary.is_of(self, inner, inner)
  if fork.level == 0 { return summary.extend(self, fork, first_lane, last_lane + 1) }
  if first_lane + 1 < last_lane { summary.extend(self, fork, first_lane + 1, last_lane) }

  // Follow both ends down, and take the lanes that are inside them.
  var left = @below(fork, first_lane), right = @below(fork, last_lane)
  while left.level > 0 {
    invariant @is_at(left)
      and @is_at(right)
      and left.level == right.level
      and left.index < right.index
    invariant left.node().spans(first) and right.node().spans(last)
    invariant summary.is_of(self, left.node().stop(), right.node().start())
    decreases left.level

    proof has_lanes(self, left.node())
    proof has_lanes(self, right.node())
    (left_lane, right_lane) = (left.lane_of(first), right.lane_of(last))
    if left_lane + 1 < width { summary.extend(self, left, left_lane + 1, width) }
    prove summary.is_of(self, left.node().child(left_lane).stop(), right.node().start())
    if right_lane > 0 { summary.extend(self, right, 0, right_lane) }
    (left, right) = (@below(left, left_lane), @below(right, right_lane))
  }

  proof has_lanes(self, left.node())
  proof has_lanes(self, right.node())
  summary.extend(self, left, left.lane_of(first), width)
  prove summary.is_of(self, first, right.node().start())
  summary.extend(self, right, 0, right.lane_of(last) + 1)
}

fn Tournament.plain_sum_of_lanes(self, contest: Contest, start: Int, end: Int) -> Sum {
  spec node = contest.node()

  proved require @can_add_up(contest, start, end)
  claim @adds_up_to(node, start, end, result)

  var sum = Sum {}
  if contest.level == 0 {
    @each_rival(contest, :max, start, end, (_lane, entry) => {
      invariant @adds_up_to(node, start, _lane, sum)

      proof lanes_are_bounded(self, node, start, _lane)
      proof lane_adds(self, node, start, _lane)
      sum = sum.plus(Sum { value: entry.value, rate: entry.rate })
    })
  } else {
    below = @results[@home_below(contest)]
    for lane in start..end {
      invariant @adds_up_to(node, start, lane, sum)

      proof {
        has_child(self, node, lane)
        books_are_small(self, node.child(lane))
        lanes_are_bounded(self, node, start, lane)
        lane_adds(self, node, start, lane)
      }

      sum = sum.plus(below.sum(lane, contest.now +% below.offsets[lane]))
    }
  }

  sum
}

spec fn Tournament.has_piece(self, contest: Contest, start: Int, end: Int) -> Bool {
  @is_at(contest) and 0 <= start < end <= @lanes_of(contest.node())
}

// Whether a summary of the entries on either side of a piece now has that piece too.
spec fn is_extended<S: Summary>(
  summary: S,
  before: S,
  tournament: Tournament,
  node: Node,
  start: Int,
  end: Int,
) -> Bool {
  (from, to) = (tournament.edge_of(node, start), tournament.edge_of(node, end))
  every other: Int {
    (if other <= from and before.is_of(tournament, other, from) {
      summary.is_of(tournament, other, to)
    })
      and (if other >= to and before.is_of(tournament, to, other) {
        summary.is_of(tournament, from, other)
      })
  }
}
