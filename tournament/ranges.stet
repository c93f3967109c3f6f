// Finds the leader and the total of a range, which mustn't be empty.

part of tournament

pub simd fn Tournament.leader_in(self, side: Side, range: Span) -> Contender {
  simd512.enable()
  match side {
    :max => @best_in(:max, range)
    :min => @best_in(:min, range)
  }
}

inline fn Tournament.best_in(self, side: Side, range: Span) -> Contender {
  // This loses to any entry. Until the end, a position is just where the rival's entries start.
  var leader = Contender { position: (1 << 56) - 1, value: side.worst(), rate: 0 }, level = 0
  @each_piece(range, (contest, start, end) => {
    best = if @has_rows(contest) {
      @rival_with(contest, side, @rivals(contest, side).best_key(side, start, end))
    } else {
      @plain_best(contest, side, start, end)
    }

    placed = Contender { ..best, position: contest.start_of(best.position) }
    if side.beats(placed, leader) { (leader, level) = (placed, contest.level) }
  })

  Contender {
    ..leader,
    position: @winning_position(level, leader.position >> (lane_bits * level), side),
  }
}

pub simd fn Tournament.total_in(self, range: Span) -> i128 {
  simd512.enable()
  var total: i128 = 0
  @each_piece(range, (contest, start, end) => { total += @total_of_lanes(contest, start, end) })
  total
}

inline fn Tournament.total_of_lanes(self, contest: Contest, start: Int, end: Int) -> i128 {
  proved require @can_add_up(contest, start, end)
  claim result == @total_in_lanes(contest.node(), start, end) and is_small(result)

  proof lanes_are_bounded(self, contest.node(), start, end)
  if not @has_rows(contest) { return @plain_sum_of_lanes(contest, start, end).value }
  if contest.level == 0 {
    values = @block(contest).values
    proof totals_add_up(self, contest.node(), values, start, end)
    return rows.sum(values, start, end)
  }

  totals = @results[@home_below(contest)].narrow_totals(contest.now)
  proof {
    has_children(self, contest.node())
    totals_below_fit(self, contest.node())
    totals_add_up(self, contest.node(), totals, start, end)
  }

  rows.sum(totals, start, end)
}

inline fn Tournament.rate_of_lanes(self, contest: Contest, start: Int, end: Int) -> i128 {
  proved require @can_add_up(contest, start, end)
  claim result == @rate_in_lanes(contest.node(), start, end) and is_small(result)

  proof lanes_are_bounded(self, contest.node(), start, end)
  if not @has_rows(contest) { return @plain_sum_of_lanes(contest, start, end).rate }
  if contest.level == 0 {
    rates = @block(contest).rates
    proof rates_add_up(self, contest.node(), rates, start, end)
    return rows.sum(rates, start, end)
  }

  rates = @results[@home_below(contest)].total_rates
  proof {
    has_children(self, contest.node())
    totals_below_fit(self, contest.node())
    rates_add_up(self, contest.node(), rates, start, end)
  }

  rows.sum(rates, start, end)
}

// Cuts a range into pieces, at most two from each level, and each a run of one contest's lanes.
inline fn Tournament.each_piece(self, range: Span, visit: fn(Contest, Int, Int)) {
  (first, last) = (range.start, range.end - 1)
  var fork = @final()
  while fork.level > 0 and fork.lane_of(first) == fork.lane_of(last) {
    fork = @below(fork, fork.lane_of(first))
  }

  (first_lane, last_lane) = (fork.lane_of(first), fork.lane_of(last))
  if fork.level == 0 { return visit(fork, first_lane, last_lane + 1) }
  if first_lane + 1 < last_lane { visit(fork, first_lane + 1, last_lane) }

  // Follow both ends down, and take the lanes that are inside them.
  var left = @below(fork, first_lane), right = @below(fork, last_lane)
  while left.level > 0 {
    (left_lane, right_lane) = (left.lane_of(first), right.lane_of(last))
    if left_lane + 1 < width { visit(left, left_lane + 1, width) }
    if right_lane > 0 { visit(right, 0, right_lane) }
    (left, right) = (@below(left, left_lane), @below(right, right_lane))
  }

  visit(left, left.lane_of(first), width)
  visit(right, 0, right.lane_of(last) + 1)
}

fn Tournament.plain_sum_of_lanes(self, contest: Contest, start: Int, end: Int) -> Sum {
  spec node = contest.node()

  proved require @can_add_up(contest, start, end)
  claim @adds_up_to(node, start, end, result)

  var sum = Sum {}
  if contest.level == 0 {
    @each_rival(contest, :max, start, end, (_lane, entry) => {
      invariant @adds_up_to(node, start, _lane, sum)

      proof lanes_are_bounded(self, node, start, _lane)
      proof lane_adds(self, node, start, _lane)
      sum = sum.plus(Sum { value: entry.value, rate: entry.rate })
    })
  } else {
    below = @results[@home_below(contest)]
    for lane in start..end {
      invariant @adds_up_to(node, start, lane, sum)

      proof {
        has_child(self, node, lane)
        books_are_small(self, node.child(lane))
        lanes_are_bounded(self, node, start, lane)
        lane_adds(self, node, start, lane)
      }

      sum = sum.plus(below.sum(lane, contest.now +% below.offsets[lane]))
    }
  }

  sum
}
