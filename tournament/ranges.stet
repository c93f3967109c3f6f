// Finds the leader and the total of a range, which mustn't be empty.

part of tournament

pub fn Tournament.leader_in(self, side: Side, range: Span) -> Contender {
  var leader: Contender? = none
  @each_piece(range, (contest, start, end) => {
    best = @best_of_lanes(contest, side, start, end)
    if leader is none or leader is some(so_far) and side.beats(best, so_far) { leader = best }
  })

  leader else panic("the range isn't empty")
}

pub fn Tournament.total_in(self, range: Span) -> i128 {
  var total: i128 = 0
  @each_piece(range, (contest, start, end) => { total += @sum_of_lanes(contest, start, end).value })
  total
}

// Cuts a range into pieces, at most two from each level, and each a run of one contest's lanes.
fn Tournament.each_piece(self, range: Span, visit: fn(Contest, Int, Int)) {
  (first, last) = (range.start, range.end - 1)
  var fork = @final()
  while fork.level > 0 and fork.lane_of(first) == fork.lane_of(last) {
    fork = @below(fork, fork.lane_of(first))
  }

  (first_lane, last_lane) = (fork.lane_of(first), fork.lane_of(last))
  if fork.level == 0 { return visit(fork, first_lane, last_lane + 1) }
  if first_lane + 1 < last_lane { visit(fork, first_lane + 1, last_lane) }

  // Follow both ends down, and take the lanes that are inside them.
  var left = @below(fork, first_lane), right = @below(fork, last_lane)
  while left.level > 0 {
    (left_lane, right_lane) = (left.lane_of(first), right.lane_of(last))
    if left_lane + 1 < width { visit(left, left_lane + 1, width) }
    if right_lane > 0 { visit(right, 0, right_lane) }
    (left, right) = (@below(left, left_lane), @below(right, right_lane))
  }

  visit(left, left.lane_of(first), width)
  visit(right, 0, right.lane_of(last) + 1)
}

fn Tournament.best_of_lanes(self, contest: Contest, side: Side, start: Int, end: Int) -> Contender {
  var best = @rival(contest, side, start)
  for lane in start + 1..end {
    rival = @rival(contest, side, lane)
    if side.is_better(rival.value, best.value) { best = rival }
  }

  best
}

fn Tournament.sum_of_lanes(self, contest: Contest, start: Int, end: Int) -> Sum {
  var sum = Sum {}
  for lane in start..end { sum = sum.plus(@sum_in_lane(contest, lane)) }
  sum
}
