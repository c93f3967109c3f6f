// Each contest's claim only relates it to its halves. These lemmas work out from that, by
// induction, what a summary says about all the entries below it.

part of tournament

spec fn Contest.half_with(self, position: Int) -> Tree {
  if @left.span().has(position) { @left } else { @right }
}

pub proof fn winner_is_an_entry(tree: Tree, side: Side) {
  spec winner = tree.standing(side).winner

  claim tree.span().has(winner.position) and tree.has_entry(winner.position, winner.entry())

  if tree is :contest(contest) {
    winner_is_an_entry(contest.left, side)
    winner_is_an_entry(contest.right, side)
  }
}

pub spec fn Tree.trails_winner(self, side: Side, position: Int, ticks: Int) -> Bool {
  winner = @standing(side).winner
  not side.ranks_above(
    @value_after(position, ticks),
    position,
    winner.value_after(ticks),
    winner.position,
  )
}

// No entry passes the winner for as long as its standing holds.
pub proof fn winner_leads(tree: Tree, side: Side, position: Int, ticks: Int) {
  require tree.span().has(position), 0 <= ticks <= tree.standing(side).holds_for
  claim tree.trails_winner(side, position, ticks)

  if tree is :contest(contest) {
    half = contest.half_with(position)
    outlasts_throughout(tree.standing(side), side, half.standing(side), contest.pending, ticks)
    winner_leads(half, side, position, contest.pending + ticks)
  }
}

pub proof fn value_fits(tree: Tree, position: Int, ticks: Int) {
  require tree.span().has(position), 0 <= ticks <= tree.summary().headroom
  claim fits(tree.value_after(position, ticks))

  match tree {
    :leaf(only) => fits_within_headroom(only.entry(), ticks)
    :contest(contest) => value_fits(contest.half_with(position), position, contest.pending + ticks)
  }
}

proof fn sum_of_halves(tree: Tree, start: Int, end: Int, ticks: Int) {
  require tree.span().start <= start, end <= tree.span().end
  decreases max(end - start, 0)
  claim if tree is :contest(contest) {
    middle = contest.left.span().end
    below = contest.pending + ticks
    tree.sum_after(start, end, ticks)
      == contest.left.sum_after(start, min(middle, end), below)
        + contest.right.sum_after(max(start, middle), end, below)
  }

  if start < end { sum_of_halves(tree, start, end - 1, ticks) }
}

proof fn total_is_sum(tree: Tree, ticks: Int) {
  spec summary = tree.summary()
  claim summary.total + summary.total_rate * ticks
    == tree.sum_after(summary.span.start, summary.span.end, ticks)

  if tree is :contest(contest) {
    sum_of_halves(tree, summary.span.start, summary.span.end, ticks)
    total_is_sum(contest.left, contest.pending + ticks)
    total_is_sum(contest.right, contest.pending + ticks)
  }
}

pub proof fn best_rate_is_best(tree: Tree, side: Side, position: Int) {
  require tree.span().has(position)
  claim not side.prefers(tree.rate_at(position), tree.standing(side).best_rate)

  if tree is :contest(contest) {
    best_rate_is_best(contest.half_with(position), side, position)
  }
}
