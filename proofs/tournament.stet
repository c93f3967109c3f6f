// Each contest's claim only relates it to its halves. These lemmas work out from that, by
// induction, what a summary says about all the entries below it.

part of tournament

spec fn Contest.half_with(self, position: Int) -> Tree {
  if @left.span().has(position) { @left } else { @right }
}

pub proof fn winner_is_an_entry(tree: Tree, side: Side) {
  spec winner = tree.standing(side).winner

  claim tree.span().has(winner.position) and tree.has_entry(winner.position, winner.entry())

  if tree is :contest(contest) {
    winner_is_an_entry(contest.left, side)
    winner_is_an_entry(contest.right, side)
  }
}

pub spec fn Tree.trails_winner(self, side: Side, position: Int, ticks: Int) -> Bool {
  winner = @standing(side).winner
  not side.ranks_above(
    @value_after(position, ticks),
    position,
    winner.value_after(ticks),
    winner.position,
  )
}

// No entry passes the winner for as long as its standing holds.
pub proof fn winner_leads(tree: Tree, side: Side, position: Int, ticks: Int) {
  require tree.span().has(position), 0 <= ticks <= tree.standing(side).holds_for
  claim tree.trails_winner(side, position, ticks)

  if tree is :contest(contest) {
    half = contest.half_with(position)
    outlasts_throughout(tree.standing(side), side, half.standing(side), contest.pending, ticks)
    winner_leads(half, side, position, contest.pending + ticks)
  }
}

pub proof fn value_fits(tree: Tree, position: Int, ticks: Int) {
  require tree.span().has(position), 0 <= ticks <= tree.summary().headroom
  claim fits(tree.value_after(position, ticks))

  match tree {
    :leaf(only) => fits_within_headroom(only.entry(), ticks)
    :contest(contest) => value_fits(contest.half_with(position), position, contest.pending + ticks)
  }
}
