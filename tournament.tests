// Counts the contests that an advance reached, by giving each a mark that handing down would clear.
fn contests_redone(entries: [Entry], range: Span, ticks: Ticks) -> Int {
  var tree = Tree.of(entries, Span { start: 0, end: entries.size })
  mark(edit tree)
  tree.advance(range, ticks)
  unmarked(tree)
}

// Advances the tree by a tick for each of its levels, and leaves one pending in every contest.
fn mark(edit tree: Tree) {
  :contest(contest) = edit tree else return
  mark(edit contest.left)
  mark(edit contest.right)
  contest.summary = joint_summary(contest.left, contest.right)
  contest.defer(1)
}

fn unmarked(tree: Tree) -> Int {
  :contest(contest) = tree else return 0
  Int(contest.pending == 0) + unmarked(contest.left) + unmarked(contest.right)
}

const everything = Span { start: 0, end: 1024 }

// These are 1,000 apart, and move together. They fill ten levels of contests.
fn ladder() -> List<Entry> {
  List.filled_by(1024, i => Entry { value: 1000 * i, rate: 7 })
}

test "an advance in which nobody is overtaken redoes no contest" {
  expect contests_redone(ladder(), everything, 1_000_000_000) == 0
}

test "an advance of a range redoes only the contests that its ends cut through" {
  expect contests_redone(ladder(), Span { start: 1, end: 1023 }, 1) == 19
}

test "a contest is redone at the tick when it expires, with only those above it" {
  var entries = ladder()
  entries[300].rate += 1

  // It draws level with its neighbor after 1,000 ticks, ten of which pass in `mark`.
  expect contests_redone(entries, everything, 989) == 0
  expect contests_redone(entries, everything, 990) == 10
}
