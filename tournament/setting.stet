// Replaces one entry, and mends the contests above it.

part of tournament

pub simd fn Tournament.set(edit self, position: Position, entry: Entry) {
  proved require @is_sound(), position < @size()
  claim @is_sound() and @size() == (old self).size()
  claim every other: Int {
    @snapshot().at(other) == if other == position { entry } else { (old self).snapshot().at(other) }
  }

  simd512.enable()
  if @is_large() { @prefetch_path(position) }

  [highest, lowest] = @extremes()
  block = @contest_of(position)
  scale = Scale.of([highest, lowest, entry])
  (@is_narrow, @scale) = (scale.is_narrow(@entries.size), proof_only(scale))
  replaced = replace(edit @entries[position], entry.before(block.now)).after(block.now)
  spec unmended = self
  proof {
    wrote_entry(self, old self, position)
    has_entry(self, position)
    has_entry(old self, position)
    prove @is_scaled()
    other_blocks_are_kept(self, old self, position)
    middling_rates_are_harmless(self, old self, position)
    prove every node: Node {
      if @has(node) { @books(node).is_small() }
    } by {
      books_are_small(old self, node)
    }
  }

  change = Sum { value: i128(entry.value) - replaced.value, rate: i128(entry.rate) - replaced.rate }
  @mend_sums(block, proof_only(position), change)
  spec totaled = self
  proof sums_are_mended(self, old self, position, change)
  proof rates_are_kept(self, unmended, block.node())
  @mend_best_rates(block, replaced, entry)
  spec rated = self
  proof verdicts_are_kept(self, unmended, block.node())
  @mend_winners(block)
  proof rates_are_kept(self, rated, block.node())
  proof totals_are_kept(self, totaled)

  // A caller that replaces a leader is likely to replace the next one too.
  if @is_large() {
    if replaced.value == highest.value { @prefetch_path(@leader(:max).position) }
    if replaced.value == lowest.value { @prefetch_path(@leader(:min).position) }
  }
}

inline fn Tournament.mend_sums(edit self, block: Contest, position: ProofOnly<Int>, change: Sum) {
  proved require @is_at(block), block.level == 0, block.node().spans(position)
  proved require is_small(change.value), is_small(change.rate)
  proved require every node: Node {
    if @has(node) { @books(node).is_small() }
  }

  claim @has_stood_still(old self) and @has_verdicts_of(old self)
  claim @has_added(old self, position, change, @final_level + 1)

  var contest = block
  loop {
    invariant @has_stood_still(old self) and @has_verdicts_of(old self)
    invariant @has_added(old self, position, change, contest.level)
    decreases @final_level - contest.level

    proof climbs(self, contest.node(), position)
    @add_to_sum(contest, change)
    contest = @above(contest) else return
  }
}

inline fn Tournament.mend_best_rates(edit self, block: Contest, before: Entry, after: Entry) {
  spec books = (old self).books(block.node())

  proved require @is_at(block), @has_best_rates_except(block.node())
  proved require if books.is_middling(before.rate) and books.is_middling(after.rate) {
    @has_best_rates(block.node())
  }

  claim @only_rerated(old self) and every node: Node {
    if @has(node) { @has_best_rates(node) }
  }

  // Rates that are strictly between the best two don't affect them.
  is_below_highest = max(before.rate, after.rate) < @best_rate(block, :max)
  is_above_lowest = min(before.rate, after.rate) > @best_rate(block, :min)
  if is_below_highest & is_above_lowest { return }

  var contest = block
  loop {
    invariant @is_at(contest) and @only_rerated(old self) and @has_best_rates_except(contest.node())
    decreases @final_level - contest.level

    spec unrated = self
    has_changed = @record_best_rates(contest)
    proof rates_are_kept(self, unrated, contest.node())
    if not has_changed { return }
    contest = @above(contest) else return
  }
}

inline fn Tournament.mend_winners(edit self, block: Contest) {
  proved require @is_at(block), @is_scaled(), @is_played_except(block.node())
  claim @has_stood_still(old self) and @has_books_of(old self)
  claim every node: Node {
    if @has(node) { @is_played(node, 0) }
  }

  var contest = block, has_new_rival = true
  loop {
    invariant @is_at(contest) and @has_stood_still(old self) and @has_books_of(old self)
    invariant @is_played_except(contest.node())
    invariant has_new_rival or @field(contest.node()).is_settled(@verdict(contest.node()))
    decreases @final_level - contest.level

    spec unplayed = self
    proof rivals_are_narrow(self, contest.node())
    has_new_rival = has_new_rival and @play(contest)
    @record_expiry(contest)
    proof verdicts_are_kept(self, unplayed, contest.node())
    proof if not has_new_rival and contest.level < @final_level {
      parent_is_still_settled(self, unplayed, contest.node())
    }

    contest = @above(contest) else return
  }
}
