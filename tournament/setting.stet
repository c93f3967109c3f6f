// Replaces one entry, and mends the contests above it.

part of tournament

pub simd fn Tournament.set(edit self, position: Position, entry: Entry) {
  simd512.enable()
  if @is_large() { @prefetch_path(position) }

  [highest, lowest] = @extremes()
  @is_narrow = Scale.of([highest, lowest, entry]).is_narrow(@entries.size)

  block = @contest_of(position)
  replaced = replace(edit @entries[position], entry.before(block.now)).after(block.now)
  @mend_sums(block, replaced, entry)
  @mend_best_rates(block, replaced, entry)
  @mend_winners(block)

  // A caller that replaces a leader is likely to replace the next one too.
  if @is_large() {
    if replaced.value == highest.value { @prefetch_path(@leader(:max).position) }
    if replaced.value == lowest.value { @prefetch_path(@leader(:min).position) }
  }
}

inline fn Tournament.mend_sums(edit self, block: Contest, before: Entry, after: Entry) {
  change = Sum { value: i128(after.value) - before.value, rate: i128(after.rate) - before.rate }
  var contest = block
  loop {
    @add_to_sum(contest, change)
    contest = @above(contest) else return
  }
}

inline fn Tournament.mend_best_rates(edit self, block: Contest, before: Entry, after: Entry) {
  // Rates that are strictly between the best two don't affect them.
  is_below_highest = max(before.rate, after.rate) < @best_rate(block, :max)
  is_above_lowest = min(before.rate, after.rate) > @best_rate(block, :min)
  if is_below_highest & is_above_lowest { return }

  var contest = block
  while @record_best_rates(contest) { contest = @above(contest) else return }
}

inline fn Tournament.mend_winners(edit self, block: Contest) {
  var contest = block, has_new_rival = true
  loop {
    has_new_rival = has_new_rival and @play(contest)
    @record_expiry(contest)
    contest = @above(contest) else return
  }
}
