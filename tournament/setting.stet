// Replaces one entry, and mends the contests above it.

part of tournament

pub simd fn Tournament.set(edit self, position: Position, entry: Entry) {
  simd512.enable()
  if @is_large() { @prefetch_path(position) }
  [highest, lowest] = @extremes()
  @is_narrow = Scale.of([highest, lowest, entry]).is_narrow(@entries.size)

  block = @contest_of(position)
  replaced = @entries[position].after(block.now)
  was_highest = @is_large() and replaced.value == highest.value
  was_lowest = @is_large() and replaced.value == lowest.value
  @entries[position] = entry.before(block.now)
  change = Sum { value: i128(entry.value) - replaced.value, rate: i128(entry.rate) - replaced.rate }
  var contest = block
  loop {
    @add_to_sum(contest, change)
    contest = @above(contest) else break
  }

  // A rate that's strictly between the best two doesn't affect them.
  is_extreme = (max(entry.rate, replaced.rate) >= @best_rate(block, :max))
    | (min(entry.rate, replaced.rate) <= @best_rate(block, :min))
  contest = block
  while is_extreme and @record_best_rates(contest) { contest = @above(contest) else break }

  var has_new_rival = true
  contest = block
  loop {
    has_new_rival = has_new_rival and @play(contest)
    @record_expiry(contest)
    contest = @above(contest) else break
  }

  // A caller that replaces a leader is likely to replace the next one too.
  if was_highest { @prefetch_path(@leader(:max).position) }
  if was_lowest { @prefetch_path(@leader(:min).position) }
}
