// Replaces one entry, and mends the contests above it.

part of tournament

pub simd fn Tournament.set(edit self, position: Position, entry: Entry) {
  simd512.enable()
  [highest, lowest] = @extremes()
  @is_narrow = Scale.of([highest, lowest, entry]).is_narrow(@entries.size)

  var contest = @contest_of(position)
  replaced = @entries[position].after(contest.now)
  change = Sum { value: i128(entry.value) - replaced.value, rate: i128(entry.rate) - replaced.rate }
  @entries[position] = entry.before(contest.now)

  var is_stale = Sides { max: true, min: true }
  loop {
    // If the same position still wins, but is the one that was set, its entry is new.
    is_new = @play_again(contest, is_stale)
    is_stale = Sides {
      max: is_new.max or @winner(contest, :max).position == position,
      min: is_new.min or @winner(contest, :min).position == position,
    }

    @replace_rate(contest, :max, replaced.rate, entry.rate)
    @replace_rate(contest, :min, replaced.rate, entry.rate)
    @add_to_sum(contest, change)
    if contest.level == @final_level { return }
    contest = @above(contest)
  }
}

// Mends a contest's best rate, after one of its entries has changed from one rate to another.
inline fn Tournament.replace_rate(
  edit self,
  contest: Contest,
  side: Side,
  before: Int,
  after: Int,
) {
  best = @best_rate(contest, side)
  if before == best or side.is_better(after, best) { @record_best_rate(contest, side) }
}
