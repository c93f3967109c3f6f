// What a tournament stands for, and what it takes for its records to be right.

part of tournament

// An entry as it is now, which depends on no contest's results.
pub spec fn Tournament.entry_at(self, position: Position) -> Entry {
  @entries[position].after(@time_at(0, position / width))
}

// A clock shows the sum of its own offset and those above it.
spec fn Tournament.time_at(self, level: Level, index: Size) -> Time {
  decreases most_levels - level

  offset = @results[@level_starts[level] + index / width].offsets[index % width]
  if level >= @final_level { offset } else { offset +% @time_at(level + 1, index / width) }
}

pub spec fn Tournament.is_sound(self, size: Size) -> Bool {
  if size != @entries.size { return false }
  if @entries.is_empty() { return @results.is_empty() }

  @final_level == levels_above(@entries.size)
    and @level_starts[0] == 0
    and @results.size == @level_starts[@final_level] + 1
    and (every level in 0..@final_level {
      @level_starts[level + 1]
        == @level_starts[level] + ((@entries.size - 1) >> (lane_bits * (level + 2))) + 1
    })
    and @is_sound_from(@final())
    and (not @is_narrow or Scale.of(@extremes()).is_narrow(size))
}

// The level of the final among so many rivals.
spec fn levels_above(rivals: Int) -> Int {
  decreases max(rivals, 0)

  if rivals <= width { 0 } else { 1 + levels_above((rivals + width - 1) / width) }
}

spec fn Tournament.is_sound_from(self, contest: Contest) -> Bool {
  decreases contest.level

  count = @rival_count(contest)
  @is_decided(contest, :max)
    and @is_decided(contest, :min)
    and @is_challenged(contest)
    and @holds_for(contest) <= @reign_left(contest)
    and @sum(contest).value == range_list(0, count).sum(lane => @sum_in_lane(contest, lane).value)
    and @sum(contest).rate == range_list(0, count).sum(lane => @sum_in_lane(contest, lane).rate)
    and (contest.level == 0 or every lane in 0..count {
      below = @below(contest, lane)
      @holds_for(contest) <= @holds_for(below) and @is_sound_from(below)
    })
}

// The winner is a rival that no other beats until the reign ends, and the best rate is the best.
spec fn Tournament.is_decided(self, contest: Contest, side: Side) -> Bool {
  count = @rival_count(contest)
  winner = @winner(contest, side)
  best_rate = @best_rate(contest, side)
  (any lane in 0..count { @rival(contest, side, lane) == winner })
    and (any lane in 0..count { @best_rate_in_lane(contest, side, lane) == best_rate })
    and every lane in 0..count {
      rival = @rival(contest, side, lane)
      not side.beats_after(rival, winner, 0)
        and not side.beats_after(rival, winner, @reign_left(contest))
        and not side.prefers(@best_rate_in_lane(contest, side, lane), best_rate)
    }
}

// A reign that has a challenger ends no sooner than it has to.
spec fn Tournament.is_challenged(self, contest: Contest) -> Bool {
  distance: Int = @results[contest.home].lanes[contest.lane()].challenger
  distance == 0 or any side: Side {
    winner = @winner(contest, side)
    lane = (winner.position + distance) % width
    lane < @rival_count(contest)
      and side.beats_after(@rival(contest, side, lane), winner, @reign_left(contest) + 1)
  }
}

spec fn Tournament.best_rate_in_lane(self, contest: Contest, side: Side, lane: Lane) -> Int {
  if contest.level > 0 {
    @best_rate(@below(contest, lane), side)
  } else {
    @rival(contest, side, lane).rate
  }
}

spec fn Tournament.sum_in_lane(self, contest: Contest, lane: Lane) -> Sum {
  if contest.level > 0 { return @sum(@below(contest, lane)) }

  entry = @rival(contest, :max, lane)
  Sum { value: entry.value, rate: entry.rate }
}
