// Reads a contest's rivals, either as rows or one at a time.

part of tournament

// Only the last contest of a level can be short of rivals.
inline fn Tournament.rival_count(self, contest: Contest) -> Int {
  proved require @has(contest.node())
  claim result == @lanes_of(contest.node()) and 1 <= result <= width

  proof index_is_shift(@size() - 1, contest.level - 1)
  min(width, ((@entries.size - 1) >> (lane_bits * contest.level)) + 1 - contest.index * width)
}

// Whether a contest can be played in vectors. The last block of entries may be too short to read.
inline fn Tournament.has_rows(self, contest: Contest) -> Bool {
  @is_narrow and (contest.level > 0 or contest.index < @entries.size >> lane_bits)
}

inline fn Tournament.block(self, contest: Contest) -> Rivals {
  proved require @is_at(contest), contest.level == 0, @lanes_of(contest.node()) == width
  claim every side: Side { @field(contest.node()).is_in_rows(side, result) }

  proof has_block(self, contest.node())
  block = @entries.chunk(contest.index, width)
  var values = [0; width], rates = [0; width]
  for lane in 0..width {
    (values[lane], rates[lane]) = (block[lane].value, block[lane].rate)
  }

  for lane in 0..width {
    values[lane] = Entry { value: values[lane], rate: rates[lane] }.after(contest.now).value
  }

  Rivals { values, rates }
}

inline fn Tournament.winners_below(self, contest: Contest, side: Side) -> Rivals {
  proved require @is_at(contest), contest.level > 0
  claim @field(contest.node()).is_in_rows(side, result)

  proof has_children(self, contest.node())
  below = @results[@home_below(contest)]
  times = below.times(contest.now)
  var values = [0; width], rates = [0; width]
  for lane in 0..width {
    winner = below.winning_entry(lane, side, times[lane])
    (values[lane], rates[lane]) = (winner.value, winner.rate)
  }

  Rivals { values, rates }
}

inline fn Tournament.rivals(self, contest: Contest, side: Side) -> Rivals {
  proved require @is_at(contest), @has_rows(contest)
  claim @field(contest.node()).is_in_rows(side, result)

  if contest.level == 0 { @block(contest) } else { @winners_below(contest, side) }
}

inline fn Tournament.rival(self, contest: Contest, side: Side, lane: Lane) -> Contender {
  proved require @is_at(contest), lane < @lanes_of(contest.node())
  claim result == @field(contest.node()).rival(side, lane)

  if contest.level > 0 {
    return Contender { ..@winner(@below(contest, lane), side), position: lane }
  }

  Entry { value, rate } = @entries[contest.index * width + lane].after(contest.now)
  Contender { position: lane, value, rate }
}

inline fn Tournament.rival_with(self, contest: Contest, side: Side, its_key: Int) -> Contender {
  spec rival = @field(contest.node()).rival(side, lane_of_key(its_key))

  proved require @is_at(contest), lane_of_key(its_key) < @lanes_of(contest.node())
  claim if value_of_key(side, its_key) == rival.value { result == rival }

  Contender { ..@rival(contest, side, lane_of_key(its_key)), value: value_of_key(side, its_key) }
}

// Visits some of a contest's rivals, as they are now.
inline fn Tournament.each_rival(
  self,
  contest: Contest,
  side: Side,
  start: Int,
  end: Int,
  visit: fn(Int, Entry),
) {
  require 0 <= start, end <= width
  proved require @is_at(contest), end <= @lanes_of(contest.node())

  if contest.level == 0 {
    proof has_block(self, contest.node())
    block = @entries[contest.index * width..]
    for lane in start..end { visit(lane, block[lane].after(contest.now)) }
  } else {
    proof has_children(self, contest.node())
    below = @results[@home_below(contest)]
    for lane in start..end {
      visit(lane, below.winning_entry(lane, side, contest.now +% below.offsets[lane]))
    }
  }
}
