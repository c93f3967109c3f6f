// The work behind the calls that advance an array.

part of drifting

// Moves a range's entries, and has the alarms and the outlook keep up. The range mustn't be empty.
fn DriftingArray.pass_time(edit self, range: Span, ticks: Ticks) fails Overflow {
  proved require range.start < range.end <= @size

  redone_before = @tournament.redone
  if @tournament.advance(range, ticks) is some(position) { fail Overflow { position } }

  // Only entries that never move can take 2^64 ticks. Their alarms don't change, but the outlook
  // can't count that far.
  short_ticks = u64.of(ticks) else return @outlook.forget()

  if edit @watchlist is some(watchlist) { watchlist.advance(range.start, range.end, short_ticks) }
  proof watches_grow_older(old self, @tournament, range, short_ticks)

  if range.end - range.start == @size {
    redone = @tournament.redone -% redone_before
    @outlook.follow(@tournament, short_ticks, redone, proof_only(old @tournament))
  } else {
    @outlook.forget()
  }
}

// Returns what a stopping advance of a range would, without advancing.
fn DriftingArray.next_stop(self, start: Size, end: Size, most_ticks: Ticks) -> Stop {
  proved require start <= end <= @size
  claim result.ticks == @ticks_to_stop(start, end, most_ticks)
  claim result.positions == range_list(start, end).filter(i => @becomes_due(i, result.ticks))

  if @next_alarm_in(start, end) is some(next) and next.ticks <= most_ticks {
    proof only_the_nearest_arrive(self, next, start, end)
    Stop { ticks: next.ticks, positions: @positions_in(start, end, :nearing(u64(next.ticks - 1))) }
  } else {
    Stop { ticks: most_ticks, positions: [] }
  }
}
