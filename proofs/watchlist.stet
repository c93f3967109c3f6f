// How tallies and lists of a watchlist's positions are put together.

part of watchlist

proof fn nothing_is_tallied(list: Watchlist, start: Int, end: Int) {
  require every position in start..end { list.at(position).standing is :never_due }
  claim list.is_tally(Tally {}, start, end)
}

proof fn tallies_join(list: Watchlist, one: Tally, next: Tally, start: Size, cut: Size, end: Size) {
  require start <= cut <= end, list.is_tally(one, start, cut), list.is_tally(next, cut, end)
  claim one.due + next.due <= end - start
  claim list.is_tally(one.joined(next), start, end)
}

proof fn tally_outlasts(list: Watchlist, tally: Tally, start: Int, end: Int, ticks: u64) {
  require list.is_tally(tally, start, end)
  claim tally.outlasts(ticks)
    == every position in start..end { list.at(position).standing.outlasts(ticks) }
}

proof fn tally_ages(
  now: Watchlist,
  before: Watchlist,
  tally: Tally,
  start: Int,
  end: Int,
  ticks: u64,
) {
  require before.is_tally(tally, start, end), tally.outlasts(ticks)
  require every position in start..end { now.at(position) == before.at(position).after(ticks) }
  claim now.is_tally(tally.after(ticks), start, end)

  prove now.count_due(start, end) == before.count_due(start, end)
}

proof fn tally_is_kept(now: Watchlist, before: Watchlist, tally: Tally, start: Int, end: Int) {
  require before.is_tally(tally, start, end)
  require every position in start..end { now.at(position) == before.at(position) }
  claim now.is_tally(tally, start, end)
}

proof fn list_grows(list: Watchlist, start: Int, last: Int, wanted: Wanted) {
  require start <= last
  claim list.listed(start, last + 1, wanted)
    == if wanted.matches(list.at(last).standing) {
      list.listed(start, last, wanted) + [last]
    } else {
      list.listed(start, last, wanted)
    }
}

proof fn lists_join(list: Watchlist, start: Int, cut: Int, end: Int, wanted: Wanted) {
  require start <= cut <= end
  claim list.listed(start, end, wanted)
    == list.listed(start, cut, wanted) + list.listed(cut, end, wanted)

  range_list_join(start, cut, end)
}

proof fn list_is_kept(
  list: Watchlist,
  part: Watchlist,
  start: Int,
  end: Int,
  wanted: Wanted,
  in_part: Wanted,
) {
  require every position in start..end {
    wanted.matches(list.at(position).standing) == in_part.matches(part.at(position).standing)
  }

  claim list.listed(start, end, wanted) == part.listed(start, end, in_part)
}

proof fn nothing_is_listed(list: Watchlist, start: Int, end: Int, wanted: Wanted) {
  require list.is_sound(), list.has_range(start, end), not wanted.may_be_in(list.tally)
  claim list.listed(start, end, wanted).size == 0

  prove list.is_tally(list.tally, list.start, list.end)
  prove every position in list.start..list.end {
    not wanted.matches(list.at(position).standing)
  } by {
    if wanted is :due {
      prove range_list(list.start, list.end)[position - list.start] == position
    }
  }
}
