// The alarms of a run of positions, in a tree of halves that ends in short blocks.
//
// An advance brings all the changes in its range nearer by the same ticks, so unlike the leaders,
// they keep their order. Each part of the tree tallies its entries, and an advance only opens the
// parts that have a change in it or that the ends of its range cut through.
//
// A part of the tree is only made when one of its positions is first given an alarm. So no call has
// to visit the whole array, not even the one that gives the first.

import ./alarm { Alarm, Watch }
import ./race { Position }
import ./tally { Tally, Wanted }

const longest_block = 32

pub type Watchlist {
  start: Size,
  end: Size,
  tally: Tally = Tally {},
  // The ticks that the tally has taken in and the parts haven't. Nothing changed during them.
  lag: u64 = 0,
  parts: Parts = :unwatched,
}

type Parts = unwatched | block(List<Watch>) | halves(Watchlist, Watchlist)

pub fn Watchlist.new(start: Size, end: Size) -> Watchlist { Watchlist { start, end } }

pub fn Watchlist.alarm(self, position: Position) -> Alarm? {
  match @parts {
    :unwatched => none
    :block(watches) => watches[position - @start].alarm
    :halves(low, high) => {
      if position < low.end { low.alarm(position) } else { high.alarm(position) }
    }
  }
}

pub fn Watchlist.tally_in(self, start: Size, end: Size) -> Tally {
  if start == end { return Tally {} }
  if start == @start and end == @end { @tally } else { @tally_parts(start, end) }
}

// Appends the wanted positions in a range, lowest first.
pub fn Watchlist.list(self, start: Size, end: Size, wanted: Wanted, edit found: List<Position>) {
  if start == end or not wanted.may_be_in(@tally) { return }

  in_parts = wanted.before(@lag) else return
  match @parts {
    :unwatched => {}
    :block(watches) => for position in start..end {
      if in_parts.matches(watches[position - @start].standing) { found.push(position) }
    }
    :halves(low, high) => {
      cut = low.end.clamp(start, end)
      low.list(start, cut, in_parts, edit found)
      high.list(cut, end, in_parts, edit found)
    }
  }
}

pub fn Watchlist.set(edit self, position: Position, watch: Watch) {
  @catch_up()
  if @parts is :unwatched { @divide() }

  match edit @parts {
    :unwatched => never
    :block(watches) => watches[position - @start] = watch
    :halves(low, high) => {
      if position < low.end { low.set(position, watch) } else { high.set(position, watch) }
    }
  }

  @tally = @tally_parts(@start, @end)
}

pub fn Watchlist.advance(edit self, start: Size, end: Size, ticks: u64) {
  if start == end or @tally.is_final() { return }
  if start == @start and end == @end and @tally.outlasts(ticks) { return @fall_behind(ticks) }

  @catch_up()
  match edit @parts {
    :unwatched => {}
    :block(watches) => advance_block(edit watches[start - @start..end - @start], ticks)
    :halves(low, high) => {
      cut = low.end.clamp(start, end)
      low.advance(start, cut, ticks)
      high.advance(cut, end, ticks)
    }
  }

  @tally = @tally_parts(@start, @end)
}

fn Watchlist.tally_parts(self, start: Size, end: Size) -> Tally {
  var tally = Tally {}
  match @parts {
    :unwatched => {}
    :block(watches) => for position in start..end {
      tally = tally.joined(Tally.of(position, watches[position - @start].standing))
    }
    :halves(low, high) => {
      cut = low.end.clamp(start, end)
      tally = low.tally_in(start, cut).joined(high.tally_in(cut, end))
    }
  }

  tally.after(@lag)
}

// Advances every entry by some ticks in which none changes, without touching the parts.
fn Watchlist.fall_behind(edit self, ticks: u64) {
  // Time means nothing to these, and with no change ahead their lag could grow without limit.
  if @tally.is_final() { return }

  @tally = @tally.after(ticks)
  @lag += ticks
}

// Hands the lag down to the parts.
fn Watchlist.catch_up(edit self) {
  if @lag == 0 { return }

  lag = replace(edit @lag, 0)
  match edit @parts {
    :unwatched => {}
    :block(watches) => advance_block(edit watches, lag)
    :halves(low, high) => {
      low.fall_behind(lag)
      high.fall_behind(lag)
    }
  }
}

fn Watchlist.divide(edit self) {
  (size, middle) = (@end - @start, (@start + @end) / 2)
  @parts = if size <= longest_block {
    :block(List.filled(size, Watch {}))
  } else {
    :halves(Watchlist(@start, middle), Watchlist(middle, @end))
  }
}

fn advance_block(edit watches: [Watch], ticks: u64) {
  for edit watch in watches { watch.standing = watch.standing.after(ticks) }
}
