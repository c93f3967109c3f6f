// The alarms of a run of positions, in a tree of halves that ends in short blocks.
//
// A part of the tree is only made when one of its positions is first given an alarm. So no call has
// to visit the whole array, not even the one that gives the first.

import ./alarm { Alarm }
import ./race { Position }

const longest_block = 32

pub type Watchlist { start: Size, end: Size, parts: Parts = :unwatched }

type Parts = unwatched | block(List<Alarm?>) | halves(Watchlist, Watchlist)

pub fn Watchlist.new(start: Size, end: Size) -> Watchlist { Watchlist { start, end } }

pub fn Watchlist.alarm(self, position: Position) -> Alarm? {
  match @parts {
    :unwatched => none
    :block(alarms) => alarms[position - @start]
    :halves(low, high) => if position < low.end {
      low.alarm(position)
    } else {
      high.alarm(position)
    }
  }
}

pub fn Watchlist.set(edit self, position: Position, alarm: Alarm?) {
  if @parts is :unwatched { @divide() }

  match edit @parts {
    :unwatched => never
    :block(alarms) => alarms[position - @start] = alarm
    :halves(low, high) => {
      if position < low.end { low.set(position, alarm) } else { high.set(position, alarm) }
    }
  }
}

fn Watchlist.divide(edit self) {
  (size, middle) = (@end - @start, (@start + @end) / 2)
  @parts = if size <= longest_block {
    :block(List.filled(size, none))
  } else {
    :halves(Watchlist(@start, middle), Watchlist(middle, @end))
  }
}
