// Returns the number of parts in the tree, and the number of positions that its blocks hold.
fn Watchlist.room(self) -> (Int, Int) {
  match @parts {
    :unwatched => (1, 0)
    :block(watches) => (1, watches.size)
    :halves(low, high) => {
      (one, other) = (low.room(), high.room())
      (1 + one.0 + other.0, one.1 + other.1)
    }
  }
}

test "the first alarm makes only one path and one short block, however long the array is" {
  levels = each(0, 15, 50)
  size = 32 << levels
  var watchlist = Watchlist(0, size)
  alarm = Alarm { level: 0, direction: :falling }
  watchlist.set(each(0, size - 1), Watch { alarm, standing: :nearing(9) })
  watchlist.advance(1, size, 3)
  expect watchlist.room() == (1 + 2 * levels, 32)
}
