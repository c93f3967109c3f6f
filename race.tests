const lowest = Int.min_value()
const highest = Int.max_value()

fn Contender.after(self, ticks: u64) -> Contender {
  Contender { ..self, value: @entry().after(ticks).value }
}

fn at(position: Size, value: Int, rate: Int) -> Contender { Contender { position, value, rate } }

test "a tie goes to the lower position, on either side" {
  side = each(Side.all)
  expect side.beats(at(0, 7, 1), at(1, 7, 2))
  expect not side.beats(at(1, 7, 2), at(0, 7, 1))
}

test Side.lead_lasts {
  :max, at(0, 10, 0), at(1, 0, 5)                      => 2
  :max, at(1, 10, 0), at(0, 0, 5)                      => 1
  :max, at(1, 10, 0), at(0, 0, 3)                      => 3
  :max, at(0, 10, 5), at(1, 10, 5)                     => none
  :min, at(0, 0, 0), at(1, 10, -5)                     => 2
  :min, at(0, 0, 0), at(1, 10, 5)                      => none
  :max, at(0, highest, 0), at(1, lowest, 1)            => u64.max_value()
  :max, at(0, highest, lowest), at(1, lowest, highest) => 1
  :min, at(1, lowest, highest), at(0, highest, lowest) => 0
}

type Small = Int where -9 <= it <= 9

test "a lead lasts as long as it does tick by tick" (
  side: Side,
  a: (Small, Small),
  b: (Small, Small),
) {
  left = at(0, a.0, a.1)
  right = at(1, b.0, b.1)
  (leader, rival) = if side.beats(left, right) { (left, right) } else { (right, left) }
  lasts = side.lead_lasts(leader, rival)
  for ticks in u64(0)..30 {
    is_over = lasts is some(last) and ticks > last
    expect side.beats(rival.after(ticks), leader.after(ticks)) == is_over
  }
}
