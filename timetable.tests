import ./entry { Entry }

// Each entry can take just so many ticks without overflowing.
fn with_room(rooms: [Int]) -> Tournament {
  Tournament.of(rooms.map(room => Entry { value: Int.max_value() - room, rate: 1 }))
}

fn step(start: Int, end: Int, ticks: Ticks) -> Step { Step { start, end, ticks } }

test "steps that each fit can overflow together, but only where they overlap" {
  tournament = with_room([5, 5, 5, 5])
  expect refused_position(tournament, [step(0, 3, 3), step(2, 4, 3)]) == 2
  expect refused_position(tournament, [step(0, 3, 3), step(2, 4, 2)]) is none
  expect refused_position(tournament, [step(2, 4, 5), step(0, 2, 5)]) is none
}

test "the lowest position is found, whichever step overflows first" {
  steps = [step(2, 3, 9), step(0, 2, 3), step(1, 2, 3)]
  expect refused_position(with_room([5, 5, 5]), each(steps[..], steps.reversed()[..])) == 1
}

test "an entry with no room is safe from the steps that don't move it" {
  steps = [step(0, 1, 5), step(1, 1, 9), step(0, 3, 0), step(2, 3, 5)]
  expect refused_position(with_room([5, 0, 5]), steps) is none
}

test "ticks that add up to 2^64 or more overflow just the entries that move" {
  tournament =
    Tournament.of([Entry { value: 5, rate: 0 }, Entry { value: Int.min_value(), rate: 1 }])
  count = each(2, 3, 4)
  expect refused_position(tournament, List.filled(count, step(0, 2, 1 << 63))) == 1
  expect refused_position(tournament, List.filled(count, step(0, 1, 1 << 64))) is none
}
