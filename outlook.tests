import ./entry { Entry }
import ./tournament { Span }

// The first entry is the highest until tick 100, and the second until tick 10,011. In between, one
// contest expires in each of 256 blocks, and each block has an entry that gains fast.
fn slow_to_search() -> Tournament {
  var entries = List.filled_by(8192, i => match i % 32 {
    30 => Entry { value: -5000, rate: 1 }
    31 => Entry { value: -10_000_000, rate: 1000 }
    else => Entry { value: -10_000_000, rate: 0 }
  })

  entries[0] = Entry { value: 10_000, rate: -100 }
  entries[1] = Entry { value: 0, rate: 1 }
  Tournament.of(entries)
}

fn advance(edit tournament: Tournament, edit outlook: Outlook, ticks: u64) {
  spec before = tournament
  redone_before = tournament.redone
  expect tournament.advance(Span { start: 0, end: 8192 }, ticks) is none
  outlook.follow(tournament, ticks, tournament.redone - redone_before, proof_only(before))
}

fn highest_search(outlook: Outlook) -> Search {
  (outlook.searches else panic("it should be looking ahead"))[Int(Side.max)]
}

test "after a change of leader, the next search is spread over many advances" {
  var tournament = slow_to_search()
  var outlook = Outlook.of(tournament)
  expect highest_search(outlook).is_finished() and outlook.lead_lasts(tournament, :max) == 99

  advance(edit tournament, edit outlook, 100)
  var advances = 0, opened: u64 = 0
  while not highest_search(outlook).is_finished() {
    expect highest_search(outlook).contests_opened - opened <= 2 * 33
    expect outlook.lead_lasts(tournament, :max) == u64(9910 - advances)
    opened = highest_search(outlook).contests_opened
    advance(edit tournament, edit outlook, 1)
    advances += 1
  }

  expect highest_search(outlook).contests_opened > 256
}

test "an edit stops the looking ahead, until the array has only advanced for a while" {
  var tournament = slow_to_search()
  var outlook = Outlook.of(tournament)
  outlook.forget()
  for _ in 0..patience { advance(edit tournament, edit outlook, 1) }
  expect outlook.searches is none

  advance(edit tournament, edit outlook, 1)
  expect outlook.searches is not none and outlook.lead_lasts(tournament, :max) == 82
}
