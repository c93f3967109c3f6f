# drifting
An array whose entries each change at their own steady rate, such as waiting jobs that gain urgency or stocks that run down. It keeps the minimum, maximum and total of any range current as time advances, without touching every entry, and says when the overall leader will next change. Each entry can also have an alarm, which says when it reaches its own level.

Add it to your project with `stet add DIR local/drifting`, where DIR is this folder.

```stet
import local/drifting { DriftingArray, Entry }

fn main() {
  var urgency = DriftingArray.new([Entry { value: 50, rate: 1 }, Entry { value: 30, rate: 3 }])

  // Entry 1 draws level after 10 ticks, but a tie goes to the lower position, so this is 11.
  wait = urgency.next_change(:max) else return
  urgency.advance(wait)

  leader = urgency.leader(:max) else return
  Console.print("after {wait} ticks, {leader.position} leads with {leader.value} of {urgency.total()}")
}
```
That prints `after 11 ticks, 1 leads with 63 of 124`. demo/main.stet is a longer example.

## Calls
A side is `:max` or `:min`. A range runs from `start` up to, but not including, `end`.

| Call | What it does |
|-|-|
| `DriftingArray.new(entries)` | Makes an array from Int values and rates. Its `size` never changes. |
| `DriftingArray.from_list(entries)` | The same, but it keeps the List that it's given. Use it for a large list that you've finished with, to save a copy. |
| `get(position)` | Returns the entry's current value, and its rate. |
| `set(position, entry)` | Gives the position a new value and rate, starting now. It keeps its alarm. |
| `advance(ticks)`, `advance_in(start, end, ticks)` | Adds rate × ticks to each value. If one wouldn't fit in an Int, it fails with `Overflow { position }` and changes nothing. |
| `advance_by_timetable(steps)` | Takes each `Step { start, end, ticks }` in turn, as an advance of its range. The steps may overlap, and needn't be sorted. If any value wouldn't fit, it fails with the lowest such position and takes none of the steps. |
| `leader(side)`, `leader_in(side, start, end)` | Returns the leader's `position`, `value` and `rate`, or none for an empty range. A tie goes to the lowest position. |
| `total()`, `total_in(start, end)` | Returns the exact sum, as an i128. |
| `next_change(side)` | Returns the ticks that the whole array has to advance for another entry to lead, or none if that never happens. |

Ticks run from 0 to 2^64, so that any wait from `next_change` can be passed to `advance`, and an Int will do too. Ticks outside those limits, or a position or range outside the array, are checked on every call and panic, as a bad index does. A timetable's steps are all checked before any is taken. There's no limit on their number, or on the sum of their ticks.

## Alarms
The lowest stock isn't always the next to reorder, since a large one may sell faster and each has its own reorder point. So give each an alarm, and advance from one to the next.

```stet
import local/drifting { Alarm, DriftingArray, Entry, Ticks }

const names: List<Text> = ["hinges", "nails", "screws"]

fn main() {
  full = [
    Entry { value: 10, rate: -1 },
    Entry { value: 100, rate: -30 },
    Entry { value: 50, rate: -7 },
  ]

  var stocks = DriftingArray.new(full)
  for position, level in [3, 20, 29] {
    stocks.set_alarm(position, Alarm { level, direction: :falling })
  }

  var days_left: Ticks = 7
  loop {
    // Reorder every stock that's due, however it got there, before more time passes.
    for position in stocks.due() {
      left = stocks.get(position).value
      Console.print("day {7 - days_left}: reorder {names[position]}, with {left} left")
      stocks.set(position, full[position])
    }

    if days_left == 0 { break }
    days_left -= stocks.advance_to_alarm(days_left).ticks
  }
}
```
That prints:
```text
day 3: reorder nails, with 10 left
day 3: reorder screws, with 29 left
day 6: reorder nails, with 10 left
day 6: reorder screws, with 29 left
day 7: reorder hinges, with 3 left
```

An entry is *due* while its value is at or below the level of a `:falling` alarm, or at or above that of a `:rising` one. Only its current value counts, so one that drifts back out stops being due. A stopping advance reports only the entries that it made due. One that an edit, an ordinary advance or a timetable made due is in `due()` at once, and no stopping advance reports it. So to act on every entry that's due, ask `due()`, as the example does.

| Call | What it does |
|-|-|
| `set_alarm(position, alarm)`, `clear_alarm(position)` | Gives the position an `Alarm { level, direction }` in place of any that it had, or takes it away. A new array has none. |
| `alarm(position)` | Returns the position's alarm, or none. |
| `count_due()`, `count_due_in(start, end)` | Returns how many entries are due. |
| `due()`, `due_in(start, end)` | Returns the positions that are due, lowest first. |
| `next_alarm()`, `next_alarm_in(start, end)` | Returns the fewest `ticks` until an entry that isn't due now becomes due, and its `position`, or none if that never happens. A tie goes to the lowest position. It's exact even if a value would overflow first. |
| `advance_to_alarm(most_ticks)`, `advance_to_alarm_in(start, end, most_ticks)` | Advances by the next alarm's wait or by `most_ticks`, whichever is less. Returns the `ticks` that it moved, and the `positions` that became due at that tick, lowest first. Its answer prints like `Stop { ticks: 3, positions: [1, 2] }`. It fails just as an ordinary advance by those ticks would, and then changes nothing. |

An ordinary advance goes straight past alarms, and so does a timetable. Bad positions, ranges and ticks panic, as in the other calls.

## Speed
The entries play a tournament in which each contest is among 32 rivals, and records how long its result will hold. An advance redoes only the contests that expire, those above them, and those that the ends of its range cut through.

A million entries take 19 MB, of which 16 MB is the entries themselves. `new` copies them, so its peak is 35 MB. Even a tiny array takes about 4 KB.

These times are from bench/main.stet, with a million random entries, on a busy machine with AVX-512. With only AVX2 the loads below take 1.6 to 2.5 times as long.

| Call | Its work | Time |
|-|-|-:|
| `new` | n | 6 to 20 ms |
| `advance` by one tick | constant, plus log n for each contest that expires | 15 ns |
| `advance_in` by one tick | log n, plus the same | 700 ns |
| `advance`, so far that nearly every contest expires | n, which is the most that an advance takes | 7 ms |
| `get` | log n | 40 ns |
| `set`, `leader_in`, `total_in` | log n | 250 ns |
| `leader` | log n, which is four small reads here | |
| `total` | constant | |
| `next_change`, after an edit | log n for each contest that it opens, which may be nearly all of them | 3 µs |

bench/loads.stet times three whole uses, with the array's making counted.

| Load | A million entries | A thousand |
|-|-:|-:|
| A queue of jobs, for a million rounds | 790 ms | 210 ms |
| Stocks that run down a range at a time, for half a million rounds | 510 ms | 140 ms |
| Stocks that all run out together, for 1,100 rounds | 50 ms | 0.1 ms |

Contests are played in vectors while the bits of the largest value and of the largest rate add up to no more than about 54, and the total is sure to fit in an Int. Wider numbers get the same answers from plain loops, which are about four to eight times as slow. One wide entry does that to the whole array, for as long as it's there.

### What a timetable costs
A timetable costs about what its steps do as separate advances. These times for each step are from bench/timetables.stet, with a million random entries.

| Each step | Separately | In timetables of 3 | In one of 500,000 |
|-|-:|-:|-:|
| The whole array | 13 ns | 15 ns | 14 ns |
| A range | 520 ns | 520 ns | 530 ns |
| A range, when another entry is about to overflow | 2.2 µs | 2.2 µs | 2.3 µs |

It looks for an overflow before it takes any step. Usually the array's highest and lowest values and rates show that every entry could take all the steps' ticks. If they don't, it sorts the ends of the steps and searches between each end and the next. For a long timetable, that adds about 100 ns and 100 bytes a step, which is several times what a step of the whole array takes by itself.

### What alarms cost
An array that has never had an alarm keeps just an empty pointer for them, and takes the times above.

Alarms have a tree of their own, which records how long each entry will stay due or not due. An advance brings all of those times nearer together, so none overtakes another. They add log n to a call, and at most log n for each entry that it lists or that starts or stops being due. That holds after any edit, for wide numbers, and when all the stocks run out together.

A million alarms take 28 MB, on top of the array's 19 MB. At other sizes they take up to about 36 bytes an entry. The tree is made as alarms are given, in blocks of up to 32 positions, so the first takes about 4 KB, and one alarm in every block takes as much as all of them. Clearing an alarm doesn't give its memory back.

These times are from bench/alarms.stet, with a million random stocks that all have alarms. They're for the whole call.

| Call | Time |
|-|-:|
| `set_alarm`, in order of position | 220 ns |
| `set_alarm`, anywhere | 900 ns |
| `alarm` | 220 ns |
| `set` | 1.3 µs |
| `advance` by one tick | 16 ns |
| `advance_in` by one tick | 2.3 µs |
| `advance`, past every alarm | 15 ms |
| `next_alarm`, and likewise `count_due` | 1 ns |
| `next_alarm_in`, `count_due_in` | 1 µs |
| `due`, of 500 scattered entries | 70 µs |
| `due`, of them all | 4 ms |
| `advance_to_alarm` | 1.3 µs |

`check_reordering` in test/million.stet gives a million stocks their alarms, and then stops for and restocks 100,000 that run out one tick apart. That takes 0.3 s in all.

### When `next_change` is slow
A search is quick on random entries. But it opens most of the contests if the change is far off and many entries are closing in together, as with stocks that were all bought to last about as long. For a million of those it takes 0.5 ms, or 4 ms if they're wide. A plain scan takes 2 ms.

`next_change` can't keep what it finds, so it searches on every call unless the array has the answer ready.
- A new array has it ready.
- After a change of leader, each whole advance does a share of the next search, in proportion to its own work. For those stocks, that takes about a thousand advances.
- Any `set`, or an advance of part of the array by a tick or more, drops the answer. The advances start on a new search after 17 whole ones in a row.
- An advance of a range by 0 ticks does nothing at all, whether it's ordinary, stopping or a timetable's step. `advance(0)` and `advance_to_alarm(0)` count as whole advances, and do their share.

So ask once and count the wait down yourself, until it's over or you edit the array.

### When many entries overflow
A refused advance can take as long as one that succeeds, and keeps nothing for the next try. If you mend each entry that's named and then retry the whole advance, the work can grow with the square of the size. Setting 31,250 of a million entries to the highest Int in that way took 46 s.

Everything before the named position is sure to fit. So advance that part, mend the entry, and go on from there, which took 65 ms. `advance_or_stop` in test/million.stet shows how.

## What's proved
These hold for any size, values, rates and sequence of calls. The claims are in drifting.stet and proved.stet.

Entries, leaders and totals:
- `new`, `from_list` and `set` store what they're given, and `get` returns the current entry. `set` leaves the other entries alone, and no call changes an array's size.
- A range's leader is its highest or lowest entry, and the first of any that tie. Only an empty range has none.
- A total is the exact sum of its range.
- If the whole array advances together, another entry first leads after exactly the ticks that `next_change` returns. If that returns none, the leader stays forever.

Advances and timetables:
- An advance moves each entry in its range by exactly rate × ticks, and changes no other value and no rate.
- An ordinary or a stopping advance of a range by 0 ticks changes nothing, not even what the array remembers.
- A timetable moves each entry by its rate times the ticks of all the steps that cover it, and changes no rate.
- An advance or a timetable is refused exactly when it would leave a value that doesn't fit in an Int. It then names the lowest such position, and changes nothing.
- A timetable with a bad range in any step is never taken or refused. That it panics is tested.
- Many small advances of a range all succeed exactly when one advance by their sum would, and then give the same values.
- A timetable succeeds exactly when its steps all would as separate advances, and then gives the same values.

Alarms:
- A new array has no alarms. `set_alarm` and `clear_alarm` change just that position's alarm, `alarm` returns it, and no other call changes one.
- Giving or clearing an alarm changes no value or rate, and so no leader, total or next change of leader.
- The positions that are due, and their count, are exactly those whose current values are at or past their levels. They're listed lowest first.
- `next_alarm` names the first entry that will become due, and its exact wait. It passes over those that are due now, and a tie goes to the lowest position. If it returns none, no entry in the range ever becomes due.
- A stopping advance moves by the next alarm's wait or by its limit, whichever is less. It gives the same values, or the same refusal, as an ordinary advance by those ticks.
- A stopping advance reports exactly the entries that it made due, lowest first. None became due at an earlier tick, and it only stops short of its limit if it has one to report.

Every call with valid arguments also ends and doesn't panic, on any array, with or without alarms.

To read the proofs, start with DriftingArray's own claim, which says that every call leaves its records of contests and alarms right. tournament/soundness.stet and watchlist.stet spell that out, model/ has the tournament's definitions, and proofs/ has the lemmas.

### Where the proofs stop
- The proofs take positions, ranges and ticks to be valid. That's checked on every call, and a bad one panics.
- They assume that memory and the stack don't run out. None of the package's recursions is more than 12 calls deep, or about a hundred for alarms.
- They're about the source code, and take the compiler and Stet's standard library as given. test/mixed.stet compares the built vector instructions with a plain list.
- They say nothing about how much work a call does. An array that looked at every entry on every call would meet the same claims.

## What's only tested
How much work a call does is counted on samples, in tournament.tests, for both narrow and wide numbers.
- An advance of the whole array redoes exactly the contests that have a new leader, and those above them. An advance of a range also redoes those that its ends cut through.
- The search for an overflow skips the contests that have none, if they don't expire during the advance.
- A fresh `next_change` skips the contests that outlast a change that it has found, or whose best value and best rate together are too slow for it. On the samples of random entries, it opens fewer than one in 25.

drifting.tests counts the contests that an advance looks ahead to, and checks that `next_change` doesn't search when the answer is ready. test/million.stet makes more calls on large arrays than a scan could keep up with.

drifting.tests also counts the parts of the alarms' tree that each call visits, and checks that an array with no alarms makes no tree. watchlist.tests checks that the first alarm makes only one path of it.

drifting.tests counts a timetable's advances and its searches for an overflow, and checks that its steps of 0 ticks leave the looking ahead as it was. test/million.stet gives a million entries 100,000 short timetables, and one of a million steps.

tests/model.tests compares the answers with a plain list's, which would show a claim that said the wrong thing. slow/caller.sh, which is run by hand, adds the package to a new program. It checks that there's no warning of a guard or a loop, and that the program can prove claims of its own from these. slow/planted_panics.sh, also run by hand, puts a panic in each call in turn, and checks that the proofs then fail.

test/warnings.sh checks that a program which makes every call gets no warning, and test/printing.sh that it can print the answers. test/reordering.sh runs the alarms' example above. It also starts that from drawn stocks, and compares it with looking at every stock each day.
