# drifting
This Stet package is an array whose entries each change at their own steady rate, such as waiting jobs that gain urgency or stocks that run down. It keeps the minimum, maximum and total of any range current as time advances, without touching every entry. It also says when the leader will next change, and when an entry will reach its alarm.

Add it to your project with `stet add DIR local/drifting`, where DIR is this folder. Then put this in src/main.stet, and run `stet run src/main.stet`.

```stet
import local/drifting { DriftingArray, Entry }

fn main() {
  var urgency = DriftingArray.new([Entry { value: 50, rate: 1 }, Entry { value: 30, rate: 3 }])

  // Entry 1 draws level after 10 ticks, but a tie goes to the lower position, so this is 11.
  wait = urgency.next_change(:max) else return
  urgency.advance(wait)

  leader = urgency.leader(:max) else return
  Console.print("after {wait} ticks, {leader.position} leads with {leader.value} of {urgency.total()}")
}
```
That prints `after 11 ticks, 1 leads with 63 of 124`.

## Calls
A side is `:max` or `:min`, and a tie goes to the lowest position. A call marked * has a twin for one range, such as `advance_in(start, end, ticks)`. A range leaves out its end.

| Call | What it does |
|-|-|
| `DriftingArray.new(entries)` | Makes an array, whose `size` never changes. `from_list` does so without copying the list. |
| `get(position)`, `set(position, entry)` | Reads or replaces a value and its rate. The position keeps its alarm. |
| `advance(ticks)` * | Adds rate × ticks to each value. |
| `advance_by_timetable(steps)` | Takes any number of `Step { start, end, ticks }` as one advance. They may overlap, and needn't be sorted. |
| `leader(side)` *, `total()` * | Returns the leading entry, or none if there are no entries, and the exact sum. |
| `next_change(side)` | Returns the ticks until another entry leads, or none if none ever will. |
| `set_alarm(position, alarm)`, `clear_alarm(position)`, `alarm(position)` | Gives, removes or reads a position's one alarm. |
| `due()` *, `count_due()` * | Lists or counts the positions that are due. |
| `next_alarm()` * | Returns the `ticks` until an entry that isn't due becomes due, and its `position`, or none. |
| `advance_to_alarm(most_ticks)` * | Advances to the next alarm, or by its limit if that's less. Returns the `ticks` that it moved, and the `positions` that it made due. |

If a value wouldn't fit in an Int, any advance fails with `Overflow { position }` and changes nothing. A position or range outside the array panics, as do ticks outside 0 to 2^64.

An array can't be saved as it is, so save its entries and alarms, and make a new one from them.

## Alarms
An entry is *due* while its value is at or below the level of a `:falling` alarm, or at or above that of a `:rising` one. This program reorders three stocks for a week.

```stet
import local/drifting { Alarm, DriftingArray, Entry, Ticks }

const names: List<Text> = ["hinges", "nails", "screws"]

fn main() {
  full = [
    Entry { value: 10, rate: -1 },
    Entry { value: 100, rate: -30 },
    Entry { value: 50, rate: -7 },
  ]

  var stocks = DriftingArray.new(full)
  for position, level in [3, 20, 29] {
    stocks.set_alarm(position, Alarm { level, direction: :falling })
  }

  var days_left: Ticks = 7
  loop {
    // Reorder every stock that's due, however it got there, before more time passes.
    for position in stocks.due() {
      left = stocks.get(position).value
      Console.print("day {7 - days_left}: reorder {names[position]}, with {left} left")
      stocks.set(position, full[position])
    }

    if days_left == 0 { break }
    days_left -= stocks.advance_to_alarm(days_left).ticks
  }
}
```
That prints:
```text
day 3: reorder nails, with 10 left
day 3: reorder screws, with 29 left
day 6: reorder nails, with 10 left
day 6: reorder screws, with 29 left
day 7: reorder hinges, with 3 left
```

A stopping advance reports only the entries that it made due. An edit, an ordinary advance or a timetable can make one due without telling you, so ask `due()`, as the example does.

When no alarm is coming, a stopping advance moves its whole limit, so ask `next_alarm` first rather than pass the highest Int.

## Speed
On a million random entries, advancing the whole array by a tick takes about 15 ns. An edit or a call on a range takes under 1 µs, or about 2 µs with alarms. The longest advances take 7 ms, or 15 ms with alarms. A timetable costs about what its steps do separately. Those times are from bench/, with AVX-512, and AVX2 takes about twice as long.

- **`next_change` may have to search,** for about 1 ms if a million stocks run out together. A new array has the answer ready. After an edit, an advance of part of the array or a change of leader, it searches on every call until enough whole advances have looked ahead. So ask once, and count the wait down yourself.
- **Mending one overflow at a time and retrying is slow,** and took 46 s for 31,250 of a million entries. It's as slow for a timetable as for an advance. Advance the part before the named position and go on from there, as `advance_or_stop` in test/million.stet does.
- **One wide entry makes the whole array four to eight times as slow.** That happens when the largest value and the largest rate have more than about 54 bits between them, or the total might not fit in an Int.
- **As JavaScript it's far slower:** 100,000 short timetables took 25 s, against 0.7 s as Wasm.
- **A million entries take 19 MB, and their alarms 28 MB more.** An alarm on every 32nd position takes as much as one on each, and clearing alarms frees nothing. Even a tiny array takes 4 KB, and a timetable that comes near an overflow takes 100 bytes a step.

## What's proved
These hold for any size, values, rates and sequence of calls.
- `get` and `alarm` return what was stored, with the value moved by the advances since. An edit changes only its own position, and giving or clearing an alarm changes no entry.
- Leaders, totals, due entries and the next alarm are those that looking at every entry would find.
- If the whole array advances together, the leader changes exactly when `next_change` says.
- Every kind of advance moves each entry by exactly its rate times the ticks that cover it, and changes no rate or alarm. So many small advances give the same values as one large one, and a timetable the same as its steps.
- An advance is refused exactly when a value would overflow. It then names the lowest such position, and changes nothing.
- An ordinary or a stopping advance of a range by 0 ticks changes nothing at all.
- A stopping advance never passes an alarm, stops early only for one, and reports exactly the entries that it made due.
- Every call with valid arguments ends and doesn't panic.

The proofs assume that memory and the stack don't run out, and that the compiler and Stet's standard library are right.

## What's only tested
- No proof says how much work a call does. Tests count it on samples, and make more calls on a million entries than a scan could keep up with.
- Tests check that bad positions, ranges and ticks panic.
- Answers are compared with a plain list's, in case a claim says the wrong thing or the built vector code differs from its source.
- A new program that adds the package runs both examples above, prints the answers, and gets no warning.

## Where things are
- drifting.stet has the calls and their claims, and drifting/definitions.stet has the claims' terms. proved.stet has the claims about several calls.
- tournament.stet and tournament/ keep the leaders and totals, watchlist.stet keeps the alarms, and outlook.stet looks ahead for `next_change`. model/ and proofs/ are only for their proofs.
- tests/ has tests of the public calls, and a .tests file beside a module tests its insides. `stet test` runs both.
- test/ has scripts, which build and run real programs. `stet test --scripts` runs those too. The scripts in slow/ check the proofs from outside, and are run by hand.
- demo/ has a longer example, bench/ has the benchmarks, and NOTES.md has the finer rules.
