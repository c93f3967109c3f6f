# drifting
An array whose entries each change at their own steady rate, such as waiting jobs that gain urgency or stocks that run down. It keeps the minimum, maximum and total of any range current as time advances, without touching every entry, and says when the overall leader will next change.

Add it to your project with `stet add DIR local/drifting`, where DIR is this folder.

```stet
import local/drifting { DriftingArray, Entry }

fn main() {
  var urgency = DriftingArray.new([Entry { value: 50, rate: 1 }, Entry { value: 30, rate: 3 }])

  // Entry 1 draws level after 10 ticks, but a tie goes to the lower position, so this is 11.
  wait = urgency.next_change(:max) else return
  urgency.advance(wait)

  leader = urgency.leader(:max) else return
  Console.print("after {wait} ticks, {leader.position} leads with {leader.value} of {urgency.total()}")
}
```
That prints `after 11 ticks, 1 leads with 63 of 124`. demo/main.stet is a longer example.

## Calls
A side is `:max` or `:min`. A range runs from `start` up to, but not including, `end`.

| Call | What it does |
|-|-|
| `DriftingArray.new(entries)` | Makes an array from Int values and rates. Its `size` never changes. |
| `get(position)` | Returns the entry's current value, and its rate. |
| `set(position, entry)` | Gives the position a new value and rate, starting now. |
| `advance(ticks)`, `advance_in(start, end, ticks)` | Adds rate × ticks to each value. If one wouldn't fit in an Int, it fails with `Overflow { position }` and changes nothing. |
| `leader(side)`, `leader_in(side, start, end)` | Returns the leader's `position`, `value` and `rate`, or none for an empty range. A tie goes to the lowest position. |
| `total()`, `total_in(start, end)` | Returns the exact sum, as an i128. |
| `next_change(side)` | Returns the ticks that the whole array has to advance for another entry to lead, or none if that never happens. |

Ticks run from 0 to 2^64, so that any wait from `next_change` can be passed to `advance`, and an Int will do too. Ticks outside those limits, or a position or range outside the array, are checked on every call and panic, as a bad index does.

## Speed
The entries play a knockout tournament, and each contest records how long its result will hold. An advance redoes only the contests that expire, those above them, and those that the ends of its range cut through.

These times are from bench/main.stet, with a million random entries, which take about 225 MB.

| Call | Its work | Time |
|-|-|-:|
| `new` | n | 120 ms |
| `advance` by one tick | constant, plus log n for each contest that expires | 30 ns |
| `advance_in` by one tick | log n, plus the same | 7 µs |
| `advance`, so far that nearly every contest expires | n, which is the most that an advance takes | 90 ms |
| `get`, `set`, `leader_in`, `total_in` | log n | 2 to 5 µs |
| `leader`, `total` | constant | |
| `next_change` | log n for each contest that it opens, and it opens only those that an advance to the change would redo | 25 µs |

`next_change` doesn't remember its answer, and on unlucky data it opens most of the contests. So ask once, and not at every tick.

## What's proved
These hold for any size, values, rates and sequence of calls.
- `new` and `set` store what they're given, and `get` returns the current entry. `set` leaves the other entries alone.
- A range's leader is its highest or lowest entry, and the first of any that tie. Only an empty range has none.
- An advance moves each entry in its range by exactly rate × ticks, and changes no other value and no rate.
- An advance is refused exactly when a value in its range wouldn't fit in an Int. It then names the lowest such position, and changes nothing.
- Many small advances of a range all succeed exactly when one advance by their sum would, and then give the same values (proved.stet).
- A total is the exact sum of its range.
- If the whole array advances together, the leader stays for fewer ticks than `next_change` returns, and has been passed from then on. If that returns none, the leader stays forever.
- Every call with valid arguments ends, and doesn't panic, unless it runs out of memory or stack. The recursion is only log n deep, though that isn't proved.

## What's only tested
How much work a call does isn't proved. tournament.tests counts the contests that an advance redoes, and test/million.stet makes more calls on large arrays than a scan could keep up with. The answers are also compared with a plain list's, in tests/model.tests.
