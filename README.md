# drifting
An array whose entries each change at their own steady rate, such as waiting jobs that gain urgency or stocks that run down. It keeps the minimum, maximum and total of any range current as time advances, without touching every entry, and says when the overall leader will next change.

Add it to your project with `stet add DIR local/drifting`, where DIR is this folder.

```stet
import local/drifting { DriftingArray, Entry }

fn main() {
  var urgency = DriftingArray.new([Entry { value: 50, rate: 1 }, Entry { value: 30, rate: 3 }])

  // Entry 1 draws level after 10 ticks, but a tie goes to the lower position, so this is 11.
  wait = urgency.next_change(:max) else return
  urgency.advance(wait)

  leader = urgency.leader(:max) else return
  Console.print("after {wait} ticks, {leader.position} leads with {leader.value} of {urgency.total()}")
}
```
That prints `after 11 ticks, 1 leads with 63 of 124`. demo/main.stet is a longer example.

## Calls
A side is `:max` or `:min`. A range runs from `start` up to, but not including, `end`.

| Call | What it does |
|-|-|
| `DriftingArray.new(entries)` | Makes an array from Int values and rates. Its `size` never changes. |
| `DriftingArray.from_list(entries)` | The same, but it keeps the List that it's given. Use it for a large list that you've finished with, to save a copy. |
| `get(position)` | Returns the entry's current value, and its rate. |
| `set(position, entry)` | Gives the position a new value and rate, starting now. |
| `advance(ticks)`, `advance_in(start, end, ticks)` | Adds rate × ticks to each value. If one wouldn't fit in an Int, it fails with `Overflow { position }` and changes nothing. |
| `leader(side)`, `leader_in(side, start, end)` | Returns the leader's `position`, `value` and `rate`, or none for an empty range. A tie goes to the lowest position. |
| `total()`, `total_in(start, end)` | Returns the exact sum, as an i128. |
| `next_change(side)` | Returns the ticks that the whole array has to advance for another entry to lead, or none if that never happens. |

Ticks run from 0 to 2^64, so that any wait from `next_change` can be passed to `advance`, and an Int will do too. Ticks outside those limits, or a position or range outside the array, are checked on every call and panic, as a bad index does.

## Speed
The entries play a tournament in which each contest is among 32 rivals, and records how long its result will hold. An advance redoes only the contests that expire, those above them, and those that the ends of its range cut through.

A million entries take 19 MB, of which 16 MB is the entries themselves. `new` copies them, so its peak is 35 MB. Even a tiny array takes about 4 KB.

These times are from bench/main.stet, with a million random entries, on a busy machine with AVX-512. With only AVX2 the loads below take 1.6 to 2.5 times as long.

| Call | Its work | Time |
|-|-|-:|
| `new` | n | 6 to 20 ms |
| `advance` by one tick | constant, plus log n for each contest that expires | 15 ns |
| `advance_in` by one tick | log n, plus the same | 700 ns |
| `advance`, so far that nearly every contest expires | n, which is the most that an advance takes | 7 ms |
| `get` | log n | 40 ns |
| `set`, `leader_in`, `total_in` | log n | 250 ns |
| `leader` | log n, which is four small reads here | |
| `total` | constant | |
| `next_change`, after an edit | log n for each contest that it opens, which may be nearly all of them | 3 µs |

bench/loads.stet times three whole uses, with the array's making counted.

| Load | A million entries | A thousand |
|-|-:|-:|
| A queue of jobs, for a million rounds | 790 ms | 210 ms |
| Stocks that run down a range at a time, for half a million rounds | 510 ms | 140 ms |
| Stocks that all run out together, for 1,100 rounds | 50 ms | 0.1 ms |

Contests are played in vectors while the bits of the largest value and of the largest rate add up to no more than about 54, and the total is sure to fit in an Int. Wider numbers get the same answers from plain loops, which are about four to eight times as slow. One wide entry does that to the whole array, for as long as it's there.

### When `next_change` is slow
A search is quick on random entries. But it opens most of the contests if the change is far off and many entries are closing in together, as with stocks that were all bought to last about as long. For a million of those it takes 0.5 ms, or 4 ms if they're wide. A plain scan takes 2 ms.

`next_change` can't keep what it finds, so it searches on every call unless the array has the answer ready.
- A new array has it ready.
- After a change of leader, each whole advance does a share of the next search, in proportion to its own work. For those stocks, that takes about a thousand advances.
- Any `set`, or an advance of part of the array, drops the answer. The advances start on a new search after 17 whole ones in a row.

So ask once and count the wait down yourself, until it's over or you edit the array.

### When many entries overflow
A refused advance can take as long as one that succeeds, and keeps nothing for the next try. If you mend each entry that's named and then retry the whole advance, the work can grow with the square of the size. Setting 31,250 of a million entries to the highest Int in that way took 46 s.

Everything before the named position is sure to fit. So advance that part, mend the entry, and go on from there, which took 65 ms. `advance_or_stop` in test/million.stet shows how.

## What's proved
These hold for any size, values, rates and sequence of calls, whether the numbers are narrow or wide. The claims are in drifting.stet and proved.stet.
- `new`, `from_list` and `set` store what they're given, and `get` returns the current entry. `set` leaves the other entries alone, and no call changes an array's size.
- A range's leader is its highest or lowest entry, and the first of any that tie. Only an empty range has none.
- An advance moves each entry in its range by exactly rate × ticks, and changes no other value and no rate.
- An advance is refused exactly when a value in its range wouldn't fit in an Int. It then names the lowest such position, and changes nothing.
- Many small advances of a range all succeed exactly when one advance by their sum would, and then give the same values.
- A total is the exact sum of its range.
- If the whole array advances together, the leader stays for fewer ticks than `next_change` returns, and has been passed from then on. If that returns none, the leader stays forever. It makes no difference whether the answer was remembered, came from a paused search or was searched for afresh.
- Every call with valid arguments ends, and doesn't panic.

They rest on DriftingArray's own claim, which is proved of every call and is spelled out in tournament/soundness.stet. Each contest's winners, totals and best rates are right, and it expires no later than one of its winners is overtaken. Vectors are only used while every entry is narrow, and then they work out the exact tick of each overtaking. model/ has the definitions that this uses, and proofs/ has the lemmas.

### Where the proofs stop
- That a position, a range or a number of ticks is valid is checked on every call.
- They assume that memory and the stack don't run out. No recursion is more than 12 calls deep.
- They're about the source code, and take the compiler and Stet's standard library as given. test/mixed.stet compares the built vector instructions with a plain list.
- They say nothing about how much work a call does. An array that looked at every entry on every call would meet the same claims.

## What's only tested
How much work a call does is counted on samples, in tournament.tests, for both narrow and wide numbers.
- An advance of the whole array redoes exactly the contests that have a new leader, and those above them. An advance of a range also redoes those that its ends cut through.
- The search for an overflow skips the contests that have none, if they don't expire during the advance.
- A fresh `next_change` skips the contests that outlast a change that it has found, or whose best value and best rate together are too slow for it. On the samples of random entries, it opens fewer than one in 25.

drifting.tests counts the contests that an advance looks ahead to, and checks that `next_change` doesn't search when the answer is ready. test/million.stet makes more calls on large arrays than a scan could keep up with.

tests/model.tests compares the answers with a plain list's, which would show a claim that said the wrong thing. slow/caller.sh, which is run by hand, adds the package to a new program. It checks that there's no warning of a guard or a loop, and that the program can prove a claim of its own from these.
