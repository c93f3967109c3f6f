# Reviews

## 2027-01-09, of 541f97b
No bug was found.

### What was tried
It was all done from a separate program that adds the package.
- **About 13 million mixed calls, against a newly written plain list.** Before each, the leaders, totals, next changes, due entries and next alarm were compared. The arrays had from 0 to just over 2^20 entries, with sizes around each power of 32. The entries included many ties, lines that meet at a known tick, tangents to a parabola, both ends of an Int, and the widest numbers that vectors take. Ticks went up to 2^64, and a million of the calls were refused. Builds for AVX-512, for AVX2 and for development all agreed with the list.
- **Bad positions, ranges and ticks.** Each panicked, also on an empty array, and as a timetable's last step after a million that would overflow.
- **Timetables beside separate advances,** for ten kinds of array of a million entries and seven kinds of 200,000 steps. The totals agreed, and the times were within a factor of 1.5. The exception was a timetable of empty ranges whose ticks forced a sort, which took up to 30 ms. The ticket's case 8 takes 0.06 s, or 1 s under `stet run`.
- **`stet release`** passes, with no guard left.

### For the owner to decide
README.md or NOTES.md already gives each of the first four.
1. **Mending one overflow at a time is slow for a timetable too.** Take a million entries, with values below 10^9 and rates from 1 to 1,000, except that every 32nd has the rate 2^40. Give 1,000 steps, each of the next 1,000 positions by 2^24. After each refusal, set the named entry to (highest, 0) and try again. That took 45 s, and 43 s with `advance`. README.md's quick way is shown for one range, so a timetable's user would have to cut every step at the named position. Is that acceptable?
2. **`next_change` after every edit is slow when stocks run out together.** For a million stocks that all run out at about tick 10^8, 10,000 rounds of a short `advance_in` and `next_change(:min)` took 6 s, so a million rounds would take ten minutes. You've accepted that it may search. This is the cost.
3. **A refused timetable isn't what the old loop did.** Take (highest − 1, 1), (0, 1) and (highest, 1), with the steps 1 to 2 by 5, 2 to 3 by 1, and 0 to 1 by 2. It names position 0, and leaves position 1 at 0. The loop would name position 2, and leave position 1 at 5. These are the two open questions in NOTES.md.
4. **No stopping advance reports an entry that an edit made due.** Give (10, −1) a falling alarm at 3, and set it to (2, −1). `advance_to_alarm(100)` then moves all 100 ticks and lists nothing, though `due()` has it. A program that copies README.md's reordering loop, and also corrects its stocks with `set`, would never reorder that one. Should the example look at `due()` too?
5. **The claim that no valid call panics leaves out some ordinary calls.** `make_every_call` only calls `set` on a position that has an alarm, and `set_alarm` on one that has none. In a scratch copy whose `set` panics for every position without an alarm, `stet prove --thorough` still passed. The real code has no such panic. Should the claim be widened?
6. **A caller whose steps come from data gets a `slow-guard` warning** from `stet check`, at its call of `advance_by_timetable`. The check that it warns of is just one pass over the steps. README.md doesn't mention it.
