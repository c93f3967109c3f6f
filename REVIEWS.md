# Reviews

## 2027-01-09, of 541f97b
No bug was found.

### What was tried
It was all done from a separate program that adds the package.
- **About 13 million mixed calls, against a newly written plain list.** Before each, the leaders, totals, next changes, due entries and next alarm were compared. The arrays had from 0 to just over 2^20 entries, with sizes around each power of 32. The entries included many ties, lines that meet at a known tick, tangents to a parabola, both ends of an Int, and the widest numbers that vectors take. Ticks went up to 2^64, and a million of the calls were refused. Builds for AVX-512, for AVX2 and for development all agreed with the list.
- **Bad positions, ranges and ticks.** Each panicked, also on an empty array, and as a timetable's last step after a million that would overflow.
- **Timetables beside separate advances,** for ten kinds of array of a million entries and seven kinds of 200,000 steps. The totals agreed, and the times were within a factor of 1.5. The exception was a timetable of empty ranges whose ticks forced a sort, which took up to 30 ms. The ticket's case 8 takes 0.06 s, or 1 s under `stet run`.
- **`stet release`** passes, with no guard left.

### For the owner to decide
README.md or NOTES.md already gives each of the first four.
1. **Mending one overflow at a time is slow for a timetable too.** Take a million entries, with values below 10^9 and rates from 1 to 1,000, except that every 32nd has the rate 2^40. Give 1,000 steps, each of the next 1,000 positions by 2^24. After each refusal, set the named entry to (highest, 0) and try again. That took 45 s, and 43 s with `advance`. README.md's quick way is shown for one range, so a timetable's user would have to cut every step at the named position. Is that acceptable?
2. **`next_change` after every edit is slow when stocks run out together.** For a million stocks that all run out at about tick 10^8, 10,000 rounds of a short `advance_in` and `next_change(:min)` took 6 s, so a million rounds would take ten minutes. You've accepted that it may search. This is the cost.
3. **A refused timetable isn't what the old loop did.** Take (highest − 1, 1), (0, 1) and (highest, 1), with the steps 1 to 2 by 5, 2 to 3 by 1, and 0 to 1 by 2. It names position 0, and leaves position 1 at 0. The loop would name position 2, and leave position 1 at 5. These are the two open questions in NOTES.md.
4. **No stopping advance reports an entry that an edit made due.** Give (10, −1) a falling alarm at 3, and set it to (2, −1). `advance_to_alarm(100)` then moves all 100 ticks and lists nothing, though `due()` has it. A program that copies README.md's reordering loop, and also corrects its stocks with `set`, would never reorder that one. Should the example look at `due()` too?
5. **The claim that no valid call panics leaves out some ordinary calls.** `make_every_call` only calls `set` on a position that has an alarm, and `set_alarm` on one that has none. In a scratch copy whose `set` panics for every position without an alarm, `stet prove --thorough` still passed. The real code has no such panic. Should the claim be widened?
6. **A caller whose steps come from data gets a `slow-guard` warning** from `stet check`, at its call of `advance_by_timetable`. The check that it warns of is just one pass over the steps. README.md doesn't mention it.

## 2027-01-09, of e3383c6
No bug was found. This review looked where the one above didn't, and that one's six points are still open.

### What was tried
It was all done from separate programs that add the package.
- **Other builds, against a model in Python's exact integers.** 2.3 million answers from 4,800 arrays agreed, and 82,000 of them were refusals. That was in a caller's release, in plain, `--min`, AVX2 and development builds, and as JavaScript. Another 144,000 agreed as Wasm. The numbers included those around 2^31, 2^53 and both ends of an Int, and advances to the last tick that fits and one past it. ARM, and x86 without AVX2, weren't run.
- **Copies.** Those runs also copied and swapped arrays, kept them in a Map and in `Frozen` values, and went back to old ones. No copy disturbed another. An array also worked as a `const`, when read and copied by 32 tasks or on several cores, and as the result of `tasks.isolated`.
- **Larger arrays,** of 2^25, 2^25 + 1 and 2^28 + 33 entries, which take up to six levels and 5 GB. They were tangents to a parabola, with and without ties, so every answer was known.
- **Memory.** A million entries took 19 MB, their alarms 28 MB, a tiny array 4 KB, and a sorted timetable about 100 bytes a step, as README.md says. 300,000 rounds of edits, refusals and new arrays leaked nothing.
- **The work of 16 patterns of calls on 11 kinds of array,** with an alarm on every entry, at 10,000 entries and at a million. No round averaged more than 0.1 ms, apart from point 2 below. `next_change` keeps its ready answer through changes of alarm, refusals and timetables of the whole array.
- **Misuse.** A bad last step after 2 million good ones panics in a development build too, which may skip some checks of long lists. A caller can't change `size`, or reach the private fields or the tournament.

### For the owner to decide
1. **As JavaScript it's right, but far slower than README.md's times.** The timetable ticket's case 8 took 23 s in a JavaScript release, and 0.8 s in a Wasm one. README.md gives only native times. Should it tell a web page's author to use Wasm?
2. **Passing the highest Int as "no limit" to `advance_to_alarm` has two traps** when no alarm is coming. Both follow from rules in README.md and NOTES.md. Should README.md say to ask `next_alarm()` first?
   - It moves the whole limit. Give (10, −1) a falling alarm at 3, and call it twice without restocking. The second call succeeds, lists nothing, and leaves the value at 4 − 2^63.
   - If every rate is 0, it keeps revisiting every entry, since "never" is recorded as 2^64 − 1 ticks. On a million entries, 1,000 calls took 3.8 s. With a limit of 2^40 or 2^64 they took under 0.1 ms.
3. **A step of 0 ticks for part of the array drops `next_change`'s ready answer,** though it moves nothing. A shop that was closed all week would have such a step. For a million stocks that run out together, `next_change` then took 1 ms in place of under 1 µs. README.md says this of any advance of a part.
4. **A caller can't interpolate a `Stop`.** `"{array.advance_to_alarm(1)}"` is refused as `not-printable`, though an `Entry`, `Step`, `Alarm`, `Leader` and `NextAlarm` all print. Its two fields print separately.
5. **An array can't be saved as it is,** by `Json` or `Bytes`, and nothing asks for that. A program has to save each `get` and `alarm`, and make a new array from them. README.md doesn't say so.
