# Notes

## Open questions
- **Should `advance(0)` and `advance_to_alarm(0)` do nothing too?** They take no range, so for now they still look ahead, as every whole advance does. That gets `next_change` ready for a program that polls with them, where it might otherwise search for 1 ms a call. But they also count toward the 17 advances after an edit, so up to 16 later ones may look ahead that wouldn't have, at about 1.5 µs each.

## Rules that always hold
1. The leader of a range is the entry that I'd find by looking at every entry in it now, and a tie goes to the lowest position.
2. An advance moves each entry in its range by exactly rate × ticks, and no other entry. So one large advance gives the same values as many small ones.
3. An advance is refused exactly when a value would overflow, and then nothing has changed.
4. A total is the exact sum of its range, however large.
5. The leader changes exactly when I'm told that it will: no sooner, no later, and never if I'm told never.
6. An advance redoes only the contests that expire and those at the ends of its range. It doesn't touch every entry, and any looking ahead that it does is in proportion to what it redid.
7. The entries that are due, and their count, are those that I'd find by looking at every entry now.
8. No alarm is early, late or missed. A stopping advance reports exactly the entries that it made due, and never goes past the first tick at which one is.
9. A stopping advance leaves the same values as an ordinary advance by the ticks that it returns. It's refused exactly when that advance would be, with the same position, and then nothing has changed.
10. Alarms never alter a value, rate, leader, total, next change of leader or refusal.
11. An array that has never had an alarm is as fast and as small as it was without them. With alarms, the added work of a call grows only with the logarithm of the size, and with the entries that it lists or that start or stop being due.
12. A timetable moves each entry by its rate times the ticks of all the steps that cover it, and changes no rate and no alarm. It's one advance, so rule 3 holds of it as a whole.
13. A timetable costs about what its steps do as separate advances, so a short one is quick on a large array.
14. An advance of a range by 0 ticks changes no answer, and slows no later call. That goes for an ordinary one, a stopping one and a timetable's step, even if the range is the whole array.

## Other rules
The owner has settled these six.
- Time is whole ticks, so a leader changes at the first whole tick at which another entry leads.
- The next change of leader is a wait: the ticks from now, if the whole array is advanced together. Finding it may need a search, as README.md explains.
- A refused advance may cost as much as one that succeeds.
- An advance may also look ahead, in proportion to what it redid.
- A timetable is refused as a whole, so none of a refused one's steps is taken.
- A refused timetable names the lowest position that the whole timetable would overflow, even if a higher one would overflow in an earlier step.

These are about leaders.
- `next_change` gives the exact wait even if a value would overflow first. The advance by that wait is then refused.
- A change of leader is a change of position. A rival that draws level only takes the lead if its position is lower.
- A contest that would never expire is recorded as holding for 2^64 − 1 ticks, so entries that never move are visited again about once in that long.

These are about alarms.
- A position has at most one alarm, and keeps it when it's given a new value and rate.
- An entry is due while its value is at or below a falling alarm's level, or at or above a rising one's. Only its current value counts.
- The next alarm passes over entries that are due already, and a tie goes to the lowest position. Its wait is exact even if a value would overflow first.
- A stopping advance doesn't stop for an entry that ceases to be due, and an ordinary advance doesn't stop at all.
- Clearing an alarm that isn't there does nothing. Clearing one that is doesn't give back its memory.

These are about timetables.
- Every step is checked before any is taken. A bad range panics even in a step of 0 ticks, or after a step that would overflow.
