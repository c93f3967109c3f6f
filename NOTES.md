# Notes

## Open questions
There are none.

## Rules that always hold
1. Every answer is the one that looking at every entry would give: a leader, a total however large, and the entries that are due. A tie goes to the lowest position.
2. Every kind of advance moves each entry by exactly its rate times the ticks that cover it, and changes no rate and no alarm. Those ticks are an ordinary advance's own, the ones that a stopping advance returns, or the sum of a timetable's steps. It's refused exactly when a value would overflow, and then it names the lowest such position and nothing has changed.
3. The leader changes exactly when `next_change` says that it will, and never if it says never.
4. No alarm is early, late or missed. A stopping advance never goes past the first tick at which it makes an entry due, and reports exactly those that it made due. Stopping it is the only effect that an alarm has on the entries.
5. An advance redoes only the contests that expire and those at the ends of its range, and any looking ahead is in proportion to that. A timetable costs about what its steps do separately.
6. Alarms add work that grows only with the logarithm of the size, and with the entries that a call lists or that start or stop being due.
7. An advance of a range by 0 ticks changes no answer and slows no later call. That goes for an ordinary one, a stopping one and a timetable's step, even if the range is the whole array.

## Other rules
- Each advance of the whole array does a share of the search for the next change, and so do `advance(0)` and `advance_to_alarm(0)`. After an edit or an advance of a part, that starts again with the 17th in a row. Giving or clearing an alarm doesn't disturb it.
- Time is whole ticks, so a leader changes at the first whole tick at which another position leads.
- `next_change` and `next_alarm` give the exact wait even if a value would overflow first. The advance by that wait is then refused.
- A refused advance may cost as much as one that succeeds.
- A refused timetable names the lowest position that the whole timetable would overflow, even if a higher one would overflow in an earlier step.
- A timetable's bad range panics even in a step of 0 ticks, or after a step that would overflow.
- A stopping advance doesn't stop for an entry that ceases to be due.
- A new array has no alarms, and takes no memory for them until it's given one. Clearing an alarm that isn't there does nothing.
- Positions are listed lowest first.
- Every answer can be printed, a `Stop` as in `Stop { ticks: 3, positions: [1, 2] }`.
- A contest that would never expire is recorded as holding for 2^64 − 1 ticks, so entries that never move are visited again about once in that long.
