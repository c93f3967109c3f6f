# Notes

## Open questions
- **Whose clock is "the next time the overall leader changes" on?** Once ranges have been advanced by different amounts, the entries share no clock. So the answer is a wait: the number of ticks from now, if the whole array is advanced together.
- **Is time whole too?** The spec says so only of values and rates. Here it moves forward in whole ticks, so a leader changes at the first whole tick at which another entry leads.
- **Does "without touching every entry" cover `next_change`?** It's taken to be about advances alone, so on some ordinary data each `next_change` looks at most entries until the answer is ready (README.md has the times). If it took `edit self` it could keep its answer, but callers could no longer ask a read-only array. A `set` could also keep the answer unless it touches the leader or its challenger, at some cost to every `set`. Neither helps a caller that replaces the leader before each call.
- **Does it cover a refused advance?** It's taken not to, so a refusal may look at every contest that would have expired, and does so again on each retry. The alternative is for each contest to record how long its values will fit, which makes a refusal log n, and gives every edit more to do.

## Rules that always hold
1. The leader of a range is the entry that I'd find by looking at every entry in it now, and a tie goes to the lowest position.
2. An advance moves each entry in its range by exactly rate × ticks, and no other entry. So one large advance gives the same values as many small ones.
3. An advance is refused exactly when a value would overflow, and then nothing has changed.
4. A total is the exact sum of its range, however large.
5. The leader changes exactly when I'm told that it will: no sooner, no later, and never if I'm told never.
6. An advance redoes only the contests that expire and those at the ends of its range. It doesn't touch every entry, and any looking ahead that it does is in proportion to what it redid.

## Other rules
- `next_change` gives the exact wait even if a value would overflow first. The advance by that wait is then refused.
- A change of leader is a change of position. A rival that draws level only takes the lead if its position is lower.
- A contest that would never expire is recorded as holding for 2^64 − 1 ticks, so entries that never move are visited again about once in that long.
