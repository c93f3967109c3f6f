// How long a leader stays ahead of each other entry. This is only for claims.

import ../race { Side }
import ./snapshot { Snapshot }

// This is longer than any lead that ends.
pub const endless: i128 = 1 << 64

// A leader, some ticks after a search began.
pub spec data Lead { now: Snapshot, side: Side, leader: Int, age: u64 }

pub spec fn Lead.is_passed_by(self, position: Int, ticks: Int) -> Bool {
  @now.beats_after(@side, position, @leader, ticks)
}

pub spec fn Lead.gain_of(self, position: Int) -> Int {
  @side.margin(@now.at(position).rate, @now.at(@leader).rate)
}

// The most that an entry can gain without leading.
pub spec fn Lead.slack_of(self, position: Int) -> Int {
  gap = @side.margin(@now.at(@leader).value, @now.at(position).value)
  if position < @leader { gap - 1 } else { gap }
}

// The last tick at which the leader is ahead of an entry, counting from when the search began.
pub spec fn Lead.over(self, position: Int) -> Int {
  opaque

  gain = @gain_of(position)
  if gain > 0 { @age + @slack_of(position) / gain } else { endless }
}

// The leader is ahead of this entry now, and its lead is only endless if it really never ends.
pub spec fn Lead.is_held_over(self, position: Int) -> Bool {
  opaque

  not @is_passed_by(position, 0) and (@gain_of(position) <= 0 or @over(position) < endless)
}

pub spec fn Lead.is_held(self) -> Bool {
  0 <= @leader < @now.entries.size
    and every position in 0..@now.entries.size { @is_held_over(position) }
}

pub proof fn lead_over_is_exact(lead: Lead, position: Int, ticks: Int) {
  require lead.is_held_over(position), ticks >= 0
  claim lead.age <= lead.over(position) <= endless
  claim lead.is_passed_by(position, ticks)
    == (lead.over(position) < endless and lead.over(position) < lead.age + ticks)
}

pub proof fn new_lead_is_held(lead: Lead, position: Int) {
  require lead.age == 0, not lead.is_passed_by(position, 0)
  claim lead.is_held_over(position)
}

// An advance of the whole array changes no entry's course.
pub proof fn lead_grows_older(lead: Lead, before: Lead, position: Int, ticks: u64) {
  spec size = before.now.entries.size

  require lead.side == before.side, lead.leader == before.leader, lead.age == before.age + ticks
  require lead.now.has_moved(before.now, 0, size, ticks),
    0 <= position < size,
    0 <= lead.leader < size
  require before.is_held_over(position), not lead.is_passed_by(position, 0)

  claim lead.is_held_over(position) and lead.over(position) == before.over(position)

  // The entry gains as fast as it did, and has used up that much of its slack in each tick. Without
  // these steps, a program that adds the package may not find the proof.
  gain = before.gain_of(position)
  prove lead.over(position) == before.over(position) by {
    prove lead.gain_of(position) == gain
    prove lead.slack_of(position) == before.slack_of(position) - gain * ticks
    prove lead.slack_of(position) >= 0
    if gain > 0 { quotient_falls(before.slack_of(position), gain, ticks) }
  }
}

proof fn quotient_falls(slack: Int, gain: Int, ticks: Int) {
  require gain > 0, ticks >= 0, slack - gain * ticks >= 0
  claim (slack - gain * ticks) / gain == slack / gain - ticks
}
