// Compares two entries: which one leads, and how long it will stay ahead.

import ./entry { Entry, Ticks }

// Whether the highest value leads, or the lowest.
pub type Side = max | min

// An entry, together with the position that settles its ties.
pub data Contender { position: Size, value: Int, rate: Int }

pub fn Contender.entry(self) -> Entry { Entry { value: @value, rate: @rate } }

pub fn Contender.after(self, ticks: Ticks) -> Contender {
  Contender { ..self, value: @entry().after(ticks).value }
}

// How far a is ahead of b, which is negative if it's behind.
pub fn Side.margin(self, a: Int, b: Int) -> i128 {
  match self {
    :max => i128(a) - b
    :min => i128(b) - a
  }
}

pub fn Side.beats(self, a: Contender, b: Contender) -> Bool {
  if a.value == b.value { a.position < b.position } else { @margin(a.value, b.value) > 0 }
}

// The most ticks that can pass without the rival beating the leader, or none if it never will.
pub fn Side.lead_lasts(self, leader: Contender, rival: Contender) -> u64? {
  require not @beats(rival, leader)

  gain = @margin(rival.rate, leader.rate)
  if gain <= 0 { return none }

  // A rival at a lower position only has to draw level.
  slack = @margin(leader.value, rival.value) - Int(rival.position < leader.position)
  u64(slack) / u64(gain)
}
