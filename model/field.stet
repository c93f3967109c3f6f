// One contest's rivals as they are now, and what it takes for its verdict to be recorded rightly.
// This is only for claims.

import ../entry { Entry }
import ../race { Contender, Side, placed, stays_behind }
import ../results { Verdict, width }
import ../rows { Challenge, Chase, Rivals, distance_of }
import ../scale { Scale }

// Each lane has a rival for the :max side, and one for the :min side.
pub spec data Field { lanes: List<(Entry, Entry)> }

pub spec fn Field.count(self) -> Int { @lanes.size }

pub spec fn Field.rival(self, side: Side, lane: Int) -> Contender {
  if 0 <= lane < min(@count(), width) {
    placed(if side == :max { @lanes[lane].0 } else { @lanes[lane].1 }, lane)
  } else {
    Contender { position: 0, value: 0, rate: 0 }
  }
}

pub spec fn Field.is_in_rows(self, side: Side, rivals: Rivals) -> Bool {
  @count() <= width and every lane in 0..@count() { rivals.in_lane(lane) == @rival(side, lane) }
}

pub spec fn Field.is_within(self, scale: Scale) -> Bool {
  every side: Side {
    every lane in 0..@count() {
      scale.covers(@rival(side, lane).value, @rival(side, lane).rate)
    }
  }
}

// Whether none of the rivals in some lanes is ahead of a leader now.
pub spec fn Field.trails(self, side: Side, leader: Contender, start: Int, end: Int) -> Bool {
  every lane in start..end { not side.beats_after(@rival(side, lane), leader, 0) }
}

pub spec fn Field.is_best(self, side: Side, leader: Contender, start: Int, end: Int) -> Bool {
  start <= leader.position < end
    and leader == @rival(side, leader.position)
    and @trails(side, leader, start, end)
}

// Whether any of the first rivals would beat a leader after some ticks.
pub spec fn Field.passes(self, side: Side, leader: Contender, count: Int, ticks: Int) -> Bool {
  ticks >= 0 and any lane in 0..count { side.beats_after(@rival(side, lane), leader, ticks) }
}

// Whether the rival that's some lanes after a leader beats it as soon as some ticks are over.
pub spec fn Field.challenges(
  self,
  side: Side,
  leader: Contender,
  distance: Int,
  lead_lasts: Int,
) -> Bool {
  lane = (leader.position + distance) % width
  lane < @count() and side.beats_after(@rival(side, lane), leader, lead_lasts + 1)
}

// Whether this says exactly when either of two winners is first beaten, and by whom.
pub spec fn Field.is_first_challenge(
  self,
  highest: Contender,
  lowest: Contender,
  challenge: Challenge,
) -> Bool {
  (every ticks: i128 {
    challenge.comes_within(ticks)
      == (@passes(:max, highest, @count(), ticks) or @passes(:min, lowest, @count(), ticks))
  })
    and if challenge.is_coming {
      @challenges(:max, highest, challenge.distance, challenge.lead_lasts)
        or @challenges(:min, lowest, challenge.distance, challenge.lead_lasts)
    } else {
      challenge == Challenge {}
    }
}

// A lane either has the winner, or a rival that's behind it until the reign ends.
pub spec fn Field.bears_out(self, verdict: Verdict, side: Side, lane: Int) -> Bool {
  (winner, rival) = (verdict.winner(side), @rival(side, lane))
  if lane == winner.position {
    rival == winner
  } else {
    not side.beats_after(rival, winner, 0)
      and not side.beats_after(rival, winner, verdict.reign_left)
  }
}

pub spec fn Field.is_decided(self, verdict: Verdict, side: Side) -> Bool {
  verdict.winner(side).position < @count()
    and every lane in 0..@count() { @bears_out(verdict, side, lane) }
}

pub spec fn Field.is_challenged(self, verdict: Verdict, side: Side) -> Bool {
  @challenges(side, verdict.winner(side), verdict.challenger, verdict.reign_left)
}

// The winners are right until the reign ends, and one with a challenger ends no sooner than it has
// to.
pub spec fn Field.is_settled(self, verdict: Verdict) -> Bool {
  opaque

  @is_decided(verdict, :max)
    and @is_decided(verdict, :min)
    and (verdict.challenger == 0 or @is_challenged(verdict, :max) or @is_challenged(verdict, :min))
}

// The same, except that it says nothing about one lane on each side, whose rival has changed. A
// lane of -1 leaves none out.
pub spec fn Field.is_settled_but(
  self,
  verdict: Verdict,
  side: Side,
  lane: Int,
  other_lane: Int,
) -> Bool {
  other_side = if side == :max { Side.min } else { Side.max }
  @is_decided_but(verdict, side, lane)
    and @is_decided_but(verdict, other_side, other_lane)
    and (verdict.challenger == 0
      or @is_challenged_but(verdict, side, lane)
      or @is_challenged_but(verdict, other_side, other_lane))
}

pub spec fn Field.is_decided_but(self, verdict: Verdict, side: Side, changed: Int) -> Bool {
  verdict.winner(side).position < @count()
    and every lane in 0..@count() { lane == changed or @bears_out(verdict, side, lane) }
}

pub spec fn Field.is_challenged_but(self, verdict: Verdict, side: Side, changed: Int) -> Bool {
  (verdict.winner(side).position + verdict.challenger) % width == changed
    or @is_challenged(verdict, side)
}

pub spec fn Field.has_other_lanes_of(self, before: Field, changed: Int) -> Bool {
  @count() == before.count() and every side: Side {
    every lane in 0..@count() {
      lane == changed or @rival(side, lane) == before.rival(side, lane)
    }
  }
}

pub proof fn other_lanes_stay_settled(field: Field, before: Field, verdict: Verdict, changed: Int) {
  require before.is_settled(verdict), field.has_other_lanes_of(before, changed)
  claim field.is_settled_but(verdict, :max, changed, changed)
}

pub proof fn shorter_reign_is_borne_out(field: Field, verdict: Verdict, before: Verdict) {
  require verdict.highest == before.highest,
    verdict.lowest == before.lowest,
    verdict.reign_left <= before.reign_left
  claim every side: Side {
    every lane in 0..field.count() {
      if field.bears_out(before, side, lane) { field.bears_out(verdict, side, lane) }
    }
  } by {
    stays_behind(
      side,
      field.rival(side, lane),
      verdict.winner(side),
      verdict.reign_left,
      before.reign_left,
    )
  }
}

pub spec fn Field.is_after(self, before: Field, ticks: Int) -> Bool {
  @count() == before.count() and every side: Side {
    every lane in 0..@count() { @rival(side, lane).is_after(before.rival(side, lane), ticks) }
  }
}

pub proof fn settled_until_reign_ends(field: Field, before: Field, verdict: Verdict, ticks: u64) {
  require before.is_settled(verdict), field.is_after(before, ticks), field.count() <= width
  claim if ticks <= verdict.reign_left { field.is_settled(verdict.after(ticks)) }

  later = verdict.after(ticks)
  if ticks <= verdict.reign_left {
    prove every side: Side { later.winner(side).is_after(verdict.winner(side), ticks) }

    prove every side: Side {
      every lane in 0..field.count() { field.bears_out(later, side, lane) }
    } by {
      prove before.bears_out(verdict, side, lane)
      stays_behind(side, before.rival(side, lane), verdict.winner(side), ticks, verdict.reign_left)
    }

    prove every side: Side {
      if before.is_challenged(verdict, side) { field.is_challenged(later, side) }
    }
  }
}

pub proof fn first_challenge_settles(field: Field, verdict: Verdict, challenge: Challenge) {
  require field.is_best(:max, verdict.highest, 0, field.count())
  require field.is_best(:min, verdict.lowest, 0, field.count())
  require field.is_first_challenge(verdict.highest, verdict.lowest, challenge)
  require verdict.reign_left == challenge.lead_lasts, verdict.challenger == challenge.distance
  claim field.is_settled(verdict)
}

// What's true of a chase's lanes is true of the rivals that it was made from.
pub proof fn chase_is_of_field(
  chase: Chase<width>,
  field: Field,
  side: Side,
  leader: Contender,
  rivals: Rivals,
) {
  require field.is_in_rows(side, rivals)
  require every lane in 0..field.count() {
    (leader.position + distance_of(chase.gaps[lane])) % width == lane
  }

  require every lane in 0..width {
    every ticks: i128 {
      chase.ends_after(lane, ticks)
        == (lane < field.count()
          and ticks >= 0
          and side.beats_after(rivals.in_lane(lane), leader, ticks))
    }
  }

  claim every ticks: i128 {
    chase.ends(ticks) == field.passes(side, leader, field.count(), ticks)
  }

  claim every challenge: Challenge {
    if chase.makes(challenge) {
      field.challenges(side, leader, challenge.distance, challenge.lead_lasts)
    }
  }
}
