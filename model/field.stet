// One contest's rivals as they are now, and what it takes for its race to be recorded rightly. This
// is only for claims.

import ../entry { Entry }
import ../race { Contender, Side, placed, stays_behind }
import ../results { Race, width }
import ../rows { Challenge, Chase, Rivals, distance_of }
import ../scale { Scale }

// Each lane has a rival for the :max side, and one for the :min side.
pub spec data Field { lanes: List<(Entry, Entry)> }

pub spec fn Field.count(self) -> Int { @lanes.size }

pub spec fn Field.rival(self, side: Side, lane: Int) -> Contender {
  if 0 <= lane < min(@count(), width) {
    placed(if side == :max { @lanes[lane].0 } else { @lanes[lane].1 }, lane)
  } else {
    Contender { position: 0, value: 0, rate: 0 }
  }
}

pub spec fn Field.is_in_rows(self, side: Side, rivals: Rivals) -> Bool {
  @count() <= width and every lane in 0..@count() { rivals.in_lane(lane) == @rival(side, lane) }
}

pub spec fn Field.is_within(self, scale: Scale) -> Bool {
  every side: Side {
    every lane in 0..@count() {
      scale.covers(@rival(side, lane).value, @rival(side, lane).rate)
    }
  }
}

// Whether none of the rivals in some lanes is ahead of a leader now.
pub spec fn Field.trails(self, side: Side, leader: Contender, start: Int, end: Int) -> Bool {
  every lane in start..end { not side.beats_after(@rival(side, lane), leader, 0) }
}

pub spec fn Field.is_best(self, side: Side, leader: Contender, start: Int, end: Int) -> Bool {
  start <= leader.position < end
    and leader == @rival(side, leader.position)
    and @trails(side, leader, start, end)
}

// Whether any of the first rivals would beat a leader after some ticks.
pub spec fn Field.passes(self, side: Side, leader: Contender, count: Int, ticks: Int) -> Bool {
  ticks >= 0 and any lane in 0..count { side.beats_after(@rival(side, lane), leader, ticks) }
}

// Whether the rival that's some lanes after a leader beats it as soon as some ticks are over.
pub spec fn Field.challenges(
  self,
  side: Side,
  leader: Contender,
  distance: Int,
  lead_lasts: Int,
) -> Bool {
  lane = (leader.position + distance) % width
  lane < @count() and side.beats_after(@rival(side, lane), leader, lead_lasts + 1)
}

// Whether this says exactly when either of two winners is first beaten, and by whom.
pub spec fn Field.is_first_challenge(
  self,
  highest: Contender,
  lowest: Contender,
  challenge: Challenge,
) -> Bool {
  (every ticks: i128 {
    challenge.comes_within(ticks)
      == (@passes(:max, highest, @count(), ticks) or @passes(:min, lowest, @count(), ticks))
  })
    and if challenge.is_coming {
      @challenges(:max, highest, challenge.distance, challenge.lead_lasts)
        or @challenges(:min, lowest, challenge.distance, challenge.lead_lasts)
    } else {
      challenge == Challenge {}
    }
}

// A lane either has the winner, or a rival that's behind it until the reign ends.
pub spec fn Field.bears_out(self, race: Race, side: Side, lane: Int) -> Bool {
  (winner, rival) = (race.winner(side), @rival(side, lane))
  if lane == winner.position {
    rival == winner
  } else {
    not side.beats_after(rival, winner, 0) and not side.beats_after(rival, winner, race.reign_left)
  }
}

pub spec fn Field.is_decided(self, race: Race, side: Side) -> Bool {
  race.winner(side).position < @count()
    and every lane in 0..@count() { @bears_out(race, side, lane) }
}

pub spec fn Field.is_challenged(self, race: Race, side: Side) -> Bool {
  @challenges(side, race.winner(side), race.challenger, race.reign_left)
}

// The winners are right until the reign ends, and one with a challenger ends no sooner than it has
// to.
pub spec fn Field.is_settled(self, race: Race) -> Bool {
  opaque

  @is_decided(race, :max)
    and @is_decided(race, :min)
    and (race.challenger == 0 or @is_challenged(race, :max) or @is_challenged(race, :min))
}

// The same, except that it says nothing about one lane on each side, whose rival has changed. A
// lane of -1 leaves none out.
pub spec fn Field.is_settled_but(self, race: Race, side: Side, lane: Int, other_lane: Int) -> Bool {
  other_side = if side == :max { Side.min } else { Side.max }
  @is_decided_but(race, side, lane)
    and @is_decided_but(race, other_side, other_lane)
    and (race.challenger == 0
      or @is_challenged_but(race, side, lane)
      or @is_challenged_but(race, other_side, other_lane))
}

pub spec fn Field.is_decided_but(self, race: Race, side: Side, changed: Int) -> Bool {
  race.winner(side).position < @count()
    and every lane in 0..@count() { lane == changed or @bears_out(race, side, lane) }
}

pub spec fn Field.is_challenged_but(self, race: Race, side: Side, changed: Int) -> Bool {
  (race.winner(side).position + race.challenger) % width == changed or @is_challenged(race, side)
}

pub spec fn Field.has_other_lanes_of(self, before: Field, changed: Int) -> Bool {
  @count() == before.count() and every side: Side {
    every lane in 0..@count() {
      lane == changed or @rival(side, lane) == before.rival(side, lane)
    }
  }
}

pub proof fn other_lanes_stay_settled(field: Field, before: Field, race: Race, changed: Int) {
  require before.is_settled(race), field.has_other_lanes_of(before, changed)
  claim field.is_settled_but(race, :max, changed, changed)
}

pub proof fn shorter_reign_is_borne_out(field: Field, race: Race, before: Race) {
  require race.highest == before.highest,
    race.lowest == before.lowest,
    race.reign_left <= before.reign_left
  claim every side: Side {
    every lane in 0..field.count() {
      if field.bears_out(before, side, lane) { field.bears_out(race, side, lane) }
    }
  } by {
    stays_behind(
      side,
      field.rival(side, lane),
      race.winner(side),
      race.reign_left,
      before.reign_left,
    )
  }
}

pub spec fn Field.is_after(self, before: Field, ticks: Int) -> Bool {
  @count() == before.count() and every side: Side {
    every lane in 0..@count() { @rival(side, lane).is_after(before.rival(side, lane), ticks) }
  }
}

pub proof fn settled_until_reign_ends(field: Field, before: Field, race: Race, ticks: u64) {
  require before.is_settled(race), field.is_after(before, ticks), field.count() <= width
  claim if ticks <= race.reign_left { field.is_settled(race.after(ticks)) }

  later = race.after(ticks)
  if ticks <= race.reign_left {
    prove every side: Side { later.winner(side).is_after(race.winner(side), ticks) }

    prove every side: Side {
      every lane in 0..field.count() { field.bears_out(later, side, lane) }
    } by {
      prove before.bears_out(race, side, lane)
      stays_behind(side, before.rival(side, lane), race.winner(side), ticks, race.reign_left)
    }

    prove every side: Side {
      if before.is_challenged(race, side) { field.is_challenged(later, side) }
    }
  }
}

pub proof fn first_challenge_settles(field: Field, race: Race, challenge: Challenge) {
  require field.is_best(:max, race.highest, 0, field.count())
  require field.is_best(:min, race.lowest, 0, field.count())
  require field.is_first_challenge(race.highest, race.lowest, challenge)
  require race.reign_left == challenge.lead_lasts, race.challenger == challenge.distance
  claim field.is_settled(race)
}

// What's true of a chase's lanes is true of the rivals that it was made from.
pub proof fn chase_is_of_field(
  chase: Chase<width>,
  field: Field,
  side: Side,
  leader: Contender,
  rivals: Rivals,
) {
  require field.is_in_rows(side, rivals)
  require every lane in 0..field.count() {
    (leader.position + distance_of(chase.gaps[lane])) % width == lane
  }

  require every lane in 0..width {
    every ticks: i128 {
      chase.ends_after(lane, ticks)
        == (lane < field.count()
          and ticks >= 0
          and side.beats_after(rivals.in_lane(lane), leader, ticks))
    }
  }

  claim every ticks: i128 {
    chase.ends(ticks) == field.passes(side, leader, field.count(), ticks)
  }

  claim every challenge: Challenge {
    if chase.makes(challenge) {
      field.challenges(side, leader, challenge.distance, challenge.lead_lasts)
    }
  }
}
