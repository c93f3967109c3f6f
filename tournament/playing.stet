// Plays one contest, and records its results.

part of tournament

// Plays a contest and all those below it for the first time.
simd fn Tournament.play_from_scratch(edit self, contest: Contest) {
  spec top = contest.node()

  decreases contest.level
  proved require @is_at(contest), @is_scaled()
  proved require every node: Node {
    if @has(node) and node.is_within(top) { @books(node).has_no_sums() }
  }

  claim @has_stood_still(old self) and @only_changed(old self, top) and @all_sound(top)

  simd512.enable()
  count = @rival_count(contest)
  proof has_lanes(self, top)
  if contest.level > 0 {
    for lane in 0..count {
      invariant @has_stood_still(old self)
      invariant every node: Node {
        if @has(node) {
          if node.is_below(top) and node.start() < top.child(lane).start() {
            @is_sound_at(node)
          } else {
            @has_node_of(old self, node)
          }
        }
      }

      spec before = self

      // allow(deep-input): there are at most 12 levels.
      @play_from_scratch(@below(contest, lane))
      proof neighbors_are_kept(self, before, top.child(lane))
    }
  }

  spec unplayed = self
  prove @all_sound_below(top)
  proof rivals_are_narrow(self, top)
  _ = @play(contest)
  @record_expiry(contest)
  spec played = self
  _ = @record_best_rates(contest)
  spec rated = self
  proof below_is_kept(self, unplayed, top)
  @add_to_sum(contest, Sum {
    value: @total_of_lanes(contest, 0, count),
    rate: @rate_of_lanes(contest, 0, count),
  })

  proof {
    below_is_kept(self, unplayed, top)
    verdicts_are_kept(self, played, top)
    rates_are_kept(self, rated, top)
    prove @is_sound_at(top)
  }
}

// Records a contest's winners and when their reign ends. Returns whether either winner is new.
inline fn Tournament.play(edit self, contest: Contest) -> Bool {
  proved require @is_at(contest), @suits_vectors(contest.node())
  claim @has_played(old self, contest.node(), result)

  count = @rival_count(contest)
  if not @has_rows(contest) {
    @play_plainly(contest)
  } else if contest.level == 0 {
    block = @block(contest)
    @play_rows(contest, block, block, width)
  } else if count == width {
    // This copy has no lanes to leave out.
    @play_rows(contest, @winners_below(contest, :max), @winners_below(contest, :min), width)
  } else {
    @play_rows(contest, @winners_below(contest, :max), @winners_below(contest, :min), count)
  }
}

inline fn Tournament.play_rows(
  edit self,
  contest: Contest,
  highs: Rivals,
  lows: Rivals,
  count: Int,
) -> Bool {
  spec field = (old self).field(contest.node())

  proved require @is_at(contest), @is_narrow, @suits_vectors(contest.node())
  proved require count == field.count(), field.is_in_rows(:max, highs), field.is_in_rows(:min, lows)
  claim @has_played(old self, contest.node(), result)

  proof has_lanes(self, contest.node())
  (high_key, low_key) = (highs.best_key(:max, 0, count), lows.best_key(:min, 0, count))
  (highest, lowest) = (@rival_with(contest, :max, high_key), @rival_with(contest, :min, low_key))
  prove field.is_best(:max, highest, 0, count) and field.is_best(:min, lowest, 0, count)

  // The winners are recorded first, so that the processor can start on the contest above while it's
  // still working out the challenge.
  has_new_winner = @record_winners(contest, highest, lowest)
  high_chase = highs.chase(:max, count, highest, high_key, @scale)
  low_chase = lows.chase(:min, count, lowest, low_key, @scale)
  proof chase_is_of_field(high_chase, field, :max, highest, highs)
  proof chase_is_of_field(low_chase, field, :min, lowest, lows)
  challenge = rows.first_challenge(high_chase.or_sooner(low_chase, @scale), @scale)
  @record_challenge(contest, challenge)
  proof first_challenge_settles(field, @verdict(contest.node()), challenge)
  has_new_winner
}

fn Tournament.play_plainly(edit self, contest: Contest) -> Bool {
  proved require @is_at(contest)
  claim @has_played(old self, contest.node(), result)

  highest = @plain_best(contest, :max, 0, @rival_count(contest))
  lowest = @plain_best(contest, :min, 0, @rival_count(contest))
  high_challenge = @plain_challenge(contest, :max, highest, Challenge {})
  challenge = @plain_challenge(contest, :min, lowest, high_challenge)
  @record_challenge(contest, challenge)
  has_new_winner = @record_winners(contest, highest, lowest)
  proof first_challenge_settles(@field(contest.node()), @verdict(contest.node()), challenge)
  has_new_winner
}

inline fn Tournament.record_winners(
  edit self,
  contest: Contest,
  highest: Contender,
  lowest: Contender,
) -> Bool {
  spec verdict = (old self).verdict(contest.node())

  proved require @is_at(contest), highest.position < width, lowest.position < width
  claim @only_replayed(old self, contest.node())
      and @verdict(contest.node()) == Verdict { ..verdict, highest, lowest } by {
    is_recorded(old self, contest)
    wrote_lane(self, old self, contest)
  }

  claim result or @verdict(contest.node()).has_entries_of(verdict)

  edit results = @results[contest.home]
  results.record_winner(contest.lane(), :max, contest.now, highest)
    | results.record_winner(contest.lane(), :min, contest.now, lowest)
}

inline fn Tournament.plain_best(
  self,
  contest: Contest,
  side: Side,
  start: Int,
  end: Int,
) -> Contender {
  spec field = @field(contest.node())

  proved require @is_at(contest), 0 <= start < end <= @lanes_of(contest.node())
  claim field.is_best(side, result, start, end)

  var best_lane = start, best_value = side.worst()
  @each_rival(contest, side, start, end, (lane, rival) => {
    invariant if lane == start {
      best_lane == start and best_value == side.worst()
    } else {
      best_value == field.rival(side, best_lane).value
        and start <= best_lane < lane
        and field.trails(side, field.rival(side, best_lane), start, lane)
    }

    prove rival == field.rival(side, lane).entry()
    is_better = side.is_better(rival.value, best_value)
    best_lane = if is_better { lane } else { best_lane }
    best_value = if is_better { rival.value } else { best_value }
  })

  @rival(contest, side, best_lane)
}

// Returns the first challenge to a leader from a contest's rivals, unless a known one is sooner.
inline fn Tournament.plain_challenge(
  self,
  contest: Contest,
  side: Side,
  leader: Contender,
  known: Challenge,
) -> Challenge {
  spec field = @field(contest.node())

  proved require @is_at(contest), field.trails(side, leader, 0, field.count())
  claim every ticks: i128 {
    result.comes_within(ticks)
      == (known.comes_within(ticks) or field.passes(side, leader, field.count(), ticks))
  }

  claim result == known
    or result.is_coming and field.challenges(side, leader, result.distance, result.lead_lasts)

  var first = known
  @each_rival(contest, side, 0, @rival_count(contest), (lane, entry) => {
    invariant every ticks: i128 {
      first.comes_within(ticks)
        == (known.comes_within(ticks) or field.passes(side, leader, lane, ticks))
    }

    prove placed(entry, lane) == field.rival(side, lane)
    first = sooner_challenge(first, side, leader, Contender {
      position: lane,
      value: entry.value,
      rate: entry.rate,
    })
  })

  first
}

// Returns a rival's challenge to a leader, unless a known one is as soon.
inline fn sooner_challenge(
  known: Challenge,
  side: Side,
  leader: Contender,
  rival: Contender,
) -> Challenge {
  proved require not side.beats_after(rival, leader, 0)
  claim every ticks: i128 {
    result.comes_within(ticks)
      == (known.comes_within(ticks) or ticks >= 0 and side.beats_after(rival, leader, ticks))
  }

  claim result == known
    or result.is_coming
      and (leader.position + result.distance) % width == rival.position % width
      and side.beats_after(rival, leader, result.lead_lasts + 1)

  // Most rivals are too slow, and multiplying shows that sooner than dividing does.
  if known.is_coming and not side.passes_within(leader, rival, known.lead_lasts) { return known }

  Challenge {
    lead_lasts: side.lead_lasts(leader, rival) else return known,
    distance: (rival.position - leader.position) & (width - 1),
    is_coming: true,
  }
}

// Takes in a lane's new rival without playing the contest again, which is possible unless it leads,
// or the lane was the winner's or the challenger's. Returns whether it was.
inline fn Tournament.admit(edit self, contest: Contest, side: Side, lane: Lane) -> Bool {
  spec node = contest.node()
  spec field = (old self).field(node)
  spec verdict = (old self).verdict(node)

  proved require @is_at(contest), lane < @lanes_of(node)
  claim @only_replayed(old self, node) and @verdict(node).has_entries_of(verdict)
  claim every other: Int {
    if result and field.is_settled_but(verdict, side, lane, other) {
      field.is_settled_but(@verdict(node), side, -1, other)
    }
  }

  proof is_recorded(self, contest)
  (winner, rival) = (@winner(contest, side), @rival(contest, side, lane))
  distance = (lane - winner.position) & (width - 1)
  challenger = Int(@results[contest.home].lanes[contest.lane()].challenger)
  if (distance == 0) | (distance == challenger) | side.beats(rival, winner) { return false }

  known = Challenge { lead_lasts: @reign_left(contest), distance: challenger, is_coming: true }
  challenge = sooner_challenge(known, side, winner, rival)
  @record_challenge(contest, challenge)
  proof {
    prove not challenge.comes_within(i128(challenge.lead_lasts))
    shorter_reign_is_borne_out(field, @verdict(node), verdict)
    prove field.bears_out(@verdict(node), side, lane)
    prove challenge == known or field.is_challenged(@verdict(node), side)
  }

  true
}

inline fn Tournament.record_challenge(edit self, contest: Contest, challenge: Challenge) {
  spec verdict = (old self).verdict(contest.node())

  proved require @is_at(contest)
  claim @only_replayed(old self, contest.node())
      and @verdict(contest.node()) == Verdict {
        ..verdict,
        reign_left: challenge.lead_lasts,
        challenger: challenge.distance,
      } by {
    is_recorded(old self, contest)
    wrote_lane(self, old self, contest)
  }

  edit results = @results[contest.home]
  results.reign_ends[contest.lane()] = contest.now +% challenge.lead_lasts
  results.lanes[contest.lane()].challenger = u16(challenge.distance)
}

inline fn Tournament.record_expiry(edit self, contest: Contest) {
  spec node = contest.node()

  proved require @is_at(contest), @field(node).is_settled(@verdict(node))
  claim @only_replayed(old self, node) and @is_played(node, 0)
  claim @verdict(node).has_entries_of((old self).verdict(node))

  var holds_for = longest_wait
  if contest.level > 0 {
    below = @results[@home_below(contest)].holds_for(contest.now)
    for lane in 0..width {
      invariant every k in 0..lane { holds_for <= below[k] }

      holds_for = min(holds_for, below[lane])
    }

    proof has_children(self, node)
    prove every lane in 0..@lanes_of(node) { holds_for <= @verdict(node.child(lane)).holds_for }
  }

  holds_for = min(holds_for, @reign_left(contest))
  @results[contest.home].expiries[contest.lane()] = contest.now +% holds_for
  proof {
    is_recorded(old self, contest)
    wrote_lane(self, old self, contest)
    prove @verdict(node) == Verdict { ..(old self).verdict(node), holds_for }
    has_lanes(self, node)
    unfold @is_played(node, 0)
    unfold @field(node).is_settled(@verdict(node))
    unfold @field(node).is_settled((old self).verdict(node))
  }
}

// Returns whether either of them has changed.
inline fn Tournament.record_best_rates(edit self, contest: Contest) -> Bool {
  spec node = contest.node()

  proved require @is_at(contest)
  claim @only_rewrote(old self, node) and @has_best_rates(node)
  claim @verdict(node) == (old self).verdict(node)
    and @books(node).has_sums_of((old self).books(node))
  claim result or @books(node) == (old self).books(node)

  (highest, lowest) = @find_best_rates(contest)
  edit best_rates = @results[contest.home].best_rates
  has_changed = (replace(edit best_rates[Int(Side.max)][contest.lane()], highest) != highest)
    | (replace(edit best_rates[Int(Side.min)][contest.lane()], lowest) != lowest)
  proof {
    wrote_lane(self, old self, contest)
    has_lanes(self, node)
    prove @is_best_rate(node, :max, highest) and @is_best_rate(node, :min, lowest)
  }

  has_changed
}

inline fn Tournament.find_best_rates(self, contest: Contest) -> (Int, Int) {
  spec node = contest.node()

  proved require @is_at(contest)
  claim @is_best_rate(node, :max, result.0) and @is_best_rate(node, :min, result.1)

  count = @rival_count(contest)
  if contest.level > 0 {
    proof has_children(self, node)
    below = @results[@home_below(contest)].best_rates
    return (
      rows.best(:max, below[Int(Side.max)], count),
      rows.best(:min, below[Int(Side.min)], count),
    )
  }

  if count == width {
    rates = @block(contest).rates
    return (rows.best(:max, rates, width), rows.best(:min, rates, width))
  }

  var highest = Int.min_value(), lowest = Int.max_value()
  @each_rival(contest, :max, 0, count, (_lane, entry) => {
    invariant every k in 0.._lane { lowest <= @best_rate_in(node, :max, k) <= highest }
    invariant if _lane == 0 {
      highest == Int.min_value() and lowest == Int.max_value()
    } else {
      (any k in 0.._lane { @best_rate_in(node, :max, k) == highest })
        and any k in 0.._lane { @best_rate_in(node, :max, k) == lowest }
    }

    prove entry.rate == @best_rate_in(node, :max, _lane)
    (highest, lowest) = (max(highest, entry.rate), min(lowest, entry.rate))
  })

  (highest, lowest)
}

inline fn Tournament.add_to_sum(edit self, contest: Contest, change: Sum) {
  spec node = contest.node()

  proved require @is_at(contest),
    @books(node).is_small(),
    is_small(change.value),
    is_small(change.rate)
  claim @only_rewrote(old self, node)
      and @verdict(node) == (old self).verdict(node)
      and @books(node) == (old self).books(node).plus(change) by {
    wrote_lane(self, old self, contest)
  }

  @results[contest.home].add_to_sum(contest.lane(), contest.now, change)
}
