// Finds out how long the overall leader will stay ahead.
//
// The final's expiry isn't the answer, since the first contest to expire is usually between entries
// that are far behind. So this opens contests in the order in which they could first beat the
// leader, until none is left that could do so sooner than a rival that it has seen.

part of tournament

// A search is proved to finish in fewer steps than this. A loop that counts them can be seen to end
// without that proof, as it has to be when a program adds this package.
const most_work = (width + 1).pow(most_levels - 1)

// None of this contest's entries beats the leader within some ticks.
data Threat { contest: Contest, safe_for: u64 }

fn is_sooner(a: Threat, b: Threat) -> Bool { a.safe_for < b.safe_for }

// A search can be paused while the whole array advances, since that changes no entry's course. Its
// ticks, and the clocks of its threats, are all as of when it began.
pub type Search {
  pub readonly side: Side,
  leader: Position,
  leader_rate: Int,
  age: u64 = 0,
  // The shortest lead over any rival that's been seen.
  shortest: Ticks = endless,
  // The contests that could hide a shorter one.
  threats: Heap<Threat> = Heap(),
  // This is modulo 2^64.
  pub readonly contests_opened: u64 = 0,
}

pub fn Search.begin(tournament: Tournament, side: Side) -> Search {
  proved require tournament.is_sound(), tournament.size() > 0
  claim result.is_sound(tournament, side)

  leader = tournament.leader(side)
  var search = Search { side, leader: leader.position, leader_rate: leader.rate }
  prove every position in 0..tournament.size() {
    search.lead(tournament).is_held_over(position)
  } by {
    new_lead_is_held(search.lead(tournament), position)
  }

  proof root_spans_all(tournament)
  proof weight_is_bounded(tournament.final_level)
  search.open(tournament, tournament.final())
  search
}

pub fn Search.is_finished(self) -> Bool { (@threats.peek() else return true).safe_for >= @shortest }

// Goes on until it has finished, or has opened some more contests. It may open up to 32 too many.
pub fn Search.run(edit self, tournament: Tournament, contests: i128) {
  proved require @is_sound(tournament, @side)
  claim @is_sound(tournament, old @side)

  opened_before = @contests_opened
  for _ in 0..contests {
    if @is_finished() or @contests_opened -% opened_before >= contests { return }
    @open_soonest(tournament)
  }
}

pub fn Search.finish(edit self, tournament: Tournament) {
  proved require @is_sound(tournament, @side)
  claim @is_sound(tournament, old @side) and @is_finished()

  for _done in 0..most_work {
    invariant @is_sound(tournament, old @side) and @work_left() < most_work - _done

    if @is_finished() { return }
    @open_soonest(tournament)
  }
}

inline fn Search.open_soonest(edit self, tournament: Tournament) {
  proved require @is_sound(tournament, @side), not @is_finished()
  claim @is_sound(tournament, old @side) and 0 <= @work_left() < (old self).work_left()

  threat = @threats.pop(is_sooner) else never
  proof permutation_sum(
    @threats.items() + [threat],
    (old @threats).items(),
    other => weight(other.contest.level),
  )
  prove every other in (old @threats).items() { other == threat or @threats.items().has(other) }
  @open(tournament, Contest { ..threat.contest, now: threat.contest.now +% @age })
}

// Returns the most ticks that can pass from now with the same leader, or none if it will never be
// beaten. If the search hasn't finished, this finishes a copy of it.
pub fn Search.lead_lasts(self, tournament: Tournament) -> u64? {
  proved require @is_sound(tournament, @side)
  claim tournament.snapshot().lead_lasts(@side, result)

  if @is_finished() { return @shortest_from_now(proof_only(tournament)) }

  var search = copy self
  search.finish(tournament)
  search.shortest_from_now(proof_only(tournament))
}

// The same, from a new search.
pub fn Tournament.lead_lasts(self, side: Side) -> u64? {
  proved require @is_sound(), @size() > 0
  claim @snapshot().lead_lasts(side, result)

  var search = Search.begin(self, side)
  search.finish(self)
  search.shortest_from_now(proof_only(self))
}

fn Search.shortest_from_now(self, tournament: ProofOnly<Tournament>) -> u64? {
  proved require @is_sound(tournament, @side), @is_finished()
  claim tournament.snapshot().lead_lasts(@side, result) by {
    shortest_is_exact(self, tournament, result)
  }

  (try u64.of(@shortest)) - @age
}

// Takes note that the whole array has advanced, and starts over if there's a new leader.
pub inline fn Search.grow_older(
  edit self,
  tournament: Tournament,
  ticks: u64,
  before: ProofOnly<Tournament>,
) {
  proved require @is_sound(before, @side), tournament.is_later_than(before, ticks)
  claim @is_sound(tournament, old @side)

  // Only an entry with another rate can have passed the leader.
  is_same_leader = tournament.winner(tournament.final(), @side).rate == @leader_rate
  if is_same_leader and @age.checked_add(ticks) is some(age) {
    @age = age
    proof search_grows_older(self, old self, tournament, before, ticks)
  } else {
    self = Search.begin(tournament, @side)
  }
}

simd fn Search.open(edit self, tournament: Tournament, contest: Contest) {
  proved require @is_tracking(tournament), @has_threats_in(tournament), tournament.is_at(contest)
  claim @has_opened(old self, tournament, contest.node())
  claim @work_left() < (old self).work_left() + weight(contest.level)

  simd512.enable()
  match @side {
    :max => @open_for(:max, tournament, contest)
    :min => @open_for(:min, tournament, contest)
  }
}

// Measures the leader's lead over each of a contest's rivals. Then it picks out the lanes that
// could still hide a shorter one, and looks into each of those.
inline fn Search.open_for(edit self, side: Side, tournament: Tournament, contest: Contest) {
  spec node = contest.node()

  proved require @is_tracking(tournament), @has_threats_in(tournament), tournament.is_at(contest)
  proved require side == @side
  claim @has_opened(old self, tournament, node)
  claim @work_left() < (old self).work_left() + weight(contest.level)

  @measure_leads(side, tournament, contest)
  if contest.level == 0 {
    proof measured_block_is_opened(self, tournament, node)
    return
  }

  leader = @leader_as_rival(side, tournament, contest)
  var suspects = @suspects(side, tournament, contest, leader)
  spec var lanes_done = 0
  while suspects.take_first() is some(lane) {
    invariant @has_opened_but(old self, tournament, node, suspects)
    invariant @all_threaten(tournament, node, leader, suspects, lanes_done)
    invariant @work_left() <= (old self).work_left() + lanes_done * weight(contest.level - 1)
    decreases suspects.bits

    @look_into(side, tournament, contest, leader, lane)
    proof lane_is_its_child(node, lane)
    spec lanes_done = lane + 1
  }
}

// Measures or queues the contest in one lane. The lead over its winner has already been measured.
inline fn Search.look_into(
  edit self,
  side: Side,
  tournament: Tournament,
  contest: Contest,
  leader: Contender,
  lane: Lane,
) {
  spec node = contest.node()

  proved require @is_tracking(tournament), @has_threats_in(tournament), tournament.is_at(contest)
  proved require side == @side,
    @stands_in(tournament, node, leader),
    @has_measured(tournament, node)
  proved require contest.level > 0, lane < tournament.lanes_of(node)
  proved require tournament.threatens(node, side, lane, leader, endless - @age)
  claim @has_opened(old self, tournament, node.child(lane))
  claim @work_left() <= (old self).work_left() + weight(contest.level - 1)

  below = tournament.below(contest, lane)
  if below.level == 0 {
    // It takes longer to queue a block than to look at it.
    @measure_leads(side, tournament, below)
    proof measured_block_is_opened(self, tournament, below.node())
    return
  }

  proof fastest_is_behind(self, tournament, node, leader, lane)
  ticks = tournament.safe_for(contest, lane, side, leader) else return
  back_then = Contest { ..below, now: below.now -% @age }
  threat = Threat { contest: back_then, safe_for: ticks + @age }
  proof has_lanes(tournament, node)
  prove every position in below.node().start()..tournament.end_of(below.node()) {
    @lead(tournament).over(position) >= min(@shortest, threat.safe_for)
  } by {
    lasts = @lead(tournament).over(position)
    hidden_entry_threatens(self, tournament, node, leader, position, lasts - @age + 1)
    prove node.lane_over(position) == lane
  }

  @queue(threat)
}

inline fn Search.queue(edit self, threat: Threat) {
  proved require is_heap(@threats.items(), is_sooner)
  claim is_heap(@threats.items(), is_sooner)
  claim every other: Threat {
    @threats.items().has(other) == ((old @threats).items().has(other) or other == threat)
  }

  claim @work_left() == (old self).work_left() + weight(threat.contest.level)

  @threats.push(threat, is_sooner)
}

// Takes note if one of a contest's rivals beats the leader sooner than any seen so far.
inline fn Search.measure_leads(edit self, side: Side, tournament: Tournament, contest: Contest) {
  spec node = contest.node()

  proved require @is_tracking(tournament), side == @side, tournament.is_at(contest)
  claim @is_tracking(tournament) and @has_measured(tournament, node)
  claim @is_same_search(old self) and identical(@threats, old @threats)

  @contests_opened +%= 1
  leader = @leader_as_rival(side, tournament, contest)
  proof rivals_pass(self, tournament, node, leader, 0)
  proof rivals_are_narrow(tournament, node)
  challenge = if tournament.has_rows(contest) {
    rivals = tournament.rivals(contest, side)
    chase = rivals.chase(
      side,
      tournament.rival_count(contest),
      leader,
      key(side, leader.value, leader.position),
      tournament.scale,
    )
    horizon = @horizon(tournament)
    proof chase_is_of_field(chase, tournament.field(node), side, leader, rivals)
    proof rivals_pass(self, tournament, node, leader, horizon)
    passing = LaneSet.of(lane => chase.ends_within(lane, horizon, tournament.scale))
    if passing.is_empty() {
      prove every lane in 0..width { not chase.ends_after(lane, horizon) }

      return
    }

    rows.first_challenge(chase, tournament.scale)
  } else {
    tournament.plain_challenge(contest, side, leader, Challenge {})
  }

  proof challenge_is_shortest(self, tournament, node, leader, challenge)
  if challenge.is_coming {
    @shortest = min(@shortest, i128(challenge.lead_lasts) + @age)
  }
}

// Returns the lanes of the contests below this one that could hide a shorter lead.
inline fn Search.suspects(
  self,
  side: Side,
  tournament: Tournament,
  contest: Contest,
  leader: Contender,
) -> LaneSet {
  spec node = contest.node()

  proved require @is_tracking(tournament),
    side == @side,
    tournament.is_at(contest),
    contest.level > 0
  proved require @stands_in(tournament, node, leader), @has_measured(tournament, node)
  claim @are_suspects(tournament, node, leader, result)

  count = tournament.rival_count(contest)
  prove every lane in 0..count {
    fastest = tournament.fastest(node, side, Lane(lane))
    not side.beats_after(fastest, leader, 0)
      and (not tournament.is_narrow or tournament.scale.covers(fastest.value, fastest.rate))
  } by {
    fastest_is_behind(self, tournament, node, leader, Lane(lane))
  }

  if not tournament.is_narrow {
    var found = LaneSet.empty()
    for lane in 0..count {
      if tournament.holds_for(tournament.below(contest, lane)) < @shortest - @age
          and tournament.safe_for(contest, lane, side, leader) is some(ticks)
          and ticks < @shortest - @age {
        found.add(lane)
      }
    }

    proof threats_are_suspects(self, tournament, node, leader, found, @shortest - @age)
    return found
  }

  // This is safe_for's test, in every lane at once.
  below = tournament.results[tournament.home_below(contest)]
  fastest = Rivals { ..tournament.winners_below(contest, side), rates: below.best_rates[Int(side)] }
  proof has_children(tournament, node)
  prove every lane in 0..count {
    fastest.in_lane(lane) == tournament.fastest(node, side, Lane(lane))
  }

  chase =
    fastest.chase(side, count, leader, key(side, leader.value, leader.position), tournament.scale)
  (holds_for, horizon) = (below.holds_for(contest.now), @horizon(tournament))
  found = LaneSet.of(lane => {
    (holds_for[lane] < u64(horizon)) & chase.ends_within(lane, horizon, tournament.scale)
  })

  proof threats_are_suspects(self, tournament, node, leader, found, horizon)
  found
}

// How many ticks ahead it's still worth looking, in a narrow tournament. A rival that gains at all
// gains at least 1 in a tick, so no lead that ends outlasts the spread of the values. Looking no
// further than that keeps the products within 64 bits.
inline fn Search.horizon(self, tournament: Tournament) -> Int {
  spec lead = @lead(tournament)

  proved require @is_tracking(tournament), tournament.is_narrow
  claim 0 <= result <= 2 * tournament.scale.value_limit() and result <= @shortest - @age
  claim every position in 0..tournament.size() {
    if lead.over(position) < @shortest { lead.over(position) < @age + result }
  }

  [highest, lowest] = tournament.extremes()

  Int(min(@shortest - @age, highest.value - lowest.value + 1))
}

// Returns the leader as a rival in a contest that it may not be in. If it comes before the
// contest's entries it wins ties as the first lane does, and if it comes after them it loses them
// all.
inline fn Search.leader_as_rival(
  self,
  side: Side,
  tournament: Tournament,
  contest: Contest,
) -> Contender {
  proved require @is_tracking(tournament), side == @side, tournament.is_at(contest)
  claim @stands_in(tournament, contest.node(), result)

  proof {
    leader_is_the_winner(self, tournament)
    index_is_shift(@leader, contest.level - 1)
    prove every lane in 0..tournament.lanes_of(contest.node()) {
      (lane < contest.node().lane_over(@leader))
        == (tournament.position_of(contest.node().child(lane), side) < @leader)
    } by {
      leader_takes_its_lane(self, tournament, contest.node(), lane)
    }
  }

  lane = (@leader >> (lane_bits * contest.level)) - contest.index * width
  Contender { ..tournament.winner(tournament.final(), side), position: lane.clamp(0, width) }
}

// Returns some ticks within which none of a lane's entries beats the leader before its winner does,
// or none if they never will.
inline fn Tournament.safe_for(
  self,
  contest: Contest,
  lane: Lane,
  side: Side,
  leader: Contender,
) -> u64? {
  spec node = contest.node()

  proved require @is_at(contest), contest.level > 0, lane < @lanes_of(node)
  proved require not side.beats_after(@fastest(node, side, lane), leader, 0)
  claim every limit: i128 {
    if limit >= 0 {
      (result is some(ticks) and ticks < limit) == @threatens(node, side, lane, leader, limit)
    }
  } by {
    lead_is_exact(side, leader, @fastest(node, side, lane), limit)
  }

  // No entry does better than the winner would at the best rate.
  below = @below(contest, lane)
  fastest = Contender {
    position: lane,
    value: @winner(below, side).value,
    rate: @best_rate(below, side),
  }

  prove fastest == @fastest(node, side, lane)

  // Nor does any do better than the winner itself, until the contest expires.
  max(try side.lead_lasts(leader, fastest), @holds_for(below))
}
