// Shows that a search never loses sight of the entry that will be the first to pass the leader.

part of tournament

spec fn Search.lead(self, t: Tournament) -> Lead {
  Lead { now: t.snapshot(), side: @side, leader: @leader, age: @age }
}

// It has the right leader, and its shortest lead is a real one.
spec fn Search.is_tracking(self, t: Tournament) -> Bool {
  t.is_sound()
    and @lead(t).is_held()
    and @leader_rate == t.snapshot().at(@leader).rate
    and @age <= @shortest <= endless
    and (@shortest == endless
      or any position in 0..t.size() { @lead(t).over(position) == @shortest })
}

spec fn Search.is_same_search(self, before: Search) -> Bool {
  @side == before.side
    and @leader == before.leader
    and @leader_rate == before.leader_rate
    and @age == before.age
    and @shortest <= before.shortest
}

// Whether this is how the leader compares with a contest's rivals.
spec fn Search.stands_in(self, t: Tournament, node: Node, leader: Contender) -> Bool {
  leader.entry() == t.snapshot().at(@leader)
    and leader.position <= width
    and every lane in 0..t.lanes_of(node) {
      (lane < leader.position) == (t.position_of(node.child(lane), @side) < @leader)
    }
}

// The lead over the rival in one of a contest's lanes.
spec fn Search.lead_in_lane(self, t: Tournament, node: Node, lane: Int) -> Int {
  @lead(t).over(t.position_of(node.child(lane), @side))
}

// None of a contest's rivals has a shorter lead than the shortest.
spec fn Search.has_measured(self, t: Tournament, node: Node) -> Bool {
  every lane in 0..t.lanes_of(node) { @lead_in_lane(t, node, lane) >= @shortest }
}

// A lane's winner, at the best rate of any entry there.
spec fn Tournament.fastest(self, node: Node, side: Side, lane: Lane) -> Contender {
  Contender { ..@field(node).rival(side, lane), rate: @books(node.child(lane)).best_rate(side) }
}

// Whether the records allow that an entry other than a lane's winner leads after some ticks.
spec fn Tournament.threatens(
  self,
  node: Node,
  side: Side,
  lane: Lane,
  leader: Contender,
  ticks: Int,
) -> Bool {
  @verdict(node.child(lane)).holds_for < ticks
    and side.beats_after(@fastest(node, side, lane), leader, ticks)
}

proof fn root_leads(t: Tournament, side: Side) {
  spec leader = t.position_of(t.root(), side)

  require t.is_sound(), t.size() > 0

  claim 0 <= leader < t.size()
    and t.snapshot().at(leader) == t.verdict(t.root()).winner(side).entry()
  claim every position in 0..t.size() {
    not t.snapshot().beats_after(side, position, leader, 0)
  } by {
    winner_leads(t, t.root(), side, position, 0)
  }

  winner_is_entry(t, t.root(), side)
}

proof fn leader_is_the_winner(search: Search, t: Tournament) {
  require search.is_tracking(t)
  claim t.snapshot().at(search.leader) == t.verdict(t.root()).winner(search.side).entry()

  root_leads(t, search.side)
  lead_over_is_exact(search.lead(t), t.position_of(t.root(), search.side), 0)
}

proof fn leader_takes_its_lane(search: Search, t: Tournament, node: Node, lane: Int) {
  spec rival = t.position_of(node.child(lane), search.side)

  require search.is_tracking(t), t.has(node), 0 <= lane < t.lanes_of(node)

  claim (lane < node.lane_over(search.leader)) == (rival < search.leader)

  rival_is_entry(t, node, search.side, lane)
  compare_with_edge(search.leader, node.level - 1, node.child(lane).index)
  compare_with_edge(search.leader, node.level - 1, node.child(lane).index + 1)
  if lane == node.lane_over(search.leader) {
    trails_its_rival(t, node, search.side, search.leader, 0)
    lead_over_is_exact(search.lead(t), rival, 0)
  }
}

proof fn rival_passes(
  search: Search,
  t: Tournament,
  node: Node,
  leader: Contender,
  lane: Int,
  ticks: Int,
) {
  spec lasts = search.lead_in_lane(t, node, lane)

  require search.is_tracking(t), t.has(node), search.stands_in(t, node, leader)
  require 0 <= lane < t.lanes_of(node), ticks >= 0

  claim search.age <= lasts <= endless
    and 0 <= t.position_of(node.child(lane), search.side) < t.size()
  claim search.side.beats_after(t.field(node).rival(search.side, lane), leader, ticks)
    == (lasts < endless and lasts < search.age + ticks)

  rival_is_entry(t, node, search.side, lane)
  lead_over_is_exact(search.lead(t), t.position_of(node.child(lane), search.side), ticks)
}

proof fn rivals_pass(search: Search, t: Tournament, node: Node, leader: Contender, ticks: Int) {
  require search.is_tracking(t), t.has(node), search.stands_in(t, node, leader), ticks >= 0
  claim every lane in 0..t.lanes_of(node) {
    lasts = search.lead_in_lane(t, node, lane)
    search.age <= lasts <= endless
      and 0 <= t.position_of(node.child(lane), search.side) < t.size()
      and search.side.beats_after(t.field(node).rival(search.side, lane), leader, ticks)
        == (lasts < endless and lasts < search.age + ticks)
  } by {
    rival_passes(search, t, node, leader, lane, ticks)
  }
}

// Whether this is the shortest lead over a contest's rivals.
spec fn Search.is_shortest_in(self, t: Tournament, node: Node, shortest: Int) -> Bool {
  @age <= shortest <= endless
    and (every lane in 0..t.lanes_of(node) { @lead_in_lane(t, node, lane) >= shortest })
    and (shortest == endless or any position in 0..t.size() { @lead(t).over(position) == shortest })
}

proof fn challenge_is_shortest(
  search: Search,
  t: Tournament,
  node: Node,
  leader: Contender,
  challenge: Challenge,
) {
  spec field = t.field(node)

  require search.is_tracking(t), t.has(node), search.stands_in(t, node, leader)
  require every ticks: i128 {
    challenge.comes_within(ticks) == field.passes(search.side, leader, field.count(), ticks)
  }

  claim search.is_shortest_in(
    t,
    node,
    if challenge.is_coming { challenge.lead_lasts + search.age } else { endless },
  )

  last = if challenge.is_coming { i128(challenge.lead_lasts) } else { endless }
  rivals_pass(search, t, node, leader, last)
  if challenge.is_coming {
    rivals_pass(search, t, node, leader, last + 1)
    prove challenge.comes_within(i128(last + 1))
  }
}
