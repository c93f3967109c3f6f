// Shows that every entry that could pass the leader sooner is inside some threat, and that the
// threats run out.

part of tournament

pub spec fn Search.is_sound(self, t: Tournament, side: Side) -> Bool {
  @side == side
    and @work_left() < most_work
    and @is_tracking(t)
    and @has_threats_in(t)
    and every position in 0..t.size() { @accounts_for(t, position) }
}

// The threats are real contests, in the order of a heap.
spec fn Search.has_threats_in(self, t: Tournament) -> Bool {
  is_heap(@threats.items(), is_sooner) and every threat in @threats.items() {
    t.is_at(Contest { ..threat.contest, now: threat.contest.now +% @age })
  }
}

// An entry either won't pass the leader before one that's been seen, or is inside a threat.
spec fn Search.accounts_for(self, t: Tournament, position: Int) -> Bool {
  lasts = @lead(t).over(position)
  lasts >= @shortest or any threat in @threats.items() { threat.hides(position, lasts) }
}

spec fn Threat.hides(self, position: Int, lasts: Int) -> Bool {
  @contest.node().spans(position) and @safe_for <= lasts
}

// No more contests than this are left to open.
spec fn Search.work_left(self) -> Int {
  @threats.items().sum(threat => weight(threat.contest.level))
}

// This is more than the weight of all the contests that are just below one.
spec fn weight(level: Int) -> Int {
  opaque

  decreases max(level, 0)
  claim result >= 1

  if level <= 0 { 1 } else { (width + 1) * weight(level - 1) }
}

proof fn weight_is_bounded(level: Level) { claim weight(level) <= most_work }

proof fn best_rate_is_narrow(t: Tournament, node: Node, side: Side) {
  require t.is_sound(), t.has(node), t.is_narrow
  decreases node.level
  claim t.scale.covers(0, t.books(node).best_rate(side))

  has_lanes(t, node)
  prove t.is_sound_at(node)
  prove every lane in 0..t.lanes_of(node) {
    t.scale.covers(0, t.best_rate_in(node, side, lane))
  } by {
    if node.level > 0 { best_rate_is_narrow(t, node.child(lane), side) }
  }
}

proof fn fastest_is_behind(
  search: Search,
  t: Tournament,
  node: Node,
  leader: Contender,
  lane: Lane,
) {
  spec fastest = t.fastest(node, search.side, lane)

  require search.is_tracking(t), t.has(node), search.stands_in(t, node, leader)
  require node.level > 0, lane < t.lanes_of(node)

  claim not search.side.beats_after(fastest, leader, 0)
  claim if t.is_narrow { t.scale.covers(fastest.value, fastest.rate) }

  rival_passes(search, t, node, leader, lane, 0)
  rival_is_entry(t, node, search.side, lane)
  if t.is_narrow { best_rate_is_narrow(t, node.child(lane), search.side) }
}

// An entry can only pass the leader before its lane's winner does if that lane is a threat.
proof fn hidden_entry_threatens(
  search: Search,
  t: Tournament,
  node: Node,
  leader: Contender,
  position: Int,
  ticks: Int,
) {
  spec lane = node.lane_over(position)

  require search.is_tracking(t),
    t.has(node),
    search.stands_in(t, node, leader),
    search.has_measured(t, node)
  require node.level > 0, node.start() <= position < t.end_of(node)

  claim 0 <= lane < t.lanes_of(node) and node.child(lane).spans(position)
  claim search.age <= search.lead(t).over(position)
  claim if search.lead(t).over(position) < search.age + ticks <= search.shortest {
    t.threatens(node, search.side, Lane(lane), leader, ticks)
  }

  (side, now) = (search.side, t.snapshot())
  lead_over_is_exact(search.lead(t), position, 0)
  trails_its_rival(t, node, side, position, 0)
  if search.lead(t).over(position) < search.age + ticks <= search.shortest {
    rival = t.position_of(node.child(lane), side)
    lead_over_is_exact(search.lead(t), position, ticks)
    lead_over_is_exact(search.lead(t), rival, ticks)
    trails_its_rival(t, node, side, position, ticks)
    best_rate_is_best(t, node.child(lane), side, position)
    prove not side.prefers(
      now.at(position).rate * ticks,
      t.books(node.child(lane)).best_rate(side) * ticks,
    )
  }
}

// Each of these lanes threatens the leader at some time, and none comes before the first.
spec fn Search.all_threaten(
  self,
  t: Tournament,
  node: Node,
  leader: Contender,
  lanes: LaneSet,
  first: Size,
) -> Bool {
  every lane: Int {
    if lanes.has(lane) {
      first <= lane < t.lanes_of(node)
        and t.threatens(node, @side, Lane(lane), leader, endless - @age)
    }
  }
}

// These lanes have all the entries that pass the leader sooner than any that's been seen.
spec fn Search.are_suspects(
  self,
  t: Tournament,
  node: Node,
  leader: Contender,
  lanes: LaneSet,
) -> Bool {
  @all_threaten(t, node, leader, lanes, 0) and every position in node.start()..t.end_of(node) {
    @lead(t).over(position) >= @shortest or lanes.has(node.lane_over(position))
  }
}

proof fn threats_are_suspects(
  search: Search,
  t: Tournament,
  node: Node,
  leader: Contender,
  lanes: LaneSet,
  horizon: Int,
) {
  require search.is_tracking(t),
    t.has(node),
    search.stands_in(t, node, leader),
    search.has_measured(t, node)
  require node.level > 0, 0 <= horizon <= search.shortest - search.age
  require every position in 0..t.size() {
    if search.lead(t).over(position) < search.shortest {
      search.lead(t).over(position) < search.age + horizon
    }
  }

  require every lane: Int {
    lanes.has(lane)
      == (0 <= lane < t.lanes_of(node)
        and t.threatens(node, search.side, Lane(lane), leader, horizon))
  }

  claim search.are_suspects(t, node, leader, lanes)

  prove every lane in 0..t.lanes_of(node) {
    if lanes.has(lane) {
      t.threatens(node, search.side, Lane(lane), leader, endless - search.age)
    }
  } by {
    fastest_is_behind(search, t, node, leader, Lane(lane))
    stays_behind(
      search.side,
      t.fastest(node, search.side, Lane(lane)),
      leader,
      horizon,
      endless - search.age,
    )
  }

  prove every position in node.start()..t.end_of(node) {
    search.lead(t).over(position) >= search.shortest or lanes.has(node.lane_over(position))
  } by {
    hidden_entry_threatens(search, t, node, leader, position, horizon)
  }
}

// It accounts for all that it did before, and for every entry of one contest.
spec fn Search.has_opened(self, before: Search, t: Tournament, node: Node) -> Bool {
  @is_same_search(before)
    and @is_tracking(t)
    and @has_threats_in(t)
    and every position in 0..t.size() {
      if before.accounts_for(t, position) or node.spans(position) { @accounts_for(t, position) }
    }
}

// The same, but for the entries in some of its lanes.
spec fn Search.has_opened_but(
  self,
  before: Search,
  t: Tournament,
  node: Node,
  lanes: LaneSet,
) -> Bool {
  @is_same_search(before)
    and @is_tracking(t)
    and @has_threats_in(t)
    and every position in 0..t.size() {
      if before.accounts_for(t, position)
          or node.spans(position) and not lanes.has(node.lane_over(position)) {
        @accounts_for(t, position)
      }
    }
}

proof fn lane_is_its_child(node: Node, lane: Lane) {
  require node.level >= 0, node.index >= 0
  claim every position: Int {
    if node.spans(position) and node.lane_over(position) == lane {
      node.child(lane).spans(position)
    }
  } by {
    spanned_by_child(node, position)
  }
}

proof fn measured_block_is_opened(search: Search, t: Tournament, block: Node) {
  require t.has(block), block.level == 0, search.has_measured(t, block)
  claim every position in block.start()..t.end_of(block) {
    search.lead(t).over(position) >= search.shortest
  } by {
    prove search.lead_in_lane(t, block, position - block.start()) >= search.shortest
  }
}

proof fn shortest_is_exact(search: Search, t: Tournament, last: u64?) {
  require search.is_sound(t, search.side), search.is_finished()
  require if last is some(ticks) {
    ticks + search.age == search.shortest < endless
  } else {
    search.shortest == endless
  }

  claim t.snapshot().lead_lasts(search.side, last)

  (lead, now) = (search.lead(t), t.snapshot())
  prove every ticks: i128 {
    if ticks >= 0 {
      now.is_passed(search.side, search.leader, ticks) == (last is some(until) and ticks > until)
    }
  } by {
    prove every position in 0..t.size() {
      lead.is_passed_by(position, ticks)
        == (lead.over(position) < endless and lead.over(position) < lead.age + ticks)
    } by {
      lead_over_is_exact(lead, position, ticks)
    }
  }
}

// Whether the whole array has advanced since, and nothing else has happened.
pub spec fn Tournament.is_later_than(self, before: Tournament, ticks: u64) -> Bool {
  @is_sound()
    and @has_clocks_after(before, ticks)
    and @snapshot().has_advanced(before.snapshot(), 0, @size(), ticks)
}

proof fn search_grows_older(
  search: Search,
  was: Search,
  t: Tournament,
  before: Tournament,
  ticks: u64,
) {
  require was.is_sound(before, was.side), t.is_later_than(before, ticks)
  require search.age == was.age + ticks, identical(search, Search { ..was, age: search.age })
  require t.verdict(t.root()).winner(search.side).rate == search.leader_rate
  claim search.is_sound(t, was.side)

  (lead, winner) = (search.lead(t), t.position_of(t.root(), search.side))
  root_leads(t, search.side)
  lead_over_is_exact(was.lead(before), winner, 0)
  prove winner == search.leader
  prove every position in 0..t.size() {
    lead.is_held_over(position)
      and search.age <= lead.over(position) == was.lead(before).over(position)
  } by {
    lead_grows_older(lead, was.lead(before), position, ticks)
  }
}
