// Remembers when each side's leader will next change, while the array only advances as a whole.
//
// Finding that out can mean opening most of the contests, and a query can't keep what it finds. So
// the search is made along with the array, and after that a little at a time by each advance.

import ./race { Side }
import ./tournament { Search, Tournament }

// An edit spoils the searches, so they don't start again until so many advances in a row.
const patience = 16

// An advance may open this many contests for each side, and as many again for each that it redid.
const effort = 8

pub data Outlook {
  // There's one for each side, if they're up to date.
  searches: [Search; 2]? = none,
  advances_since_edit: Int = 0,
}

// The tournament mustn't be empty.
pub fn Outlook.of(tournament: Tournament) -> Outlook {
  var searches = [Search.begin(tournament, :max), Search.begin(tournament, :min)]
  for edit search in searches { search.run(tournament, Int.max_value()) }
  Outlook { searches }
}

// The most ticks that can pass with the same leader, or none if it will never be beaten.
pub fn Outlook.lead_lasts(self, tournament: Tournament, side: Side) -> u64? {
  searches = @searches else return Search.begin(tournament, side).finish(tournament)
  search = searches[Int(side)]
  if search.is_finished() { search.lead_lasts() } else { (copy search).finish(tournament) }
}

// This has to be called after any change but an advance of the whole array.
pub fn Outlook.forget(edit self) {
  @advances_since_edit = 0
  if @searches is not none { @searches = none }
}

// Keeps up with an advance of the whole array, which redid some contests.
pub fn Outlook.follow(edit self, tournament: Tournament, ticks: u64, redone: Int) {
  if edit @searches is some(searches) {
    for edit search in searches {
      search.grow_older(tournament, ticks)
      if not search.is_finished() { search.run(tournament, effort * (redone + 1)) }
    }
  } else if @advances_since_edit < patience {
    @advances_since_edit += 1
  } else {
    @searches = [Search.begin(tournament, :max), Search.begin(tournament, :min)]
  }
}

// What's remembered gives the answer that a new search would.
pub spec fn Outlook.is_sound(self, tournament: Tournament, size: Size) -> Bool {
  if size == 0 { return @searches is none }

  every side: Side {
    @lead_lasts(tournament, side) == Search.begin(tournament, side).finish(tournament)
  }
}
