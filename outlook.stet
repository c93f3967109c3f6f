// Remembers when each side's leader will next change, while the array only advances as a whole.
//
// Finding that out can mean opening most of the contests, and a query can't keep what it finds. So
// the search is made along with the array, and after that a little at a time by each advance.

import ./race { Side }
import ./tournament { Search, Tournament }

// An edit spoils the searches, so they don't start again until so many advances in a row.
const patience = 16

// An advance may open this many contests for each side, and as many again for each that it redid.
const effort = 8

pub data Outlook {
  // There's one for each side, if they're up to date.
  searches: [Search; 2]? = none,
  advances_since_edit: Int = 0,
}

pub fn Outlook.of(tournament: Tournament) -> Outlook {
  proved require tournament.is_sound(), tournament.size() > 0
  claim result.is_sound(tournament)

  var highest = Search.begin(tournament, :max), lowest = Search.begin(tournament, :min)
  highest.finish(tournament)
  lowest.finish(tournament)
  Outlook { searches: [highest, lowest] }
}

// The most ticks that can pass with the same leader, or none if it will never be beaten.
pub fn Outlook.lead_lasts(self, tournament: Tournament, side: Side) -> u64? {
  proved require tournament.is_sound(), tournament.size() > 0, @is_sound(tournament)
  claim tournament.snapshot().lead_lasts(side, result)

  searches = @searches else return tournament.lead_lasts(side)
  searches[Int(side)].lead_lasts(tournament)
}

// This has to be called after any change but an advance of the whole array.
pub fn Outlook.forget(edit self) {
  claim @searches is none

  @advances_since_edit = 0
  if @searches is not none { @searches = none }
}

// Keeps up with an advance of the whole array, which redid some contests.
pub fn Outlook.follow(
  edit self,
  tournament: Tournament,
  ticks: u64,
  redone: u64,
  before: ProofOnly<Tournament>,
) {
  proved require tournament.size() > 0, tournament.is_later_than(before, ticks), @is_sound(before)
  claim @is_sound(tournament)

  if edit @searches is some(searches) {
    for k in 0..2 {
      edit search = searches[k]
      search.grow_older(tournament, ticks, before)
      if not search.is_finished() { search.run(tournament, effort * (i128(redone) + 1)) }
    }
  } else if @advances_since_edit < patience {
    @advances_since_edit += 1
  } else {
    @searches = [Search.begin(tournament, :max), Search.begin(tournament, :min)]
  }
}

// Each search that it remembers is about the tournament as it is now.
pub spec fn Outlook.is_sound(self, tournament: Tournament) -> Bool {
  searches = @searches else return true
  searches[0].is_sound(tournament, :max) and searches[1].is_sound(tournament, :min)
}
