// Sums up how a run of entries stand with their alarms.

import ./alarm { Standing }
import ./race { Position }

// An entry starts or stops being due once more than `last` ticks have passed.
pub data Change { position: Position, last: u64 }

// The arrival is the first entry that will become due, and the departure is the first that will
// cease to be.
pub data Tally { due: Size = 0, arrival: Change? = none, departure: Change? = none }

pub fn Tally.of(position: Position, standing: Standing) -> Tally {
  match standing {
    :never_due => Tally {}
    :nearing(last) => Tally { arrival: Change { position, last } }
    :always_due => Tally { due: 1 }
    :leaving(last) => Tally { due: 1, departure: Change { position, last } }
  }
}

// Takes in the run that comes next.
pub fn Tally.joined(self, next: Tally) -> Tally {
  proved require @due + next.due <= 1 << 56

  Tally {
    due: @due + next.due,
    arrival: sooner(@arrival, next.arrival),
    departure: sooner(@departure, next.departure),
  }
}

// Whether no entry will ever start or stop being due.
pub fn Tally.is_final(self) -> Bool { @arrival is none and @departure is none }

// Whether no entry starts or stops being due within some ticks.
pub fn Tally.outlasts(self, ticks: u64) -> Bool {
  not comes_within(@arrival, ticks) and not comes_within(@departure, ticks)
}

pub fn Tally.after(self, ticks: u64) -> Tally {
  proved require @outlasts(ticks)

  Tally { due: @due, arrival: nearer(@arrival, ticks), departure: nearer(@departure, ticks) }
}

// A tie goes to the first.
fn sooner(first: Change?, second: Change?) -> Change? {
  one = first else return second
  if comes_within(second, one.last) { second } else { first }
}

fn comes_within(change: Change?, ticks: u64) -> Bool { change is some(next) and next.last < ticks }

fn nearer(change: Change?, ticks: u64) -> Change? {
  proved require not comes_within(change, ticks)

  Change { position, last } = try change
  Change { position, last: last - ticks }
}

// The entries to list: those that are due, or those that will be after exactly one tick more than
// so many.
pub type Wanted = due | nearing(u64)

pub fn Wanted.matches(self, standing: Standing) -> Bool {
  match self {
    :due => standing.is_due()
    :nearing(last) => standing == :nearing(last)
  }
}

pub fn Wanted.may_be_in(self, tally: Tally) -> Bool {
  match self {
    :due => tally.due > 0
    :nearing(last) => tally.arrival is some(arrival) and arrival.last <= last
  }
}

// What the wanted entries were some ticks ago, if nothing has changed since. This is none if no
// alarm can have been that far off.
pub fn Wanted.before(self, ticks: u64) -> Wanted? {
  match self {
    :due => :due
    :nearing(last) => :nearing(try last.checked_add(ticks))
  }
}
