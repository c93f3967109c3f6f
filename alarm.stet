// One entry's alarm: whether the entry is due, and how long it will stay as it is.

import ./entry { Entry }

pub type Direction = falling | rising

// An entry is due while its value is at or below the level of a falling alarm, or at or above that
// of a rising one.
pub data Alarm { level: Int, direction: Direction }

// How an entry stands with its alarm. Values move in straight lines, so it changes at most once.
// Until it does, the number is the most ticks that can pass with no change.
pub type Standing = never_due | nearing(u64) | always_due | leaving(u64)

// This is exact even if the value would overflow before it changes.
internal fn Alarm.standing_of(self, entry: Entry) -> Standing {
  claim Watch { alarm: self, standing: result }.is_right_for(entry)

  // These are both measured in the alarm's direction.
  (to_go, speed) = match @direction {
    :falling => (i128(entry.value) - @level, -i128(entry.rate))
    :rising => (i128(@level) - entry.value, i128(entry.rate))
  }

  if to_go > 0 {
    if speed > 0 { :nearing(u64(to_go - 1) / u64(speed)) } else { :never_due }
  } else {
    if speed < 0 { :leaving(u64(-to_go) / u64(-speed)) } else { :always_due }
  }
}

pub fn Standing.is_due(self) -> Bool { self is :always_due | :leaving(_) }

pub fn Standing.after(self, ticks: u64) -> Standing {
  match self {
    :nearing(last) => if ticks <= last { :nearing(last - ticks) } else { :always_due }
    :leaving(last) => if ticks <= last { :leaving(last - ticks) } else { :never_due }
    :never_due | :always_due => self
  }
}

// All that's kept about one position.
pub data Watch { alarm: Alarm? = none, standing: Standing = :never_due }

pub fn Watch.of(alarm: Alarm, entry: Entry) -> Watch {
  claim result.alarm == alarm and result.is_right_for(entry)

  Watch { alarm, standing: alarm.standing_of(entry) }
}

// The claims are written in terms of these definitions, whose arithmetic is exact.

internal spec fn Alarm.is_due_at(self, value: Int) -> Bool {
  if @direction == :falling { value <= @level } else { value >= @level }
}

pub spec fn Standing.is_due_after(self, ticks: Int) -> Bool { @is_due() == @outlasts(ticks) }

// Whether it's still as it is now after some ticks.
pub spec fn Standing.outlasts(self, ticks: Int) -> Bool {
  match self {
    :nearing(last) | :leaving(last) => ticks <= last
    :never_due | :always_due => true
  }
}

pub spec fn Watch.after(self, ticks: u64) -> Watch {
  Watch { alarm: @alarm, standing: @standing.after(ticks) }
}

pub spec fn Watch.is_right_for(self, entry: Entry) -> Bool {
  opaque

  alarm = @alarm else return @standing is :never_due
  is_closing = if alarm.direction == :falling { entry.rate < 0 } else { entry.rate > 0 }
  @standing.is_due() == alarm.is_due_at(entry.value) and match @standing {
    :never_due => not is_closing
    :always_due => is_closing or entry.rate == 0
    :nearing(last) | :leaving(last) => {
      alarm.is_due_at(entry.value + entry.rate * last) == @standing.is_due()
        and alarm.is_due_at(entry.value + entry.rate * (last + 1)) != @standing.is_due()
    }
  }
}

// A standing says whether its entry is due at every time to come.
pub proof fn standing_is_exact(watch: Watch, entry: Entry, ticks: Int) {
  require watch.is_right_for(entry), ticks >= 0
  claim watch.standing.is_due_after(ticks)
    == (watch.alarm is some(alarm) and alarm.is_due_at(entry.value + entry.rate * ticks))
}

pub proof fn watch_grows_older(watch: Watch, entry: Entry, later: Entry, ticks: u64) {
  require watch.is_right_for(entry)
  require later.rate == entry.rate, later.value == entry.value + entry.rate * ticks
  claim watch.after(ticks).is_right_for(later)
}
