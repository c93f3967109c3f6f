// One entry's alarm: whether the entry is due, and how long it will stay as it is.

import ./entry { Entry }

pub type Direction = falling | rising

// An entry is due while its value is at or below the level of a falling alarm, or at or above that
// of a rising one.
pub data Alarm { level: Int, direction: Direction }

// How an entry stands with its alarm. Values move in straight lines, so it changes at most once.
// Until it does, the number is the most ticks that can pass with no change.
pub type Standing = never_due | nearing(u64) | always_due | leaving(u64)

// This is exact even if the value would overflow before it changes.
internal fn Alarm.standing_of(self, entry: Entry) -> Standing {
  // These are both measured in the alarm's direction.
  (to_go, speed) = match @direction {
    :falling => (i128(entry.value) - @level, -i128(entry.rate))
    :rising => (i128(@level) - entry.value, i128(entry.rate))
  }

  if to_go > 0 {
    if speed > 0 { :nearing(u64(to_go - 1) / u64(speed)) } else { :never_due }
  } else {
    if speed < 0 { :leaving(u64(-to_go) / u64(-speed)) } else { :always_due }
  }
}

pub fn Standing.is_due(self) -> Bool { self is :always_due | :leaving(_) }

pub fn Standing.after(self, ticks: u64) -> Standing {
  match self {
    :nearing(last) => if ticks <= last { :nearing(last - ticks) } else { :always_due }
    :leaving(last) => if ticks <= last { :leaving(last - ticks) } else { :never_due }
    :never_due | :always_due => self
  }
}

// All that's kept about one position.
pub data Watch { alarm: Alarm? = none, standing: Standing = :never_due }

pub fn Watch.of(alarm: Alarm, entry: Entry) -> Watch {
  Watch { alarm, standing: alarm.standing_of(entry) }
}
