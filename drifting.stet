// An array whose entries each change at their own steady rate.

pub module

import ./entry

pub type Entry = entry.Entry
pub type Ticks = entry.Ticks
