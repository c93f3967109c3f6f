const lowest = Int.min_value()
const highest = Int.max_value()

test Entry.headroom {
  Entry { value: 5, rate: 0 }           => none
  Entry { value: highest, rate: 1 }     => 0
  Entry { value: lowest, rate: -1 }     => 0
  Entry { value: highest - 7, rate: 2 } => 3
  Entry { value: lowest + 8, rate: -2 } => 4
  Entry { value: 0, rate: lowest }      => 1
  Entry { value: lowest, rate: 1 }      => u64.max_value()
  Entry { value: highest, rate: -1 }    => u64.max_value()
}

test "a value can cross the whole range of an Int at once" {
  expect Entry { value: lowest, rate: 1 }.after(u64.max_value()).value == highest
  expect Entry { value: lowest, rate: highest }.after(2).value == highest - 1
}

test "a value fits at the end of its headroom, and not a tick later" (entry: Entry) {
  ticks = entry.headroom() else return
  expect entry.after(ticks).value.checked_add(entry.rate) is none
}
