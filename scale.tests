fn Scale.has(self, entry: Entry) -> Bool {
  -(i128(1) << @value_bits) <= entry.value < i128(1) << @value_bits
    and -(i128(1) << @rate_bits) <= entry.rate < i128(1) << @rate_bits
}

test "a scale has all of its entries" (entries: List<Entry>) {
  expect entries.all(entry => Scale.of(entries).has(entry))
}

test "a narrow scale still has an entry after its ticks" (value: Int, rate: i32, ticks: u16) {
  entry = Entry { value: value >> each(8, 40, 60), rate }
  scale = Scale.of([entry]).through(ticks)
  expect scale.has(Entry { value: entry.value + entry.rate * ticks, rate })
}

test "a narrow array's total fits in an Int" {
  expect Scale { value_bits: 43, rate_bits: 0 }.is_narrow((1 << 20) - 1)
  expect not Scale { value_bits: 43, rate_bits: 0 }.is_narrow((1 << 20) + 1)
  expect not Scale { value_bits: 0, rate_bits: 43 }.is_narrow((1 << 20) + 1)
}
