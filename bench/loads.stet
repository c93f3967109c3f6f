// Times whole uses of the package, with the array's making counted.
//
// With no arguments it runs jobs, stocks and alike, on a million entries and on a thousand.
// `loads stocks 1000` runs one load at one size. The checksums go to standard output, so that two
// builds can be compared.
import drifting { DriftingArray, Entry }
import random

table Load  | runs_by_default: Bool {
  jobs      | true
  stocks    | true
  alike     | true
  parabola  | false
  sentinels | false
}

// Jobs gain urgency, and the most urgent is replaced at every tick.
fn jobs(size: Size, edit rng: random.Rng) -> i128 {
  var queue = DriftingArray.from_list(List.filled_by(size, _ => {
    Entry { value: rng.below(1000 * size), rate: rng.between(1, 1000) }
  }))

  var checksum: i128 = 0
  for round in 0..1_000_000 {
    queue.advance(1)
    job = queue.leader(:max) else panic("the queue isn't empty")
    queue.set(job.position, Entry { value: rng.below(1000), rate: rng.between(1, 1000) })
    checksum += job.position + job.value
    if round % 10 == 0 { checksum += queue.next_change(:max) else 0 }
  }

  checksum
}

fn new_stock(edit rng: random.Rng) -> Entry {
  Entry { value: rng.between(0, 1_000_000_000), rate: rng.between(-1000, 0) }
}

// Returns a range that isn't empty, as often of under a hundred entries as of any length.
fn short_or_long_range(size: Size, edit rng: random.Rng) -> (Int, Int) {
  length = rng.between(1, if rng.below(2) == 0 { min(size, 99) } else { size })
  start = rng.between(0, size - length)
  (start, start + length)
}

// Stocks run down a range at a time, and the range's lowest is restocked.
fn restock_ranges(take entries: List<Entry>, edit rng: random.Rng) -> i128 {
  var stocks = DriftingArray.from_list(entries), checksum: i128 = 0
  for _ in 0..500_000 {
    (start, end) = short_or_long_range(stocks.size, edit rng)
    stocks.advance_in(start, end, rng.between(1, 10))
    lowest = stocks.leader_in(:min, start, end) else panic("the range isn't empty")
    checksum += stocks.total_in(start, end) + lowest.position + lowest.value
    checksum += stocks.get(rng.between(start, end - 1)).value
    stocks.set(lowest.position, new_stock(edit rng))
  }

  checksum
}

// Every stock runs out between ticks 1,000 and 1,100, so nearly every contest expires then.
fn alike(size: Size, edit rng: random.Rng) -> i128 {
  var stocks = DriftingArray.from_list(List.filled_by(size, _ => {
    usage = rng.between(1, 1_000_000)
    Entry { value: rng.between(1000 * usage, 1100 * usage), rate: -usage }
  }))

  var checksum: i128 = 0
  for _ in 0..1100 {
    checksum += stocks.next_change(:min) else 0
    stocks.advance(1)
    checksum += stocks.leader(:min)?.position else 0
    checksum += stocks.leader(:max)?.position else 0
    checksum += stocks.total()
  }

  checksum
}

// Entry k is a tangent to a parabola, so every entry leads in turn, in a shuffled order.
fn parabola(size: Size, edit rng: random.Rng) -> i128 {
  var entries = List.filled_by(size, k => Entry { value: -k * k, rate: 2 * k })
  rng.shuffle(edit entries)
  var array = DriftingArray.from_list(entries), checksum: i128 = 0
  while array.next_change(:max) is some(wait) {
    array.advance(wait)
    checksum += array.leader(:max)?.position else 0
  }

  checksum
}

// A tenth of the stocks hold the highest Int, so their totals need more than 64 bits.
fn stock_or_sentinel(edit rng: random.Rng) -> Entry {
  if rng.below(10) == 0 { Entry { value: Int.max_value(), rate: 0 } } else { new_stock(edit rng) }
}

fn time(load: Load, size: Size) {
  var rng = random.new(1)
  start = Clock.monotonic()
  checksum = match load {
    :jobs => jobs(size, edit rng)
    :stocks => restock_ranges(List.filled_by(size, _ => new_stock(edit rng)), edit rng)
    :alike => alike(size, edit rng)
    :parabola => parabola(size, edit rng)
    :sentinels => restock_ranges(List.filled_by(size, _ => stock_or_sentinel(edit rng)), edit rng)
  }

  micros = (Clock.monotonic() - start).micros()
  Log.line("{load} {size}: {F64(micros) / 1000.0} ms")
  Console.print("{load} {size}: checksum {checksum}")
}

data Usage {}

Usage is Shown {
  fn text(self) -> LogLine { "give a load's name and a size above 0, or no arguments" }
}

fn main() {
  match Env.args() {
    [] => for load in Load.all.filter(load => load.runs_by_default) {
      for size in [1_000_000, 1000] { time(load, size) }
    }
    [name, count] => {
      load = Load.from_name("{name}") else fail Usage {}
      size = count.to_int() else fail Usage {}
      if size <= 0 { fail Usage {} }
      time(load, size)
    }
    else => fail Usage {}
  }
}
