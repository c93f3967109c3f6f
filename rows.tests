import random

import ./race { Contender }
import ./scale { Scale }

// Most of these are at an end of their range, where a product is nearest to overflowing.
fn any_number(bits: Int, edit rng: random.Rng) -> Int {
  match rng.below(3) {
    0 => -(1 << bits)
    1 => (1 << bits) - 1
    else => Int.wrap(rng.next()) >> (63 - bits)
  }
}

test "the widest rivals that count as narrow give the plain answers" (side: Side, seed: u64) {
  var rng = random.new(seed)
  value_bits = rng.below(56)
  rate_bits = 64.partition_point(bits => Scale { value_bits, rate_bits: bits }.is_narrow(1)) - 1
  count = rng.between(1, width)

  // The lanes that aren't in use hold any numbers at all.
  rivals = Rivals {
    values: row_of(lane => any_number(if lane < count { value_bits } else { 62 }, edit rng)),
    rates: row_of(lane => any_number(if lane < count { rate_bits } else { 62 }, edit rng)),
  }

  contenders = List.filled_by(count, lane => {
    Contender { position: lane, value: rivals.values[lane], rate: rivals.rates[lane] }
  })

  winner = try contenders.first_where(a => not contenders.any(b => side.beats(b, a)))
  best_key = rivals.best_key(side, 0, count)
  expect lane_of_key(best_key) == winner.position and value_of_key(side, best_key) == winner.value
  scale: ProofOnly<Scale> = proof_only(Scale { value_bits, rate_bits })
  challenge = first_challenge(rivals.chase(side, count, winner, best_key, scale), scale)
  shortest = contenders.filter_map(rival => side.lead_lasts(winner, rival)).min()
  expect challenge.is_coming == (shortest is not none)
  expect challenge.lead_lasts == (shortest else longest_wait)
  expect side.lead_lasts(winner, contenders[(winner.position + challenge.distance) % width])
    == shortest
}
