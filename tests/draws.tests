// What the random runs draw in the same way, with or without the model.
import random { Rng }
import reserves { Handheld, Radio }

// Returns a handheld, and a unit that its energies are multiples of. They're a few units, so that
// batteries run dry, periods end and alarms tie all the time. The unit is 1, unless it's huge. Then
// it's the largest at which the charge and the startup cost still fit in an Int.
pub fn random_handheld(edit rng: Rng, is_huge: Bool = false) -> (Handheld, Int) {
  battery_units = rng.below([50, 1000, 100_000][rng.below(3)])
  emergency_units = rng.below(300)
  unit = if is_huge { Int.max_value() / max(battery_units + emergency_units, 200) } else { 1 }
  (battery, emergency) = (unit * battery_units, unit * emergency_units)
  drain_period = 1 + rng.below([3, 40][rng.below(2)])
  startup_cost = unit * rng.below([3, 200][rng.below(2)])
  radio = Radio { startup_cost, awake_for: rng.below(10) }
  (Handheld { charge: battery + emergency, emergency, radio, drain_period }, unit)
}

// Most floors are a little below the ordinary energy. Some tie with one that's in use, and some are
// among the high ones.
pub fn random_floor(
  edit rng: Rng,
  ordinary: Int,
  in_use: [Int],
  high: [Int],
  unit: Int = 1,
) -> Int {
  match rng.below(8) {
    0 => 0
    1 => high[rng.below(high.size)]
    2 | 3 => in_use[rng.below(in_use.size)]
    else => max(ordinary - unit * rng.below([4, 60, 200][rng.below(3)]), 0)
  }
}

// A job's next payment. Some only just fit in the ordinary energy, so that a few other payments
// leave too little for them.
pub fn random_payment(edit rng: Rng, ordinary: Int, unit: Int = 1) -> Int {
  amount = unit * rng.below([4, 60][rng.below(2)])
  if rng.below(6) == 0 { max(ordinary - amount, 0) } else { amount }
}
