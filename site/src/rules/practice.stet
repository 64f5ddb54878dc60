// Made-up angles. A seed gives a dawn wind that strengthens and turns with height, and the balloon
// is flown through it. Every flight has one misreading and one cloud, so that she meets both.
import math { pi }
import random
import ./angles { full_circle, turned }
import ./run { Plan, Sighting }
import ./vector { Vector }
import ./winds { sighting_over }

pub const length = 10
const misread_number = 4
const clouded_number = 7

// The wind in the layer below a sighting.
fn wind_below(seed: Int, number: Int) -> Vector {
  var dice = random.new(seed)
  at_surface = dice.below(full_circle)
  whole_turn = dice.between(700, 1300) * (if dice.chance(0.75) { 1 } else { -1 })
  (slowest, gain) = (1.2 + dice.float(), 2.5 + 2.0 * dice.float())

  progress = F64(number - 1) / F64(length - 1)
  turn = (F64(whole_turn) * (progress * pi / 2.0).sin()).to_int_clamped(-full_circle, full_circle)
  Vector.toward(turned(at_surface, turn), slowest + gain * (progress * pi * 0.75).sin())
}

// What a careful look gives, which is none while the balloon is behind the cloud.
pub fn careful_reading(seed: Int, plan: Plan, number: Int) -> Sighting? {
  if number == clouded_number { return none }
  var position = Vector {}
  for passed in 1..=number {
    position = position.plus(wind_below(seed, passed).times(F64(plan.interval)))
  }

  sighting = sighting_over(plan, number, position)
  Sighting { ..sighting, bearing: turned(sighting.bearing, plan.circle_at_north) }
}

// The misreading has the bearing's hundreds wrong.
pub fn first_reading(seed: Int, plan: Plan, number: Int) -> Sighting? {
  sighting = try careful_reading(seed, plan, number)
  if number != misread_number { return sighting }
  Sighting {
    ..sighting,
    bearing: turned(sighting.bearing, if sighting.bearing < 1000 { 1000 } else { -1000 }),
  }
}
