// The briefing's heights are whole steps of 1/7,500 m. A foot, a meter and a second's climb are
// each a whole number of those, so rounding can't decide whether two heights meet or which is
// higher.
import ./run { Plan }

pub type Height = Int

pub const one_foot = 2286
pub const one_meter = 7500

pub fn in_meters(height: Height) -> F64 { F64(height) / F64(one_meter) }

pub fn climb_in_a_second(plan: Plan) -> Height {
  claim result * 60 == plan.climb_rate * one_meter

  plan.climb_rate * (one_meter / 60)
}

// How far above the theodolite the balloon is at this sighting.
pub fn climb_to(plan: Plan, number: Int) -> Height {
  claim result * 60 == number * plan.interval * plan.climb_rate * one_meter

  plan.seconds_at(number) * climb_in_a_second(plan)
}

expect in_meters(1250 * one_foot) == 381.0

test "a sighting's height is the very same in steps as in meters" (plan: Plan, number: u8) {
  expect in_meters(climb_to(plan, number)) == plan.height_at(number)
}
