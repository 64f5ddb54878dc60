// The briefing's heights are whole steps of 1/7,500 m. So are a foot, a meter and a second's climb,
// which means that rounding can't decide whether two heights meet, or which is higher.
import ./run { Plan }

pub type Height = Int

pub const one_foot = 2286
pub const one_meter = 7500

pub fn in_meters(height: Height) -> F64 { F64(height) / F64(one_meter) }

pub fn climb_in_a_second(plan: Plan) -> Height {
  claim result * 60 == plan.climb_rate * one_meter

  plan.climb_rate * (one_meter / 60)
}

// How far above the theodolite the balloon is at this sighting.
pub fn climb_to(plan: Plan, number: Int) -> Height {
  claim result * 60 == number * plan.interval * plan.climb_rate * one_meter

  plan.seconds_at(number) * climb_in_a_second(plan)
}

pub data Air { bottom: Height, top: Height }

pub fn Air.below(self, ceiling: Height?) -> Air { Air { ..self, top: min(@top, ceiling else @top) } }

// They go up from `bottom` with no hole or overlap, and none is flat or upside down.
pub spec fn is_stacked(stack: [Air], bottom: Height) -> Bool {
  every i, air in stack {
    air.bottom < air.top and air.bottom == if i == 0 { bottom } else { stack[i - 1].top }
  }
}

expect in_meters(1250 * one_foot) == 381.0

test "a sighting's height is the very same in steps as in meters" (plan: Plan, number: u8) {
  expect in_meters(climb_to(plan, number)) == plan.height_at(number)
}
