// The briefing's heights are whole steps of 1/7,500 m. So are a foot, a meter and a second's climb,
// which means that rounding can't decide whether two heights meet, or which is higher.
import ./run { Plan }

pub type Height = Int

pub const one_foot = 2286
pub const one_meter = 7500

pub fn in_meters(height: Height) -> F64 { F64(height) / F64(one_meter) }

pub fn climb_in_a_second(plan: Plan) -> Height {
  claim result * 60 == plan.climb_rate * one_meter

  plan.climb_rate * (one_meter / 60)
}

// How far above the theodolite the balloon is at this sighting.
pub fn climb_to(plan: Plan, number: Int) -> Height {
  claim result * 60 == number * plan.interval * plan.climb_rate * one_meter

  plan.seconds_at(number) * climb_in_a_second(plan)
}

pub data Air { bottom: Height, top: Height }

pub fn Air.thickness(self) -> Height { @top - @bottom }

// How thick the air is that the two share. It's 0 if they only touch.
pub fn Air.overlap(self, other: Air) -> Height {
  claim if @bottom < @top and other.bottom < other.top {
    (result > 0) == (@bottom < other.top and other.bottom < @top)
  }

  max(min(@top, other.top) - max(@bottom, other.bottom), 0)
}

// The top edge counts and the bottom doesn't, so a middle is in just one band of a stack.
pub fn Air.has_middle_of(self, other: Air) -> Bool {
  2 * @bottom < other.bottom + other.top <= 2 * @top
}

pub fn Air.below(self, ceiling: Height?) -> Air {
  Air { ..self, top: min(@top, ceiling else @top) }
}

// They go up from `bottom` with no hole or overlap, and none is flat or upside down.
pub spec fn is_stacked(stack: [Air], bottom: Height) -> Bool {
  every i, air in stack {
    air.bottom < air.top and air.bottom == if i == 0 { bottom } else { stack[i - 1].top }
  }
}

pub proof fn a_stack_is_in_order(stack: [Air], bottom: Height) {
  require is_stacked(stack, bottom)

  claim every later, air in stack {
    bottom <= air.bottom and every earlier in 0..later { stack[earlier].top <= air.bottom }
  }

  if stack.size > 1 { a_stack_is_in_order(stack[..stack.size - 1], bottom) }
}

// Cuts it at the multiples of `thickness`, apart from any that would leave a sliver at either end.
pub fn Air.divided(self, thickness: Height) -> List<Air> {
  require 0 <= @bottom < @top and thickness > 0

  claim is_stacked(result, @bottom) and result.last()?.top == @top

  // The edges between them are round, and none is nearer than half a thickness to either end.
  claim every i in 1..result.size { is_edge(result[i].bottom, self, thickness) }

  // No such edge is left out.
  claim every height: Int {
    if is_edge(height, self, thickness) {
      any air in result { air.top == height }
    }
  }

  var stack = List<Air>(), bottom = @bottom
  var edge = (@bottom / thickness + 1) * thickness
  while 2 * (@top - edge) >= thickness {
    invariant edge % thickness == 0 and edge > bottom
    invariant every height: Int {
      if height < edge and is_edge(height, self, thickness) {
        any air in stack { air.top == height }
      }
    }

    if 2 * (edge - @bottom) >= thickness {
      stack.push(Air { bottom, top: edge })
      bottom = edge
    }

    edge += thickness
  }

  stack.push(Air { bottom, top: @top })
  stack
}

spec fn is_edge(height: Int, whole: Air, thickness: Height) -> Bool {
  height % thickness == 0
    and 2 * (height - whole.bottom) >= thickness
    and 2 * (whole.top - height) >= thickness
}

// Makes one of each series that follow on from one another.
pub fn joined(stack: [Air]) -> List<Air> {
  require stack.all(air => air.bottom < air.top)
  claim every height: Int { covers(result, height) == covers(stack, height) }
  claim every i in 1..result.size { result[i - 1].top != result[i].bottom }

  var stretches = List<Air>()
  for at, air in stack {
    invariant every stretch in stretches { stretch.bottom < stretch.top }

    // The stretches cover just the air that has been passed.
    invariant every height: Int { covers(stretches, height) == covers(stack[..at], height) }

    if stretches.last()?.top == air.bottom {
      stretches[stretches.size - 1].top = air.top
    } else {
      stretches.push(air)
    }
  }

  stretches
}

spec fn covers(stack: [Air], height: Int) -> Bool {
  any air in stack { air.bottom < height <= air.top }
}

expect Air { bottom: 15, top: 45 }.divided(10).map(air => air.top) == [20, 30, 40, 45]
expect Air { bottom: 16, top: 44 }.divided(10).map(air => air.top) == [30, 44]
expect Air { bottom: 19, top: 21 }.divided(10) == [Air { bottom: 19, top: 21 }]
expect in_meters(1250 * one_foot) == 381.0

test "a sighting's height is the very same in steps as in meters" (plan: Plan, number: u8) {
  expect in_meters(climb_to(plan, number)) == plan.height_at(number)
}
