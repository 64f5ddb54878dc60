// What she settles on the ground, before the release.
import json { Json }
import ./angles { Bearing }
import ./run { ClimbRate, Interval, Plan, Reference }

pub type Lift = Int where 2 <= it <= 200  // The grams that the filled balloon can just carry.

pub table Balloon | label: Str    | grams: Int | usual_lift: Lift {
  party           | "Party, 3 g"  | 3          | 5
  ten_gram        | "Pilot, 10 g" | 10         | 20
  thirty_gram     | "Pilot, 30 g" | 30         | 125
}

pub Balloon is Json

pub const intervals: List<Interval> = [15, 20, 30, 60]

// `own_climb_rate` is a figure that she has put in place of the formula's.
pub data Setup is Json {
  reference: Reference = :magnetic,
  circle_at_north: Bearing = 0,
  balloon: Balloon = :ten_gram,
  lift: Lift = 20,
  own_climb_rate: ClimbRate? = none,
  interval: Interval = 30,
}

// This is Dines's formula, which balances a small balloon's lift against its drag.
pub fn Setup.climb_rate(self) -> ClimbRate {
  estimate = 84.0 * F64(@lift).sqrt() / F64(@lift + @balloon.grams).cbrt()
  @own_climb_rate else estimate.round().to_int_clamped(30, 400)
}

pub fn Setup.plan(self) -> Plan {
  Plan { interval: @interval, climb_rate: @climb_rate(), circle_at_north: @circle_at_north }
}

pub fn Setup.choose_balloon(edit self, balloon: Balloon) {
  if balloon == @balloon { return }
  self = Setup { ..self, balloon, lift: balloon.usual_lift, own_climb_rate: none }
}

pub fn Setup.add_lift(edit self, grams: Int) {
  @lift = (@lift + grams).clamp(2, 200)
  @own_climb_rate = none
}

pub fn Setup.add_climb_rate(edit self, change: Int) {
  @own_climb_rate = (@climb_rate() + change).clamp(30, 400)
}

test "each balloon has the formula's climb rate at its usual lift" {
  rates = Balloon.all.map(balloon => Setup { balloon, lift: balloon.usual_lift }.climb_rate())
  expect rates == [94, 121, 175]
}

test "her own climb rate stands until the balloon or its lift changes" {
  var setup = Setup {}
  setup.add_climb_rate(10)
  setup.choose_balloon(:ten_gram)
  expect setup.plan().climb_rate == 131
  setup.add_lift(10)
  expect setup.plan().climb_rate == 135
}
