// Angles are whole tenths of a degree, which is as finely as a theodolite is read. Being integers,
// they turn exactly, so correcting north can't round one direction differently from another.

pub const full_circle = 3600
pub const half_circle = 1800

// Clockwise, from north or from the zero of the theodolite's circle.
pub type Bearing = Int where 0 <= it < full_circle

// Up from the horizon. A balloon on the horizon itself would be infinitely far away.
pub type Elevation = Int where 1 <= it <= 900

pub fn turned(bearing: Bearing, tenths: Int) -> Bearing {
  (bearing + tenths).floor_mod(full_circle)
}

pub fn opposite(bearing: Bearing) -> Bearing {
  claim (result - bearing).abs() == 1800

  turned(bearing, half_circle)
}

// The nearest whole degree, from 0 to 359.
pub fn whole_degrees(bearing: Bearing) -> Int {
  claim if bearing >= 3595 { result == 0 } else { -5 <= bearing - result * 10 < 5 }

  (bearing + 5) / 10 % 360
}

pub fn to_radians(tenths: Int) -> F64 { (F64(tenths) / 10.0).to_radians() }

pub fn from_radians(radians: F64) -> Int {
  (radians.to_degrees() * 10.0).round().to_int() else panic("an angle is a finite number")
}

expect turned(3550, 100) == 50 and turned(50, -100) == 3550
expect opposite(2700) == 900
expect whole_degrees(1234) == 123 and whole_degrees(1235) == 124 and whole_degrees(3595) == 0

test "an angle comes back from radians" (bearing: Bearing) {
  expect from_radians(to_radians(bearing)) == bearing
}
