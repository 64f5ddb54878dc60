import ./angles { Bearing }

// A place or a velocity over level ground, in meters or in meters a second.
pub data Vector { east: F64 = 0.0, north: F64 = 0.0 }

pub fn Vector.toward(bearing: Bearing, length: F64) -> Vector {
  radians = angles.to_radians(bearing)
  Vector { east: length * radians.sin(), north: length * radians.cos() }
}

pub fn Vector.plus(self, other: Vector) -> Vector {
  Vector { east: @east + other.east, north: @north + other.north }
}

pub fn Vector.minus(self, other: Vector) -> Vector { @plus(other.times(-1.0)) }

pub fn Vector.times(self, factor: F64) -> Vector {
  Vector { east: @east * factor, north: @north * factor }
}

pub fn Vector.length(self) -> F64 { @east.hypot(@north) }

pub fn Vector.bearing(self) -> Bearing {
  angles.turned(0, angles.from_radians(@east.atan2(@north)))
}

expect Vector { east: -3.0, north: 3.0 }.bearing() == 3150

test "a vector gives back its bearing and its length" (bearing: Bearing) {
  vector = Vector.toward(bearing, 250.0)
  expect vector.bearing() == bearing and vector.length().is_near(250.0, 1e-9)
}
