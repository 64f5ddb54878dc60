// Fits places on the ground into a square drawing, with north at the top.
import ./vector { Vector }

pub const side = 400.0
const margin = 42.0

pub data Spot { x: F64, y: F64 }

pub fn Spot.distance_to(self, other: Spot) -> F64 { (@x - other.x).hypot(@y - other.y) }

// `extent` is how many meters fit between the margins.
pub data Frame { middle: Vector, extent: F64 }

// The launch point is always in the frame.
pub fn Frame.around(places: [Vector], least_extent: F64) -> Frame {
  var low = Vector {}, high = Vector {}
  for place in places {
    low = Vector { east: min(low.east, place.east), north: min(low.north, place.north) }
    high = Vector { east: max(high.east, place.east), north: max(high.north, place.north) }
  }

  size = high.minus(low)
  Frame { middle: low.plus(high).times(0.5), extent: max(max(size.east, size.north), least_extent) }
}

pub fn Frame.scaled(self, meters: F64) -> F64 { meters * (side - 2.0 * margin) / @extent }

pub fn Frame.spot(self, place: Vector) -> Spot {
  offset = place.minus(@middle)
  Spot {
    x: (side / 2.0 + @scaled(offset.east)).round_to(1),
    y: (side / 2.0 - @scaled(offset.north)).round_to(1),
  }
}

// The first of 1, 2, 5, 10, 20 and so on that's at least this large.
pub fn round_step(least: F64) -> F64 {
  power = (10.0).pow(least.log10().floor())
  power * ([1.0, 2.0, 5.0].first_where(multiple => multiple * power >= least) else 10.0)
}

// The positions of the spots that have room for a label. Those in `favored` get it first, and
// otherwise the later ones do.
pub fn with_room(spots: [Spot], room: F64, favored: [Int] = []) -> List<Int> {
  var chosen = List<Int>()
  for i in reverse List.filled_by(spots.size, at => at).sorted_by(at => favored.has(at)) {
    if chosen.all(other => spots[i].distance_to(spots[other]) >= room) { chosen.push(i) }
  }

  chosen
}

expect [1.0, 17.0, 200.0, 201.0, 501.0].map(round_step) == [1.0, 20.0, 200.0, 500.0, 1000.0]
expect with_room([0.0, 30.0, 50.0].map(x => Spot { x, y: 0.0 }), 40.0) == [2, 0]
expect with_room([0.0, 30.0, 50.0, 70.0].map(x => Spot { x, y: 0.0 }), 40.0, favored: [2]) == [2, 0]

test "every place is inside the margins" (meters: List<(i16, i16)>) {
  places = meters.map(((east, north)) => Vector { east: F64(east), north: F64(north) })
  frame = Frame.around(places, 100.0)
  for place in places + [Vector {}] {
    spot = frame.spot(place)
    expect 42.0 <= spot.x <= 358.0 and 42.0 <= spot.y <= 358.0
  }
}
