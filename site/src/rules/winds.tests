import ./run { ClimbRate }
import ./sample_runs { run_with, seen, usual_plan }

fn described(run: Run) -> List<Text> {
  layers_of(run).map(layer => {
    heights = "{layer.bottom.to_fixed(0)}-{layer.top.to_fixed(0)}"
    "{heights}: {angles.whole_degrees(layer.wind().blows_from())} at {layer.speed.to_fixed(2)}"
  })
}

test "a balloon that drifts east and then south is in a west wind and then a northeast one" {
  // At 45°, it's as far out as it's high: 60 m east, and then 120 m south.
  run = run_with([seen(900, 450), seen(1800, 450)])
  expect described(run) == ["0-60: 270 at 2.00", "60-120: 27 at 4.47"]
}

test "a low balloon is far away" {
  expect described(run_with([seen(0, 300)])) == ["0-60: 180 at 3.46"]
}

test "the wind is averaged over the whole of a gap" {
  run = run_with([none, seen(900, 450), none, none, seen(0, 450), none])
  expect described(run) == ["0-120: 270 at 2.00", "120-300: 158 at 3.59"]
  expect layers_of(run).map(layer => layer.span.missed_count()) == [1, 2]
}

test "a run with nothing seen has no layers" { expect layers_of(run_with([none, none])).is_empty() }

test "a balloon overhead is in calm air" {
  expect layers_of(run_with([seen(100, 900), seen(2000, 899)])).all(layer => layer.wind().is_calm())
}

test "directions count from where the circle had north, and then by the correction" {
  run = run_with([seen(900, 450)], plan: Plan { ..usual_plan, circle_at_north: 1000 })
  expect described(run) == ["0-60: 170 at 2.00"]
  expect described(run.with_north(North { correction: 15 })) == ["0-60: 185 at 2.00"]
}

type Breeze = Int where -6 <= it <= 6
data Leg { east: Breeze, north: Breeze, is_missed: Bool }

test "the winds that carried a balloon are found again from its angles" (legs: [Leg; 8]) {
  var position = Vector {}, sightings = List<Sighting?>()
  for i, leg in legs {
    position = position.plus(Vector { east: F64(leg.east * 30), north: F64(leg.north * 30) })
    sightings.push(if leg.is_missed { none } else { sighting_over(usual_plan, i + 1, position) })
  }

  for layer in layers_of(run_with(sightings)) {
    flown = legs[layer.span.from..layer.span.to]
    total = Vector { east: F64(flown.sum(it => it.east)), north: F64(flown.sum(it => it.north)) }
    error = Vector.toward(layer.toward, layer.speed).minus(total.times(1.0 / F64(flown.size)))

    // At the farthest, rounding the angles to a tenth moves each end of a span by 8 m.
    expect error.length() < 16.0 / 30.0
  }
}

test "a corrected climb multiplies each speed, height and distance, and turns nothing" (
  sightings: List<Sighting?>,
  plan: Plan,
  rates: [ClimbRate; 2],
) {
  earlier = run_with(sightings, plan: plan).with_climb(rates[0])
  (before, after) = (layers_of(earlier), layers_of(earlier.with_climb(rates[1])))
  factor = F64(rates[1]) / F64(rates[0])
  expect after.size == before.size
  for i, was in before {
    now = after[i]
    expect (now.span, now.toward, now.bearing) == (was.span, was.toward, was.bearing)
    for (figure, corrected) in [
      (was.speed, now.speed),
      (was.bottom, now.bottom),
      (was.top, now.top),
      (was.distance, now.distance),
    ] {
      expect (corrected - figure * factor).abs() <= corrected * 1e-12
    }
  }
}

test "a corrected run has the track and the winds of one that was released at that rate" (
  sightings: List<Sighting?>,
  plan: Plan,
  climb_rate: ClimbRate,
) {
  corrected = run_with(sightings, plan: plan).with_climb(climb_rate)
  right = run_with(sightings, plan: Plan { ..plan, climb_rate })
  for span in spans_of(right) {
    (place, wind) = (position_on_circle(right, span.to), wind_on_circle(right, span))
    expect position_on_circle(corrected, span.to).minus(place).length() < 1e-6
    expect wind_on_circle(corrected, span).minus(wind).length() < 1e-6
  }
}

test "no climb turns a wind that's just halfway between two tenths of a degree" {
  // The two sightings are equally far out, so the drift between them is toward 211.45°.
  run = run_with([seen(900, 300), none, seen(1529, 600)])
  expect layers_of(run.with_climb(ClimbRate(each(30..=400))))[1].toward == 2114
}
