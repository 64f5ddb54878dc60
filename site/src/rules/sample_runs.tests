// Runs for the other tests to work with. Their balloon climbs 60 m in each 30 s interval.
import ./angles { Bearing, Elevation }
import ./choices { Choices, Thickness }
import ./heights { Height, one_foot }
import ./run { Plan, Run, Sighting }

pub const release = Moment.from_seconds(1_800_000_000)
pub const usual_plan = Plan { interval: 30, climb_rate: 120 }

pub fn seen(bearing: Bearing, elevation: Elevation) -> Sighting? { Sighting { bearing, elevation } }

pub fn run_with(sightings: [Sighting?], plan: Plan = usual_plan) -> Run {
  var flown = Run(plan, release)
  for i, sighting in sightings { _ = flown.record(i + 1, sighting, release + 24h) }
  flown
}

// A wind that strengthens and turns clockwise, in ten layers up to 1,969 ft.
pub fn veering_wind() -> Run {
  run_with([
    seen(900, 450), seen(950, 430), seen(1010, 400), seen(1070, 370), seen(1130, 340),
    seen(1180, 320), seen(1220, 300), seen(1260, 280), seen(1290, 265), seen(1320, 250),
  ])
}

// Only the last of its ten layers is rough, since a misreading of 0.1° there is over 1.5 m/s.
pub fn far_and_low() -> Run { run_with(List.filled(9, seen(900, 120)) + [seen(900, 115)]) }

// The first bearing has two digits swapped, which puts the second sighting in doubt.
pub fn first_slip() -> Run {
  run_with([seen(2130, 450)] + List.filled(7, seen(1230, 450)))
}

// A wind of 15 kt in its fourth layer, with 4 kt at the ground and aloft.
pub fn with_jet() -> Run {
  run_with(
    [450, 450, 355, 266, 266, 286, 303, 316, 327, 337].map(elevation => seen(900, elevation))
  )
}

// Every bearing is 90.0°.
pub fn due_east(elevations: [Elevation]) -> Run { run_with(elevations.map(it => seen(900, it))) }

// A wind of 33 kt in its thirteenth layer, which is rough.
pub fn with_rough_jet() -> Run {
  due_east([266, 218, 184, 159, 147, 140, 136, 132, 130, 128, 127, 122, 115, 112, 112])
}

pub fn feet(whole: Int) -> Height { whole * one_foot }

// The heights are in feet.
pub fn chosen(rows: Thickness? = none, field: Int? = none, ceiling: Int? = none) -> Choices {
  Choices()
    .with_setting(:rows(rows))
    .with_setting(:field_elevation(field.map(feet)))
    .with_setting(:ceiling(ceiling.map(feet)))
}

// The label that each sighting's layer should have, from the ground up, or "" if there's no gap.
pub fn gap_labels(flown: Run) -> List<Text> {
  var labels = List<Text>(), missed = List<Text>()
  for i, sighting in flown.sightings {
    if sighting is none {
      seconds = (i + 1) * flown.plan.interval
      missed.push("{seconds / 60}:{(seconds % 60).zero_pad(2)}")
      continue
    }

    labels.push(match missed.size {
      0 => ""
      1 => "Averaged: {missed[0]} missed"
      else => "Averaged: {missed[0]}–{missed[missed.size - 1]} missed"
    })

    missed.clear()
  }

  labels
}
