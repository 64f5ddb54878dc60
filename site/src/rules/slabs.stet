// A layer has two forms, which are made from the same span and have the same wind.
//
// - Use a `Layer`, from winds.stet, to show or judge the flight as it was measured. Its heights are
//   meters above the theodolite, and its directions count from north.
// - Use a `Slab` to make the briefing's rows, which cut layers at a band's edge or the ceiling. Its
//   heights are exact `Height`s, which include the field's elevation, and north doesn't turn it.
import ./doubts { Doubt, doubts_of }
import ./heights { Air, Height, climb_to, is_stacked, one_meter }
import ./labels { Label, layer_labels }
import ./misreading { Misreading, misreading_of }
import ./run { ClimbRate, North, Run }
import ./spans { Span, spans_of }
import ./vector { Vector }
import ./winds { Wind, layer_wind_on_circle, layers_of, wind_on_circle }

// `wind` is for quoting and `velocity` for averaging, and both are on the theodolite's own circle.
pub data Slab {
  air: Air,
  wind: Wind,
  velocity: Vector,
  labels: List<Label>,
  misreading: Misreading,
}

// The meters that a reading error moves the balloon at this height.
pub fn Slab.shift_at(self, height: Height) -> F64 {
  @misreading.part_way(F64(height - @air.bottom) / F64(@air.thickness()))
}

// From the ground up, with the launch point at the height `field`.
pub fn slabs_of(run: Run, field: Height) -> List<Slab> {
  claim result.size == spans_of(run).size
  claim every i, span in spans_of(run) {
    result[i].air == air_of(run, span, field)
      and identical(result[i].wind, layer_wind_on_circle(run, span))
      and identical(result[i].velocity, wind_on_circle(run, span))
      and result[i].labels == layer_labels(run, doubts_of(run), span)
      and identical(result[i].misreading, misreading_of(run, span))
  }

  claim is_stacked(result.map(slab => slab.air), field)

  doubts = doubts_of(run)
  spans_of(run).map(span => slab_of(run, doubts, span, field))
}

pub fn air_of(run: Run, span: Span, field: Height) -> Air {
  spec per_minute = run.plan.climb_rate * one_meter

  claim (result.bottom - field) * 60 == span.from * run.plan.interval * per_minute
  claim (result.top - field) * 60 == span.to * run.plan.interval * per_minute

  Air { bottom: field + climb_to(run.plan, span.from), top: field + climb_to(run.plan, span.to) }
}

fn slab_of(run: Run, doubts: [Doubt], span: Span, field: Height) -> Slab {
  Slab {
    air: air_of(run, span, field),
    wind: layer_wind_on_circle(run, span),
    velocity: wind_on_circle(run, span),
    labels: layer_labels(run, doubts, span),
    misreading: misreading_of(run, span),
  }
}

pub proof fn correcting_north_changes_no_slab(run: Run, north: North, field: Height) {
  spec corrected = run.with_north(north)

  require layers_of(run) returns _ and layers_of(corrected) returns _
  require doubts_of(run) returns _ and doubts_of(corrected) returns _
  require slabs_of(run, field) returns _ and slabs_of(corrected, field) returns _

  claim identical(slabs_of(corrected, field), slabs_of(run, field))

  prove every i, span in spans_of(run) {
    identical(slabs_of(corrected, field)[i], slabs_of(run, field)[i])
  } by {
    labels.correcting_north_changes_no_label(run, north, span)
  }
}

// Correcting the climb multiplies each height above the field by exactly the ratio of the rates.
pub proof fn correcting_the_climb_scales_heights(
  run: Run,
  rate: ClimbRate,
  span: Span,
  field: Height,
) {
  claim if air_of(run, span, field) returns before
      and air_of(run.with_climb(rate), span, field) returns after {
    (after.bottom - field) * run.plan.climb_rate == (before.bottom - field) * rate
      and (after.top - field) * run.plan.climb_rate == (before.top - field) * rate
  }
}
