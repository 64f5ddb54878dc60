// The winds that the briefing's rows give. As with layers, they're worked out on the theodolite's
// own circle, and north comes in only as a last, exact turn.
import ./angles { Bearing }
import ./choices { Choices }
import ./doubts { doubts_of }
import ./heights { Air, Height, a_stack_is_in_order, climb_in_a_second, is_stacked }
import ./labels { Label, gap_label, layer_labels, merged, share_a_sighting }
import ./misreading { Misreading }
import ./peaks { Peak, peak_in }
import ./run { North, Plan, Run }
import ./slabs { Slab, air_of, slabs_of }
import ./spans { Span, spans_of }
import ./vector { Vector }
import ./winds { Wind, from_north, layer_wind_on_circle, layers_of }
import ./wording { Units }

pub data Band { air: Air, wind: Wind, labels: List<Label>, peak: Peak? = none }

pub fn Band.is_averaged(self) -> Bool { @labels.any(label => label is :averaged(..)) }

// Its fastest wind, which is its peak if it has one, under the band's labels and the peak's.
pub fn Band.strongest(self) -> Band {
  spec adds_rough = @peak?.labels.has(:rough) == true and not @labels.has(:rough)
  claim result.labels == if adds_rough { @labels + [:rough] } else { @labels }

  peak = @peak else return self
  Band { air: peak.air, wind: peak.wind, labels: merged(@labels, peak.labels) }
}

// From the ground up.
pub fn bands_of(run: Run, choices: Choices, units: Units) -> List<Band> {
  claim result.is_empty() == spans_of(run).is_empty()

  // The rows go from the field to the last sighting or the ceiling, with no hole or overlap.
  claim is_stacked(result.map(band => band.air), choices.field())
  claim if spans_of(run).last() is some(highest) {
    measured_top = air_of(run, highest, choices.field()).top
    result.last()?.air.top == min(measured_top, choices.ceiling else measured_top)
  }

  claim every band in result {
    every span in spans_of(run) {
      if air_of(run, span, choices.field()).overlap(band.air) > 0 {
        passes_on(layer_labels(run, doubts_of(run), span), band.labels)
      }
    }
  }

  claim if choices.thickness is none {
    every i, band in result { is_layer(band, run, i, choices.field(), choices.ceiling) }
  }

  on_circle = bands_on_circle(slabs_of(run, choices.field()), choices, units, run.plan)
  on_circle.map(band => band.counted_from_north(run))
}

// A band for each layer that's below the ceiling, with the launch point at the height `field`.
pub fn layers_as_bands(run: Run, field: Height, ceiling: Height?) -> List<Band> {
  claim if ceiling is none { result.size == spans_of(run).size }
  claim every i, band in result { is_layer(band, run, i, field, ceiling) }

  each_layer(slabs_of(run, field), ceiling).map(band => band.counted_from_north(run))
}

// It has the heights, the wind and the labels of the layer at this place from the ground.
pub spec fn is_layer(band: Band, run: Run, at: Int, field: Height, ceiling: Height?) -> Bool {
  span = spans_of(run).get(at) else return false
  band.air == air_of(run, span, field).below(ceiling)
    and (if layer_wind_on_circle(run, span) returns on_circle {
      identical(band.wind, Wind { ..on_circle, toward: from_north(run, on_circle.toward) })
    })
    and band.labels == layer_labels(run, doubts_of(run), span)
    and band.peak is none
}

// So a row for a layer has just the wind that tracking and the field sheet give it.
pub proof fn a_layers_row_has_its_wind(
  band: Band,
  run: Run,
  at: Int,
  field: Height,
  ceiling: Height?,
) {
  require is_layer(band, run, at, field, ceiling)

  claim if layers_of(run) returns layers { identical(band.wind, layers[at].wind()) }
}

// A band has each of a layer's labels, but for the two that it may leave out.
spec fn passes_on(of_layer: [Label], of_band: [Label]) -> Bool {
  every label in of_layer {
    of_band.has(label) or label == :rough or (label == :next_to_doubt and of_band.has(:in_doubt))
  }
}

spec fn has_labels_of(band: Band, slabs: [Slab]) -> Bool {
  every slab in slabs {
    if slab.air.overlap(band.air) > 0 { passes_on(slab.labels, band.labels) }
  }
}

fn bands_on_circle(slabs: [Slab], choices: Choices, units: Units, plan: Plan) -> List<Band> {
  proved require is_stacked(slabs.map(slab => slab.air), choices.field())

  claim result.is_empty() == slabs.is_empty()
  claim is_stacked(result.map(band => band.air), choices.field())
  claim result.last()?.air.top == slabs.last()?.air.below(choices.ceiling).top
  claim every band in result { has_labels_of(band, slabs) }
  claim if choices.thickness is none {
    result.size <= slabs.size
      and every i, band in result { is_slab(band, slabs[i], choices.ceiling) }
  }

  proof a_stack_is_in_order(slabs.map(slab => slab.air), choices.field())
  thickness = choices.thickness else return each_layer(slabs, choices.ceiling)
  highest = slabs.last() else return []
  whole = Air { bottom: choices.field(), top: highest.air.top }.below(choices.ceiling)
  stack = whole.divided(thickness.height(units))
  stack.map(air => band_through(air, slabs, choices.ceiling, plan))
}

fn each_layer(slabs: [Slab], ceiling: Height?) -> List<Band> {
  claim result.size <= slabs.size
  claim every i, band in result {
    is_slab(band, slabs[i], ceiling) and band.air.bottom < band.air.top
  }

  claim if slabs.get(result.size) is some(next) { next.air.below(ceiling).thickness() <= 0 }

  var bands = List<Band>()
  for slab in slabs {
    air = slab.air.below(ceiling)
    if air.top <= air.bottom { break }
    bands.push(Band { air, wind: slab.wind, labels: slab.labels })
  }

  bands
}

spec fn is_slab(band: Band, slab: Slab, ceiling: Height?) -> Bool {
  band.air == slab.air.below(ceiling)
    and identical(band.wind, slab.wind)
    and band.labels == slab.labels
    and band.peak is none
}

fn band_through(air: Air, slabs: [Slab], ceiling: Height?, plan: Plan) -> Band {
  claim result.air == air and has_labels_of(result, slabs)

  // It has no label from a layer that it doesn't overlap, and none twice.
  claim every label in result.labels {
    any slab in slabs { slab.air.overlap(air) > 0 and slab.labels.has(label) }
  }

  claim has_no_repeat(result.labels)

  overlapped = slabs.filter(slab => slab.air.overlap(air) > 0)
  var labels = shared_labels(overlapped)
  if is_rough_band(air, overlapped, plan) { labels.push(:rough) }
  wind = wind_of(mean_velocity(air, overlapped))
  Band { air, wind, labels, peak: peak_in(air, wind.speed, overlapped, ceiling) }
}

// The climb is steady, so a layer's share of the band's time is its share of the band's air.
fn mean_velocity(air: Air, overlapped: [Slab]) -> Vector {
  var mean = Vector {}
  for slab in overlapped {
    mean = mean.plus(slab.velocity.times(F64(slab.air.overlap(air)) / F64(air.thickness())))
  }

  mean
}

// The labels that a band takes from its layers, which are all but "Rough".
fn shared_labels(overlapped: [Slab]) -> List<Label> {
  claim every slab in overlapped { passes_on(slab.labels, result) }
  claim every label in result {
    label != :rough and any slab in overlapped { slab.labels.has(label) }
  }

  claim has_no_repeat(result) and not (result.has(:in_doubt) and result.has(:next_to_doubt))

  given = overlapped.flat_map(slab => slab.labels)
  is_in_doubt = given.has(:in_doubt)
  var labels = List<Label>()
  for at, label in given {
    invariant every kept in labels {
      given.has(kept) and kept != :rough and not (kept == :next_to_doubt and is_in_doubt)
    }

    invariant every passed in given[..at] {
      labels.has(passed) or passed == :rough or (passed == :next_to_doubt and is_in_doubt)
    }

    is_left_out = label == :rough or (label == :next_to_doubt and is_in_doubt)
    if not is_left_out and not labels.has(label) { labels.push(label) }
  }

  labels
}

spec fn has_no_repeat(labels: [Label]) -> Bool {
  every later in 0..labels.size {
    every earlier in 0..later { labels[earlier] != labels[later] }
  }
}

// A band that takes longer to climb through than its layers spreads the same misreading thinner.
fn is_rough_band(air: Air, overlapped: [Slab], plan: Plan) -> Bool {
  if not overlapped.any(slab => slab.labels.has(:rough)) { return false }
  misreading = Misreading {
    at_bottom: overlapped[0].shift_at(air.bottom),
    at_top: overlapped[overlapped.size - 1].shift_at(air.top),
    seconds: F64(air.thickness()) / F64(climb_in_a_second(plan)),
  }

  misreading.is_rough()
}

fn wind_of(velocity: Vector) -> Wind {
  Wind { speed: velocity.length(), toward: velocity.bearing() }
}

fn Band.counted_from_north(self, run: Run) -> Band {
  peak = @peak.map(it => Peak { ..it, wind: wind_from_north(run, it.wind) })
  Band { ..self, wind: wind_from_north(run, @wind), peak }
}

fn wind_from_north(run: Run, on_circle: Wind) -> Wind {
  Wind { ..on_circle, toward: from_north(run, on_circle.toward) }
}

// Pilots never take a wind that rests on a missed sighting for an ordinary reading.
pub proof fn no_band_hides_a_gap(run: Run, choices: Choices, units: Units, at: Int, span: Span) {
  require bands_of(run, choices, units) returns _, 0 <= at < bands_of(run, choices, units).size

  spec band = bands_of(run, choices, units)[at]

  require spans_of(run).has(span), air_of(run, span, choices.field()).overlap(band.air) > 0
  require doubts_of(run) returns _, layer_labels(run, doubts_of(run), span) returns _
  require gap_label(run.plan, span) returns _

  claim every number in (span.from + 1)..=span.to {
    if run.sighting(number) is none { band.is_averaged() }
  }

  prove passes_on(layer_labels(run, doubts_of(run), span), band.labels)
  if gap_label(run.plan, span) is some(label) { prove band.labels.has(label) }
}

// Nor one that rests on a sighting that's still in doubt.
pub proof fn no_band_hides_a_doubt(run: Run, choices: Choices, units: Units, at: Int, span: Span) {
  require bands_of(run, choices, units) returns _, 0 <= at < bands_of(run, choices, units).size

  spec band = bands_of(run, choices, units)[at]

  require spans_of(run).has(span), air_of(run, span, choices.field()).overlap(band.air) > 0
  require doubts_of(run) returns _, layer_labels(run, doubts_of(run), span) returns _

  claim every doubt in doubts_of(run) {
    if not doubt.is_checked() and doubt.layer.span == span { band.labels.has(:in_doubt) }
  }

  claim every doubt in doubts_of(run) {
    if not doubt.is_checked() and share_a_sighting(span, doubt.layer.span) {
      band.labels.has(:in_doubt) or band.labels.has(:next_to_doubt)
    }
  }

  of_layer = layer_labels(run, doubts_of(run), span)
  prove passes_on(of_layer, band.labels)
  labels.a_doubt_labels_each_wind_that_shares_a_sighting(run, span, of_layer)
}

// Correcting north turns every band and peak by the same angle, and changes nothing else in them.
pub proof fn correcting_north_only_turns_bands(
  run: Run,
  north: North,
  choices: Choices,
  units: Units,
) {
  spec corrected = run.with_north(north)
  spec turn = (north.correction - run.north.correction) * 10

  require layers_of(run) returns _ and layers_of(corrected) returns _
  require doubts_of(run) returns _ and doubts_of(corrected) returns _
  require bands_of(run, choices, units) returns _ and bands_of(corrected, choices, units) returns _

  spec before = bands_of(run, choices, units)
  spec after = bands_of(corrected, choices, units)

  claim after.size == before.size
  claim every i, band in before { is_turned_band(band, after[i], turn) }

  slabs.correcting_north_changes_no_slab(run, north, choices.field())
  on_circle = bands_on_circle(slabs_of(run, choices.field()), choices, units, run.plan)
  prove identical(
    bands_on_circle(slabs_of(corrected, choices.field()), choices, units, corrected.plan),
    on_circle,
  )

  prove every i, band in before { is_turned_band(band, after[i], turn) } by {
    one_band_only_turns(run, north, on_circle[i])
  }
}

proof fn one_band_only_turns(run: Run, north: North, band: Band) {
  spec turn = (north.correction - run.north.correction) * 10

  claim if band.counted_from_north(run) returns before
      and band.counted_from_north(run.with_north(north)) returns after {
    is_turned_band(before, after, turn)
  }

  prove every on_circle: Bearing {
    from_north(run.with_north(north), on_circle)
      == (from_north(run, on_circle) + turn).floor_mod(3600)
  }
}

spec fn is_turned_band(before: Band, after: Band, turn: Int) -> Bool {
  after.air == before.air
    and after.labels == before.labels
    and is_turned_wind(before.wind, after.wind, turn)
    and if before.peak is some(peak) {
      after.peak is some(other)
        and other.air == peak.air
        and other.labels == peak.labels
        and is_turned_wind(peak.wind, other.wind, turn)
    } else {
      after.peak is none
    }
}

spec fn is_turned_wind(before: Wind, after: Wind, turn: Int) -> Bool {
  identical(after.speed, before.speed) and after.toward == (before.toward + turn).floor_mod(3600)
}
