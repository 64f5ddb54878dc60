// The winds that the briefing's rows give. As with layers, they're worked out on the theodolite's
// own circle, and north comes in only as a last, exact turn.
import ./choices { Choices }
import ./doubts { is_rough_over }
import ./heights { Air, Height, climb_in_a_second }
import ./run { Plan, Run }
import ./slabs { Slab, slabs_of }
import ./vector { Vector }
import ./winds { Wind, from_north }
import ./wording { Units, doubt_label, neighbor_label, rough_label }

// A layer is a peak if it's more than this many meters a second faster than its band.
const peak_margin = 2.0

pub data Peak { air: Air, wind: Wind }
pub data Band { air: Air, wind: Wind, notes: List<Text>, peak: Peak? = none }

pub fn Band.is_averaged(self) -> Bool { @notes.any(note => note.starts_with("Averaged: ")) }

// Its peak with its own labels, or else itself.
pub fn Band.strongest(self) -> Band {
  peak = @peak else return self
  Band { air: peak.air, wind: peak.wind, notes: @notes }
}

// From the ground up.
pub fn bands_of(run: Run, choices: Choices, units: Units) -> List<Band> {
  thickness = choices.thickness else return layers_as_bands(run, choices.field(), choices.ceiling)
  slabs = slabs_of(run, choices.field())
  highest = slabs.last() else return []
  whole = Air { bottom: choices.field(), top: highest.air.top }.below(choices.ceiling)
  stack = whole.divided(thickness.height(units))
  stack.map(air => band_through(air, slabs, choices.ceiling, run.plan).counted_from_north(run))
}

// A band for each layer that's below the ceiling, with the launch point at the height `field`.
pub fn layers_as_bands(run: Run, field: Height, ceiling: Height?) -> List<Band> {
  each_layer(slabs_of(run, field), ceiling).map(band => band.counted_from_north(run))
}

fn each_layer(slabs: [Slab], ceiling: Height?) -> List<Band> {
  var bands = List<Band>()
  for slab in slabs {
    air = slab.air.below(ceiling)
    if air.top <= air.bottom { break }
    bands.push(Band { air, wind: wind_of(slab.velocity), notes: slab.notes })
  }

  bands
}

fn band_through(air: Air, slabs: [Slab], ceiling: Height?, plan: Plan) -> Band {
  overlapped = slabs.filter(slab => slab.air.overlap(air) > 0)
  var notes = shared_notes(overlapped)
  if is_rough_band(air, overlapped, plan) { notes.push(rough_label) }
  wind = wind_of(mean_velocity(air, overlapped))
  Band { air, wind, notes, peak: peak_in(air, wind.speed, overlapped, ceiling) }
}

// A rough layer's speed may be only a misreading, so it's never a peak.
fn peak_in(air: Air, band_speed: F64, overlapped: [Slab], ceiling: Height?) -> Peak? {
  candidates = overlapped.filter(slab => {
    not slab.notes.has(rough_label) and air.has_middle_of(slab.air.below(ceiling))
  })

  fastest = try candidates.max_by(slab => slab.velocity.length())
  if fastest.velocity.length() <= band_speed + peak_margin { return none }
  Peak { air: fastest.air.below(ceiling), wind: wind_of(fastest.velocity) }
}

// The climb is steady, so a layer's share of the band's time is its share of the band's air.
fn mean_velocity(air: Air, overlapped: [Slab]) -> Vector {
  var mean = Vector {}
  for slab in overlapped {
    mean = mean.plus(slab.velocity.times(F64(slab.air.overlap(air)) / F64(air.thickness())))
  }

  mean
}

// The labels that a band takes from its layers, which are all but "Rough".
fn shared_notes(overlapped: [Slab]) -> List<Text> {
  given = overlapped.flat_map(slab => slab.notes)
  is_in_doubt = given.has(doubt_label(is_checked: false))
  var notes = List<Text>()
  for note in given {
    is_left_out = note == rough_label or (note == neighbor_label and is_in_doubt)
    if not is_left_out and not notes.has(note) { notes.push(note) }
  }

  notes
}

// A band that takes longer to climb through than its layers spreads the same misreading thinner.
fn is_rough_band(air: Air, overlapped: [Slab], plan: Plan) -> Bool {
  if not overlapped.any(slab => slab.notes.has(rough_label)) { return false }
  meters = overlapped[0].shift_at(air.bottom) + overlapped[overlapped.size - 1].shift_at(air.top)
  is_rough_over(meters, F64(air.thickness()) / F64(climb_in_a_second(plan)))
}

fn wind_of(velocity: Vector) -> Wind {
  Wind { speed: velocity.length(), toward: velocity.bearing() }
}

fn Band.counted_from_north(self, run: Run) -> Band {
  peak = @peak.map(it => Peak { ..it, wind: wind_from_north(run, it.wind) })
  Band { ..self, wind: wind_from_north(run, @wind), peak }
}

fn wind_from_north(run: Run, on_circle: Wind) -> Wind {
  Wind { ..on_circle, toward: from_north(run, on_circle.toward) }
}
