// The winds that the briefing's rows give. As with layers, they're worked out on the theodolite's
// own circle, and north comes in only as a last, exact turn.
import ./choices { Choices }
import ./heights { Air, Height }
import ./run { Run }
import ./slabs { Slab, slabs_of }
import ./vector { Vector }
import ./winds { Wind, from_north }

pub data Band { air: Air, wind: Wind, notes: List<Text> }

// From the ground up.
pub fn bands_of(run: Run, choices: Choices) -> List<Band> {
  layers_as_bands(run, choices.field(), choices.ceiling)
}

// A band for each layer that's below the ceiling, with the launch point at the height `field`.
pub fn layers_as_bands(run: Run, field: Height, ceiling: Height?) -> List<Band> {
  each_layer(slabs_of(run, field), ceiling).map(band => band.counted_from_north(run))
}

fn each_layer(slabs: [Slab], ceiling: Height?) -> List<Band> {
  var bands = List<Band>()
  for slab in slabs {
    air = slab.air.below(ceiling)
    if air.top <= air.bottom { break }
    bands.push(Band { air, wind: wind_of(slab.velocity), notes: slab.notes })
  }

  bands
}

fn wind_of(velocity: Vector) -> Wind { Wind { speed: velocity.length(), toward: velocity.bearing() } }

fn Band.counted_from_north(self, run: Run) -> Band {
  Band { ..self, wind: Wind { ..@wind, toward: from_north(run, @wind.toward) } }
}
