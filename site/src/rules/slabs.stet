// The layers as the briefing's rows are made from them. Nothing here depends on north.
import ./doubts { Doubt, doubts_of, misreading_shift }
import ./heights { Air, Height, climb_to, is_stacked }
import ./run { Run }
import ./spans { Span, spans_of }
import ./vector { Vector }
import ./winds { wind_on_circle }
import ./wording { layer_notes }

// `velocity` is on the theodolite's own circle. The shifts are the meters that a reading error moves
// the sightings at its two ends.
pub data Slab { air: Air, velocity: Vector, notes: List<Text>, bottom_shift: F64, top_shift: F64 }

pub fn Slab.shift_at(self, height: Height) -> F64 {
  share = F64(height - @air.bottom) / F64(@air.thickness())
  @bottom_shift * (1.0 - share) + @top_shift * share
}

// From the ground up, with the launch point at the height `field`.
pub fn slabs_of(run: Run, field: Height) -> List<Slab> {
  claim result.size == spans_of(run).size
  claim every i, span in spans_of(run) {
    result[i].air == air_of(run, span, field)
      and identical(result[i].velocity, wind_on_circle(run, span))
      and result[i].notes == layer_notes(run, doubts_of(run), span)
  }

  claim is_stacked(result.map(slab => slab.air), field)

  doubts = doubts_of(run)
  spans_of(run).map(span => slab_of(run, doubts, span, field))
}

pub fn air_of(run: Run, span: Span, field: Height) -> Air {
  Air { bottom: field + climb_to(run.plan, span.from), top: field + climb_to(run.plan, span.to) }
}

fn slab_of(run: Run, doubts: [Doubt], span: Span, field: Height) -> Slab {
  Slab {
    air: air_of(run, span, field),
    velocity: wind_on_circle(run, span),
    notes: layer_notes(run, doubts, span),
    bottom_shift: misreading_shift(run, span.from),
    top_shift: misreading_shift(run, span.to),
  }
}
