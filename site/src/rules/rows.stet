// The briefing's rows, each of which is one layer or one band. As with layers, they're worked out
// on the theodolite's own circle, and north comes in only as a last, exact turn.
import ./angles { Bearing }
import ./bands { band_through, has_labels_of, passes_on }
import ./choices { Choices }
import ./doubts { doubts_of }
import ./heights { Air, Height, a_stack_is_in_order, is_stacked }
import ./labels { Label, gap_label, layer_labels, share_a_sighting }
import ./peaks { Peak }
import ./run { North, Plan, Run }
import ./slabs { Slab, air_of, slabs_of }
import ./spans { Span, spans_of }
import ./winds { Wind, from_north, layer_wind_on_circle, layers_of }
import ./wording { Units }

// Only a band can have a peak.
pub data Row { air: Air, wind: Wind, labels: List<Label>, peak: Peak? = none }

pub fn Row.is_averaged(self) -> Bool { @labels.any(label => label is :averaged(..)) }

// From the ground up.
pub fn rows_of(run: Run, choices: Choices, units: Units) -> List<Row> {
  claim result.is_empty() == spans_of(run).is_empty()

  // The rows go from the field to the last sighting or the ceiling, with no hole or overlap.
  claim is_stacked(result.map(row => row.air), choices.field())
  claim if spans_of(run).last() is some(highest) {
    measured_top = air_of(run, highest, choices.field()).top
    result.last()?.air.top == min(measured_top, choices.ceiling else measured_top)
  }

  claim every row in result {
    every span in spans_of(run) {
      if air_of(run, span, choices.field()).overlap(row.air) > 0 {
        passes_on(layer_labels(run, doubts_of(run), span), row.labels)
      }
    }
  }

  claim if choices.thickness is none {
    every i, row in result { is_layer(row, run, i, choices.field(), choices.ceiling) }
  }

  on_circle = rows_on_circle(slabs_of(run, choices.field()), choices, units, run.plan)
  on_circle.map(row => row.counted_from_north(run))
}

// A row for each layer that's below the ceiling, with the launch point at the height `field`.
pub fn layer_rows(run: Run, field: Height, ceiling: Height?) -> List<Row> {
  claim if ceiling is none { result.size == spans_of(run).size }
  claim every i, row in result { is_layer(row, run, i, field, ceiling) }

  each_layer(slabs_of(run, field), ceiling).map(row => row.counted_from_north(run))
}

// It has the heights, the wind and the labels of the layer at this place from the ground.
pub spec fn is_layer(row: Row, run: Run, at: Int, field: Height, ceiling: Height?) -> Bool {
  span = spans_of(run).get(at) else return false
  row.air == air_of(run, span, field).below(ceiling)
    and (if layer_wind_on_circle(run, span) returns on_circle {
      identical(row.wind, Wind { ..on_circle, toward: from_north(run, on_circle.toward) })
    })
    and row.labels == layer_labels(run, doubts_of(run), span)
    and row.peak is none
}

// So a row for a layer has just the wind that tracking and the field sheet give it.
pub proof fn a_layers_row_has_its_wind(
  row: Row,
  run: Run,
  at: Int,
  field: Height,
  ceiling: Height?,
) {
  require is_layer(row, run, at, field, ceiling)

  claim if layers_of(run) returns layers { identical(row.wind, layers[at].wind()) }
}

fn rows_on_circle(slabs: [Slab], choices: Choices, units: Units, plan: Plan) -> List<Row> {
  proved require is_stacked(slabs.map(slab => slab.air), choices.field())

  claim result.is_empty() == slabs.is_empty()
  claim is_stacked(result.map(row => row.air), choices.field())
  claim result.last()?.air.top == slabs.last()?.air.below(choices.ceiling).top
  claim every row in result { has_labels_of(row, slabs) }
  claim if choices.thickness is none {
    result.size <= slabs.size and every i, row in result { is_slab(row, slabs[i], choices.ceiling) }
  }

  proof a_stack_is_in_order(slabs.map(slab => slab.air), choices.field())
  thickness = choices.thickness else return each_layer(slabs, choices.ceiling)
  highest = slabs.last() else return []
  whole = Air { bottom: choices.field(), top: highest.air.top }.below(choices.ceiling)
  stack = whole.divided(thickness.height(units))
  stack.map(air => band_through(air, slabs, choices.ceiling, plan))
}

fn each_layer(slabs: [Slab], ceiling: Height?) -> List<Row> {
  claim result.size <= slabs.size
  claim every i, row in result {
    is_slab(row, slabs[i], ceiling) and row.air.bottom < row.air.top
  }

  claim if slabs.get(result.size) is some(next) { next.air.below(ceiling).thickness() <= 0 }

  var rows = List<Row>()
  for slab in slabs {
    air = slab.air.below(ceiling)
    if air.top <= air.bottom { break }
    rows.push(Row { air, wind: slab.wind, labels: slab.labels })
  }

  rows
}

spec fn is_slab(row: Row, slab: Slab, ceiling: Height?) -> Bool {
  row.air == slab.air.below(ceiling)
    and identical(row.wind, slab.wind)
    and row.labels == slab.labels
    and row.peak is none
}

fn Row.counted_from_north(self, run: Run) -> Row {
  peak = @peak.map(it => Peak { ..it, wind: wind_from_north(run, it.wind) })
  Row { ..self, wind: wind_from_north(run, @wind), peak }
}

fn wind_from_north(run: Run, on_circle: Wind) -> Wind {
  Wind { ..on_circle, toward: from_north(run, on_circle.toward) }
}

// Pilots never take a wind that rests on a missed sighting for an ordinary reading.
pub proof fn no_row_hides_a_gap(run: Run, choices: Choices, units: Units, at: Int, span: Span) {
  require rows_of(run, choices, units) returns _, 0 <= at < rows_of(run, choices, units).size

  spec row = rows_of(run, choices, units)[at]

  require spans_of(run).has(span), air_of(run, span, choices.field()).overlap(row.air) > 0
  require doubts_of(run) returns _, layer_labels(run, doubts_of(run), span) returns _
  require gap_label(run.plan, span) returns _

  claim every number in (span.from + 1)..=span.to {
    if run.sighting(number) is none { row.is_averaged() }
  }

  prove passes_on(layer_labels(run, doubts_of(run), span), row.labels)
  if gap_label(run.plan, span) is some(label) { prove row.labels.has(label) }
}

// Nor one that rests on a sighting that's still in doubt.
pub proof fn no_row_hides_a_doubt(run: Run, choices: Choices, units: Units, at: Int, span: Span) {
  require rows_of(run, choices, units) returns _, 0 <= at < rows_of(run, choices, units).size

  spec row = rows_of(run, choices, units)[at]

  require spans_of(run).has(span), air_of(run, span, choices.field()).overlap(row.air) > 0
  require doubts_of(run) returns _, layer_labels(run, doubts_of(run), span) returns _

  claim every doubt in doubts_of(run) {
    if not doubt.is_checked() and doubt.layer.span == span { row.labels.has(:in_doubt) }
  }

  claim every doubt in doubts_of(run) {
    if not doubt.is_checked() and share_a_sighting(span, doubt.layer.span) {
      row.labels.has(:in_doubt) or row.labels.has(:next_to_doubt)
    }
  }

  of_layer = layer_labels(run, doubts_of(run), span)
  prove passes_on(of_layer, row.labels)
  labels.a_doubt_labels_each_wind_that_shares_a_sighting(run, span, of_layer)
}

// Correcting north turns every row and peak by the same angle, and changes nothing else in them.
pub proof fn correcting_north_only_turns_rows(
  run: Run,
  north: North,
  choices: Choices,
  units: Units,
) {
  spec corrected = run.with_north(north)
  spec turn = (north.correction - run.north.correction) * 10

  require layers_of(run) returns _ and layers_of(corrected) returns _
  require doubts_of(run) returns _ and doubts_of(corrected) returns _
  require rows_of(run, choices, units) returns _ and rows_of(corrected, choices, units) returns _

  spec before = rows_of(run, choices, units)
  spec after = rows_of(corrected, choices, units)

  claim after.size == before.size
  claim every i, row in before { is_turned_row(row, after[i], turn) }

  slabs.correcting_north_changes_no_slab(run, north, choices.field())
  on_circle = rows_on_circle(slabs_of(run, choices.field()), choices, units, run.plan)
  prove identical(
    rows_on_circle(slabs_of(corrected, choices.field()), choices, units, corrected.plan),
    on_circle,
  )

  prove every i, row in before { is_turned_row(row, after[i], turn) } by {
    one_row_only_turns(run, north, on_circle[i])
  }
}

proof fn one_row_only_turns(run: Run, north: North, row: Row) {
  spec turn = (north.correction - run.north.correction) * 10

  claim if row.counted_from_north(run) returns before
      and row.counted_from_north(run.with_north(north)) returns after {
    is_turned_row(before, after, turn)
  }

  prove every on_circle: Bearing {
    from_north(run.with_north(north), on_circle)
      == (from_north(run, on_circle) + turn).floor_mod(3600)
  }
}

spec fn is_turned_row(before: Row, after: Row, turn: Int) -> Bool {
  after.air == before.air
    and after.labels == before.labels
    and is_turned_wind(before.wind, after.wind, turn)
    and if before.peak is some(peak) {
      after.peak is some(other)
        and other.air == peak.air
        and other.labels == peak.labels
        and is_turned_wind(peak.wind, other.wind, turn)
    } else {
      after.peak is none
    }
}

spec fn is_turned_wind(before: Wind, after: Wind, turn: Int) -> Bool {
  identical(after.speed, before.speed) and after.toward == (before.toward + turn).floor_mod(3600)
}
