// The closing summary for pilots, in words. The screen and the copied text are both made from this,
// so they can't disagree. It reports winds, and leaves whether to fly to the pilot.
import fields { Fields }
import ./angles
import ./doubts { doubts_of, rough_error }
import ./run { Run }
import ./steering { narrowest_arc }
import ./winds { Layer, layers_of }
import ./wording {
  Units, direction, has_labels, layer_notes, north_name, rough_label, signed_degrees, with_notes,
}

pub data Row { layer: Layer, band: Text, from: Text, toward: Text, speed: Text, notes: List<Text> }
pub Row is Fields

// A finding carries the notes of the layers that it rests on.
pub data Finding { key title: Text, figure: Text, detail: Text, notes: List<Text> }

// The rows go from the top down, as the layers lie in the sky.
pub data Briefing { findings: List<Finding>, rows: List<Row>, basis: Text }

// There's none until the balloon has been seen.
pub fn briefing_of(run: Run, units: Units) -> Briefing? {
  claim (result is none) == layers_of(run).is_empty()
  claim if result is some(briefing) {
    identical(briefing.rows.map(row => row.layer), layers_of(run).reversed())
  }

  claim if result is some(briefing) {
    every row in briefing.rows {
      states_its_layer(row, units) and has_labels(run, doubts_of(run), row.layer.span, row.notes)
    }
  }

  claim if result is some(briefing) {
    briefing.findings.size >= 2
      and every finding in briefing.findings { is_founded(finding, briefing.rows, units) }
  }

  // The wind that pilots take off and land in is the one at the ground.
  claim if result is some(briefing) {
    briefing.findings[0].title == "Lowest layer"
      and briefing.findings[0].figure == units.wind(layers_of(run)[0].wind())
  }

  doubts = doubts_of(run)
  rows = layers_of(run).map(layer => row_of(layer, layer_notes(run, doubts, layer.span), units))
  findings = [
    some(one_layer("Lowest layer", try rows.first(), units)),
    some(one_layer("Strongest", try rows.max_by(row => row.layer.speed), units)),
    steering(rows),
    largest_shear(rows, units),
  ]

  Briefing {
    findings: findings.filter_map(finding => finding),
    basis: meaning_of_rough(rows, units) + basis(run, (try rows.last()).layer.top, units),
    rows: rows.reversed(),
  }
}

spec fn states_its_layer(row: Row, units: Units) -> Bool {
  opaque

  layer = row.layer
  row.band == units.band(layer.bottom, layer.top)
    and if layer.wind().is_calm() {
      row.speed == "calm"
    } else {
      row.speed == units.speed(layer.speed)
        and row.toward == direction(layer.toward)
        and row.from == direction(angles.opposite(layer.toward))
    }
}

// A finding quotes one row or two, and has all of their notes.
spec fn is_founded(finding: Finding, rows: [Row], units: Units) -> Bool {
  any one in rows {
    any other in rows { rests_on(finding, one, other, units) }
  }
}

spec fn rests_on(finding: Finding, one: Row, other: Row, units: Units) -> Bool {
  opaque

  is_quoted = if finding.title == "Steering" {
    finding.detail
      == "Leftmost toward {one.toward} at {one.band}, "
        + "rightmost toward {other.toward} at {other.band}"
  } else if finding.title == "Largest shear" {
    finding.figure == units.speed(one.layer.wind().shear_to(other.layer.wind()))
      and finding.detail == "Between the layers that meet at {units.length(one.layer.top)}"
  } else {
    finding.figure == units.wind(one.layer.wind()) and finding.detail == one.band
  }

  is_quoted and every note in one.notes + other.notes { finding.notes.has(note) }
}

fn row_of(layer: Layer, take notes: List<Text>, units: Units) -> Row {
  claim states_its_layer(result, units)

  band = units.band(layer.bottom, layer.top)
  if layer.wind().is_calm() {
    return Row { layer, band, from: "–", toward: "–", speed: "calm", notes }
  }

  (from, toward) = (direction(layer.wind().blows_from()), direction(layer.toward))
  Row { layer, band, from, toward, speed: units.speed(layer.speed), notes }
}

fn one_layer(title: Str, row: Row, units: Units) -> Finding {
  claim if title is "Lowest layer" | "Strongest" { rests_on(result, row, row, units) }

  Finding { title, figure: units.wind(row.layer.wind()), detail: row.band, notes: row.notes }
}

fn steering(rows: [Row]) -> Finding? {
  claim if result is some(finding) {
    every units: Units { is_founded(finding, rows, units) }
  }

  moving = rows.filter(row => not row.layer.wind().is_calm())
  if moving.size < 2 { return none }
  arc = try narrowest_arc(moving.map(row => row.layer.toward))
  left = try moving.first_where(row => row.layer.toward == arc.left)
  right = try moving.last_where(row => row.layer.toward == arc.right())
  spread = (angles.whole_degrees(arc.right()) - angles.whole_degrees(arc.left)).floor_mod(360)
  Finding {
    title: "Steering",
    figure: "{spread}° of spread",
    detail: "Leftmost toward {left.toward} at {left.band}, "
      + "rightmost toward {right.toward} at {right.band}",
    notes: notes_of(left, right),
  }
}

fn largest_shear(rows: [Row], units: Units) -> Finding? {
  claim if result is some(finding) { is_founded(finding, rows, units) }

  changes = List.filled_by(
    max(rows.size - 1, 0),
    i => (i, rows[i].layer.wind().shear_to(rows[i + 1].layer.wind())),
  )
  (below, change) = try changes.max_by(((_, size)) => size)
  Finding {
    title: "Largest shear",
    figure: units.speed(change),
    detail: "Between the layers that meet at {units.length(rows[below].layer.top)}",
    notes: notes_of(rows[below], rows[below + 1]),
  }
}

fn notes_of(one: Row, other: Row) -> List<Text> {
  claim every note in one.notes + other.notes { result.has(note) }

  one.notes + other.notes.filter(note => not one.notes.has(note))
}

fn meaning_of_rough(rows: [Row], units: Units) -> Text {
  if not rows.any(row => row.notes.has(rough_label)) { return "" }
  "“{rough_label}” means that the balloon was so far and low that misreading it by 0.1° could put "
    + "the wind out by about {units.speed(rough_error)} or more. "
}

fn basis(run: Run, top: F64, units: Units) -> Text {
  turn = run.north.correction
  corrected = if turn == 0 { "" } else { ", corrected by {signed_degrees(turn)}" }
  "Directions are from {north_name(run.north.reference)}{corrected}. "
    + "Heights are above the launch point, and assume a climb of "
    + "{units.length(F64(run.plan.climb_rate))} a minute. Rising or sinking air would put them, "
    + "and the winds, out. Nothing was measured above {units.length(top)}."
}

// For a message to the pilots.
pub fn Briefing.as_text(self, heading: Str) -> Text {
  findings = @findings.map(it => with_notes("{it.title}: {it.figure}. {it.detail}", it.notes))
  layers = @rows.map(row => {
    wind = if row.layer.wind().is_calm() { "" } else { " from {row.from}, toward {row.toward}" }
    with_notes("{row.band}: {row.speed}{wind}", row.notes)
  })

  "{heading}\n\n{findings.join("\n")}\n\n{layers.join("\n")}\n\n{@basis}"
}
