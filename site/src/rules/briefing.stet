// The closing summary for pilots, in words. The screen and the copied text are both made from this,
// so they can't disagree. It reports winds, and leaves whether to fly to the pilot.
import fields { Fields }
import ./angles
import ./bands { Band, bands_of, layers_as_bands }
import ./choices { Choices }
import ./heights { Height, in_meters }
import ./labels { Label, merged, with_labels }
import ./misreading { rough_error }
import ./run { Run }
import ./slabs { air_of }
import ./spans { spans_of }
import ./steering { narrowest_arc }
import ./winds { Wind }
import ./wording { Units, direction, north_name, signed_degrees }

// Two speeds that are within this many meters a second differ only by the arithmetic's rounding.
const tie_margin = 1e-9

pub data Row { band: Band, heights: Text, from: Text, toward: Text, speed: Text, peak: Text? }
pub Row is Fields

// A finding carries the labels of the layers that it rests on.
pub data Finding { key title: Text, figure: Text, detail: Text, labels: List<Label> }

// The rows go from the top down, as the layers lie in the sky. Pilots have to see the notices
// before they read any height.
pub data Briefing { notices: List<Text>, findings: List<Finding>, rows: List<Row>, basis: Text }

// There's none until the balloon has been seen.
pub fn briefing_of(run: Run, choices: Choices, units: Units) -> Briefing? {
  spec lowest_layer = layers_as_bands(run, choices.field(), choices.ceiling)[0]

  claim (result is none) == spans_of(run).is_empty()
  claim if result is some(briefing) {
    identical(briefing.rows.map(row => row.band), bands_of(run, choices, units).reversed())
  }

  claim if result is some(briefing) {
    every row in briefing.rows { states_its_band(row, units) }
  }

  claim if result is some(briefing) {
    briefing.findings.size >= 2 and every finding in briefing.findings[2..] {
      is_founded(finding, briefing.rows, choices, units)
    }
  }

  // "Strongest" goes by the rows too, unless the lowest layer is faster than every row and peak.
  claim if result is some(briefing) { briefing.findings[1].title == "Strongest" }
  claim if result is some(briefing) {
    is_founded(briefing.findings[1], briefing.rows, choices, units)
      or (quotes(briefing.findings[1], lowest_layer, units) and every row in briefing.rows {
        lowest_layer.wind.speed > row.band.strongest().wind.speed
      })
  }

  // The wind that pilots take off and land in is the one at the ground.
  claim if result is some(briefing) {
    briefing.findings[0].title == "Lowest layer"
      and quotes(briefing.findings[0], lowest_layer, units)
  }

  measured_top = air_of(run, try spans_of(run).last(), choices.field()).top
  lowest = layers_as_bands(run, choices.field(), choices.ceiling)[0]
  rows = bands_of(run, choices, units).map(band => row_of(band, units))
  from_rows = [steering(rows), largest_shear(rows, choices, units)].filter_map(it => it)

  // Stating this before the rows are reversed keeps the proof quick.
  prove every finding in from_rows { is_founded(finding, rows, choices, units) }
  prove every finding in from_rows { is_founded(finding, rows.reversed(), choices, units) }

  Briefing {
    notices: notices(choices, measured_top, units),
    findings: [one_wind("Lowest layer", lowest, units), strongest(rows, lowest, units)] + from_rows,
    basis: meaning_of_rough(rows, lowest, units) + basis(run, choices, measured_top, units),
    rows: rows.reversed(),
  }
}

spec fn states_its_band(row: Row, units: Units) -> Bool {
  opaque

  wind = row.band.wind
  row.heights == units.heights(row.band.air)
    and row.peak == row.band.peak.map(peak => {
      label = if peak.labels.has(:rough) { " (Rough)" } else { "" }
      "Peak: {units.wind(peak.wind)} at {units.heights(peak.air)}{label}"
    })
    and if wind.is_calm() {
      row.speed == "calm"
    } else {
      row.speed == units.speed(wind.speed)
        and row.toward == direction(wind.toward)
        and row.from == direction(angles.opposite(wind.toward))
    }
}

// A finding quotes one row or two, and has all of their labels.
spec fn is_founded(finding: Finding, rows: [Row], choices: Choices, units: Units) -> Bool {
  any one in rows {
    any other in rows { rests_on(finding, one, other, choices, units) }
  }
}

spec fn rests_on(finding: Finding, one: Row, other: Row, choices: Choices, units: Units) -> Bool {
  opaque

  noun = if choices.thickness is none { "layers" } else { "bands" }
  is_quoted = if finding.title == "Steering" {
    finding.detail
      == "Leftmost toward {one.toward} at {one.heights}, "
        + "rightmost toward {other.toward} at {other.heights}"
  } else if finding.title == "Largest shear" {
    finding.figure == units.speed(one.band.wind.shear_to(other.band.wind))
      and finding.detail
        == "Between the {noun} that meet at {units.length(in_meters(one.band.air.top))}"
  } else {
    quotes(finding, one.band.strongest(), units)
  }

  is_quoted and every label in one.band.labels + other.band.labels { finding.labels.has(label) }
}

spec fn quotes(finding: Finding, band: Band, units: Units) -> Bool {
  finding.figure == units.wind(band.wind)
    and finding.detail == units.heights(band.air)
    and finding.labels == band.labels
}

fn row_of(band: Band, units: Units) -> Row {
  claim identical(result.band, band) and states_its_band(result, units)

  (heights, wind) = (units.heights(band.air), band.wind)
  peak = band.peak.map(it => {
    with_labels("Peak: {units.wind(it.wind)} at {units.heights(it.air)}", it.labels)
  })

  if wind.is_calm() {
    return Row { band, heights, from: "–", toward: "–", speed: "calm", peak }
  }

  (from, toward) = (direction(wind.blows_from()), direction(wind.toward))
  Row { band, heights, from, toward, speed: units.speed(wind.speed), peak }
}

fn one_wind(title: Str, band: Band, units: Units) -> Finding {
  claim result.title == title and quotes(result, band, units)

  Finding {
    title,
    figure: units.wind(band.wind),
    detail: units.heights(band.air),
    labels: band.labels,
  }
}

// The fastest row or peak, unless the lowest layer is faster still.
fn strongest(rows: [Row], lowest: Band, units: Units) -> Finding {
  claim result.title == "Strongest"
  claim every choices: Choices {
    is_founded(result, rows, choices, units)
      or (quotes(result, lowest, units)
        and every row in rows { lowest.wind.speed > row.band.strongest().wind.speed })
  }

  rivals = rows.map(row => row.band.strongest())
  unbeaten = rivals.filter(rival => not is_faster(lowest.wind, rival.wind, units))
  one_wind("Strongest", unbeaten.max_by(rival => rival.wind.speed) else lowest, units)
}

// Two winds that tie may still be rounded to different figures, and pilots go by those.
fn is_faster(one: Wind, other: Wind, units: Units) -> Bool {
  one.speed > other.speed
    and (one.speed > other.speed + tie_margin or units.speed(one.speed) != units.speed(other.speed))
}

fn steering(rows: [Row]) -> Finding? {
  claim if result is some(finding) {
    every choices: Choices {
      every units: Units { is_founded(finding, rows, choices, units) }
    }
  }

  moving = rows.filter(row => not row.band.wind.is_calm())
  if moving.size < 2 { return none }
  arc = try narrowest_arc(moving.map(row => row.band.wind.toward))
  left = try moving.first_where(row => row.band.wind.toward == arc.left)
  right = try moving.last_where(row => row.band.wind.toward == arc.right())
  spread = (angles.whole_degrees(arc.right()) - angles.whole_degrees(arc.left)).floor_mod(360)
  Finding {
    title: "Steering",
    figure: "{spread}° of spread",
    detail: "Leftmost toward {left.toward} at {left.heights}, "
      + "rightmost toward {right.toward} at {right.heights}",
    labels: merged(left.band.labels, right.band.labels),
  }
}

fn largest_shear(rows: [Row], choices: Choices, units: Units) -> Finding? {
  claim if result is some(finding) { is_founded(finding, rows, choices, units) }

  changes = List.filled_by(
    max(rows.size - 1, 0),
    i => (i, rows[i].band.wind.shear_to(rows[i + 1].band.wind)),
  )
  (below, change) = try changes.max_by(((_, size)) => size)
  noun = if choices.thickness is none { "layers" } else { "bands" }
  Finding {
    title: "Largest shear",
    figure: units.speed(change),
    detail: "Between the {noun} that meet at {units.length(in_meters(rows[below].band.air.top))}",
    labels: merged(rows[below].band.labels, rows[below + 1].band.labels),
  }
}

fn notices(choices: Choices, measured_top: Height, units: Units) -> List<Text> {
  var lines = List<Text>()
  if choices.field_elevation is some(field) {
    lines.push(
      "Heights are above sea level. The field elevation is {units.length(in_meters(field))}."
    )
  }

  if choices.ceiling is some(ceiling) and ceiling < measured_top {
    lines.push(
      "Air above the ceiling of {units.length(in_meters(ceiling))} is left out. "
        + "Winds were measured to {units.length(in_meters(measured_top))}."
    )
  }

  lines
}

// The lowest layer or a peak may be rough even if the band that it's in isn't.
fn meaning_of_rough(rows: [Row], lowest: Band, units: Units) -> Text {
  is_used = lowest.labels.has(:rough) or rows.any(row => row.band.strongest().labels.has(:rough))
  if not is_used { return "" }
  "“{Label.rough.text()}” means that the balloon was so far and low that misreading it by 0.1° could put "
    + "the wind out by about {units.speed(rough_error)} or more. "
}

fn basis(run: Run, choices: Choices, measured_top: Height, units: Units) -> Text {
  turn = run.north.correction
  corrected = if turn == 0 { "" } else { ", corrected by {signed_degrees(turn)}" }
  zero = if choices.field_elevation is none { "the launch point" } else { "sea level" }
  "Directions are from {north_name(run.north.reference)}{corrected}. "
    + "Heights are above {zero}, and assume a climb of {units.climb(run)}. "
    + "Rising or sinking air would put them, and the winds, out. "
    + "Nothing was measured above {units.length(in_meters(measured_top))}."
}

// For a message to the pilots.
pub fn Briefing.as_text(self, heading: Str) -> Text {
  findings = @findings.map(it => with_labels("{it.title}: {it.figure}. {it.detail}", it.labels))
  layers = @rows.map(row => {
    wind = if row.band.wind.is_calm() { "" } else { " from {row.from}, toward {row.toward}" }
    line = with_labels("{row.heights}: {row.speed}{wind}", row.band.labels)
    if row.peak is some(peak) { "{line}. {peak}" } else { line }
  })

  top = ([Text(heading)] + @notices).join("\n")
  "{top}\n\n{findings.join("\n")}\n\n{layers.join("\n")}\n\n{@basis}"
}
