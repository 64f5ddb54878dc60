// The closing summary for pilots, in words. The screen and the copied text are both made from this,
// so they can't disagree. It reports winds, and leaves whether to fly to the pilot.
import fields { Fields }
import ./angles
import ./choices { Choices }
import ./heights { Air, Height, in_meters }
import ./labels { Label, merged, with_labels }
import ./misreading { rough_error }
import ./rows { Row, layer_rows, rows_of }
import ./run { Run }
import ./slabs { air_of }
import ./spans { spans_of }
import ./steering { narrowest_arc }
import ./winds { Wind }
import ./wording { Units, direction, north_name, signed_degrees }

// Two speeds that are within this many meters a second differ only by the arithmetic's rounding.
const tie_margin = 1e-9

// A row, and its words.
pub data Line { row: Row, heights: Text, from: Text, toward: Text, speed: Text, peak: Text? }
pub Line is Fields

// One wind with its heights and labels, as a finding gives it. It may be a row's or a peak's.
data Quote { air: Air, wind: Wind, labels: List<Label> }

// A finding carries the labels of the layers that it rests on.
pub data Finding { key title: Text, figure: Text, detail: Text, labels: List<Label> }

// The lines go from the top down, as the layers lie in the sky. Pilots have to see the notices
// before they read any height.
pub data Briefing { notices: List<Text>, findings: List<Finding>, lines: List<Line>, basis: Text }

// There's none until the balloon has been seen.
pub fn briefing_of(run: Run, choices: Choices, units: Units) -> Briefing? {
  spec lowest_layer = quote_of(layer_rows(run, choices.field(), choices.ceiling)[0])

  claim (result is none) == spans_of(run).is_empty()
  claim if result is some(briefing) {
    identical(briefing.lines.map(line => line.row), rows_of(run, choices, units).reversed())
  }

  claim if result is some(briefing) {
    every line in briefing.lines { states_its_row(line, units) }
  }

  claim if result is some(briefing) {
    briefing.findings.size >= 2 and every finding in briefing.findings[2..] {
      is_founded(finding, briefing.lines, choices, units)
    }
  }

  // "Strongest" goes by the rows too, unless the lowest layer is faster than every row and peak.
  claim if result is some(briefing) { briefing.findings[1].title == "Strongest" }
  claim if result is some(briefing) {
    is_founded(briefing.findings[1], briefing.lines, choices, units)
      or (quotes(briefing.findings[1], lowest_layer, units) and every line in briefing.lines {
        lowest_layer.wind.speed > fastest_in(line.row).wind.speed
      })
  }

  // The wind that pilots take off and land in is the one at the ground.
  claim if result is some(briefing) {
    briefing.findings[0].title == "Lowest layer"
      and quotes(briefing.findings[0], lowest_layer, units)
  }

  measured_top = air_of(run, try spans_of(run).last(), choices.field()).top
  lowest = quote_of(layer_rows(run, choices.field(), choices.ceiling)[0])
  lines = rows_of(run, choices, units).map(row => line_of(row, units))
  from_rows = [steering(lines), largest_shear(lines, choices, units)].filter_map(it => it)

  // Stating this before the lines are reversed keeps the proof quick.
  prove every finding in from_rows { is_founded(finding, lines, choices, units) }
  prove every finding in from_rows { is_founded(finding, lines.reversed(), choices, units) }

  Briefing {
    notices: notices(choices, measured_top, units),
    findings: [one_wind("Lowest layer", lowest, units), strongest(lines, lowest, units)]
      + from_rows,
    basis: meaning_of_rough(lines, lowest, units) + basis(run, choices, measured_top, units),
    lines: lines.reversed(),
  }
}

spec fn states_its_row(line: Line, units: Units) -> Bool {
  opaque

  wind = line.row.wind
  line.heights == units.heights(line.row.air)
    and line.peak == line.row.peak.map(peak => {
      label = if peak.labels.has(:rough) { " (Rough)" } else { "" }
      "Peak: {units.wind(peak.wind)} at {units.heights(peak.air)}{label}"
    })
    and if wind.is_calm() {
      line.speed == "calm"
    } else {
      line.speed == units.speed(wind.speed)
        and line.toward == direction(wind.toward)
        and line.from == direction(angles.opposite(wind.toward))
    }
}

// A finding quotes one row or two, and has all of their labels.
spec fn is_founded(finding: Finding, lines: [Line], choices: Choices, units: Units) -> Bool {
  any one in lines {
    any other in lines { rests_on(finding, one, other, choices, units) }
  }
}

spec fn rests_on(finding: Finding, one: Line, other: Line, choices: Choices, units: Units) -> Bool {
  opaque

  noun = if choices.thickness is none { "layers" } else { "bands" }
  is_quoted = if finding.title == "Steering" {
    finding.detail
      == "Leftmost toward {one.toward} at {one.heights}, "
        + "rightmost toward {other.toward} at {other.heights}"
  } else if finding.title == "Largest shear" {
    finding.figure == units.speed(one.row.wind.shear_to(other.row.wind))
      and finding.detail
        == "Between the {noun} that meet at {units.length(in_meters(one.row.air.top))}"
  } else {
    quotes(finding, fastest_in(one.row), units)
  }

  is_quoted and every label in one.row.labels + other.row.labels { finding.labels.has(label) }
}

spec fn quotes(finding: Finding, quote: Quote, units: Units) -> Bool {
  finding.figure == units.wind(quote.wind)
    and finding.detail == units.heights(quote.air)
    and finding.labels == quote.labels
}

fn line_of(row: Row, units: Units) -> Line {
  claim identical(result.row, row) and states_its_row(result, units)

  (heights, wind) = (units.heights(row.air), row.wind)
  peak = row.peak.map(it => {
    with_labels("Peak: {units.wind(it.wind)} at {units.heights(it.air)}", it.labels)
  })

  if wind.is_calm() {
    return Line { row, heights, from: "–", toward: "–", speed: "calm", peak }
  }

  (from, toward) = (direction(wind.blows_from()), direction(wind.toward))
  Line { row, heights, from, toward, speed: units.speed(wind.speed), peak }
}

fn quote_of(row: Row) -> Quote {
  claim result.air == row.air and identical(result.wind, row.wind) and result.labels == row.labels

  Quote { air: row.air, wind: row.wind, labels: row.labels }
}

// That's its peak if it has one, under the row's labels and the peak's.
fn fastest_in(row: Row) -> Quote {
  spec adds_rough = row.peak?.labels.has(:rough) == true and not row.labels.has(:rough)
  claim result.labels == if adds_rough { row.labels + [:rough] } else { row.labels }

  peak = row.peak else return quote_of(row)
  Quote { air: peak.air, wind: peak.wind, labels: merged(row.labels, peak.labels) }
}

fn one_wind(title: Str, quote: Quote, units: Units) -> Finding {
  claim result.title == title and quotes(result, quote, units)

  Finding {
    title,
    figure: units.wind(quote.wind),
    detail: units.heights(quote.air),
    labels: quote.labels,
  }
}

// The fastest row or peak, unless the lowest layer is faster still.
fn strongest(lines: [Line], lowest: Quote, units: Units) -> Finding {
  claim result.title == "Strongest"
  claim every choices: Choices {
    is_founded(result, lines, choices, units)
      or (quotes(result, lowest, units)
        and every line in lines { lowest.wind.speed > fastest_in(line.row).wind.speed })
  }

  rivals = lines.map(line => fastest_in(line.row))
  unbeaten = rivals.filter(rival => not is_faster(lowest.wind, rival.wind, units))
  one_wind("Strongest", unbeaten.max_by(rival => rival.wind.speed) else lowest, units)
}

// Two winds that tie may still be rounded to different figures, and pilots go by those.
fn is_faster(one: Wind, other: Wind, units: Units) -> Bool {
  one.speed > other.speed
    and (one.speed > other.speed + tie_margin or units.speed(one.speed) != units.speed(other.speed))
}

fn steering(lines: [Line]) -> Finding? {
  claim if result is some(finding) {
    every choices: Choices {
      every units: Units { is_founded(finding, lines, choices, units) }
    }
  }

  moving = lines.filter(line => not line.row.wind.is_calm())
  if moving.size < 2 { return none }
  arc = try narrowest_arc(moving.map(line => line.row.wind.toward))
  left = try moving.first_where(line => line.row.wind.toward == arc.left)
  right = try moving.last_where(line => line.row.wind.toward == arc.right())
  spread = (angles.whole_degrees(arc.right()) - angles.whole_degrees(arc.left)).floor_mod(360)
  Finding {
    title: "Steering",
    figure: "{spread}° of spread",
    detail: "Leftmost toward {left.toward} at {left.heights}, "
      + "rightmost toward {right.toward} at {right.heights}",
    labels: merged(left.row.labels, right.row.labels),
  }
}

fn largest_shear(lines: [Line], choices: Choices, units: Units) -> Finding? {
  claim if result is some(finding) { is_founded(finding, lines, choices, units) }

  changes = List.filled_by(
    max(lines.size - 1, 0),
    i => (i, lines[i].row.wind.shear_to(lines[i + 1].row.wind)),
  )
  (below, change) = try changes.max_by(((_, size)) => size)
  noun = if choices.thickness is none { "layers" } else { "bands" }
  Finding {
    title: "Largest shear",
    figure: units.speed(change),
    detail: "Between the {noun} that meet at {units.length(in_meters(lines[below].row.air.top))}",
    labels: merged(lines[below].row.labels, lines[below + 1].row.labels),
  }
}

fn notices(choices: Choices, measured_top: Height, units: Units) -> List<Text> {
  var said = List<Text>()
  if choices.field_elevation is some(field) {
    said.push(
      "Heights are above sea level. The field elevation is {units.length(in_meters(field))}."
    )
  }

  if choices.ceiling is some(ceiling) and ceiling < measured_top {
    said.push(
      "Air above the ceiling of {units.length(in_meters(ceiling))} is left out. "
        + "Winds were measured to {units.length(in_meters(measured_top))}."
    )
  }

  said
}

// The lowest layer or a peak may be rough even if the band that it's in isn't.
fn meaning_of_rough(lines: [Line], lowest: Quote, units: Units) -> Text {
  is_used = lowest.labels.has(:rough) or lines.any(line => fastest_in(line.row).labels.has(:rough))
  if not is_used { return "" }
  "“{Label.rough.text()}” means that the balloon was so far and low that misreading it by 0.1° "
    + "could put the wind out by about {units.speed(rough_error)} or more. "
}

fn basis(run: Run, choices: Choices, measured_top: Height, units: Units) -> Text {
  turn = run.north.correction
  corrected = if turn == 0 { "" } else { ", corrected by {signed_degrees(turn)}" }
  zero = if choices.field_elevation is none { "the launch point" } else { "sea level" }
  "Directions are from {north_name(run.north.reference)}{corrected}. "
    + "Heights are above {zero}, and assume a climb of {units.climb(run)}. "
    + "Rising or sinking air would put them, and the winds, out. "
    + "Nothing was measured above {units.length(in_meters(measured_top))}."
}

// For a message to the pilots.
pub fn Briefing.as_text(self, heading: Str) -> Text {
  findings = @findings.map(it => with_labels("{it.title}: {it.figure}. {it.detail}", it.labels))
  rows = @lines.map(line => {
    wind = if line.row.wind.is_calm() { "" } else { " from {line.from}, toward {line.toward}" }
    text = with_labels("{line.heights}: {line.speed}{wind}", line.row.labels)
    if line.peak is some(peak) { "{text}. {peak}" } else { text }
  })

  top = ([Text(heading)] + @notices).join("\n")
  "{top}\n\n{findings.join("\n")}\n\n{rows.join("\n")}\n\n{@basis}"
}
