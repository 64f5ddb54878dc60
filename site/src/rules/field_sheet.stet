// The run as it would be on a paper form, so that someone can check the arithmetic.
import csv
import fields { Fields }
import ./doubts { Doubt, doubts_of }
import ./labels { layer_labels, listed }
import ./logbook { Flight, practice_warning }
import ./run { Run }
import ./winds { Layer, layers_of, scheduled_height }
import ./wording { Units, clock, degrees, north_name, signed_degrees }

pub data Line {
  time: Text,
  height: Text,
  bearing: Text = "",
  elevation: Text = "",
  distance: Text = "",
  wind: Text = "",
  note: Text,
}

pub Line is Fields

// There's a line for every scheduled moment, including those that were missed.
pub fn lines_of(run: Run, units: Units) -> List<Line> {
  claim result.size == run.sightings.size
  claim every i, line in result {
    is_line_for(line, run, i + 1, layers_of(run), doubts_of(run), units)
  }

  (layers, doubts) = (layers_of(run), doubts_of(run))
  List.filled_by(run.sightings.size, i => line_of(run, i + 1, layers, doubts, units))
}

spec fn is_line_for(
  line: Line,
  run: Run,
  number: Int,
  layers: [Layer],
  doubts: [Doubt],
  units: Units,
) -> Bool {
  opaque

  if line.time != clock(run.plan.seconds_at(number)) { return false }
  if line.height != units.length(scheduled_height(run.plan, number)) { return false }
  sighting = run.sighting(number)
    else return line == Line { time: line.time, height: line.height, note: "Missed" }
  line.bearing == "{degrees(sighting.bearing)}°"
    and line.elevation == "{degrees(sighting.elevation)}°"
    and any layer in layers {
      layer.span.to == number
        and line.wind == units.wind(layer.wind())
        and line.note == layer_labels(run, doubts, layer.span).map(it => it.text()).join("; ")
    }
}

fn line_of(run: Run, number: Int, layers: [Layer], doubts: [Doubt], units: Units) -> Line {
  claim is_line_for(result, run, number, layers, doubts, units)

  (time, height) = (clock(run.plan.seconds_at(number)), units.length(run.plan.height_at(number)))
  sighting = run.sighting(number) else return Line { time, height, note: "Missed" }
  layer = layer_below(number, layers)
  Line {
    time,
    height,
    bearing: "{degrees(sighting.bearing)}°",
    elevation: "{degrees(sighting.elevation)}°",
    distance: units.length(layer.distance),
    wind: units.wind(layer.wind()),
    note: listed(layer_labels(run, doubts, layer.span)),
  }
}

pub fn footnote(run: Run) -> Text {
  climb = if run.corrected_from is none {
    ""
  } else {
    " Heights assume a climb of {Units.metric.climb(run)}."
  }

  "Bearings are as they were read, on a circle that had north at "
    + "{degrees(run.plan.circle_at_north)}°. Winds are counted from "
    + "{north_name(run.north.reference)}, corrected by {signed_degrees(run.north.correction)}."
    + climb
}

const csv_headings: List<Text> = [
  "Seconds", "Height (m)", "Bearing", "Elevation", "Distance (m)", "Wind from", "Speed (m/s)",
  "Note",
]

// The cells are bare numbers, for a spreadsheet to work on. Excel needs the byte-order mark to read
// the notes.
pub fn as_csv(flight: Flight) -> Text {
  run = flight.run
  layers = layers_of(run)
  var sheet = csv.Writer.for_people(',')
  sheet.write_row(csv_headings)
  for i, line in lines_of(run, :scientific) {
    sheet.write_row(figures_at(run, i + 1, layers) + [line.note])
  }

  sheet.write_row(["", "", "", "", "", "", "", footnote(run)])
  if flight.is_practice() {
    sheet.write_row(["", "", "", "", "", "", "", practice_warning])
  }

  "\u{feff}{sheet.take_text()}"
}

fn figures_at(run: Run, number: Int, layers: [Layer]) -> List<Text> {
  (seconds, height) = ("{run.plan.seconds_at(number)}", run.plan.height_at(number).to_fixed(0))
  sighting = run.sighting(number) else return [seconds, height, "", "", "", "", ""]
  layer = layer_below(number, layers)
  [
    seconds,
    height,
    degrees(sighting.bearing),
    degrees(sighting.elevation),
    layer.distance.to_fixed(0),
    if layer.wind().is_calm() { "" } else { degrees(layer.wind().blows_from()) },
    layer.speed.to_fixed(2),
  ]
}

fn layer_below(number: Int, layers: [Layer]) -> Layer {
  layers.first_where(layer => layer.span.to == number) else panic("each sighting tops a layer")
}
