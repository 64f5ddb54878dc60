// Compares the briefing's rows with what she'd work out on paper, from the ground track. This
// shares no code with the rows, and counts its heights in its own way: a meter is 600,000.
import ./angles { Bearing }
import ./briefing { Finding, briefing_of }
import ./choices { Choices, Thickness }
import ./doubts { doubts_of }
import ./heights { Air, one_foot, one_meter }
import ./labels { layer_labels }
import ./rows { Row, rows_of }
import ./run { ClimbRate, North, Plan, Run, Sighting }
import ./sample_runs { chosen, release, run_with, seen, usual_plan }
import ./vector { Vector }
import ./winds { Layer, Wind, layers_of, position_on_circle }
import ./wording { Units }

type Nudge = Int where -20 <= it <= 20
type Low = Int where 40 <= it <= 500
type Look = steady(Nudge, Nudge) | same | missed | slip(Bearing) | kept_slip(Bearing)

// The heights are in fifties, give or take one, so that they often fall on an edge or beside one.
type Fifties = Int where 0 <= it <= 60
type Off = Int where -1 <= it <= 1
data Entry { fifties: Fifties, off: Off, is_feet: Bool }

data Morning {
  looks: [Look; 14],
  elevation: Low,
  plan: Plan?,
  north: North,
  corrected_climb: ClimbRate?,
  thickness: Thickness?,
  field: Entry?,
  ceiling: Entry?,
  units: Units,
}

fn Morning.run(self) -> Run {
  var bearing: Bearing = 900, elevation: Int = @elevation, sightings = List<Sighting?>()
  for look in @looks {
    if look is :steady(turn, rise) {
      bearing = angles.turned(bearing, turn * 3)
      elevation = (elevation + rise).clamp(10, 900)
    }

    sightings.push(match look {
      :missed => none
      :slip(wrong) | :kept_slip(wrong) => seen(wrong, elevation)
      else => seen(bearing, elevation)
    })
  }

  var flown = run_with(sightings, plan: @plan else usual_plan)
  for doubt in doubts_of(flown).filter(it => @looks[it.number() - 1] is :kept_slip(..)) {
    _ = flown.record(doubt.number(), doubt.kept(), release + 24h)
  }

  flown.with_north(@north).with_climb(@corrected_climb else flown.plan.climb_rate)
}

fn Entry.height(self) -> Int {
  (@fifties * 50 + @off) * (if @is_feet { one_foot } else { one_meter })
}

fn Morning.choices(self) -> Choices {
  Choices()
    .with_setting(:rows(@thickness))
    .with_setting(:field_elevation(@field?.height()))
    .with_setting(:ceiling(@ceiling?.height()))
}

const meter = 600_000
const foot = 182_880

fn on_paper(height: Int) -> Int { height * (meter / 7500) }

fn above_field(air: Air, choices: Choices) -> (Int, Int) {
  (on_paper(air.bottom - choices.field()), on_paper(air.top - choices.field()))
}

fn level(run: Run, number: Int) -> Int {
  number * run.plan.interval * run.plan.climb_rate * (meter / 60)
}

fn seconds_to_climb(run: Run, height: Int) -> F64 {
  F64(height) / F64(meter) / F64(run.plan.climb_rate) * 60.0
}

fn top_of(run: Run, choices: Choices) -> Int {
  measured = level(run, layers_of(run).last()?.span.to else 0)
  min(measured, choices.ceiling.map(it => on_paper(it - choices.field())) else measured)
}

fn edges_of(run: Run, choices: Choices, units: Units) -> List<Int> {
  (field, top) = (on_paper(choices.field()), top_of(run, choices))
  inner = if choices.thickness is some(chosen) {
    thickness = (if units is :aviation {
      [200 * foot, 500 * foot, 1000 * foot]
    } else {
      [50 * meter, 100 * meter, 300 * meter]
    })[Int(chosen)]

    multiples = List.filled_by(400, i => i * thickness - field)
    multiples.filter(edge => edge >= thickness / 2 and top - edge >= thickness / 2)
  } else {
    layers_of(run).map(layer => level(run, layer.span.to)).filter(edge => edge < top)
  }

  [0] + inner + [top]
}

// The sightings on either side of a height, and how far it is from the first to the second.
fn between(run: Run, height: Int) -> (Int, Int, F64) {
  span = layers_of(run).first_where(layer => level(run, layer.span.to) >= height)?.span
    else panic("no row is above the last sighting")
  (low, high) = (level(run, span.from), level(run, span.to))
  (span.from, span.to, F64(height - low) / F64(high - low))
}

fn place_at(run: Run, height: Int) -> Vector {
  (from, to, share) = between(run, height)
  (start, end) = (position_on_circle(run, from), position_on_circle(run, to))
  place = start.plus(end.minus(start).times(share))
  turn = angles.to_radians(run.north.correction * 10 - run.plan.circle_at_north)
  Vector {
    east: place.east * turn.cos() + place.north * turn.sin(),
    north: place.north * turn.cos() - place.east * turn.sin(),
  }
}

fn misreading_of(run: Run, number: Int) -> F64 {
  sighting = run.sighting(number) else return 0.0
  sine = angles.to_radians(sighting.elevation).sin()
  F64(level(run, number)) / F64(meter) * (0.1).to_radians() / sine / sine
}

fn misreading_at(run: Run, height: Int) -> F64 {
  (from, to, share) = between(run, height)
  misreading_of(run, from) + (misreading_of(run, to) - misreading_of(run, from)) * share
}

fn labels_of(run: Run, layer: Layer) -> List<Text> {
  layer_labels(run, doubts_of(run), layer.span).map(label => label.text())
}

// How much faster than it's reported a layer may be.
fn leeway_of(run: Run, layer: Layer) -> F64 {
  if not labels_of(run, layer).has("Rough") { return 2.0 }
  (from, to) = (layer.span.from, layer.span.to)
  seconds = F64((to - from) * run.plan.interval)
  max(2.0, (misreading_of(run, from) + misreading_of(run, to)) / seconds)
}

fn velocity(wind: Wind) -> Vector { Vector.toward(wind.toward, wind.speed) }

// A direction is kept to the nearest 0.1°, which moves a drift by under 0.09% of its length.
fn rounding_of(length: F64) -> F64 { length * 0.0009 + 1e-6 }

test "the rows have the edges and the winds that she'd work out" (morning: Morning) {
  (run, choices) = (morning.run(), morning.choices())
  rows = rows_of(run, choices, morning.units)
  if layers_of(run).is_empty() {
    expect rows.is_empty()
    return
  }

  edges = edges_of(run, choices, morning.units)
  expect rows.size == edges.size - 1
  for i, row in rows {
    (bottom, top) = (edges[i], edges[i + 1])
    expect above_field(row.air, choices) == (bottom, top)
    drift = place_at(run, top).minus(place_at(run, bottom))
    wind = drift.times(1.0 / seconds_to_climb(run, top - bottom))
    expect row.wind.speed.is_near(wind.length(), 1e-6)
    expect velocity(row.wind).minus(wind).length() <= rounding_of(wind.length())
  }
}

test "a balloon that climbs through the rows goes just where this one did" (morning: Morning) {
  (run, choices) = (morning.run(), morning.choices())
  var place = Vector {}, flown = 0.0
  for row in rows_of(run, choices, morning.units) {
    (bottom, top) = above_field(row.air, choices)
    drift = velocity(row.wind).times(seconds_to_climb(run, top - bottom))
    place = place.plus(drift)
    flown += drift.length()
    expect place.minus(place_at(run, top)).length() <= rounding_of(flown)
  }
}

test "each row has the labels that she'd give it, once each" (morning: Morning) {
  (run, choices) = (morning.run(), morning.choices())
  for row in rows_of(run, choices, morning.units) {
    (bottom, top) = above_field(row.air, choices)
    var labels = Set<Text>()
    for layer in layers_of(run) {
      if level(run, layer.span.to) <= bottom or level(run, layer.span.from) >= top { continue }
      for label in labels_of(run, layer) { _ = labels.add(label) }
    }

    if labels.has("In doubt") { _ = labels.swap_remove("Next to a doubt") }
    meters = misreading_at(run, bottom) + misreading_at(run, top)
    if choices.thickness is not none and meters / seconds_to_climb(run, top - bottom) <= 1.5 {
      _ = labels.swap_remove("Rough")
    }

    expect row.labels.size == labels.size and row.labels.all(it => labels.has(it.text()))
  }
}

test "each row has the peak that she'd give it" (morning: Morning) {
  (run, choices) = (morning.run(), morning.choices())
  for row in rows_of(run, choices, morning.units) {
    (bottom, top) = above_field(row.air, choices)
    var jets = List<(Wind, (Int, Int))>()
    for layer in layers_of(run) {
      (low, high) =
        (level(run, layer.span.from), min(level(run, layer.span.to), top_of(run, choices)))
      if low >= high or not (bottom < (low + high) / 2 <= top) { continue }
      if layer.speed > row.wind.speed + leeway_of(run, layer) {
        jets.push((layer.wind(), (low, high)))
      }
    }

    expect (row.peak is none) == jets.is_empty()
    peak = row.peak else continue
    expect jets.has((peak.wind, above_field(peak.air, choices)))
    expect jets.all(jet => jet.0.speed <= peak.wind.speed)
  }
}

// The speed that pilots read, which is 0 if it says "calm".
fn speed_in(finding: Finding) -> F64 {
  finding.figure.split(' ').list().get(2)?.to_float() else 0.0
}

test "“Strongest” is never slower than “Lowest layer”, and is that layer if it's the fastest" (
  morning: Morning,
) {
  (run, choices) = (morning.run(), morning.choices())
  briefing = briefing_of(run, choices, morning.units) else return
  (lowest, strongest) = (briefing.findings[0], briefing.findings[1])
  expect speed_in(strongest) >= speed_in(lowest)

  winds = briefing.lines.map(line => line.row.peak?.wind else line.row.wind)
  if winds.all(wind => layers_of(run)[0].speed > wind.speed + 1e-6) {
    expect strongest == Finding { ..lowest, title: "Strongest" }
  }
}

// At 45° the wind is the climb, so many rates put it just halfway between two figures.
test "nor is it slower in a steady wind, whichever way each figure is rounded" {
  for climb_rate in 30..=400 {
    run = run_with(List.filled(7, seen(1234, 450)), plan: Plan { interval: 30, climb_rate })
    for units in Units.all {
      findings = briefing_of(run, chosen(rows: :thick), units)?.findings else []
      expect speed_in(findings[1]) >= speed_in(findings[0])
    }
  }
}

test "no layer below the ceiling beats “Strongest” by more than its leeway" (morning: Morning) {
  (run, choices) = (morning.run(), morning.choices())
  briefing = briefing_of(run, choices, :scientific) else return
  said = briefing.findings[1].figure.split(' ').list().get(2)?.to_float() else 0.26
  for layer in layers_of(run) {
    if level(run, layer.span.from) < top_of(run, choices) {
      expect layer.speed <= said + leeway_of(run, layer) + 0.05  // It's rounded to 0.1 m/s.
    }
  }
}

test "a peak says “Rough” just if its layer does, and the word is explained just if it's used" (
  morning: Morning,
) {
  (run, choices, units) = (morning.run(), morning.choices(), morning.units)
  briefing = briefing_of(run, choices, units) else return
  strongest = briefing.findings[1]
  for line in briefing.lines {
    peak = line.row.peak else continue
    bottom = above_field(peak.air, choices).0
    is_rough = layers_of(run).any(layer => {
      level(run, layer.span.from) == bottom and labels_of(run, layer).has("Rough")
    })

    heights = units.heights(peak.air)
    expect (line.peak else "").ends_with(if is_rough { "{heights} (Rough)" } else { heights })
    if is_rough and strongest.detail == heights {
      expect strongest.labels.count(it => it.text() == "Rough") == 1
    }
  }

  winds = briefing.as_text("Winds").replace(briefing.basis, "")
  expect briefing.basis.contains("“Rough” means") == winds.contains("Rough")
}

fn turned_row(row: Row, tenths: Int) -> Row {
  var after = row
  after.wind.toward = angles.turned(after.wind.toward, tenths)
  if edit after.peak is some(peak) { peak.wind.toward = angles.turned(peak.wind.toward, tenths) }
  after
}

test "correcting north only turns the rows" (morning: Morning, north: North) {
  (run, choices) = (morning.run(), morning.choices())
  tenths = (north.correction - run.north.correction) * 10
  expect rows_of(run.with_north(north), choices, morning.units)
    == rows_of(run, choices, morning.units).map(row => turned_row(row, tenths))
}
