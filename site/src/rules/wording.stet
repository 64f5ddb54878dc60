// How times, angles and measures are written.
import json { Json }
import ./angles { Bearing, whole_degrees }
import ./doubts { Doubt, doubts_of, is_next_to_doubt, is_rough }
import ./heights { Air, in_meters }
import ./run { North, Plan, Reference, Run, Sighting }
import ./spans { Span, spans_of }
import ./winds { Wind, layers_of }

// A unit of speed has the meters that it covers in an hour.
pub table Measure   | symbol: Str | meters: F64 {
  foot              | "ft"        | 0.3048
  meter             | "m"         | 1.0
  nautical_mile     | "NM"        | 1852.0
  kilometer         | "km"        | 1000.0
  knot              | "kt"        | 1852.0
  kilometer_an_hour | "km/h"      | 1000.0
  meter_a_second    | "m/s"       | 3600.0
}

pub table Units | height: Measure | range: Measure | pace: Measure {
  aviation      | :foot           | :nautical_mile | :knot
  metric        | :meter          | :kilometer     | :kilometer_an_hour
  scientific    | :meter          | :kilometer     | :meter_a_second
}

pub Units is Json

pub fn Units.label(self) -> Text { "{@height.symbol} · {@pace.symbol}" }

pub fn Units.length_figure(self, meters: F64) -> Text {
  (meters / @height.meters).round().to_int_clamped().with_commas()
}

pub fn Units.length(self, meters: F64) -> Text { "{@length_figure(meters)} {@height.symbol}" }

pub fn Units.band(self, bottom: F64, top: F64) -> Text { "{@length_figure(bottom)}–{@length(top)}" }

pub fn Units.heights(self, air: Air) -> Text { @band(in_meters(air.bottom), in_meters(air.top)) }

// A whole meter a second is too coarse for a dawn breeze, so that unit gets a decimal.
pub fn Units.speed(self, meters_a_second: F64) -> Text {
  figure = meters_a_second * 3600.0 / @pace.meters
  "{figure.to_fixed(if @pace is :meter_a_second { 1 } else { 0 })} {@pace.symbol}"
}

pub fn clock(seconds: Int) -> Text { "{seconds / 60}:{(seconds % 60).zero_pad(2)}" }

pub fn degrees(tenths: Int) -> Text { "{tenths / 10}.{tenths % 10}" }

pub fn signed_degrees(whole: Int) -> Text {
  if whole > 0 { "+{whole}°" } else if whole < 0 { "−{-whole}°" } else { "0°" }
}

// It also gives the rate at the release, while that differs.
pub fn Units.climb(self, run: Run) -> Text {
  earlier = run.corrected_from.map(rate => ", corrected from {@length_figure(F64(rate))}")
  "{@length(F64(run.plan.climb_rate))} a minute{earlier else ""}"
}

pub fn reading(sighting: Sighting) -> Text {
  "{degrees(sighting.bearing)}°, {degrees(sighting.elevation)}°"
}

pub table north_name(reference: Reference) -> Str {
  :magnetic   => "magnetic north"
  :geographic => "true north"
}

// Pilots write a direction with three digits, and north as 360.
pub fn direction(bearing: Bearing) -> Text {
  whole = whole_degrees(bearing)
  "{(if whole == 0 { 360 } else { whole }).zero_pad(3)}°"
}

pub fn Units.wind(self, wind: Wind) -> Text {
  // A wind is named for where it comes from.
  claim wind.is_calm()
    or result == "{direction(angles.opposite(wind.toward))} at {@speed(wind.speed)}"

  if wind.is_calm() { "calm" } else { "{direction(wind.blows_from())} at {@speed(wind.speed)}" }
}

// The label of a wind that's averaged across a gap.
pub fn gap_note(plan: Plan, span: Span) -> Text? {
  claim (result is not none) == (span.to - span.from > 1)
  claim if result is some(note) { note.starts_with("Averaged: ") }

  if not span.is_averaged() { return none }
  "Averaged: {missed_times(plan, span)} missed"
}

// The moments that a span passes over.
pub fn missed_times(plan: Plan, span: Span) -> Text {
  (first, last) = (clock(plan.seconds_at(span.from + 1)), clock(plan.seconds_at(span.to - 1)))
  if span.missed_count() == 1 { first } else { "{first}–{last}" }
}

pub const neighbor_label = "Next to a doubt"
pub const rough_label = "Rough"

pub fn doubt_label(is_checked: Bool) -> Str {
  if is_checked { "Unusual, but checked" } else { "In doubt" }
}

pub fn doubt_note(doubts: [Doubt], number: Int) -> Text? {
  spec own = doubts.filter(it => it.number() == number)
  claim (result is none) == own.is_empty()
  claim if result is some(note) {
    any it in own {
      note == if it.is_checked() { "Unusual, but checked" } else { "In doubt" }
    }
  }

  doubt = try doubts.first_where(it => it.number() == number)
  doubt_label(doubt.is_checked())
}

// Whatever has to be said beside a layer's wind, wherever that's shown.
pub fn layer_notes(run: Run, doubts: [Doubt], span: Span) -> List<Text> {
  claim has_labels(run, doubts, span, result)
  claim every note in result {
    gap_note(run.plan, span) == note
      or doubt_note(doubts, span.to) == note
      or (note == "Next to a doubt" and is_next_to_doubt(doubts, span))
      or (note == "Rough" and is_rough(run, span))
  }

  var notes = [gap_note(run.plan, span), doubt_note(doubts, span.to)].filter_map(note => note)
  if is_next_to_doubt(doubts, span) { notes.push(neighbor_label) }
  if is_rough(run, span) { notes.push(rough_label) }
  notes
}

pub spec fn has_labels(run: Run, doubts: [Doubt], span: Span, notes: [Text]) -> Bool {
  (if gap_note(run.plan, span) is some(note) { notes.has(note) })
    and (if doubt_note(doubts, span.to) is some(note) { notes.has(note) })
    and (if is_next_to_doubt(doubts, span) { notes.has("Next to a doubt") })
    and (if is_rough(run, span) { notes.has("Rough") })
}

// So a gale, or a wind from across a gap, never passes for an ordinary reading.
pub proof fn the_labels_warn_pilots(run: Run, at: Int, notes: [Text]) {
  require layers_of(run) returns _, doubts_of(run) returns _, 0 <= at < layers_of(run).size

  spec layer = layers_of(run)[at]

  require gap_note(run.plan, layer.span) returns _
  require has_labels(run, doubts_of(run), layer.span, notes)

  claim if layer.speed > 25.0 { notes.has("In doubt") or notes.has("Unusual, but checked") }
  claim every number in (layer.span.from + 1)..=layer.span.to {
    if run.sighting(number) is none {
      any note in notes { note.starts_with("Averaged: ") }
    }
  }
}

// The slip behind a doubt may be in either of its layer's sightings. So until she answers, no wind
// that's worked out from one of those passes for an ordinary reading.
pub proof fn a_doubt_labels_each_wind_that_shares_a_sighting(run: Run, span: Span, notes: [Text]) {
  require doubts_of(run) returns _
  require has_labels(run, doubts_of(run), span, notes)
  require spans_of(run).has(span)

  claim every doubt in doubts_of(run) {
    if not doubt.is_checked() and share_a_sighting(span, doubt.layer.span) {
      notes.has("In doubt") or notes.has("Next to a doubt")
    }
  }
}

pub spec fn share_a_sighting(one: Span, other: Span) -> Bool {
  any end in [one.from, one.to] { end == other.from or end == other.to }
}

pub proof fn correcting_north_changes_no_label(run: Run, north: North, span: Span) {
  spec corrected = run.with_north(north)

  require layers_of(run) returns _ and layers_of(corrected) returns _
  require doubts_of(run) returns _ and doubts_of(corrected) returns _
  require spans_of(run).has(span)

  claim layer_notes(corrected, doubts_of(corrected), span) == layer_notes(run, doubts_of(run), span)

  doubts.correcting_north_keeps_each_doubt(run, north)
  prove identical(corrected.with_north(run.north), run)
  doubts.correcting_north_keeps_each_doubt(corrected, run.north)
  (before, after) = (doubts_of(run), doubts_of(corrected))
  prove doubt_note(after, span.to) == doubt_note(before, span.to)
  prove is_next_to_doubt(after, span) == is_next_to_doubt(before, span)
  prove is_rough(corrected, span) == is_rough(run, span)
}

pub fn with_notes(line: Str, notes: [Text]) -> Text {
  if notes.is_empty() { line } else { "{line} ({notes.join("; ")})" }
}

expect Units.aviation.band(60.0, 600.0) == "197–1,969 ft"
expect Units.all.map(units => units.speed(10.0)) == ["19 kt", "36 km/h", "10.0 m/s"]
expect clock(5) == "0:05" and clock(630) == "10:30"
expect direction(3) == "360°" and direction(3597) == "360°" and direction(454) == "045°"
