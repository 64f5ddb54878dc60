// How times, angles and measures are written.
import json { Json }
import ./angles { Bearing, whole_degrees }
import ./heights { Air, in_meters }
import ./run { Reference, Run, Sighting }
import ./winds { Wind }

// A unit of speed has the meters that it covers in an hour.
pub table Measure   | symbol: Str | meters: F64 {
  foot              | "ft"        | 0.3048
  meter             | "m"         | 1.0
  nautical_mile     | "NM"        | 1852.0
  kilometer         | "km"        | 1000.0
  knot              | "kt"        | 1852.0
  kilometer_an_hour | "km/h"      | 1000.0
  meter_a_second    | "m/s"       | 3600.0
}

pub table Units | height: Measure | range: Measure | pace: Measure {
  aviation      | :foot           | :nautical_mile | :knot
  metric        | :meter          | :kilometer     | :kilometer_an_hour
  scientific    | :meter          | :kilometer     | :meter_a_second
}

pub Units is Json

pub fn Units.label(self) -> Text { "{@height.symbol} · {@pace.symbol}" }

pub fn Units.length_figure(self, meters: F64) -> Text {
  (meters / @height.meters).round().to_int_clamped().with_commas()
}

pub fn Units.length(self, meters: F64) -> Text { "{@length_figure(meters)} {@height.symbol}" }

// The range of heights between two that are in meters.
pub fn Units.between(self, bottom: F64, top: F64) -> Text {
  "{@length_figure(bottom)}–{@length(top)}"
}

pub fn Units.heights(self, air: Air) -> Text { @between(in_meters(air.bottom), in_meters(air.top)) }

// A whole meter a second is too coarse for a dawn breeze, so that unit gets a decimal.
pub fn Units.speed(self, meters_a_second: F64) -> Text {
  figure = meters_a_second * 3600.0 / @pace.meters
  "{figure.to_fixed(if @pace is :meter_a_second { 1 } else { 0 })} {@pace.symbol}"
}

pub fn clock(seconds: Int) -> Text { "{seconds / 60}:{(seconds % 60).zero_pad(2)}" }

pub fn clock_range(first: Int, last: Int) -> Text {
  if first == last { clock(first) } else { "{clock(first)}–{clock(last)}" }
}

pub fn degrees(tenths: Int) -> Text { "{tenths / 10}.{tenths % 10}" }

pub fn signed_degrees(whole: Int) -> Text {
  if whole > 0 { "+{whole}°" } else if whole < 0 { "−{-whole}°" } else { "0°" }
}

// It also gives the rate at the release, while that differs.
pub fn Units.climb(self, run: Run) -> Text {
  earlier = run.corrected_from.map(rate => ", corrected from {@length_figure(F64(rate))}")
  "{@length(F64(run.plan.climb_rate))} a minute{earlier else ""}"
}

pub fn reading(sighting: Sighting) -> Text {
  "{degrees(sighting.bearing)}°, {degrees(sighting.elevation)}°"
}

pub table north_name(reference: Reference) -> Str {
  :magnetic   => "magnetic north"
  :geographic => "true north"
}

// Pilots write a direction with three digits, and north as 360.
pub fn direction(bearing: Bearing) -> Text {
  whole = whole_degrees(bearing)
  "{(if whole == 0 { 360 } else { whole }).zero_pad(3)}°"
}

pub fn Units.wind(self, wind: Wind) -> Text {
  // A wind is named for where it comes from.
  claim wind.is_calm()
    or result == "{direction(angles.opposite(wind.toward))} at {@speed(wind.speed)}"

  if wind.is_calm() { "calm" } else { "{direction(wind.blows_from())} at {@speed(wind.speed)}" }
}

expect Units.aviation.between(60.0, 600.0) == "197–1,969 ft"
expect Units.all.map(units => units.speed(10.0)) == ["19 kt", "36 km/h", "10.0 m/s"]
expect clock(5) == "0:05" and clock(630) == "10:30"
expect direction(3) == "360°" and direction(3597) == "360°" and direction(454) == "045°"
