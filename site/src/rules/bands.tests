import ./choices { Choices }
import ./doubts { doubts_of }
import ./heights { one_meter }
import ./labels { listed, with_labels }
import ./rows { rows_of }
import ./run { North, Run }
import ./sample_runs {
  chosen, far_and_low, first_slip, release, run_with, seen, veering_wind, with_jet,
}
import ./wording { Units }

fn described(run: Run, choices: Choices, units: Units = :aviation) -> List<Text> {
  rows_of(run, choices, units).map(band => {
    peak = band.peak.map(it => ", peak {units.wind(it.wind)} at {units.heights(it.air)}") else ""
    with_labels("{units.heights(band.air)} {units.wind(band.wind)}{peak}", band.labels)
  })
}

test "a band has the balloon's drift through it, and turns with north" {
  expect described(veering_wind(), chosen(rows: :medium)) == [
    "0–500 ft 279° at 4 kt",
    "500–1,000 ft 302° at 7 kt",
    "1,000–1,500 ft 317° at 10 kt",
    "1,500–1,969 ft 325° at 13 kt",
  ]

  expect described(veering_wind().with_north(North { correction: 10 }), chosen(rows: :medium)) == [
    "0–500 ft 289° at 4 kt",
    "500–1,000 ft 312° at 7 kt",
    "1,000–1,500 ft 327° at 10 kt",
    "1,500–1,969 ft 335° at 13 kt",
  ]
}

test "an edge stays if it's just half a thickness above the field, and goes if it's any nearer" {
  expect described(veering_wind(), chosen(rows: :medium, field: 1250)) == [
    "1,250–1,500 ft 272° at 4 kt",
    "1,500–2,000 ft 291° at 6 kt",
    "2,000–2,500 ft 311° at 9 kt",
    "2,500–3,219 ft 323° at 12 kt",
  ]

  higher = described(veering_wind(), chosen(rows: :medium, field: 1251))
  expect higher.size == 3 and higher[0] == "1,251–2,000 ft 286° at 5 kt"
}

test "the top band ends at the ceiling" {
  bands = described(veering_wind(), chosen(rows: :medium, field: 1250, ceiling: 2600))
  expect bands.size == 3 and bands[2] == "2,000–2,600 ft 312° at 9 kt"
}

test "there are no bands if nothing was seen" {
  expect described(run_with([none]), chosen(rows: each(none, some(:thin)), ceiling: 900)) == []
}

test "a gap labels the bands that overlap it, and not one that only touches it" {
  var run = veering_wind()
  expect run.record(6, none, release + 1h)
  expect rows_of(run, chosen(rows: :medium), :aviation).map(band => listed(band.labels))
    == ["", "Averaged: 3:00 missed", "Averaged: 3:00 missed", ""]

  metric = described(run, chosen(rows: :medium), :scientific)
  expect metric.size == 6 and metric.count(line => line.contains("Averaged")) == 2
  expect metric[2..5] == [
    "200–300 m 305° at 4.1 m/s",
    "300–400 m 316° at 4.9 m/s (Averaged: 3:00 missed)",
    "400–500 m 321° at 5.9 m/s (Averaged: 3:00 missed)",
  ]
}

test "a band names each of its gaps" {
  run = run_with([none, seen(900, 450), none, none, seen(900, 450)])
  expect described(run, chosen(rows: :thick))
    == ["0–984 ft 270° at 4 kt (Averaged: 0:30 missed; Averaged: 1:30–2:00 missed)"]
}

test "a band that's in doubt isn't also next to one, and keeping the sighting leaves one label" {
  var run = first_slip()
  expect described(run, chosen(rows: :medium)) == [
    "0–500 ft 303° at 4 kt, peak 276° at 9 kt at 197–394 ft (In doubt)",
    "500–1,000 ft 303° at 4 kt (Next to a doubt)",
    "1,000–1,575 ft 303° at 4 kt",
  ]

  expect run.record(2, doubts_of(run)[0].kept(), release + 1h)
  expect rows_of(run, chosen(rows: :medium), :aviation).map(band => listed(band.labels))
    == ["Unusual, but checked", "", ""]
}

test "a band over a rough layer is rough only if it's rough over its own time" {
  expect described(far_and_low(), chosen(rows: :medium))[3]
    == "1,500–1,969 ft 270° at 22 kt, peak 270° at 26 kt at 1,772–1,969 ft"

  thin = described(far_and_low(), chosen(rows: :thin))
  expect thin[8..] == ["1,600–1,800 ft 270° at 19 kt", "1,800–1,969 ft 270° at 26 kt (Rough)"]
  expect thin.count(line => line.contains("Rough")) == 1
}

test "a thin band isn't rough if none of its layers is" {
  // At 50 m, the band from 450 m takes 25 s, and its edges move by 38 m between them.
  expect described(far_and_low(), chosen(rows: :thin), :metric)[9] == "450–500 m 270° at 34 km/h"
}

test "a jet is its band's peak" {
  expect described(with_jet(), chosen(rows: :thick))
    == ["0–1,000 ft 270° at 8 kt, peak 270° at 15 kt at 591–787 ft", "1,000–1,969 ft 270° at 4 kt"]
}

test "a layer whose middle is on an edge is the peak of the band below" {
  // The jet is at 180–240 m above the field, so from a field at 90 m its middle is at 300 m.
  meters = each(90, 91)
  choices = chosen(rows: :thick).with_setting(:field_elevation(meters * one_meter))
  with_peak = rows_of(with_jet(), choices, :metric).filter(band => band.peak is not none)
  expect with_peak.map(band => Units.metric.heights(band.air))
    == [if meters == 90 { "90–300 m" } else { "300–691 m" }]
}

test "a jet that the ceiling cuts below its middle is still a peak, and one above it isn't" {
  expect described(with_jet(), chosen(rows: :thick, ceiling: 600))
    == ["0–600 ft 270° at 6 kt, peak 270° at 15 kt at 591–600 ft"]
  expect described(with_jet(), chosen(rows: :thick, ceiling: 590)) == ["0–590 ft 270° at 5 kt"]
}
