import ./doubts { doubts_of }
import ./run { North, Plan, Sighting }
import ./sample_runs {
  chosen, due_east, far_and_low, first_slip, gap_labels, release, run_with, seen, veering_wind,
  with_jet, with_rough_jet,
}
import ./winds { wind_on_circle }

// The lines of the text that Copy gives.
fn copy_of(run: Run, choices: Choices = Choices(), units: Units = :aviation) -> List<Text> {
  (briefing_of(run, choices, units)?.as_text("Winds") else "").lines().map(line => Text(line))
}

test "the briefing for a flight that was worked out by hand" {
  // The winds, as (east, north), are (2, 0), then (1.12, -2.12), and then (-0.24, -2.69).
  run = run_with([seen(900, 450), none, seen(1350, 450), seen(1500, 450), none])
  corrected = run.with_north(North { reference: :geographic, correction: -100 })
  expect copy_of(corrected, units: :scientific) == [
    "Winds",
    "",
    "Lowest layer: 170° at 2.0 m/s. 0–60 m",
    "Strongest: 265° at 2.7 m/s. 180–240 m",
    "Steering: 95° of spread. Leftmost toward 350° at 0–60 m, rightmost toward 085° at 180–240 m",
    "Largest shear: 2.3 m/s. Between the layers that meet at 60 m (Averaged: 1:00 missed)",
    "",
    "180–240 m: 2.7 m/s from 265°, toward 085°",
    "60–180 m: 2.4 m/s from 232°, toward 052° (Averaged: 1:00 missed)",
    "0–60 m: 2.0 m/s from 170°, toward 350°",
    "",
    "Directions are from true north, corrected by −100°. Heights are above the launch point, and "
      + "assume a climb of 120 m a minute. Rising or sinking air would put them, and the winds, "
      + "out. Nothing was measured above 240 m.",
  ]
}

test "there's no briefing if nothing was seen" { expect copy_of(run_with([none])) == [] }

test "calm air has no direction, and offers no steering" {
  lines = copy_of(run_with([seen(0, 900), seen(900, 634)]), units: :scientific)
  expect lines.has("0–60 m: calm") and not lines.join("").contains("Steering")
}

test "a finding says so when it rests on a gap or a doubt" {
  lines = copy_of(run_with([none, none, seen(0, 45)]), units: :scientific)
  expect lines.has("Strongest: 180° at 25.4 m/s. 0–180 m (Averaged: 0:30–1:00 missed; In doubt)")
}

test "correcting north doesn't move the shear" (sightings: List<Sighting?>, north: North) {
  run = run_with(sightings)
  before = copy_of(run, units: :scientific).filter(line => line.starts_with("Largest shear"))
  expect before.all(line => copy_of(run.with_north(north), units: :scientific).has(line))
}

test "the copied text has every label" (sightings: List<Sighting?>, plan: Plan, units: Units) {
  run = run_with(sightings, plan: plan)
  briefing = briefing_of(run, Choices(), units) else return
  parts = briefing.as_text("Winds").split_text("\n\n").list().map(part => Text(part))
  for i, finding in briefing.findings {
    expect finding.labels.all(it => parts[1].lines()[i].contains(it.text()))
  }

  for i, label in gap_labels(run).reversed() {
    line = parts[2].lines()[i]
    expect line.contains(label) and line.contains("Averaged") == (label != "")
    expect briefing.lines[i].row.labels.all(it => line.contains(it.text()))
  }
}

test "each finding picks its own layers, and has only their labels" {
  // The winds, as (east, north), are (2, 0), (3, 0), (-0.5, 0), (1, 0) and (1, 0).
  run = run_with([
    none, seen(900, 450), none, seen(900, 387), seen(900, 465), none, seen(900, 506),
    seen(900, 520),
  ])
  expect copy_of(run, units: :scientific)[2..6] == [
    "Lowest layer: 270° at 2.0 m/s. 0–120 m (Averaged: 0:30 missed)",
    "Strongest: 270° at 3.0 m/s. 120–240 m (Averaged: 1:30 missed)",
    "Steering: 180° of spread. Leftmost toward 090° at 0–120 m, rightmost toward 270° at 240–300 m"
      + " (Averaged: 0:30 missed)",
    "Largest shear: 3.5 m/s. Between the layers that meet at 240 m (Averaged: 1:30 missed)",
  ]
}

type Look = steady | missed | slip | kept_slip

test "just the rows beside one in doubt say so, across gaps and checked layers" (looks: [Look; 8]) {
  var run = run_with(looks.map(look => match look {
    :steady => seen(1230, 450)
    :missed => none
    :slip | :kept_slip => seen(2130, 450)
  }))

  for doubt in doubts_of(run).filter(it => looks[it.number() - 1] is :kept_slip) {
    expect run.record(doubt.number(), doubt.kept(), release + 1h)
  }

  lines = briefing_of(run, Choices(), :aviation)?.lines else []
  in_doubt = lines.map(line => line.row.labels.has(:in_doubt))
  for i, line in lines {
    is_beside_one = in_doubt.get(i - 1) == true or in_doubt.get(i + 1) == true
    expect line.row.labels.has(:next_to_doubt) == (is_beside_one and not in_doubt[i])
  }
}

type Low = Int where 20 <= it <= 200

test "a wind is rough if misreading by 0.1° would change it much, and not otherwise" (
  elevations: [Low?; 12],
) {
  run = run_with(elevations.map(elevation => seen(900, try elevation)))
  for at, line in (briefing_of(run, Choices(), :aviation)?.lines else []).reversed() {
    span = spans_of(run)[at]

    // At worst, one end is read too high and the other too low.
    misread = run_with(List.filled_by(elevations.size, i => {
      seen(900, (try elevations[i]) + (if i + 1 == span.to { -1 } else { 1 }))
    }))

    error = wind_on_circle(misread, span).minus(wind_on_circle(run, span)).length()

    // The rule goes by the slope at each reading, which is within 0.1 m/s of this at its 1.5.
    if error > 1.6 { expect line.row.labels.has(:rough) }
    if error < 1.4 { expect not line.row.labels.has(:rough) }
  }
}

test "with a field elevation and a ceiling, the layers are raised and cut, and it says so" {
  expect copy_of(veering_wind(), chosen(field: 1250, ceiling: 1750)) == [
    "Winds",
    "Heights are above sea level. The field elevation is 1,250 ft.",
    "Air above the ceiling of 1,750 ft is left out. Winds were measured to 3,219 ft.",
    "",
    "Lowest layer: 270° at 4 kt. 1,250–1,447 ft",
    "Strongest: 290° at 6 kt. 1,644–1,750 ft",
    "Steering: 20° of spread. Leftmost toward 090° at 1,250–1,447 ft, "
      + "rightmost toward 110° at 1,644–1,750 ft",
    "Largest shear: 2 kt. Between the layers that meet at 1,644 ft",
    "",
    "1,644–1,750 ft: 6 kt from 290°, toward 110°",
    "1,447–1,644 ft: 4 kt from 279°, toward 099°",
    "1,250–1,447 ft: 4 kt from 270°, toward 090°",
    "",
    "Directions are from magnetic north. Heights are above sea level, and assume a climb of 394 ft "
      + "a minute. Rising or sinking air would put them, and the winds, out. Nothing was measured "
      + "above 3,219 ft.",
  ]
}

test "a field at sea level isn't the same as none" {
  expect copy_of(veering_wind(), chosen(field: 0))[1]
    == "Heights are above sea level. The field elevation is 0 ft."
}

test "a ceiling that leaves out no air changes nothing" {
  ceiling = each(600 * heights.one_meter, 601 * heights.one_meter, Int.max_value())
  expect copy_of(veering_wind(), Choices().with_setting(:ceiling(ceiling)))
    == copy_of(veering_wind())
}

test "a ceiling cuts even the lowest layer, and leaves no row for one that it only touches" {
  expect copy_of(veering_wind(), chosen(ceiling: 100)).has("Lowest layer: 270° at 4 kt. 0–100 ft")
  at_second_sighting = Choices().with_setting(:ceiling(120 * heights.one_meter))
  expect briefing_of(veering_wind(), at_second_sighting, :metric)?.lines.map(line => line.heights)
    == ["60–120 m", "0–60 m"]
}

test "the lowest layer stays a layer, and the other findings go by the bands" {
  expect copy_of(veering_wind(), chosen(rows: :medium))[2..6] == [
    "Lowest layer: 270° at 4 kt. 0–197 ft",
    "Strongest: 325° at 13 kt. 1,500–1,969 ft",
    "Steering: 46° of spread. Leftmost toward 099° at 0–500 ft, "
      + "rightmost toward 145° at 1,500–1,969 ft",
    "Largest shear: 4 kt. Between the bands that meet at 500 ft",
  ]

  expect copy_of(veering_wind(), chosen(rows: :medium, field: 1250, ceiling: 2600))[4..6]
    == ["Lowest layer: 270° at 4 kt. 1,250–1,447 ft", "Strongest: 312° at 9 kt. 2,000–2,600 ft"]
}

test "“Rough” is explained if a row, a peak or the lowest layer says it" {
  expect copy_of(far_and_low(), chosen(rows: each(:thin, :medium)))
    .join("")
    .contains("“Rough” means")

  lines = copy_of(due_east([27, 28]), chosen(rows: :thick))
  expect lines[2] == "Lowest layer: 270° at 82 kt. 0–197 ft (In doubt; Rough)"
  expect lines.has("0–394 ft: 79 kt from 270°, toward 090° (In doubt)")
  expect lines.join("").contains("“Rough” means")
}

test "a rough jet is its band's peak and the strongest wind, and both say that it's rough" {
  peak = "Peak: 270° at 33 kt at 2,362–2,559 ft (Rough)"
  lines = copy_of(with_rough_jet(), chosen(rows: :medium))
  expect lines[3] == "Strongest: 270° at 33 kt. 2,362–2,559 ft (Rough)"
  expect lines[7..9] == [
    "2,500–2,953 ft: 24 kt from 270°, toward 090°",
    "2,000–2,500 ft: 25 kt from 270°, toward 090°. {peak}",
  ]

  expect lines[12].starts_with("0–500 ft: ")
  expect lines[12].ends_with(". Peak: 270° at 16 kt at 394–591 ft")
  expect lines[14].starts_with("“Rough” means")

  thick = copy_of(with_rough_jet(), chosen(rows: :thick))
  expect thick[3] == lines[3] and thick[7].starts_with("2,000–2,953 ft: ")
  expect thick[7].ends_with(peak)

  thin = copy_of(with_rough_jet(), chosen(rows: :thin))
  expect thin[3] == "Strongest: 270° at 31 kt. 2,400–2,600 ft (Rough)"
  expect not thin.join("").contains("Peak")
}

test "a rough jet that the ceiling cuts is still a rough peak, and the strongest wind" {
  lines = copy_of(with_rough_jet(), chosen(rows: :medium, ceiling: 2400))
  expect lines[4] == "Strongest: 270° at 33 kt. 2,362–2,400 ft (Rough)"
  expect lines[8]
    == "2,000–2,400 ft: 24 kt from 270°, toward 090°. Peak: 270° at 33 kt at 2,362–2,400 ft (Rough)"
}

test "a rough layer is a peak only if it beats its band by more than a misreading could" {
  row = "3,000–3,937 ft: 20 kt from 270°, toward 090°"
  within = copy_of(due_east(List.filled(19, 120) + [118]), chosen(rows: :thick))
  expect within[3] == "Strongest: 270° at 20 kt. 3,000–3,937 ft" and within[7] == row
  expect not within.join("").contains("Rough")

  beyond = copy_of(due_east(List.filled(19, 120) + [117]), chosen(rows: :thick))
  expect beyond[3] == "Strongest: 270° at 28 kt. 3,740–3,937 ft (Rough)"
  expect beyond[7] == "{row}. Peak: 270° at 28 kt at 3,740–3,937 ft (Rough)"
}

test "“Strongest” says “Rough” once, after the labels of its peak's row" {
  lines = copy_of(due_east([20, 450, 450]), chosen(rows: :thick))
  expect lines[2..6] == [
    "Lowest layer: 270° at 111 kt. 0–197 ft (In doubt; Rough)",
    "Strongest: 270° at 111 kt. 0–197 ft (In doubt; Rough)",
    "",
    "0–591 ft: 4 kt from 270°, toward 090° (In doubt). Peak: 270° at 111 kt at 0–197 ft (Rough)",
  ]

  in_rough_row = copy_of(due_east([30, 20]), chosen(rows: :thick))
  expect in_rough_row[3] == "Strongest: 270° at 148 kt. 197–394 ft (In doubt; Rough)"
  expect in_rough_row[5].ends_with("(In doubt; Rough). Peak: 270° at 148 kt at 197–394 ft (Rough)")
}

test "a peak is in its row, and can be the strongest wind, with that row's labels" {
  lines = copy_of(first_slip(), chosen(rows: :medium))
  expect lines[2..4] == [
    "Lowest layer: 033° at 4 kt. 0–197 ft (Next to a doubt)",
    "Strongest: 276° at 9 kt. 197–394 ft (In doubt)",
  ]

  expect lines.has(
    "0–500 ft: 4 kt from 303°, toward 123° (In doubt). Peak: 276° at 9 kt at 197–394 ft"
  )
}

test "a jet is the strongest wind, even if another band is faster than its own" {
  expect copy_of(with_jet(), chosen(rows: :thick))[3] == "Strongest: 270° at 15 kt. 591–787 ft"

  // The second layer's 12 kt is in a band of 4 kt, and the next band is steady at 6 kt.
  run = run_with([450, 266, 450, 450, 450, 427, 412, 401, 393, 387].map(it => seen(900, it)))
  lines = copy_of(run, chosen(rows: :thick))
  expect lines.has("1,000–1,969 ft: 6 kt from 270°, toward 090°")
  expect lines[3].starts_with("Strongest: 270° at 12 kt. 197–394 ft")
}

test "a lowest layer that's faster than every row is the strongest, with its own labels" {
  var run = due_east([182, 216, 231, 238, 244])
  lowest: List<Text> = [
    "Lowest layer: 270° at 12 kt. 0–197 ft",
    "Strongest: 270° at 12 kt. 0–197 ft",
  ]
  row = "0–984 ft: 9 kt from 270°, toward 090°"
  lines = copy_of(run, chosen(rows: :thick))
  expect lines[2..4] == lowest and lines[5] == row
  expect copy_of(run, chosen(rows: :medium, field: 1250))[4]
    == "Strongest: 270° at 12 kt. 1,250–1,447 ft"

  expect run.record(4, none, release + 1h)
  with_gap = copy_of(run, chosen(rows: :thick))
  expect with_gap[2..4] == lowest and with_gap[5] == "{row} (Averaged: 2:00 missed)"
}

test "a lowest layer that only ties with a row or a peak leaves “Strongest” to that" {
  // In a steady wind, only the arithmetic's rounding tells the layer from its band.
  steady = seen(each(0, 900, 1234), each(120, 300, 450))
  tied = copy_of(run_with([steady, steady, none, steady, steady]), chosen(rows: :thick))
  expect tied[3].ends_with(" kt. 0–984 ft (Averaged: 1:30 missed)")

  as_peak = copy_of(run_with([seen(900, 182), none, seen(900, 300)]), chosen(rows: :thick))
  expect as_peak[2..4] == [
    "Lowest layer: 270° at 12 kt. 0–197 ft",
    "Strongest: 270° at 12 kt. 0–197 ft (Averaged: 1:00 missed)",
  ]
}

test "a corrected climb moves the findings, and the closing paragraph gives both rates" {
  expect copy_of(veering_wind())[2..4]
    == ["Lowest layer: 270° at 4 kt. 0–197 ft", "Strongest: 327° at 14 kt. 1,772–1,969 ft"]
  lines = copy_of(veering_wind().with_climb(150))
  expect lines[2..4]
    == ["Lowest layer: 270° at 5 kt. 0–246 ft", "Strongest: 327° at 17 kt. 2,215–2,461 ft"]
  expect lines.last()
    == "Directions are from magnetic north. Heights are above the launch point, and assume a climb "
      + "of 492 ft a minute, corrected from 394. Rising or sinking air would put them, and the "
      + "winds, out. Nothing was measured above 2,461 ft."
  expect copy_of(veering_wind().with_climb(150), units: :scientific)
    .join("")
    .contains(" of 150 m a minute, corrected from 120. ")
}

test "a corrected climb gives new bands, between the same field and ceiling" {
  choices = chosen(rows: :medium, field: 1250, ceiling: 3000)
  faster = copy_of(veering_wind().with_climb(150), choices)
  expect faster[1..3] == [
    "Heights are above sea level. The field elevation is 1,250 ft.",
    "Air above the ceiling of 3,000 ft is left out. Winds were measured to 3,711 ft.",
  ]

  expect faster[7..14] == [
    "Largest shear: 4 kt. Between the bands that meet at 2,000 ft",
    "",
    "2,500–3,000 ft: 12 kt from 316°, toward 136°",
    "2,000–2,500 ft: 10 kt from 304°, toward 124°",
    "1,500–2,000 ft: 6 kt from 286°, toward 106°",
    "1,250–1,500 ft: 5 kt from 270°, toward 090°",
    "",
  ]

  slower = copy_of(veering_wind().with_climb(100), choices)
  expect slower[8] == "2,500–2,890 ft: 11 kt from 325°, toward 145°"
  expect not slower.join("").contains("left out")
  expect copy_of(veering_wind().with_climb(150), choices.with_setting(:rows(none)))[7]
    .contains("Between the layers that meet at")
}

test "a slower climb brings a far balloon nearer, so its wind is no longer rough" {
  expect copy_of(far_and_low())[7] == "1,772–1,969 ft: 26 kt from 270°, toward 090° (Rough)"
  lines = copy_of(far_and_low().with_climb(100))
  expect lines[7] == "1,476–1,640 ft: 22 kt from 270°, toward 090°"
  expect not lines.join("").contains("Rough")
}
