// Choosing the briefing's rows, field elevation and ceiling on the page.
import test_tabs { BrowserTab, css, open_tab, wait }
import ../rules/run { Plan }
import ../rules/sample_runs {
  chosen, far_and_low, first_slip, run_with, seen, veering_wind, with_jet, with_rough_jet,
}
import ../state/speaker { Speaker }
import ../steps {
  Silence, briefed, copied, go_through, hurry_through_guide, rows_on, stored_logbook, with_logbook,
}

with test_tabs, Speaker = Silence {}

fn choices_on(tab: BrowserTab) -> List<Text> {
  tab.texts(css(".choices :is([aria-pressed=true], b)"))
}

fn open_dialog(tab: BrowserTab, level: Str) { tab.click(css(".level small", text: level)) }

fn set_height(tab: BrowserTab, level: Str, figure: Str) {
  open_dialog(tab, level)
  for key in figure.chars { tab.click(css(".digits button", text: "{key}")) }
  tab.click("Set")
}

test "she chooses bands and a field elevation, and the sheet and its copy follow" {
  tab = briefed(veering_wind())
  expect choices_on(tab) == ["Each layer", "None", "None"] and rows_on(tab).size == 10
  tab.click("500 ft")
  set_height(tab, "Field elevation", "1250")
  expect rows_on(tab) == [
    "1,250–1,500 ft | 272° | 4 kt",
    "1,500–2,000 ft | 291° | 6 kt",
    "2,000–2,500 ft | 311° | 9 kt",
    "2,500–3,219 ft | 323° | 12 kt",
  ]

  notice = "Heights are above sea level. The field elevation is 1,250 ft."
  expect tab.texts(css(".notice")) == [notice] and copied(tab).lines().has(notice)
  expect copied(tab).lines().has("Lowest layer: 270° at 4 kt. 1,250–1,447 ft")

  set_height(tab, "Ceiling", "2600")
  expect rows_on(tab)[2..] == ["2,000–2,600 ft | 312° | 9 kt"]
  expect tab.is_visible(
    "Air above the ceiling of 2,600 ft is left out. Winds were measured to 3,219 ft."
  )
}

test "a peak is shown in its row" {
  expect rows_on(briefed(with_jet(), chosen(rows: :thick))) == [
    "0–1,000 ft Peak: 270° at 15 kt at 591–787 ft | 270° | 8 kt",
    "1,000–1,969 ft | 270° | 4 kt",
  ]
}

test "a rough peak says so in its row and under “Strongest”, and the word is explained" {
  (run, band, speed, wind, heights) = each(
    (with_rough_jet(), "2,000–2,500 ft", "25 kt", "270° at 33 kt", "2,362–2,559 ft"),
    (far_and_low(), "1,500–1,969 ft", "22 kt", "270° at 26 kt", "1,772–1,969 ft"),
  )
  tab = briefed(run, chosen(rows: :medium))
  expect rows_on(tab).has("{band} Peak: {wind} at {heights} (Rough) | 270° | {speed}")
  expect tab.texts(css(".findings > :nth-child(2) > *")) == ["Strongest", wind, heights, "Rough"]
  expect tab.has_text(css(".basis"), "“Rough” means") and copied(tab).contains("“Rough” means")
  expect copied(tab).lines().has("Strongest: {wind}. {heights} (Rough)")
}

test "a refused entry says why, and changes nothing" {
  tab = briefed(veering_wind(), chosen(field: 1250, ceiling: 1750))
  saved = stored_logbook(tab)
  not_whole = "Type a whole number of feet, with no sign or point."
  for (level, typed, reason) in [
    ("Ceiling", "1250", "The ceiling has to be above the field, which is at 1,250 ft."),
    ("Field elevation", "1750", "The field has to be below the ceiling, which is 1,750 ft."),
    ("Field elevation", "15001", "A field elevation is 0 to 15,000 ft."),
    ("Field elevation", "12.5", not_whole),
    ("Field elevation", "-5", not_whole),
    ("Ceiling", "", not_whole),
  ] {
    open_dialog(tab, level)
    tab.type(css("#height"), typed)
    tab.click("Set")
    expect tab.texts(css(".refusal")) == [reason]
    tab.click("Cancel")
    expect stored_logbook(tab) == saved
  }

  open_dialog(tab, "Ceiling")
  tab.click(css(".none"))
  set_height(tab, "Field elevation", "15001")
  expect tab.is_visible("A field elevation is 0 to 15,000 ft.")
  go_through(tab, ["Erase", "0", "Set"])
  expect choices_on(tab) == ["Each layer", "15,000 ft", "None"]
}

test "the heights outlast a reload, and keep their true height in other units" {
  tab = briefed(veering_wind())
  tab.click("500 ft")
  set_height(tab, "Field elevation", "1250")
  tab.reload()
  tab.type("Units", "m · km/h")
  expect tab.texts(css(".choices .control button")) == ["Each layer", "50 m", "100 m", "300 m"]
  set_height(tab, "Ceiling", "800")
  expect choices_on(tab) == ["100 m", "381 m", "800 m"]
  tab.type("Units", "ft · kt")
  expect choices_on(tab) == ["500 ft", "1,250 ft", "2,625 ft"]
  tab.type("Units", "m · km/h")
  expect choices_on(tab) == ["100 m", "381 m", "800 m"]
}

test "the field sheet, the CSV and tracking take no notice of the choices" {
  tab = briefed(veering_wind())
  var screens = List<Text>()
  for _ in 0..2 {
    for button in ["Field sheet", "Download CSV", "Keypad"] {
      tab.click(button)
      screens.push(tab.screen())
    }

    go_through(tab, ["Briefing", "500 ft"])
    set_height(tab, "Field elevation", "1250")
    set_height(tab, "Ceiling", "2600")
  }

  expect screens[..3] == screens[3..] and tab.downloads()[0].text() == tab.downloads()[1].text()
}

test "the bands follow a later correction" {
  tab = briefed(veering_wind(), chosen(rows: :medium))
  go_through(tab, ["Keypad", "3:00 seen", "Missed", "Briefing"])
  go_through(tab, ["Correct north", "Turn clockwise by +10", "Done"])
  expect rows_on(tab)[0] == "0–500 ft | 289° | 4 kt"
  expect rows_on(tab).map(row => row.contains("Averaged: 3:00 missed"))
    == [false, true, true, false]
}

test "the next real run starts with the same choices, and a practice flight with none" {
  tab = briefed(veering_wind(), chosen(rows: :medium, field: 1250))
  go_through(tab, ["All runs", "Try a practice flight"])
  hurry_through_guide(tab)
  wait(6s)
  tab.click("Finish")
  expect choices_on(tab) == ["Each layer", "None", "None"]

  go_through(tab, ["200 ft", "All runs", "Start a wind run"])
  hurry_through_guide(tab)
  wait(6s)
  tab.click("Finish")
  expect choices_on(tab) == ["500 ft", "1,250 ft", "None"]

  tab.click("1,000 ft")
  set_height(tab, "Field elevation", "300")
  tab.click("All runs")
  tab.click(css("li:last-child .open"))
  expect choices_on(tab) == ["500 ft", "1,250 ft", "None"]
}

test "a run that was saved before there were choices has none, and copies as it did" {
  tab = with_logbook(
    `{"flights":[{"id":1,"run":{"plan":{"interval":30,"climb_rate":120,"circle_at_north":0,`
      + `"length":90},"released_at":"2027-01-05T08:00:00.000Z",`
      + `"ended_at":"2027-01-05T08:01:40.000Z",`
      + `"sightings":[{"bearing":900,"elevation":450},null,{"bearing":1350,"elevation":450}],`
      + `"north":{"reference":"magnetic","correction":0}}}],"open_id":1,"next_id":2}`
  )
  expect choices_on(tab) == ["Each layer", "None", "None"]
  expect copied(tab).lines()[2..] == [
    "",
    "Lowest layer: 270° at 4 kt. 0–197 ft",
    "Strongest: 332° at 5 kt. 197–591 ft (Averaged: 1:00 missed)",
    "Steering: 62° of spread. Leftmost toward 090° at 0–197 ft, "
      + "rightmost toward 152° at 197–591 ft (Averaged: 1:00 missed)",
    "Largest shear: 4 kt. Between the layers that meet at 197 ft (Averaged: 1:00 missed)",
    "",
    "197–591 ft: 5 kt from 332°, toward 152° (Averaged: 1:00 missed)",
    "0–197 ft: 4 kt from 270°, toward 090°",
    "",
    "Directions are from magnetic north. Heights are above the launch point, and assume a climb of "
      + "394 ft a minute. Rising or sinking air would put them, and the winds, out. Nothing was "
      + "measured above 591 ft.",
  ]
}

test "an entry is judged against what another tab has chosen meanwhile" {
  tab = briefed(veering_wind())
  other = open_tab("/")
  open_dialog(tab, "Ceiling")
  tab.type(css("#height"), "1000")
  other.click("200 ft")
  set_height(other, "Field elevation", "1250")
  tab.click("Set")
  expect tab.is_visible("The ceiling has to be above the field, which is at 1,250 ft.")
  tab.type(css("#height"), "2,000")
  tab.press("enter")
  expect choices_on(other) == ["200 ft", "1,250 ft", "2,000 ft"]
}

test "on a small phone the choices and their keys are big and in view, and a refusal moves none" {
  set_time_limit(120s)
  tab = briefed(first_slip(), chosen(rows: :medium, field: 15_000, ceiling: 16_400))
  tab.resize(375, 553)
  buttons = tab.bounding_boxes(css(".choices button"))
  expect buttons.size == 6 and not tab.overflows_horizontally(css("html"))
  open_dialog(tab, "Field elevation")
  wait(1s)
  keys = tab.bounding_boxes(css("dialog button"))
  expect keys.size == 14
  expect (buttons + keys).all(it => it.width >= 64.0 and it.height >= 48.0)
  expect (buttons + keys).all(it => it.y >= 0.0 and it.y + it.height <= 553.0)
  tab.click("Set")
  expect tab.has_text(css(".refusal"), "whole number")
  expect tab.bounding_boxes(css("dialog button")) == keys
}

test "the printout has the rows and the notice, and none of the controls" {
  set_time_limit(120s)
  tab = briefed(veering_wind(), chosen(rows: :medium, field: 1250))
  if each(false, true) { open_dialog(tab, "Ceiling") }
  controls: [Str; 3] = ["Each layer", "Ceiling", "None"]
  expect controls.all(words => tab.screen().contains(words))
  tab.set_printing(true)
  expect not controls.any(words => tab.screen().contains(words))
  expect tab.is_visible("Heights are above sea level. The field elevation is 1,250 ft.")
  expect tab.is_visible("2,500–3,219 ft")
}

test "the highest run has every one of its thinnest bands, and they fit a phone" {
  set_time_limit(120s)
  sightings = List.filled_by(90, i => if i % 7 == 3 { none } else { seen(i * 37, 500 - i * 3) })
  highest = run_with(sightings, plan: Plan { interval: 60, climb_rate: 400 })
  tab = briefed(highest, chosen(rows: :thin, field: 15_000))
  tab.resize(375, 740)
  expect tab.texts(css("tbody tr:first-child .heights")) == ["133,000–133,110 ft"]
  expect tab.bounding_boxes(css("th")).all(heading => heading.x + heading.width <= 355.0)
  tab.type("Units", "m · m/s")
  expect tab.count(css("tbody tr")) == 720 and tab.count(css(".fan .leg")) == 720
  expect not tab.overflows_horizontally(css("html"))
}

test "pressing things at random on a briefing breaks nothing" {
  set_time_limit(120s)
  tab = briefed(first_slip(), chosen(rows: :medium, field: 1250))
  if each(false, true) { tab.click(css(".level small", text: "Ceiling")) }
  tab.run_random_steps(60)
}
