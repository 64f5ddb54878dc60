import test_tabs { css }
import ../rules/sample_runs {
  chosen, far_and_low, first_slip, release, run_with, seen, veering_wind, with_jet,
}
import ../state/speaker { Speaker }
import ../steps { Silence, attributes, briefed, flown_with_gap, miss, released, showing, sight }

with test_tabs, Speaker = Silence {}

test "each spoke is half an hour of its layer's wind" {
  // One layer leads 3,600 m east, and the other 4,319 m toward 152.1°. 316 units are 5 km.
  tab = flown_with_gap()
  tab.click("Finish")
  ends = ["x1", "y1", "x2", "y2"]
  expect attributes(tab, ".fan .leg:not(.averaged)", ends) == ["86.2", "79.4", "313.8", "79.4"]
  expect attributes(tab, ".fan .leg.averaged", ends) == ["86.2", "79.4", "214", "320.6"]
  expect tab.texts(css(".fan .label")) == ["30", "120 avg"]
  expect tab.is_visible("Heights in m · rings every 1 km")
  expect attributes(tab, ".fan .rings circle:first-child", ["r"]) == ["63.2"]
  tab.type("Units", "ft · kt")
  expect tab.is_visible("Heights in ft · rings every 1 NM")
  expect attributes(tab, ".fan .rings circle:first-child", ["r"]) == ["117"]
}

test "an averaged spoke keeps its label beside a higher one that ends near it" {
  tab = released()
  sight(tab, "90", "45")
  miss(tab)
  sight(tab, "95", "45")
  sight(tab, "97", "45")
  tab.click("Finish")
  tab.type("Units", "ft · kt")
  expect tab.texts(css(".fan .label")).has("394 avg")
  expect tab.texts(css(".fan + .gap-key span")) == ["197–591 ft"]
}

test "both maps name every averaged layer, even if 45 of them lie in one place" {
  set_time_limit(120s)
  elevation = each(450, 900)
  sightings = List.filled_by(90, i => if i % 2 == 0 { none } else { seen(900, elevation) })
  tab = showing(run_with(sightings))
  tab.resize(375, 740)
  tab.click("Finish")
  ranges = List.filled_by(45, i => "{(i * 120).with_commas()}–{(i * 120 + 120).with_commas()} m")
  expect tab.texts(css(".gap-key span")) == ranges + ranges
  expect tab.texts(css(".fan .label")) == ["5,340 avg"]

  // A figure hides whatever runs past its edges.
  figures = tab.bounding_boxes(css(".drawings figure"))
  for i, range in tab.bounding_boxes(css(".gap-key span")) {
    figure = figures[i / 45]
    expect range.x + range.width <= figure.x + figure.width
    expect range.y + range.height <= figure.y + figure.height
  }
}

test "the spokes turn with north" {
  tab = flown_with_gap()
  tab.click("Finish")
  tab.click("Correct north")
  for _ in 0..9 { tab.click("Turn clockwise by +10") }
  tab.click("Done")
  expect attributes(tab, ".fan .leg:not(.averaged)", ["x1", "y1", "x2", "y2"])
    == ["320.6", "86.2", "320.6", "313.8"]
}

test "a spoke that comes from a doubted sighting is named as in doubt" {
  tab = released()
  sight(tab, "123", "45")
  sight(tab, "213", "45")
  tab.click("Finish")
  expect tab.has_text(css(".drawings figure:first-child"), "In doubt: 60–120 m")
}

test "both maps name just the layers that the briefing's table labels" {
  set_time_limit(120s)
  var sightings = List.filled(4, seen(1230, 266))
  sightings[each(0..4)] = seen(2130, 100)
  if each(false, true) { sightings.insert(2, none) }
  tab = showing(run_with(sightings))
  if each(false, true) { tab.click("Yes, keep it") }
  tab.click("Finish")

  rows = tab.texts(css("tbody td:first-child")).reversed()
  var keys = List<Text>()
  for label in ["In doubt", "Unusual, but checked", "Next to a doubt"] {
    ranges = rows.filter(row => row.contains(label)).map(row => "{row.cut(' ').0} m")
    if not ranges.is_empty() { keys.push("{label}: {ranges.join(" · ")}") }
  }

  expect not keys.is_empty() and tab.texts(css(".drawings .doubt-key")) == keys + keys
}

test "there's a spoke for each band, and the ground track keeps every layer" {
  tab = briefed(veering_wind(), chosen(rows: :medium))
  expect tab.count(css(".fan .leg")) == 4 and tab.count(css(".track .leg")) == 10
  expect tab.texts(css(".fan .label")) == ["250", "750", "1,250", "1,734"]
}

test "the spokes count from the field, and stop at the ceiling" {
  tab = briefed(veering_wind(), chosen(rows: :medium, field: 1250, ceiling: 2600))
  expect tab.texts(css(".fan .label")) == ["1,375", "1,750", "2,300"]
  expect tab.is_visible("Heights in ft above sea level · rings every 1 NM")
  expect tab.count(css(".fan .leg")) == 3 and tab.count(css(".track .leg")) == 10
}

test "just the bands that overlap a gap are dotted" {
  var run = veering_wind()
  expect run.record(6, none, release + 1h)
  tab = briefed(run, chosen(rows: :medium))
  tab.type("Units", "m · m/s")
  expect tab.count(css(".fan .leg")) == 6 and tab.count(css(".fan .leg.averaged")) == 2
  expect tab.texts(css(".fan .label")).filter(it => it.contains("avg")) == ["350 avg", "450 avg"]
  expect tab.texts(css(".gap-key span")) == ["300–400 m", "400–500 m", "300–420 m"]
}

test "the spokes' key names bands, and the track's names layers, both above sea level" {
  tab = briefed(first_slip(), chosen(rows: :medium, field: 1000))
  expect tab.texts(css("figure > p")) == [
    "In doubt: 1,000–1,500 ft",
    "Next to a doubt: 1,500–2,000 ft",
    "In doubt: 1,197–1,394 ft",
    "Next to a doubt: 1,000–1,197 ft · 1,394–1,591 ft",
  ]

  tab.click("Keypad")
  expect tab.texts(css("figure > p"))
    == ["In doubt: 197–394 ft", "Next to a doubt: 0–197 ft · 394–591 ft"]
}

test "the track's key names a rough layer that's above the ceiling, or isn't in a rough band" {
  (choices, is_peak) = each((chosen(ceiling: 1000), false), (chosen(rows: :medium), true))
  tab = briefed(far_and_low(), choices)
  expect tab.texts(css("figure > p")) == ["Rough: 1,772–1,969 ft"]
  expect tab.has_text(css(".paper"), "Rough") == is_peak and tab.count(css("tbody .note")) == 0
}

test "as it's drawn, no spoke runs through a label" {
  set_time_limit(120s)
  (run, choices, count) = each(
    (veering_wind(), chosen(), 7),
    (veering_wind(), chosen(rows: :thin, field: 12_000), 7),
    (with_jet(), chosen(), 3),
  )
  tab = briefed(run, choices)
  tab.resize(375, 740)
  (map, labels) = (tab.bounding_box(css(".fan")), tab.bounding_boxes(css(".fan .label")))
  expect labels.size == count
  for i in 1..=tab.count(css(".fan .leg")) {
    // The rings and the north arrow are the first two groups.
    ends = attributes(tab, ".fan > g:nth-of-type({i + 2}) .leg", ["x1", "y1", "x2", "y2"])
      .map(figure => (figure.to_float() else panic("it's a number")) * map.width / 400.0)
    for step in 0..=200 {
      along = F64(step) / 200.0
      x = map.x + ends[0] + (ends[2] - ends[0]) * along
      y = map.y + ends[1] + (ends[3] - ends[1]) * along
      expect not labels.any(it => it.x <= x <= it.x + it.width and it.y <= y <= it.y + it.height)
    }
  }
}
