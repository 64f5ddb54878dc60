// A wind that may be wrong says so, wherever it's shown.
import csv
import test_tabs { BrowserTab, css }
import ./rules/sample_runs { far_and_low, run_with, seen }
import ./state/speaker { Speaker }
import ./steps { Silence, copied, go_through, key_in, released, showing, sight, typed_in }

with test_tabs, Speaker = Silence {}

// Each wind in the live profile, from the top down, followed by its labels.
fn profile(tab: BrowserTab) -> Text { tab.texts(css(".profile div > *")).join(", ") }

fn finding(tab: BrowserTab, place: Int) -> List<Text> {
  tab.texts(css(".findings > :nth-child({place}) :is(dt, .figure, .note)"))
}

// The first bearing has two digits swapped, but it's the second sighting that seems to jump.
fn with_first_slip() -> BrowserTab {
  tab = released()
  tab.type("Units", "ft · kt")
  for bearing in ["213", "123", "123", "123"] { sight(tab, bearing, "45") }
  tab
}

test "a slip in the first sighting leaves the lowest layer labeled" {
  tab = with_first_slip()
  expect profile(tab)
    == "303° at 4 kt, 303° at 4 kt, Next to a doubt, 276° at 9 kt, In doubt, "
      + "033° at 4 kt, Next to a doubt"
  tab.click("Finish")
  expect finding(tab, 1) == ["Lowest layer", "033° at 4 kt", "Next to a doubt"]
}

test "a doubt's neighbors are labeled in the briefing, both maps, the field sheet and the CSV" {
  tab = with_first_slip()
  keys: List<Text> = ["In doubt: 197–394 ft", "Next to a doubt: 0–197 ft · 394–591 ft"]
  expect tab.texts(css("figure > p")) == keys
  tab.click("Finish")
  expect tab.texts(css("figure > p")) == keys + keys
  expect tab.texts(css("tbody td:first-child")) == [
    "591–787 ft",
    "394–591 ft Next to a doubt",
    "197–394 ft In doubt",
    "0–197 ft Next to a doubt",
  ]

  text = copied(tab)
  expect text.lines().has("Lowest layer: 033° at 4 kt. 0–197 ft (Next to a doubt)")
  expect text.lines().has("394–591 ft: 4 kt from 303°, toward 123° (Next to a doubt)")

  notes: List<Text> = ["Next to a doubt", "In doubt", "Next to a doubt", ""]
  go_through(tab, ["Field sheet", "Download CSV"])
  expect tab.texts(css("tbody td:last-child")) == notes
  expect csv.rows(tab.downloads()[0].text(), ',')[1..5].map(cells => cells[7]) == notes
}

test "a finding on two layers has the lower one's labels first, and a band has them as it climbs" {
  tab = typed_in(run_with([
    seen(1230, 450), seen(2130, 450), seen(2130, 450), none, seen(2130, 450),
  ]))
  tab.click("Finish")
  for title in ["Steering", "Largest shear"] {
    line = copied(tab).lines().first_where(it => it.starts_with(title)).map(it => Text(it)) else ""
    expect line.ends_with("(Next to a doubt; In doubt)")
  }

  tab.click("1,000 ft")
  expect copied(tab).lines()[4..7] == [
    "Strongest: 060° at 9 kt. 197–394 ft (In doubt; Averaged: 2:00 missed)",
    "",
    "0–984 ft: 4 kt from 033°, toward 213° (In doubt; Averaged: 2:00 missed). "
      + "Peak: 060° at 9 kt at 197–394 ft",
  ]
}

test "correcting the first sighting clears every label" {
  tab = with_first_slip()
  tab.click("0:30 seen")
  key_in(tab, "123", "45")
  expect profile(tab) == "303° at 4 kt, 303° at 4 kt, 303° at 4 kt, 303° at 4 kt"
}

test "keeping the doubted sighting clears its neighbors' labels" {
  tab = with_first_slip()
  tab.click("Yes, keep it")
  expect profile(tab)
    == "303° at 4 kt, 303° at 4 kt, 276° at 9 kt, Unusual, but checked, 033° at 4 kt"
}

test "a far, low balloon's wind is labeled as rough, and isn't questioned" {
  set_time_limit(120s)
  tab = typed_in(far_and_low())
  expect profile(tab) == "270° at 26 kt, Rough" + ", 270° at 18 kt".repeat(9)
  expect tab.count(css(".question")) == 0
}

test "a rough layer is labeled everywhere, wherever north is, and the briefing explains it" {
  set_time_limit(120s)
  tab = typed_in(far_and_low())
  from = each("270°", "280°")
  if from == "280°" {
    go_through(tab, ["Correct north", "Turn clockwise by +10", "Done"])
  }

  expect tab.texts(css(".latest")) == ["1,772–1,969 ft: {from} at 26 kt · Rough"]
  tab.click("Finish")
  expect tab.texts(css("figure > p")) == ["Rough: 1,772–1,969 ft", "Rough: 1,772–1,969 ft"]
  expect tab.texts(css("tbody td:has(.note)")) == ["1,772–1,969 ft Rough"]
  expect finding(tab, 1) == ["Lowest layer", "{from} at 18 kt"]
  expect finding(tab, 2) == ["Strongest", "{from} at 26 kt", "Rough"]
  expect finding(tab, 4) == ["Largest shear", "8 kt", "Rough"]

  meaning = "“Rough” means that the balloon was so far and low that misreading it by 0.1° could "
    + "put the wind out by about 3 kt or more."
  expect tab.has_text(css(".basis"), meaning)
  text = copied(tab)
  expect text.lines().has("Strongest: {from} at 26 kt. 1,772–1,969 ft (Rough)")
  expect text.contains(meaning)

  notes = List.filled(9, Text("")) + ["Rough"]
  go_through(tab, ["Field sheet", "Download CSV"])
  expect tab.texts(css("tbody td:last-child")) == notes
  expect csv.rows(tab.downloads()[0].text(), ',')[1..11].map(cells => cells[7]) == notes
}

test "a layer that's averaged over twice the time is no longer rough" {
  set_time_limit(120s)
  tab = typed_in(far_and_low())
  go_through(tab, ["4:30 seen", "Missed"])
  expect tab.texts(css(".latest")) == ["1,575–1,969 ft: 270° at 22 kt · Averaged: 4:30 missed"]
  tab.click("Finish")
  expect not tab.screen().contains("Rough")
}

test "keeping a sighting leaves its layer rough" {
  tab = released()
  sight(tab, "90", "2")
  expect profile(tab) == "270° at 57.3 m/s, In doubt, Rough"
  tab.click("Yes, keep it")
  expect profile(tab) == "270° at 57.3 m/s, Unusual, but checked, Rough"
}

test "eighty rough layers take one range in a map's key, and crowd out no other label" {
  set_time_limit(120s)
  var sightings = List.filled(90, seen(900, 120))
  sightings[88] = seen(1000, 120)
  tab = showing(run_with(sightings))
  tab.click("Yes, keep it")
  expect tab.texts(css("figure > p")) == [
    "In doubt: 5,340–5,400 m",
    "Unusual, but checked: 5,280–5,340 m",
    "Next to a doubt: 5,280–5,340 m",
    "Rough: 540–5,400 m",
  ]

  for (width, height) in [(375, 553), (1280, 800)] {
    tab.resize(width, height)
    layers = tab.bounding_boxes(css(".profile li"))
    for i, words in tab.bounding_boxes(css(".profile li > div")) {
      expect words.height <= layers[i].height
    }
  }
}
