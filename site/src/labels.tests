// A wind that may be wrong says so, wherever it's shown.
import csv
import test_tabs { BrowserTab, css }
import ./field { Silence, enter, released, sight }
import ./state/speaker { Speaker }

with test_tabs, Speaker = Silence {}

// Each wind in the live profile, from the top down, followed by its labels.
fn profile(tab: BrowserTab) -> Text { tab.texts(css(".profile div > *")).join(", ") }

fn finding(tab: BrowserTab, place: Int) -> List<Text> {
  tab.texts(css(".findings > :nth-child({place}) :is(dt, .figure, .note)"))
}

// The first bearing has two digits swapped, but it's the second sighting that seems to jump.
fn with_first_slip() -> BrowserTab {
  tab = released()
  tab.type("Units", "ft · kt")
  for bearing in ["213", "123", "123", "123"] { sight(tab, bearing, "45") }
  tab
}

test "a slip in the first sighting leaves the lowest layer labeled" {
  tab = with_first_slip()
  expect profile(tab)
    == "303° at 4 kt, 303° at 4 kt, Next to a doubt, 276° at 9 kt, In doubt, "
      + "033° at 4 kt, Next to a doubt"
  tab.click("Finish")
  expect finding(tab, 1) == ["Lowest layer", "033° at 4 kt", "Next to a doubt"]
}

test "a doubt's neighbors are labeled in the briefing, both maps, the field sheet and the CSV" {
  tab = with_first_slip()
  keys: List<Text> = ["In doubt: 197–394 ft", "Next to a doubt: 0–197 ft · 394–591 ft"]
  expect tab.texts(css("figure > p")) == keys
  tab.click("Finish")
  expect tab.texts(css("figure > p")) == keys + keys
  expect tab.texts(css("tbody td:first-child")) == [
    "591–787 ft",
    "394–591 ft Next to a doubt",
    "197–394 ft In doubt",
    "0–197 ft Next to a doubt",
  ]

  tab.click("Copy")
  copied = tab.copied() else ""
  expect copied.lines().has("Lowest layer: 033° at 4 kt. 0–197 ft (Next to a doubt)")
  expect copied.lines().has("394–591 ft: 4 kt from 303°, toward 123° (Next to a doubt)")

  notes: List<Text> = ["Next to a doubt", "In doubt", "Next to a doubt", ""]
  for button in ["Field sheet", "Download CSV"] { tab.click(button) }
  expect tab.texts(css("tbody td:last-child")) == notes
  expect csv.rows(tab.downloads()[0].text(), ',')[1..5].map(cells => cells[7]) == notes
}

test "correcting the first sighting clears every label" {
  tab = with_first_slip()
  tab.click("0:30 seen")
  enter(tab, "123", "45")
  expect profile(tab) == "303° at 4 kt, 303° at 4 kt, 303° at 4 kt, 303° at 4 kt"
}

test "keeping the doubted sighting clears its neighbors' labels" {
  tab = with_first_slip()
  tab.click("Yes, keep it")
  expect profile(tab)
    == "303° at 4 kt, 303° at 4 kt, 276° at 9 kt, Unusual, but checked, 033° at 4 kt"
}

// Only the last layer's two ends move by more than 1.5 m/s for a misreading of 0.1°.
fn far_and_low() -> BrowserTab {
  tab = released()
  tab.type("Units", "ft · kt")
  for _ in 0..9 { sight(tab, "90", "12") }
  sight(tab, "90", "11.5")
  tab
}

test "a far, low balloon's wind is labeled as rough, and isn't questioned" {
  set_time_limit(120s)
  tab = far_and_low()
  expect profile(tab) == "270° at 26 kt, Rough" + ", 270° at 18 kt".repeat(9)
  expect tab.count(css(".question")) == 0
}
