import test_tabs { BrowserTab, css, open_tab, wait }
import ../rules/run { Sighting }
import ../rules/sample_runs { run_with, seen }
import ../rules/wording { Units }
import ../state/speaker { Speaker }
import ../steps { Silence, key_in, miss, released, schedule, showing, sight, winds, with_slip }

with test_tabs, Speaker = Silence {}

fn asked(tab: BrowserTab) -> List<Text> { tab.texts(css(".question strong, .question p")) }

test "a slip is questioned at once, and retyping it settles the question" {
  tab = with_slip()
  expect asked(tab) == [
    "Was 1:00 really 213.0°, 45.0°?",
    "The wind would jump to 060° at 4.5 m/s. Had it held steady, you'd have read 123.0°, 45.0°. "
      + "The slip may be at 0:30, which has 123.0°, 45.0°.",
  ]
  expect schedule(tab) == ["0:30 seen", "1:00 in doubt", "1:30 next"]
  expect tab.texts(css(".profile small")) == ["In doubt", "Next to a doubt"]
  tab.click("Retype it")
  key_in(tab, "123", "")
  expect tab.is_visible("1:00 is now 123.0°, 45.0°.")
  expect asked(tab) == [] and winds(tab) == ["303° at 2.0 m/s", "303° at 2.0 m/s"]
}

test "a jump in the second layer, and no other question, quotes the first layer's sighting" {
  (slip, right) = (seen(2130, 450), seen(1230, 450))
  (sightings, time, quoted) = each<(List<Sighting?>, Str, Str?)>(
    ([slip, right, right, right], "1:00", "0:30, which has 213.0°, 45.0°."),
    ([none, slip, none, right], "2:00", "1:00, which has 213.0°, 45.0°."),
    ([right, right, slip], "1:30", none),
    ([none, seen(0, 45)], "1:00", none),
  )
  question = asked(showing(run_with(sightings)))
  expect question[0].starts_with("Was {time} really")
  expect question[1].cut_text(" The slip may be at ").1 == quoted
}

test "a sighting that she stands by is kept as it is, and not asked about again" {
  tab = with_slip()
  tab.click("Yes, keep it")
  tab.reload()
  expect asked(tab) == [] and winds(tab) == ["060° at 4.5 m/s", "303° at 2.0 m/s"]
  expect tab.texts(css(".profile small")) == ["Unusual, but checked"]
}

test "a question can wait, and striking out the slip clears the doubt that it cast on the next" {
  tab = with_slip()
  sight(tab, "123", "45")
  expect schedule(tab) == ["0:30 seen", "1:00 in doubt", "1:30 in doubt", "2:00 next"]
  expect asked(tab)[0] == "Was 1:30 really 123.0°, 45.0°?"
  tab.click("1:00 in doubt")
  tab.click("Missed")
  expect asked(tab) == [] and tab.texts(css(".profile small")) == ["Averaged: 1:00 missed"]
}

test "a first elevation with its point misplaced is questioned" {
  tab = released()
  sight(tab, "90", "4.5")
  expect asked(tab)[1]
    == "That makes the wind 270° at 25.4 m/s, which is unusually strong. Check the elevation."
}

test "a question about a wind across a gap says that it's averaged, and still fits a phone" {
  set_time_limit(120s)
  tab = released()
  tab.resize(375, 740)
  sight(tab, "123", "45")
  miss(tab)
  sight(tab, "303", "45")
  expect asked(tab)[1].starts_with("The averaged wind would jump to 123° at 4.0 m/s. ")
  (room, question) = (tab.bounding_box(css(".message")), tab.bounding_box(css(".question")))
  expect question.height <= room.height
}

test "a kept sighting is in doubt again while a change below it gives it another wind" {
  tab = released()
  tab.type("Units", "ft · kt")
  for elevation in ["45", "45", "28"] { sight(tab, "90", elevation) }
  tab.click("Yes, keep it")
  top_layer = css(".profile li:first-child div > *")
  expect tab.texts(top_layer) == ["270° at 14 kt", "Unusual, but checked"]
  tab.click("1:00 seen")
  key_in(tab, "270", "20")
  expect tab.texts(top_layer) == ["270° at 43 kt", "In doubt"]
  tab.click("Yes, keep it")
  expect asked(tab)[0] == "Was 1:30 really 90.0°, 28.0°?" and asked(tab)[1].contains("43 kt")
  tab.click("Undo")
  expect asked(tab) == [] and tab.texts(top_layer) == ["270° at 14 kt", "Unusual, but checked"]
}

test "retyping the same angles keeps them, and other unlikely ones or none at all don't" {
  (bearing, elevation, note) = each(
    ("213", "45", "Unusual, but checked"),
    ("213", "", "Unusual, but checked"),
    ("214", "45", "In doubt"),
    ("213", "46", "In doubt"),
    ("", "", "In doubt"),
  )
  tab = with_slip()
  tab.click("Retype it")
  key_in(tab, bearing, elevation)
  below: List<Text> = if note == "In doubt" { ["Next to a doubt"] } else { [] }
  expect tab.texts(css(".profile small")) == [Text(note)] + below
  expect tab.is_visible("Retype it") == (note == "In doubt")
}

test "saving a kept sighting unchanged leaves it checked" {
  tab = with_slip()
  tab.click("Yes, keep it")
  tab.click("1:00 seen")
  key_in(tab, each("", "213"), "")
  expect asked(tab) == [] and tab.texts(css(".profile small")) == ["Unusual, but checked"]
}

test "a retype doesn't vouch for a wind that a second tab has changed meanwhile" {
  tab = with_slip()
  other = open_tab("/")
  tab.click("Retype it")
  other.click("0:30 seen")
  key_in(other, "33", "")
  key_in(tab, "213", "45")
  expect asked(tab)[1].starts_with("The wind would jump to 033° at 6.0 m/s.")
}

test "a doubt's label follows its wind into the briefing and the field sheet" {
  tab = with_slip()
  note = each("In doubt", "Unusual, but checked")
  if note != "In doubt" {
    tab.click("Yes, keep it")
    expect tab.texts(css(".latest")) == ["60–120 m: 060° at 4.5 m/s · {note}"]
  }

  tab.click("Finish")
  below: List<Text> = if note == "In doubt" { ["Next to a doubt"] } else { [] }
  own: List<Text> = [note]
  expect tab.texts(css("tbody td:first-child > *")) == ["60–120 m", note, "0–60 m"] + below

  // The findings are the lowest layer, the strongest, and two that rest on both.
  expect tab.texts(css(".findings .note")) == below + own + below + own + below + own
  tab.click("Field sheet")
  expect tab.texts(css("tbody td:last-child")) == [below.join(""), note]
}

test "the question steps aside only for typing, or for an earlier moment" {
  set_time_limit(120s)
  tab = with_slip()
  wait(60s)
  idle_presses: List<Text> = [
    "Next", "Erase", css(".readout:last-child"), css(".readout:first-child"),
    "1:30 to type", "2:00 to type", "2:30 next",
  ]
  busy_presses: List<Text> = ["7", "Point", "0:30 seen", "1:00 in doubt"]
  press = (idle_presses + busy_presses)[each(0..11)]
  tab.click(press)
  expect tab.is_visible("Was 1:00 really 213.0°, 45.0°?") == idle_presses.has(press)
}

test "the longest questions leave their buttons whole, on a phone and beside the maps" {
  set_time_limit(120s)
  slip = seen(2130, each(150, 1))
  below = List.filled(19, each(seen(1230, 450), none))
  tab = showing(run_with(below + [seen(1230, 450), none, slip]))
  for (width, height) in [(360, 740), (375, 740), (800, 1000), (1280, 800)] {
    tab.resize(width, height)
    for units in Units.all {
      tab.type("Units", units.label())
      expect tab.bounding_box(css(".question")).height <= tab.bounding_box(css(".message")).height
    }
  }
}
