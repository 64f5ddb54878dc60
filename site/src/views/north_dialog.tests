import test_tabs { css, open_tab }
import ../rules/sample_runs { due_east }
import ../state/speaker { Speaker }
import ../steps {
  Silence, attributes, briefed, flown_with_gap, go_through, miss, practicing, readouts, released,
  sight, winds,
}

with test_tabs, Speaker = Silence {}

test "correcting north turns the winds and the track, and nothing else" {
  tab = flown_with_gap()
  tab.click("Correct north")
  for _ in 0..9 { tab.click("Turn clockwise by +10") }
  expect tab.texts(css("output")) == ["+90°"]
  expect tab.is_visible("The lowest wind is now 360° at 2.0 m/s.")
  tab.click("Done")
  tab.reload()
  expect winds(tab) == ["062° at 2.4 m/s", "360° at 2.0 m/s"]
  expect tab.texts(css(".profile .height")) == ["180 m", "60 m"]
  expect attributes(tab, ".leg.averaged", ["x1", "y1", "x2", "y2"]) == ["358", "191", "42", "358"]
  tab.click("0:30 seen")
  expect readouts(tab) == ["90.0°", "45.0°"]
}

test "a sighting that comes after a correction is turned with the rest" {
  tab = flown_with_gap()
  tab.click("Correct north")
  tab.click("Turn clockwise by −1")
  tab.press("escape")
  sight(tab, "135", "45")
  expect winds(tab) == ["314° at 2.0 m/s", "331° at 2.4 m/s", "269° at 2.0 m/s"]
}

test "the wind that's quoted says so if it's averaged or in doubt" {
  tab = released()
  miss(tab)
  sight(tab, "90", "4.5")
  tab.click("Correct north")
  expect tab.is_visible(
    "The lowest wind is now 270° at 25.4 m/s (Averaged: 0:30 missed; In doubt)."
  )
}

test "presses in two tabs add up, and naming north turns nothing" {
  tab = flown_with_gap()
  other = open_tab("/")
  tab.click("Correct north")
  other.click("Correct north")
  tab.click("Turn clockwise by +10")
  other.click("Turn clockwise by +1")
  tab.click("true north")
  other.click("Turn clockwise by −10")
  tab.click("Done")
  expect winds(tab) == ["333° at 2.4 m/s", "271° at 2.0 m/s"]
}

test "printing while it's open gives a practice flight's briefing, with its warning" {
  set_time_limit(120s)
  tab = practicing()
  go_through(tab, ["Skip the wait", "Type it for me", "Save", "Finish", "Correct north"])

  expect tab.screen().contains("Turn clockwise by")
  tab.set_printing(true)
  expect not tab.screen().contains("Turn clockwise by")
  expect tab.is_visible("Practice winds, not for flight") and tab.is_visible("Lowest layer")
}

test "the printout has a correction that she has just made" {
  set_time_limit(120s)
  tab = briefed(due_east([182, 216, 231, 238, 244]))
  go_through(tab, ["Correct north", "Turn clockwise by +10"])
  tab.set_printing(true)
  expect not tab.screen().contains("Turn clockwise by")
  expect tab.texts(css(".findings > :first-child > *"))
    == ["Lowest layer", "280° at 12 kt", "0–197 ft"]
}
