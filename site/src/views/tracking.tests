import test_tabs { css, wait }
import ../state/speaker { Speaker }
import ../steps { Silence, attributes, flown_with_gap, key_in, miss, released, winds }

with test_tabs, Speaker = Silence {}

test "nothing is drawn until something has been seen" {
  tab = released()
  miss(tab)
  expect tab.is_visible("The first layer appears with the first sighting.")
  expect tab.count(css(".leg")) == 0
}

test "the profile has each layer's wind, and labels the one across a gap" {
  // The upper layer's drift is 67.3 m east and 127.3 m south, in 60 s.
  tab = flown_with_gap()
  expect winds(tab) == ["332° at 2.4 m/s", "270° at 2.0 m/s"]
  expect tab.texts(css(".profile .height")) == ["180 m", "60 m"]
  expect tab.texts(css(".profile small")) == ["Averaged: 1:00 missed"]
  expect attributes(tab, ".profile .averaged path", ["transform"]) == ["rotate(152.1)"]
  expect attributes(tab, ".profile .averaged .bar", ["style"])[0].contains("48%")
  expect attributes(tab, ".profile .averaged", ["style"])[0].contains("span 2")
  expect tab.texts(css(".latest")) == ["60–180 m: 332° at 2.4 m/s · Averaged: 1:00 missed"]
  tab.type("Units", "ft · kt")
  expect winds(tab) == ["332° at 5 kt", "270° at 4 kt"]
  expect tab.texts(css(".profile .height")) == ["591 ft", "197 ft"]
}

test "the track is to scale with north up, and has no dot for a missed sighting" {
  // 127.3 m fills the 316 units between the margins, so 60 m is 149 and 50 m is 124.1.
  tab = flown_with_gap()
  ends = ["x1", "y1", "x2", "y2"]
  expect attributes(tab, ".leg:not(.averaged)", ends) == ["42", "42", "191", "42"]
  expect attributes(tab, ".leg.averaged", ends) == ["191", "42", "358", "358"]
  expect tab.texts(css(".track .label")) == ["0:30", "gap, averaged", "1:30"]
  expect tab.texts(css(".gap-key")) == ["Dotted lines are averaged across a gap: 60–180 m"]
  expect tab.count(css(".fix")) == 2
  expect tab.is_visible("North is up · rings every 50 m")
  expect attributes(tab, ".rings circle:first-child", ["cx", "cy", "r"]) == ["42", "42", "124.1"]
}

test "typing everything ten minutes late gives the same winds" {
  tab = released()
  wait(10m)
  key_in(tab, "90", "45")
  tab.click("It was 0:30")
  tab.click("Missed")
  key_in(tab, "135", "45")
  expect winds(tab) == ["332° at 2.4 m/s", "270° at 2.0 m/s"]
  expect tab.texts(css(".profile .height")) == ["180 m", "60 m"]
}

test "filling a gap splits its layer, and takes the label away" {
  tab = flown_with_gap()
  tab.click("1:00 missed")
  key_in(tab, "120", "45")
  expect winds(tab) == ["341° at 2.4 m/s", "324° at 2.5 m/s", "270° at 2.0 m/s"]
  expect tab.count(css(".averaged, .profile small, .gap-key")) == 0
}
