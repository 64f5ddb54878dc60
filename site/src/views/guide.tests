import test_tabs { css, open_tab, wait }
import ../state/speaker { Speaker }
import ../steps { Silence, go_through, hurry_through_guide, key_in, press_and_pause, winds }

with test_tabs, Speaker = Silence {}

test "what's set in each step goes into the winds" {
  tab = open_tab("/")
  tab.click("Start a wind run")
  press_and_pause(tab, "It's level")
  for nudge in ["−10", "−10", "+0.1"] { tab.click("The circle reads {nudge}") }
  press_and_pause(tab, "North reads 340.1°")
  tab.click("Pilot, 30 g")
  tab.click("Free lift +10")
  expect tab.texts(css("output")) == ["135 g", "178 m/min"]
  press_and_pause(tab, "The lift is right")
  tab.click("20 s")
  expect tab.texts(css(".outlook"))
    == ["Climbing 584 ft a minute, the balloon gives you a wind for every 195 ft."]
  tab.click("Count down to release")
  wait(25s)
  key_in(tab, "70.1", "45")
  expect winds(tab) == ["270° at 6 kt"] and tab.texts(css(".profile .height")) == ["195 ft"]
}

test "calling off the release, and going back, lose nothing" {
  tab = open_tab("/")
  tab.click("Start a wind run")
  tab.click(leveling[0])
  tab.click("3 Lift")
  tab.click("Assumed climb +10")
  press_and_pause(tab, "The lift is right")
  tab.click("Count down to release")
  tab.click("Not yet")
  press_and_pause(tab, "Back")
  expect tab.texts(css("output")) == ["20 g", "131 m/min"]
  for _ in 0..2 { press_and_pause(tab, "Back") }
  expect tab.is_checked(leveling[0])
  press_and_pause(tab, "Back")
  expect tab.is_visible("Start a wind run")
}

test "the field sheet says which north was sighted, and where" {
  tab = open_tab("/")
  go_through(tab, ["Start a wind run", "2 North", "true north", "The circle reads +10"])

  hurry_through_guide(tab)
  wait(5s)
  tab.click("Finish")
  tab.click("Field sheet")
  expect tab.has_text(
    css("main"),
    "north at 10.0°. Winds are counted from true north, corrected by 0°.",
  )
}

test "the setup outlasts a reload, and is forgotten once she leaves the guide" {
  tab = open_tab("/")
  go_through(tab, ["Start a wind run", leveling[0], "It's level", "The circle reads +10"])

  tab.reload()
  expect tab.is_visible("North reads 10.0°")
  press_and_pause(tab, "Back")
  expect tab.is_checked(leveling[0])
  press_and_pause(tab, "Back")
  tab.reload()
  expect tab.is_visible("Start a wind run")
}
