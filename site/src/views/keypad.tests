// Typing on the keys, correcting a sighting, and undoing that.
import test_tabs { css, open_tab, wait }
import ../state/speaker { Speaker }
import ../steps {
  Silence, key_in, miss, press_and_pause, press_keys, readouts, released, schedule, sight,
  stored_run,
}

with test_tabs, Speaker = Silence {}

test "the keys wait for the call" {
  tab = released()
  wait(29s)
  tab.press("7")
  expect tab.is_disabled("Missed") and readouts(tab) == ["–", "–"]
  wait(1s)
  expect tab.is_enabled("Missed") and schedule(tab) == ["0:30 to type", "1:00 next"]
}

test "an impossible angle isn't saved, and can be erased" {
  tab = released()
  sight(tab, "90", "95")
  expect tab.is_visible("An elevation is 0.1° to 90°.")
  expect schedule(tab) == ["0:30 to type", "1:00 next"]
  tab.click("Erase")
  expect readouts(tab) == ["90°", "9°"] and not tab.is_visible("An elevation is 0.1° to 90°.")
}

test "a keyboard works the keys" {
  tab = released()
  wait(30s)
  tab.click("0:30 to type")
  for key in ["9", "1", "backspace", "0", ",", "5", "enter", "4", "5", "enter"] { tab.press(key) }
  tab.click("0:30 seen")
  expect readouts(tab) == ["90.5°", "45.0°"]
}

test "one angle can be corrected alone" {
  tab = released()
  sight(tab, "90", "45")
  miss(tab)
  tab.click("0:30 seen")
  tab.click(css(".readout:last-child"))
  press_keys(tab, "44.5")
  tab.click("Save")
  tab.click("0:30 seen")
  expect readouts(tab) == ["90.0°", "44.5°"]
}

test "striking out a sighting can be undone" {
  tab = released()
  sight(tab, "90", "45")
  tab.click("0:30 seen")
  tab.click("Missed")
  expect schedule(tab) == ["0:30 missed", "1:00 next"]
  tab.click("Undo")
  tab.click("0:30 seen")
  expect readouts(tab) == ["90.0°", "45.0°"]
}

test "a correction can be abandoned, and one that's typed by mistake can be undone" {
  tab = released()
  sight(tab, "90", "45")
  tab.click("0:30 seen")
  sight(tab, "95", "44")
  expect tab.is_visible("0:30 is now 95.0°, 44.0°.")
  tab.click("Undo")
  tab.click("0:30 seen")
  press_keys(tab, "1")
  tab.click("Leave it as it is")
  expect tab.is_visible("Read the angles for 1:00")
  tab.click("0:30 seen")
  expect readouts(tab) == ["90.0°", "45.0°"]
}

test "the next sighting, typed over one that she meant to retype, can be undone" {
  tab = released()
  sight(tab, "90", "4.5")
  tab.click("Retype it")
  sight(tab, "95", "44")
  tab.click("Undo")
  expect tab.is_visible("Was 0:30 really 90.0°, 4.5°?")
}

test "an Undo that replaces a later correction can be undone too" {
  tab = released()
  other = open_tab("/")
  sight(tab, "90", "45")
  tab.click("0:30 seen")
  tab.click("Missed")
  other.click("0:30 missed")
  key_in(other, "92", "44")
  tab.click("Undo")
  tab.click("Undo")
  tab.click("0:30 seen")
  expect readouts(tab) == ["92.0°", "44.0°"]
}

test "whatever replaces a saved sighting of any kind can be undone, and so can that" {
  set_time_limit(120s)
  tab = released()
  (elevation, is_kept) = each(("45", false), ("4.5", false), ("4.5", true))
  sight(tab, "90", elevation)
  if is_kept { tab.click("Yes, keep it") }
  before = stored_run(tab).sighting(1)
  tab.click(css(".schedule li:first-child button"))
  for key in each("Missed", "7 Next Save", "Next 3 Save", "7 Next 3 0 Save").split(' ') {
    press_and_pause(tab, key)
  }

  after = stored_run(tab).sighting(1)
  expect after != before
  tab.click("Undo")
  expect stored_run(tab).sighting(1) == before and tab.is_visible("Undo") == (after is not none)
  if after is none { return }
  tab.click("Undo")
  expect stored_run(tab).sighting(1) == after
}
