// Finishing, resuming and reloading leave the keypad on the moment that she picked.
import test_tabs { BrowserTab, css, open_tab, wait }
import ./state/speaker { Speaker }
import ./steps {
  Silence, go_through, hurry_through_guide, key_in, press_keys, readouts, released, schedule, sight,
  winds,
}

with test_tabs, Speaker = Silence {}

// It's 1:30, which is still to type.
fn after_two_sightings() -> BrowserTab {
  tab = released()
  tab.type("Units", "ft · kt")
  sight(tab, "90", "45")
  sight(tab, "95", "40")
  wait(30s)
  tab
}

test "a correction that she has begun is filed under its own moment" {
  tab = after_two_sightings()
  go_through(
    tab,
    each<List<Text>>(
      ["1:00 seen", "9", "5", "Next", "Finish", "Keypad"],
      ["1:00 seen", "9", "5", "Next", "reload"],
      ["Finish", "Keypad", "1:00 seen", "9", "5", "Next", "Resume"],
      ["1:00 seen", "9", "5", "Next", "Finish", "reload", "Keypad"],
    ),
  )
  expect tab.is_visible("Bearing at 1:00") and readouts(tab) == ["95°", "40.0°"]
  go_through(tab, ["4", "3", "Save"])
  expect tab.is_visible("1:00 is now 95.0°, 43.0°.") and tab.is_visible("Undo")
  expect winds(tab) == ["279° at 4 kt", "270° at 4 kt"]
  expect schedule(tab)[..3] == ["0:30 seen", "1:00 seen", "1:30 to type"]
}

test "a pick stays with nothing typed, and still counts as her own" {
  tab = after_two_sightings()
  wait(60s)
  tab.click("2:00 to type")
  go_through(tab, each<List<Text>>(["Finish", "Keypad"], ["reload"], ["Finish", "Resume"]))
  key_in(tab, "101", "40")
  expect schedule(tab)[2..5] == ["1:30 missed", "2:00 seen", "2:30 to type"]
}

test "a later moment keeps both of its angles through a finish" {
  tab = released()
  sight(tab, "90", "45")
  wait(60s)
  go_through(tab, ["1:30 to type", "1", "0", "1", "Next", "4", "0", "Finish", "Keypad"])
  expect tab.is_visible("Bearing at 1:30") and readouts(tab) == ["101°", "40°"]
  go_through(tab, ["Save", "1:30 seen"])
  expect schedule(tab) == ["0:30 seen", "1:00 missed", "1:30 seen"]
  expect readouts(tab) == ["101.0°", "40.0°"]
}

test "finishing leaves a moment that hasn't been called, and resuming doesn't pick it again" {
  tab = released()
  sight(tab, "90", "45")
  wait(5s)
  go_through(tab, ["1:00 next", "Finish", "Keypad"])
  expect tab.is_visible("Nothing left to type")
  wait(60s)
  tab.click("Resume")
  key_in(tab, "101", "40")
  expect tab.texts(css(".question button")) == ["It was 1:00", "It was 1:30"]
}

test "retyping a doubted sighting's own angles still stands by them" {
  tab = released()
  sight(tab, "90", "4.5")
  tab.click("Retype it")
  go_through(tab, each<List<Text>>(["Finish", "Keypad"], ["reload"]))
  key_in(tab, "90", "4.5")
  expect tab.texts(css(".profile small")) == ["Unusual, but checked"]
}

test "half-typed angles stay on a moment that a second tab has saved" {
  tab = after_two_sightings()
  press_keys(tab, "101")
  key_in(open_tab("/"), "100", "40")
  go_through(tab, each<List<Text>>(["Finish", "Keypad"], ["reload"]))
  expect tab.is_visible("Bearing at 1:30") and readouts(tab) == ["101°", "40.0°"]
}

test "a pick is for its own run and tab alone, and is there when she opens that run again" {
  tab = after_two_sightings()
  tab.click("0:30 seen")
  expect open_tab("/").is_visible("Bearing at 1:30")
  tab.click("1:00 seen")
  go_through(tab, ["Finish", "All runs", "Start a wind run"])
  hurry_through_guide(tab)
  wait(70s)
  expect tab.is_visible("Bearing at 0:30")
  go_through(tab, ["Finish", "All runs", css("li:last-child .open"), "Keypad"])
  expect tab.is_visible("Bearing at 1:00")
}

test "a pick holds, and is let go of, even if the browser's storage is full" {
  tab = after_two_sightings()
  tab.click("0:30 seen")
  tab.set_storage_full(true)
  go_through(tab, ["1:00 seen", "9", "5", "Next", "Finish", "Resume"])
  expect tab.is_visible("Bearing at 1:00") and readouts(tab) == ["95°", "40.0°"]
  go_through(tab, ["4", "3", "Save"])
  expect tab.is_visible("1:00 is now 95.0°, 43.0°.") and tab.is_visible("Bearing at 1:30")
}
