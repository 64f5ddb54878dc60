// She can't scroll in gloves between calls, so all that she needs then is in view at once.
import test_tabs { BrowserTab, css, open_tab, wait }
import ./rules/sample_runs { run_with, seen }
import ./state/speaker { Speaker }
import ./steps { Silence, go_through, hurry_through_guide, key_in, released, showing, sight }

with test_tabs, Speaker = Silence {}

fn expect_all_in_view(tab: BrowserTab, height: Int) {
  keys = tab.bounding_boxes(css(".keys button"))
  expect keys.size == 14 and keys.all(key => key.height >= 48.0)
  parts = keys + tab.bounding_boxes(css(".countdown, .message, .readout"))
  for part in parts {
    expect part.y >= 0.0 and part.y + part.height <= F64(height)
    expect parts.count(other => other.overlaps(part)) == 1
  }

  expect tab.bounding_box(css(".message > *")).height <= tab.bounding_box(css(".message")).height
  expect not tab.overflows_horizontally(css("html"))
}

test "at 375×553 the countdown, both angles and every key are in view" {
  set_time_limit(120s)
  tab = open_tab("/")
  tab.resize(375, 553)

  // The setup is longer than the screen, so she comes from it scrolled down.
  tab.click("Start a wind run")
  hurry_through_guide(tab)
  wait(35s)
  expect tab.is_visible(css("[role=timer]")) and tab.count(css(".readout b")) == 2
  expect_all_in_view(tab, 553)
}

test "at any height from 553 px, each kind of question is in view too, and moves no key" {
  set_time_limit(120s)
  height = each(553, 599, 600, 667, 739, 740)
  tab = released()
  tab.resize(375, height)
  tab.type("Units", "ft · kt")
  keys = tab.bounding_boxes(css(".keys button"))
  for bearing in ["213", "123", "123", "123"] { sight(tab, bearing, "45") }
  expect tab.has_text(css(".question"), "The slip may be at 0:30, which has 213.0°, 45.0°.")
  expect_all_in_view(tab, height)
  expect tab.bounding_boxes(css(".keys button")) == keys

  wait(63s)
  key_in(tab, "100", "40")
  expect tab.is_visible("It was 3:00")
  expect_all_in_view(tab, height)
  expect tab.bounding_boxes(css(".keys button")) == keys
}

test "the longest questions are in view with the keys, also once the run is finished" {
  set_time_limit(120s)
  tab = showing(run_with(List.filled(19, none) + [seen(1230, 450), none, seen(2130, 100)]))
  tab.resize(375, 553)
  tab.type("Units", "m · km/h")
  if each(false, true) { go_through(tab, ["Finish", "Keypad"]) }

  expect tab.is_visible("Retype it")
  expect_all_in_view(tab, 553)
  key_in(tab, "359.9", "88.8")
  expect tab.is_visible("It was 45:00")
  expect_all_in_view(tab, 553)
}

test "a correction's notice doesn't cover the countdown" {
  set_time_limit(120s)
  tab = released()
  tab.resize(375, 553)
  sight(tab, "90", "4.5")
  tab.click("Retype it")
  key_in(tab, "190", "45")
  wait(1s)
  expect_all_in_view(tab, 553)
  expect not tab.bounding_box(css(".toast")).overlaps(tab.bounding_box(css(".countdown")))
}
