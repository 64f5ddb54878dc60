import test_tabs { BrowserTab, css, open_tab, wait }
import ../rules/sample_runs { run_with, seen }
import ../state/speaker { Speaker }
import ../steps {
  Silence, go_through, key_in, miss, opened, press_keys, readouts, released, schedule, sight,
  stored_logbook,
}

with test_tabs, Speaker = Silence {}

test "the keys wait for the call" {
  tab = released()
  wait(29s)
  tab.press("7")
  expect tab.is_disabled("Missed") and readouts(tab) == ["–", "–"]
  wait(1s)
  expect tab.is_enabled("Missed") and schedule(tab) == ["0:30 to type", "1:00 next"]
}

test "a sighting that's typed across two more calls keeps its own moment" {
  tab = released()
  wait(55s)
  press_keys(tab, "12")
  wait(40s)
  expect tab.is_visible("Still on 0:30")
  key_in(tab, "34", "45")
  expect schedule(tab) == ["0:30 seen", "1:00 to type", "1:30 to type", "2:00 next"]
  tab.reload()
  tab.click("0:30 seen")
  expect readouts(tab) == ["123.4°", "45.0°"]
}

test "going on to a later sighting leaves a gap, whose half-typed angle stays with it" {
  tab = released()
  wait(60s)
  press_keys(tab, "8")
  tab.click("1:00 to type")
  expect readouts(tab) == ["–", "–"]
  key_in(tab, "90", "45")
  expect schedule(tab) == ["0:30 missed", "1:00 seen", "1:30 next"]
  tab.click("0:30 missed")
  expect readouts(tab) == ["8°", "–"]
  key_in(tab, "9", "45")
  expect schedule(tab) == ["0:30 seen", "1:00 seen", "1:30 next"]
}

test "an impossible angle isn't saved, and can be erased" {
  tab = released()
  sight(tab, "90", "95")
  expect tab.is_visible("An elevation is 0.1° to 90°.")
  expect schedule(tab) == ["0:30 to type", "1:00 next"]
  tab.click("Erase")
  expect readouts(tab) == ["90°", "9°"] and not tab.is_visible("An elevation is 0.1° to 90°.")
}

test "pressing Save twice doesn't spend the next sighting" {
  tab = released()
  wait(30s)
  press_keys(tab, "9")
  sight(tab, "0", "45")
  wait(each(0ms, 700ms))
  tab.click(css("#enter-key"))
  expect schedule(tab) == ["0:30 seen", "1:00 to type", "1:30 next"]
}

// It's 1:30, and she has gone back to 1:00, which has 59/34.
fn correcting() -> BrowserTab {
  tab = released()
  sight(tab, "90", "45")
  sight(tab, "59", "34")
  wait(30s)
  tab.click("1:00 seen")
  tab
}

fn press_big_key(tab: BrowserTab, is_keyboard: Bool) {
  if is_keyboard { tab.press("enter") } else { tab.click(css("#enter-key")) }
}

test "a bounce on Next doesn't save half of a correction" {
  (tab, is_keyboard) = (correcting(), each(false, true))
  if is_keyboard {
    for key in ["9", "5"] { tab.press(key) }
  } else {
    press_keys(tab, "95")
  }

  press_big_key(tab, is_keyboard)
  wait(200ms)
  press_big_key(tab, is_keyboard)
  expect tab.texts(css(".readout[aria-pressed=true] > *")) == ["Elevation at 1:00", "34.0°"]
  expect not tab.is_visible("Undo")

  if is_keyboard {
    for key in ["4", "3"] { tab.press(key) }
  } else {
    press_keys(tab, "43")
  }

  press_big_key(tab, is_keyboard)
  expect tab.is_visible("1:00 is now 95.0°, 43.0°.")
  expect tab.is_visible("Bearing at 1:30") and readouts(tab) == ["–", "–"]
}

test "a second press of the big key counts after a pause" {
  tab = correcting()
  press_keys(tab, "95")
  tab.click("Next")
  wait(each(600ms, 700ms))
  tab.click("Save")
  expect tab.is_visible("1:00 is now 95.0°, 34.0°.") and tab.is_visible("Undo")
}

test "a bounce on Missed marks no second moment, and doesn't make her wait longer" {
  tab = released()
  sight(tab, "90", "45")
  wait(60s)
  tab.click("Missed")
  wait(200ms)
  tab.click("Missed")
  expect schedule(tab) == ["0:30 seen", "1:00 missed", "1:30 to type", "2:00 next"]
  wait(500ms)
  tab.click("Missed")
  expect schedule(tab) == ["0:30 seen", "1:00 missed", "1:30 missed", "2:00 next"]
}

test "a touch between the keys doesn't make a bounce count" {
  tab = released()
  wait(60s)
  tab.click("Missed")
  tab.fire_event(css(".keys"), "click")
  tab.click("Missed")
  expect schedule(tab) == ["0:30 missed", "1:00 to type", "1:30 next"]
}

table Button | selector: Str {
  big_key    | "#enter-key"
  missed     | ".missed"
  zero       | ".zero"
  point      | "[aria-label=Point]"
  erase      | ".erase"
  bearing    | ".readout:first-child"
  first_call | ".schedule li:first-child button"
  own_tab    | "[role=tab][aria-selected=true]"
}

table Gap    | length: Duration {
  instant    | 0ms
  brief      | 250ms
  borderline | 599ms
  deliberate | 600ms
}

// She presses `button` once after each of these gaps.
data Burst { button: Button, gaps: (Gap, Gap?, Gap?) }

// Only 0:30 is typed, and there are 19 more to type. It's finished, so time changes nothing.
fn with_calls_waiting() -> BrowserTab {
  var flown = run_with([seen(900, 450)])
  flown.finish(flown.moment_of(20))
  tab = opened(flown)
  go_through(tab, ["Keypad", "0:30 seen"])
  tab
}

fn keypad_on(tab: BrowserTab) -> List<Text> {
  tab.texts(css(".message, .readout, #enter-key")) + [stored_logbook(tab)]
}

test "hurried presses do just what slow ones would, without the bounces" (bursts: [Burst; 5]) {
  set_time_limit(120s)
  hurried = with_calls_waiting()
  var meant = List<(Button, List<Text>)>(), since_meant = 0ms
  for burst in bursts {
    for gap in [some(burst.gaps.0), burst.gaps.1, burst.gaps.2].filter_map(it => it) {
      wait(gap.length)
      since_meant += gap.length
      hurried.click(css(burst.button.selector))
      if meant.last() is some((last, before))
          and last == burst.button
          and last is :big_key | :missed
          and since_meant < 600ms {
        expect keypad_on(hurried) == before
      } else {
        meant.push((burst.button, keypad_on(hurried)))
        since_meant = 0ms
      }
    }
  }

  hurried.close()
  slow = with_calls_waiting()
  for (button, after) in meant {
    wait(1s)
    slow.click(css(button.selector))
    expect keypad_on(slow) == after
  }
}

test "one angle can be corrected alone" {
  tab = released()
  sight(tab, "90", "45")
  miss(tab)
  tab.click("0:30 seen")
  tab.click(css(".readout:last-child"))
  press_keys(tab, "44.5")
  tab.click("Save")
  tab.click("0:30 seen")
  expect readouts(tab) == ["90.0°", "44.5°"]
}

test "striking out a sighting can be undone" {
  tab = released()
  sight(tab, "90", "45")
  tab.click("0:30 seen")
  tab.click("Missed")
  expect schedule(tab) == ["0:30 missed", "1:00 next"]
  tab.click("Undo")
  tab.click("0:30 seen")
  expect readouts(tab) == ["90.0°", "45.0°"]
}

test "a correction can be abandoned, and one that's typed by mistake can be undone" {
  tab = released()
  sight(tab, "90", "45")
  tab.click("0:30 seen")
  sight(tab, "95", "44")
  expect tab.is_visible("0:30 is now 95.0°, 44.0°.")
  tab.click("Undo")
  tab.click("0:30 seen")
  press_keys(tab, "1")
  tab.click("Leave it as it is")
  expect tab.is_visible("Read the angles for 1:00")
  tab.click("0:30 seen")
  expect readouts(tab) == ["90.0°", "45.0°"]
}

test "a keyboard works the keys" {
  tab = released()
  wait(30s)
  tab.click("0:30 to type")
  for key in ["9", "1", "backspace", "0", ",", "5", "enter", "4", "5", "enter"] { tab.press(key) }
  tab.click("0:30 seen")
  expect readouts(tab) == ["90.5°", "45.0°"]
}

test "a save from a second tab doesn't move angles that are half typed in the first" {
  tab = released()
  other = open_tab("/")
  wait(60s)
  press_keys(tab, "9")
  key_in(other, "90", "45")
  other.click("It was 0:30")
  key_in(other, "92", "44")
  key_in(tab, "1", "45")
  other.click("0:30 seen")
  tab.click("1:00 seen")
  expect readouts(other) == ["91.0°", "45.0°"] and readouts(tab) == ["92.0°", "44.0°"]
}
