// A glove's bounce acts once, in the setup, on a question and on the keypad.
import test_tabs { BrowserTab, css, open_tab, wait }
import ../rules/sample_runs { run_with, seen }
import ../state/speaker { Speaker }
import ../steps {
  Silence, after_forgetting, answers_offered, go_through, key_in, opened, press_keys, readouts,
  released, schedule, sight, stored_logbook, with_slip,
}
import ./guide { Step }

with test_tabs, Speaker = Silence {}

const forward = css("footer .primary")

test "a double press neither skips sighting north nor starts the countdown" {
  (step, title) = each(("1 Level", "Sight north"), ("3 Lift", "Ready to let go"))
  tab = open_tab("/")
  go_through(tab, ["Start a wind run", step, forward])
  wait(150ms)
  tab.click(forward)
  expect tab.texts(css("h1")) == [title] and tab.count(css(".countdown")) == 0
}

test "on every step, either button ignores a press for 0.6 s after either was taken" {
  set_time_limit(120s)
  (from, first) = each((0, 1), (1, 1), (2, 1), (1, -1), (2, -1), (3, -1))
  second = each(1, -1)
  tab = open_tab("/")
  go_through(tab, ["Start a wind run", css("nav :nth-child({from + 1})"), button_for(first)])

  // The presses that are ignored don't make the wait longer.
  for pause in [0ms, 150ms, 440ms] {
    wait(pause)
    tab.click(button_for(second))
    expect tab.texts(css("h1")) == [title_at(from + first)]
  }

  wait(10ms)
  tab.click(button_for(second))
  expect tab.texts(css("h1")) == [title_at(from + first + second)]
}

fn button_for(steps: Int) -> Str {
  if steps > 0 { forward } else { "Back" }
}

// The first screen comes before the steps, and the run after them.
fn title_at(place: Int) -> Text {
  if place < 0 { "Pilot Balloon Wind Run" } else { Step.all.get(place)?.title else "Wind run" }
}

test "the numbered steps neither wait nor make the buttons wait" {
  tab = open_tab("/")
  go_through(tab, ["Start a wind run", "2 North", forward])
  expect tab.is_visible("Check the lift")
  tab.click("1 Level")
  expect tab.is_visible("Level the theodolite")
}

test "a numbered step in between doesn't end the setup's wait" {
  tab = open_tab("/")
  tab.click("Start a wind run")
  for button in ["It's level", "3 Lift", "The lift is right"] {
    wait(100ms)
    tab.click(button)
  }

  expect tab.texts(css("h1")) == ["Check the lift"]
  wait(500ms)
  tab.click("The lift is right")
  expect tab.texts(css("h1")) == ["Ready to let go"]
}

test "after “Yes, keep it”, that button waits and shows it, but “Retype it” doesn't wait" {
  tab = with_slip()
  sight(tab, "123", "45")
  expect tab.is_visible("Was 1:30 really 123.0°, 45.0°?")
  tab.click("Yes, keep it")
  wait(200ms)
  tab.fire_event("Yes, keep it", "click")
  expect tab.is_visible("Was 1:00 really 213.0°, 45.0°?")
  expect tab.texts(css("[aria-busy=true]")) == ["Yes, keep it"]
  tab.click("Retype it")
  expect tab.is_visible("Correcting 1:00")

  // The wait went with the question.
  go_through(tab, ["Leave it as it is", "Yes, keep it"])
  expect answers_offered(tab) == []
}

test "a double press keeps only the sighting that she was asked about" {
  tab = with_slip()
  sight(tab, "123", "45")
  tab.double_click("Yes, keep it")
  expect tab.texts(css(".profile small"))
    == ["Unusual, but checked", "Next to a doubt", "In doubt", "Next to a doubt"]
}

test "each question takes an answer of its own, however the presses bounce" {
  set_time_limit(120s)
  tab = with_slip()
  for _ in 0..2 { sight(tab, "123", "45") }
  (is_keyboard, bounce) = (each(false, true), each(0ms, 150ms, 400ms))
  for left in [2, 1] {
    tab.click("Yes, keep it")
    wait(bounce)
    if is_keyboard { tab.press("enter") } else { tab.fire_event("Yes, keep it", "click") }
    expect tab.count(css(".profile small", text: "In doubt")) == left
    wait(1s)
  }
}

test "a double press of either moment doesn't answer the doubt that follows" {
  tab = after_forgetting()
  key_in(tab, "270", "20")
  tab.click(each("It was 1:00", "It was 1:30"))
  wait(150ms)
  go_through(tab, ["Retype it", "Yes, keep it"])
  expect answers_offered(tab) == ["Retype it", "Yes, keep it"]
  wait(450ms)
  tab.click("Yes, keep it")
  expect answers_offered(tab) == []
}

test "pressing Save twice doesn't spend the next sighting" {
  tab = released()
  wait(30s)
  press_keys(tab, "9")
  sight(tab, "0", "45")
  wait(each(0ms, 700ms))
  tab.click(css("#enter-key"))
  expect schedule(tab) == ["0:30 seen", "1:00 to type", "1:30 next"]
}

test "a second press of Save doesn't hide the question" {
  tab = released()
  wait(30s)
  tab.click("9")
  sight(tab, "0", "4.5")
  wait(each(0ms, 700ms))
  tab.click(css("#enter-key"))
  expect tab.is_visible("Was 0:30 really 90.0°, 4.5°?")
}

// It's 1:30, and she has gone back to 1:00, which has 59/34.
fn correcting() -> BrowserTab {
  tab = released()
  sight(tab, "90", "45")
  sight(tab, "59", "34")
  wait(30s)
  tab.click("1:00 seen")
  tab
}

fn press_big_key(tab: BrowserTab, is_keyboard: Bool) {
  if is_keyboard { tab.press("enter") } else { tab.click(css("#enter-key")) }
}

test "a bounce on Next doesn't save half of a correction" {
  (tab, is_keyboard) = (correcting(), each(false, true))
  if is_keyboard {
    for key in ["9", "5"] { tab.press(key) }
  } else {
    press_keys(tab, "95")
  }

  press_big_key(tab, is_keyboard)
  wait(200ms)
  press_big_key(tab, is_keyboard)
  expect tab.texts(css(".readout[aria-pressed=true] > *")) == ["Elevation at 1:00", "34.0°"]
  expect not tab.is_visible("Undo")

  if is_keyboard {
    for key in ["4", "3"] { tab.press(key) }
  } else {
    press_keys(tab, "43")
  }

  press_big_key(tab, is_keyboard)
  expect tab.is_visible("1:00 is now 95.0°, 43.0°.")
  expect tab.is_visible("Bearing at 1:30") and readouts(tab) == ["–", "–"]
}

test "a second press of the big key counts after a pause" {
  tab = correcting()
  press_keys(tab, "95")
  tab.click("Next")
  wait(each(600ms, 700ms))
  tab.click("Save")
  expect tab.is_visible("1:00 is now 95.0°, 34.0°.") and tab.is_visible("Undo")
}

test "a bounce on Missed marks no second moment, and doesn't make her wait longer" {
  tab = released()
  sight(tab, "90", "45")
  wait(60s)
  tab.click("Missed")
  wait(200ms)
  tab.click("Missed")
  expect schedule(tab) == ["0:30 seen", "1:00 missed", "1:30 to type", "2:00 next"]
  wait(500ms)
  tab.click("Missed")
  expect schedule(tab) == ["0:30 seen", "1:00 missed", "1:30 missed", "2:00 next"]
}

test "on the keypad, a press of anything else in between ends the wait" {
  tab = released()
  wait(60s)
  go_through(tab, each<List<Text>>([], ["reload"], ["Finish", "Resume"]))
  for button in ["Missed", each<Text>("1:00 to type", css("h1"), "Erase", "Next"), "Missed"] {
    tab.click(button)
    wait(100ms)
  }

  expect schedule(tab) == ["0:30 missed", "1:00 missed", "1:30 next"]
}

test "leaving the keypad and coming back ends the wait too" {
  tab = released()
  wait(90s)
  go_through(tab, ["Missed", "Finish", "Keypad", "Missed", "Briefing", "Keypad", "Missed"])
  expect schedule(tab) == ["0:30 missed", "1:00 missed", "1:30 missed"]
}

test "a touch between the keys doesn't make a bounce count" {
  tab = released()
  wait(60s)
  tab.click("Missed")
  tab.fire_event(css(".keys"), "click")
  tab.click("Missed")
  expect schedule(tab) == ["0:30 missed", "1:00 to type", "1:30 next"]
}

table Button | selector: Str {
  big_key    | "#enter-key"
  missed     | ".missed"
  zero       | ".zero"
  point      | "[aria-label=Point]"
  erase      | ".erase"
  bearing    | ".readout:first-child"
  first_call | ".schedule li:first-child button"
  own_tab    | "[role=tab][aria-selected=true]"
}

table Gap    | length: Duration {
  instant    | 0ms
  brief      | 250ms
  borderline | 599ms
  deliberate | 600ms
}

// She presses `button` once after each of these gaps.
data Burst { button: Button, gaps: (Gap, Gap?, Gap?) }

// Only 0:30 is typed, and there are 19 more to type. It's finished, so time changes nothing.
fn with_calls_waiting() -> BrowserTab {
  var flown = run_with([seen(900, 450)])
  flown.finish(flown.moment_of(20))
  tab = opened(flown)
  go_through(tab, ["Keypad", "0:30 seen"])
  tab
}

fn keypad_on(tab: BrowserTab) -> List<Text> {
  tab.texts(css(".message, .readout, #enter-key")) + [stored_logbook(tab)]
}

test "hurried presses do just what slow ones would, without the bounces" (bursts: [Burst; 5]) {
  set_time_limit(120s)
  hurried = with_calls_waiting()
  var meant = List<(Button, List<Text>)>(), since_meant = 0ms
  for burst in bursts {
    for gap in [some(burst.gaps.0), burst.gaps.1, burst.gaps.2].filter_map(it => it) {
      wait(gap.length)
      since_meant += gap.length
      hurried.click(css(burst.button.selector))
      if meant.last() is some((last, before))
          and last == burst.button
          and last is :big_key | :missed
          and since_meant < 600ms {
        expect keypad_on(hurried) == before
      } else {
        meant.push((burst.button, keypad_on(hurried)))
        since_meant = 0ms
      }
    }
  }

  hurried.close()
  slow = with_calls_waiting()
  for (button, after) in meant {
    wait(1s)
    slow.click(css(button.selector))
    expect keypad_on(slow) == after
  }
}
