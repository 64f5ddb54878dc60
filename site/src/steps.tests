// The steps that the page tests share.
import json
import test_tabs { BrowserTab, css, open_tab, wait }
import ./rules/choices { Choices, Setting }
import ./rules/cues { Cue }
import ./rules/logbook { Logbook }
import ./rules/run { Run }
import ./rules/wording { degrees }
import ./state/speaker { Speaker }

// With this for a speaker, a test runs in the simulated browser, which is much quicker.
pub data Silence {}

pub Silence is Speaker {
  fn wake(self) {}
  fn play(self, _cue: Cue) {}
}

// Presses each of these buttons in turn, with no pause. "reload" reloads the tab.
pub fn go_through(tab: BrowserTab, buttons: [Text]) {
  for button in buttons {
    if button == "reload" { tab.reload() } else { tab.click(button) }
  }
}

// For a button after which the next press would otherwise be taken for a bounce.
pub fn press_and_pause(tab: BrowserTab, button: Str) {
  tab.click(button)
  wait(1s)
}

// Goes from the guide's first step to the countdown, with a climb of 120 m a minute.
pub fn hurry_through_guide(tab: BrowserTab) {
  tab.click("3 Lift")
  if not tab.is_visible("120 m/min") { tab.click("Assumed climb −1") }
  press_and_pause(tab, "The lift is right")
  tab.click("Count down to release")
}

// Returns a tab at the moment of release, whose balloon climbs 60 m in each 30 s interval.
pub fn released() -> BrowserTab {
  tab = open_tab("/")
  tab.click("Start a wind run")
  hurry_through_guide(tab)
  tab.type("Units", "m · m/s")
  wait(5s)
  tab
}

// Returns a tab in which every one of this run's sightings has been typed or missed on time.
pub fn typed_in(flown: Run, units: Str = "ft · kt") -> BrowserTab {
  tab = released()
  tab.type("Units", units)
  for line in flown.sightings {
    if line is some(sighting) {
      sight(tab, degrees(sighting.bearing), degrees(sighting.elevation))
    } else {
      miss(tab)
    }
  }

  tab
}

// Returns a tab that finds this text where the logbook is saved.
pub fn with_logbook(text: Str) -> BrowserTab {
  tab = open_tab("/")
  tab.store(:unsent, "logbook", text)
  tab
}

// Returns a tab that has this run open, in feet and knots, without the wait to type it.
pub fn opened(flown: Run, choices: Choices = Choices()) -> BrowserTab {
  var book = Logbook()
  book.begin(flown, none)
  settings: [Setting; 3] = [
    :rows(choices.thickness),
    :field_elevation(choices.field_elevation),
    :ceiling(choices.ceiling),
  ]
  for setting in settings { book.change_run(1, :choose(setting), flown.released_at) }
  with_logbook(json.encode(book))
}

// The same, in meters a second.
pub fn showing(flown: Run) -> BrowserTab {
  tab = opened(flown)
  tab.type("Units", "m · m/s")
  tab
}

// Returns a tab that has this run's briefing open, in feet and knots.
pub fn briefed(flown: Run, choices: Choices = Choices()) -> BrowserTab {
  var finished = flown
  finished.finish(flown.moment_of(flown.sightings.size))
  opened(finished, choices)
}

pub fn stored_logbook(tab: BrowserTab) -> Text { tab.stored(:unsent, "logbook") else "" }

// The newest run, as it's saved.
pub fn stored_run(tab: BrowserTab) -> Run {
  json.decode_saved<Logbook>(stored_logbook(tab)).flights[0].run
}

pub fn press_keys(tab: BrowserTab, keys: Str) {
  for key in keys.chars { tab.click(css(".keys button", text: "{key}")) }
}

// With no elevation to type, it pauses so that Save isn't taken for a bounce.
pub fn key_in(tab: BrowserTab, bearing: Str, elevation: Str) {
  press_keys(tab, bearing)
  tab.click("Next")
  if elevation.is_empty() { wait(600ms) } else { press_keys(tab, elevation) }
  tab.click("Save")
}

// Waits for the next call, and types these angles.
pub fn sight(tab: BrowserTab, bearing: Str, elevation: Str) {
  wait(30s)
  key_in(tab, bearing, elevation)
}

pub fn miss(tab: BrowserTab) {
  wait(30s)
  tab.click("Missed")
}

pub fn schedule(tab: BrowserTab) -> List<Text> { tab.texts(css(".schedule button")) }

pub fn readouts(tab: BrowserTab) -> List<Text> { tab.texts(css(".readout b")) }

// The answers that a question offers.
pub fn answers_offered(tab: BrowserTab) -> List<Text> { tab.texts(css(".question button")) }

// The wind in each layer, from the top down.
pub fn winds(tab: BrowserTab) -> List<Text> { tab.texts(css(".profile .wind")) }

// The briefing's rows, from the ground up.
pub fn rows_on(tab: BrowserTab) -> List<Text> {
  tab.texts(css("tbody td:not(:last-child)")).chunks(3).list().map(it => it.join(" | ")).reversed()
}

pub fn copied(tab: BrowserTab) -> Text {
  tab.click("Copy")
  tab.copied() else ""
}

// The balloon is 60 m east at 0:30, is missed at 1:00, and is 180 m southeast at 1:30.
pub fn flown_with_gap() -> BrowserTab {
  tab = released()
  sight(tab, "90", "45")
  miss(tab)
  sight(tab, "135", "45")
  tab
}

// It's 1:33. She lost the balloon at 1:00, and didn't press Missed.
pub fn after_forgetting() -> BrowserTab {
  tab = released()
  tab.type("Units", "ft · kt")
  sight(tab, "90", "45")
  wait(63s)
  tab
}

// The second bearing has two digits swapped, which puts it a right angle from the first.
pub fn with_slip() -> BrowserTab {
  tab = released()
  sight(tab, "123", "45")
  sight(tab, "213", "45")
  tab
}

pub fn attributes(tab: BrowserTab, selector: Str, names: [Str]) -> List<Text> {
  names.map(name => tab.attribute(css(selector), name) else "")
}

pub fn practicing() -> BrowserTab {
  tab = open_tab("/")
  tab.click("Try a practice flight")
  hurry_through_guide(tab)
  tab
}

pub fn take_practice_angles(tab: BrowserTab) {
  tab.click("Type it for me")
  tab.click("Save")
}
