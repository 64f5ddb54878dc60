// Correcting the climb on the page.
import test_tabs { BrowserTab, css, open_tab, wait }
import ../rules/run { ClimbRate, Plan }
import ../rules/sample_runs { due_east, run_with, veering_wind }
import ../state/speaker { Speaker }
import ../steps {
  Silence, attributes, briefed, copied, flown_with_gap, go_through, hurry_through_guide, key_in,
  practicing, released, rows_on, schedule, sight, stored_logbook, typed_in, winds, with_logbook,
}

with test_tabs, Speaker = Silence {}

const up_thirty: List<Text> = ["+10", "+10", "+10"]
const down_thirty: List<Text> = ["−10", "−10", "−10"]

fn correct(tab: BrowserTab, steps: [Text]) {
  tab.click("Correct climb")
  for step in steps { tab.click("Assumed climb {step}") }
  tab.click("Done")
}

// The figures and the heights of "Lowest layer" and "Strongest".
fn findings_on(tab: BrowserTab) -> List<Text> { tab.texts(css(".findings dd"))[..4] }

// The copied briefing, and the CSV.
fn sent_out(tab: BrowserTab) -> (Text, Text) {
  go_through(tab, ["Field sheet", "Download CSV", "Briefing"])
  (copied(tab), tab.downloads().last()?.text() else "")
}

test "each press reaches the briefing at once, and the rate shows in feet too if she works in them" {
  tab = briefed(veering_wind())
  expect findings_on(tab) == ["270° at 4 kt", "0–197 ft", "327° at 14 kt", "1,772–1,969 ft"]
  tab.click("Correct climb")
  for step in up_thirty + ["+1", "−1"] { tab.click("Assumed climb {step}") }
  expect tab.texts(css("output")) == ["150 m/min"] and tab.is_visible("That's 492 ft a minute.")
  expect findings_on(tab) == ["270° at 5 kt", "0–246 ft", "327° at 17 kt", "2,215–2,461 ft"]
  tab.click("Done")
  both = "assume a climb of 492 ft a minute, corrected from 394. "
  expect tab.has_text(css(".basis"), both) and copied(tab).contains(both)

  tab.type("Units", "m · km/h")
  tab.click("Correct climb")
  expect tab.texts(css("output")) == ["150 m/min"] and not tab.has_text(css("dialog"), " ft ")
}

test "the field sheet and the CSV follow, it outlasts a reload, and going back undoes it all" {
  tab = briefed(veering_wind())
  (before, saved) = (sent_out(tab), stored_logbook(tab))
  correct(tab, up_thirty)
  corrected = sent_out(tab)
  note = "Heights assume a climb of 150 m a minute, corrected from 120."
  expect corrected.1.lines()[1] == "30,75,90.0,45.0,75,270.0,2.50," and corrected.1.contains(note)
  tab.click("Field sheet")
  expect tab.has_text(css(".row .muted"), note)

  tab.reload()
  expect sent_out(tab) == corrected
  correct(tab, down_thirty)
  expect sent_out(tab) == before and stored_logbook(tab) == saved
}

test "a gap stays a gap, at its new height" {
  tab = briefed(veering_wind())
  go_through(tab, ["Keypad", "3:00 seen", "Missed", "Briefing"])
  tab.type("Units", "m · m/s")
  correct(tab, up_thirty)
  expect rows_on(tab)[5] == "375–525 m Averaged: 3:00 missed | 316° | 6.2 m/s"
  expect tab.texts(css(".gap-key span")) == ["375–525 m", "375–525 m"]
  tab.click("Field sheet")
  expect tab.texts(css("tbody tr:nth-child(6) td")).join(",") == "3:00,450 m,,,,,Missed"
}

fn drawn_on(tab: BrowserTab) -> List<List<Text>> {
  spokes = tab.texts(css(".fan .label"))
  rings =
    ["fan", "track"].flat_map(map => attributes(tab, ".{map} .rings circle:first-child", ["r"]))
  tab.click("Keypad")
  profile = winds(tab) + tab.texts(css(".profile .height"))
  tab.click("Briefing")
  [spokes, rings[..1], rings[1..], profile]
}

test "both maps and the profile are those of a run that was released at the corrected rate" {
  right = drawn_on(briefed(run_with(veering_wind().sightings, plan: Plan {
    interval: 30,
    climb_rate: 150,
  })))

  tab = briefed(veering_wind())
  for i, drawn in drawn_on(tab) { expect drawn != right[i] }
  correct(tab, up_thirty)
  expect drawn_on(tab) == right
}

test "a step past either end stops there" {
  (rate, step, shown, top_row) = each<(Int, Str, Str, Str)>(
    (395, "+10", "400 m/min", "5,906–6,562 ft | 327° | 46 kt"),
    (35, "−10", "30 m/min", "443–492 ft | 327° | 3 kt"),
  )
  tab = briefed(veering_wind().with_climb(ClimbRate(rate)))
  tab.click("Correct climb")
  tab.click("Assumed climb {step}")
  expect tab.texts(css("output")) == [shown] and rows_on(tab).last() == top_row
}

test "a resumed run keeps its schedule and its corrected climb, and the setup keeps its own" {
  set_time_limit(120s)
  tab = typed_in(veering_wind(), units: "m · m/s")
  wait(5s)
  tab.click("Finish")
  correct(tab, up_thirty)
  tab.click("Resume")
  wait(24s)
  expect schedule(tab).last() == "5:30 next" and tab.is_disabled("Next")
  wait(1s)
  key_in(tab, "134.0", "24.0")
  expect winds(tab)[0] == "327° at 8.4 m/s"
  expect tab.texts(css(".profile .height"))[..2] == ["825 m", "750 m"]

  go_through(tab, ["Finish", "All runs", "Start a wind run", "3 Lift"])
  expect tab.is_visible("120 m/min")
}

test "correcting one run leaves an earlier one as it was" {
  set_time_limit(120s)
  tab = briefed(veering_wind())
  before = sent_out(tab)
  go_through(tab, ["All runs", "Start a wind run"])
  hurry_through_guide(tab)
  wait(5s)
  sight(tab, "90", "45")
  tab.click("Finish")
  correct(tab, up_thirty)
  tab.click("All runs")
  expect tab.texts(css(".runs small")) == ["1 layer, up to 246 ft", "10 layers, up to 1,969 ft"]
  tab.click(css("li:last-child .open"))
  expect sent_out(tab) == before
}

test "a run from an earlier version can be corrected, and its kept wind is asked about meanwhile" {
  tab = with_logbook(
    `{"flights":[{"id":1,"run":{"plan":{"interval":30,"climb_rate":120,"circle_at_north":0,`
      + `"length":90},"released_at":"2027-01-05T08:00:00.000Z",`
      + `"ended_at":"2027-01-05T08:00:40.000Z",`
      + `"sightings":[{"bearing":900,"elevation":100,"kept_over":"release"}],`
      + `"north":{"reference":"magnetic","correction":0}}}],"open_id":1,"next_id":2}`
  )
  before = sent_out(tab)
  expect before.0.contains("a climb of 394 ft a minute. ") and not before.1.contains("climb")
  expect rows_on(tab) == ["0–197 ft Unusual, but checked | 270° | 22 kt"]
  correct(tab, up_thirty)
  expect rows_on(tab) == ["0–246 ft In doubt | 270° | 28 kt"]
  correct(tab, down_thirty)
  expect sent_out(tab) == before

  correct(tab, up_thirty)
  go_through(tab, ["Keypad", "Yes, keep it", "Briefing"])
  tab.reload()
  expect rows_on(tab) == ["0–246 ft Unusual, but checked | 270° | 28 kt"]
}

test "a sighting that's retyped at a corrected climb is checked at just that climb" {
  tab = typed_in(due_east([100]))
  tab.click("Finish")
  correct(tab, up_thirty)
  go_through(tab, ["Keypad", "Retype it", "reload", "Keypad"])
  key_in(tab, "90", "10")
  tab.click("Briefing")
  checked: List<Text> = ["0–246 ft Unusual, but checked | 270° | 28 kt"]
  expect rows_on(tab) == checked
  correct(tab, down_thirty)
  expect rows_on(tab) == ["0–197 ft In doubt | 270° | 22 kt"]
  correct(tab, up_thirty)
  expect rows_on(tab) == checked
}

test "only a finished real run offers it" {
  is_practice = each(false, true)
  tab = if is_practice { practicing() } else { released() }
  wait(6s)
  expect not tab.is_visible("Correct climb")
  tab.click("Finish")
  expect tab.is_visible("Each layer") and tab.is_visible("Correct climb") != is_practice
}

test "presses in two tabs add up, and resuming in one closes it in the other" {
  tab = flown_with_gap()
  tab.click("Finish")
  other = open_tab("/")
  tab.click("Correct climb")
  other.click("Correct climb")
  tab.click("Assumed climb +10")
  other.click("Assumed climb +10")
  tab.click("Assumed climb −1")
  expect other.texts(css("output")) == ["139 m/min"]
  go_through(other, ["Done", "Resume"])
  expect tab.count(css("dialog")) == 0
}

test "on a small phone its keys are big and in view, stay put, and aren't under a bounce" {
  set_time_limit(120s)
  tab = briefed(veering_wind().with_climb(300))
  tab.resize(375, 553)
  opener = tab.bounding_box("Correct climb")
  tab.click("Correct climb")
  wait(1s)
  keys = tab.bounding_boxes(css("dialog button"))
  expect keys.size == 5 and not keys.any(key => key.overlaps(opener))
  expect (keys + [opener]).all(it => it.width >= 64.0 and it.height >= 48.0)
  expect (keys + [opener]).all(it => it.y >= 0.0 and it.y + it.height <= 553.0)
  tab.click("Assumed climb +10")
  expect tab.is_visible("That's 1,017 ft a minute.")
  expect tab.bounding_boxes(css("dialog button")) == keys
  expect not tab.overflows_horizontally(css("html"))
}

test "the printout gives both rates, and has no way to correct them" {
  set_time_limit(120s)
  tab = briefed(veering_wind().with_climb(150))
  if each(false, true) { tab.click("Correct climb") }
  expect tab.screen().contains("Correct climb")
  tab.set_printing(true)
  expect not tab.screen().contains("Correct climb")
  expect tab.has_text(css(".basis"), "492 ft a minute, corrected from 394")
}
