import test_tabs { BrowserTab, css, open_tab, wait }
import ../state/speaker { Speaker }
import ../steps {
  Silence, copied, flown_with_gap, go_through, key_in, practicing, press_keys, readouts, released,
  schedule, take_practice_angles,
}

with test_tabs, Speaker = Silence {}

test "finishing gives the briefing, which follows a later correction of north" {
  tab = flown_with_gap()
  tab.click("Finish")
  expect tab.texts(css(".figure"))
    == ["270° at 2.0 m/s", "332° at 2.4 m/s", "62° of spread", "2.3 m/s"]
  expect tab.count(css(".findings .note", text: "Averaged: 1:00 missed")) == 3
  tab.click("Correct north")
  tab.click("Turn clockwise by +10")
  tab.click("true north")
  tab.click("Done")
  expect tab.texts(css("tbody td")).join("|")
    == "60–180 m Averaged: 1:00 missed|342°|2.4 m/s|162°|0–60 m|280°|2.0 m/s|100°"
  expect tab.has_text(css(".basis"), "from true north, corrected by +10°.")
  expect copied(tab).contains("60–180 m: 2.4 m/s from 342°, toward 162° (Averaged: 1:00")
}

test "a sighting that's half typed at the finish can be completed an hour later" {
  tab = released()
  wait(40s)
  press_keys(tab, "9")
  tab.click("1:00 next")
  tab.click("Finish")
  expect tab.has_text(css(".reminder"), "1 sighting was called but not typed.")
  expect tab.is_visible("There are no winds to report, since no sighting has been typed.")
  tab.press("5")
  wait(1h)
  tab.click("Keypad")
  expect schedule(tab) == ["0:30 to type"] and readouts(tab) == ["9°", "–"]
  key_in(tab, "0", "45")
  tab.click("Briefing")
  expect tab.texts(css(".figure"))[0] == "270° at 2.0 m/s" and tab.count(css(".reminder")) == 0
}

test "a run that was finished by mistake is silent, and resumes on its old schedule" {
  tab = released()
  wait(10s)
  tab.click("Finish")
  tones = Speaker.play.calls.size
  wait(55s)
  expect Speaker.play.calls.size == tones
  tab.click("Resume")
  expect schedule(tab) == ["0:30 to type", "1:00 to type", "1:30 next"]
  expect tab.texts(css("[role=timer]")) == ["25"]
}

test "practice winds can't be mistaken for real ones, even when they're copied" {
  tab = practicing()
  tab.click("Skip the wait")
  take_practice_angles(tab)
  tab.click("Finish")
  expect copied(tab).starts_with("Practice winds, not for flight\n")
  expect tab.is_visible("Practice winds, not for flight")
}

test "a finished run that's left open can be resumed only until its schedule ends" {
  set_time_limit(120s)
  tab = released()
  tab.click("Finish")
  wait(45m - 1s)
  expect tab.is_visible("Resume")
  wait(1s)
  expect not tab.is_visible("Resume")
}

test "a page that's left open shows what a new one would" {
  set_time_limit(120s)
  tab = practicing()
  tab.click("Tones are on")
  wait(40s)
  take_practice_angles(tab)
  go_through(tab, each<List<Text>>([], ["Finish"], ["Finish", "Resume"]))
  wait(each(10s, 264s, 265s, 1h))
  expect tab.screen() == open_tab("/").screen()
}

test "a practice flight's download says that it's practice" {
  tab = practicing()
  tab.click("Skip the wait")
  take_practice_angles(tab)
  go_through(tab, ["Finish", "Field sheet", "Download CSV"])
  expect tab.downloads()[0].text().contains("Practice winds, not for flight")
}

fn printed(tab: BrowserTab) -> Text {
  tab.set_printing(true)
  paper = tab.screen()
  tab.set_printing(false)
  paper
}

test "whichever screen of a practice flight is printed, even under a dialog, it says it's practice" {
  set_time_limit(120s)
  tab = practicing()
  tab.click("Skip the wait")
  tab.click("Type it for me")
  for button in ["Save", "Finish", "Field sheet", "Keypad"] {
    tab.click(button)
    closed = printed(tab)
    expect closed.contains("Practice winds, not for flight")
    tab.click("Correct north")
    expect printed(tab) == closed
  }
}
