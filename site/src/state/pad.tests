// Which moment her angles go under, and what the keypad remembers. paper_form.tests checks the same
// by generated sessions.
import test_tabs { BrowserTab, css, open_tab, wait }
import ../rules/draft { Digit }
import ../steps {
  Silence, after_forgetting, answers_offered, go_through, hurry_through_guide, key_in, practicing,
  press_keys, readouts, released, schedule, sight, winds,
}
import ./speaker { Speaker }

with test_tabs, Speaker = Silence {}

test "a sighting that's typed across two more calls keeps its own moment" {
  tab = released()
  wait(55s)
  press_keys(tab, "12")
  wait(40s)
  expect tab.is_visible("Still on 0:30")
  key_in(tab, "34", "45")
  expect schedule(tab) == ["0:30 seen", "1:00 to type", "1:30 to type", "2:00 next"]
  tab.reload()
  tab.click("0:30 seen")
  expect readouts(tab) == ["123.4°", "45.0°"]
}

test "going on to a later sighting leaves a gap, whose half-typed angle stays with it" {
  tab = released()
  wait(60s)
  press_keys(tab, "8")
  tab.click("1:00 to type")
  expect readouts(tab) == ["–", "–"]
  key_in(tab, "90", "45")
  expect schedule(tab) == ["0:30 missed", "1:00 seen", "1:30 next"]
  tab.click("0:30 missed")
  expect readouts(tab) == ["8°", "–"]
  key_in(tab, "9", "45")
  expect schedule(tab) == ["0:30 seen", "1:00 seen", "1:30 next"]
}

test "a save from a second tab doesn't move angles that are half typed in the first" {
  tab = released()
  other = open_tab("/")
  wait(60s)
  press_keys(tab, "9")
  key_in(other, "90", "45")
  other.click("It was 0:30")
  key_in(other, "92", "44")
  key_in(tab, "1", "45")
  other.click("0:30 seen")
  tab.click("1:00 seen")
  expect readouts(other) == ["91.0°", "45.0°"] and readouts(tab) == ["92.0°", "44.0°"]
}

test "after a forgotten Missed, Save asks which moment is meant, and a second press doesn't say" {
  tab = after_forgetting()
  key_in(tab, "100", "40")
  wait(each(150ms, 700ms))
  tab.click("Save")
  expect schedule(tab) == ["0:30 seen", "1:00 to type", "1:30 to type", "2:00 next"]
  expect answers_offered(tab) == ["It was 1:00", "It was 1:30"]
  tab.click("It was 1:30")
  expect schedule(tab) == ["0:30 seen", "1:00 missed", "1:30 seen", "2:00 next"]
  expect tab.texts(css(".latest")) == ["197–591 ft: 284° at 5 kt · Averaged: 1:00 missed"]
  expect tab.is_visible("Bearing at 2:00")
}

test "choosing the keypad's moment files the angles there, and the next go in without asking" {
  tab = after_forgetting()
  key_in(tab, "100", "40")
  tab.click("It was 1:00")
  expect winds(tab) == ["287° at 5 kt", "270° at 4 kt"]
  wait(12s)
  key_in(tab, "100", "40")
  expect schedule(tab) == ["0:30 seen", "1:00 seen", "1:30 seen", "2:00 next"]
}

test "catching up, she's asked again only if there's another call before she begins" {
  tab = released()
  wait(125s)
  key_in(tab, "90", "45")
  expect tab.texts(css(".question strong, .question p")) == [
    "When did you read 90.0°, 45.0°?",
    "The keypad is on 0:30, but 2:00 had been called when you began. "
      + "Choosing 2:00 leaves 0:30–1:30 as missed.",
  ]
  wait(30s)
  tab.click("It was 0:30")
  tab.reload()
  press_keys(tab, "9")
  sight(tab, "0", "45")
  expect answers_offered(tab) == []
  key_in(tab, "90", "45")
  expect answers_offered(tab) == ["It was 1:30", "It was 3:00"]
}

test "the countdown goes on while she's asked, and the question outlasts a call and a reload" {
  tab = after_forgetting()
  press_keys(tab, "10")
  tab.reload()
  key_in(tab, "0", "40")
  wait(30s)
  tab.reload()
  expect tab.texts(css("[role=timer]")) == ["27"] and readouts(tab) == ["100°", "40°"]
  tab.click("It was 1:30")
  expect schedule(tab) == ["0:30 seen", "1:00 missed", "1:30 seen", "2:00 to type", "2:30 next"]
  tab.click("1:00 missed")
  expect readouts(tab) == ["–", "–"]
}

test "she isn't asked about a moment that she picked, a correction or the filling of a gap" {
  (presses, filed) = each<(List<Text>, Str)>(
    (["1:00 to type", "9", "1"], "1:00 seen"),
    (["9", "1:00 to type", "1"], "1:00 seen"),
    (["0:30 seen", "9", "1"], "0:30 seen"),
    (["Missed", "1:00 missed", "9", "1"], "1:00 seen"),
  )
  tab = after_forgetting()
  go_through(tab, presses)
  key_in(tab, "", "44")
  expect answers_offered(tab) == []
  tab.click(filed)
  expect readouts(tab) == ["91.0°", "44.0°"]
}

test "she isn't asked in a practice flight" {
  tab = practicing()
  wait(70s)
  key_in(tab, "90", "45")
  expect schedule(tab) == ["0:30 seen", "1:00 to type", "1:30 next"]
}

test "a stray press before the later call is neither a pick nor the start of her typing" {
  tab = released()
  wait(30s)
  go_through(tab, each<List<Text>>(["Next"], ["Erase"], ["7", "Erase"]))
  sight(tab, "90", "45")
  expect answers_offered(tab) == ["It was 0:30", "It was 1:00"]
}

test "changing the angles or picking another moment withdraws the question, and files nothing" {
  tab = after_forgetting()
  key_in(tab, "100", "40")
  tab.click("5")
  expect answers_offered(tab) == []
  tab.click("Save")
  expect tab.is_visible("When did you read 100.0°, 40.5°?")
  go_through(tab, ["0:30 seen", "Leave it as it is"])
  expect answers_offered(tab) == [] and readouts(tab) == ["100°", "40.5°"]
  tab.click("Save")
  expect answers_offered(tab) == ["It was 1:00", "It was 1:30"]
}

test "the question outlasts a finish, and Missed withdraws it but leaves the angles" {
  tab = after_forgetting()
  key_in(tab, "100", "40")
  go_through(tab, ["Finish", "Keypad"])
  expect answers_offered(tab) == ["It was 1:00", "It was 1:30"]
  tab.click("Missed")
  expect answers_offered(tab) == [] and schedule(tab)[1] == "1:00 missed"
  expect tab.is_visible("Bearing at 1:30") and readouts(tab) == ["–", "–"]
  tab.click("1:00 missed")
  expect readouts(tab) == ["100°", "40°"]
  tab.click("Save")
  expect answers_offered(tab) == []
  expect tab.texts(css(".profile li:first-child :is(.height, .wind)")) == ["394 ft", "287° at 5 kt"]
}

test "once the keypad has left a picked moment, the pick covers just the digits that she left" {
  away: List<Text> = ["0:30 seen", "Leave it as it is"]
  (presses, is_asked) = each<(List<Text>, Bool)>(
    (["9", "Erase"], false),
    (["9"] + away, false),
    (["9"] + away + ["Erase"], true),
    (away, true),
  )
  tab = after_forgetting()
  tab.click("1:00 to type")
  go_through(tab, presses)
  key_in(tab, "0", "40")
  expect tab.is_visible("It was 1:30") == is_asked
}

test "a moment that a second tab fills meanwhile is no longer offered" {
  tab = after_forgetting()
  other = open_tab("/")
  key_in(tab, "100", "40")
  key_in(other, "95", "44")
  other.click("It was 1:30")
  expect answers_offered(tab) == [] and readouts(tab) == ["100°", "40°"]
  expect tab.is_visible("1:00 was missed")
}

// It's 1:30, which is still to type.
fn after_two_sightings() -> BrowserTab {
  tab = released()
  tab.type("Units", "ft · kt")
  sight(tab, "90", "45")
  sight(tab, "95", "40")
  wait(30s)
  tab
}

test "a correction that she has begun is filed under its own moment" {
  tab = after_two_sightings()
  go_through(
    tab,
    each<List<Text>>(
      ["1:00 seen", "9", "5", "Next", "Finish", "Keypad"],
      ["1:00 seen", "9", "5", "Next", "reload"],
      ["Finish", "Keypad", "1:00 seen", "9", "5", "Next", "Resume"],
      ["1:00 seen", "9", "5", "Next", "Finish", "reload", "Keypad"],
    ),
  )
  expect tab.is_visible("Bearing at 1:00") and readouts(tab) == ["95°", "40.0°"]
  go_through(tab, ["4", "3", "Save"])
  expect tab.is_visible("1:00 is now 95.0°, 43.0°.") and tab.is_visible("Undo")
  expect winds(tab) == ["279° at 4 kt", "270° at 4 kt"]
  expect schedule(tab)[..3] == ["0:30 seen", "1:00 seen", "1:30 to type"]
}

test "a pick stays with nothing typed, and still counts as her own" {
  tab = after_two_sightings()
  wait(60s)
  tab.click("2:00 to type")
  go_through(tab, each<List<Text>>(["Finish", "Keypad"], ["reload"], ["Finish", "Resume"]))
  key_in(tab, "101", "40")
  expect schedule(tab)[2..5] == ["1:30 missed", "2:00 seen", "2:30 to type"]
}

test "a later moment keeps both of its angles through a finish" {
  tab = released()
  sight(tab, "90", "45")
  wait(60s)
  go_through(tab, ["1:30 to type", "1", "0", "1", "Next", "4", "0", "Finish", "Keypad"])
  expect tab.is_visible("Bearing at 1:30") and readouts(tab) == ["101°", "40°"]
  go_through(tab, ["Save", "1:30 seen"])
  expect schedule(tab) == ["0:30 seen", "1:00 missed", "1:30 seen"]
  expect readouts(tab) == ["101.0°", "40.0°"]
}

test "finishing leaves a moment that hasn't been called, and resuming doesn't pick it again" {
  tab = released()
  sight(tab, "90", "45")
  wait(5s)
  go_through(tab, ["1:00 next", "Finish", "Keypad"])
  expect tab.is_visible("Nothing left to type")
  wait(60s)
  tab.click("Resume")
  key_in(tab, "101", "40")
  expect answers_offered(tab) == ["It was 1:00", "It was 1:30"]
}

test "retyping a doubted sighting's own angles still stands by them" {
  tab = released()
  sight(tab, "90", "4.5")
  tab.click("Retype it")
  go_through(tab, each<List<Text>>(["Finish", "Keypad"], ["reload"]))
  key_in(tab, "90", "4.5")
  expect tab.texts(css(".profile small")) == ["Unusual, but checked"]
}

test "half-typed angles stay on a moment that a second tab has saved" {
  tab = after_two_sightings()
  press_keys(tab, "101")
  key_in(open_tab("/"), "100", "40")
  go_through(tab, each<List<Text>>(["Finish", "Keypad"], ["reload"]))
  expect tab.is_visible("Bearing at 1:30") and readouts(tab) == ["101°", "40.0°"]
}

test "a pick is for its own run and tab alone, and is there when she opens that run again" {
  tab = after_two_sightings()
  tab.click("0:30 seen")
  expect open_tab("/").is_visible("Bearing at 1:30")
  tab.click("1:00 seen")
  go_through(tab, ["Finish", "All runs", "Start a wind run"])
  hurry_through_guide(tab)
  wait(70s)
  expect tab.is_visible("Bearing at 0:30")
  go_through(tab, ["Finish", "All runs", css("li:last-child .open"), "Keypad"])
  expect tab.is_visible("Bearing at 1:00")
}

test "a pick holds, and is let go of, even if the browser's storage is full" {
  tab = after_two_sightings()
  tab.click("0:30 seen")
  tab.set_storage_full(true)
  go_through(tab, ["1:00 seen", "9", "5", "Next", "Finish", "Resume"])
  expect tab.is_visible("Bearing at 1:00") and readouts(tab) == ["95°", "40.0°"]
  go_through(tab, ["4", "3", "Save"])
  expect tab.is_visible("1:00 is now 95.0°, 43.0°.") and tab.is_visible("Bearing at 1:30")
}

test "angles outlast a press of Missed that was meant for Save" {
  tab = released()
  wait(30s)
  go_through(tab, ["9", "0", "Next", "4", "5", "Missed", "0:30 missed"])
  expect readouts(tab) == ["90°", "45°"]
}

test "angles that aren't saved yet outlast a reload" {
  tab = released()
  wait(30s)
  go_through(tab, ["9", "0", "Next", "4", "5"])
  tab.reload()
  expect readouts(tab) == ["90°", "45°"]
}

test "angles that aren't saved yet outlast a look at the other runs" {
  tab = released()
  wait(30s)
  press_keys(tab, "90")
  go_through(tab, ["Finish", "All runs", css(".open"), "Keypad"])
  expect readouts(tab) == ["90°", "–"]
}

type Line = Int where 0 <= it <= 1
type Interruption = miss | reload | finish_and_resume | leave_and_return

test "each sighting keeps its own digits, whatever comes between" (
  steps: [(Line, Digit, Interruption); 3],
) {
  set_time_limit(120s)
  tab = released()
  wait(60s)
  moments = [1, 2].map(n => css(".schedule li:nth-child({n}) button"))
  var typed: List<Text> = ["", ""]
  for (line, digit, interruption) in steps {
    tab.click(moments[line])
    press_keys(tab, "{digit}")
    typed[line] += "{digit}"
    match interruption {
      :miss => tab.click("Missed")
      :reload => tab.reload()
      :finish_and_resume => go_through(tab, ["Finish", "Resume"])
      :leave_and_return => {
        go_through(tab, ["Finish", "All runs", css(".open"), "Resume"])
      }
    }
  }

  for line, digits in typed {
    tab.click(moments[line])
    expect readouts(tab)[0] == if digits.is_empty() { "–" } else { "{digits}°" }
  }
}
