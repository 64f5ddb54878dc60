// Angles that she begins after a later call go under the moment that she says they were read.
import test_tabs { BrowserTab, css, open_tab, wait }
import ./state/speaker { Speaker }
import ./steps {
  Silence, go_through, key_in, practicing, press_keys, readouts, released, schedule, sight, winds,
}

with test_tabs, Speaker = Silence {}

fn offered(tab: BrowserTab) -> List<Text> { tab.texts(css(".question button")) }

// It's 1:33. She lost the balloon at 1:00, and didn't press Missed.
fn after_forgetting() -> BrowserTab {
  tab = released()
  tab.type("Units", "ft · kt")
  sight(tab, "90", "45")
  wait(63s)
  tab
}

test "after a forgotten Missed, Save asks which moment is meant, and a second press doesn't say" {
  tab = after_forgetting()
  key_in(tab, "100", "40")
  wait(each(150ms, 700ms))
  tab.click("Save")
  expect schedule(tab) == ["0:30 seen", "1:00 to type", "1:30 to type", "2:00 next"]
  expect offered(tab) == ["It was 1:00", "It was 1:30"]
  tab.click("It was 1:30")
  expect schedule(tab) == ["0:30 seen", "1:00 missed", "1:30 seen", "2:00 next"]
  expect tab.texts(css(".latest")) == ["197–591 ft: 284° at 5 kt · Averaged: 1:00 missed"]
  expect tab.is_visible("Bearing at 2:00")
}

test "choosing the keypad's moment files the angles there, and the next go in without asking" {
  tab = after_forgetting()
  key_in(tab, "100", "40")
  tab.click("It was 1:00")
  expect winds(tab) == ["287° at 5 kt", "270° at 4 kt"]
  wait(12s)
  key_in(tab, "100", "40")
  expect schedule(tab) == ["0:30 seen", "1:00 seen", "1:30 seen", "2:00 next"]
}

test "catching up, she's asked again only if there's another call before she begins" {
  tab = released()
  wait(125s)
  key_in(tab, "90", "45")
  expect tab.texts(css(".question strong, .question p")) == [
    "When did you read 90.0°, 45.0°?",
    "The keypad is on 0:30, but 2:00 had been called when you began. "
      + "Choosing 2:00 leaves 0:30–1:30 as missed.",
  ]
  wait(30s)
  tab.click("It was 0:30")
  tab.reload()
  press_keys(tab, "9")
  sight(tab, "0", "45")
  expect offered(tab) == []
  key_in(tab, "90", "45")
  expect offered(tab) == ["It was 1:30", "It was 3:00"]
}

test "the countdown goes on while she's asked, and the question outlasts a call and a reload" {
  tab = after_forgetting()
  press_keys(tab, "10")
  tab.reload()
  key_in(tab, "0", "40")
  wait(30s)
  tab.reload()
  expect tab.texts(css("[role=timer]")) == ["27"] and readouts(tab) == ["100°", "40°"]
  tab.click("It was 1:30")
  expect schedule(tab) == ["0:30 seen", "1:00 missed", "1:30 seen", "2:00 to type", "2:30 next"]
  tab.click("1:00 missed")
  expect readouts(tab) == ["–", "–"]
}

test "she isn't asked about a moment that she picked, a correction or the filling of a gap" {
  (presses, filed) = each<(List<Text>, Str)>(
    (["1:00 to type", "9", "1"], "1:00 seen"),
    (["9", "1:00 to type", "1"], "1:00 seen"),
    (["0:30 seen", "9", "1"], "0:30 seen"),
    (["Missed", "1:00 missed", "9", "1"], "1:00 seen"),
  )
  tab = after_forgetting()
  go_through(tab, presses)
  key_in(tab, "", "44")
  expect offered(tab) == []
  tab.click(filed)
  expect readouts(tab) == ["91.0°", "44.0°"]
}

test "she isn't asked in a practice flight" {
  tab = practicing()
  wait(70s)
  key_in(tab, "90", "45")
  expect schedule(tab) == ["0:30 seen", "1:00 to type", "1:30 next"]
}

test "a stray press before the later call is neither a pick nor the start of her typing" {
  tab = released()
  wait(30s)
  go_through(tab, each<List<Text>>(["Next"], ["Erase"], ["7", "Erase"]))
  sight(tab, "90", "45")
  expect offered(tab) == ["It was 0:30", "It was 1:00"]
}

test "changing the angles or picking another moment withdraws the question, and files nothing" {
  tab = after_forgetting()
  key_in(tab, "100", "40")
  tab.click("5")
  expect offered(tab) == []
  tab.click("Save")
  expect tab.is_visible("When did you read 100.0°, 40.5°?")
  go_through(tab, ["0:30 seen", "Leave it as it is"])
  expect offered(tab) == [] and readouts(tab) == ["100°", "40.5°"]
  tab.click("Save")
  expect offered(tab) == ["It was 1:00", "It was 1:30"]
}

test "a double press of either moment doesn't answer the doubt that follows" {
  tab = after_forgetting()
  key_in(tab, "270", "20")
  tab.click(each("It was 1:00", "It was 1:30"))
  wait(150ms)
  go_through(tab, ["Retype it", "Yes, keep it"])
  expect offered(tab) == ["Retype it", "Yes, keep it"]
  wait(450ms)
  tab.click("Yes, keep it")
  expect offered(tab) == []
}

test "a moment that a second tab fills meanwhile is no longer offered" {
  tab = after_forgetting()
  other = open_tab("/")
  key_in(tab, "100", "40")
  key_in(other, "95", "44")
  other.click("It was 1:30")
  expect offered(tab) == [] and readouts(tab) == ["100°", "40°"]
  expect tab.is_visible("1:00 was missed")
}

test "angles that the last version left unsaved still open, and are filed as it would have" {
  tab = after_forgetting()
  tab.store(:session, "drafts", `{"1/2":{"bearing":"100","elevation":"40","field":"elevation"}}`)
  tab.reload()
  tab.click("Save")
  expect winds(tab) == ["287° at 5 kt", "270° at 4 kt"]
}
