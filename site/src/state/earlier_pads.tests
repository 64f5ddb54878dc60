// A tab that was open when the page was updated goes on from where it was.
import test_tabs { BrowserTab, css, wait }
import ../steps {
  Silence, after_forgetting, answers_offered, go_through, key_in, readouts, released, schedule,
  sight, winds,
}
import ./speaker { Speaker }

with test_tabs, Speaker = Silence {}

// Leaves just these in the tab's storage, as an earlier version would have, and reloads.
fn left_with(tab: BrowserTab, slots: [(Str, Str)]) {
  for key in tab.stored_keys(:session) { tab.store(:session, key, none, is_heard: false) }
  for (key, text) in slots { tab.store(:session, key, text, is_heard: false) }
  tab.reload()
}

test "angles that were left with no note of when she began are filed without asking" {
  tab = after_forgetting()
  left_with(tab, [("drafts", `{"1/2":{"bearing":"100","elevation":"40","field":"elevation"}}`)])
  tab.click("Save")
  expect winds(tab) == ["287° at 5 kt", "270° at 4 kt"]
}

test "an open question is still asked, and doesn't come back once it's answered" {
  tab = after_forgetting()
  typed = `{"1/2":{"bearing":"100","elevation":"40","field":"elevation","called_at_start":3,`
    + `"held":{"bearing":1000,"elevation":400}}}`
  left_with(tab, [("drafts", typed), ("picks", each("[]", `[[1,{"number":2,"is_own":false}]]`))])
  expect tab.is_visible("When did you read 100.0°, 40.0°?") and readouts(tab) == ["100°", "40°"]
  go_through(tab, ["It was 1:30", "reload"])
  expect schedule(tab) == ["0:30 seen", "1:00 missed", "1:30 seen", "2:00 next"]
  expect answers_offered(tab) == [] and tab.is_visible("Bearing at 2:00")
}

test "a pick spares her the question just if it was her own, and so does an answer for that run" {
  (key, text, is_asked) = each(
    ("picks", `[[1,{"number":2,"is_own":true}]]`, false),
    ("picks", `[[1,{"number":2,"is_own":false}]]`, true),
    ("answers", `{"called":[[1,3]]}`, false),
    ("answers", `{"called":[[2,3]]}`, true),
  )
  tab = after_forgetting()
  left_with(tab, [(key, text)])
  key_in(tab, "100", "40")
  expect tab.is_visible("It was 1:30") == is_asked
}

test "a retype still stands by its sighting, and each draft stays with its own moment and run" {
  tab = released()
  sight(tab, "90", "4.5")
  wait(30s)
  typed = `{"1/1":{"bearing":"9"},"1/2":{"bearing":"7"},"2/2":{"bearing":"8"}}`
  picked = `[[1,{"number":1,"is_own":true,`
    + `"if_kept":{"bearing":900,"elevation":45,"kept_over":"release"}}]]`
  left_with(tab, [("drafts", typed), ("picks", picked)])
  expect tab.is_visible("Correcting 0:30") and readouts(tab) == ["9°", "4.5°"]
  key_in(tab, "0", "4.5")
  expect tab.texts(css(".profile small")) == ["Unusual, but checked"]
  expect readouts(tab) == ["7°", "–"]
}
