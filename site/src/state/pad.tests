// Nothing that she has typed is lost, whether or not she has saved it.
import test_tabs { css, open_tab, wait }
import ../rules/draft { Digit }
import ../steps {
  Silence, go_through, key_in, press_and_pause, press_keys, readouts, released, sight, stored_run,
}
import ./speaker { Speaker }

with test_tabs, Speaker = Silence {}

test "angles outlast a press of Missed that was meant for Save" {
  tab = released()
  wait(30s)
  go_through(tab, ["9", "0", "Next", "4", "5", "Missed", "0:30 missed"])
  expect readouts(tab) == ["90°", "45°"]
}

test "angles that aren't saved yet outlast a reload" {
  tab = released()
  wait(30s)
  go_through(tab, ["9", "0", "Next", "4", "5"])
  tab.reload()
  expect readouts(tab) == ["90°", "45°"]
}

test "angles that aren't saved yet outlast a look at the other runs" {
  tab = released()
  wait(30s)
  press_keys(tab, "90")
  go_through(tab, ["Finish", "All runs", css(".open"), "Keypad"])
  expect readouts(tab) == ["90°", "–"]
}

type Line = Int where 0 <= it <= 1
type Interruption = miss | reload | finish_and_resume | leave_and_return

test "each sighting keeps its own digits, whatever comes between" (
  steps: [(Line, Digit, Interruption); 3],
) {
  set_time_limit(120s)
  tab = released()
  wait(60s)
  moments = [1, 2].map(n => css(".schedule li:nth-child({n}) button"))
  var typed: List<Text> = ["", ""]
  for (line, digit, interruption) in steps {
    tab.click(moments[line])
    press_keys(tab, "{digit}")
    typed[line] += "{digit}"
    match interruption {
      :miss => tab.click("Missed")
      :reload => tab.reload()
      :finish_and_resume => go_through(tab, ["Finish", "Resume"])
      :leave_and_return => {
        go_through(tab, ["Finish", "All runs", css(".open"), "Resume"])
      }
    }
  }

  for line, digits in typed {
    tab.click(moments[line])
    expect readouts(tab)[0] == if digits.is_empty() { "–" } else { "{digits}°" }
  }
}

test "the next sighting, typed over one that she meant to retype, can be undone" {
  tab = released()
  sight(tab, "90", "4.5")
  tab.click("Retype it")
  sight(tab, "95", "44")
  tab.click("Undo")
  expect tab.is_visible("Was 0:30 really 90.0°, 4.5°?")
}

test "an Undo that replaces a later correction can be undone too" {
  tab = released()
  other = open_tab("/")
  sight(tab, "90", "45")
  tab.click("0:30 seen")
  tab.click("Missed")
  other.click("0:30 missed")
  key_in(other, "92", "44")
  tab.click("Undo")
  tab.click("Undo")
  tab.click("0:30 seen")
  expect readouts(tab) == ["92.0°", "44.0°"]
}

test "whatever replaces a saved sighting of any kind can be undone, and so can that" {
  set_time_limit(120s)
  tab = released()
  (elevation, is_kept) = each(("45", false), ("4.5", false), ("4.5", true))
  sight(tab, "90", elevation)
  if is_kept { tab.click("Yes, keep it") }
  before = stored_run(tab).sighting(1)
  tab.click(css(".schedule li:first-child button"))
  for key in each("Missed", "7 Next Save", "Next 3 Save", "7 Next 3 0 Save").split(' ') {
    press_and_pause(tab, key)
  }

  after = stored_run(tab).sighting(1)
  expect after != before
  tab.click("Undo")
  expect stored_run(tab).sighting(1) == before and tab.is_visible("Undo") == (after is not none)
  if after is none { return }
  tab.click("Undo")
  expect stored_run(tab).sighting(1) == after
}
