// Nothing that she has typed is lost, whether or not she has saved it.
import test_tabs { css, wait }
import ../field { Silence, press_keys, readouts, released }
import ./speaker { Speaker }

with test_tabs, Speaker = Silence {}

test "angles outlast a press of Missed that was meant for Save" {
  tab = released()
  wait(30s)
  for key in ["9", "0", "Next", "4", "5", "Missed", "0:30 missed"] { tab.click(key) }
  expect readouts(tab) == ["90°", "45°"]
}

test "angles that aren't saved yet outlast a reload" {
  tab = released()
  wait(30s)
  for key in ["9", "0", "Next", "4", "5"] { tab.click(key) }
  tab.reload()
  expect readouts(tab) == ["90°", "45°"]
}

test "angles that aren't saved yet outlast a look at the other runs" {
  tab = released()
  wait(30s)
  press_keys(tab, "90")
  for button in ["Finish", "All runs", css(".open"), "Keypad"] { tab.click(button) }
  expect readouts(tab) == ["90°", "–"]
}
