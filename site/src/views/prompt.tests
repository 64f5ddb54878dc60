import test_tabs { BrowserTab, css, wait }
import ../state/speaker { Speaker }
import ../steps {
  Silence, key_in, practicing, readouts, released, schedule, take_practice_angles, winds,
}

with test_tabs, Speaker = Silence {}

fn offered(tab: BrowserTab) -> Text { tab.texts(css(".angles")).join("") }

test "practice angles stay with their moment, and can be typed by hand" {
  tab = practicing()
  wait(35s)
  first = offered(tab)
  wait(30s)
  expect offered(tab) == first
  (bearing, elevation) = first.replace("°", "").cut_text(", ")
  key_in(tab, bearing, elevation else "")
  expect offered(tab) != first
  tab.click("0:30 seen")
  expect readouts(tab).join(", ") == first
}

test "a practice flight has a misreading to mend and a cloud to miss, and then ends" {
  tab = practicing()
  for number in 1..=10 {
    tab.click("Skip the wait")
    if number == 7 {
      expect tab.is_visible("A cloud hid the balloon at 3:30")
      tab.click("Missed")
    } else {
      take_practice_angles(tab)
    }

    expect tab.is_visible("Retype it") == (number == 4)
    if number == 4 {
      tab.click("Retype it")
      take_practice_angles(tab)
    }
  }

  expect tab.is_visible("Nothing left to type") and schedule(tab).last() == "5:00 seen"
  expect winds(tab).size == 9 and tab.texts(css(".profile small")) == ["Averaged: 3:30 missed"]
}

test "a real run offers no angles, and can't be hurried" {
  tab = released()
  expect not tab.is_visible("Skip the wait")
  wait(30s)
  expect offered(tab) == ""
}
