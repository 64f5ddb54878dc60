// Angles that she begins after a later call go under the moment that she says they were read.
import test_tabs { BrowserTab, css, wait }
import ./field { Silence, enter, released, schedule, sight }
import ./state/speaker { Speaker }

with test_tabs, Speaker = Silence {}

fn offered(tab: BrowserTab) -> List<Text> { tab.texts(css(".question button")) }

// It's 1:33. She lost the balloon at 1:00, and didn't press Missed.
fn after_forgetting() -> BrowserTab {
  tab = released()
  tab.type("Units", "ft · kt")
  sight(tab, "90", "45")
  wait(63s)
  tab
}

test "after a forgotten Missed, Save asks which moment is meant, and a second press doesn't say" {
  tab = after_forgetting()
  enter(tab, "100", "40")
  wait(150ms)
  tab.click("Save")
  expect schedule(tab) == ["0:30 seen", "1:00 to type", "1:30 to type", "2:00 next"]
  expect offered(tab) == ["It was 1:00", "It was 1:30"]
  tab.click("It was 1:30")
  expect schedule(tab) == ["0:30 seen", "1:00 missed", "1:30 seen", "2:00 next"]
  expect tab.texts(css(".latest")) == ["197–591 ft: 284° at 5 kt · Averaged: 1:00 missed"]
  expect tab.is_visible("Bearing at 2:00")
}
