import test_tabs { css, wait }
import ./rules/run { Plan }
import ./rules/sample_runs { run_with, seen }
import ./steps { Silence, flown_with_gap, opened, released, sight, winds }

with test_tabs, Speaker = Silence {}

test "on a phone the keys are big and in view, and a question doesn't move them" {
  set_time_limit(120s)
  tab = released()
  tab.resize(375, 740)
  keys = tab.bounding_boxes(css(".keys button"))
  expect keys.size == 14
  expect keys.all(key => key.width >= 64.0 and key.height >= 64.0 and key.y + key.height <= 740.0)
  sight(tab, "90", "4.5")
  expect tab.is_visible("Retype it") and tab.bounding_boxes(css(".keys button")) == keys
  expect not tab.overflows_horizontally(css("html"))
}

test "the longest run has every layer in its briefing, and that fits a phone" {
  set_time_limit(120s)
  sightings = [none, none] + List.filled(88, seen(900, 450))
  tab = opened(run_with(sightings, plan: Plan { interval: 60, climb_rate: 180 }))
  tab.resize(375, 740)
  expect winds(tab) == List.filled(88, "270° at 6 kt")
  tab.click("See the briefing")
  expect tab.count(css("tbody tr")) == 88 and tab.texts(css(".band"))[0] == "52,559–53,150 ft"
  expect tab.bounding_boxes(css("th")).all(heading => heading.x + heading.width <= 355.0)
  expect not tab.overflows_horizontally(css("html"))
}

test "pressing things at random in the middle of a run breaks nothing" {
  set_time_limit(120s)
  tab = flown_with_gap()
  wait(each(0s, 30s, 95s))
  tab.run_random_steps(80)
}
