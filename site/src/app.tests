import test_tabs { css, open_tab, wait }
import ./rules/run { Plan }
import ./rules/sample_runs { run_with, seen }
import ./steps {
  Silence, copied, flown_with_gap, miss, opened, press_and_pause, released, sight, winds,
}

with test_tabs, Speaker = Silence {}

// README.md gives this as its example.
test "a first run, from the first screen to the briefing" {
  tab = open_tab("/")
  tab.click("Start a wind run")
  for button in ["It's level", "North reads 0.0°", "The lift is right"] {
    press_and_pause(tab, button)
  }

  tab.click("Count down to release")
  wait(5s)
  sight(tab, "90", "45")
  sight(tab, "95", "43")
  miss(tab)
  sight(tab, "107", "37")
  tab.click("Finish")
  expect copied(tab).lines()[3..11] == [
    "Lowest layer: 270° at 4 kt. 0–198 ft",
    "Strongest: 295° at 6 kt. 397–794 ft (Averaged: 1:30 missed)",
    "Steering: 25° of spread. Leftmost toward 090° at 0–198 ft, "
      + "rightmost toward 115° at 397–794 ft (Averaged: 1:30 missed)",
    "Largest shear: 2 kt. Between the layers that meet at 397 ft (Averaged: 1:30 missed)",
    "",
    "397–794 ft: 6 kt from 295°, toward 115° (Averaged: 1:30 missed)",
    "198–397 ft: 5 kt from 279°, toward 099°",
    "0–198 ft: 4 kt from 270°, toward 090°",
  ]
}

test "on a phone the keys are big and in view, and a question doesn't move them" {
  set_time_limit(120s)
  tab = released()
  tab.resize(375, 740)
  keys = tab.bounding_boxes(css(".keys button"))
  expect keys.size == 14
  expect keys.all(key => key.width >= 64.0 and key.height >= 64.0 and key.y + key.height <= 740.0)
  sight(tab, "90", "4.5")
  expect tab.is_visible("Retype it") and tab.bounding_boxes(css(".keys button")) == keys
  expect not tab.overflows_horizontally(css("html"))
}

test "the longest run has every layer in its briefing, and that fits a phone" {
  set_time_limit(120s)
  sightings = [none, none] + List.filled(88, seen(900, 450))
  tab = opened(run_with(sightings, plan: Plan { interval: 60, climb_rate: 180 }))
  tab.resize(375, 740)
  expect winds(tab) == List.filled(88, "270° at 6 kt")
  tab.click("See the briefing")
  expect tab.count(css("tbody tr")) == 88 and tab.texts(css(".heights"))[0] == "52,559–53,150 ft"
  expect tab.bounding_boxes(css("th")).all(heading => heading.x + heading.width <= 355.0)
  expect not tab.overflows_horizontally(css("html"))
}

test "pressing things at random in the middle of a run breaks nothing" {
  set_time_limit(120s)
  tab = flown_with_gap()
  wait(each(0s, 30s, 95s))
  tab.run_random_steps(80)
}
