import test_tabs { BrowserTab, css, open_tab }
import ../state/speaker { Speaker }
import ../steps { Silence, flown_with_gap, go_through, hurry_through_guide, practicing, readouts }

with test_tabs, Speaker = Silence {}

fn listed(tab: BrowserTab) -> List<Text> { tab.texts(css(".runs small")) }

fn finish_and_leave(tab: BrowserTab) {
  tab.click("Finish")
  tab.click("All runs")
}

test "earlier runs are kept, newest first, and a deleted one can be put back" {
  set_time_limit(120s)
  tab = flown_with_gap()
  finish_and_leave(tab)
  tab.click("Try a practice flight")
  hurry_through_guide(tab)
  tab.click("Skip the wait")
  finish_and_leave(tab)
  tab.click(css("li:last-child .delete"))
  expect listed(tab) == ["No sightings"]
  tab.click("Undo")
  tab.reload()
  expect listed(tab) == ["No sightings", "2 layers, up to 180 m"]
  tab.click(css("li:last-child .open"))
  expect tab.texts(css(".figure"))[0] == "270° at 2.0 m/s"
}

test "a real run's setup is offered next time, and a practice flight's isn't" {
  (start, lift) = each(("Start a wind run", "30 g"), ("Try a practice flight", "20 g"))
  tab = open_tab("/")
  go_through(tab, [start, "3 Lift", "Free lift +10", "4 Let go"])
  tab.click("Count down to release")
  tab.click("Not yet")
  next_visit = open_tab("/")
  next_visit.click("Start a wind run")
  next_visit.click("3 Lift")
  expect next_visit.texts(css("output"))[0] == lift
}

test "angles that were left half typed in one run don't turn up in the next" {
  tab = practicing()
  tab.click("Skip the wait")
  tab.click("Type it for me")
  finish_and_leave(tab)
  tab.click("Start a wind run")
  hurry_through_guide(tab)
  expect readouts(tab) == ["–", "–"]
}
