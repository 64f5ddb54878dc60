import json
import test_tabs { css, open_tab }
import ../rules/sample_runs { run_with, seen }
import ../steps { Silence, hurry_through_guide, released, schedule, sight }
import ./speaker { Speaker }

with test_tabs, Speaker = Silence {}

// A browser that's killed comes back with its ordinary storage as it was up to a minute before.
test "a saved sighting outlasts a crash" {
  tab = released()
  on_disk = tab.stored(:local, "logbook")
  sight(tab, "90", "45")
  tab.store(:local, "logbook", on_disk, is_heard: false)
  tab.close()
  expect schedule(open_tab("/")) == ["0:30 seen", "1:00 next"]
}

test "the runs that an earlier version saved are carried over, and stay deleted if they're deleted" {
  var book = Logbook()
  for count in 1..=2 {
    book.begin(run_with(List.filled(count, seen(900, 450))), none)
  }

  book.open_id = none
  tab = open_tab("/")
  tab.store(:local, "logbook", json.encode(book))
  if each(false, true) { tab.reload() }
  expect tab.texts(css(".runs small")) == ["2 layers, up to 394 ft", "1 layer, up to 197 ft"]
  tab.click(css("li:first-child .delete"))
  tab.reload()
  expect tab.texts(css(".runs small")) == ["1 layer, up to 197 ft"]
  tab.click(css(".delete"))
  tab.reload()
  expect tab.texts(css(".runs small")) == []
}

test "a logbook that can't be read is reported, and its text outlasts the next run" {
  area = each(test_tabs.TabStorageArea.unsent, :local)
  tab = open_tab("/")
  expect tab.count(css(".unreadable")) == 0
  tab.store(area, "logbook", `{"flights":[{"id":1,`)
  tab.reload()
  expect tab.count(css(".unreadable")) == 1
  tab.click("Start a wind run")
  hurry_through_guide(tab)
  expect tab.stored_keys(area).any(key => tab.stored(area, key) == `{"flights":[{"id":1,`)
}
