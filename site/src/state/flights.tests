import test_tabs { open_tab }
import ../field { Silence, released, schedule, sight }
import ./speaker { Speaker }

with test_tabs, Speaker = Silence {}

// A browser that's killed comes back with its ordinary storage as it was up to a minute before.
test "a saved sighting outlasts a crash" {
  tab = released()
  on_disk = tab.stored(:local, "logbook")
  sight(tab, "90", "45")
  tab.store(:local, "logbook", on_disk, is_heard: false)
  tab.close()
  expect schedule(open_tab("/")) == ["0:30 seen", "1:00 next"]
}
