import test_tabs { wait }
import ../steps { Silence, key_in, miss, released, sight }

fn heard() -> Text { Speaker.play.calls.map(call => call.args.cue.name).join(" ") }

test "the mark sounds at the release and as the keys open" with test_tabs, Speaker = Silence {} {
  tab = released()
  expect heard() == "three two one mark"
  wait(29s)
  expect heard() == "three two one mark stand_by three two one"
  wait(1s)
  key_in(tab, "90", "45")
  expect heard() == "three two one mark stand_by three two one mark"
}

test "the tones can be turned off, and none is made up later" with test_tabs, Speaker = Silence {} {
  tab = released()
  tab.click("Tones are on")
  wait(29s)
  tab.click("Tones are off")
  wait(1s)
  expect heard() == "three two one mark mark"
}

// This one has the real chimes.
test "after a reload the page says that it's silent, until a key is pressed" with test_tabs {
  tab = released()
  tab.reload()
  wait(30s)
  expect tab.is_visible("Tones are off")
  key_in(tab, "90", "45")
  wait(30s)
  expect tab.is_visible("Tones are on") and tab.browser_messages() == []
}

test "after a reload, Missed brings the tones back" with test_tabs, Speaker = Silence {} {
  tab = released()
  tab.reload()
  miss(tab)
  wait(30s)
  expect heard() == "three two one mark stand_by three two one mark"
}

test "any key or answer brings the tones back" with test_tabs, Speaker = Silence {} {
  set_time_limit(120s)
  tab = released()
  sight(tab, "90", "4.5")
  wait(30s)
  tab.reload()
  expect tab.is_visible("Tones are off")
  tab.click(each("7", "Point", "Erase", "Next", "1:00 to type", "Retype it", "Yes, keep it"))
  expect tab.is_visible("Tones are on")
}
