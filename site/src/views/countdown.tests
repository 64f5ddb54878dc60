import test_tabs { BrowserTab, css, open_tab, wait }
import ../state/speaker { Speaker }
import ../steps { Silence, hurry_through_guide, released }

with test_tabs, Speaker = Silence {}

fn shown(tab: BrowserTab) -> List<Text> { tab.texts(css(".coming > *, [role=timer]")) }

test "the release is counted down, and can be called off" {
  tab = open_tab("/")
  tab.click("Start a wind run")
  hurry_through_guide(tab)
  wait(2s)
  expect shown(tab) == ["Hold it up", "Let go at zero.", "3"]
  expect tab.attribute(css(".ring"), "stroke-dashoffset") == "0.4"
  tab.click("Not yet")
  wait(10s)
  expect tab.is_visible("Count down to release")
}

test "each sighting is counted from the release, even across a reload" {
  tab = released()
  expect shown(tab) == ["Next sighting 0:30", "at 60 m", "30"]
  expect not tab.is_visible("Not yet")
  wait(42s)
  tab.reload()
  wait(40s)
  expect shown(tab) == ["Next sighting 1:30", "at 180 m", "8"]
}
