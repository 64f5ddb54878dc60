import test_tabs { css }
import ../field { Silence, attributes, flown_with_gap }
import ../state/speaker { Speaker }

test "each spoke is half an hour of its layer's wind" with test_tabs, Speaker = Silence {} {
  // One layer leads 3,600 m east, and the other 4,319 m toward 152.1°. 316 units are 5 km.
  tab = flown_with_gap()
  tab.click("Finish")
  ends = ["x1", "y1", "x2", "y2"]
  expect attributes(tab, ".fan .leg:not(.averaged)", ends) == ["86.2", "79.4", "313.8", "79.4"]
  expect attributes(tab, ".fan .leg.averaged", ends) == ["86.2", "79.4", "214", "320.6"]
  expect tab.texts(css(".fan .label")) == ["30", "120 avg"]
  expect tab.is_visible("Heights in m · rings every 1 km")
  expect attributes(tab, ".fan .rings circle:first-child", ["r"]) == ["63.2"]
  tab.type("Units", "ft · kt")
  expect tab.is_visible("Heights in ft · rings every 1 NM")
  expect attributes(tab, ".fan .rings circle:first-child", ["r"]) == ["117"]
}
