// She can't scroll in gloves between calls, so all that she needs then is in view at once.
import test_tabs { BrowserTab, css, wait }
import ./field { Silence, released }
import ./state/speaker { Speaker }

with test_tabs, Speaker = Silence {}

fn expect_all_in_view(tab: BrowserTab, height: Int) {
  keys = tab.bounding_boxes(css(".keys button"))
  expect keys.size == 14 and keys.all(key => key.height >= 48.0)
  parts = keys + tab.bounding_boxes(css(".countdown, .message, .readout"))
  for part in parts {
    expect part.y >= 0.0 and part.y + part.height <= F64(height)
    expect parts.count(other => other.overlaps(part)) == 1
  }

  expect tab.bounding_box(css(".message > *")).height <= tab.bounding_box(css(".message")).height
  expect not tab.overflows_horizontally(css("html"))
}

test "at 375×553 the countdown, both angles and every key are in view" {
  set_time_limit(120s)
  tab = released()
  tab.resize(375, 553)
  wait(30s)
  expect tab.is_visible(css("[role=timer]")) and tab.count(css(".readout b")) == 2
  expect_all_in_view(tab, 553)
}
