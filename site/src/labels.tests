// A wind that may be wrong says so, wherever it's shown.
import test_tabs { BrowserTab, css }
import ./field { Silence, released, sight }
import ./state/speaker { Speaker }

with test_tabs, Speaker = Silence {}

// Each wind in the live profile, from the top down, followed by its labels.
fn profile(tab: BrowserTab) -> Text { tab.texts(css(".profile div > *")).join(", ") }

fn finding(tab: BrowserTab, place: Int) -> List<Text> {
  tab.texts(css(".findings > :nth-child({place}) :is(dt, .figure, .note)"))
}

// The first bearing has two digits swapped, but it's the second sighting that seems to jump.
fn with_first_slip() -> BrowserTab {
  tab = released()
  tab.type("Units", "ft · kt")
  for bearing in ["213", "123", "123", "123"] { sight(tab, bearing, "45") }
  tab
}

test "a slip in the first sighting leaves the lowest layer labeled" {
  tab = with_first_slip()
  expect profile(tab)
    == "303° at 4 kt, 303° at 4 kt, Next to a doubt, 276° at 9 kt, In doubt, "
      + "033° at 4 kt, Next to a doubt"
  tab.click("Finish")
  expect finding(tab, 1) == ["Lowest layer", "033° at 4 kt", "Next to a doubt"]
}
