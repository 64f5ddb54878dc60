import test_tabs { css, wait }
import ../rules/sample_runs { veering_wind }
import ../state/speaker { Speaker }
import ../steps { Silence, briefed }

with test_tabs, Speaker = Silence {}

const ceiling = css(".level small", text: "Ceiling")

test "a press outside closes only “Correct north”, and Escape closes any dialog" {
  set_time_limit(120s)
  (opener, is_pressed_outside) =
    (each<Text>("Correct north", "Correct climb", ceiling), each(false, true))
  tab = briefed(veering_wind())
  tab.click(opener)
  wait(1s)
  expect tab.count(css("dialog")) == 1
  if is_pressed_outside {
    tab.point_at(css("dialog"), -10.0, -10.0)
    tab.pointer_down()
    tab.pointer_up()
  } else {
    tab.press("escape")
  }

  wait(1s)
  stays_open = is_pressed_outside and opener != "Correct north"
  expect tab.count(css("dialog")) == if stays_open { 1 } else { 0 }
}

test "Escape drops a height that she hasn't set" {
  tab = briefed(veering_wind())
  tab.click(ceiling)
  tab.type(css("#height"), "300")
  tab.press("escape")
  expect tab.count(css("dialog")) == 0
  expect tab.texts(css(".level")) == ["Field elevation None", "Ceiling None"]
}
