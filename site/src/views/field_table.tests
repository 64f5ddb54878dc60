import test_tabs { css }
import ../state/speaker { Speaker }
import ../steps { Silence, flown_with_gap, sight }

test "the sheet and its download have a line for each moment" with test_tabs, Speaker = Silence {} {
  lines = [
    "0:30,60 m,90.0°,45.0°,60 m,270° at 2.0 m/s,",
    "1:00,120 m,,,,,Missed",
    "1:30,180 m,135.0°,45.0°,180 m,332° at 2.4 m/s,Averaged: 1:00 missed",
    "2:00,240 m,135.0°,40.0°,286 m,315° at 3.5 m/s,",
  ]

  tab = flown_with_gap()
  sight(tab, "135", "40")
  tab.click("Finish")
  tab.click(css("[role=tab]", text: "Field sheet"))
  expect tab.texts(css("tbody td")).join(",") == lines.join(",")
  tab.click("Download CSV")
  expect tab.downloads()[0].name == "wind-run-1.csv"
  expect not tab.downloads()[0].text().contains("Practice")
  expect tab.downloads()[0].text().lines()[1..5] == [
    "30,60,90.0,45.0,60,270.0,2.00,",
    "60,120,,,,,,Missed",
    "90,180,135.0,45.0,180,332.1,2.40,Averaged: 1:00 missed",
    "120,240,135.0,40.0,286,315.0,3.53,",
  ]
}
