import csv
import ./run { North, Plan, Sighting }
import ./sample_runs { gap_labels, run_with, seen }

fn cells_of(run: Run) -> List<List<Text>> {
  csv.rows(as_csv(Flight { id: 1, run }), ',')[1..run.sightings.size + 1]
}

test "the download has each moment, and labels each gap" (sightings: List<Sighting?>, plan: Plan) {
  run = run_with(sightings, plan: plan)
  var labels = gap_labels(run)
  for i, cells in cells_of(run) {
    expect cells[0] == "{(i + 1) * plan.interval}"
    if sightings[i] is none {
      expect cells[2..] == ["", "", "", "", "", "Missed"]
    } else {
      label = labels.remove(0)
      expect cells[7].starts_with(label) and cells[7].contains("Averaged") == (label != "")
    }
  }
}

test "correcting north changes only the download's wind direction" {
  run = run_with([seen(900, 45)]).with_north(North { correction: 100 })
  expect cells_of(run)[0] == ["30", "60", "90.0", "4.5", "762", "10.0", "25.41", "In doubt"]
}

test "the note gives both climb rates, just while they differ" {
  run = run_with([seen(900, 450)])
  usual = "Bearings are as they were read, on a circle that had north at 0.0°. Winds are counted "
    + "from magnetic north, corrected by 0°."
  expect footnote(run) == usual and footnote(run.with_climb(150).with_climb(120)) == usual
  expect footnote(run.with_climb(175).with_climb(150))
    == "{usual} Heights assume a climb of 150 m a minute, corrected from 120."
}
