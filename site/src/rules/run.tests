const release = Moment.from_seconds(1_800_000_000)
const east = Sighting { bearing: 900, elevation: 450 }
const south = Sighting { bearing: 1800, elevation: 300 }

fn new_run() -> Run { Run(Plan { interval: 30, climb_rate: 120 }, release) }

test "a sighting is called for at its moment, and not before" {
  run = new_run()
  expect [-40s, 0s, 29999ms, 30s, 95s].map(flown => run.called(release + flown)) == [0, 0, 0, 1, 3]
  expect run.plan.height_at(3) == 180.0
}

test "a sighting can't be typed ahead of its moment" {
  var run = new_run()
  expect not run.record(each(-1, 0, 2), east, release + 59s)
  expect run.sightings.is_empty()
}

test "skipping a sighting leaves a gap, which can be filled a day later" {
  var run = new_run()
  expect run.record(2, east, release + 61s)
  expect run.sightings == [none, some(east)]
  expect run.record(1, south, release + 24h)
  expect run.sightings == [some(south), some(east)]
}

test "a run that's left open stops calling" {
  expect new_run().called(release + 9000h) == 90
  expect not new_run().is_counting(release + 45m)
  expect new_run().is_counting(release + 44m)
}

test "a finished run takes what was called for, and a resumed one keeps its schedule" {
  var run = new_run()
  run.finish(release + 70s)
  run.finish(release + 100s)
  expect run.record(2, east, release + 1h)
  expect not run.record(3, east, release + 1h)
  run.resume()
  expect run.called(release + 125s) == 4
}

test "a sighting can be retyped after the clock is put back" {
  var run = new_run()
  expect run.record(1, east, release + 30s)
  expect run.record(1, south, release - 1h)
}

test "a run is saved with its gaps" {
  var run = new_run()
  expect run.record(3, east, release + 90s)
  expect json.try_decode<Run>(json.encode(run)) == run
}

test "a correction goes on round the circle" {
  north = North { correction: 170 }
  expect [10, 20, -170].map(degrees => north.turned_by(degrees).correction) == [180, -170, 0]
}

test "a corrected run is saved with its first rate, and forgets the correction when it's undone" {
  corrected = new_run().with_climb(175).with_climb(150)
  expect corrected.plan.height_at(3) == 225.0 and corrected.corrected_from == 120
  expect json.try_decode<Run>(json.encode(corrected)) == corrected
  expect corrected.with_climb(120) == new_run()
}
