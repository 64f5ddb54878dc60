import ./doubts { open_doubts_of }
import ./sample_runs { chosen, feet, release, run_with, seen }

test "a logbook from the first version keeps its angles, and a kept one is asked about again" {
  book = json.decode_saved<Logbook>(
    `{"flights":[{"id":1,"run":{"plan":{"interval":30,"climb_rate":120,"circle_at_north":0,`
      + `"length":90},"released_at":"2027-01-15T08:00:00.000Z",`
      + `"sightings":[null,{"bearing":900,"elevation":45,"is_confirmed":true}],`
      + `"north":{"reference":"magnetic","correction":0}}}],"open_id":1,"next_id":2}`
  )
  expect book.open_flight()?.run == run_with([none, seen(900, 45)])
  expect open_doubts_of(book.flights[0].run).size == 1
  expect book.flights[0].choices == chosen()
}

test "only a practice flight can be hurried" {
  var book = Logbook()
  book.begin(run_with([]), none)
  book.begin(run_with([]), 7)
  for id in [1, 2] { book.change_run(id, :skip_wait, release) }
  expect book.flights.map(flight => flight.run.called(release)) == [1, 0]
}

test "a real run starts with the latest real run's choices, and a practice flight with none" {
  var book = Logbook()
  book.begin(run_with([]), none)
  book.change_run(1, :choose(:field_elevation(feet(1250))), release)
  book.begin(run_with([]), none)
  book.change_run(2, :choose(:rows(:medium)), release)
  book.begin(run_with([]), 7)
  book.change_run(3, :choose(:ceiling(feet(900))), release)

  // Changing an earlier run, or restoring it, doesn't make it the latest.
  book.change_run(1, :choose(:ceiling(feet(2600))), release)
  book.restore(copy book.flights[2])
  book.begin(run_with([]), none)
  expect book.flights.map(flight => flight.choices) == [
    chosen(rows: :medium, field: 1250),
    chosen(ceiling: 900),
    chosen(rows: :medium, field: 1250),
    chosen(field: 1250, ceiling: 2600),
  ]
}

test "any choices can be saved and read back" (settings: List<Setting>) {
  var book = Logbook()
  book.begin(run_with([]), none)
  for setting in settings { book.change_run(1, :choose(setting), release) }
  expect json.decode_saved<Logbook>(json.encode(book)) == book
}

test "only a finished real run's climb is corrected, and the next run doesn't inherit it" {
  var book = Logbook()
  for seed in [none, some(7), none, none] { book.begin(run_with([]), seed) }
  for id in [1, 2, 4] { book.change_run(id, :finish, release) }
  for id in [2, 3, 4] { book.change_run(id, :add_climb(10), release) }
  book.begin(run_with([]), none)
  expect book.flights.map(flight => flight.run.plan.climb_rate) == [120, 130, 120, 120, 120]
}
