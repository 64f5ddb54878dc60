import ./doubts { doubts_of }
import ./sample_runs { run_with, usual_plan }
import ./winds { layers_of }

test "only the misreading is doubted, whatever the setup" (seed: u32, any_plan: Plan) {
  plan = Plan { ..any_plan, length }
  careful = List.filled_by(length, i => careful_reading(seed, plan, i + 1))
  hasty = List.filled_by(misread_number, i => first_reading(seed, plan, i + 1))
  expect doubts_of(run_with(careful, plan: plan)).is_empty()
  expect doubts_of(run_with(hasty, plan: plan)).map(doubt => doubt.number()) == [4]
  expect careful.count(reading => reading is none) == 1
}

test "the angles give back the made-up wind, wherever the circle's north is" (seed: u32) {
  plan = Plan { ..usual_plan, circle_at_north: 1234 }
  run = run_with(List.filled_by(6, i => careful_reading(seed, plan, i + 1)), plan: plan)
  for layer in layers_of(run) {
    found = Vector.toward(layer.toward, layer.speed)
    expect found.minus(wind_below(seed, layer.span.to)).length() < 0.2
  }
}
