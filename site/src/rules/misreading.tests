import ./sample_runs { run_with, seen }

test "the allowance for misreading is twice what 0.1° moves the bottom, over the layer's time" {
  // At 600 m, the balloon is 137.9 m farther out at 4.95° than at 5.05°.
  run = run_with(List.filled(10, seen(0, 50)) + [none, seen(0, 450)])
  expect misreading_of(run, Span { from: 10, to: 12 }).allowance().is_near(2.0 * 137.9 / 60.0, 0.01)
}

test "a layer is rough above 1.5 m/s, with nothing for the release" {
  // At 60 m, 0.1° moves the balloon by 43.9 m at 2.8°, and by 47.2 m at 2.7°.
  expect not misreading_of(run_with([seen(0, 28)]), Span { from: 0, to: 1 }).is_rough()
  expect misreading_of(run_with([seen(0, 27)]), Span { from: 0, to: 1 }).is_rough()
}
