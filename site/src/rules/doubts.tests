import ./angles { Bearing }
import ./run { North }
import ./sample_runs { release, run_with, seen }

// At this elevation the balloon is twice as far out as it's high, in a wind of 4 m/s.
const steady = seen(1230, 266)

fn doubted(run: Run) -> List<Int> { doubts_of(run).map(doubt => doubt.number()) }

test "a steady wind raises no doubt, whatever is missed" (missed: List<Bool>, bearing: Bearing) {
  sightings = missed.map(is_missed => if is_missed { none } else { seen(bearing, 266) })
  expect doubted(run_with(sightings)) == []
}

test "a balloon that drifts across north hasn't jumped" {
  expect doubted(run_with([seen(3570, 266), seen(3595, 266), seen(20, 266)])) == []
}

test "the usual slips are doubted, with the angles that were expected" {
  slip = each(seen(2130, 266), seen(123, 266), seen(1230, 166), seen(1230, 626), seen(1230, 26))
  doubts = doubts_of(run_with([steady, steady, none, slip]))
  expect doubts.size == 1 and doubts[0].number() == 4
  expect doubts[0].reason is :jump(Sighting { bearing: 1230, elevation: 266, .. })
}

test "a change of 3.5 m/s passes, and one of 3.8 is doubted" {
  expect doubted(run_with([steady, seen(1230, 192)])) == []
  expect doubted(run_with([steady, seen(1230, 187)])) == [2]
}

test "a first sighting is doubted above 10 m/s" {
  expect doubted(run_with([seen(0, 114)])) == []
  expect doubted(run_with([seen(0, 112)])) == [1]
}

test "a gale is doubted even if it's steady" {
  expect doubted(run_with([seen(0, 47), seen(0, 47)])) == [1]
  expect doubted(run_with([seen(0, 45), seen(0, 45)])) == [1, 2]
}

test "a tenth of a degree isn't a jump when the balloon is low and far" {
  var sightings = List.filled(80, seen(0, 70))
  sightings.push(seen(0, 71))
  expect not doubted(run_with(sightings)).has(81)
}

test "a sighting that's kept is still in doubt, but isn't asked about again" {
  var run = run_with([steady, seen(2130, 266)])
  expect open_doubts_of(run).size == 1
  expect run.record(2, doubts_of(run)[0].kept(), release + 1m)
  expect open_doubts_of(run).is_empty() and doubted(run) == [2]
}

test "correcting north changes no doubt" (sightings: List<Sighting?>, north: North) {
  run = run_with(sightings)
  expect doubted(run.with_north(north)) == doubted(run)
}

test "a kept sighting is asked about again only if the one that it's measured from changes" {
  (number, sighting, is_asked) = each<(Int, Sighting?, Bool)>(
    (1, seen(1240, 266), false),
    (2, steady, false),
    (2, seen(1231, 266), true),
    (2, seen(1230, 267), true),
    (2, none, true),
    (3, steady, true),
    (5, steady, false),
  )
  var run = run_with([steady, steady, none, seen(2130, 266)])
  expect run.record(4, doubts_of(run)[0].kept(), release + 1h)
  expect run.record(number, sighting, release + 1h)
  expect open_doubts_of(run).any(doubt => doubt.number() == 4) == is_asked
}

test "a corrected climb can raise a doubt, or clear one" {
  // At 120 m a minute, these give 9.9 and 10.1 m/s.
  expect doubted(run_with([seen(0, 114)]).with_climb(122)) == [1]
  expect doubted(run_with([seen(0, 112)]).with_climb(118)) == []
}

test "a kept sighting is checked only at the climb rate at which she kept it" {
  rates: [ClimbRate; 3] = [120, 150, 400]
  kept_at = rates[each(0..3)]
  var run = run_with([seen(0, 100)]).with_climb(kept_at)
  expect run.record(1, doubts_of(run)[0].kept(), release + 1h)
  for rate in rates[..] + rates {
    run = run.with_climb(rate)
    expect doubted(run) == [1] and open_doubts_of(run).is_empty() == (rate == kept_at)
  }
}
