// A band is the air between two round heights, and has the average of the layers that it overlaps.
import ./heights { Air, Height, climb_in_a_second }
import ./labels { Label }
import ./misreading { Misreading }
import ./peaks { peak_in }
import ./rows { Row }
import ./run { Plan }
import ./slabs { Slab }
import ./vector { Vector }
import ./winds { Wind }

// The row for the band that has this air, on the theodolite's own circle.
pub fn band_through(air: Air, slabs: [Slab], ceiling: Height?, plan: Plan) -> Row {
  claim result.air == air and has_labels_of(result, slabs)

  // It has no label from a layer that it doesn't overlap, and none twice.
  claim every label in result.labels {
    any slab in slabs { slab.air.overlap(air) > 0 and slab.labels.has(label) }
  }

  claim has_no_repeat(result.labels)

  overlapped = slabs.filter(slab => slab.air.overlap(air) > 0)
  var labels = shared_labels(overlapped)
  if is_rough_band(air, overlapped, plan) { labels.push(:rough) }
  wind = wind_of(mean_velocity(air, overlapped))
  Row { air, wind, labels, peak: peak_in(air, wind.speed, overlapped, ceiling) }
}

// A row has each of a layer's labels, but for the two that a band may leave out.
pub spec fn passes_on(of_layer: [Label], of_row: [Label]) -> Bool {
  every label in of_layer {
    of_row.has(label) or label == :rough or (label == :next_to_doubt and of_row.has(:in_doubt))
  }
}

pub spec fn has_labels_of(row: Row, slabs: [Slab]) -> Bool {
  every slab in slabs {
    if slab.air.overlap(row.air) > 0 { passes_on(slab.labels, row.labels) }
  }
}

// The climb is steady, so a layer's share of the band's time is its share of the band's air.
fn mean_velocity(air: Air, overlapped: [Slab]) -> Vector {
  var mean = Vector {}
  for slab in overlapped {
    mean = mean.plus(slab.velocity.times(F64(slab.air.overlap(air)) / F64(air.thickness())))
  }

  mean
}

// The labels that a band takes from its layers, which are all but "Rough".
fn shared_labels(overlapped: [Slab]) -> List<Label> {
  claim every slab in overlapped { passes_on(slab.labels, result) }
  claim every label in result {
    label != :rough and any slab in overlapped { slab.labels.has(label) }
  }

  claim has_no_repeat(result) and not (result.has(:in_doubt) and result.has(:next_to_doubt))

  given = overlapped.flat_map(slab => slab.labels)
  is_in_doubt = given.has(:in_doubt)
  var labels = List<Label>()
  for at, label in given {
    invariant every kept in labels {
      given.has(kept) and kept != :rough and not (kept == :next_to_doubt and is_in_doubt)
    }

    invariant every passed in given[..at] {
      labels.has(passed) or passed == :rough or (passed == :next_to_doubt and is_in_doubt)
    }

    is_left_out = label == :rough or (label == :next_to_doubt and is_in_doubt)
    if not is_left_out and not labels.has(label) { labels.push(label) }
  }

  labels
}

spec fn has_no_repeat(labels: [Label]) -> Bool {
  every later in 0..labels.size {
    every earlier in 0..later { labels[earlier] != labels[later] }
  }
}

// A band that takes longer to climb through than its layers spreads the same misreading thinner.
fn is_rough_band(air: Air, overlapped: [Slab], plan: Plan) -> Bool {
  if not overlapped.any(slab => slab.labels.has(:rough)) { return false }
  misreading = Misreading {
    at_bottom: overlapped[0].shift_at(air.bottom),
    at_top: overlapped[overlapped.size - 1].shift_at(air.top),
    seconds: F64(air.thickness()) / F64(climb_in_a_second(plan)),
  }

  misreading.is_rough()
}

fn wind_of(velocity: Vector) -> Wind {
  Wind { speed: velocity.length(), toward: velocity.bearing() }
}
