// In `keys`, a space moves to the elevation and "<" erases.
fn typed(keys: Str) -> Draft {
  var draft = Draft {}
  for key in keys.bytes {
    match key {
      ' ' => draft.field = :elevation
      '.' => draft.press(:point)
      '<' => draft.press(:erase)
      else => draft.press(:digit(Int(key - '0')))
    }
  }

  draft
}

test "the point can be typed, or left to put itself in" {
  draft = typed(each("45.6 7.8", "0456 078", "45..699 7.8.", "46<5.6 7.9<8", "45.7 <6 7.8"))
  expect draft.read(none) == Sighting { bearing: 456, elevation: 78 }
}

test "whole degrees need no point, and 360 is north" {
  expect typed("360 90").read(none) == Sighting { bearing: 0, elevation: 900 }
  expect typed("7. .5").read(none) == Sighting { bearing: 70, elevation: 5 }
}

test "a blank or impossible angle is a problem with its own field" {
  expect typed(each(" 45", "3601 45", "999 45")).read(none) fails Problem { field: :bearing, .. }
  expect typed(each("1", "1 0", "1 901", "1 95")).read(none) fails Problem { field: :elevation, .. }
}

test "a correction keeps the angle that isn't retyped, but not an earlier confirmation" {
  earlier = Sighting { bearing: 100, elevation: 200, kept_over: :release }
  expect typed(" 30").read(earlier) == Sighting { bearing: 100, elevation: 300 }
  expect typed("30").read(earlier) == Sighting { bearing: 300, elevation: 200 }
}

test "every sighting can be typed" (bearing: Bearing, elevation: Elevation) {
  draft = typed("{bearing / 10}.{bearing % 10} {elevation / 10}.{elevation % 10}")
  expect draft.read(none) == Sighting { bearing, elevation }
}

test "whatever is pressed, the angle that's read is the one that's shown" (keys: List<Key>) {
  var draft = Draft {}
  for key in keys { draft.press(key) }
  shown = (draft.bearing.strip_suffix(".") else draft.bearing).to_float()
  expect to_tenths(draft.bearing).map(tenths => F64(tenths) / 10.0) == shown
}
