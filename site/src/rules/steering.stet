// A hot-air balloon steers only by changing height, so pilots want to know the spread of headings
// that the layers offer.
import ./angles { Bearing, turned }

// It runs clockwise from `left`.
pub data Arc { left: Bearing, width: Bearing }

pub fn Arc.right(self) -> Bearing { turned(@left, @width) }

pub fn narrowest_arc(headings: [Bearing]) -> Arc? {
  headings.map(left => arc_from(left, headings)).min_by(arc => arc.width)
}

fn arc_from(left: Bearing, headings: [Bearing]) -> Arc {
  Arc { left, width: headings.map(heading => turned(heading, -left)).max() else 0 }
}

expect narrowest_arc([]) is none
expect narrowest_arc([900]) == Arc { left: 900, width: 0 }
expect narrowest_arc([200, 3400, 3550]) == Arc { left: 3400, width: 400 }

test "the arc leaves out just the widest space between headings" (headings: List<Bearing>) {
  arc = narrowest_arc(headings) else return
  round = headings.sorted() + [(headings.min() else 0)]
  spaces = List.filled_by(headings.size, i => round[i + 1] - round[i])
  expect arc.width == 3600 - max(spaces.max() else 0, 3600 + spaces[spaces.size - 1])
}

test "the arc turns with north, even when two are as narrow" (extra: List<Bearing>, turn: Bearing) {
  headings: List<Bearing> = [0, 1800] + extra
  expected = narrowest_arc(headings).map(arc => Arc { ..arc, left: turned(arc.left, turn) })
  expect narrowest_arc(headings.map(heading => turned(heading, turn))) == expected
}
