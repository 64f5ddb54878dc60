// Finds each spoke's label a place that no spoke runs through.
import math { pi }
import ./map_frame { Spot, side, with_room }

// These are in the drawing's units, and allow for a wider font than the usual ones.
const letter_width = 8.0
const line_height = 17.0

// Spokes that end nearer to each other than this share one label.
const label_room = 44.0

// A label stands this clear of any spoke, and further from an end that it might be taken to name.
const spoke_clearance = 4.0
const end_clearance = 12.0

// The places to try, best first: how far from the spoke's end, and in sixteenths of a turn from
// straight on. Any but the nearest needs a line to lead to it.
const distances = [7.0, 22.0, 40.0, 70.0, 110.0]
const sixteenths = [0, 1, -1, 2, -2, 3, -3, 4, -4, 5, -5, 6, -6, 7, -7, 8]

pub data Spoke { end: Spot, text: Text, is_favored: Bool }
pub data Leader { from: Spot, to: Spot }
pub data Label { key spoke: Int, text: Text, area: Area, leader: Leader? }

pub data Area { middle: Spot, half_width: F64, half_height: F64 }

const north_arrow = Area { middle: Spot { x: 16.0, y: 26.0 }, half_width: 8.0, half_height: 20.0 }

// In the spokes' order. A spoke that's hemmed in on all sides has none.
pub fn labels_for(launch: Spot, spokes: [Spoke]) -> List<Label> {
  favored = List.filled_by(spokes.size, i => i).filter(i => spokes[i].is_favored)
  named = with_room(spokes.map(spoke => spoke.end), label_room, favored: favored)
  marks = [north_arrow, Area { middle: launch, half_width: 8.0, half_height: 8.0 }]

  var labels = List<Label>()
  for at in named {
    label = places_for(at, spokes[at], launch).first_where(it => {
      near = it.area.grown(spoke_clearance)
      it.area.is_on_map()
        and not marks.any(mark => mark.overlaps(it.area))
        and not labels.any(other => other.clashes_with(it))
        and not spokes.any(spoke => near.is_crossed(launch, spoke.end))
        and not named.any(i => i != at and it.area.grown(end_clearance).has(spokes[i].end))
    }) else continue

    labels.push(label)
  }

  labels.sorted_by(label => label.spoke)
}

fn places_for(at: Int, spoke: Spoke, launch: Spot) -> List<Label> {
  end = spoke.end
  (half_width, half_height) = (width_of(spoke.text) / 2.0, line_height / 2.0)
  straight_on = (end.y - launch.y).atan2(end.x - launch.x)

  var places = List<Label>()
  for i, distance in distances {
    for turn in sixteenths {
      angle = straight_on + F64(turn) * pi / 8.0
      (dx, dy) = (angle.cos(), angle.sin())

      // The label lies beyond this point, which is on its edge.
      near = Spot { x: end.x + dx * distance, y: end.y + dy * distance }
      longer = max(dx.abs(), dy.abs())
      middle = Spot { x: near.x + half_width * dx / longer, y: near.y + half_height * dy / longer }
      leader = if i == 0 { none } else { some(Leader { from: end, to: near }) }
      area = Area { middle, half_width, half_height }
      places.push(Label { spoke: at, text: spoke.text, area, leader })
    }
  }

  places
}

fn width_of(text: Str) -> F64 {
  narrow = text.bytes.count(c => c is ',' | ' ')
  (F64(text.size) - F64(narrow) / 2.0) * letter_width
}

fn Label.clashes_with(self, other: Label) -> Bool {
  @area.grown(2.0).overlaps(other.area)
    or (@leader is some(line) and other.area.is_crossed(line.from, line.to))
    or (other.leader is some(line) and @area.is_crossed(line.from, line.to))
}

fn Area.grown(self, by: F64) -> Area {
  Area { ..self, half_width: @half_width + by, half_height: @half_height + by }
}

fn Area.overlaps(self, other: Area) -> Bool {
  (@middle.x - other.middle.x).abs() <= @half_width + other.half_width
    and (@middle.y - other.middle.y).abs() <= @half_height + other.half_height
}

fn Area.has(self, spot: Spot) -> Bool {
  @overlaps(Area { middle: spot, half_width: 0.0, half_height: 0.0 })
}

fn Area.is_on_map(self) -> Bool {
  @half_width <= @middle.x <= side - @half_width
    and @half_height <= @middle.y <= side - @half_height
}

// A line misses an area just if its bounds do, or if the whole area is to one side of it.
fn Area.is_crossed(self, from: Spot, to: Spot) -> Bool {
  (dx, dy) = (to.x - from.x, to.y - from.y)
  middle = Spot { x: from.x + dx / 2.0, y: from.y + dy / 2.0 }
  aside = dx * (@middle.y - from.y) - dy * (@middle.x - from.x)
  @overlaps(Area { middle, half_width: dx.abs() / 2.0, half_height: dy.abs() / 2.0 })
    and aside.abs() <= dx.abs() * @half_height + dy.abs() * @half_width
}
