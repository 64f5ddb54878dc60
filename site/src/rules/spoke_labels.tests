type Inside = Int where 42 <= it <= 358

fn spot_at(place: (Inside, Inside)) -> Spot { Spot { x: F64(place.0), y: F64(place.1) } }

test "no spoke runs through a label, and no label covers another or leaves the map" (
  start: (Inside, Inside),
  ends: List<((Inside, Inside), Bool)>,
) {
  launch = spot_at(start)
  spokes = ends.map(((end, is_favored)) => {
    Spoke { end: spot_at(end), text: if is_favored { "12,250 avg" } else { "750" }, is_favored }
  })

  labels = labels_for(launch, spokes)
  if 1 <= spokes.size <= 8 { expect not labels.is_empty() }
  for label in labels {
    area = label.area
    expect label.text == spokes[label.spoke].text
    expect (area.middle.x - 200.0).abs() + area.half_width <= 200.001
    expect (area.middle.y - 200.0).abs() + area.half_height <= 200.001
    expect labels.count(other => other.area.overlaps(area)) == 1
    for spoke in spokes {
      for step in 0..=100 {
        along = F64(step) / 100.0
        (x, y) =
          (launch.x + (spoke.end.x - launch.x) * along, launch.y + (spoke.end.y - launch.y) * along)
        expect not area.has(Spot { x, y })
      }
    }
  }
}

test "a short spoke between long ones has a line to its label" {
  long = List.filled_by(9, i => spot_at((358, 120 + i * 20)))
  spokes = (long + [spot_at((200, 200))]).map(end => Spoke { end, text: "750", is_favored: false })
  label = labels_for(spot_at((42, 200)), spokes).last() else panic("there are labels")
  expect label.spoke == 9 and label.leader?.from == spot_at((200, 200))
}
