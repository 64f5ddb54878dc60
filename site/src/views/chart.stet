// What the drawings have in common.
import ../rules/choices { Choices }
import ../rules/heights { in_meters }
import ../rules/rows { Row }
import ../rules/winds { Layer }

pub view Chart(title: Str, note: Str, children: view()) {
  <figure>
    <figcaption><h2>{title}</h2><small>{note}</small></figcaption>
    children()
  </figure>
}

// A layer has the same color in every drawing, from sunrise gold at the ground to blue at the top.
pub fn hue_of(layer: Layer, layers: [Layer]) -> Int { hue_at(layer.bottom, layers) }

// A row has the color of a layer that began where it does.
pub fn hue_of_row(row: Row, choices: Choices, layers: [Layer]) -> Int {
  hue_at(in_meters(row.air.bottom - choices.field()), layers)
}

fn hue_at(meters: F64, layers: [Layer]) -> Int {
  top = max(layers.last()?.top else 0.0, 300.0)
  (400.0 - 210.0 * meters / top).to_int_clamped(0, 400) % 360
}
